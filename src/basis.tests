import ./references { Reference }
import ./simulated/counting { noiseless }
import ./simulated/detector { coarse }
import ./simulated/fresco { coarse_spot }

expect Basis(References()) fails :no_references

test "a reference has to be about 1% unlike the others" {
  var references = coarse.references([:iron])
  copper = each(9e3, 16e3)  // The background can mimic part of copper's signature.
  references.add(Reference {
    name: "rust",
    spectrum: noiseless(coarse_spot([(:iron, 1e6), (:copper, copper)])),
  })

  if copper < 1e4 {
    expect Basis(references) fails :indistinct_references(["iron", "rust"])
  } else {
    expect Basis(references) succeeds
  }
}

test "a reference that is a blend of others is refused along with them" {
  var references = coarse.references([:iron, :copper, :lead])
  references.add(Reference {
    name: "mix",
    spectrum: noiseless(coarse_spot([(:iron, 1e6), (:lead, 2e6)])),
  })

  expect Basis(references) fails :indistinct_references(["iron", "lead", "mix"])
}

test "a reference with no peak is refused" {
  var references = coarse.references([:iron])
  spectrum = each(List.filled(512, u32(7)), noiseless(coarse_spot([], background: 1e6)))
  references.add(Reference { name: "smooth", spectrum })
  expect Basis(references) fails :indistinct_references(["smooth"])
}
