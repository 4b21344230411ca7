fn flat(name: Str, channels: Size = 16, count: u32 = 1) -> Reference {
  Reference { name, spectrum: List.filled(channels, count) }
}

test "a reference needs a new name, some counts and the same channels as the others" {
  var references = References()
  references.add(flat("Pb"))
  expect references.add(flat("Pb")) fails :duplicate_name
  expect references.add(flat("Hg", count: 0)) fails :empty_reference
  expect references.add(flat("Hg", channels: 17)) fails :wrong_channels(16)
  expect references.all == [flat("Pb")]
}

test "a tare needs a reference's very name" {
  var references = References()
  for name in ["Pb", "\u{fffd}"] { references.add(flat(name)) }
  expect references.set_tare(each("pb", "P", "Pbb"), 5.0) fails :unknown_name
  expect references.set_tare([u8(0xff)], 5.0) fails :unknown_name
  expect references.all == [flat("Pb"), flat("\u{fffd}")]
}

test "there is room for 64 references" {
  var references = References()
  for i in 0..64 { references.add(flat("E{i}")) }
  expect references.add(flat("Pb")) fails :too_many_references(64)
}
