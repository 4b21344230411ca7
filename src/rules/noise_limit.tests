// Rule 2 of NOTES.md: a signal below the noise limit is undetected. One above it gets a strength,
// which by rule 6 doesn't grow with a longer stay.
import random
import ../basis { Basis }
import ../fit { Fit }
import ../reading { Dwell, Reading }
import ../references { Reference, References }
import ../simulated/counting { noiseless, noisy }
import ../simulated/detector { coarse }
import ../simulated/fresco { coarse_spot, metals }
import ../simulated/labs { draw_lab, draw_scale }

fn read_all(basis: Basis, spectrum: List<u32>, dwell: Dwell) -> List<Reading> {
  Fit(basis, spectrum).estimates.map(estimate => Reading(estimate, dwell))
}

test "the same paint has the same strength however long the probe stays" {
  dwell = each(0.01, 1.0, 600.0)
  spectrum = noiseless(coarse_spot([(:lead, 1e6 * dwell)], background: 5000.0 * dwell))
  readings = read_all(Basis(coarse.references([:iron, :lead])), spectrum, dwell)
  expect readings is [:undetected, :strength(rate)] and (rate - 1e6).abs() < 1000.0
}

// A thousand chances at one in 700 would give six false detections about once in 300 tries.
test "absent elements are rarely detected, even under lead, and a faint one is" {
  set_time_limit(120s)
  basis = Basis(coarse.references(metals))
  spot = coarse_spot([(:copper, 1000.0), (:lead, 200_000.0)], background: each(0.0, 2.0, 500.0))
  var rng = random.new(2), false_detections = 0
  for _ in 0..333 {
    [iron, copper, mercury, arsenic, _] =
      read_all(basis, noisy(edit rng, spot), 1.0) else panic("there are five elements")
    expect copper is :strength(_)
    false_detections += [iron, mercury, arsenic].count(reading => reading is not :undetected)
  }

  expect false_detections < 6
}

// With no background, 60 counts scatter by about 8, however many channels they fall in.
test "a faint element is detected however finely the detector divides its peaks" {
  split = each(1, 4, 16)
  lead = coarse_spot([(:lead, 1.0 / F64(split))]).flat_map(mean => List.filled(split, mean))
  var references = References(), rng = random.new(6)
  references.add(Reference { name: "lead", spectrum: noiseless(lead.map(mean => 1e9 * mean)) })
  basis = Basis(references)
  for _ in 0..50 {
    expect read_all(basis, noisy(edit rng, lead.map(mean => 60.0 * mean)), 1.0) is [:strength(_)]
  }
}

// At one in 700, 6,000 chances would give 20 false detections about once in 1,500 tries.
test "in drawn faint spots, stray counts rarely pass for an absent element" {
  set_time_limit(120s)
  (fewest, most) = each((16, 200), (200, 2000))
  var rng = random.new(fewest), absent = 0, false_detections = 0
  while absent < 6000 {
    lab = draw_lab(edit rng, rng.between(fewest, most))
    for _ in 0..20 {
      truth =
        lab.shapes.map(_ => if rng.chance(0.7) { 0.0 } else { draw_scale(edit rng, 3.0, 1e3) })
      background = lab.draw_background(edit rng, draw_scale(edit rng, 0.001, 3.0))
      for i, reading in read_all(lab.basis, noisy(edit rng, lab.means(truth, background)), 1.0) {
        if truth[i] == 0.0 { absent += 1 }
        if truth[i] == 0.0 and reading is :strength(_) { false_detections += 1 }
      }
    }
  }

  expect false_detections < 20
}
