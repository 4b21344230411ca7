// Rule 6 of NOTES.md, for spots: a smooth background doesn't pass for pigment, or hide it.
import random
import ../basis { Basis }
import ../estimate { Estimate }
import ../fit { Fit }
import ../simulated/counting { noiseless }
import ../simulated/curves { add }
import ../simulated/detector { Detector, coarse, silicon, standard }
import ../simulated/fresco { metals, pigments, plaster }
import ../simulated/labs { draw_scale }
import ../simulated/tube { hump, hump_height }
import ./report { Report }

// A 50 kV tube behind a filter, which cuts its background off sharply below 5 keV.
test "a steep background doesn't pass for an element" {
  references = Detector { ..coarse, channels: 2048 }.references(metals)
  energies = Detector { ..coarse, channels: 2048, zero: 0.0 }.energies()
  steep = energies.map(energy => 200.0 * hump_height(energy, kilovolts: 50.0, cutoff: 5.0))
  fit = Fit(Basis(references), noiseless(steep))
  for Estimate { counts, error } in fit.estimates { expect counts < error / 5.0 }
  for channel, mean in steep {
    expect (fit.expected[channel] - mean).abs() < 1.0 + mean.sqrt()
  }
}

test "with wide peaks, bare wall doesn't read as pigment" {
  set_time_limit(120s)
  (width, counts, cutoff) =
    each((0.2, 3e5, 3.0), (0.25, 1e5, 3.0), (0.25, 3e6, 6.0), (0.35, 1e5, 4.0), (0.8, 3e4, 4.0))
  var rng = random.new(1)
  report = Report.of_noisy(
    edit rng,
    Detector { width }.references(plaster),
    hump(counts, 40.0, cutoff),
    200,
  )
  for sample in plaster { expect report.good_spots_with(sample.name) <= 6 }
  expect report.good_spots() >= 190
}

test "where peaks widen, bare wall is good and doesn't read as pigment" {
  set_time_limit(120s)
  var rng = random.new(9)
  report =
    Report.of_noisy(edit rng, silicon.references(plaster + pigments), hump(each(3e4, 3e5)), 200)
  for sample in plaster + pigments { expect report.numbers(sample.name).size <= 6 }
  expect report.good_spots() >= 190
}

// The rows cover README.md's table. Noise alone gives an element in about 1 spot in 700.
test "within the limits, no drawn tube passes for pigment, on any drawn detector" {
  set_time_limit(120s)
  (narrowest, widest, good_up_to, bare_up_to) = each(
    (0.12, 0.25, 3e5, 1e6),
    (0.25, 0.35, 1e5, 1e6),
    (0.35, 0.5, 3e4, 3e5),
    (0.35, 0.5, 3e4, 1e6),
    (0.5, 0.8, 1e4, 3e4),
  )
  (brightest, must_be_good) = each((good_up_to, true), (bare_up_to, false))
  var rng = random.new(4), readings = 0, false_detections = 0
  for _ in 0..40 {
    samples = plaster.filter(_ => rng.chance(0.7))
    if samples.is_empty() { continue }

    references = Detector { width: draw_scale(edit rng, narrowest, widest) }.references(samples)
    (kilovolts, cutoff) = (draw_scale(edit rng, 20.0, 50.0), draw_scale(edit rng, 3.0, 8.0))
    wall = hump(draw_scale(edit rng, brightest / 5.0, brightest), kilovolts, cutoff)
    report = Report.of_noisy(edit rng, references, wall, 20)
    if must_be_good { expect report.good_spots() >= 18 }
    for sample in samples {
      expect report.good_spots_with(sample.name) <= 2
      readings += report.good_spots()
      false_detections += report.good_spots_with(sample.name)
    }
  }

  expect false_detections <= 2 + readings / 300
}

test "faint sulfur on the tube's edge has its true strength" {
  var rng = random.new(2)
  spot = add(Detector { width: 0.25 }.means(:sulfur, 1000.0), hump(1e5))
  report = Report.of_noisy(edit rng, Detector { width: 0.25 }.references(plaster), spot, 200)
  expect report.good_spots_with("sulfur") >= 190
  expect (report.mean("sulfur") - 1000.0).abs() < 50.0
}

test "a trace of iron is found on the tube's hump" {
  var rng = random.new(3)
  spot = add(standard.means(:iron, 120.0), hump(1e4))
  expect Report.of_noisy(edit rng, standard.references(plaster), spot, 200).good_spots_with("iron")
    >= 160
}
