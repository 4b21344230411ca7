// Rule 13 of NOTES.md: adding a reference far from the others spoils no scan, and makes no element
// much harder to detect.
import random
import ../basis { Basis }
import ../fit { Fit }
import ../references { Reference, References }
import ../simulated/counting { noiseless }
import ../simulated/curves { add }
import ../simulated/detector { Detector, lone_peak, silicon, standard }
import ../simulated/fresco { pigments, plaster }
import ../simulated/labs { draw_detector, draw_reference, draw_scale }
import ../simulated/sample { Sample }
import ../simulated/tube { hump }
import ./report { Report }

test "references for the tube's scatter give good spots and true strengths" {
  detector = each(Detector { width: 0.156 }, silicon)
  samples: List<Sample> = each([:iron], [:iron, :calcium], plaster + pigments)
  var references = detector.references(samples)
  var spot = add(detector.means(:iron, 2000.0), hump(1e4)), rng = random.new(6)
  for (name, counts, energy, width) in [("C1", 3000.0, 19.0, 1.0), ("C2", 600.0, 21.3, 1.1)] {
    references.add(Reference { name, spectrum: noiseless(lone_peak(1e8, energy, width)) })
    spot = add(spot, lone_peak(counts, energy, width))
  }

  report = Report.of_noisy(edit rng, references, spot, 200)
  expect report.good_spots() >= 190
  expect (report.mean("iron") - 2000.0).abs() < 40.0
  expect (report.mean("C1") - 3000.0).abs() < 300.0
  expect (report.mean("C2") - 600.0).abs() < 60.0
  if samples.has(:calcium) { expect report.numbers("calcium").size <= 6 }
}

test "adding drawn references far from the others spoils no scan, whatever their widths" {
  set_time_limit(120s)
  var rng = random.new(each(0..20))
  width = draw_scale(edit rng, 0.12, 0.35)
  var references = Detector { width }.references(plaster[rng.below(4)..])
  var spot = hump(draw_scale(edit rng, 1e4, 1e5), 40.0, cutoff: draw_scale(edit rng, 3.0, 8.0))
  spot = add(spot, Detector { width }.means(:iron, 1e5))
  var energies: List<F64> = [12.0, 17.0, 22.0, 27.0, 32.0], present: List<Text> = ["iron"]
  rng.shuffle(edit energies)
  for energy in energies {
    (name, own_width) = ("at{energy}", draw_scale(edit rng, 0.1, 2.0))
    references.add(Reference { name, spectrum: noiseless(lone_peak(1e8, energy, own_width)) })
    if rng.chance(0.5) {
      spot = add(spot, lone_peak(1e5, energy, own_width))
      present.push(name)
    }

    report = Report.of_noisy(edit rng, references, spot, 20)
    expect report.good_spots() >= 18
    for reference in references.all {
      if present.has(reference.name) {
        expect (report.mean(reference.name) - 1e5).abs() < 2000.0
      } else {
        expect report.numbers(reference.name).size <= 2
      }
    }
  }
}

test "narrow references don't get wide ones refused, even if only lesser peaks tell those apart" {
  var references = Detector { width: 1.0 }.references([:lead]), rng = random.new(7)
  references.add(Reference { name: "rival", spectrum: noiseless(lone_peak(1e8, 10.55, 1.0)) })
  spot = add(Detector { width: 1.0 }.means(:lead, 1e5), hump(1e4))
  for narrow in standard.references(plaster).all {
    references.add(narrow)
    expect (Report.of_noisy(edit rng, references, spot, 20).mean("lead") - 1e5).abs() < 2000.0
  }
}

test "where peaks widen, sulfur, potassium and calcium don't hide faint pigment" {
  set_time_limit(120s)
  (sample, counts, fewest) =
    each((Sample.copper, 150.0, 400), (:lead, 200.0, 400), (:tin, 120.0, 375))
  var rng = random.new(8)
  spot = add(silicon.means(sample, counts), hump(3e4))
  report = Report.of_noisy(edit rng, silicon.references(plaster + pigments), spot, 500)
  expect report.numbers(sample.name).size >= fewest
}

// The first reference's standard error on bare wall, which sets how much of it can be detected.
fn first_error(references: References) -> F64 {
  Fit(Basis(references), noiseless(hump(1e5))).estimates[0].error
}

test "on any drawn detector, references far from an element hardly raise its noise limit" {
  set_time_limit(120s)
  var rng = random.new(each(0..100)), references = References()
  detector = draw_detector(edit rng)
  references.add(draw_reference(edit rng, detector, pigments[rng.below(4)]))
  alone = first_error(references)

  var others = plaster[..3].map(sample => draw_reference(edit rng, detector, sample))
  for energy in [20.0, 35.0] {
    peak = lone_peak(1e8, energy, width: draw_scale(edit rng, detector.width_at(energy), 2.0))
    others.push(Reference { name: "at{energy}", spectrum: noiseless(peak) })
  }

  rng.shuffle(edit others)
  for other in others {
    references.add(other)
    expect first_error(references) < 1.3 * alone
  }
}

// It's still raised, since the pieces beside it stay short enough to follow the tube's hump.
test "wherever scatter lies, narrow references don't treble its noise limit" {
  set_time_limit(120s)
  scatter = lone_peak(1e8, 18.0 + 0.1 * F64(each(0..20)), width: each(0.6, 1.0))
  var references = References()
  references.add(Reference { name: "scatter", spectrum: noiseless(scatter) })
  alone = first_error(references)

  detector = each(silicon, Detector { width: 0.156 })
  for narrow in detector.references(plaster).all { references.add(narrow) }
  expect first_error(references) < 2.75 * alone
}
