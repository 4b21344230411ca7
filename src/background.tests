import random
import ./basis { Basis }
import ./fit { Fit }
import ./references { Reference, References }
import ./rules/report { Report }
import ./simulated/counting { noiseless }
import ./simulated/curves { add, bell_curve }
import ./simulated/detector { Detector, lone_peak, silicon, standard }
import ./simulated/fresco { pigments, plaster }
import ./simulated/labs { draw_detector, draw_reference, draw_scale }
import ./simulated/sample { Sample }
import ./simulated/tube { hump }

fn remove(values: List<F64>) -> List<F64> {
  widths = List.filled(values.size, 17.0)
  Background(widths, widths, :stiff).remover(List.filled(values.size, 1.0)).remove(values)
}

fn curve(channels: Size, f: fn(F64) -> F64) -> List<F64> {
  List.filled_by(channels, channel => f(F64(channel) / F64(channels)))
}

test "a cubic is removed, whatever the channels and their scales" {
  channels = each(16, 17, 31, 32, 500, 513, 8192)
  scales = List.filled_by(channels, channel => F64(1 + channel % 7))
  cubic = curve(channels, x => 900.0 - 700.0 * x + 300.0 * x.powi(3))
  (width, growth) = (F64(each(1, 5, channels)), each(0.0, 3.0))
  widths = curve(channels, x => width * (1.0 + growth * x))
  left = Background(widths, widths, each(Flex.all)).remover(scales).remove(multiply(cubic, scales))
  expect left.all(value => value.abs() < 1e-3)
}

test "an X-ray tube's broad hill is removed" {
  hill = curve(2048, x => 20_000.0 * x * (1.0 - x) * (-4.0 * x).exp())
  expect remove(hill).all(value => value.abs() < 0.1)
}

test "a peak is left the same with a background as without one" {
  peak = bell_curve(2048, center: 819.7, width: 17.05, height: 1000.0)
  alone = remove(peak)
  raised = remove(peak.map(value => value + 5000.0))
  expect alone.max() is some(top) and top > 700.0
  for channel, value in alone { expect (value - raised[channel]).abs() < 1e-3 }
}

test "with wide peaks, bare wall doesn't read as pigment" {
  set_time_limit(120s)
  (width, counts, cutoff) =
    each((0.2, 3e5, 3.0), (0.25, 1e5, 3.0), (0.25, 3e6, 6.0), (0.35, 1e5, 4.0), (0.8, 3e4, 4.0))
  var rng = random.new(1)
  report = Report.of_noisy(
    edit rng,
    Detector { width }.references(plaster),
    hump(counts, 40.0, cutoff),
    200,
  )
  for sample in plaster { expect report.good_spots_with(sample.name) <= 6 }
  expect report.good_spots() >= 190
}

test "faint sulfur on the tube's edge has its true strength" {
  var rng = random.new(2)
  spot = add(Detector { width: 0.25 }.means(:sulfur, 1000.0), hump(1e5))
  report = Report.of_noisy(edit rng, Detector { width: 0.25 }.references(plaster), spot, 200)
  expect report.good_spots_with("sulfur") >= 190
  expect (report.mean("sulfur") - 1000.0).abs() < 50.0
}

test "a trace of iron is found on the tube's hump" {
  var rng = random.new(3)
  spot = add(standard.means(:iron, 120.0), hump(1e4))
  expect Report.of_noisy(edit rng, standard.references(plaster), spot, 200).good_spots_with("iron")
    >= 160
}

// The rows cover README.md's table. Noise alone gives an element in about 1 spot in 700.
test "within the limits, no drawn tube passes for pigment, on any drawn detector" {
  set_time_limit(120s)
  (narrowest, widest, good_up_to, bare_up_to) = each(
    (0.12, 0.25, 3e5, 1e6),
    (0.25, 0.35, 1e5, 1e6),
    (0.35, 0.5, 3e4, 3e5),
    (0.35, 0.5, 3e4, 1e6),
    (0.5, 0.8, 1e4, 3e4),
  )
  (brightest, must_be_good) = each((good_up_to, true), (bare_up_to, false))
  var rng = random.new(4), readings = 0, false_detections = 0
  for _ in 0..40 {
    samples = plaster.filter(_ => rng.chance(0.7))
    if samples.is_empty() { continue }

    references = Detector { width: draw_scale(edit rng, narrowest, widest) }.references(samples)
    (kilovolts, cutoff) = (draw_scale(edit rng, 20.0, 50.0), draw_scale(edit rng, 3.0, 8.0))
    wall = hump(draw_scale(edit rng, brightest / 5.0, brightest), kilovolts, cutoff)
    report = Report.of_noisy(edit rng, references, wall, 20)
    if must_be_good { expect report.good_spots() >= 18 }
    for sample in samples {
      expect report.good_spots_with(sample.name) <= 2
      readings += report.good_spots()
      false_detections += report.good_spots_with(sample.name)
    }
  }

  expect false_detections <= 2 + readings / 300
}

// Shortening the pieces enough would pass the tests above, and hide these peaks.
test "a faint peak with no reference makes a spot poor, even on the tube's edge" {
  (width, stranger) = (each(0.156, 0.25, 0.35), each(Sample.sulfur, :potassium))
  var rng = random.new(5)
  spot = add(Detector { width }.means(stranger, 1000.0), hump(3e4))
  expect Report.of_noisy(edit rng, Detector { width }.references([:iron]), spot, 20).good_spots()
    == 0
}

test "references for the tube's scatter give good spots and true strengths" {
  detector = each(Detector { width: 0.156 }, silicon)
  samples: List<Sample> = each([:iron], [:iron, :calcium], plaster + pigments)
  var references = detector.references(samples)
  var spot = add(detector.means(:iron, 2000.0), hump(1e4)), rng = random.new(6)
  for (name, counts, energy, width) in [("C1", 3000.0, 19.0, 1.0), ("C2", 600.0, 21.3, 1.1)] {
    references.add(Reference { name, spectrum: noiseless(lone_peak(1e8, energy, width)) })
    spot = add(spot, lone_peak(counts, energy, width))
  }

  report = Report.of_noisy(edit rng, references, spot, 200)
  expect report.good_spots() >= 190
  expect (report.mean("iron") - 2000.0).abs() < 40.0
  expect (report.mean("C1") - 3000.0).abs() < 300.0
  expect (report.mean("C2") - 600.0).abs() < 60.0
  if samples.has(:calcium) { expect report.numbers("calcium").size <= 6 }
}

test "adding drawn references far from the others spoils no scan, whatever their widths" {
  set_time_limit(120s)
  var rng = random.new(each(0..20))
  width = draw_scale(edit rng, 0.12, 0.35)
  var references = Detector { width }.references(plaster[rng.below(4)..])
  var spot = hump(draw_scale(edit rng, 1e4, 1e5), 40.0, cutoff: draw_scale(edit rng, 3.0, 8.0))
  spot = add(spot, Detector { width }.means(:iron, 1e5))
  var energies: List<F64> = [12.0, 17.0, 22.0, 27.0, 32.0], present: List<Text> = ["iron"]
  rng.shuffle(edit energies)
  for energy in energies {
    (name, own_width) = ("at{energy}", draw_scale(edit rng, 0.1, 2.0))
    references.add(Reference { name, spectrum: noiseless(lone_peak(1e8, energy, own_width)) })
    if rng.chance(0.5) {
      spot = add(spot, lone_peak(1e5, energy, own_width))
      present.push(name)
    }

    report = Report.of_noisy(edit rng, references, spot, 20)
    expect report.good_spots() >= 18
    for reference in references.all {
      if present.has(reference.name) {
        expect (report.mean(reference.name) - 1e5).abs() < 2000.0
      } else {
        expect report.numbers(reference.name).size <= 2
      }
    }
  }
}

test "narrow references don't get wide ones refused, even if only lesser peaks tell those apart" {
  var references = Detector { width: 1.0 }.references([:lead]), rng = random.new(7)
  references.add(Reference { name: "rival", spectrum: noiseless(lone_peak(1e8, 10.55, 1.0)) })
  spot = add(Detector { width: 1.0 }.means(:lead, 1e5), hump(1e4))
  for narrow in standard.references(plaster).all {
    references.add(narrow)
    expect (Report.of_noisy(edit rng, references, spot, 20).mean("lead") - 1e5).abs() < 2000.0
  }
}

test "where peaks widen, sulfur, potassium and calcium don't hide faint pigment" {
  set_time_limit(120s)
  (sample, counts, fewest) =
    each((Sample.copper, 150.0, 400), (:lead, 200.0, 400), (:tin, 120.0, 375))
  var rng = random.new(8)
  spot = add(silicon.means(sample, counts), hump(3e4))
  report = Report.of_noisy(edit rng, silicon.references(plaster + pigments), spot, 500)
  expect report.numbers(sample.name).size >= fewest
}

test "where peaks widen, bare wall is good and doesn't read as pigment" {
  set_time_limit(120s)
  var rng = random.new(9)
  report =
    Report.of_noisy(edit rng, silicon.references(plaster + pigments), hump(each(3e4, 3e5)), 200)
  for sample in plaster + pigments { expect report.numbers(sample.name).size <= 6 }
  expect report.good_spots() >= 190
}

// The first reference's standard error on bare wall, which sets how much of it can be detected.
fn first_error(references: References) -> F64 {
  Fit(Basis(references), noiseless(hump(1e5))).estimates[0].error
}

test "on any drawn detector, references far from an element hardly raise its noise limit" {
  set_time_limit(120s)
  var rng = random.new(each(0..100)), references = References()
  detector = draw_detector(edit rng)
  references.add(draw_reference(edit rng, detector, pigments[rng.below(4)]))
  alone = first_error(references)

  var others = plaster[..3].map(sample => draw_reference(edit rng, detector, sample))
  for energy in [20.0, 35.0] {
    peak = lone_peak(1e8, energy, width: draw_scale(edit rng, detector.width_at(energy), 2.0))
    others.push(Reference { name: "at{energy}", spectrum: noiseless(peak) })
  }

  rng.shuffle(edit others)
  for other in others {
    references.add(other)
    expect first_error(references) < 1.3 * alone
  }
}

// It's still raised, since the pieces beside it stay short enough to follow the tube's hump.
test "wherever scatter lies, narrow references don't treble its noise limit" {
  set_time_limit(120s)
  scatter = lone_peak(1e8, 18.0 + 0.1 * F64(each(0..20)), width: each(0.6, 1.0))
  var references = References()
  references.add(Reference { name: "scatter", spectrum: noiseless(scatter) })
  alone = first_error(references)

  detector = each(silicon, Detector { width: 0.156 })
  for narrow in detector.references(plaster).all { references.add(narrow) }
  expect first_error(references) < 2.75 * alone
}
