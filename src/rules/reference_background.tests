// Rule 6 of NOTES.md, for references: a background under one adds nothing to a strength, and a
// clean one loses nothing. signature.tests has the tests of `isolate` by itself.
import math
import random
import ../basis { Basis }
import ../drift { Drift }
import ../fit { Fit }
import ../quality { judge }
import ../simulated/counting { noiseless, noisy, noisy_or_not }
import ../simulated/curves { add, with_total }
import ../simulated/detector { Detector, lone_peak, references_of, standard }
import ../simulated/fresco { coarse_spot, mixture }
import ../simulated/labs { draw_lab, draw_scale, draw_short_hump }
import ../simulated/sample { Sample, assorted }
import ../simulated/tube { hump }
import ../spectrum { Spectrum }
import ./report { Report }

fn expect_strength(reference: Spectrum, spot: [F64], truth: F64, tolerance: F64) {
  report = Report(references_of([reference]), Drift {}, [noiseless(spot)])
  expect (report.mean("E0") / truth - 1.0).abs() < tolerance
  expect report.good_spots() == 1
}

test "clean references keep their strengths" {
  signature = each(
    standard.means(:iron, 1e6),
    standard.means(:barium, 1e6),
    Detector { width: 0.25 }.means(:barium, 1e6),
    lone_peak(1e6, 19.0, 1.0),
  )
  expect_strength(noiseless(signature.map(mean => 100.0 * mean)), signature, 1e6, tolerance: 0.001)
}

test "a clean reference keeps its counts, even if its peaks are crowded, wide or faint" {
  var rng = random.new(8)
  signature = standard.means(each(assorted), each(300.0, 1e4, 1e9))
  reference = each(noiseless(signature), noisy(edit rng, signature))
  fit = Fit(Basis(references_of([reference])), reference)
  expect (fit.estimates[0].counts / math.sum_of(reference, count => F64(count)) - 1.0).abs() < 1e-6
}

test "a flat background changes nothing, however faint the reference's peaks are" (
  level: u32,
  seed: u64,
) {
  var rng = random.new(seed)
  clean = noiseless(coarse_spot([(:lead, draw_scale(edit rng, 20.0, 1e9))]))
  top = clean.max() else panic("a spectrum has channels")
  raised = clean.map(count => count + min(level, u32.max_value() - top))
  spot = noisy(edit rng, coarse_spot(mixture, background: 100.0))
  expect Fit(Basis(references_of([raised])), spot) == Fit(Basis(references_of([clean])), spot)
}

test "references that are half a tube's background give the true counts" {
  set_time_limit(120s)
  paint = [(Sample.calcium, 20_000.0), (:iron, 8000.0), (:lead, 5000.0)]
  var rng = random.new(7), spot = hump(each(0.0, 30_000.0))
  for (sample, counts) in paint { spot = add(spot, standard.means(sample, counts)) }
  measured =
    paint.map(((sample, _)) => noisy(edit rng, add(standard.means(sample, 5e5), hump(5e5))))
  basis = Basis(references_of(measured))
  fits = List.filled_by(200, _ => Fit(basis, noisy(edit rng, spot)))
  for i, (_, counts) in paint {
    mean = math.sum_of(fits, fit => fit.estimates[i].counts) / 200.0
    expect (mean / counts - 1.0).abs() < 0.02
  }
}

test "at a low voltage too, a reference's background adds nothing to a strength" {
  (under, kilovolts, cutoff) =
    each((2e5, 10.0, 1.0), (2e5, 12.0, 3.0), (2e5, 16.0, 3.0), (2e4, 17.0, 1.0), (2e5, 20.0, 3.0))
  reference = noiseless(add(standard.means(:iron, 2e5), hump(under, kilovolts, cutoff)))
  spot = add(standard.means(:iron, 1e4), hump(3000.0, kilovolts, cutoff))
  expect_strength(reference, spot, 1e4, tolerance: 0.05)
}

test "no drawn tube of 10 kV or more adds its background to a strength" {
  set_time_limit(120s)
  sample = each(Sample.sulfur, :potassium, :calcium, :iron, :lead)
  var rng = random.new(Int(sample))
  for _ in 0..40 {
    width = draw_scale(edit rng, 0.12, 0.35)
    under = draw_scale(edit rng, 2000.0, 2e5)
    means = add(Detector { width }.means(sample, 2e5), draw_short_hump(edit rng, under))
    spot = Detector { width }.means(sample, 1e4).map(mean => mean + 5.0)
    expect_strength(noiseless(means), spot, 1e4, tolerance: 0.05)
    expect_strength(noisy(edit rng, means), spot, 1e4, tolerance: 0.05)
  }
}

// The spot's mark allows for a share of all that isn't in `fit.background`, so that's checked too.
test "on drawn tubes, measured references split a spot into its true pigment and background" {
  set_time_limit(120s)
  sample = each(assorted)
  var rng = random.new(Int(sample))
  for _ in 0..40 {
    (kilovolts, cutoff) = (draw_scale(edit rng, 22.0, 50.0), draw_scale(edit rng, 2.0, 8.0))
    counts = draw_scale(edit rng, 2e5, 1e9)
    under = hump(counts * draw_scale(edit rng, 0.01, 1.0), kilovolts, cutoff)
    basis =
      Basis(references_of([noisy_or_not(edit rng, add(standard.means(sample, counts), under))]))
    spot = noiseless(standard.means(sample, 2e4).map(mean => mean + 50.0))
    fit = Fit(basis, spot)
    expect (fit.estimates[0].counts - 2e4).abs() < 1000.0
    expect (math.sum(fit.background) - 50.0 * F64(spot.size)).abs() < 1000.0
    expect judge(spot, fit.expected, fit.background) == :good
  }
}

// Fits a spot that has a million counts of an element, and returns the share of them that's found.
fn share_found(reference: Spectrum, shape: [F64]) -> F64 {
  fit = Fit(Basis(references_of([reference])), noiseless(shape.map(share => 1e6 * share + 100.0)))
  fit.estimates[0].counts / 1e6
}

// A strength can be low, since a peak that runs off the spectrum's end looks like background. So do
// the tails that meet between wide peaks.
test "no drawn background under a drawn reference passes for more pigment" {
  set_time_limit(120s)
  (fewest, most, draws) = each((128, 511, 600), (512, 8192, 100))
  var rng = random.new(fewest)
  for _ in 0..draws {
    lab = draw_lab(edit rng, rng.between(fewest, most))
    (shape, counts) = (lab.shapes[0], draw_scale(edit rng, 1e6, 1e8))
    under =
      with_total(counts * draw_scale(edit rng, 0.01, 10.0), lab.draw_background(edit rng, 1.0))
    reference = noisy_or_not(edit rng, add(with_total(counts, shape), under))
    found = share_found(reference, shape) catch :indistinct_references(_) { 0.0 }
    expect found < 1.02

    edge = lab.channels / 32
    if math.sum(shape[edge..lab.channels - edge]) > 0.999 { expect found > 0.95 }
  }
}

// Returns a reference that has as many counts of background as its peaks have.
fn measured(edit rng: random.Rng, signature: [F64], tube: [F64]) -> Spectrum {
  noisy(edit rng, add(signature, with_total(math.sum(signature), tube)))
}

test "measured references leave bright spots of iron good, and free of cobalt" {
  set_time_limit(120s)
  spot = add(standard.means(:iron, 5e5), hump(1e4))
  var rng = random.new(2)
  reports = List.filled_by(20, _ => {
    spectra = [Sample.iron, :cobalt].map(
      sample => measured(edit rng, standard.means(sample, 5e6), hump(1.0))
    )
    Report.of_noisy(edit rng, references_of(spectra), spot, 10)
  })

  expect reports.sum(report => report.good_spots()) >= 190
  expect reports.sum(report => report.numbers("E1").size) <= 10
  expect (math.sum_of(reports, report => report.mean("E0")) / 20.0 - 5e5).abs() < 5000.0
}

// README.md asks for ten times a spot's counts. The neighbor is absent.
test "drawn references with ten times a spot's counts explain it, and add no neighbor" {
  set_time_limit(120s)
  (sample, neighbor) = each(
    (Sample.iron, Sample.cobalt),
    (:cobalt, :iron),
    (:calcium, :potassium),
    (:sulfur, :potassium),
    (:lead, :cobalt),
  )
  var rng = random.new(Int(sample)), good = 0, false_detections = 0
  for _ in 0..40 {
    (width, counts) = (draw_scale(edit rng, 0.12, 0.25), draw_scale(edit rng, 1e4, 5e5))
    tube = hump(1.0, draw_scale(edit rng, 15.0, 50.0), cutoff: draw_scale(edit rng, 3.0, 5.0))
    detector = Detector { width }
    spectra =
      [sample, neighbor].map(own => measured(edit rng, detector.means(own, 10.0 * counts), tube))
    under = with_total(counts * draw_scale(edit rng, 0.02, 0.5), tube)
    spot = add(detector.means(sample, counts), under)
    report = Report.of_noisy(edit rng, references_of(spectra), spot, 5)
    expect (report.mean("E0") / counts - 1.0).abs() < 0.03
    good += report.good_spots()
    false_detections += report.numbers("E1").size
  }

  expect good >= 190
  expect false_detections <= 10
}

test "a second line that only makes a shoulder isn't drawn out into a long tail" {
  var rng = random.new(each(0..20))
  reference = measured(edit rng, Detector { width: 0.25 }.means(:calcium, 5e4), hump(1.0))
  expect_strength(reference, Detector { width: 0.25 }.means(:calcium, 5e3), 5e3, tolerance: 0.05)
}

// Noise looks like a peak now and then.
test "drawn references that are all background are refused, with noise or without" {
  set_time_limit(120s)
  var rng = random.new(9), accepted = 0
  for _ in 0..400 {
    heights = if rng.chance(0.5) {
      hump(1.0, draw_scale(edit rng, 22.0, 50.0), draw_scale(edit rng, 2.0, 8.0))
    } else {
      draw_lab(edit rng, rng.between(128, 1024)).draw_background(edit rng, 1.0)
    }

    reference = noisy_or_not(edit rng, with_total(draw_scale(edit rng, 5e3, 1e9), heights))
    _ = Basis(references_of([reference])) catch :indistinct_references(_) { continue }
    accepted += 1
  }

  expect accepted <= 4
}
