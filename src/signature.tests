import math
import random
import ./drift { Drift }
import ./rules/report { Report }
import ./simulated/counting { noiseless, noisy }
import ./simulated/curves { add, bell_curve, with_total }
import ./simulated/detector { Detector, lone_peak, references_of, standard }
import ./simulated/labs { draw_scale }
import ./simulated/sample { Sample, assorted }
import ./simulated/tube { hump }

fn expect_isolated(signature: [Int], background: fn(Int) -> Int) {
  reference =
    List.filled_by(signature.size, channel => u32(signature[channel] + background(channel)))
  for channel, count in isolate(reference) { expect (count - F64(signature[channel])).abs() < 0.5 }
}

test "on the fewest channels, a slope or a hump is removed, even if it reaches zero" {
  lead = [0, 0, 100, 200, 100, 0, 0, 0, 0, 100, 200, 100, 0, 0, 0, 0]
  expect_isolated(lead, channel => 10 * channel)
  expect_isolated(lead, channel => 900 - 40 * channel)
  expect_isolated(lead, channel => channel * (15 - channel))
}

test "with no noise, a peak of a few counts is found on a bright slope" {
  expect_isolated([0, 0, 2, 4, 2, 0, 0, 0, 0, 0, 0, 0, 0, 0, 0, 0], channel => 5000 + 7 * channel)
}

test "crowded peaks may fill a third of the channels and 16 more, up to four fifths" {
  (channels, filled) = each((16, 13), (30, 24), (96, 48), (2048, 696))
  crowd = List.filled_by(channels, i => if i < filled { 100 + 50 * (i % 3) } else { 0 })
  level = each(0, 450)
  expect_isolated(crowd, _ => level)
}

test "groups of clean peaks may fill most of the spectrum, with empty channels between them" {
  channels = each(105, 2048)
  groups = List.filled_by(channels, i => if 15 * i / channels % 5 < 3 { 100 + i % 7 } else { 0 })
  expect_isolated(groups, _ => 0)
}

test "a clean peak may be a tenth of the spectrum wide" {
  channels = each(16, 64, 512, 8192)
  (center, width) = (F64(channels + 1) / 2.0, F64(channels) / 10.0)
  wide = noiseless(bell_curve(channels, center, width, height: 1e9))
  expect_isolated(wide.map(count => Int(count)), _ => 0)
}

test "a background is removed even if it's so faint that most channels are empty" {
  var rng = random.new(each(0..5))
  signature = noisy(edit rng, standard.means(:iron, 2000.0)).map(count => F64(count))
  reference = noiseless(add(signature, noisy(edit rng, hump(600.0)).map(count => F64(count))))
  expect reference.count(count => count == 0) > 1500
  expect (math.sum(isolate(reference)) - math.sum(signature)).abs() < 60.0
}

test "any counts give a finite signature" (counts: [u32; 40]) {
  expect isolate(copy counts[..]).all(count => count.is_finite())
}

fn expect_strength(reference: Spectrum, spot: [F64], truth: F64, tolerance: F64) {
  report = Report(references_of([reference]), Drift {}, [noiseless(spot)])
  expect (report.mean("E0") / truth - 1.0).abs() < tolerance
  expect report.good_spots() == 1
}

test "at a low voltage too, a reference's background adds nothing to a strength" {
  (under, kilovolts, cutoff) =
    each((2e5, 10.0, 1.0), (2e5, 12.0, 3.0), (2e5, 16.0, 3.0), (2e4, 17.0, 1.0), (2e5, 20.0, 3.0))
  reference = noiseless(add(standard.means(:iron, 2e5), hump(under, kilovolts, cutoff)))
  spot = add(standard.means(:iron, 1e4), hump(3000.0, kilovolts, cutoff))
  expect_strength(reference, spot, 1e4, tolerance: 0.05)
}

test "clean references keep their strengths" {
  signature = each(
    standard.means(:iron, 1e6),
    standard.means(:barium, 1e6),
    Detector { width: 0.25 }.means(:barium, 1e6),
    lone_peak(1e6, 19.0, 1.0),
  )
  expect_strength(noiseless(signature.map(mean => 100.0 * mean)), signature, 1e6, tolerance: 0.001)
}

fn draw_hump(edit rng: random.Rng, counts: F64) -> List<F64> {
  hump(counts, kilovolts: draw_scale(edit rng, 10.0, 25.0), cutoff: draw_scale(edit rng, 1.0, 5.0))
}

test "no drawn tube of 10 kV or more adds its background to a strength" {
  set_time_limit(120s)
  sample = each(Sample.sulfur, :potassium, :calcium, :iron, :lead)
  var rng = random.new(Int(sample))
  for _ in 0..40 {
    width = draw_scale(edit rng, 0.12, 0.35)
    under = draw_scale(edit rng, 2000.0, 2e5)
    means = add(Detector { width }.means(sample, 2e5), draw_hump(edit rng, under))
    spot = Detector { width }.means(sample, 1e4).map(mean => mean + 5.0)
    expect_strength(noiseless(means), spot, 1e4, tolerance: 0.05)
    expect_strength(noisy(edit rng, means), spot, 1e4, tolerance: 0.05)
  }
}

test "a drawn hump is no part of a signature, even if it's taller than the peaks or has none" {
  set_time_limit(120s)
  var rng = random.new(1)
  for _ in 0..100 {
    iron = if rng.chance(0.2) { 0.0 } else { draw_scale(edit rng, 2e5, 2e6) }
    means = add(standard.means(:iron, iron), draw_hump(edit rng, 1e7))

    // Iron's second line, with 12% of its counts, can sink into so bright a background.
    expect 0.85 * iron <= math.sum(isolate(noisy(edit rng, means))) <= 1.05 * iron
  }
}

test "drawn clean peaks are never taken for a hump, however wide they are or wherever they're cut" {
  set_time_limit(120s)
  sample = each(assorted)
  var rng = random.new(Int(sample))
  for _ in 0..50 {
    (counts, width) = (draw_scale(edit rng, 1e3, 1e9), draw_scale(edit rng, 0.1, 0.8))
    means = Detector { width }.means(sample, counts)
    reference = noisy(edit rng, means[rng.between(0, 100)..rng.between(1200, 2048)])
    expect math.sum(isolate(reference)) == math.sum_of(reference, count => F64(count))
  }
}

// Returns a reference that has as many counts of background as its peaks have.
fn measured(edit rng: random.Rng, signature: [F64], tube: [F64]) -> Spectrum {
  noisy(edit rng, add(signature, with_total(math.sum(signature), tube)))
}

test "measured references leave bright spots of iron good, and free of cobalt" {
  set_time_limit(120s)
  spot = add(standard.means(:iron, 5e5), hump(1e4))
  var rng = random.new(2)
  reports = List.filled_by(20, _ => {
    spectra = [Sample.iron, :cobalt].map(
      sample => measured(edit rng, standard.means(sample, 5e6), hump(1.0))
    )
    Report.of_noisy(edit rng, references_of(spectra), spot, 10)
  })

  expect reports.sum(report => report.good_spots()) >= 190
  expect reports.sum(report => report.numbers("E1").size) <= 10
  expect (math.sum_of(reports, report => report.mean("E0")) / 20.0 - 5e5).abs() < 5000.0
}

// README.md asks for ten times a spot's counts. The neighbor is absent.
test "drawn references with ten times a spot's counts explain it, and add no neighbor" {
  set_time_limit(120s)
  (sample, neighbor) = each(
    (Sample.iron, Sample.cobalt),
    (:cobalt, :iron),
    (:calcium, :potassium),
    (:sulfur, :potassium),
    (:lead, :cobalt),
  )
  var rng = random.new(Int(sample)), good = 0, false_detections = 0
  for _ in 0..40 {
    (width, counts) = (draw_scale(edit rng, 0.12, 0.25), draw_scale(edit rng, 1e4, 5e5))
    tube = hump(1.0, draw_scale(edit rng, 15.0, 50.0), cutoff: draw_scale(edit rng, 3.0, 5.0))
    detector = Detector { width }
    spectra =
      [sample, neighbor].map(own => measured(edit rng, detector.means(own, 10.0 * counts), tube))
    under = with_total(counts * draw_scale(edit rng, 0.02, 0.5), tube)
    spot = add(detector.means(sample, counts), under)
    report = Report.of_noisy(edit rng, references_of(spectra), spot, 5)
    expect (report.mean("E0") / counts - 1.0).abs() < 0.03
    good += report.good_spots()
    false_detections += report.numbers("E1").size
  }

  expect good >= 190
  expect false_detections <= 10
}

test "a second line that only makes a shoulder isn't drawn out into a long tail" {
  var rng = random.new(each(0..20))
  reference = measured(edit rng, Detector { width: 0.25 }.means(:calcium, 5e4), hump(1.0))
  expect_strength(reference, Detector { width: 0.25 }.means(:calcium, 5e3), 5e3, tolerance: 0.05)
}

test "a detector's shelf isn't taken for a hump, nor a hump that's cut short for a shelf" {
  signature = standard.means(each(Sample.iron, :cobalt), 1e8)
  var shelved = copy signature, level = 0.0
  for channel, edit mean in reverse shelved {
    level += 0.15 * mean / F64(channel + 1)
    mean += level
  }

  expect (math.sum(isolate(noiseless(shelved))) / 1.15e8 - 1.0).abs() < 0.001

  cut = add(signature, hump(1e8, kilovolts: 10.0, cutoff: each(1.0, 3.0)))[100..]
  expect (math.sum(isolate(noiseless(cut))) / 1e8 - 1.0).abs() < 0.01
}

test "a peak in the first channels doesn't hide a hump" {
  signature = add(lone_peak(2e4, 0.1, width: 0.156), standard.means(:iron, 1.8e5))
  reference = noiseless(add(signature, hump(2e5, kilovolts: 12.0)))
  expect math.sum(isolate(reference)) < 2.1e5
}
