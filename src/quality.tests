import math
import random
import ./basis { Basis }
import ./fit { Fit }
import ./references { Reference, References }
import ./rules/report { Report }
import ./simulated/counting { noiseless, noisy }
import ./simulated/curves { add, bell_curve }
import ./simulated/detector { coarse, lone_peak, silicon, standard }
import ./simulated/fresco { coarse_spot, metals }
import ./simulated/labs { draw_detector, draw_lab, draw_reference, draw_scale }
import ./simulated/sample { Sample }
import ./simulated/tube { hump }

fn judge_fit(basis: Basis, spectrum: Spectrum) -> Quality {
  fit = Fit(basis, spectrum)
  judge(spectrum, fit.expected, fit.background)
}

fn judge_pigment(spectrum: Spectrum, expected: [F64]) -> Quality {
  judge(spectrum, expected, background: List.filled(expected.size, 0.0))
}

test "a channel may be off by five deviations plus 5%, either way and at either end" {
  channel = each(0, 7, 15)
  (count, quality) = each((8999, Quality.poor), (9001, :good), (11_080, :good), (11_081, :poor))
  var spectrum = List.filled(16, u32(10_000))
  spectrum[channel] = u32(count)
  expect judge_pigment(spectrum, List.filled(16, 10_000.0)) == quality
}

test "the 5% is of the counts above the background" {
  (background, fewest) = each((-1e6, 9000), (6000.0, 9300), (10_000.0, 9500), (1e6, 9500))
  (count, quality) = each((fewest - 1, Quality.poor), (fewest, Quality.good))
  spectrum = List.filled(15, u32(10_000)) + [u32(count)]
  expect judge(spectrum, List.filled(16, 10_000.0), List.filled(16, background)) == quality
}

test "small misses add up over a run of channels" {
  expect judge_pigment(List.filled(64, u32(115)), List.filled(64, 100.0)) == :poor
  expect judge_pigment(List.filled(16, u32(115)), List.filled(16, 100.0)) == :good
}

test "on an empty stretch, the fit may stray as far below zero as above it" {
  (stray, quality) = each((0.1, Quality.good), (0.35, :good), (0.45, :poor))
  expect judge_pigment(List.filled(64, u32(0)), List.filled(64, each(stray, -stray))) == quality
}

// Noise in a peak makes the background dip a tenth of a count below zero beside it.
test "a wide peak with no background isn't poor" {
  peak = bell_curve(512, center: 256.5, width: 41.63, height: 1.0)
  var references = References(), rng = random.new(1)
  references.add(Reference { name: "wide", spectrum: noiseless(peak.map(height => 1e9 * height)) })
  basis = Basis(references)
  for _ in 0..200 {
    expect judge_fit(basis, noisy(edit rng, peak.map(height => 1000.0 * height))) == :good
  }
}

test "a fit that isn't a number explains nothing" {
  var expected = List.filled(16, 100.0)
  expected[each(0, 15)] = (-1.0).sqrt()
  expect judge_pigment(List.filled(16, u32(100)), expected) == :poor
}

// By how many counts the worst run is further off than it may be. Each run is added up afresh, so
// the bright channels before it can't add any rounding.
fn worst_run(spectrum: Spectrum, expected: [F64], background: [F64]) -> F64 {
  var worst = -F64.infinity()
  for power in 0..=6 {
    width = 1 << power
    for start in 0..=spectrum.size - width {
      seen = F64(spectrum[start..start + width].sum(count => Int(count)))
      fitted = math.sum(expected[start..start + width])
      larger = max(1.0, max(seen, fitted.abs()))
      above_background = (larger - math.sum(background[start..start + width])).clamp(0.0, larger)
      worst = max(worst, (seen - fitted).abs() - 5.0 * larger.sqrt() - above_background / 20.0)
    }
  }

  worst
}

type Channels = Int where 16 <= it <= 200

test "a spot turns poor at just the count that puts one of its runs off" (
  channels: Channels,
  is_excess: Bool,
  seed: u64,
) {
  var rng = random.new(seed)
  level = 10.0.pow(9.0 * rng.float() - 1.0)
  width = rng.between(1, min(channels, 1 << rng.between(0, 7)))
  start = rng.between(-20, channels - width + 20).clamp(0, channels - width)
  expected = List.filled_by(channels, channel => {
    (if channel < start - 64 { 4e9 } else { level }) * (0.5 + 0.5 * rng.float())
  })

  background = expected.map(count => count * (1.5 * rng.float() - 0.25))

  // A search for the smallest poor miss tries spectra ever closer to the limit, on both sides.
  var good = 0, poor = 1 << 36
  while poor - good > 1 {
    miss = (good + poor) / 2
    var spectrum = noiseless(expected)
    for i, edit count in spectrum[start..start + width] {
      share = (miss + i) / width
      count = u32((Int(count) + if is_excess { share } else { -share }).clamp(0, u32.max_value()))
    }

    worst = worst_run(spectrum, expected, background)
    if worst > 0.0 { poor = miss } else { good = miss }

    // Rounding in the running totals may decide a run that's within a hundredth of a count.
    if worst.abs() > 0.01 {
      expect (judge(spectrum, expected, background) is :poor) == (worst > 0.0)
    }
  }
}

test "the brightest spectrum doesn't blur the limit in its last channel" {
  (count, quality) = each((27, Quality.good), (28, :poor))
  spectrum = List.filled(8191, u32.max_value()) + [u32(count)]
  expect judge_pigment(spectrum, List.filled(8191, 4_294_967_294.7) + [0.1]) == quality
}

test "noise alone doesn't make a fit poor, from an empty spot to a very bright one" {
  basis = Basis(coarse.references(metals))
  brightness = each(0.0, 0.01, 1.0, 100.0, 1e5)
  spot =
    coarse_spot([(:iron, 3000.0 * brightness), (:lead, 20_000.0 * brightness)], 20.0 * brightness)
  var rng = random.new(3)
  for _ in 0..50 { expect judge_fit(basis, noisy(edit rng, spot)) == :good }
}

test "an element with no reference makes the fit poor, even beside one that has" {
  basis = Basis(coarse.references([:iron, :lead]))
  stranger = each((Sample.copper, 2000.0), (:copper, 1e8), (:mercury, 3000.0), (:arsenic, 20_000.0))
  spot = coarse_spot([(:iron, 3000.0), (:lead, 20_000.0), stranger], background: 200.0)
  var rng = random.new(4)
  for _ in 0..20 { expect judge_fit(basis, noisy(edit rng, spot)) == :poor }
}

test "a detector that has drifted by two channels makes the fit poor" {
  spot = coarse_spot([(:lead, 200_000.0)], background: 200.0)
  drifted = List.filled_by(spot.size, channel => spot[max(channel - 2, 0)])
  expect judge_fit(Basis(coarse.references([:lead])), noiseless(drifted)) == :poor
}

// Whether some element is further from the truth than noise or a 5% flaw would take it.
fn is_wrong(fit: Fit, truth: [F64]) -> Bool {
  any i, estimate in fit.estimates {
    (estimate.counts - truth[i]).abs() > 5.0 * estimate.error + 0.05 * truth[i]
  }
}

// Cuts a background off below a channel, as a filter does. A narrower edge is sharper.
fn with_edge(background: [F64], edge: F64, width: F64) -> List<F64> {
  List.filled_by(background.size, channel => {
    background[channel] / (1.0 + ((edge - F64(channel)) / width).exp())
  })
}

test "a bright edge that passes for an element makes the spot poor" {
  set_time_limit(120s)
  basis = Basis(coarse.references(metals))
  var wrong = 0
  for level in [2e4, 1e6, 1e8] {
    tube = coarse_spot([], background: level)
    for width in [0.1, 1.0, 3.0, 10.0] {
      for edge in 100..450 by 7 {
        spectrum = noiseless(with_edge(tube, F64(edge), width))
        if is_wrong(Fit(basis, spectrum), [0.0; 5]) {
          expect judge_fit(basis, spectrum) == :poor
          wrong += 1
        }
      }
    }
  }

  expect wrong >= 50
}

test "a step of a few percent in a bright background doesn't pass for iron in a good spot" {
  step = with_edge(List.filled(512, 50_000.0), edge: 209.0, width: 1.0)
  spectrum = noiseless(step.map(count => 1e6 + count))
  basis = Basis(coarse.references([:iron]))
  expect is_wrong(Fit(basis, spectrum), [0.0])
  expect judge_fit(basis, spectrum) == :poor
}

// Some edges look so like a peak on a smooth curve that the fit leaves nothing to mark.
test "few drawn edges leave wrong strengths in a good spot" {
  set_time_limit(120s)
  var rng = random.new(5), wrong = 0, unmarked = 0
  for _ in 0..2600 {
    lab = draw_lab(edit rng, rng.between(16, 512))
    truth = lab.draw_blend(edit rng)
    tube = lab.draw_background(edit rng, draw_scale(edit rng, 2e4, 1e9))
    background = with_edge(tube, rng.float() * F64(lab.channels), draw_scale(edit rng, 0.1, 30.0))
    spectrum = noisy(edit rng, lab.means(truth, background))
    if is_wrong(Fit(lab.basis, spectrum), truth) {
      wrong += 1
      if judge_fit(lab.basis, spectrum) is :good { unmarked += 1 }
    }
  }

  expect wrong >= 500
  expect unmarked <= wrong / 100
}

// Scans plaster with peaks that have no reference, on a detector whose peaks widen.
fn poor_spots(edit rng: random.Rng, samples: [Sample], stranger: [F64], spots: Size) -> Int {
  spot = add(stranger, add(silicon.means(:calcium, 2e4), hump(3e4)))
  spots - Report.of_noisy(edit rng, silicon.references(samples), spot, spots).good_spots()
}

test "where peaks widen, faint copper or tin with no reference makes its spot poor" {
  samples: List<Sample> =
    each([:calcium, :iron, :lead], [:sulfur, :potassium, :calcium, :iron, :lead])
  var rng = random.new(6)
  expect poor_spots(edit rng, samples, silicon.means(each(Sample.copper, :tin), 400.0), 200) >= 170
}

test "where peaks widen, a faint one above all the references makes its spot poor" {
  var rng = random.new(7), poor = 0
  for energy in 15..=24 {
    peak = lone_peak(300.0, F64(energy), silicon.width_at(F64(energy)))
    poor += poor_spots(edit rng, [:calcium, :iron, :lead], peak, 20)
  }

  expect poor >= 150
}

// Returns how many counts a peak needs to stand a number of standard deviations above the noise
// within 0.6 widths of its center, which includes its own.
fn counts_to_stand(deviations: F64, wall: [F64], energy: F64, width: F64) -> F64 {
  under = wall[standard.channel_of(energy)] * 1.2 * width * standard.channels_per_kev
  deviations * (deviations + (deviations.powi(2) + 4.0 * under).sqrt()) / 2.0 / 0.84
}

test "on any drawn detector, a clear peak that no reference explains makes its spot poor" {
  set_time_limit(120s)
  var rng = random.new(each(0..100)), references = References()
  detector = draw_detector(edit rng)
  var samples: List<Sample> = [:sulfur, :potassium, :calcium, :iron, :copper, :lead, :tin]
  rng.shuffle(edit samples)
  samples.truncate(rng.between(1, samples.size))
  if rng.chance(0.3) { samples.push(:wide_scatter) }
  for sample in samples { references.add(draw_reference(edit rng, detector, sample)) }

  (basis, wall) = (Basis(references), hump(draw_scale(edit rng, 1e4, 1e5)))
  shapes = samples.map(sample => detector.means(sample, 1.0))
  for _ in 0..30 {
    energy = draw_scale(edit rng, 4.5, 38.0)
    width = detector.width_at(energy)
    peak = lone_peak(counts_to_stand(12.0, wall, energy, width), energy, width)
    is_apart = shapes.all(shape => math.dot(shape, peak) < 1e-5 * math.sum(peak))
    if is_apart { expect judge_fit(basis, noiseless(add(peak, wall))) == :poor }
  }
}
