// Rule 7 of NOTES.md: a spot that the references explain poorly is marked, and others aren't.
import math
import random
import ../basis { Basis }
import ../fit { Fit }
import ../quality { Quality, judge }
import ../references { Reference, References }
import ../simulated/counting { noiseless, noisy }
import ../simulated/curves { add, bell_curve }
import ../simulated/detector { Detector, coarse, lone_peak, silicon, standard }
import ../simulated/fresco { coarse_spot, metals }
import ../simulated/labs { draw_detector, draw_lab, draw_reference, draw_scale }
import ../simulated/sample { Sample }
import ../simulated/tube { hump }
import ../spectrum { Spectrum }
import ./report { Report }

fn judge_fit(basis: Basis, spectrum: Spectrum) -> Quality {
  fit = Fit(basis, spectrum)
  judge(spectrum, fit.expected, fit.background)
}

test "noise alone doesn't make a fit poor, from an empty spot to a very bright one" {
  basis = Basis(coarse.references(metals))
  brightness = each(0.0, 0.01, 1.0, 100.0, 1e5)
  spot =
    coarse_spot([(:iron, 3000.0 * brightness), (:lead, 20_000.0 * brightness)], 20.0 * brightness)
  var rng = random.new(3)
  for _ in 0..50 { expect judge_fit(basis, noisy(edit rng, spot)) == :good }
}

// Noise in a peak makes the background dip a tenth of a count below zero beside it.
test "a wide peak with no background isn't poor" {
  peak = bell_curve(512, center: 256.5, width: 41.63, height: 1.0)
  var references = References(), rng = random.new(1)
  references.add(Reference { name: "wide", spectrum: noiseless(peak.map(height => 1e9 * height)) })
  basis = Basis(references)
  for _ in 0..200 {
    expect judge_fit(basis, noisy(edit rng, peak.map(height => 1000.0 * height))) == :good
  }
}

test "a detector that has drifted by two channels makes the fit poor" {
  spot = coarse_spot([(:lead, 200_000.0)], background: 200.0)
  drifted = List.filled_by(spot.size, channel => spot[max(channel - 2, 0)])
  expect judge_fit(Basis(coarse.references([:lead])), noiseless(drifted)) == :poor
}

test "an element with no reference makes the fit poor, even beside one that has" {
  basis = Basis(coarse.references([:iron, :lead]))
  stranger = each((Sample.copper, 2000.0), (:copper, 1e8), (:mercury, 3000.0), (:arsenic, 20_000.0))
  spot = coarse_spot([(:iron, 3000.0), (:lead, 20_000.0), stranger], background: 200.0)
  var rng = random.new(4)
  for _ in 0..20 { expect judge_fit(basis, noisy(edit rng, spot)) == :poor }
}

// Short enough pieces of background would pass spot_background.tests, and hide these peaks.
test "a faint peak with no reference makes a spot poor, even on the tube's edge" {
  (width, stranger) = (each(0.156, 0.25, 0.35), each(Sample.sulfur, :potassium))
  var rng = random.new(5)
  spot = add(Detector { width }.means(stranger, 1000.0), hump(3e4))
  expect Report.of_noisy(edit rng, Detector { width }.references([:iron]), spot, 20).good_spots()
    == 0
}

// Scans plaster with peaks that have no reference, on a detector whose peaks widen.
fn poor_spots(edit rng: random.Rng, samples: [Sample], stranger: [F64], spots: Size) -> Int {
  spot = add(stranger, add(silicon.means(:calcium, 2e4), hump(3e4)))
  spots - Report.of_noisy(edit rng, silicon.references(samples), spot, spots).good_spots()
}

test "where peaks widen, faint copper or tin with no reference makes its spot poor" {
  samples: List<Sample> =
    each([:calcium, :iron, :lead], [:sulfur, :potassium, :calcium, :iron, :lead])
  var rng = random.new(6)
  expect poor_spots(edit rng, samples, silicon.means(each(Sample.copper, :tin), 400.0), 200) >= 170
}

test "where peaks widen, a faint one above all the references makes its spot poor" {
  var rng = random.new(7), poor = 0
  for energy in 15..=24 {
    peak = lone_peak(300.0, F64(energy), silicon.width_at(F64(energy)))
    poor += poor_spots(edit rng, [:calcium, :iron, :lead], peak, 20)
  }

  expect poor >= 150
}

// Returns how many counts a peak needs to stand a number of standard deviations above the noise
// within 0.6 widths of its center, which includes its own.
fn counts_to_stand(deviations: F64, wall: [F64], energy: F64, width: F64) -> F64 {
  under = wall[standard.channel_of(energy)] * 1.2 * width * standard.channels_per_kev
  deviations * (deviations + (deviations.powi(2) + 4.0 * under).sqrt()) / 2.0 / 0.84
}

test "on any drawn detector, a clear peak that no reference explains makes its spot poor" {
  set_time_limit(120s)
  var rng = random.new(each(0..100)), references = References()
  detector = draw_detector(edit rng)
  var samples: List<Sample> = [:sulfur, :potassium, :calcium, :iron, :copper, :lead, :tin]
  rng.shuffle(edit samples)
  samples.truncate(rng.between(1, samples.size))
  if rng.chance(0.3) { samples.push(:wide_scatter) }
  for sample in samples { references.add(draw_reference(edit rng, detector, sample)) }

  (basis, wall) = (Basis(references), hump(draw_scale(edit rng, 1e4, 1e5)))
  shapes = samples.map(sample => detector.means(sample, 1.0))
  for _ in 0..30 {
    energy = draw_scale(edit rng, 4.5, 38.0)
    width = detector.width_at(energy)
    peak = lone_peak(counts_to_stand(12.0, wall, energy, width), energy, width)
    is_apart = shapes.all(shape => math.dot(shape, peak) < 1e-5 * math.sum(peak))
    if is_apart { expect judge_fit(basis, noiseless(add(peak, wall))) == :poor }
  }
}

// Whether some element is further from the truth than noise or a 5% flaw would take it.
fn is_wrong(fit: Fit, truth: [F64]) -> Bool {
  any i, estimate in fit.estimates {
    (estimate.counts - truth[i]).abs() > 5.0 * estimate.error + 0.05 * truth[i]
  }
}

// Cuts a background off below a channel, as a filter does. A narrower edge is sharper.
fn with_edge(background: [F64], edge: F64, width: F64) -> List<F64> {
  List.filled_by(background.size, channel => {
    background[channel] / (1.0 + ((edge - F64(channel)) / width).exp())
  })
}

test "a bright edge that passes for an element makes the spot poor" {
  set_time_limit(120s)
  basis = Basis(coarse.references(metals))
  var wrong = 0
  for level in [2e4, 1e6, 1e8] {
    tube = coarse_spot([], background: level)
    for width in [0.1, 1.0, 3.0, 10.0] {
      for edge in 100..450 by 7 {
        spectrum = noiseless(with_edge(tube, F64(edge), width))
        if is_wrong(Fit(basis, spectrum), [0.0; 5]) {
          expect judge_fit(basis, spectrum) == :poor
          wrong += 1
        }
      }
    }
  }

  expect wrong >= 50
}

test "a step of a few percent in a bright background doesn't pass for iron in a good spot" {
  step = with_edge(List.filled(512, 50_000.0), edge: 209.0, width: 1.0)
  spectrum = noiseless(step.map(count => 1e6 + count))
  basis = Basis(coarse.references([:iron]))
  expect is_wrong(Fit(basis, spectrum), [0.0])
  expect judge_fit(basis, spectrum) == :poor
}

// Some edges look so like a peak on a smooth curve that the fit leaves nothing to mark.
test "few drawn edges leave wrong strengths in a good spot" {
  set_time_limit(120s)
  var rng = random.new(5), wrong = 0, unmarked = 0
  for _ in 0..2600 {
    lab = draw_lab(edit rng, rng.between(16, 512))
    truth = lab.draw_blend(edit rng)
    tube = lab.draw_background(edit rng, draw_scale(edit rng, 2e4, 1e9))
    background = with_edge(tube, rng.float() * F64(lab.channels), draw_scale(edit rng, 0.1, 30.0))
    spectrum = noisy(edit rng, lab.means(truth, background))
    if is_wrong(Fit(lab.basis, spectrum), truth) {
      wrong += 1
      if judge_fit(lab.basis, spectrum) is :good { unmarked += 1 }
    }
  }

  expect wrong >= 500
  expect unmarked <= wrong / 100
}
