import math
import random
import ./quality { judge }
import ./references { Reference, References }
import ./simulated/counting { noiseless, noisy }
import ./simulated/curves { add, with_total }
import ./simulated/detector { coarse, references_of }
import ./simulated/fresco {
  coarse_spot, drifted_spot, metals, mixture, palette, palette_references,
}
import ./simulated/labs { draw_lab, draw_scale }
import ./simulated/sample { Sample }

// How much of each of the metals is in the mixture.
const mixture_counts = [30_000.0, 0.0, 0.0, 5000.0, 200_000.0]

fn full_basis() -> Basis { Basis(coarse.references(metals)) }

type Channels = Int where 16 <= it <= 8192

// Misses that are measured in standard errors should have a mean of 0 and a spread of 1. Each is
// allowed four times what a sample of this size usually strays by.
fn expect_standard_scatter(misses: [F64]) {
  expect misses.size >= 200
  size = F64(misses.size)
  expect (math.sum(misses) / size).abs() < 4.0 / size.sqrt()
  expect ((math.dot(misses, misses) / size).sqrt() - 1.0).abs() < 4.0 / (2.0 * size).sqrt()
}

test "overlapping elements are separated exactly" {
  exact = coarse_spot(mixture)
  fit = Fit.with_variances(full_basis(), exact, exact)
  for i, estimate in fit.estimates { expect (estimate.counts - mixture_counts[i]).abs() < 0.01 }
}

// Rounding to whole counts adds a little noise. With no background, mercury has almost no counting
// noise to compare that with, so it's allowed a count for the rounding of its neighbors' tails.
test "the background doesn't change the estimates" {
  background = each(0.0, 100.0, 1e6)
  fit = Fit(full_basis(), noiseless(coarse_spot(mixture, background)))
  for i, Estimate { counts, error } in fit.estimates {
    rounding = if background == 0.0 and metals[i] is :mercury { 1.0 } else { 0.0 }
    expect (counts - mixture_counts[i]).abs() < error / 5.0 + rounding
  }
}

test "a reference's brightness doesn't matter" {
  var dim = References()
  dim.add(Reference { name: "lead", spectrum: noiseless(coarse_spot([(:lead, 1e6)])) })
  references = each(dim, coarse.references([:lead]))
  fit = Fit(Basis(references), noiseless(coarse_spot([(:lead, 50_000.0)], background: 100.0)))
  expect (fit.estimates[0].counts - 50_000.0).abs() < 10.0
}

test "estimates scatter around the truth by their standard errors" {
  set_time_limit(120s)
  basis = full_basis()
  spot = coarse_spot(mixture, background: each(5.0, 2000.0))
  var rng = random.new(1)
  fits = List.filled_by(300, _ => Fit(basis, noisy(edit rng, spot)))

  for element in [Sample.iron, :arsenic, :lead] {
    i = metals.find(element) else panic("it has a reference")
    misses = fits.map(fit => (fit.estimates[i].counts - mixture_counts[i]) / fit.estimates[i].error)
    expect (math.sum(misses) / 300.0).abs() < 0.2
    expect 0.85 < (math.dot(misses, misses) / 300.0).sqrt() < 1.15
  }
}

// A seed makes these draws the same on every run, since noise breaks any limit now and then.
test "drawn blends are found to within their standard errors, and their spots are good" {
  set_time_limit(120s)
  (fewest, most, draws) = each((16, 63, 1500), (64, 511, 600), (512, 8192, 100))
  var rng = random.new(fewest), misses = List<F64>(), absent = 0, false_detections = 0
  for _ in 0..draws {
    lab = draw_lab(edit rng, rng.between(fewest, most))
    truth = lab.draw_blend(edit rng)
    level = if rng.chance(0.1) { 0.0 } else { draw_scale(edit rng, 0.1, F64(lab.channels).powi(2)) }
    spectrum = noisy(edit rng, lab.means(truth, lab.draw_background(edit rng, level)))
    fit = Fit(lab.basis, spectrum)
    expect judge(spectrum, fit.expected, fit.background) == :good

    for i, Estimate { counts, error } in fit.estimates {
      miss = (counts - truth[i]) / error
      expect miss.abs() < 5.0
      if truth[i] > 4.0 * error { misses.push(miss) }  // Nearer to zero, the scatter is cut off.
      if truth[i] == 0.0 { absent += 1 }
      if truth[i] == 0.0 and miss > 3.0 { false_detections += 1 }
    }
  }

  expect_standard_scatter(misses)
  expect false_detections <= 2 + absent / 300
}

test "drawn blends without noise are separated exactly, however bright the background" (
  channels: Channels,
  seed: u64,
) {
  set_time_limit(120s)
  var rng = random.new(seed)
  lab = draw_lab(edit rng, channels)
  truth = lab.draw_blend(edit rng)
  background = lab.draw_background(edit rng, draw_scale(edit rng, 0.01, 1e9), max_decay: 0.0)
  exact = lab.means(truth, background)
  fit = Fit.with_variances(lab.basis, exact, exact)
  for i, Estimate { counts, error } in fit.estimates {
    expect (counts - truth[i]).abs() < error / 20.0
  }

  for channel, mean in exact {
    expect (fit.background[channel] - background[channel]).abs() < (1.0 + mean).sqrt() / 2.0
  }
}

// Every element is plainly there, so that none is held at zero.
test "each drawn element's standard error is the scatter of its own estimates" {
  set_time_limit(120s)
  var rng = random.new(each(0..12))
  lab = draw_lab(edit rng, rng.between(16, 200))
  truth = lab.shapes.map(_ => draw_scale(edit rng, 1e5, 1e7))
  spot =
    lab.means(truth, lab.draw_background(edit rng, draw_scale(edit rng, 10.0, 1e6), max_decay: 0.0))
  fits = List.filled_by(400, _ => Fit(lab.basis, noisy(edit rng, spot)))
  for i, counts in truth {
    expect_standard_scatter(
      fits.map(fit => (fit.estimates[i].counts - counts) / fit.estimates[i].error)
    )
  }
}

// A quick scan leaves most channels empty. The blend is as faint as it can be with no element ever
// held at zero. So few counts give each fit a rough error, so the fits' errors are averaged.
test "in faint spots too, each drawn element's standard error is the scatter of its estimates" {
  set_time_limit(120s)
  (fewest, most) = each((2000, 8192), (200, 2000), (16, 200))
  var rng = random.new(fewest + each(0..4))
  lab = draw_lab(edit rng, rng.between(fewest, most))
  background = lab.draw_background(edit rng, draw_scale(edit rng, 0.001, 3.0))
  var truth = lab.shapes.map(_ => 40.0), fits = List<Fit>()
  while fits.size < 200 {
    fit = Fit(lab.basis, noisy(edit rng, lab.means(truth, background)))
    if fit.estimates.find_where(estimate => estimate.counts == 0.0) is some(held) {
      truth[held] *= 2.0
      fits.clear()
    } else {
      fits.push(fit)
    }
  }

  for i, counts in truth {
    error = (math.sum_of(fits, fit => fit.estimates[i].error.powi(2)) / F64(fits.size)).sqrt()
    expect_standard_scatter(fits.map(fit => (fit.estimates[i].counts - counts) / error))
  }
}

test "a large peak with no reference doesn't disturb the others" {
  spot = coarse_spot([(:iron, 30_000.0), (:copper, 500_000.0)], background: 200.0)
  fit = Fit(Basis(coarse.references([:iron])), noiseless(spot))
  expect (fit.estimates[0].counts - 30_000.0).abs() < fit.estimates[0].error
}

test "any counts give finite estimates that aren't negative" (
  spectra: [[u32; 32]; 3],
  spot: [u32; 32],
) {
  var references = References()
  for i, spectrum in spectra {
    references.add(Reference { name: "E{i}", spectrum: copy spectrum[..] }) catch :empty_reference {
      return
    }
  }

  basis = Basis(references) catch :indistinct_references(_) { return }
  fit = Fit(basis, copy spot[..])
  expect fit.expected.all(count => count.is_finite())
  for Estimate { counts, error } in fit.estimates {
    expect 0.0 <= counts < F64.infinity() and 0.0 < error < F64.infinity()
  }
}

// Removing a noisy background leaves some of a shape's channels below zero.
test "any references on noisy backgrounds give finite estimates that aren't negative" (seed: u64) {
  var rng = random.new(seed)
  lab = draw_lab(edit rng, rng.between(16, 300))
  spectra = lab.shapes.map(shape => {
    under = lab.draw_background(edit rng, draw_scale(edit rng, 1.0, 1e6))
    noisy(edit rng, add(with_total(draw_scale(edit rng, 1e4, 1e7), shape), under))
  })

  basis = Basis(references_of(spectra)) catch :indistinct_references(_) { return }
  dips = spectra[0].map(count => u32.max_value() - count)
  for spot in [spectra[0], dips] {
    for estimate in Fit(basis, spot).estimates { expect 0.0 <= estimate.counts < F64.infinity() }
  }
}

// Empty channels beside full ones make the most rounding, and lone counts the smallest errors.
test "no mix of empty and full channels makes an error of less than three counts" (seed: u64) {
  var rng = random.new(seed)
  channels = rng.between(16, 100)
  spectra: List<Spectrum> = List.filled_by(rng.between(2, 8), _ => {
    var spectrum = List.filled(channels, u32(0))
    for _ in 0..=rng.below(1 << rng.below(8)) {
      spectrum[rng.below(channels)] = if rng.chance(0.5) { 1 } else { u32.max_value() }
    }

    spectrum
  })

  basis = Basis(references_of(spectra[1..])) catch :indistinct_references(_) { return }
  for estimate in Fit(basis, spectra[0]).estimates { expect estimate.error >= 3.0 }
}

test "at its true gain, a very bright spot has its true counts and no others" {
  (gain, cut) = (each(0.98, 1.001, 1.015), each(0, 50))
  spot = noiseless(drifted_spot([(:lead, 1e8)], gain)[cut..])
  fit = Fit.at_gain(Basis(palette_references(cut)), spot, gain, cut)
  expect judge(spot, fit.expected, fit.background) == :good
  for i, Estimate { counts, error } in fit.estimates {
    expect (counts - if palette[i] is :lead { 1e8 } else { 0.0 }).abs() < error
  }
}

test "counts that drift off the spectrum still count, until none are left to measure" {
  basis = Basis(references_of([[0, 0, 1, 2, 1, 0, 0, 0, 0, 0, 0, 0, 1, 2, 1, 0]]))
  spot: Spectrum = [0, 0, 0, 0, 0, 0, 100, 200, 100, 0, 0, 0, 0, 0, 0, 0]
  expect (Fit.at_gain(basis, spot, 1.0005, 8000).estimates[0].counts - 800.0).abs() < 1.0
  expect Fit.at_gain(basis, spot, each(0.98, 1.02), 8000).estimates[0].counts == 0.0
}

test "the last of a tail doesn't explain a spike at the spectrum's end" {
  basis = Basis(references_of([[0, 0, 0, 0, 0, 0, 0, 0, 0, 0, 0, 1, 1000, 1, 0, 0]]))
  spot: Spectrum = [0, 0, 0, 0, 0, 0, 0, 0, 0, 0, 0, 0, 0, 0, 0, 900]
  expect Fit.at_gain(basis, spot, 1.0005, 8000).estimates[0].counts == 0.0
}

expect Fit(full_basis(), List.filled(511, u32(1))) fails :wrong_channels(512)
