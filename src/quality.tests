import random
import ./detector { Element, means, noiseless, noisy, references_for }
import ./fit { Fitter }

fn judge_fit(fitter: Fitter, spectrum: Spectrum) -> Quality {
  judge(spectrum, fitter.fit(spectrum).expected)
}

test "a channel may be off by five deviations plus 5%, either way and at either end" {
  channel = each(0, 7, 15)
  (count, quality) = each((8999, Quality.poor), (9001, :good), (11_080, :good), (11_081, :poor))
  var spectrum = List.filled(16, u32(10_000))
  spectrum[channel] = u32(count)
  expect judge(spectrum, List.filled(16, 10_000.0)) == quality
}

test "small misses add up over a run of channels" {
  expect judge(List.filled(64, u32(115)), List.filled(64, 100.0)) == :poor
  expect judge(List.filled(16, u32(115)), List.filled(16, 100.0)) == :good
}

test "noise alone doesn't make a fit poor, from an empty spot to a very bright one" {
  fitter = Fitter(references_for(Element.all))
  brightness = each(0.0, 0.01, 1.0, 100.0, 1e5)
  spot = means([(:iron, 3000.0 * brightness), (:lead, 20_000.0 * brightness)], 20.0 * brightness)
  var rng = random.new(3)
  for _ in 0..50 { expect judge_fit(fitter, noisy(edit rng, spot)) == :good }
}

test "an element with no reference makes the fit poor, even beside one that has" {
  fitter = Fitter(references_for([:iron, :lead]))
  stranger =
    each((Element.copper, 2000.0), (:copper, 1e8), (:mercury, 3000.0), (:arsenic, 20_000.0))
  spot = means([(:iron, 3000.0), (:lead, 20_000.0), stranger], background: 200.0)
  var rng = random.new(4)
  for _ in 0..20 { expect judge_fit(fitter, noisy(edit rng, spot)) == :poor }
}

test "a detector that has drifted by two channels makes the fit poor" {
  spot = means([(:lead, 200_000.0)], background: 200.0)
  drifted = List.filled_by(spot.size, channel => spot[max(channel - 2, 0)])
  expect judge_fit(Fitter(references_for([:lead])), noiseless(drifted)) == :poor
}
