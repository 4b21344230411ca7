import random
import ./detector { noiseless, noisy }
import ./fresco { Pigment, painted, palette }

fn scored(gain: F64, score: F64) -> Trial { Trial { gain, score, step: none } }

test "a faint spot keeps the last good gain, unless its own is clearly better" {
  own = each(1.0005, 1.015)
  expect pick(scored(1.0, 383.0), [scored(own, 399.0)], far: 0.001) == 1.0
  expect pick(scored(1.0, 0.0), [scored(own, 17.0)], far: 0.001) == own
}

test "a bright spot follows the slightest creep" {
  expect pick(scored(1.0, 399.9), [scored(1.0001, 400.0)], far: 0.001) == 1.0001
}

test "of far gains that tie, the nearest to the last good one wins, even if it's that one" {
  tops = [scored(0.985, 1016.0), scored(1.0, 999.0), scored(1.015, 1000.0)]
  expect pick(scored(1.001, 0.0), tops, far: 0.001) == 1.015
  expect pick(scored(0.999, 0.0), tops, far: 0.001) == 0.985
  expect pick(scored(1.01, 1000.0), tops, far: 0.001) == 1.01
}

test "any element's gain is found after any jump" {
  set_time_limit(120s)
  (fitter, pigment) = (Fitter(palette()), each(Pigment.all[..8]))
  var rng = random.new(Int(pigment))
  for _ in 0..10 {
    (last_good, gain) = (0.98 + 0.04 * rng.float(), 0.98 + 0.04 * rng.float())
    spot = noisy(edit rng, painted([(pigment, 2e5)], gain))
    expect (choose_gain(fitter, Drift { percent: 2.0 }, spot, last_good) - gain).abs() < 0.0003
  }
}

test "faint gold is told from mercury by the last good gain, and bright gold by its lines" {
  (counts, last_good, expected) =
    each((100.0, 1.005, 1.015), (100.0, 0.995, 0.985), (2000.0, 0.985, 1.015))
  spot = noiseless(painted([(:gold, counts)], 1.015, background: 2.0))
  gain = choose_gain(Fitter(palette()), Drift { percent: 2.0 }, spot, last_good)
  expect (gain - expected).abs() < 0.001
}
