import math
import random
import ./simulated/counting { noiseless }

fn judge_pigment(spectrum: Spectrum, expected: [F64]) -> Quality {
  judge(spectrum, expected, background: List.filled(expected.size, 0.0))
}

test "a channel may be off by five deviations plus 5%, either way and at either end" {
  channel = each(0, 7, 15)
  (count, quality) = each((8999, Quality.poor), (9001, :good), (11_080, :good), (11_081, :poor))
  var spectrum = List.filled(16, u32(10_000))
  spectrum[channel] = u32(count)
  expect judge_pigment(spectrum, List.filled(16, 10_000.0)) == quality
}

test "the 5% is of the counts above the background" {
  (background, fewest) = each((-1e6, 9000), (6000.0, 9300), (10_000.0, 9500), (1e6, 9500))
  (count, quality) = each((fewest - 1, Quality.poor), (fewest, Quality.good))
  spectrum = List.filled(15, u32(10_000)) + [u32(count)]
  expect judge(spectrum, List.filled(16, 10_000.0), List.filled(16, background)) == quality
}

test "small misses add up over a run of channels" {
  expect judge_pigment(List.filled(64, u32(115)), List.filled(64, 100.0)) == :poor
  expect judge_pigment(List.filled(16, u32(115)), List.filled(16, 100.0)) == :good
}

test "on an empty stretch, the fit may stray as far below zero as above it" {
  (stray, quality) = each((0.1, Quality.good), (0.35, :good), (0.45, :poor))
  expect judge_pigment(List.filled(64, u32(0)), List.filled(64, each(stray, -stray))) == quality
}

test "a fit that isn't a number explains nothing" {
  var expected = List.filled(16, 100.0)
  expected[each(0, 15)] = (-1.0).sqrt()
  expect judge_pigment(List.filled(16, u32(100)), expected) == :poor
}

// By how many counts the worst run is further off than it may be. Each run is added up afresh, so
// the bright channels before it can't add any rounding.
fn worst_run(spectrum: Spectrum, expected: [F64], background: [F64]) -> F64 {
  var worst = -F64.infinity()
  for power in 0..=6 {
    width = 1 << power
    for start in 0..=spectrum.size - width {
      seen = F64(spectrum[start..start + width].sum(count => Int(count)))
      fitted = math.sum(expected[start..start + width])
      larger = max(1.0, max(seen, fitted.abs()))
      above_background = (larger - math.sum(background[start..start + width])).clamp(0.0, larger)
      worst = max(worst, (seen - fitted).abs() - 5.0 * larger.sqrt() - above_background / 20.0)
    }
  }

  worst
}

type Channels = Int where 16 <= it <= 200

test "a spot turns poor at just the count that puts one of its runs off" (
  channels: Channels,
  is_excess: Bool,
  seed: u64,
) {
  var rng = random.new(seed)
  level = 10.0.pow(9.0 * rng.float() - 1.0)
  width = rng.between(1, min(channels, 1 << rng.between(0, 7)))
  start = rng.between(-20, channels - width + 20).clamp(0, channels - width)
  expected = List.filled_by(channels, channel => {
    (if channel < start - 64 { 4e9 } else { level }) * (0.5 + 0.5 * rng.float())
  })

  background = expected.map(count => count * (1.5 * rng.float() - 0.25))

  // A search for the smallest poor miss tries spectra ever closer to the limit, on both sides.
  var good = 0, poor = 1 << 36
  while poor - good > 1 {
    miss = (good + poor) / 2
    var spectrum = noiseless(expected)
    for i, edit count in spectrum[start..start + width] {
      share = (miss + i) / width
      count = u32((Int(count) + if is_excess { share } else { -share }).clamp(0, u32.max_value()))
    }

    worst = worst_run(spectrum, expected, background)
    if worst > 0.0 { poor = miss } else { good = miss }

    // Rounding in the running totals may decide a run that's within a hundredth of a count.
    if worst.abs() > 0.01 {
      expect (judge(spectrum, expected, background) is :poor) == (worst > 0.0)
    }
  }
}

test "the brightest spectrum doesn't blur the limit in its last channel" {
  (count, quality) = each((27, Quality.good), (28, :poor))
  spectrum = List.filled(8191, u32.max_value()) + [u32(count)]
  expect judge_pigment(spectrum, List.filled(8191, 4_294_967_294.7) + [0.1]) == quality
}
