// Tests of `isolate` by itself. rules/reference_background.tests checks what it does to a map.
import math
import random
import ./simulated/counting { noiseless, noisy }
import ./simulated/curves { add, bell_curve }
import ./simulated/detector { Detector, lone_peak, standard }
import ./simulated/labs { draw_scale, draw_short_hump }
import ./simulated/sample { Sample, assorted }
import ./simulated/tube { hump }

fn expect_isolated(signature: [Int], background: fn(Int) -> Int) {
  reference =
    List.filled_by(signature.size, channel => u32(signature[channel] + background(channel)))
  for channel, count in isolate(reference) { expect (count - F64(signature[channel])).abs() < 0.5 }
}

test "on the fewest channels, a slope or a hump is removed, even if it reaches zero" {
  lead = [0, 0, 100, 200, 100, 0, 0, 0, 0, 100, 200, 100, 0, 0, 0, 0]
  expect_isolated(lead, channel => 10 * channel)
  expect_isolated(lead, channel => 900 - 40 * channel)
  expect_isolated(lead, channel => channel * (15 - channel))
}

test "with no noise, a peak of a few counts is found on a bright slope" {
  expect_isolated([0, 0, 2, 4, 2, 0, 0, 0, 0, 0, 0, 0, 0, 0, 0, 0], channel => 5000 + 7 * channel)
}

test "crowded peaks may fill a third of the channels and 16 more, up to four fifths" {
  (channels, filled) = each((16, 13), (30, 24), (96, 48), (2048, 696))
  crowd = List.filled_by(channels, i => if i < filled { 100 + 50 * (i % 3) } else { 0 })
  level = each(0, 450)
  expect_isolated(crowd, _ => level)
}

test "groups of clean peaks may fill most of the spectrum, with empty channels between them" {
  channels = each(105, 2048)
  groups = List.filled_by(channels, i => if 15 * i / channels % 5 < 3 { 100 + i % 7 } else { 0 })
  expect_isolated(groups, _ => 0)
}

test "a clean peak may be a tenth of the spectrum wide" {
  channels = each(16, 64, 512, 8192)
  (center, width) = (F64(channels + 1) / 2.0, F64(channels) / 10.0)
  wide = noiseless(bell_curve(channels, center, width, height: 1e9))
  expect_isolated(wide.map(count => Int(count)), _ => 0)
}

test "a background is removed even if it's so faint that most channels are empty" {
  var rng = random.new(each(0..5))
  signature = noisy(edit rng, standard.means(:iron, 2000.0)).map(count => F64(count))
  reference = noiseless(add(signature, noisy(edit rng, hump(600.0)).map(count => F64(count))))
  expect reference.count(count => count == 0) > 1500
  expect (math.sum(isolate(reference)) - math.sum(signature)).abs() < 60.0
}

test "any counts give a finite signature" (counts: [u32; 40]) {
  expect isolate(copy counts[..]).all(count => count.is_finite())
}

test "a drawn hump is no part of a signature, even if it's taller than the peaks or has none" {
  set_time_limit(120s)
  var rng = random.new(1)
  for _ in 0..100 {
    iron = if rng.chance(0.2) { 0.0 } else { draw_scale(edit rng, 2e5, 2e6) }
    means = add(standard.means(:iron, iron), draw_short_hump(edit rng, 1e7))

    // Iron's second line, with 12% of its counts, can sink into so bright a background.
    expect 0.85 * iron <= math.sum(isolate(noisy(edit rng, means))) <= 1.05 * iron
  }
}

test "drawn clean peaks are never taken for a hump, however wide they are or wherever they're cut" {
  set_time_limit(120s)
  sample = each(assorted)
  var rng = random.new(Int(sample))
  for _ in 0..50 {
    (counts, width) = (draw_scale(edit rng, 1e3, 1e9), draw_scale(edit rng, 0.1, 0.8))
    means = Detector { width }.means(sample, counts)
    reference = noisy(edit rng, means[rng.between(0, 100)..rng.between(1200, 2048)])
    expect math.sum(isolate(reference)) == math.sum_of(reference, count => F64(count))
  }
}

test "a detector's shelf isn't taken for a hump, nor a hump that's cut short for a shelf" {
  signature = standard.means(each(Sample.iron, :cobalt), 1e8)
  var shelved = copy signature, level = 0.0
  for channel, edit mean in reverse shelved {
    level += 0.15 * mean / F64(channel + 1)
    mean += level
  }

  expect (math.sum(isolate(noiseless(shelved))) / 1.15e8 - 1.0).abs() < 0.001

  cut = add(signature, hump(1e8, kilovolts: 10.0, cutoff: each(1.0, 3.0)))[100..]
  expect (math.sum(isolate(noiseless(cut))) / 1e8 - 1.0).abs() < 0.01
}

test "a peak in the first channels doesn't hide a hump" {
  signature = add(lone_peak(2e4, 0.1, width: 0.156), standard.means(:iron, 1.8e5))
  reference = noiseless(add(signature, hump(2e5, kilovolts: 12.0)))
  expect math.sum(isolate(reference)) < 2.1e5
}
