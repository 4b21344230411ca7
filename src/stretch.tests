import math
import random
import ./simulated/curves { bell_curve, deviations_per_width }

// A channel adds up all that falls in it, which adds a twelfth to the peak's variance.
fn peak_at(center: F64, deviation: F64) -> List<F64> {
  spread = (deviation.powi(2) + 1.0 / 12.0).sqrt()
  bell_curve(600, center, deviations_per_width * spread, height: 1.0 / spread)
}

test "a stretched peak is the one that the detector would have recorded" {
  (gain, cut) = (each(0.98, 0.9993, 1.0, 1.001, 1.02), each(0, 50, 8192))
  recorded = peak_at((300.0 + F64(cut)) * gain - F64(cut), 3.4 * gain)
  for channel, count in stretch(peak_at(300.0, 3.4), gain, cut) {
    expect (count - recorded[channel]).abs() < 0.0001 / 3.4
  }
}

test "stretching neither adds counts nor loses them, and makes none negative" (
  counts: [u32; 12],
  cut: Cut,
  seed: u64,
) {
  var rng = random.new(seed)
  room = List.filled(200, 0.0)
  shape = room + counts.map(count => F64(count)) + room
  stretched = stretch(shape, 0.98 + 0.04 * rng.float(), cut)
  expect (math.sum(stretched) - math.sum(shape)).abs() <= 1e-12 * math.sum(shape)
  expect stretched.all(count => count >= 0.0)
  expect stretch(shape, 1.0, cut) == shape
}

test "a channel that noise took below zero is kept too" {
  expect (math.sum(stretch([0.0, -1.0, 9.0, -2.0, 0.0, 0.0], 1.004, 100)) - 6.0).abs() < 1e-12
}

expect stretch([1.0, 2.0, 1.0], each(0.98, 1.02), 8192) == [0.0, 0.0, 0.0]
