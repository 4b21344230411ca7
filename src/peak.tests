fn curve(height_at: fn(F64) -> F64) -> List<F64> {
  List.filled_by(256, channel => height_at(F64(channel)))
}

fn bump(x: F64, start: F64, end: F64, height: F64) -> F64 {
  if start <= x < end { height } else { 0.0 }
}

test "the background under a peak follows its flanks' slope and bend" {
  bend = each(0.0, 0.02, -0.02)
  background = curve(x => 5000.0 + 3.0 * x + bend * x * x)
  counts = List.filled_by(256, i => background[i] + bump(F64(i), 100.0, 120.0, 1000.0))
  peak = Peak.between(counts, 100, 120, noise: 1.0) else panic("the peak wasn't found")
  for channel in 100..120 {
    expect (peak.background(channel) - background[channel]).abs() < 0.2
  }
}

test "no stretch of a slope, a hump or a step is a peak" {
  counts = each(
    curve(x => 1e6 * x),
    curve(x => 1e8 * (-x / 60.0).exp()),
    curve(x => 1e4 * x * (255.0 - x)),
    curve(x => bump(x, 100.0, 256.0, 1e8)),
  )
  for start in 0..256 {
    for end in start + 1..=256 { expect Peak.between(counts, start, end, noise: 1.0) is none }
  }
}

test "a peak has to stand clear of both noise and rounding" {
  (height, noise, is_peak) =
    each((500.0, 1.0, true), (400.0, 1.0, false), (3.0, 0.0, true), (2.0, 0.0, false))
  counts = curve(x => 10_000.0 + bump(x, 100.0, 104.0, height))
  expect (Peak.between(counts, 100, 104, noise) is not none) == is_peak
}

test "a narrow peak at either end stands on the level of its one flank" {
  start = each(0, 252)
  counts = curve(x => 50.0 + bump(x, F64(start), F64(start + 4), 1000.0))
  expect Peak.between(counts, start, start + 4, noise: 1.0)?.background(start) == 50.0
}
