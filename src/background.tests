fn remove(values: List<F64>) -> List<F64> {
  Background(values.size, peak_width: 17).remover(List.filled(values.size, 1.0)).remove(values)
}

fn curve(channels: Size, f: fn(F64) -> F64) -> List<F64> {
  List.filled_by(channels, channel => f(F64(channel) / F64(channels)))
}

test "a cubic is removed, whatever the channels and their scales" {
  channels = each(16, 17, 31, 32, 500, 513, 8192)
  scales = List.filled_by(channels, channel => F64(1 + channel % 7))
  cubic = curve(channels, x => 900.0 - 700.0 * x + 300.0 * x.powi(3))
  left = Background(channels, peak_width: each(1, 5, channels))
    .remover(scales)
    .remove(multiply(cubic, scales))
  expect left.all(value => value.abs() < 1e-3)
}

test "an X-ray tube's broad hill is removed" {
  hill = curve(2048, x => 20_000.0 * x * (1.0 - x) * (-4.0 * x).exp())
  expect remove(hill).all(value => value.abs() < 0.1)
}

test "a peak is left the same with a background as without one" {
  peak = curve(2048, x => 1000.0 * (-((x - 0.4) * 200.0).powi(2)).exp())
  alone = remove(peak)
  raised = remove(peak.map(value => value + 5000.0))
  expect alone.max() is some(top) and top > 700.0
  for channel, value in alone { expect (value - raised[channel]).abs() < 1e-3 }
}
