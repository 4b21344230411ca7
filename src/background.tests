import ./simulated/curves { bell_curve }

fn remove(values: List<F64>) -> List<F64> {
  widths = List.filled(values.size, 17.0)
  Background(widths, widths, :stiff).remover(List.filled(values.size, 1.0)).remove(values)
}

fn curve(channels: Size, f: fn(F64) -> F64) -> List<F64> {
  List.filled_by(channels, channel => f(F64(channel) / F64(channels)))
}

test "a cubic is removed, whatever the channels and their scales" {
  channels = each(16, 17, 31, 32, 500, 513, 8192)
  scales = List.filled_by(channels, channel => F64(1 + channel % 7))
  cubic = curve(channels, x => 900.0 - 700.0 * x + 300.0 * x.powi(3))
  (width, growth) = (F64(each(1, 5, channels)), each(0.0, 3.0))
  widths = curve(channels, x => width * (1.0 + growth * x))
  left = Background(widths, widths, each(Flex.all)).remover(scales).remove(multiply(cubic, scales))
  expect left.all(value => value.abs() < 1e-3)
}

test "an X-ray tube's broad hill is removed" {
  hill = curve(2048, x => 20_000.0 * x * (1.0 - x) * (-4.0 * x).exp())
  expect remove(hill).all(value => value.abs() < 0.1)
}

test "a peak is left the same with a background as without one" {
  peak = bell_curve(2048, center: 819.7, width: 17.05, height: 1000.0)
  alone = remove(peak)
  raised = remove(peak.map(value => value + 5000.0))
  expect alone.max() is some(top) and top > 700.0
  for channel, value in alone { expect (value - raised[channel]).abs() < 1e-3 }
}
