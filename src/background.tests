import random
import ./report { Report }
import ./tube { Sample, add, clean_references, hump }

const plaster: List<Sample> = [:sulfur, :potassium, :calcium, :iron]

fn remove(values: List<F64>) -> List<F64> {
  Background(values.size, peak_width: 17).remover(List.filled(values.size, 1.0)).remove(values)
}

fn curve(channels: Size, f: fn(F64) -> F64) -> List<F64> {
  List.filled_by(channels, channel => f(F64(channel) / F64(channels)))
}

test "a cubic is removed, whatever the channels and their scales" {
  channels = each(16, 17, 31, 32, 500, 513, 8192)
  scales = List.filled_by(channels, channel => F64(1 + channel % 7))
  cubic = curve(channels, x => 900.0 - 700.0 * x + 300.0 * x.powi(3))
  left = Background(channels, peak_width: each(1, 5, channels))
    .remover(scales)
    .remove(multiply(cubic, scales))
  expect left.all(value => value.abs() < 1e-3)
}

test "an X-ray tube's broad hill is removed" {
  hill = curve(2048, x => 20_000.0 * x * (1.0 - x) * (-4.0 * x).exp())
  expect remove(hill).all(value => value.abs() < 0.1)
}

test "a peak is left the same with a background as without one" {
  peak = curve(2048, x => 1000.0 * (-((x - 0.4) * 200.0).powi(2)).exp())
  alone = remove(peak)
  raised = remove(peak.map(value => value + 5000.0))
  expect alone.max() is some(top) and top > 700.0
  for channel, value in alone { expect (value - raised[channel]).abs() < 1e-3 }
}

test "with wide peaks, bare wall doesn't read as pigment" {
  set_time_limit(120s)
  (width, counts, cutoff) =
    each((0.2, 3e5, 3.0), (0.25, 1e5, 3.0), (0.25, 3e6, 6.0), (0.35, 1e5, 4.0), (0.8, 3e4, 4.0))
  var rng = random.new(1)
  report =
    Report.of_noisy(edit rng, clean_references(plaster, width), hump(counts, 40.0, cutoff), 200)
  for sample in plaster { expect report.good_spots_with(sample.name) <= 6 }
  expect report.good_spots() >= 190
}

test "faint sulfur on the tube's edge has its true strength" {
  var rng = random.new(2)
  spot = add(Sample.sulfur.peaks(1000.0, 0.25), hump(1e5))
  report = Report.of_noisy(edit rng, clean_references(plaster, 0.25), spot, 200)
  expect report.good_spots_with("sulfur") >= 190
  expect (report.mean("sulfur") - 1000.0).abs() < 50.0
}

test "a trace of iron is found on the tube's hump" {
  var rng = random.new(3)
  spot = add(Sample.iron.peaks(120.0), hump(1e4))
  expect Report.of_noisy(edit rng, clean_references(plaster), spot, 200).good_spots_with("iron")
    >= 160
}
