import random
import ./detector { Element, means, noiseless, noisy, references_for }
import ./fit { Fitter }

expect Reading(Estimate { counts: each(0.0, 29.9, 30.0), error: 10.0 }, 0.5) == :undetected
expect Reading(Estimate { counts: 31.0, error: 10.0 }, 0.5) == :strength(62.0)

expect Reading.undetected.word() == "nd"
expect Reading.strength(1234567.8).word() == "1234568"
expect Reading.strength(999.94).word() == "999.9"
expect Reading.strength(999.96).word() == "1000"
expect Reading.strength(12.3456).word() == "12.35"
expect Reading.strength(3.0 / 3600.0).word() == "0.0008333"

fn read_all(fitter: Fitter, spectrum: List<u32>, dwell: Dwell) -> List<Reading> {
  fitter.fit(spectrum).estimates.map(estimate => Reading(estimate, dwell))
}

test "the same paint has the same strength however long the probe stays" {
  dwell = each(0.01, 1.0, 600.0)
  spectrum = noiseless(means([(:lead, 1e6 * dwell)], background: 5000.0 * dwell))
  readings = read_all(Fitter(references_for([:iron, :lead])), spectrum, dwell)
  expect readings is [:undetected, :strength(rate)] and (rate - 1e6).abs() < 1000.0
}

// A thousand chances at one in 700 would give six false detections about once in 300 tries.
test "absent elements are rarely detected, even under lead, and a faint one is" {
  set_time_limit(120s)
  fitter = Fitter(references_for(Element.all))
  spot = means([(:copper, 1000.0), (:lead, 200_000.0)], background: each(0.0, 2.0, 500.0))
  var rng = random.new(2), false_detections = 0
  for _ in 0..333 {
    [iron, copper, mercury, arsenic, _] =
      read_all(fitter, noisy(edit rng, spot), 1.0) else panic("there are five elements")
    expect copper is :strength(_)
    false_detections += [iron, mercury, arsenic].count(reading => reading is not :undetected)
  }

  expect false_detections < 6
}
