// Judges how well a fit explains its spectrum.
import ./spectrum { Spectrum }

// A missing element shows as one peak, which an average over all the channels would hide. So every
// run of channels is judged, at widths that suit a peak on any detector.
const run_widths = [1, 2, 4, 8, 16, 32, 64]

// A spectrum has thousands of runs, so noise alone often takes one past three deviations.
const allowed_deviations = 5.0

// No reference is perfect, and with enough counts the smallest flaw would stand out from the noise.
const allowed_share = 0.05

pub type Quality = good | poor

pub fn judge(spectrum: Spectrum, expected: [F64]) -> Quality {
  require spectrum.size == expected.size

  seen_before = running_totals(spectrum.map(count => F64(count)))
  expected_before = running_totals(expected)
  for width in run_widths {
    for end in width..=spectrum.size {
      seen = seen_before[end] - seen_before[end - width]
      if is_far_off(seen, expected_before[end] - expected_before[end - width]) { return :poor }
    }
  }

  :good
}

// Taking the noise from the larger count keeps a few stray counts on an empty stretch from
// looking significant.
fn is_far_off(seen: F64, expected: F64) -> Bool {
  larger = max(max(seen, expected), 1.0)
  (seen - expected).abs() > allowed_deviations * larger.sqrt() + allowed_share * larger
}

// Entry i is the sum of the first i values.
fn running_totals(values: [F64]) -> List<F64> {
  var totals = List.filled(values.size + 1, 0.0)
  for i, value in values { totals[i + 1] = totals[i] + value }
  totals
}
