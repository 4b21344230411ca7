// Judges how well a fit explains its spectrum.
import ./spectrum { Spectrum }

// A missing element shows as one peak, which an average over all the channels would hide. So every
// run of channels is judged, at widths that suit a peak on any detector.
const run_widths = [1, 2, 4, 8, 16, 32, 64]

// A spectrum has thousands of runs, so noise alone often takes one past three deviations.
const allowed_deviations = 5.0

// No reference is perfect, and with enough counts the smallest flaw would stand out from the noise.
// The background gets no such allowance, since a small share of a bright one can pass for pigment.
const allowed_share = 0.05

pub type Quality = good | poor

pub fn judge(spectrum: Spectrum, expected: [F64], background: [F64]) -> Quality {
  require spectrum.size == expected.size, spectrum.size == background.size
  claim (result is :good) == is_explained(spectrum.map(count => F64(count)), expected, background)

  counts = spectrum.map(count => F64(count))
  seen_before = running_totals(counts)
  expected_before = running_totals(expected)
  background_before = running_totals(background)
  for i, width in run_widths {
    invariant every done in run_widths[..i] {
      are_runs_explained(counts, expected, background, done)
    }

    for end in width..spectrum.size + 1 {
      invariant every done in width..end {
        is_run_explained(counts, expected, background, width, done)
      }

      seen = seen_before[end] - seen_before[end - width]
      fitted = expected_before[end] - expected_before[end - width]
      beneath = background_before[end] - background_before[end - width]
      if is_far_off(seen, fitted, beneath) { return :poor }
    }
  }

  :good
}

// Taking the noise from the larger count keeps a few stray counts on an empty stretch from
// looking significant, even where the fit strays below zero. A NaN counts as far off.
fn is_far_off(seen: F64, expected: F64, background: F64) -> Bool {
  larger = max(max(seen, expected.abs()), 1.0)
  above_background = max(larger - max(background, 0.0), 0.0)
  not (seen - expected).abs()
    <= allowed_deviations * larger.sqrt() + allowed_share * above_background
}

// Entry i is the sum of the first i values.
fn running_totals(values: [F64]) -> List<F64> {
  claim result.size == values.size + 1
  claim every end in 0..=values.size { identical(result[end], total_before(values, end)) }

  var totals = List.filled(values.size + 1, 0.0)
  for i, value in values { totals[i + 1] = totals[i] + value }

  totals
}

// The rule that `judge` is proved to follow. It has its own copy of each limit, so that a slip in
// one of the constants above fails the proof.
pub spec fn is_explained(seen: [F64], expected: [F64], background: [F64]) -> Bool {
  every width in [1, 2, 4, 8, 16, 32, 64] { are_runs_explained(seen, expected, background, width) }
}

spec fn are_runs_explained(seen: [F64], expected: [F64], background: [F64], width: Int) -> Bool {
  every end in width..=seen.size { is_run_explained(seen, expected, background, width, end) }
}

spec fn is_run_explained(
  seen: [F64],
  expected: [F64],
  background: [F64],
  width: Int,
  end: Int,
) -> Bool {
  seen_total = total_before(seen, end) - total_before(seen, end - width)
  expected_total = total_before(expected, end) - total_before(expected, end - width)
  background_total = total_before(background, end) - total_before(background, end - width)
  larger = max(max(seen_total, expected_total.abs()), 1.0)
  above_background = max(larger - max(background_total, 0.0), 0.0)
  (seen_total - expected_total).abs() <= 5.0 * larger.sqrt() + 0.05 * above_background
}

spec fn total_before(values: [F64], end: Int) -> F64 {
  if 0 < end <= values.size { total_before(values, end - 1) + values[end - 1] } else { 0.0 }
}
