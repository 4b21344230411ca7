// Redraws the tails of a reference's peaks, where they sink into the noise of its background. A
// bright spot on a faint background measures those channels far better than the reference did, so
// it wouldn't match a tail that was cut off, or one that kept the noise.
import ./runs { Run, runs_where }
import ./widths { counted_width }

// A channel is clear if it stands this many standard deviations above the background.
const clear_deviations = 20.0

// A channel that stands this far above a redrawn tail holds something else, such as a faint line.
const other_deviations = 5.0

// A tail's logarithm bends by at least this much over one width. That's a third of a bell curve's.
const min_bend = 1.85

// `signature` has the counts above the background, and `deviations` has that background's noise.
pub fn redraw(signature: [F64], deviations: [F64]) -> List<F64> {
  require signature.size == deviations.size

  width = counted_width(signature)
  is_clear = List.filled_by(signature.size, i => signature[i] > clear_deviations * deviations[i])
  var tails: List<F64?> = List.filled(signature.size, none)
  for Run { start, end } in runs_where(is_clear.size, i => is_clear[i]) {
    // A shorter run shows too little of a peak's sides to go on from.
    if end - start >= max((3 * width).ceil_div(2), 3) {
      add_tail(edit tails, signature, width, last: start, outward: -1)
      add_tail(edit tails, signature, width, last: end - 1, outward: 1)
    }
  }

  List.filled_by(signature.size, i => {
    tail = tails[i] else return signature[i]
    if is_clear[i] or signature[i] - tail > other_deviations * deviations[i] { return signature[i] }
    min(tail, clear_deviations * deviations[i])  // Any higher, and the channel would be clear.
  })
}

// Carries a peak's side on for two widths past its last clear channel, along the bell curve through
// three of its channels. The logarithm of a bell curve is a parabola.
fn add_tail(edit tails: [F64?], signature: [F64], width: Size, last: Int, outward: Int) {
  step = max(width / 2, 1)
  inward = -outward * step
  (low, middle, high) =
    (signature[last].ln(), signature[last + inward].ln(), signature[last + 2 * inward].ln())

  // A tail never rises or levels off, though a side with a shoulder may seem about to.
  slope = min(low - middle, 0.0)
  bend = min(low - 2.0 * middle + high, -min_bend * (F64(step) / F64(width)).powi(2))
  for distance in 1..=2 * width {
    channel = last + outward * distance
    if not 0 <= channel < tails.size { break }

    steps = F64(distance) / F64(step)
    height = (low + steps * (slope + bend * (steps + 1.0) / 2.0)).exp()
    tails[channel] = (tails[channel] else 0.0) + height
  }
}
