// Stretches a shape away from zero energy, as a change in the detector's gain does.

pub const max_cut = 8192

// How many low channels were left out of every spectrum.
pub type Cut = Int where 0 <= it <= max_cut

// Returns where a gain moves a place to. Both are in channels from the first one's lower edge.
pub fn moved(place: F64, gain: F64, cut: Cut) -> F64 { place + (gain - 1.0) * (place + F64(cut)) }

// Shares out each channel's counts among the channels that it lands on, which may be past the ends.
pub fn stretch(shape: [F64], gain: F64, cut: Cut) -> List<F64> {
  var stretched = List.filled(shape.size, 0.0)
  for channel, count in shape {
    if count == 0.0 { continue }

    start = moved(F64(channel), gain, cut)
    var to = start.floor().to_int() else panic("a gain is near 1")
    var given = 0.0
    while given != count {
      fraction = (F64(to + 1) - start) / gain

      // Beside a sharp peak the curve overshoots, and would give away more than the channel has.
      due = if fraction >= 1.0 {
        count
      } else {
        counts_below(shape, channel, fraction).clamp(min(given, count), max(given, count))
      }

      if 0 <= to < shape.size { stretched[to] += due - given }
      given = due
      to += 1
    }
  }

  stretched
}

// Returns the counts in the lowest fraction of a channel, from a quintic through the running totals
// around it. Taking them as evenly spread would widen a peak, and a bright one would then fit
// badly.
fn counts_below(shape: [F64], channel: Int, fraction: F64) -> F64 {
  last = shape.size - 1
  (a, b) = (shape[max(channel - 2, 0)], shape[max(channel - 1, 0)])
  (c, d, e) = (shape[channel], shape[min(channel + 1, last)], shape[min(channel + 2, last)])

  // This is Gauss's forward formula, nested from its highest difference down.
  fifth = a - 4.0 * b + 6.0 * c - 4.0 * d + e
  fourth = d - 3.0 * c + 3.0 * b - a + (fraction + 2.0) / 5.0 * fifth
  third = d - 2.0 * c + b + (fraction - 2.0) / 4.0 * fourth
  second = c - b + (fraction + 1.0) / 3.0 * third
  fraction * (c + (fraction - 1.0) / 2.0 * second)
}
