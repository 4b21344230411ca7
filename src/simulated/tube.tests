// The smooth backgrounds of simulated X-ray tubes, as a mean count in each channel.
import ./curves { with_total }
import ./detector { coarse, standard }

// Returns a hump on the standard detector's channels.
pub fn hump(counts: F64, kilovolts: F64 = 40.0, cutoff: F64 = 3.0) -> List<F64> {
  with_total(counts, standard.energies().map(energy => hump_height(energy, kilovolts, cutoff)))
}

// A hump ends at the tube's voltage, and a filter stops most of what's below `cutoff` keV.
pub fn hump_height(energy: F64, kilovolts: F64, cutoff: F64) -> F64 {
  max(kilovolts - energy, 0.0) / energy * (-(cutoff / energy).powi(3)).exp()
}

// Returns a background of about this height, with no edge, on the coarse detector's channels.
pub fn hill(height: F64) -> List<F64> {
  List.filled_by(coarse.channels, channel => {
    x = F64(channel) / F64(coarse.channels)
    height * 14.0 * x * (1.0 - x) * (-4.0 * x).exp()
  })
}
