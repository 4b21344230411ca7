// Simulated detectors, which turn a sample's lines into peaks and references.
import ../references { Reference, References }
import ../spectrum { Spectrum }
import ./counting { noiseless }
import ./curves { add, bell_curve, deviations_per_width, with_total }
import ./sample { Line, Sample }

pub data Detector {
  width: F64,           // of a peak at zero energy, in keV at half height
  widening: F64 = 0.0,  // what each keV adds to the square of that
  channels: Size = 2048,
  channels_per_kev: F64 = 51.2,
  zero: F64 = 0.0,  // the place of zero energy
  reference_counts: F64 = 1e8,
}

// This is README.md's detector, of 2,048 channels over 40 keV.
pub const standard: Detector = Detector { width: 0.156 }

// A real detector's peaks widen from 0.11 keV for sulfur to 0.26 for tin.
pub const silicon: Detector = Detector { width: 0.08, widening: 0.00245 }

// At 30 eV a channel, lead's strongest line is only a third of a channel from arsenic's.
pub const coarse: Detector = Detector {
  width: 2.5 * 0.03 * deviations_per_width,
  channels: 512,
  channels_per_kev: 1.0 / 0.03,
  zero: 0.5,
  reference_counts: 1e9,
}

// At a gain of 1, its peaks have a standard deviation of 3.4 channels.
pub fn drifted(gain: F64) -> Detector {
  Detector {
    width: 3.4 / standard.channels_per_kev * deviations_per_width,
    channels_per_kev: gain * standard.channels_per_kev,
    reference_counts: 1e9,
  }
}

pub fn Detector.width_at(self, energy: F64) -> F64 { (@width.powi(2) + @widening * energy).sqrt() }

// A place is in channels from the first one's lower edge.
pub fn Detector.place_of(self, energy: F64) -> F64 { @zero + energy * @channels_per_kev }

pub fn Detector.channel_of(self, energy: F64) -> Int {
  @place_of(energy).to_int_clamped(0, @channels - 1)
}

// Returns the energy in the middle of each channel.
pub fn Detector.energies(self) -> List<F64> {
  List.filled_by(@channels, channel => (F64(channel) + 0.5 - @zero) / @channels_per_kev)
}

// Returns the mean count in each channel, for a sample that gives this many counts in all.
pub fn Detector.means(self, sample: Sample, counts: F64) -> List<F64> {
  @spread(sample.lines(), counts)
}

// Returns the means of one peak, on the standard detector's channels.
pub fn lone_peak(counts: F64, energy: F64, width: F64) -> List<F64> {
  standard.spread([Line { energy, share: 1.0, width }], counts)
}

fn Detector.spread(self, lines: [Line], counts: F64) -> List<F64> {
  var heights = List.filled(@channels, 0.0)
  for line in lines {
    width = (line.width else @width_at(line.energy)) * @channels_per_kev
    heights = add(heights, bell_curve(@channels, @place_of(line.energy), width, line.share / width))
  }

  with_total(counts, heights)
}

// These have no noise and no background, and each has its sample's name. `cut` is how many low
// channels are left out.
pub fn Detector.references(self, samples: [Sample], cut: Size = 0) -> References {
  spectra = samples.map(sample => noiseless(@means(sample, @reference_counts)[cut..]))
  named(spectra, i => samples[i].name)
}

// The references are named E0, E1 and so on.
pub fn references_of(spectra: [Spectrum]) -> References { named(spectra, i => "E{i}") }

fn named(spectra: [Spectrum], name_for: fn(Int) -> Text) -> References {
  var references = References()
  for i, spectrum in spectra { references.add(Reference { name: name_for(i), spectrum }) }
  references
}
