// A simulated X-ray tube and a detector of 2,048 channels over 40 keV, for tests of the
// background under references and spots.
import math
import ../references { Reference, References }
import ./counting { noiseless }
import ./curves { with_total }

const channels = 2048

// A peak's energy and its width at half height, in keV, and its share of the counts. One with no
// width of its own has the detector's.
data Line { energy: F64, share: F64, width: F64? = none }

// How wide a detector's peaks are at zero energy, and what each keV adds to the square of that.
pub data Resolution { at_zero: F64, slope: F64 = 0.0 }

// A real detector's peaks widen from 0.11 keV for sulfur to 0.26 for tin.
pub const silicon = Resolution { at_zero: 0.08, slope: 0.00245 }

pub fn Resolution.width_at(self, energy: F64) -> F64 { (@at_zero.powi(2) + @slope * energy).sqrt() }

pub type Sample =
  | calcium
  | iron
  | lead
  | barium
  | wide_scatter
  | both_scatters
  | sulfur
  | potassium
  | cobalt
  | copper
  | strontium
  | tin

fn Sample.lines(self) -> List<Line> {
  match self {
    :calcium => narrow([(3.69, 0.88), (4.01, 0.12)])
    :iron => narrow([(6.40, 0.88), (7.06, 0.12)])
    :lead => narrow([(9.18, 0.03), (10.55, 0.52), (12.61, 0.4), (14.76, 0.05)])
    :barium =>
      narrow([(3.95, 0.03), (4.47, 0.45), (4.83, 0.35), (5.16, 0.1), (5.53, 0.05), (5.8, 0.02)])
    :wide_scatter => [Line { energy: 19.0, share: 1.0, width: 1.5 }]
    :both_scatters => [
      Line { energy: 19.0, share: 0.7, width: 1.2 },
      Line { energy: 20.2, share: 0.3 },
    ]
    :sulfur => narrow([(2.31, 1.0)])
    :potassium => narrow([(3.31, 0.88), (3.59, 0.12)])
    :cobalt => narrow([(6.93, 0.88), (7.65, 0.12)])
    :copper => narrow([(8.05, 0.88), (8.9, 0.12)])
    :strontium => narrow([(14.16, 0.88), (15.84, 0.12)])
    :tin => narrow([(25.2, 0.88), (28.5, 0.12)])
  }
}

fn narrow(lines: [(F64, F64)]) -> List<Line> {
  lines.map(((energy, share)) => Line { energy, share })
}

// Returns the mean count in each channel. `width` is the detector's.
pub fn Sample.peaks(self, counts: F64, width: F64 = 0.156) -> List<F64> {
  Resolution { at_zero: width }.peaks(self, counts)
}

pub fn Resolution.peaks(self, sample: Sample, counts: F64) -> List<F64> {
  lines = sample.lines()
  spread(counts, energy => {
    math.sum_of(lines, line => {
      line.share * bell(energy - line.energy, line.width else @width_at(line.energy))
    })
  })
}

pub fn lone_peak(counts: F64, energy: F64, width: F64) -> List<F64> {
  spread(counts, other => bell(other - energy, width))
}

fn bell(distance: F64, width: F64) -> F64 { 0.5.pow((2.0 * distance / width).powi(2)) / width }

// These have no noise and no background, and each has its sample's name.
pub fn clean_references(samples: [Sample], width: F64 = 0.156) -> References {
  Resolution { at_zero: width }.references(samples)
}

pub fn Resolution.references(self, samples: [Sample]) -> References {
  var references = References()
  for sample in samples {
    references.add(Reference { name: sample.name, spectrum: noiseless(@peaks(sample, 1e8)) })
  }

  references
}

// Returns the tube's background. It ends at the tube's voltage, and a filter stops most of what's
// below `cutoff` keV.
pub fn hump(counts: F64, kilovolts: F64 = 40.0, cutoff: F64 = 3.0) -> List<F64> {
  spread(
    counts,
    energy => max(kilovolts - energy, 0.0) / energy * (-(cutoff / energy).powi(3)).exp(),
  )
}

fn spread(counts: F64, height_at: fn(F64) -> F64) -> List<F64> {
  with_total(
    counts,
    List.filled_by(channels, i => height_at((F64(i) + 0.5) * 40.0 / F64(channels))),
  )
}
