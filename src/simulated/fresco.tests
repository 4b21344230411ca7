// The elements of simulated frescoes, and the mean counts of spots that are painted with them.
import ../references { References }
import ./curves { add }
import ./detector { Detector, coarse, drifted }
import ./sample { Sample }
import ./tube { hill, hump }

// Each element's total counts.
pub type Paint = List<(Sample, F64)>

pub const plaster: List<Sample> = [:sulfur, :potassium, :calcium, :iron]

// These lie far from plaster's light elements.
pub const pigments: List<Sample> = [:copper, :lead, :strontium, :tin]

// These are for the coarse detector.
pub const metals: List<Sample> = [:iron, :copper, :mercury, :arsenic, :lead]

// Its arsenic lies under forty times as much lead.
pub const mixture: Paint = [(:iron, 30_000.0), (:arsenic, 5000.0), (:lead, 200_000.0)]

// The tube's hill is about `background` counts high.
pub fn coarse_spot(paint: Paint, background: F64 = 0.0) -> List<F64> {
  paint_over(hill(background), coarse, paint)
}

// These are for the detector that drifts. Zinc is left out, so that it can make a spot poor.
pub const palette: List<Sample> = [
  :sulfur,
  :calcium,
  :iron,
  :cobalt,
  :gold,
  :mercury,
  :arsenic,
  :lead,
]

pub const bright_paint: Paint = [(:calcium, 2e4), (:iron, 2e4), (:lead, 5e4)]

pub fn palette_references(cut: Size = 0) -> References { drifted(1.0).references(palette, cut) }

// The tube's hump reaches `background` counts a channel.
pub fn drifted_spot(paint: Paint, gain: F64, background: F64 = 20.0) -> List<F64> {
  under = hump(1.0)
  top = under.max() else panic("a spectrum has channels")
  paint_over(under.map(height => background * height / top), drifted(gain), paint)
}

fn paint_over(take means: List<F64>, detector: Detector, paint: Paint) -> List<F64> {
  for (sample, counts) in paint { means = add(means, detector.means(sample, counts)) }
  means
}
