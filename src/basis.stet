// Prepares a scan's references for fitting, and refuses those that a fit couldn't tell apart.
import math
import ./background { Background }
import ./cholesky { Cholesky }
import ./equations { gram_matrix }
import ./references { References }
import ./refusal { Refusal }
import ./signature { isolate }
import ./stretch { Cut, stretch }
import ./widths { Widths }

// At least this share of each reference, by length, must be unlike any blend of the others and the
// background. Otherwise its error would be so large that it was never detected.
const min_distinct_share = 0.01

// With less of a reference left on the spectrum, a stray count under its tail would read as a huge
// strength.
const min_share_inside = 0.01

// All that a spot is fitted with: a shape for each reference, and two backgrounds. A shape is the
// reference's signature, scaled to add up to one count. fit.stet says what each background is for.
pub type Basis {
  pub readonly channels: Size,
  pub readonly shapes: List<List<F64>>,
  pub readonly narrowest_peak: Size,  // its counted width, in channels
  pub readonly supple: Background,
  pub readonly stiff: Background,
}

pub fn Basis.new(references: References) -> Basis {
  claim if succeeds {
    result.shapes.size == references.all.size
      and every reference in references.all { reference.spectrum.size == result.channels }
  }

  // Gains, marks and fitted counts all come from the basis. It depends on the spectra alone, so no
  // tare can change them.
  claim if succeeds {
    identical(
      result,
      basis_for(references.all.map(reference => isolate(reference.spectrum)), result.channels),
    )
  }

  first = references.all.first() else fail Refusal.no_references
  signatures = references.all.map(reference => isolate(reference.spectrum))
  basis = basis_for(signatures, first.spectrum.size)
  var indistinct = List<Text>()
  for i, share in basis.distinct_shares() {
    if share < min_distinct_share { indistinct.push(references.all[i].name) }
  }

  if not indistinct.is_empty() { fail Refusal.indistinct_references(indistinct) }
  basis
}

fn basis_for(signatures: List<List<F64>>, channels: Size) -> Basis {
  shapes = signatures.map(signature => shape_of(signature))
  Widths { detector, covering, narrowest_counted } = Widths(signatures, shapes, channels)
  supple = Background(detector, covering, :supple)

  // This one ignores peaks that are wider than the detector's, so scatter doesn't stiffen it.
  stiff = Background(detector, detector, :stiff)
  Basis { channels, shapes, narrowest_peak: narrowest_counted, supple, stiff }
}

// A reference with no peaks gets a flat shape, which can't be told from the background.
fn shape_of(signature: [F64]) -> List<F64> {
  total = math.sum(signature)
  signature.map(count => if total > 0.0 { count / total } else { 1.0 / F64(signature.size) })
}

fn Basis.distinct_shares(self) -> List<F64> {
  remover = @supple.remover(List.filled(@channels, 1.0))
  inverse = Cholesky(gram_matrix(@shapes.map(shape => remover.remove(shape)))).inverse_diagonal()
  List.filled_by(@shapes.size, i => 1.0 / (inverse[i] * math.dot(@shapes[i], @shapes[i])).sqrt())
}

pub fn Basis.at_gain(self, gain: F64, cut: Cut) -> Basis {
  Basis { ..self, shapes: @shapes_at(gain, cut) }
}

pub fn Basis.shapes_at(self, gain: F64, cut: Cut) -> List<List<F64>> {
  @shapes.map(shape => {
    inside = stretch(shape, gain, cut)
    if math.sum(inside) >= min_share_inside { inside } else { List.filled(@channels, 0.0) }
  })
}
