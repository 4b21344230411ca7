// Fits a spectrum as a blend of the references, standing on a smooth background.
import math
import ./background { Background }
import ./blend { Blend, WeightedSpot }
import ./cholesky { Cholesky }
import ./equations { gram_matrix }
import ./estimate { Estimate, estimates_of }
import ./references { References }
import ./refusal { Refusal }
import ./signature { isolate }
import ./spectrum { Spectrum }
import ./stretch { Cut, stretch }
import ./vectors { subtract }
import ./widths { Widths }

// How often a fit is redone with the noise that the last one predicts.
const refits = 2

// A channel that misses by more standard deviations than this is trusted less.
const outlier_deviations = 3.0

// At least this share of each reference, by length, must be unlike any blend of the others and the
// background. Otherwise its error would be so large that it was never detected.
const min_distinct_share = 0.01

// With less of a reference left on the spectrum, a stray count under its tail would read as a huge
// strength.
const min_share_inside = 0.01

// The estimates are in the references' order. `expected` is the fitted count in each channel, and
// `background` is the part of it that doesn't come from the references.
pub data Fit { estimates: List<Estimate>, expected: List<F64>, background: List<F64> }

// Each shape is a reference's peaks, scaled so that they add up to one count.
//
// The estimates are fitted on the supple background, which leaves none of a tube's edge to pass for
// an element. But it would also hide much of a peak that has no reference, so the expected counts,
// which a spot is judged by, are fitted on the stiff one.
pub type Fitter {
  pub readonly channels: Size,
  pub readonly shapes: List<List<F64>>,
  pub readonly narrowest_peak: Size,  // its counted width, in channels
  pub readonly supple: Background,
  stiff: Background,
}

pub fn Fitter.new(references: References) -> Fitter {
  claim if succeeds {
    result.shapes.size == references.all.size
      and every reference in references.all { reference.spectrum.size == result.channels }
  }

  // Gains, marks and fitted counts all come from the fitter. It depends on the spectra alone, so no
  // tare can change them.
  claim if succeeds {
    identical(
      result,
      fitter_for(references.all.map(reference => isolate(reference.spectrum)), result.channels),
    )
  }

  first = references.all.first() else fail Refusal.no_references
  signatures = references.all.map(reference => isolate(reference.spectrum))
  fitter = fitter_for(signatures, first.spectrum.size)
  var indistinct = List<Text>()
  for i, share in fitter.distinct_shares() {
    if share < min_distinct_share { indistinct.push(references.all[i].name) }
  }

  if not indistinct.is_empty() { fail Refusal.indistinct_references(indistinct) }
  fitter
}

fn fitter_for(signatures: List<List<F64>>, channels: Size) -> Fitter {
  shapes = signatures.map(peaks => shape_of(peaks))
  Widths { detector, covering, narrowest_counted } = Widths(signatures, shapes, channels)
  supple = Background(detector, covering, :supple)

  // This one ignores peaks that are wider than the detector's, so scatter doesn't stiffen it.
  stiff = Background(detector, detector, :stiff)
  Fitter { channels, shapes, narrowest_peak: narrowest_counted, supple, stiff }
}

// A reference with no peaks gets a flat shape, which can't be told from the background.
fn shape_of(peaks: [F64]) -> List<F64> {
  total = math.sum(peaks)
  peaks.map(count => if total > 0.0 { count / total } else { 1.0 / F64(peaks.size) })
}

fn Fitter.distinct_shares(self) -> List<F64> {
  remover = @supple.remover(List.filled(@channels, 1.0))
  inverse = Cholesky(gram_matrix(@shapes.map(shape => remover.remove(shape)))).inverse_diagonal()
  List.filled_by(@shapes.size, i => 1.0 / (inverse[i] * math.dot(@shapes[i], @shapes[i])).sqrt())
}

pub fn Fitter.fit(self, spectrum: Spectrum) -> Fit {
  claim succeeds == (spectrum.size == @channels)
  claim if succeeds {
    result.estimates.size == @shapes.size and result.expected.size == @channels
  }

  if spectrum.size != @channels { fail Refusal.wrong_channels(@channels) }

  // A count's variance is its expected value. The count itself is only a first guess at that,
  // since it would favor the channels that happened to come out low.
  counts = spectrum.map(count => F64(count))
  var variances = counts
  for _ in 0..refits {
    expected = @expected_counts(counts, variances)
    variances = List.filled_by(@channels, i => {
      max(expected[i], ((counts[i] - expected[i]) / outlier_deviations).powi(2))
    })
  }

  @fit_with_variances(counts, variances)
}

// Fits a spectrum that's stretched against the references. It's they that are stretched to match,
// since the spectrum's channels would no longer have independent noise.
pub fn Fitter.fit_at(self, spectrum: Spectrum, gain: F64, cut: Cut) -> Fit {
  claim if succeeds and gain == 1.0 { @fit(spectrum) returns plain and identical(result, plain) }

  if gain == 1.0 { return @fit(spectrum) }

  Fitter { ..self, shapes: @shapes_at(gain, cut) }.fit(spectrum)
}

pub fn Fitter.shapes_at(self, gain: F64, cut: Cut) -> List<List<F64>> {
  @shapes.map(shape => {
    inside = stretch(shape, gain, cut)
    if math.sum(inside) >= min_share_inside { inside } else { List.filled(@channels, 0.0) }
  })
}

fn Fitter.fit_with_variances(self, counts: [F64], variances: [F64]) -> Fit {
  expected = @expected_counts(counts, variances)
  blend = Blend(WeightedSpot(counts, variances, @supple), @shapes)

  // The mark forgives a share of all that isn't background, for flaws in the references. Taking off
  // the supple fit's amounts makes that a share of the pigment that's reported. The stiff fit's may
  // include part of a tube's edge, which should earn no such allowance.
  var background = expected
  for i, amount in blend.amounts { subtract(edit background, amount, @shapes[i]) }

  Fit { estimates: estimates_of(blend, variances), expected, background }
}

// Returns the count that the best blend on the stiff background has in each channel.
fn Fitter.expected_counts(self, counts: [F64], variances: [F64]) -> List<F64> {
  spot = WeightedSpot(counts, variances, @stiff)
  blend = Blend(spot, @shapes)
  var misses = copy spot.residue
  for i, amount in blend.amounts { subtract(edit misses, amount, blend.columns[i]) }

  List.filled_by(@channels, i => counts[i] - misses[i] / spot.scales[i])
}
