// Fits a spectrum as a blend of the references, standing on a smooth background.
//
// The estimates are fitted on the supple background, which leaves none of a tube's edge to pass for
// an element. But it would also hide much of a peak that has no reference, so the expected counts,
// which a spot is judged by, are fitted on the stiff one.
import ./basis { Basis }
import ./blend { Blend, WeightedSpot }
import ./estimate { Estimate, estimates_of }
import ./refusal { Refusal }
import ./spectrum { Spectrum }
import ./stretch { Cut }
import ./vectors { subtract }

// How often a fit is redone with the noise that the last one predicts.
const refits = 2

// A channel that misses by more standard deviations than this is trusted less.
const outlier_deviations = 3.0

// The estimates are in the references' order. `expected` is the fitted count in each channel, and
// `background` is the part of it that doesn't come from the references.
pub data Fit { estimates: List<Estimate>, expected: List<F64>, background: List<F64> }

pub fn Fit.new(basis: Basis, spectrum: Spectrum) -> Fit {
  claim succeeds == (spectrum.size == basis.channels)
  claim if succeeds {
    result.estimates.size == basis.shapes.size and result.expected.size == basis.channels
  }

  if spectrum.size != basis.channels { fail Refusal.wrong_channels(basis.channels) }

  // A count's variance is its expected value. The count itself is only a first guess at that,
  // since it would favor the channels that happened to come out low.
  counts = spectrum.map(count => F64(count))
  var variances = counts
  for _ in 0..refits {
    expected = expected_counts(basis, counts, variances)
    variances = List.filled_by(basis.channels, i => {
      max(expected[i], ((counts[i] - expected[i]) / outlier_deviations).powi(2))
    })
  }

  Fit.with_variances(basis, counts, variances)
}

// Fits a spectrum that's stretched against the references. It's they that are stretched to match,
// since the spectrum's channels would no longer have independent noise.
pub fn Fit.at_gain(basis: Basis, spectrum: Spectrum, gain: F64, cut: Cut) -> Fit {
  claim if succeeds and gain == 1.0 {
    Fit(basis, spectrum) returns plain and identical(result, plain)
  }

  if gain == 1.0 { return Fit(basis, spectrum) }

  Fit(basis.at_gain(gain, cut), spectrum)
}

fn Fit.with_variances(basis: Basis, counts: [F64], variances: [F64]) -> Fit {
  expected = expected_counts(basis, counts, variances)
  blend = Blend(WeightedSpot(counts, variances, basis.supple), basis.shapes)

  // The mark forgives a share of all that isn't background, for flaws in the references. Taking off
  // the supple fit's amounts makes that a share of the pigment that's reported. The stiff fit's may
  // include part of a tube's edge, which should earn no such allowance.
  var background = expected
  for i, amount in blend.amounts { subtract(edit background, amount, basis.shapes[i]) }

  Fit { estimates: estimates_of(blend, variances), expected, background }
}

// Returns the count that the best blend on the stiff background has in each channel.
fn expected_counts(basis: Basis, counts: [F64], variances: [F64]) -> List<F64> {
  spot = WeightedSpot(counts, variances, basis.stiff)
  blend = Blend(spot, basis.shapes)
  var misses = copy spot.residue
  for i, amount in blend.amounts { subtract(edit misses, amount, blend.columns[i]) }

  List.filled_by(basis.channels, i => counts[i] - misses[i] / spot.scales[i])
}
