// Fits a spectrum as a blend of the references, standing on a smooth background.
import math
import ./background { Background }
import ./cholesky { Cholesky, Matrix }
import ./nonnegative
import ./references { References }
import ./refusal { Refusal }
import ./spectrum { Spectrum, peak_width }
import ./vectors { multiply, subtract }

// How often a fit is redone with the noise that the last one predicts.
const refits = 2

// A channel that misses by more standard deviations than this is trusted less.
const outlier_deviations = 3.0

// At least this share of each reference, by length, must be unlike any blend of the others and the
// background. Otherwise its error would be so large that it was never detected.
const min_distinct_share = 0.01

type Amount = F64 where 0.0 <= it < F64.infinity()

// No channel is known to better than one count, so neither is an element, apart from rounding.
type StandardError = F64 where 0.5 <= it < F64.infinity()

// The counts that came from one element, and their standard error.
pub data Estimate { counts: Amount, error: StandardError }

// The estimates are in the references' order. `expected` is the fitted count in each channel, and
// `background` is the part of it that doesn't come from the references.
pub data Fit { estimates: List<Estimate>, expected: List<F64>, background: List<F64> }

// Each shape is a reference, scaled so that it adds up to one count.
pub type Fitter {
  pub readonly channels: Size,
  pub readonly shapes: List<List<F64>>,
  background: Background,
}

pub fn Fitter.new(references: References) -> Fitter {
  claim if succeeds {
    result.shapes.size == references.all.size
      and every reference in references.all { reference.spectrum.size == result.channels }
  }

  first = references.all.first() else fail Refusal.no_references
  channels = first.spectrum.size
  shapes = references.all.map(reference => {
    total = math.sum_of(reference.spectrum, count => F64(count))
    reference.spectrum.map(count => F64(count) / total)
  })

  widths = references.all.map(reference => peak_width(reference.spectrum)).sorted()
  background = Background(channels, peak_width: widths[(widths.size - 1) / 2])
  fitter = Fitter { channels, shapes, background }
  var indistinct = List<Text>()
  for i, share in fitter.distinct_shares() {
    if share < min_distinct_share { indistinct.push(references.all[i].name) }
  }

  if not indistinct.is_empty() { fail Refusal.indistinct_references(indistinct) }
  fitter
}

fn Fitter.distinct_shares(self) -> List<F64> {
  remover = @background.remover(List.filled(@channels, 1.0))
  inverse = Cholesky(gram_matrix(@shapes.map(shape => remover.remove(shape)))).inverse_diagonal()
  List.filled_by(@shapes.size, i => 1.0 / (inverse[i] * math.dot(@shapes[i], @shapes[i])).sqrt())
}

pub fn Fitter.fit(self, spectrum: Spectrum) -> Fit {
  claim succeeds == (spectrum.size == @channels)
  claim if succeeds {
    result.estimates.size == @shapes.size and result.expected.size == @channels
  }

  if spectrum.size != @channels { fail Refusal.wrong_channels(@channels) }

  // A count's variance is its expected value. The count itself is only a first guess at that,
  // since it would favor the channels that happened to come out low.
  counts = spectrum.map(count => F64(count))
  var fit = @fit_with_variances(counts, counts)
  for _ in 0..refits {
    variances = List.filled_by(@channels, channel => {
      expected = fit.expected[channel]
      max(expected, ((counts[channel] - expected) / outlier_deviations).powi(2))
    })

    fit = @fit_with_variances(counts, variances)
  }

  fit
}

fn Fitter.fit_with_variances(self, counts: [F64], variances: [F64]) -> Fit {
  // No channel is known to better than one count, even an empty one.
  scales = variances.map(variance => 1.0 / max(variance, 1.0).sqrt())
  remover = @background.remover(scales)
  peaks = @shapes.map(shape => remover.remove(multiply(shape, scales)))
  var residue = remover.remove(multiply(counts, scales))

  gram = gram_matrix(peaks)
  amounts = nonnegative.solve(gram, peaks.map(peak => math.dot(peak, residue)))
  for i, amount in amounts { subtract(edit residue, amount, peaks[i]) }

  expected = List.filled_by(@channels, i => counts[i] - residue[i] / scales[i])
  var background = expected
  for i, amount in amounts { subtract(edit background, amount, @shapes[i]) }

  // The inverse allows for overlap: the more that other references can mimic one, the larger its
  // error is.
  errors = Cholesky(gram).inverse_diagonal().map(variance => variance.sqrt())
  Fit {
    estimates: List.filled_by(amounts.size, i => Estimate { counts: amounts[i], error: errors[i] }),
    expected,
    background,
  }
}

simd fn gram_matrix(vectors: List<List<F64>>) -> Matrix {
  var gram = List.filled(vectors.size, List.filled(vectors.size, 0.0))
  for i in 0..vectors.size {
    for j in 0..=i {
      product = math.dot(vectors[i], vectors[j])
      gram[i][j] = product
      gram[j][i] = product
    }
  }

  cholesky.stabilize(gram)
}
