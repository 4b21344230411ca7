// How many counts an element has at a spot, and how far counting noise may have put that off.
import math
import ./blend { Blend }
import ./cholesky { Cholesky }
import ./vectors { multiply, subtract }

type Amount = F64 where 0.0 <= it < F64.infinity()

// A handful of counts says too little about its own scatter. This is the error of nine counts on
// their own, and no fewer can be three errors from zero.
const min_error = 3.0

type StandardError = F64 where min_error <= it < F64.infinity()

// The counts that came from one element, and their standard error.
pub data Estimate { counts: Amount, error: StandardError }

// Returns an estimate for each of a blend's amounts. The variances are those that weighted its
// spot.
pub fn estimates_of(blend: Blend, variances: [F64]) -> List<Estimate> {
  errors = standard_errors(blend, variances)
  List.filled_by(blend.columns.size, i => Estimate { counts: blend.amounts[i], error: errors[i] })
}

simd fn standard_errors(blend: Blend, variances: [F64]) -> List<F64> {
  // A nearly empty channel was weighted as if it had this much more variance than it has.
  excess = variances.map(variance => max(1.0 - variance, 0.0))
  factor = Cholesky(blend.equations.gram)
  List.filled_by(blend.columns.size, i => {
    // The inverse allows for overlap: the more that other references can mimic one, the larger its
    // error is.
    inverse = factor.solve(List.filled_by(blend.columns.size, j => if i == j { 1.0 } else { 0.0 }))

    // How far one weighted count in each channel moves the estimate, apart from its sign.
    var pull = List.filled(variances.size, 0.0)
    for j, column in blend.columns { subtract(edit pull, inverse[j], column) }

    variance = inverse[i] - math.dot(multiply(pull, pull), excess)
    max(variance, min_error * min_error).sqrt()
  })
}
