// Solves linear equations whose matrix is symmetric and positive definite.
import math

// A list of rows.
pub type Matrix = List<List<F64>>

// The triangle L for which L Lᵀ is the matrix. Row i has i + 1 entries.
pub type Cholesky { lower: Matrix }

// Reads only the matrix's lower triangle.
pub fn Cholesky.new(matrix: Matrix) -> Cholesky {
  var factor = Cholesky { lower: [] }
  for i, given in matrix {
    var row = factor.half_solve(given[..i])
    pivot = given[i] - math.dot(row, row)
    if not pivot > 0.0 { panic("the matrix isn't positive definite") }
    row.push(pivot.sqrt())
    factor.lower.push(row)
  }

  factor
}

// Returns the x for which L x = b. The dot product of two such answers is b₁ᵀ matrix⁻¹ b₂.
pub fn Cholesky.half_solve(self, b: [F64]) -> List<F64> {
  require b.size == @lower.size

  var x = List.filled(b.size, 0.0)
  for i, row in @lower { x[i] = (b[i] - math.dot(row[..i], x[..i])) / row[i] }
  x
}

// Returns the x for which matrix x = b.
pub fn Cholesky.solve(self, b: [F64]) -> List<F64> {
  var x = @half_solve(b)
  for i, row in reverse @lower {
    x[i] /= row[i]
    for j in 0..i { x[j] -= row[j] * x[i] }
  }

  x
}

pub fn Cholesky.inverse_diagonal(self) -> List<F64> {
  List.filled_by(@lower.size, i => {
    half = @half_solve(List.filled_by(@lower.size, j => if i == j { 1.0 } else { 0.0 }))
    math.dot(half, half)
  })
}

// Raises the diagonal by one part in ten billion. A matrix of dot products then stays positive
// definite despite rounding, even if its vectors are nearly dependent. The tiny term does the same
// for a vector of zeros, such as a reference that has drifted right off the spectrum.
pub fn stabilize(take matrix: Matrix) -> Matrix {
  for i, edit row in matrix { row[i] = row[i] * (1.0 + 1e-10) + 1e-200 }
  matrix
}
