// The equations of a least-squares fit, which looks for the x that makes |A x - b| smallest.
import math
import ./cholesky { Cholesky, Matrix }

// `gram` is AᵀA, and `target` is Aᵀb.
pub data Equations { gram: Matrix, target: List<F64> }

// The columns are A's, and the values are b.
pub fn Equations.new(columns: List<List<F64>>, values: [F64]) -> Equations {
  Equations { gram: gram_matrix(columns), target: columns.map(column => math.dot(column, values)) }
}

// Returns the best fit in which the free unknowns may have any sign, and the rest are zero.
pub fn Equations.solve(self, free: [Int]) -> List<F64> {
  values = Cholesky(free.map(i => free.map(j => @gram[i][j]))).solve(free.map(i => @target[i]))
  var x = List.filled(@target.size, 0.0)
  for at, i in free { x[i] = values[at] }
  x
}

// Returns how much of |b|² that fit explains.
pub fn Equations.explained(self, free: [Int]) -> F64 { math.dot(@solve(free), @target) }

pub simd fn gram_matrix(vectors: List<List<F64>>) -> Matrix {
  var gram = List.filled(vectors.size, List.filled(vectors.size, 0.0))
  for i in 0..vectors.size {
    for j in 0..=i {
      product = math.dot(vectors[i], vectors[j])
      gram[i][j] = product
      gram[j][i] = product
    }
  }

  cholesky.stabilize(gram)
}
