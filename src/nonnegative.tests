import ./cholesky { Matrix }

// Adding one to the diagonal is the same as giving A more rows, which make its columns independent.
fn gram_of(columns: List<List<F64>>) -> Matrix {
  List.filled_by(columns.size, i => List.filled_by(columns.size, j => {
    math.dot(columns[i], columns[j]) + if i == j { 1.0 } else { 0.0 }
  }))
}

fn solve_pair(target: List<F64>) -> List<F64> {
  solve(Equations { gram: [[4.0, 2.0], [2.0, 2.0]], target })
}

expect solve_pair([8.0, 6.0]) == [1.0, 2.0]
expect solve_pair([-1.0, 0.0]) == [0.0, 0.0]

// The free fit is [3, -2], and cutting off its negative part would leave the first too large.
expect solve_pair([8.0, 2.0]) == [2.0, 0.0]

// The error is convex, so an answer that no single change improves is the best of all.
test "no unknown is negative, and no change to one would fit better" (a: [[u8; 6]; 8], b: [u8; 6]) {
  columns = a.map(column => column.map(entry => F64(entry)))
  gram = gram_of(columns)
  target = columns.map(column => math.dot(column, b.map(entry => F64(entry))))

  x = solve(Equations { gram, target })
  for i, value in x {
    slope = math.dot(gram[i], x) - target[i]
    expect value >= 0.0
    expect slope > -0.02  // The benefit of a smaller slope is lost in rounding.
    if value > 0.0 { expect slope < 1e-6 }
  }
}
