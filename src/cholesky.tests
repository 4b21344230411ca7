const matrix: Matrix = [[4.0, 2.0, 0.0], [2.0, 2.0, 2.0], [0.0, 2.0, 8.0]]

expect Cholesky(matrix).lower == [[2.0], [1.0, 1.0], [0.0, 2.0, 2.0]]
expect Cholesky(matrix).solve([0.0, 4.0, 20.0]) == [1.0, -2.0, 3.0]
expect Cholesky(matrix).inverse_diagonal() == [0.75, 2.0, 0.25]
expect Cholesky([]).solve([]) == []

test "equal vectors share the answer once their matrix is stabilized" {
  x = Cholesky(stabilize([[1.0, 1.0], [1.0, 1.0]])).solve([2.0, 2.0])
  expect x.all(value => (value - 1.0).abs() < 1e-5)
}
