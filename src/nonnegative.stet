// Least squares with no negative unknowns, by Lawson and Hanson's active set method.
import math
import ./cholesky { Cholesky, Matrix }

// Returns the x ≥ 0 that makes |A x - b| smallest, where gram is AᵀA and target is Aᵀb.
// The columns of A must be independent.
pub fn solve(gram: Matrix, target: [F64]) -> List<F64> {
  var x = List.filled(target.size, 0.0)
  while most_helpful(gram, target, x) is some(added) {
    next = settle(gram, target, x, added)

    // Once x is settled, x · target is how much of |b|² it explains. Only rounding can keep that
    // from rising, and stopping then means that no set of unknowns is tried twice.
    if not math.dot(next, target) > math.dot(x, target) { break }
    x = next
  }

  x
}

// Returns the unknown at zero whose rise would help the most, or none if none would help.
fn most_helpful(gram: Matrix, target: [F64], x: [F64]) -> Int? {
  gains = List.filled_by(x.size, i => {
    if x[i] > 0.0 { 0.0 } else { (target[i] - math.dot(gram[i], x)) / gram[i][i].sqrt() }
  })

  best = try gains.find_max_by(gain => gain)
  if gains[best] > 0.0 { best } else { none }
}

// Frees one more unknown, and moves toward the best fit of those that are free. An unknown that
// reaches zero on the way stays there.
fn settle(gram: Matrix, target: [F64], start: [F64], added: Int) -> List<F64> {
  var x = copy start
  var free = List.filled_by(x.size, i => i).filter(i => x[i] > 0.0 or i == added)
  loop {
    goal = solve_free(gram, target, free)
    first_to_stop =
      free.filter(i => goal[i] < 0.0).min_by(i => step_to_zero(x[i], goal[i])) else return goal

    step = step_to_zero(x[first_to_stop], goal[first_to_stop])
    for i in free { x[i] += step * (goal[i] - x[i]) }
    free.retain(i => i != first_to_stop and x[i] > 0.0)
  }
}

fn step_to_zero(from: F64, to: F64) -> F64 { from / (from - to) }

// Returns the best fit in which the free unknowns may have any sign, and the rest are zero.
pub fn solve_free(gram: Matrix, target: [F64], free: [Int]) -> List<F64> {
  values = Cholesky(free.map(i => free.map(j => gram[i][j]))).solve(free.map(i => target[i]))
  var x = List.filled(target.size, 0.0)
  for at, i in free { x[i] = values[at] }
  x
}
