// Least squares with no negative unknowns, by Lawson and Hanson's active set method.
import math
import ./equations { Equations }

// Returns the x ≥ 0 that makes |A x - b| smallest. The columns of A must be independent.
pub fn solve(equations: Equations) -> List<F64> {
  var x = List.filled(equations.target.size, 0.0)
  while most_helpful(equations, x) is some(added) {
    next = settle(equations, x, added)

    // Once x is settled, x · target is how much of |b|² it explains. Only rounding can keep that
    // from rising, and stopping then means that no set of unknowns is tried twice.
    if not math.dot(next, equations.target) > math.dot(x, equations.target) { break }
    x = next
  }

  x
}

// Returns the unknown at zero whose rise would help the most, or none if none would help.
fn most_helpful(equations: Equations, x: [F64]) -> Int? {
  Equations { gram, target } = equations
  benefits = List.filled_by(x.size, i => {
    if x[i] > 0.0 { 0.0 } else { (target[i] - math.dot(gram[i], x)) / gram[i][i].sqrt() }
  })

  best = try benefits.find_max_by(benefit => benefit)
  if benefits[best] > 0.0 { best } else { none }
}

// Frees one more unknown, and moves toward the best fit of those that are free. An unknown that
// reaches zero on the way stays there.
fn settle(equations: Equations, start: [F64], added: Int) -> List<F64> {
  var x = copy start
  var free = List.filled_by(x.size, i => i).filter(i => x[i] > 0.0 or i == added)
  loop {
    goal = equations.solve(free)
    first_to_stop =
      free.filter(i => goal[i] < 0.0).min_by(i => step_to_zero(x[i], goal[i])) else return goal

    step = step_to_zero(x[first_to_stop], goal[first_to_stop])
    for i in free { x[i] += step * (goal[i] - x[i]) }
    free.retain(i => i != first_to_stop and x[i] > 0.0)
  }
}

fn step_to_zero(from: F64, to: F64) -> F64 { from / (from - to) }
