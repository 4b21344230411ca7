// Finds the blend of shapes that's nearest to a spot, by weighted least squares. Each round of a
// fit does this, and so does each trial of a gain.
import ./background { Background, Remover }
import ./equations { Equations }
import ./nonnegative
import ./vectors { multiply }

// A spot whose channels have been scaled to have equal noise.
pub type WeightedSpot {
  pub readonly scales: List<F64>,
  pub readonly residue: List<F64>,  // the weighted counts, without their background
  remover: Remover,
}

pub fn WeightedSpot.new(counts: [F64], variances: [F64], background: Background) -> WeightedSpot {
  // A channel is weighted as if its variance were at least one, or empty ones would rule the fit.
  scales = variances.map(variance => 1.0 / max(variance, 1.0).sqrt())
  remover = background.remover(scales)
  residue = remover.remove(multiply(counts, scales))
  WeightedSpot { scales, residue, remover }
}

// Gives a shape the same treatment as the spot's counts, so that it can be fitted to the residue.
pub fn WeightedSpot.column_for(self, shape: [F64]) -> List<F64> {
  @remover.remove(multiply(shape, @scales))
}

// Each shape has a column, and an amount that isn't negative.
pub data Blend { columns: List<List<F64>>, equations: Equations, amounts: List<F64> }

pub fn Blend.new(spot: WeightedSpot, shapes: [List<F64>]) -> Blend {
  columns = shapes.map(shape => spot.column_for(shape))
  equations = Equations(columns, spot.residue)
  amounts = nonnegative.solve(equations)
  Blend { columns, equations, amounts }
}
