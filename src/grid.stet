// The path that the probe takes over the wall. It starts at a top corner, sweeps along the row,
// steps down and sweeps back. Its stops, the spots, are numbered from 0 along that path.
// Rows are counted from the top of the wall and columns from its left.

pub const max_extent = 10_000

pub type Extent = Int where 1 <= it <= max_extent
pub type Side = left | right

pub data Grid { columns: Extent, rows: Extent, start: Side }

pub fn Grid.spot_count(self) -> Int { @columns * @rows }

// Returns the number of the spot that belongs in a cell.
pub fn Grid.spot_at(self, row: Int, column: Int) -> Int {
  require 0 <= row < @rows, 0 <= column < @columns
  claim row * @columns <= result < (row + 1) * @columns

  is_moving_right = (row % 2 == 0) == (@start is :left)
  row * @columns + if is_moving_right { column } else { @columns - 1 - column }
}

// The lemmas below describe the probe's path without the formula, and only one path fits them.

pub proof fn starts_in_its_corner(grid: Grid) {
  claim grid.spot_at(0, if grid.start is :left { 0 } else { grid.columns - 1 }) == 0
}

pub proof fn no_spot_has_two_cells(grid: Grid, a: (Int, Int), b: (Int, Int)) {
  require 0 <= a.0 < grid.rows, 0 <= a.1 < grid.columns
  require 0 <= b.0 < grid.rows, 0 <= b.1 < grid.columns
  claim if grid.spot_at(a.0, a.1) == grid.spot_at(b.0, b.1) { a == b }
}

// The next spot is always beside the last one or directly below it.
pub proof fn the_probe_never_jumps(grid: Grid, from: (Int, Int), to: (Int, Int)) {
  require 0 <= from.0 < grid.rows, 0 <= from.1 < grid.columns
  require 0 <= to.0 < grid.rows, 0 <= to.1 < grid.columns
  claim if grid.spot_at(to.0, to.1) == grid.spot_at(from.0, from.1) + 1 {
    (to.0 == from.0 and (to.1 - from.1).abs() == 1) or (to.0 == from.0 + 1 and to.1 == from.1)
  }
}

// So no accepted spot is lost, and no cell's spot is refused as off the grid.
pub proof fn every_spot_has_a_cell(grid: Grid, spot: Int) {
  claim (0 <= spot < grid.spot_count()) == any row in 0..grid.rows {
    any column in 0..grid.columns { grid.spot_at(row, column) == spot }
  }

  if 0 <= spot < grid.spot_count() {
    (row, along) = (spot / grid.columns, spot % grid.columns)
    prove grid.spot_at(row, along) == spot or grid.spot_at(row, grid.columns - 1 - along) == spot
  }
}
