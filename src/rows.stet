// Straightens the scan: spots go in along the probe's path, and rows come out in wall order.
import ./grid { Grid }
import ./refusal { Refusal }

// The cells run from left to right, and a skipped spot's is none.
pub data Row<T> { number: Int, cells: List<T?> }

pub type RowBuilder<T: Copy> {
  grid: Grid,
  next_spot: Int = 0,  // The probe has passed every spot before this one.
  next_row: Int = 0,
  waiting: Map<Int, T> = Map(),  // by spot number, until the spot's row is taken
}
  claim 0 <= @next_row <= @grid.rows
  claim @next_row * @grid.columns <= @next_spot <= @grid.spot_count()
  claim every spot: Int {
    if spot >= @next_spot { not @waiting.has(spot) }
  }

pub fn RowBuilder.new<T: Copy>(grid: Grid) -> RowBuilder<T> {
  claim result.grid == grid, result.next_spot == 0, result.next_row == 0
  claim result.waiting.is_empty()

  RowBuilder { grid }
}

// Records a spot's value. Any spots between the last one and this one were skipped.
pub fn RowBuilder.record(edit self, spot: Int, take value: T) {
  claim succeeds == (old @next_spot <= spot < @grid.spot_count())
  claim if succeeds {
    identical(@waiting.get(spot), some(old value)) and @next_spot == spot + 1
  }

  claim if fails { identical(self, old self) }
  claim every other: Int {
    other == spot or identical(@waiting.get(other), (old @waiting).get(other))
  }

  claim @grid == old @grid, @next_row == old @next_row

  if not 0 <= spot < @grid.spot_count() { fail Refusal.outside_grid(@grid.spot_count() - 1) }
  if spot < @next_spot { fail Refusal.out_of_order(@next_spot - 1) }

  @waiting[spot] = value
  @next_spot = spot + 1
}

// Counts every spot that hasn't come as skipped.
pub fn RowBuilder.finish(edit self) {
  claim @next_spot == @grid.spot_count()
  claim @grid == old @grid, @next_row == old @next_row, identical(@waiting, old @waiting)

  @next_spot = @grid.spot_count()
}

// Returns the next row, or none if the probe hasn't passed all of it.
pub fn RowBuilder.take_row(edit self) -> Row<T>? {
  claim (result is not none) == ((old @next_row + 1) * @grid.columns <= @next_spot)
  claim if result is none { identical(self, old self) }
  claim if result is some(row) {
    row.number == old @next_row
      and @next_row == row.number + 1
      and row.cells.size == @grid.columns
      and every column in 0..@grid.columns {
        identical(row.cells[column], (old @waiting).get(@grid.spot_at(row.number, column)))
      }
  }

  claim every spot: Int {
    if spot >= @next_row * @grid.columns { identical(@waiting.get(spot), (old @waiting).get(spot)) }
  }

  claim @grid == old @grid, @next_spot == old @next_spot

  number = @next_row
  end = (number + 1) * @grid.columns
  if end > @next_spot { return none }

  cells: List<T?> =
    List.filled_by(@grid.columns, column => @waiting.get(@grid.spot_at(number, column)))
  @waiting.retain((spot, _) => spot >= end)
  @next_row += 1
  Row { number, cells }
}
