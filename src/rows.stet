// Straightens the scan: spots go in along the probe's path, and rows come out in wall order.
import ./grid { Grid }
import ./refusal { Refusal }

// The cells run from left to right, and a skipped spot's is none.
pub data Row<T> { number: Int, cells: List<T?> }

pub type RowBuilder<T: Copy> {
  pub readonly grid: Grid,
  pub readonly next_spot: Int = 0,  // The probe has passed every spot before this one.
  pub readonly next_row: Int = 0,
  waiting: Map<Int, T> = Map(),  // by spot number, until the spot's row is taken
  // Every value so far, including those whose rows have been taken.
  pub readonly recorded: ProofOnly<SpecMap<Int, T>> = proof_only(SpecMap<Int, T>()),
}
  claim 0 <= @next_row <= @grid.rows
  claim @next_row * @grid.columns <= @next_spot <= @grid.spot_count()
  claim every spot: Int {
    if spot >= @next_spot { not @waiting.has(spot) }
  }
  claim every spot: Int {
    if spot >= @next_row * @grid.columns { identical(@waiting.get(spot), @recorded.get(spot)) }
  }
  // Once the probe has passed a spot, nothing replaces its value or fills in its blank.
  claim every method {
    @next_spot >= old @next_spot and every spot in 0..old @next_spot {
      identical(@recorded.get(spot), (old @recorded).get(spot))
    }
  }

pub fn RowBuilder.new<T: Copy>(grid: Grid) -> RowBuilder<T> {
  claim result.grid == grid, result.next_spot == 0, result.next_row == 0
  claim result.waiting.is_empty(), every spot: Int { not result.recorded.has(spot) }

  RowBuilder { grid }
}

// Records a spot's value. Any spots between the last one and this one were skipped.
pub fn RowBuilder.record(edit self, spot: Int, take value: T) {
  claim succeeds == (old @next_spot <= spot < @grid.spot_count())
  claim if succeeds {
    identical(@waiting.get(spot), some(old value)) and @next_spot == spot + 1
  }

  claim if succeeds {
    identical(@recorded, (old @recorded).with_entry(spot, old value))
  }

  claim if fails { identical(self, old self) }
  claim every other: Int {
    other == spot or identical(@waiting.get(other), (old @waiting).get(other))
  }

  claim @grid == old @grid, @next_row == old @next_row

  if not 0 <= spot < @grid.spot_count() { fail Refusal.outside_grid(@grid.spot_count() - 1) }
  if spot < @next_spot { fail Refusal.out_of_order(@next_spot - 1) }

  @recorded = proof_only(@recorded.with_entry(spot, value))
  @waiting[spot] = value
  @next_spot = spot + 1
}

// Counts every spot that hasn't come as skipped.
pub fn RowBuilder.finish(edit self) {
  claim @next_spot == @grid.spot_count()
  claim @grid == old @grid, @next_row == old @next_row, identical(@waiting, old @waiting)
  claim identical(@recorded, old @recorded)

  @next_spot = @grid.spot_count()
}

// Returns the next row, or none if the probe hasn't passed all of it.
pub fn RowBuilder.take_row(edit self) -> Row<T>? {
  claim (result is not none) == ((old @next_row + 1) * @grid.columns <= @next_spot)
  claim if result is none { identical(self, old self) }
  claim if result is some(row) {
    row.number == old @next_row
      and @next_row == row.number + 1
      and row.cells.size == @grid.columns
      and every column in 0..@grid.columns {
        identical(row.cells[column], (old @waiting).get(@grid.spot_at(row.number, column)))
      }
  }

  claim every spot: Int {
    if spot >= @next_row * @grid.columns { identical(@waiting.get(spot), (old @waiting).get(spot)) }
  }

  claim if result is some(row) { @shows(row) }
  claim @grid == old @grid, @next_spot == old @next_spot, identical(@recorded, old @recorded)

  number = @next_row
  end = (number + 1) * @grid.columns
  if end > @next_spot { return none }

  cells: List<T?> =
    List.filled_by(@grid.columns, column => @waiting.get(@grid.spot_at(number, column)))
  @waiting.retain((spot, _) => spot >= end)
  @next_row += 1
  Row { number, cells }
}

// Whether each of a row's cells has what was recorded for its spot, or is blank if nothing was.
pub spec fn RowBuilder.shows(self, row: Row<T>) -> Bool {
  0 <= row.number < @grid.rows
    and row.cells.size == @grid.columns
    and every column in 0..@grid.columns {
      identical(row.cells[column], @recorded.get(@grid.spot_at(row.number, column)))
    }
}
