fn numbers(grid: Grid) -> List<List<Int>> {
  List.filled_by(
    grid.rows,
    row => List.filled_by(grid.columns, column => grid.spot_at(row, column)),
  )
}

expect numbers(Grid { columns: 3, rows: 3, start: :left }) == [[0, 1, 2], [5, 4, 3], [6, 7, 8]]
expect numbers(Grid { columns: 3, rows: 3, start: :right }) == [[2, 1, 0], [3, 4, 5], [8, 7, 6]]
expect numbers(Grid { columns: 1, rows: 3, start: each(Side.all) }) == [[0], [1], [2]]
expect Grid { columns: 10_000, rows: 10_000, start: :left }.spot_at(9999, 0) == 99_999_999
