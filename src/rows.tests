import ./grid { Side }

type Small = Int where 1 <= it <= 5

fn take_all(edit builder: RowBuilder<Int>) -> List<Row<Int>> {
  var rows = List<Row<Int>>()
  while builder.take_row() is some(row) { rows.push(row) }
  rows
}

test "a row comes out as soon as the probe has passed it" {
  var builder = RowBuilder.new<Int>(Grid { columns: 2, rows: 3, start: :left })
  builder.record(0, 10)
  expect take_all(edit builder) == []
  builder.record(1, 11)
  expect take_all(edit builder) == [Row { number: 0, cells: [10, 11] }]
  builder.record(2, 12)
  builder.record(4, 14)
  expect take_all(edit builder) == [Row { number: 1, cells: [none, 12] }]
  builder.finish()
  expect take_all(edit builder) == [Row { number: 2, cells: [14, none] }]
  expect builder.waiting.is_empty()
}

test "a spot is refused if it's off the grid or the probe has passed it" {
  var builder = RowBuilder.new<Int>(Grid { columns: 2, rows: 2, start: :left })
  builder.record(1, 11)
  expect builder.record(each(-1, 4, Int.max_value()), 0) fails :outside_grid(3)
  expect builder.record(each(0, 1), 0) fails :out_of_order(1)
  builder.finish()
  expect take_all(edit builder).map(row => row.cells) == [[none, 11], [none, none]]
}

test "the rows match a wall that the probe walked over" (
  columns: Small,
  rows: Small,
  start: Side,
  is_measured: [Bool; 25],
) {
  var builder = RowBuilder.new<Int>(Grid { columns, rows, start }), taken = List<Row<Int>>()
  var wall = List.filled(rows, List<Int?>.filled(columns, none))
  var x = if start is :left { 0 } else { columns - 1 }, y = 0
  var step = if start is :left { 1 } else { -1 }
  for spot in 0..columns * rows {
    if is_measured[spot] {
      wall[y][x] = 100 + spot
      builder.record(spot, 100 + spot)
      taken.append(take_all(edit builder))
    }

    if 0 <= x + step < columns {
      x += step
    } else {
      y += 1
      step = -step
    }
  }

  builder.finish()
  taken.append(take_all(edit builder))
  expect taken == List.filled_by(rows, number => Row { number, cells: wall[number] })
}
