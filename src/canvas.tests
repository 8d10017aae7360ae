test "a map keeps the ground's shape, and is never empty" {
  expect size_for(100, 100, 60) == (60, 30)
  expect size_for(50, 200, 60) == (15, 30)
  expect size_for(5000, 1, 60) == (60, 1)
}

type Count = Int where 1 <= it <= 12

test "every cell is in a patch, and no patch is empty" (
  columns: Count,
  rows: Count,
  size: (Count, Count),
) {
  cut = patches(grid.filled_by(columns, rows, (column, row) => (column, row)), (size.0, size.1))
  expect cut.cells.all(patch => patch.size > 0)
  expect Set.of(cut.cells.flat_map(patch => copy patch)).size == columns * rows
}

test "north is at the top, and a label stays inside the frame" {
  cells = grid.filled_by(3, 2, (column, row) => column == 0 and row == 1)
  var map = Canvas(patches(cells, (6, 2)).map(patch => if patch[0] { '#' } else { '.' }), 3, 2)
  map.label(Cell { column: 2, row: 0 }, "S12")
  expect map.text() == "┌──────┐\n│##....│\n│...S12│\n└──────┘\n"
}
