// A rectangle of values, stored a row at a time. Column 0 is in the west, and row 0 in the south.
import parallel
import vectors { Vec2, vec2 }

pub data Grid<T> { columns: Size, rows: Size, cells: List<T> }
  where columns > 0 and rows > 0 and cells.size == columns * rows

pub data Cell { column: Int, row: Int }

// A side of a cell, and the step to its neighbor there.
pub table Side | column_step: Int | row_step: Int {
  west         | -1               | 0
  east         | 1                | 0
  south        | 0                | -1
  north        | 0                | 1
}

pub fn Side.direction(self) -> Vec2<F64> { vec2(F64(@column_step), F64(@row_step)) }

// Makes a grid from a function of the column and the row, on all cores.
pub fn filled_by<T>(columns: Size, rows: Size, value: pure fn(Int, Int) -> T) -> Grid<T> {
  cells = parallel.filled_by(columns * rows, at => value(at % columns, at / columns))
  Grid { columns, rows, cells }
}

pub fn Grid.has(self, column: Int, row: Int) -> Bool { 0 <= column < @columns and 0 <= row < @rows }

pub fn Grid.at(self, column: Int, row: Int) -> read T {
  require @has(column, row)

  @cells[row * @columns + column]
}

pub fn Grid.set(edit self, column: Int, row: Int, take value: T) {
  require @has(column, row)

  @cells[row * @columns + column] = value
}

// Like `at`, but a place outside the grid gets the value of the nearest cell.
pub fn Grid.nearest(self, column: Int, row: Int) -> read T {
  @at(column.clamp(0, @columns - 1), row.clamp(0, @rows - 1))
}

pub fn Grid.map<T, U>(self, f: pure fn(T) -> U) -> Grid<U> {
  Grid { columns: @columns, rows: @rows, cells: parallel.map(@cells, f) }
}

test "a grid is stored a row at a time" {
  grid = filled_by(3, 2, (column, row) => 10 * row + column)
  expect grid.cells == [0, 1, 2, 10, 11, 12]
  expect grid.at(2, 1) == 12
  expect grid.nearest(-4, 7) == 10
  expect not grid.has(3, 0) and not grid.has(0, -1)
}
