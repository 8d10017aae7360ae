// Finds the places that are near a cliff. The grid can't show a cliff's face, and the model has no
// eddies, so the wind there may be far off.
import ./footprint
import ./grid { Cell, Grid, Side }
import ./places { Place, Places }
import ./terrain { Terrain }

// In meters. 2048.3 - 2043.3 comes to a little more than 5, and other steps to a little less than
// they are.
const rounding = 1e-10

// A cell's reach is the square of a distance in cell widths, so it can be compared with a whole
// number. A cell with this one doesn't even reach itself.
const no_reach = -1

// A cliff is a step of more than 5 m, and more than two cell widths. It reaches twice that step
// from both of its cells.
fn reach_of(ground: Terrain, column: Int, row: Int) -> Int {
  var step = 0.0
  for side in Side.all {
    beside = ground.heights.nearest(column + side.column_step, row + side.row_step)
    step = max(step, (beside - ground.heights.at(column, row)).abs())
  }

  if step <= max(5.0, 2.0 * ground.cell_size) + rounding { return no_reach }
  widths = (2.0 * step + rounding) / ground.cell_size
  (widths * widths).floor().to_int() else panic("heights and cell sizes have limits")
}

// What's left of the reach of the cell in column `from`, on getting to another in its row.
spec fn left_of(reaches: Grid<Int>, from: Int, column: Int, row: Int) -> Int {
  if not reaches.has(from, row) { return no_reach }
  reaches.at(from, row) - (column - from) * (column - from)
}

spec fn is_most_left(most: Int, reaches: Grid<Int>, column: Int, row: Int) -> Bool {
  most >= no_reach
    and every from in 0..reaches.columns { left_of(reaches, from, column, row) <= most }
    and (most == no_reach
      or any from in 0..reaches.columns { left_of(reaches, from, column, row) == most })
}

// Returns the most reach that any cell of a row has left, on getting to this column. None reaches
// more than `farthest` cells.
fn left_at(reaches: Grid<Int>, column: Int, row: Int, farthest: Size) -> Int {
  proved require reaches.has(column, row)
  proved require every reach in reaches.cells { reach < (farthest + 1) * (farthest + 1) }

  claim is_most_left(result, reaches, column, row)

  var most = no_reach
  for from in max(column - farthest, 0)..min(column + farthest + 1, reaches.columns) {
    most = max(most, reaches.at(from, row) - (column - from) * (column - from))
  }

  most
}

// Carries each reach along its row. The result has its rows and columns swapped.
fn spread(reaches: Grid<Int>) -> Grid<Int> {
  claim result.columns == reaches.rows and result.rows == reaches.columns
  claim every row in 0..reaches.rows {
    every column in 0..reaches.columns {
      is_most_left(result.at(row, column), reaches, column, row)
    }
  }

  farthest = max(reaches.cells.max() else panic("a grid has a cell"), 0).isqrt()
  grid.filled_by(reaches.rows, reaches.columns, (row, column) => {
    left_at(reaches, column, row, farthest)
  })
}

// Some cell of the grid has enough reach to get to this one.
spec fn is_in_reach(reaches: Grid<Int>, column: Int, row: Int) -> Bool {
  any y in 0..reaches.rows {
    any x in 0..reaches.columns {
      (column - x) * (column - x) + (row - y) * (row - y) <= reaches.at(x, y)
    }
  }
}

// Returns whether each cell is in reach of any. A squared distance is the sum of one along a row
// and one along a column, so those are taken in turn, which is quick however many cliffs there are.
fn in_reach(reaches: Grid<Int>) -> Grid<Bool> {
  claim result.columns == reaches.columns and result.rows == reaches.rows
  claim every row in 0..result.rows {
    every column in 0..result.columns {
      result.at(column, row) == is_in_reach(reaches, column, row)
    }
  }

  along_rows = spread(reaches)
  left = spread(along_rows)
  prove every row in 0..left.rows {
    every column in 0..left.columns {
      (left.at(column, row) >= 0) == is_in_reach(reaches, column, row)
    }
  } by {
    adds_up(reaches, along_rows, left.at(column, row), column, row)
  }

  left.map(each => each >= 0)
}

proof fn adds_up(reaches: Grid<Int>, along_rows: Grid<Int>, most: Int, column: Int, row: Int) {
  require reaches.has(column, row)
  require along_rows.columns == reaches.rows and along_rows.rows == reaches.columns
  require every y in 0..reaches.rows { is_most_left(along_rows.at(y, column), reaches, column, y) }
  require is_most_left(most, along_rows, row, column)

  claim (most >= 0) == is_in_reach(reaches, column, row)
}

fn near_cells(ground: Terrain) -> Grid<Bool> {
  in_reach(grid.filled_by(ground.heights.columns, ground.heights.rows, (column, row) => {
    reach_of(ground, column, row)
  }))
}

fn slope_cells(slope: Place, ground: Terrain) -> List<Cell> {
  footprint.of_slope(slope, ground).map(part => part.cell)
}

// The positions, in their lists, of the places that are near a cliff.
pub data Nearby { slopes: List<Int> = [], lifts: List<Int> = [] }

pub fn nearby(places: Places, ground: Terrain) -> Nearby {
  near = near_cells(ground)
  var found = Nearby {}
  if not near.cells.has(true) { return found }
  for at, slope in places.slopes {
    if any_near(slope_cells(slope, ground), near) { found.slopes.push(at) }
  }

  for at, lift in places.lifts {
    if any_near(footprint.of_lift(lift, ground), near) { found.lifts.push(at) }
  }

  found
}

fn any_near(cells: [Cell], near: Grid<Bool>) -> Bool {
  cells.any(cell => near.at(cell.column, cell.row))
}
