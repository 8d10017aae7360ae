// Finds the places that are near a cliff. The grid can't show a cliff's face, and the model has no
// eddies, so the wind there may be far off.
import ./footprint
import ./grid { Grid }
import ./mesh { Side }
import ./outline { Cell }
import ./places { Place, Places }
import ./terrain { Terrain }
import ./track

// In meters. 2048.3 - 2043.3 comes to a little more than 5, and other steps to a little less than
// they are.
const rounding = 1e-10

// A cell's reach is the square of a distance in cell widths, so it can be compared with a whole
// number. A cell with this one doesn't even reach itself.
const no_reach = -1

// A cliff is a step of more than 5 m, and more than two cell widths. It reaches twice that step
// from both of its cells.
fn reach_of(ground: Terrain, column: Int, row: Int) -> Int {
  var step = 0.0
  for side in Side.all {
    beside = ground.heights.nearest(column + side.column_step, row + side.row_step)
    step = max(step, (beside - ground.heights.at(column, row)).abs())
  }

  if step <= max(5.0, 2.0 * ground.cell_size) + rounding { return no_reach }
  widths = (2.0 * step + rounding) / ground.cell_size
  (widths * widths).floor().to_int() else panic("heights and cell sizes have limits")
}

// Returns the most reach that any cell of a row has left, on getting to this column. None reaches
// more than `farthest` cells.
fn left_at(reaches: Grid<Int>, column: Int, row: Int, farthest: Size) -> Int {
  var most = no_reach
  for from in max(column - farthest, 0)..min(column + farthest + 1, reaches.columns) {
    most = max(most, reaches.at(from, row) - (column - from) * (column - from))
  }

  most
}

// Carries each reach along its row. The result has its rows and columns swapped.
fn spread(reaches: Grid<Int>) -> Grid<Int> {
  farthest = max(reaches.cells.max() else panic("a grid has a cell"), 0).isqrt()
  grid.filled_by(reaches.rows, reaches.columns, (row, column) => {
    left_at(reaches, column, row, farthest)
  })
}

// Returns whether each cell is in reach of a cliff. A squared distance is the sum of one along a
// row and one along a column, so they're taken in turn, which is quick however many cliffs there
// are.
fn near_cells(ground: Terrain) -> Grid<Bool> {
  reaches = grid.filled_by(ground.heights.columns, ground.heights.rows, (column, row) => {
    reach_of(ground, column, row)
  })

  spread(spread(reaches)).map(left => left >= 0)
}

fn slope_cells(slope: Place, ground: Terrain) -> List<Cell> {
  footprint.of(slope, ground).map(part => part.cell)
}

// The positions, in their lists, of the places that are near a cliff.
pub data Nearby { slopes: List<Int> = [], lifts: List<Int> = [] }

pub fn nearby(places: Places, ground: Terrain) -> Nearby {
  near = near_cells(ground)
  var found = Nearby {}
  if not near.cells.has(true) { return found }
  for at, slope in places.slopes {
    if any_near(slope_cells(slope, ground), near) { found.slopes.push(at) }
  }

  for at, lift in places.lifts {
    if any_near(track.cells(lift.points, ground), near) { found.lifts.push(at) }
  }

  found
}

fn any_near(cells: [Cell], near: Grid<Bool>) -> Bool {
  cells.any(cell => near.at(cell.column, cell.row))
}
