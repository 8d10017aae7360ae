// Finds the cells in which a line runs for some length, however short. A cell that it only touches
// doesn't count. Here a cell's edges are at whole numbers.
import vectors { Vec2, vec2 }
import ../grid { Cell }
import ../terrain { Point, Terrain }

// Returns each of those cells once, a row at a time. The line stops at its last point.
pub fn cells(line: [Point], ground: Terrain) -> List<Cell> {
  claim result.size > 0

  blur = ground.blur()
  points = line.map(point => ground.from_corner(point).map(place => snapped(place, blur)))
  var found = Set<Cell>()
  for at in 1..points.size {
    (from, to) = (points[at - 1], points[at])
    if from != to { found.extend(leg_cells(from, to, ground)) }
  }

  // A line that's too short for its coordinates to show has the cell that it's in.
  if found.is_empty() { return [first_cell(points[0], points[0], ground)] }
  found.keys().sorted_by(cell => (cell.row, cell.column))
}

// Puts a coordinate back on a border that only rounding has moved it from.
fn snapped(place: F64, blur: F64) -> F64 {
  if (place - place.round()).abs() <= blur { place.round() } else { place }
}

// Returns the cell in which a leg sets off.
fn first_cell(from: Vec2<F64>, to: Vec2<F64>, ground: Terrain) -> Cell {
  Cell {
    column: first_index(from.x, to.x, ground.heights.columns),
    row: first_index(from.y, to.y, ground.heights.rows),
  }
}

// A leg along a border has the cells to its east or north, unless that border is the grid's edge.
fn first_index(from: F64, to: F64, count: Size) -> Int {
  index = if to < from { from.ceil() - 1.0 } else { from.floor() }
  min(index.to_int(0, count) else panic("the line is on the grid"), count - 1)
}

// Walks from a leg's first cell to its last. The way out of each depends on which side the leg
// passes the corner ahead. If it goes through that corner, it only touches the two cells beside it.
fn leg_cells(from: Vec2<F64>, to: Vec2<F64>, ground: Terrain) -> List<Cell> {
  (first, last) = (first_cell(from, to, ground), first_cell(to, from, ground))
  (east, north) = ((last.column - first.column).sign(), (last.row - first.row).sign())
  (run, blur) = (to - from, ground.blur())
  var cell = first, walked: List<Cell> = [first]
  while cell != last {
    if cell.row == last.row {
      cell.column += east
    } else if cell.column == last.column {
      cell.row += north
    } else {
      corner = vec2(F64(cell.column + max(east, 0)), F64(cell.row + max(north, 0)))

      // How far the leg misses the corner. It's positive if the next column comes first.
      miss = F64(east * north) * run.cross(corner - from) / run.length()
      if miss >= -blur { cell.column += east }
      if miss <= blur { cell.row += north }
    }

    walked.push(cell)
  }

  walked
}
