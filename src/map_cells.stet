// Finds the cells on which the maps draw a place, by looking at single points. That can miss a
// narrow part of it, so the tables and the warnings go by footprint.stet instead. The two often
// differ, and swapping one for the other would change the report.
import vectors { Vec2 }
import ./grid { Cell }
import ./places { Place }
import ./terrain { Terrain }

// Returns the cells whose centers are inside the outline. A slope that's too small or thin to hold
// a center gets the cells that its outline runs through, so there's always at least one.
pub fn of_slope(slope: Place, ground: Terrain) -> List<Cell> {
  claim result.size > 0

  corners = slope.points.map(point => ground.from_first_center(point))
  inside = centers_inside(corners, ground)
  if inside.is_empty() { cells_along(corners + [corners[0]], ground) } else { inside }
}

// Returns the cells under a lift, in order from its start.
pub fn of_lift(lift: Place, ground: Terrain) -> List<Cell> {
  cells_along(lift.points.map(point => ground.from_first_center(point)), ground)
}

// A center on the border between two slopes belongs to the one on its east or north.
fn centers_inside(corners: [Vec2<F64>], ground: Terrain) -> List<Cell> {
  var cells = List<Cell>()
  for row in 0..ground.heights.rows {
    for pair in row_crossings(corners, F64(row)).chunks(2) {
      first = pair[0].ceil().to_int_clamped(0, ground.heights.columns)
      end = pair[1].ceil().to_int_clamped(0, ground.heights.columns)
      for column in first..end { cells.push(Cell { column, row }) }
    }
  }

  cells
}

// Returns where the outline crosses a line, from west to east. It crosses an even number of times.
fn row_crossings(corners: [Vec2<F64>], y: F64) -> List<F64> {
  var xs = List<F64>()
  for at, a in corners {
    b = corners[(at + 1) % corners.size]
    (low, high) = if a.y < b.y { (a, b) } else { (b, a) }
    if low.y <= y < high.y {
      xs.push(low.x + (high.x - low.x) * (y - low.y) / (high.y - low.y))
    }
  }

  xs.sorted_by(x => x)
}

// Returns the cells under a line, which is given in cells, and is looked at four times in each.
fn cells_along(line: [Vec2<F64>], ground: Terrain) -> List<Cell> {
  claim if line.size >= 2 { result.size > 0 }

  var cells = Set<Cell>()
  for at in 1..line.size {
    invariant at == 1 or cells.size > 0

    run = line[at] - line[at - 1]
    steps = (4.0 * run.length() + 1.0).to_int() else panic("the line is on the grid")
    for step in 0..=steps {
      invariant step == 0 or cells.size > 0

      place = line[at - 1] + run.scale(F64(step) / F64(steps))

      // The grid's own edge belongs to the cells beside it.
      cells.add(Cell {
        column: place.x.round().to_int_clamped(0, ground.heights.columns - 1),
        row: place.y.round().to_int_clamped(0, ground.heights.rows - 1),
      })
    }
  }

  cells.keys()
}
