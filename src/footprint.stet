// Finds the cells that a slope or a lift is judged by, and how much of a slope lies in each. The
// two modules in footprint/ only serve this one. The maps have cells of their own, from
// map_cells.stet.
import vectors { Vec2, vec2 }
import ./footprint/borders { Border }
import ./footprint/track
import ./grid { Cell }
import ./places { Place }
import ./terrain { Terrain }

// Areas are whole numbers, so that they add up exactly. A cell's is this many units.
pub const whole_cell = 1 << 60

// Coordinates are rounded when they're read, so `size` may be off by as much as `doubt`. A share
// that's within its doubt of a tie counts as that tie. But the doubt never matters by more than a
// ten-thousandth, however thin the slope is.
pub data Area { size: Int, doubt: Int }
  where 0 < size <= whole_cell and 0 <= doubt <= size / max_doubt_ratio

const max_doubt_ratio = 10_000

pub const whole = Area { size: whole_cell, doubt: 0 }

pub data Part { cell: Cell, area: Area }

// Returns the slope's area in each cell of which it encloses some, a row at a time. An outline that
// encloses nothing has the whole of each cell that it runs in, so there's always a part.
pub fn of_slope(slope: Place, ground: Terrain) -> List<Part> {
  claim result.size > 0

  corners = slope.points.map(point => ground.from_corner(point))
  parts = enclosed(borders.around(corners), ground.blur())
  if parts.size > 0 { return parts }
  track.cells(slope.points + [slope.points[0]], ground).map(cell => Part { cell, area: whole })
}

// Returns the cells in which a lift runs for some length, a row at a time.
pub fn of_lift(lift: Place, ground: Terrain) -> List<Cell> { track.cells(lift.points, ground) }

// What the borders in one cell add to the area of that cell, and of each one further east.
data Tally { own: i128 = 0, eastward: i128 = 0, doubt: i128 = 0 }

fn in_units(cells: F64) -> Int {
  (cells * F64(whole_cell)).to_int() else panic("it's about a cell or less")
}

// A border that runs south adds all that's east of it, and one that runs north takes that away.
fn tally(around: [Border], blur: F64) -> Map<Cell, Tally> {
  var tallies = Map<Cell, Tally>()
  for border in around {
    points = cut_at_cells(border)
    for at in 1..points.size {
      (from, to) = (points[at - 1], points[at])
      corner = from.min(to).map(each => each.floor())
      column = corner.x.to_int() else panic("the outline is on the grid")
      row = corner.y.to_int() else panic("the outline is on the grid")
      edit sums = tallies.get_or_insert(Cell { column, row }, Tally {})
      sums.own += in_units((from.y - to.y) * (corner.x + 1.0 - (from.x + to.x) / 2.0))
      sums.eastward += in_units(from.y - corner.y) - in_units(to.y - corner.y)
      sums.doubt += in_units(blur * (to - from).length()) + 2  // Each `in_units` drops a fraction.
    }
  }

  tallies
}

fn enclosed(around: [Border], blur: F64) -> List<Part> {
  tallies = tally(around, blur).entry_list().sorted_by(entry => (entry.key.row, entry.key.column))
  var parts = List<Part>(), from_west: i128 = 0
  for at, entry in tallies {
    (cell, sums) = (entry.key, entry.value)
    if area_of(from_west + sums.own, sums.doubt) is some(area) { parts.push(Part { cell, area }) }

    // The cells before the next border are all inside or all outside. A row's sum ends at zero.
    from_west += sums.eastward
    if from_west > whole_cell / 2 {
      for column in cell.column + 1..tallies[at + 1].key.column {
        parts.push(Part { cell: Cell { column, row: cell.row }, area: whole })
      }
    }
  }

  parts
}

// Returns none if the outline only touches the cell, as far as its coordinates can tell.
fn area_of(size: i128, doubt: i128) -> Area? {
  if size <= doubt { return none }
  if size >= whole_cell - doubt { return whole }
  Area { size: Int(size), doubt: Int(min(doubt, size / max_doubt_ratio)) }
}

// Returns the border's ends, and between them each point where it goes from one cell to another.
fn cut_at_cells(border: Border) -> List<Vec2<F64>> {
  by_column = cut_at_whole_x([border.from, border.to])
  flipped(cut_at_whole_x(flipped(by_column)))
}

fn flipped(points: [Vec2<F64>]) -> List<Vec2<F64>> { points.map(point => vec2(point.y, point.x)) }

fn cut_at_whole_x(line: [Vec2<F64>]) -> List<Vec2<F64>> {
  var points: List<Vec2<F64>> = [line[0]]
  for at in 1..line.size {
    (from, to) = (line[at - 1], line[at])
    step = (to.x - from.x).sign()
    var x = if step > 0.0 { from.x.floor() + 1.0 } else { from.x.ceil() - 1.0 }
    while min(from.x, to.x) < x < max(from.x, to.x) {
      y = from.y + (to.y - from.y) * ((x - from.x) / (to.x - from.x))

      // Rounding mustn't carry the point past an end, and into another cell.
      points.push(vec2(x, y.clamp(min(from.y, to.y), max(from.y, to.y))))
      x += step
    }

    points.push(to)
  }

  points
}
