import ./map_cells
import ./places
import ./samples
import ./terrain { Point }

// Returns each cell's column and row, and how much of it the outline encloses. The grid has 4 by 4
// cells of 10 m, and the corners are in meters from its southwest corner, which is at `origin`.
fn measured(corners: [(F64, F64)], origin: (F64, F64) = (0.0, 0.0)) -> List<(Int, Int, F64)> {
  corner = Point { x: origin.0, y: origin.1 }
  points = corners.map(((x, y)) => Point { x: origin.0 + x, y: origin.1 + y })
  of_slope(
    Place { name: "Bowl", points },
    Terrain { ..samples.shaped(4, 4, (_, _) => 0.0), corner },
  )
    .map(part => {
      (part.cell.column, part.cell.row, (F64(part.area.size) / F64(whole_cell)).round_to(6))
    })
}

const origins: List<(F64, F64)> = [
  (0.0, 0.0),
  (524_270.37, 4_194_290.11),  // The coordinates pass a power of two, and so round unevenly.
  (-536_870_920.3, 536_870_900.7),
]

test "a cell that's only touched, along an edge or at a corner, doesn't count" {
  origin = each(origins)
  expect measured([(10.0, 10.0), (40.0, 10.0), (40.0, 20.0), (10.0, 20.0)], origin)
    == [(1, 1, 1.0), (2, 1, 1.0), (3, 1, 1.0)]
  expect measured([(10.0, 10.0), (30.0, 10.0), (30.0, 30.0)], origin)
    == [(1, 1, 0.5), (2, 1, 1.0), (2, 2, 0.5)]
}

test "a cell counts if the outline reaches a millimeter into it" {
  origin = each(origins)
  expect measured([(9.999, 9.999), (20.0, 9.999), (20.0, 20.0), (9.999, 20.0)], origin)
    == [(0, 0, 0.0), (1, 0, 0.0001), (0, 1, 0.0001), (1, 1, 1.0)]
}

test "a spur that the outline runs up and back along adds no cell" {
  spur = [(0.0, 0.0), (10.0, 0.0), (10.0, 10.0), (37.0, 28.0), (25.0, 20.0), (10.0, 10.0)]
  expect measured(spur, each(origins)) == [(0, 0, 0.5)]
}

test "an outline with no area has the whole of each cell that it runs through" {
  origin = each(origins)
  expect measured([(1.0, 1.0), (13.0, 4.0), (29.0, 8.0)], origin)
    == [(0, 0, 1.0), (1, 0, 1.0), (2, 0, 1.0)]
  triangle = [(1.0, 1.0), (19.0, 1.0), (19.0, 3.0)]
  expect measured(triangle[..] + triangle[..], origin) == [(0, 0, 1.0), (1, 0, 1.0)]
}

test "a line that clips a corner by a micrometer has that cell, in UTM too" {
  origin = each(origins[..2])
  expect measured([(5.0, 5.000001), (10.0, 10.000001), (15.0, 15.000001)], origin)
    == [(0, 0, 1.0), (0, 1, 1.0), (1, 1, 1.0)]
}

test "a line that crosses a corner at a very slight slant only touches the cells beside it" {
  expect measured([(0.0, 9.9999), (30.0, 10.00005), (40.0, 10.0001)], each(origins))
    == [(0, 0, 1.0), (1, 0, 1.0), (2, 1, 1.0), (3, 1, 1.0)]
}

test "an outline that's too small to measure still has a cell" {
  expect measured([(10.0, 40.0), (10.0 + 1e-14, 40.0), (10.0, 40.0 - 1e-14)]) == [(1, 3, 1.0)]
}

type Line = Int where 0 <= it <= 4

fn all_cells() -> List<Cell> {
  List.filled_by(16, at => Cell { column: at % 4, row: at / 4 })
}

// Returns true if an odd number of legs, which run along the cells' edges, pass west of a cell.
fn is_inside(cell: Cell, legs: [(Spot, Spot)]) -> Bool {
  across = legs.filter(((from, to)) => (from.1 <= cell.row) != (to.1 <= cell.row))
  across.count(((from, _)) => from.0 <= cell.column) % 2 == 1
}

test "an outline along borders has the cells whose centers it holds, or else those it runs in" (
  turns: [(Line, Line); 4],
) {
  origin = each(origins)
  corner = Point { x: origin.0, y: origin.1 }
  ground = Terrain { ..samples.shaped(4, 4, (_, _) => 0.0), corner }
  spots = List.filled_by(8, at => (Int(turns[(at + 1) / 2 % 4].0), Int(turns[at / 2].1)))
  points = spots.map(((column, row)) => {
    Point { x: corner.x + 10.0 * F64(column), y: corner.y + 10.0 * F64(row) }
  })

  slope = Place { name: "Steps", points }
  legs = List.filled_by(8, at => (spots[at], spots[(at + 1) % 8]))
  cells = if all_cells().any(cell => is_inside(cell, legs)) {
    map_cells.of_slope(slope, ground)
  } else if spots.all(spot => spot == spots[0]) {
    [Cell { column: min(spots[0].0, 3), row: min(spots[0].1, 3) }]
  } else {
    all_cells().filter(cell => legs.any(((from, to)) => runs_in(cell, from, to, 1)))
  }

  expect of_slope(slope, ground) == cells.map(cell => Part { cell, area: whole })
}

// A spot on a grid of 4 by 4 cells, in whole units from its southwest corner. So a file can have it
// with no rounding, and the model below is exact.
type Spot = (Int, Int)

// A grid's corner and a sixth of its cell, in micrometers.
table Site | west: Int            | south: Int          | sixth: Int {
  origin   | 0                    | 0                   | 5_000_000
  utm      | 431_000_370_000      | 4_493_000_110_000   | 5_000_000
  uneven   | 524_270_370_000      | 4_194_290_110_000   | 413_000
  fine     | -7_700_000           | 300_000             | 50_000
  far      | -536_870_920_300_000 | 536_870_900_700_000 | 1_700_000
}

// Returns the parts of a slope, which is read from text as a user's would be. Its spots are in
// micrometers.
fn parts_at(site: Site, spots: [Spot]) -> List<Part> {
  ground = terrain.parse("""
    ncols 4 nrows 4 xllcorner {site.west}e-6 yllcorner {site.south}e-6 cellsize {6 * site.sixth}e-6
    {"5 ".repeat(16)}
    """)

  points = spots.map(((x, y)) => "{site.west + x}e-6,{site.south + y}e-6")
  of_slope(places.parse("slope Line: {points.join(" ")}", ground).slopes[0], ground)
}

// Returns true if a leg's span along one axis takes in some of a column, or of a row.
fn spans(from: Int, to: Int, index: Int, size: Int) -> Bool {
  if from == to { return index == min(from / size, 3) }
  min(from, to) < (index + 1) * size and max(from, to) > index * size
}

// A slanted leg also has to pass between two of the cell's corners.
fn runs_in(cell: Cell, from: Spot, to: Spot, size: Int) -> Bool {
  (east, north) = (to.0 - from.0, to.1 - from.1)
  sides = List.filled_by(4, at => {
    (x, y) = ((cell.column + at % 2) * size, (cell.row + at / 2) * size)
    (east * (y - from.1) - north * (x - from.0)).sign()
  })

  from != to
    and spans(from.0, to.0, cell.column, size)
    and spans(from.1, to.1, cell.row, size)
    and (east == 0 or north == 0 or (sides.has(1) and sides.has(-1)))
}

type Sixth = Int where 0 <= it <= 24
type Nudge = Int where -1 <= it <= 1

// Each step is a sixth, a half or a whole of a cell, so that lines often meet centers and corners.
table Stride | sixths: Int {
  sixth      | 1
  half       | 3
  cell       | 6
}

// The outline goes from its start to a bend and an end, and comes back the same way. It has more
// points at some eighths of each leg, and the bend may be a millimeter off the lattice.
test "a line has just the cells that it runs in, whichever points it's drawn with" (
  turns: [(Sixth, Sixth); 3],
  stride: Stride,
  nudge: (Nudge, Nudge)?,
  stops: [[Bool; 7]; 4],
  first: u8,
) {
  site = each(Site.all)
  size = 6 * site.sixth
  step = stride.sixths * site.sixth
  [start, turn, end] = turns.map(((x, y)) => (x / stride.sixths * step, y / stride.sixths * step))
    else panic("there are three")
  (east, north) = nudge else (0, 0)
  bend = ((turn.0 + 1000 * east).clamp(0, 4 * size), (turn.1 + 1000 * north).clamp(0, 4 * size))
  if start == bend and bend == end { return }

  var spots = List<Spot>()
  for leg, (from, to) in [(start, bend), (bend, end), (end, bend), (bend, start)] {
    for at in 0..8 {
      if at == 0 or stops[leg][at - 1] {
        spots.push((from.0 + (to.0 - from.0) / 8 * at, from.1 + (to.1 - from.1) / 8 * at))
      }
    }
  }

  // It may start at any of its points, and may end there too.
  cut = first % spots.size
  expected = all_cells()
    .filter(cell => runs_in(cell, start, bend, size) or runs_in(cell, bend, end, size))
    .map(cell => Part { cell, area: whole })
  open = spots[cut..] + spots[..cut]
  for drawn in [copy open, open + [open[0]]] {
    var distinct = copy drawn
    distinct.dedup()
    if distinct.size < 3 { continue }  // The places file refuses it.
    expect parts_at(site, drawn) == expected
  }
}
