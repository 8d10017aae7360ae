// Holds a report's warnings to a slow model of the cliffs. The model works in whole millimeters, so
// it's exact where the program has to allow for rounding.
import ./forecast { Forecast }
import ./report
import ./storm

const columns = 11
const rows = 8

// On the first three, a cliff starts at 5 m. On the others, it starts at two cell widths.
table CellWidth | millimeters: Int {
  meter         | 1000
  fine          | 2000
  even          | 2500
  uneven        | 4100
  coarse        | 30_700
}

type Column = Int where 0 <= it < columns
type Row = Int where 0 <= it < rows
type Base = Int where 0 <= it <= 8_000_000
type Nudge = Int where -1 <= it <= 1
type Halves = Int where 3 <= it <= 11

// A tower or a pit, of one cell or of all those to its northeast. Its step is within a millimeter
// of some half cell widths, so it often ties with a cliff's least step, and its reach with a cell.
data Block { column: Column, row: Row, halves: Halves, nudge: Nudge, is_pit: Bool, is_wide: Bool }

fn Block.rise_at(self, cell: Cell, width: Int) -> Int {
  (east, north) = (cell.column - @column, cell.row - @row)
  if min(east, north) < 0 or (not @is_wide and max(east, north) > 0) { return 0 }
  (@halves * width / 2 + @nudge) * if @is_pit { -1 } else { 1 }
}

// Level ground at some height, with up to two of those blocks.
data Quarry { base: Base, blocks: [Block?; 2] }

fn Quarry.height(self, cell: Cell, width: Int) -> Int {
  @base + @blocks.sum(block => block?.rise_at(cell, width) else 0)
}

fn all_cells() -> List<Cell> {
  List.filled_by(columns * rows, at => Cell { column: at % columns, row: rows - 1 - at / columns })
}

fn Quarry.terrain(self, width: Int) -> Terrain {
  heights = all_cells().map(cell => "{@height(cell, width)}e-3").join(" ")
  terrain.parse(
    "ncols {columns} nrows {rows} xllcorner 0 yllcorner 0 cellsize {width}e-3\n{heights}"
  )
}

fn squared_distance(a: Cell, b: Cell) -> Int {
  (a.column - b.column).pow(2) + (a.row - b.row).pow(2)
}

fn Quarry.near_cells(self, width: Int) -> Set<Cell> {
  var near = Set<Cell>()
  for a in all_cells() {
    for b in all_cells().filter(other => squared_distance(a, other) == 1) {
      step = (@height(a, width) - @height(b, width)).abs()
      if step <= 5000 or step <= 2 * width { continue }
      near.extend(
        all_cells().filter(cell => squared_distance(cell, a) * width * width <= 4 * step * step)
      )
    }
  }

  near
}

// In half cell widths, so that lines often run along borders and through corners.
type Eastward = Int where 0 <= it <= 2 * columns
type Northward = Int where 0 <= it <= 2 * rows
type Corners = [(Eastward, Northward); 3]

fn listed(points: [(Int, Int)], width: Int) -> Text {
  points.map(((x, y)) => "{x * width / 2}e-3,{y * width / 2}e-3").join(" ")
}

// Each cell has a slope of its own. Each drawn triangle is a slope, and two of its sides are a
// lift.
fn places_file(drawn: [Corners], width: Int) -> Text {
  var file = ""
  for at, corners in drawn {
    points = corners.map(((x, y)) => (Int(x), Int(y)))
    if Set.of(points).size < 3 { continue }  // The places file refuses it.
    file.add("lift Tow {at}: {listed(points, width)}\nslope Bowl {at}: {listed(points, width)}\n")
  }

  for at, cell in all_cells() {
    (x, y) = (2 * cell.column, 2 * cell.row)
    file.add("slope Spot {at}: {listed([(x, y), (x + 2, y), (x, y + 2)], width)}\n")
  }

  file
}

// A lift has the cells of the line that runs up it and back.
fn as_line(lift: Place) -> Place {
  Place { ..lift, points: lift.points + lift.points.reversed() }
}

test "every place near a cliff gets exactly one warning, and no other place does" (
  quarry: Quarry,
  cell_width: CellWidth,
  drawn: [Corners; 4],
) {
  width = cell_width.millimeters
  (ground, near) = (quarry.terrain(width), quarry.near_cells(width))
  named = places.parse(places_file(drawn, width), ground)
  var expected = ""
  for (letter, outlines) in [("S", named.slopes), ("L", named.lifts.map(lift => as_line(lift)))] {
    for at, place in outlines {
      if footprint.of_slope(place, ground).any(part => near.has(part.cell)) {
        expected.add(
          "Warning: {letter}{at + 1} {place.name} is near a cliff, so its wind may be far off.\n"
        )
      }
    }
  }

  wind = Forecast { speed: 10.0, from: 250.0, stability: :neutral }
  winds = storm.parse("2027-01-09 06:00 10 250\n2027-01-09 12:00 end", :neutral)
  for output in [
    report.write_wind(ground, named, wind, 5.0, none),
    report.write_storm(ground, named, winds, 5.0, none),
  ] {
    expect output.count("cliff") == expected.count("cliff")
    expect expected.is_empty() or output.ends_with("\n\n{expected}")
  }
}

// Drawn heights seldom round the wrong way. These pass 2048 m, where their rounding changes.
test "a step or a distance that ties is judged the same at any height" {
  cell_width = each(CellWidth.all)
  width = cell_width.millimeters
  for halves in [4, 5, 10] {
    tower = Block { column: 1, row: 1, halves, nudge: 0, is_pit: false, is_wide: false }
    expected = Quarry { base: 0, blocks: [tower, none] }.near_cells(width)
    for base in 2_043_000..2_048_000 by 100 {
      near = near_cells(Quarry { base, blocks: [tower, none] }.terrain(width))
      expect Set.of(all_cells().filter(cell => near.at(cell.column, cell.row))) == expected
    }
  }
}
