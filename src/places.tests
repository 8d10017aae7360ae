import ./footprint
import ./samples

// It runs from -50,-50 to 50,50.
fn ground() -> Terrain { samples.shaped(10, 10, (_, _) => 0.0) }

fn refusal(text: Str) -> Text {
  _ = parse(text, ground()) catch e { return e.text() }
  "accepted"
}

test "slopes and lifts are read in order, and may share a name" {
  text = "\u{feff}# The resort\r\n\nslope  Côte #2: top : 0,0 10,0 -5.5,50\nlift\tCôte #2: top: 1,2 1,2 3,4\n"
  corners: List<Point> = [
    Point { x: 0.0, y: 0.0 },
    Point { x: 10.0, y: 0.0 },
    Point { x: -5.5, y: 50.0 },
  ]
  ends: List<Point> = [Point { x: 1.0, y: 2.0 }, Point { x: 3.0, y: 4.0 }]
  expect parse(text, ground()) == Places {
    slopes: [Place { name: "Côte #2: top", points: corners }],
    lifts: [Place { name: "Côte #2: top", points: ends }],
  }

  expect parse("", ground()) == Places {}
}

test "a comment ends with its line, even if that ends with a bare carriage return" {
  expect parse("# The resort\rslope Bowl: 0,0 10,0 0,10\r", ground()).slopes.size == 1
}

table LineEnd | text: Str {
  unix        | "\n"
  windows     | "\r\n"
  old_mac     | "\r"
}

test "how the lines end changes neither the places nor the line of a mistake" (ends: [LineEnd; 4]) {
  lines = ["# Slopes", "slope Bowl: 0,0 10,0 0,10", "# Lifts", "lift Chair: 0,0 5,5"]
  text = List.filled_by(4, at => "{lines[at]}{ends[at].text}").join("")
  expect parse(text, ground()) == parse(lines.join("\n"), ground())
  expect refusal("{text}run") == "line 5: expected slope, lift or limit at the start"
}

test "a mistake is refused, with its line" {
  expect refusal("\nrun A: 0,0 1,1") == "line 2: expected slope, lift or limit at the start"
  expect refusal("lift A 0,0 1,1") == "line 1: expected a colon after the name"
  expect refusal("lift : 0,0 1,1") == "line 1: a lift needs a name"
  expect refusal("lift A\u{1b}[2J: 0,0 1,1") == "line 1: the name has a control character"
  expect refusal("lift A: 1,1 1,1") == "line 1: a lift needs at least 2 different points"
  expect refusal("slope A: 0,0 1,1") == "line 1: a slope needs at least 3 different points"
  expect refusal("lift A: 0, 0 1,1") == "line 1: expected a point such as 400,950, but found 0,"
  expect refusal("lift A: 0,0 1,51")
    == "line 1: 1,51 is outside the grid, which runs from -50,-50 to 50,50"
  expect refusal("slope Bowl: 0,0 1,1 1,0\nslope BOWL: 0,0 2,2 2,0")
    == "line 2: there's already a slope named BOWL"
}

const two_lifts = "lift Côte: top: 0,0 5,5\nlift Tow: 0,0 9,9\n"

test "a limit may come before or after its lift, whose name matches in any case" {
  limits = parse("limit TOW:0.1\n{two_lifts}limit  CO\u{302}TE: top : 200", ground()).limits
  expect limits.size == 2 and limits.get(0) == 200 and limits.get(1) == 0.1
  expect parse("{two_lifts}limit Tow: 18.5", ground()).limits.keys() == [1]
}

test "a limit is from 0.1 to 200, with one decimal at most" {
  for tenths in 0..=2001 {
    expect read_limit("{tenths / 10}.{tenths % 10}").map(limit => limit.units)
      == if 1 <= tenths <= 2000 { tenths } else { none }
  }

  for number in [
    "", ".", "0", "201", "-5", "+15", "15.25", "15.50", "1e1", "nan", "15 m/s", "1,5",
  ] {
    expect refusal("{two_lifts}limit Tow: {number}")
      == "line 3: a limit has to be a number from 0.1 to 200, with one decimal at most"
  }

  expect read_limit("9".repeat(40)) is none
}

test "a second limit is refused, and so is one for no lift" {
  expect refusal("limit Tow: 15\n{two_lifts}limit tow: 15")
    == "line 4: there's already a limit for tow"
  expect refusal("slope Bowl: 0,0 1,1 1,0\nlimit Bowl: 15\n{two_lifts}")
    == "line 2: there's no lift named Bowl"
  expect refusal("limit : 15") == "line 1: a limit needs a name"
}

// These are in millimeters, so that the files can be written with no rounding.
type Offset = Int where -10_000_000_000 <= it <= 10_000_000_000
type HalfCell = Int where 50 <= it <= 50_000
type Count = Int where 1 <= it <= 12

test "a point on any edge of any grid is on it, and one that's a millimeter further isn't" (
  west: Offset,
  south: Offset,
  half_cell: HalfCell,
  columns: Count,
  rows: Count,
  is_by_center: Bool,
) {
  (key, shift) = if is_by_center { ("center", Int(half_cell)) } else { ("corner", 0) }
  site = terrain.parse("""
    ncols {columns} nrows {rows} cellsize {2 * half_cell}e-3
    xll{key} {west + shift}e-3 yll{key} {south + shift}e-3
    {"{"5 ".repeat(columns)}\n".repeat(rows)}
    """)

  (east, north) = (west + 2 * half_cell * columns, south + 2 * half_cell * rows)
  corners: List<(Int, Int)> = [(west, south), (east, south), (east, north), (west, north)]
  outline = corners.map(((x, y)) => "{x}e-3,{y}e-3").join(" ")
  parts = footprint.of_slope(parse("slope All: {outline}", site).slopes[0], site)
  expect parts.size == columns * rows
  expect parts.all(part => {
    site.heights.has(part.cell.column, part.cell.row) and part.area == footprint.whole
  })

  beyond: List<(Int, Int)> = [
    (west - 1, south),
    (east, south - 1),
    (east + 1, north),
    (west, north + 1),
  ]
  for (x, y) in beyond {
    expect parse("slope All: {outline} {x}e-3,{y}e-3", site) fails Mistake { line: some(1), .. }
  }
}

table Name | text: Str {
  plain    | "Bowl"
  numbered | "Run 2: upper"
  timed    | "Closed at 10:30"
  listing  | "Gates 1,2: east, west"
  counted  | "Gates: 1, 2 and 3"
  bare     | "Top:"
}

table Gap | text: Str {
  tight   | ""
  space   | " "
  wide    | " \t "
}

table Spelling | text: Str {
  whole        | "10,20"
  negative     | "-10,-.5"
  signed       | "+1.5,+2."
  scientific   | "1e1,2E-1"
}

// The gap goes after the colon.
data Entry { is_lift: Bool, name: Name, gap: Gap, first: Spelling }

fn Entry.line(self, number: Int) -> Text {
  "{if @is_lift { "lift" } else { "slope" }} {number} {@name.text}:{@gap.text}{@first.text} 0,0 5,{number}"
}

// What follows a place: the end of its line, or else some text and no line end.
table Joint | text: Str {
  line_end  | "\n"
  nothing   | ""
  space     | " "
  remark    | " # was "
  colon     | ": "
}

test "every place in a file is read with its own name and points, or else its line is refused" (
  entries: [(Entry, Joint); 3],
) {
  var file = "", alone = Places {}
  for at, (entry, joint) in entries {
    file += entry.line(at) + if at < 2 { joint.text } else { "" }
    one = parse(entry.line(at), ground())
    expect (one.slopes + one.lifts).map(place => place.name) == ["{at} {entry.name.text}"]
    alone = Places { slopes: alone.slopes + one.slopes, lifts: alone.lifts + one.lifts }
  }

  if entries[..2].find_where(((_, joint)) => joint != :line_end) is some(at) {
    expect refusal(file).starts_with("line {at + 1}: ")
  } else {
    expect parse(file, ground()) == alone
  }
}

test "a point after an earlier colon is refused on any kind of line, but not in a comment" {
  for line in [
    "lift A: 0,0 1,1limit A: 15",
    "limit A: 1,5: 15",
    "lift A: 0,0lift B: 0,0 1,1",
    "lift A: top:900,900: 0,0 1,1",
  ] {
    expect refusal(line)
      == "line 1: a line can have only one place, but this has a point before its last colon"
    expect refusal("# {line}") == "accepted"
  }
}

// Returns each list of 3 to 8 of a square's corners that has none twice in a row.
fn square_outlines() -> List<List<Point>> {
  corners: List<Point> =
    [(0.0, 0.0), (20.0, 0.0), (20.0, 20.0), (0.0, 20.0)].map(((x, y)) => Point { x, y })
  var found = List<List<Point>>(), lists: List<List<Point>> = [[corners[0]]]
  for size in 2..=8 {
    lists = lists.flat_map(list => {
      corners.filter(corner => corner != list.last()).map(corner => list + [corner])
    })

    if size >= 3 { found.extend(lists) }
  }

  found
}

fn written(points: [Point]) -> Text { points.map(point => "{point.x},{point.y}").join(" ") }

test "an outline that isn't one list over again keeps its own inside, and a lift all its points" {
  outlines = square_outlines()
  var repeats = Set<Text>()
  for list in outlines + outlines.map(outline => copy outline[..2]) {
    for times in 2..=4 {
      copies = List.filled(times, written(list)).join(" ")
      repeats.extend([copies, "{copies} {written(list[..1])}"])
    }
  }

  for points in outlines {
    read = parse("slope A: {written(points)}\nlift A: {written(points)}", ground())
    as_given = Place { name: "A", points }
    expect read.lifts == [as_given]

    // A line between two points has the same cells, however often it's given.
    if not repeats.has(written(points)) or Set.of(points.map(point => written([point]))).size == 2 {
      expect footprint.of_slope(read.slopes[0], ground()).map(part => (part.cell, part.area.size))
        == footprint.of_slope(as_given, ground()).map(part => (part.cell, part.area.size))
    }
  }
}
