const header = "ncols 3\nnrows 2\nxllcorner 100\nyllcorner 200\ncellsize 10\n"

// These cells are so wide that no step between two heights is too great.
const wide_header = header.replace("cellsize 10", "cellsize 2000")

fn refusal(text: Str) -> Text {
  _ = parse(text) catch e { return e.text() }
  "accepted"
}

test "the first row of the file is the northernmost" {
  terrain = parse("{header}1 2 3\n4 5.5 -6\n")
  expect terrain.heights.cells == [4.0, 5.5, -6.0, 1.0, 2.0, 3.0]
  expect terrain.corner == Point { x: 100.0, y: 200.0 } and terrain.cell_size == 10.0
  expect terrain.lowest() == -6.0 and terrain.highest() == 5.5
}

test "a header may use capitals, any order, cell centers and Windows line ends" {
  text = "\u{feff}NROWS 2\r\nNCOLS 3\r\nCELLSIZE 10\r\nXLLCENTER 105\r\nYLLCENTER 205\r\n"
  expect parse("{text}NODATA_value nan\r\n1 2 3\r\n4 5 6") == parse("{header}1 2 3 4 5 6")
}

test "a gap is refused wherever it is, and however it's marked" {
  var words: List<Text> = ["1", "2", "3", "4", "5", "6"]
  at = each(0..6)
  words[at] = each(
    "0",
    "-0.0",
    "-500.1",
    "-1000.1",
    "9000.1",
    "-9999",
    "32767",
    "-3.4e38",
    "1e999",
    "nan",
    "inf",
    "NA",
    "*",
  )
  expect refusal("{header}NODATA_value 0\n{words.join(" ")}")
    == "the height in row {at / 3 + 1}, column {at % 3 + 1} is missing: found {words[at]}"
}

// A marker is a run of nines, or the end of a number type's range. Saving it in single precision
// can change its digits, and the header may leave it out, name another or be unreadable.
test "every usual gap marker is refused, whatever the header says, and all dry land is accepted" {
  declared = each("", "NODATA_value -9999", "NODATA_value -999.9", "NODATA_value -999,0")
  var markers: List<Text> = [
    "-32768", "32767", "65535", "-2147483648", "-3.4028235e38", "1.70141e38",
  ]
  for nines in 3..=6 {
    for decimals in ["", ".0", ".9", ".99", ".900024"] {
      markers.push("-{"9".repeat(nines)}{decimals}")
      if nines > 3 { markers.push("{"9".repeat(nines)}{decimals}") }
    }
  }

  for marker in markers {
    expect parse("{header}{declared}\n1 2 3 4 {marker} 6") fails :missing_height(2, 2, _)
  }

  // These run from the shore of the Dead Sea to the top of Everest.
  expect parse("{wide_header}{declared}\n-440 -99 0 999 999.9 8849").heights.cells
    == [999.0, 999.9, 8849.0, -440.0, -99.0, 0.0]
}

test "the gap marker may be anywhere in the header, and only its own number is a gap" {
  var lines = wide_header.lines().map(line => "{line}")
  lines.insert(each(0..=5), each("NODATA_value -99", "nodata_VALUE -9.9e1"))
  marked = lines.join("\n")
  expect refusal("{marked}\n1 2 3\n4 -99.00 6")
    == "the height in row 2, column 2 is missing: found -99.00"
  expect parse("{marked}\n0 99 -98.9\n-100 -500 9000").heights.cells
    == [-100.0, -500.0, 9000.0, 0.0, 99.0, -98.9]
}

// These are in millimeters, so that the files can be written with no rounding.
type Base = Int where -499_000 <= it <= 999_000
type Width = Int where 100 <= it <= 800_000
type Nudge = Int where -1 <= it <= 1
type Rung = Int where 0 <= it <= 2
type Few = Int where 1 <= it <= 3

// Each height is within a millimeter of a ladder, whose rungs are the greatest step apart.
test "a grid is refused just if it has too great a step, and the message names one" (
  base: Base,
  width: Width,
  columns: Few,
  rows: Few,
  ladder: [(Rung, Nudge?); 9],
) {
  cell_size = each(width, width / 8 + 100)
  heights = ladder[..columns * rows].map(
    ((rung, nudge)) => base + rung * max(500_000, 5 * cell_size) + (nudge else 0)
  )
  words = heights.map(height => "{height}e-3")
  entries = List.filled_by(words.size, at => {
    "row {at / columns + 1}, column {at % columns + 1} has {words[at]}"
  })

  var messages = List<Text>()
  for a in 0..heights.size {
    for b in a..heights.size {
      apart = (a / columns - b / columns).abs() + (a % columns - b % columns).abs()
      step = (heights[a] - heights[b]).abs()
      if apart == 1 and step > 500_000 and step > 5 * cell_size {
        messages.push("a height seems to be missing: {entries[a]}, but {entries[b]}")
      }
    }
  }

  size = "ncols {columns} nrows {rows} cellsize {cell_size}e-3"
  lines = words.chunks(columns).map(row => row.join(" "))
  outcome = refusal("{size} xllcorner 0 yllcorner 0\n{lines.join("\n")}")
  if messages.is_empty() { expect outcome == "accepted" } else { expect messages.has(outcome) }
}

test "a step of exactly the limit is ground, though rounding makes it a little more" {
  for (cell_size, low, high) in [("10", "12.2", "512.2"), ("100.1", "1547.8", "2048.3")] {
    start = "ncols 2 nrows 1 xllcorner 0 yllcorner 0 cellsize {cell_size}\n{low}"
    expect refusal("{start} {high}") == "accepted"
    expect parse("{start} {high}000000001") fails :sheer_step(_, _)
  }
}

test "any other fault in a grid is reported before a step" {
  expect refusal("{header}2000 0 2000\n2000 2000 -9999")
    == "the height in row 2, column 3 is missing: found -9999"
  expect refusal("{header}2000 0 2000\n2000 2000") == "row 2 has 2 heights, but ncols is 3"
  expect refusal("{header}2000 0 2000 2000") == "expected 2 rows of 3 heights, but found 4 in all"
}

test "too few or too many heights are refused" {
  expect refusal(header) == "expected 2 rows of 3 heights, but found 0 in all"
  expect refusal("{header}1 2 3 4 5") == "expected 2 rows of 3 heights, but found 5 in all"
  expect refusal("{header}1 2 3 4 5 6 7") == "expected 2 rows of 3 heights, but found 7 in all"
  expect refusal("{header}1 2 3\n4 5") == "row 2 has 2 heights, but ncols is 3"
  expect refusal("{header}1 2 3\n4 5 6 7") == "row 2 has 4 heights, but ncols is 3"
  expect refusal("{header}1 2\n3 4 5 6") == "row 1 has 2 heights, but ncols is 3"
  huge = header.replace("ncols 3\nnrows 2", "ncols 4294967296\nnrows 4294967296")
  expect parse(huge) fails :wrong_count(_, _, 0)
}

test "how the lines end changes neither the heights nor a refusal" {
  end = each("\r\n", "\r")
  for rows in ["1 2 3\n4 5 6\n", "1 2\n3\n4 5 6\n"] {
    expect parse("{header}{rows}".replace("\n", end)) == parse("{header}{rows}")
  }

  expect refusal("{header}1 2\n3 4 5 6\n".replace("\n", end))
    == "row 1 has 2 heights, but ncols is 3"
  expect parse("{header}1 2\n3 4\n5 6\n".replace("\n", end)) fails :swapped(3, 2)
}

test "a bad header is refused" {
  expect refusal("") == "the header has no ncols"
  expect refusal("{header}nrows 2") == "the header has nrows twice"
  expect refusal("{header}xllcenter 2") == "the header has both xllcorner and xllcenter"
  expect refusal(header.replace("3", "0")) == "ncols has to be a whole number, at least 1"
  expect refusal(header.replace("200", "north")) == "yllcorner has to be a number"
  expect refusal(header.replace("200", "1e20")) == "yllcorner is too far away to be in meters"
  for size in ["0.00027", "0.099", "100001"] {
    expect refusal(header.replace("size 10", "size {size}"))
      == "cellsize has to be in meters, from 0.1 to 100000"
  }
}

test "points are placed on the grid" {
  terrain = parse("{header}1 2 3 4 5 6")
  expect terrain.from_first_center(Point { x: 125.0, y: 200.0 }) == vec2(2.0, -0.5)
  expect terrain.from_corner(Point { x: 125.0, y: 200.0 }) == vec2(2.5, 0.0)
  for (x, y) in [(130.0, 200.0), (100.0, 220.0)] {
    expect terrain.on_grid(Point { x, y }) == Point { x, y }
  }

  for (x, y) in [(130.1, 200.0), (99.9, 200.0), (100.0, 199.9), (100.0, 220.1)] {
    expect terrain.on_grid(Point { x, y }) is none
  }
}

// Each line has `per_line` heights, but the last may have fewer.
fn wrapped(columns: Int, rows: Int, per_line: Int, line_end: Str) -> Text {
  lines = List.filled_by(columns * rows, at => "{at}").chunks(per_line).map(line => line.join(" "))
  "ncols {columns}\nnrows {rows}\nxllcorner 0\nyllcorner 0\ncellsize 10\n{lines.join(line_end)}\n"
}

test "however a small grid is wrapped, it's read as it is, or refused if its lines mislead" {
  line_end = each("\n", "\r", " \r\n\r\n")
  for columns in 1..=6 {
    for rows in 1..=6 {
      for per_line in 1..=columns * rows {
        file = wrapped(columns, rows, per_line, line_end)
        if per_line == rows and rows != columns {
          expect refusal(file).contains("swapped")
        } else if per_line != columns and (columns * rows).ceil_div(per_line) == rows {
          expect parse(file) fails :uneven_row(_, _, _)
        } else {
          expect parse(file) == parse(wrapped(columns, rows, columns, "\n"))
        }
      }
    }
  }
}
