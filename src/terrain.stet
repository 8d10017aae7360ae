// The ground, as it's read from an Esri ASCII grid. All lengths are in meters.
import vectors { Vec2, vec2 }
import ./grid { Grid }
import ./text_file

// No dry land is outside this range, but the usual markers for a gap, such as -999 and 32767, are.
pub type Height = F64 where -500.0 <= it <= 9000.0

// The lower limit catches a grid whose cells are measured in degrees.
pub type CellSize = F64 where 0.1 <= it <= 100_000.0

// Map projections stay well inside this range.
pub type Coordinate = F64 where -1e9 <= it <= 1e9

pub data Point { x: Coordinate, y: Coordinate }

// Each height is at the center of a square cell. `corner` is the grid's southwest corner.
pub data Terrain { corner: Point, cell_size: CellSize, heights: Grid<Height> }

// A height as the file has it. Here and in a GridError, rows and columns are counted from 1, in the
// file's order.
pub data Entry { row: Int, column: Int, word: Text }

pub Entry is Shown {
  fn text(self) -> Text { "row {@row}, column {@column} has {@word}" }
}

pub type GridError =
  | bad_header(Text)
  | missing_height(row: Int, column: Int, word: Text)
  | sheer_step(Entry, Entry)
  | swapped(columns: Int, rows: Int)
  | uneven_row(row: Int, columns: Int, found: Int)
  | wrong_count(columns: Int, rows: Int, found: Int)

pub GridError is Shown {
  fn text(self) -> Text {
    match self {
      :bad_header(problem) => problem
      :missing_height(row, column, word) =>
        "the height in row {row}, column {column} is missing: found {word}"
      :sheer_step(first, second) => "a height seems to be missing: {first}, but {second}"
      :swapped(columns, rows) => "ncols and nrows seem to be swapped: expected {rows.with_noun("row", "rows")} of {columns.with_noun("height", "heights")}, but found {columns} of {rows}"
      :uneven_row(row, columns, found) =>
        "row {row} has {found.with_noun("height", "heights")}, but ncols is {columns}"
      :wrong_count(columns, rows, found) => "expected {rows.with_noun("row", "rows")} of {columns.with_noun("height", "heights")}, but found {found} in all"
    }
  }
}

const header_keys: List<Text> = [
  "ncols", "nrows", "xllcorner", "xllcenter", "yllcorner", "yllcenter", "cellsize", "nodata_value",
]

type Header { values: Map<Text, Text> }

// The header is the first `size` words: a key and then its value, for as long as there are keys.
spec fn is_header(words: [Str], size: Int) -> Bool {
  0 <= size <= words.size
    and size % 2 == 0
    and every at in 0..size {
      if at % 2 == 0 { header_keys.has(words[at].lower_ascii()) }
    }
    and (size + 1 >= words.size or not header_keys.has(words[size].lower_ascii()))
}

spec fn is_key(words: [Str], at: Int, key: Str) -> Bool {
  0 <= at < words.size - 1 and at % 2 == 0 and words[at].lower_ascii() == key
}

// Splits a file's words into the header and the heights.
fn split_header(words: [Str]) -> (Header, Size) {
  claim if succeeds { is_header(words, result.1) }
  claim if succeeds {
    every at in 0..result.1 {
      if at % 2 == 0 {
        result.0.values.get(words[at].lower_ascii()) == words[at + 1]
      }
    }
  }

  claim if succeeds {
    every key, _ in result.0.values {
      any at in 0..result.1 { is_key(words, at, key) }
    }
  }

  var values = Map<Text, Text>(), at = 0
  while at + 1 < words.size and header_keys.has(words[at].lower_ascii()) {
    key = words[at].lower_ascii()
    if values.has(key) { fail GridError.bad_header("the header has {key} twice") }
    values[key] = words[at + 1]
    at += 2
  }

  (Header { values }, at)
}

fn Header.word(self, key: Str) -> Text {
  @values.get(key) else fail GridError.bad_header("the header has no {key}")
}

fn Header.count(self, key: Str) -> Size {
  if @word(key).to_int() is some(count) and count > 0 and Size.of(count) is some(size) {
    return size
  }

  fail GridError.bad_header("{key} has to be a whole number, at least 1")
}

fn Header.number(self, key: Str) -> F64 {
  @word(key).to_float() else fail GridError.bad_header("{key} has to be a number")
}

// A header places the grid by the corner or by the center of its southwest cell.
fn Header.edge(self, axis: Str, cell_size: CellSize) -> Coordinate {
  (corner, center) = ("{axis}llcorner", "{axis}llcenter")
  if @values.has(corner) and @values.has(center) {
    fail GridError.bad_header("the header has both {corner} and {center}")
  }

  edge = if @values.has(center) { @number(center) - cell_size / 2.0 } else { @number(corner) }
  Coordinate.of(edge) else fail GridError.bad_header("{corner} is too far away to be in meters")
}

// Returns none for a marker such as "nan", since no height can be read as that anyway.
fn Header.gap_marker(self) -> F64? { (try @values.get("nodata_value")).to_float() }

fn read_height(word: Str, gap_marker: F64?) -> Height? {
  claim (result is not none)
    == (word.to_float() is some(number) and -500.0 <= number <= 9000.0 and gap_marker != number)

  number = try word.to_float()
  if gap_marker == number { return none }
  Height.of(number)
}

// Returns the heights in the file's order, or fails if even one is missing.
fn read_heights(words: [Str], columns: Size, rows: Size, gap_marker: F64?) -> List<Height> {
  require columns > 0

  claim succeeds
    == (words.size == columns * rows
      and every word in words { read_height(word, gap_marker) is not none })
  claim if succeeds { result.size == words.size }
  claim if succeeds {
    every at, word in words { read_height(word, gap_marker) == result[at] }
  }

  var heights = List<Height>()
  for at, word in words {
    height = read_height(word, gap_marker)
      else fail GridError.missing_height(at / columns + 1, at % columns + 1, word)
    heights.push(height)
  }

  if columns.checked_mul(rows) != words.size {
    fail GridError.wrong_count(columns, rows, words.size)
  }

  heights
}

// Returns the lines that don't begin with a header's key. The format itself is just words, however
// they're wrapped, so `split_header` goes by words. But the two checks below are about where the
// lines end, which words don't show. So they can miss a file whose heights begin on a line of the
// header, or which has a key's value on a line of its own.
fn height_lines(text: Str) -> List<Str> {
  text_file.lines(text)
    .filter(line => line.words().first() is some(word) and not header_keys.has(word.lower_ascii()))
}

// If the lines would be the rows with ncols and nrows swapped, reading them as wrapped rows would
// scramble the ground.
fn check_not_swapped(lines: [Str], columns: Size, rows: Size) {
  if columns != rows and lines.size == columns and lines.all(line => line.words().count() == rows) {
    fail GridError.swapped(columns, rows)
  }
}

// If each row has one line, a short one has lost a height, even when a long one makes up the total.
fn check_row_lengths(lines: [Str], columns: Size, rows: Size) {
  if lines.size != rows { return }
  for at, line in lines {
    found = line.words().count()
    if found != columns { fail GridError.uneven_row(at + 1, columns, found) }
  }
}

// A cell differs from those to its west and north by at most 500 m, or else by at most five cell
// widths. The 1e-11 m is room for rounding, since 512.2 - 12.2 comes to a little more than 500.
spec fn meets_its_neighbors(ground: Terrain, column: Int, row: Int) -> Bool {
  heights = ground.heights
  limit = max(500.0, 5.0 * ground.cell_size) + 1e-11
  heights.has(column, row)
    and (column == 0 or (heights.at(column - 1, row) - heights.at(column, row)).abs() <= limit)
    and (row == heights.rows - 1
      or (heights.at(column, row + 1) - heights.at(column, row)).abs() <= limit)
}

pub spec fn has_no_sheer_step(ground: Terrain) -> Bool {
  every row in 0..ground.heights.rows {
    every column in 0..ground.heights.columns { meets_its_neighbors(ground, column, row) }
  }
}

// Returns the entry of a cell. `words` has the heights in the file's order.
fn Terrain.entry(self, words: [Str], column: Int, row: Int) -> Entry {
  from_north = @heights.rows - 1 - row
  Entry {
    row: from_north + 1,
    column: column + 1,
    word: words[from_north * @heights.columns + column],
  }
}

// A gap that's filled with a likely height, such as 0, only shows by the step beside it.
fn Terrain.check_steps(self, words: [Str]) {
  claim succeeds == has_no_sheer_step(self)

  limit = max(500.0, 5.0 * @cell_size) + 1e-11
  for row in reverse 0..@heights.rows {
    invariant every y in row..@heights.rows {
      every x in 0..@heights.columns { meets_its_neighbors(self, x, y) }
    }

    for column in 0..@heights.columns {
      invariant every x in 0..column { meets_its_neighbors(self, x, row) }

      here = @heights.at(column, row)
      if column > 0 and (@heights.at(column - 1, row) - here).abs() > limit {
        prove not meets_its_neighbors(self, column, row)
        fail GridError.sheer_step(@entry(words, column - 1, row), @entry(words, column, row))
      }

      if row < @heights.rows - 1 and (@heights.at(column, row + 1) - here).abs() > limit {
        prove not meets_its_neighbors(self, column, row)
        fail GridError.sheer_step(@entry(words, column, row + 1), @entry(words, column, row))
      }
    }
  }
}

pub fn parse(file: Str) -> Terrain {
  spec all = file.trim_prefix("\u{feff}").words().list()

  // A file that's accepted is a header, and then just as many heights as that says.
  claim if succeeds {
    size = all.size - result.heights.cells.size
    is_header(all, size)
      and any at in 0..size {
        is_key(all, at, "ncols") and all[at + 1].to_int() == result.heights.columns
      }
      and any at in 0..size {
        is_key(all, at, "nrows") and all[at + 1].to_int() == result.heights.rows
      }
  }

  // Each cell's height is the number that the file has in its place, so none is made up.
  claim if succeeds {
    Grid { columns, rows, .. } = result.heights
    every row in 0..rows {
      every column in 0..columns {
        all[all.size - (row + 1) * columns + column].to_float() == result.heights.at(column, row)
      }
    }
  }

  // No height is the header's gap marker, wherever the header has that, and in whatever case.
  claim if succeeds {
    every at in 0..all.size - result.heights.cells.size {
      if is_key(all, at, "nodata_value") {
        every height in result.heights.cells { all[at + 1].to_float() != height }
      }
    }
  }

  claim if succeeds { has_no_sheer_step(result) }

  text = text_file.without_byte_order_mark(file)
  words = text.words().list()
  (header, header_size) = split_header(words)
  columns = header.count("ncols")
  rows = header.count("nrows")
  cell_size = CellSize.of(header.number("cellsize"))
    else fail GridError.bad_header("cellsize has to be in meters, from 0.1 to 100000")
  corner = Point { x: header.edge("x", cell_size), y: header.edge("y", cell_size) }
  lines = height_lines(text)
  check_not_swapped(lines, columns, rows)
  check_row_lengths(lines, columns, rows)

  // The file begins with the northernmost row.
  listed = read_heights(words[header_size..], columns, rows, header.gap_marker())
  heights =
    grid.filled_by(columns, rows, (column, row) => listed[(rows - 1 - row) * columns + column])
  ground = Terrain { corner, cell_size, heights }
  ground.check_steps(words[header_size..])
  ground
}

pub fn Terrain.lowest(self) -> F64 { @heights.cells.min() else panic("a grid has a cell") }
pub fn Terrain.highest(self) -> F64 { @heights.cells.max() else panic("a grid has a cell") }

pub fn Terrain.far_corner(self) -> Vec2<F64> {
  size = vec2(F64(@heights.columns), F64(@heights.rows)).scale(@cell_size)
  vec2(@corner.x + size.x, @corner.y + size.y)
}

// Returns how far rounding can move a point on this grid, in cells. It grows with the coordinates.
pub fn Terrain.blur(self) -> F64 {
  reach = max(@corner.x.abs(), @corner.y.abs()) / @cell_size
  8.0 * F64.epsilon() * (reach + F64(max(@heights.columns, @heights.rows)))
}

// Returns none if a point is outside the grid. One on the edge counts, and if rounding has carried
// it past the edge, it's moved back.
pub fn Terrain.on_grid(self, point: Point) -> Point? {
  far = @far_corner()
  (x, y) = (point.x.clamp(@corner.x, far.x), point.y.clamp(@corner.y, far.y))
  if max((x - point.x).abs(), (y - point.y).abs()) > @blur() * @cell_size { return none }
  Point { x, y }
}

// Returns a point's place in cells, with the cells' centers at whole numbers. That suits a blend or
// a sample of the values at those centers.
pub fn Terrain.from_first_center(self, point: Point) -> Vec2<F64> {
  vec2((point.x - @corner.x) / @cell_size - 0.5, (point.y - @corner.y) / @cell_size - 0.5)
}

// Returns a point's place in cells, with the cells' edges at whole numbers. That suits the tracing
// of a line or an area. It's worked out from the other, so that the two round alike.
pub fn Terrain.from_corner(self, point: Point) -> Vec2<F64> {
  @from_first_center(point) + vec2(0.5, 0.5)
}
