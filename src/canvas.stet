// A map made of characters, with north at the top.
import ./grid { Cell, Grid }

// The most characters across a map, inside its frame.
pub type Width = Int where 10 <= it <= 1000, "has to be from 10 to 1000"

pub type Canvas {
  marks: Grid<Char>,
  is_labeled: Grid<Bool>,
  ground_columns: Size,
  ground_rows: Size,
}

// Returns the size of a map that keeps the ground's shape, and fits in a square of this width. A
// character is about twice as tall as it's wide.
pub fn size_for(columns: Size, rows: Size, width: Width) -> (Size, Size) {
  longest = max(columns, rows)
  ((width * columns).ceil_div(longest), (width * rows).ceil_div(2 * longest))
}

// The marks stand for ground with this many columns and rows of cells.
pub fn Canvas.new(take marks: Grid<Char>, ground_columns: Size, ground_rows: Size) -> Canvas {
  is_labeled = marks.map(_ => false)
  Canvas { marks, is_labeled, ground_columns, ground_rows }
}

// Cuts a grid into `size` patches. If there are more patches than cells, some cells are repeated.
pub fn patches<T: Copy>(cells: Grid<T>, size: (Size, Size)) -> Grid<List<T>> {
  grid.filled_by(size.0, size.1, (x, y) => {
    (west, east) = covered(x, size.0, cells.columns)
    (south, north) = covered(y, size.1, cells.rows)
    var patch = List<T>()
    for row in south..north {
      for column in west..east { patch.push(cells.at(column, row)) }
    }

    patch
  })
}

// Returns the range of cells that one of `parts` equal parts stands for.
fn covered(part: Int, parts: Int, cells: Int) -> (Int, Int) {
  if parts <= cells { return (part * cells / parts, (part + 1) * cells / parts) }
  middle = (2 * part + 1) * cells / (2 * parts)
  (middle, middle + 1)
}

// Returns where a text of this many characters starts, if it's centered on a cell as nearly as the
// frame allows.
fn Canvas.start(self, cell: Cell, size: Size) -> (Int, Int) {
  middle = (2 * cell.column + 1) * @marks.columns / (2 * @ground_columns)
  row = (2 * cell.row + 1) * @marks.rows / (2 * @ground_rows)
  ((middle - size / 2).clamp(0, @marks.columns - size), row)
}

// Draws a character over a cell, unless a label is there.
pub fn Canvas.mark(edit self, cell: Cell, char: Char) {
  (column, row) = @start(cell, 1)
  if not @is_labeled.at(column, row) { @marks.set(column, row, char) }
}

// Returns true if a label at this cell would be whole, and would cover no other.
pub fn Canvas.has_room(self, cell: Cell, text: Str) -> Bool {
  size = text.char_count()
  if size > @marks.columns { return false }
  (start, row) = @start(cell, size)
  for column in start..start + size {
    if @is_labeled.at(column, row) { return false }
  }

  true
}

pub fn Canvas.label(edit self, cell: Cell, text: Str) {
  require @has_room(cell, text)

  (start, row) = @start(cell, text.char_count())
  for at, char in text.char_list() {
    @marks.set(start + at, row, char)
    @is_labeled.set(start + at, row, true)
  }
}

pub fn Canvas.text(self) -> Text { framed(@marks.map(char => "{char}"), 1) }

// Draws a frame around a grid of texts, each of which is `width` characters wide.
pub fn framed(texts: Grid<Text>, width: Int) -> Text {
  rule = "─".repeat(texts.columns * width)
  var out = "┌{rule}┐\n"
  for row in reverse 0..texts.rows {
    out += "│{List.filled_by(texts.columns, column => texts.at(column, row)).join("")}│\n"
  }

  out + "└{rule}┘\n"
}
