import vectors { vec3 }
import ./samples { one_day }

test "the ground is shaded in round bands, under its slopes and lifts" {
  ground = samples.shaped(10, 6, (x, _) => 1000.0 + x)
  named = places.parse("slope A: -50,10 -30,10 -30,30 -50,30\nlift B: -25,-25 45,-25", ground)
  expect heights(ground, named, 10) == """
    Ground, with north at the top
    ┌──────────┐
    │S1·░░▒▒▓▓█│
    │ ··░░▒▒▓▓█│
    │ ·•••L1•••│
    └──────────┘
    [ ] 940+  [·] 960+  [░] 980+  [▒] 1000+  [▓] 1020+  [█] 1040+ m

    """
}

// Returns each key on a map as a reader would take it, with its column and its line from the top.
fn keys_on(map: Str) -> List<(Text, Int, Int)> {
  var keys = List<(Text, Int, Int)>()
  for row, line in map.lines().filter(line => line.starts_with("│")) {
    for column, char in line.char_list()[1..] {
      if char is 'S' | 'L' { keys.push(("", column, row)) }
      if char is 'S' | 'L' | '0'..='9' { keys[keys.size - 1].0.push_char(char) }
    }
  }

  keys
}

test "runs that lie side by side each keep their own key" {
  ground = samples.shaped(24, 6, (_, _) => 0.0)
  runs = List.filled_by(11, at => {
    (west, east) = (20 * at - 110, 20 * at - 90)
    "slope Run {at}: {west},-30 {east},-30 {east},30 {west},30"
  })

  map = heights(ground, places.parse(runs.join("\n"), ground), 24)
  expect keys_on(map).sorted_by(key => key.1).map(key => key.0).join(" ")
    == "S1 S2 S3 S4 S5 S6 S7 S8 S9 S10 S11"
}

type Line = Int where 0 <= it <= 11
type Side = Int where 1 <= it <= 12
type Narrow = Int where 10 <= it <= 40

// A slope over a block of cells, or a lift from one of its corners to the other.
data Block { is_lift: Bool, columns: (Line, Line), rows: (Line, Line) }

// Returns the first of some cells, and the one after the last.
fn spanned(ends: (Line, Line), cells: Int) -> (Int, Int) {
  (min(ends.0 % cells, ends.1 % cells), max(ends.0 % cells, ends.1 % cells) + 1)
}

fn Block.line(self, name: Str, columns: Int, rows: Int) -> Text {
  ((x0, x1), (y0, y1)) = (spanned(@columns, columns), spanned(@rows, rows))
  (west, east) = (10 * x0 - 5 * columns + 1, 10 * x1 - 5 * columns - 1)
  (south, north) = (10 * y0 - 5 * rows + 1, 10 * y1 - 5 * rows - 1)
  if @is_lift { return "lift {name}: {west},{south} {east},{north}" }
  "slope {name}: {west},{south} {east},{south} {east},{north} {west},{north}"
}

test "every key is whole and on its own ground, or else is named below the map" (
  drawn: [Block?; 30],
  columns: Side,
  rows: Side,
  width: Narrow,
) {
  blocks = drawn.filter_map(block => block)
  keys = List.filled_by(blocks.size, at => {
    number = blocks[..at + 1].count(block => block.is_lift == blocks[at].is_lift)
    if blocks[at].is_lift { "L{number}" } else { "S{number}" }
  })

  ground = samples.shaped(columns, rows, (_, _) => 0.0)
  lines = List.filled_by(blocks.size, at => blocks[at].line(keys[at], columns, rows))
  named = places.parse(lines.join("\n"), ground)
  calm = ground.heights.map(_ => one_day(0.0, 0.0))
  (across, down) = canvas.size_for(columns, rows, width)
  for map in [heights(ground, named, width), drifting(calm, ground, named, width, "cm/day")] {
    shown = keys_on(map)
    left_off = (map.cut_text("No room for").1 else "").cut('.').0.replace(",", "")
    expect (shown.map(key => key.0) + left_off.words().map(word => "{word}")).sorted()
      == keys.sorted()
    if keys.size > 0 and across >= 3 { expect shown.size > 0 }

    for (key, column, line) in shown {
      block = blocks[keys.find(key) else panic("it's one of the keys")]
      ((x0, x1), (y0, y1)) = (spanned(block.columns, columns), spanned(block.rows, rows))
      expect column * columns < x1 * across and (column + key.size) * columns > x0 * across
      expect (down - line - 1) * rows < y1 * down and (down - line) * rows > y0 * down
    }
  }
}

test "rounding errors in an even wind don't show" {
  winds = grid.filled_by(10, 2, (column, _) => vec3(8.0 + 1e-9 * F64(column - 5), 0.0, 0.0))
  expect speeds(winds, 10, none).lines()[2..] == ["│          │", "└──────────┘", "[ ] 8+ m/s"]
}

test "every value has a shade" (values: List<i16>, extra: i16) {
  all = (values + [extra]).map(value => F64(value) / 7.0)
  bands = Bands(all)
  for a in all {
    for b in all {
      if a <= b {
        expect (shades.find(bands.shade(a)) else 9) <= (shades.find(bands.shade(b)) else -1)
      }
    }
  }
}

test "an arrow flies with the wind, beside the bearing that it comes from" {
  expect direction([vec3(5.0, 0.0, 0.0)]) == " →270 "
  expect direction([vec3(0.001, -5.0, 0.0)]) == " ↓000 "
  expect direction([vec3(-5.0, 0.0, 0.0), vec3(0.0, 5.0, 0.0)]) == " ↖135 "
  expect direction([vec3(0.0, 0.0, 0.0)]) == " calm "
}

test "drifts are marked by their depth" {
  changes = [-9.0, -5.0, -4.9, -0.5, -0.4, 0.4, 0.5, 4.9, 5.0, 9.0]
  cells = grid.filled_by(10, 1, (column, _) => one_day(9.0, changes[column]))
  expect drifting(cells, samples.shaped(10, 1, (_, _) => 0.0), Places {}, 10, "cm/day").lines()[2]
    == "│==--  ░░██│"
}
