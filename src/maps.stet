// The report's maps, each with its title and key. A character shows the mean of the cells under it.
import math
import vectors { Vec3 }
import ./canvas { Canvas, Width }
import ./grid { Cell, Grid }
import ./map_cells
import ./places { Places }
import ./storm
import ./terrain { Terrain }
import ./totals { Total, noticeable }
import ./wind { Winds }

// What the maps and the tables call the slope or the lift at this position in its list.
pub fn slope_key(at: Int) -> Text { "S{at + 1}" }
pub fn lift_key(at: Int) -> Text { "L{at + 1}" }

fn mean(values: [F64]) -> F64 { math.sum(values) / F64(values.size) }

const shades = [' ', '·', '░', '▒', '▓', '█']

// A round range of values for each shade, from `first × step` up to the one that holds
// `last × step`.
data Bands { step: F64, first: F64, last: F64 }

fn Bands.new(values: [F64]) -> Bands {
  low = values.min() else panic("a grid has a cell")
  high = values.max() else panic("a grid has a cell")
  var scale = 1.0
  loop {
    for multiple in [1.0, 2.0, 3.0, 5.0] {
      step = multiple * scale
      bands = Bands { step, first: (low / step).floor(), last: (high / step).floor() }
      if bands.last - bands.first < F64(shades.size) { return bands }
    }

    scale *= 10.0
  }
}

fn Bands.shade(self, value: F64) -> Char {
  shades[
    ((value / @step).floor() - @first).to_int(0, shades.size - 1)
      else panic("the bands hold every value")
  ]
}

fn Bands.key(self, unit: Str) -> Text {
  var entries = List<Text>(), band = @first
  while band <= @last {
    entries.push("[{@shade(band * @step)}] {(band * @step).to_fixed(0)}+")
    band += 1.0
  }

  "{entries.join("  ")} {unit}\n"
}

// Returns a map that's shaded by value, and its key.
fn shaded(values: Grid<F64>, width: Width, unit: Str) -> (Canvas, Text) {
  // Rounding keeps the last digits of an even field from showing up as a pattern.
  means = canvas.patches(values, canvas.size_for(values.columns, values.rows, width))
    .map(patch => mean(patch).round_to(3))
  bands = Bands(means.cells)
  (Canvas(means.map(value => bands.shade(value)), values.columns, values.rows), bands.key(unit))
}

// A slope's or a lift's key, and the cells where it may go, from the best to the worst.
data Tag { key: Text, spots: List<Cell> }

// Draws the lifts and the keys. Returns a line that names any key for which there's no room.
fn mark_places(edit map: Canvas, places: Places, ground: Terrain) -> Text {
  var tags = List<Tag>()
  for at, slope in places.slopes {
    tags.push(Tag { key: slope_key(at), spots: from_center(map_cells.of_slope(slope, ground)) })
  }

  for at, lift in places.lifts {
    route = map_cells.of_lift(lift, ground)
    for cell in route { map.mark(cell, '•') }

    // Lifts often share a station, so their keys go halfway along.
    tags.push(Tag { key: lift_key(at), spots: from_halfway(route) })
  }

  // Small places have the least choice, so they choose first.
  tags.sort_by(tag => tag.spots.size)
  var left_off = List<Text>()
  for tag in tags {
    if tag.spots.first_where(cell => map.has_room(cell, tag.key)) is some(cell) {
      map.label(cell, tag.key)
    } else {
      left_off.push(tag.key)
    }
  }

  if left_off.is_empty() { return "" }
  left_off.sort_by(key => (key[0], key.size, key[..]))
  "No room for {left_off.join(", ")}.\n"
}

// Sorts cells by how far they are from the middle of them all.
fn from_center(cells: [Cell]) -> List<Cell> {
  (x, y) = (mean(cells.map(cell => F64(cell.column))), mean(cells.map(cell => F64(cell.row))))
  cells.sorted_by(cell => (F64(cell.column) - x).hypot(F64(cell.row) - y))
}

fn from_halfway(route: [Cell]) -> List<Cell> {
  steps = List.filled_by(route.size, at => at).sorted_by(at => (at - route.size / 2).abs())
  steps.map(at => route[at])
}

pub fn heights(ground: Terrain, places: Places, width: Width) -> Text {
  var (map, key) = shaded(ground.heights.map<F64>(height => height), width, "m")
  left_off = mark_places(edit map, places, ground)
  "Ground, with north at the top\n{map.text()}{key}{left_off}"
}

// A storm's wind maps say which period they show.
fn title(subject: Str, start: Moment?) -> Text {
  if start is some(moment) { "{subject} at {storm.time_text(moment)}" } else { subject }
}

pub fn speeds(winds: Winds, width: Width, start: Moment?) -> Text {
  (map, key) = shaded(winds.map(each => each.length()), width, "m/s")
  "{title("Wind speed", start)}\n{map.text()}{key}"
}

// Each entry of the direction map is this many characters wide.
const entry_width = 6

pub fn directions(winds: Winds, width: Width, start: Moment?) -> Text {
  (columns, rows) = canvas.size_for(winds.columns, winds.rows, width)
  size = (max(columns / entry_width, 1), rows)
  entries = canvas.patches(winds, size).map(patch => direction(patch))
  "{title("Wind direction", start)}\n{canvas.framed(entries, entry_width)}Arrows fly with the wind. Numbers are the bearing that it comes from.\n"
}

// For winds from the north, the northeast and so on.
const arrows = ['↓', '↙', '←', '↖', '↑', '↗', '→', '↘']

fn direction(patch: [Vec3<F64>]) -> Text {
  (east, north) = (mean(patch.map(each => each.x)), mean(patch.map(each => each.y)))
  if east.hypot(north) < 0.05 { return " calm " }
  angle = (-east).atan2(-north).to_degrees().round().to_int() else panic("the wind is finite")
  bearing = angle.floor_mod(360)
  " {arrows[(bearing + 22) / 45 % 8]}{bearing.zero_pad(3)} "
}

// A change of this many centimeters gets a heavier mark.
const heavy = 5.0

pub fn drifting(
  totals: Grid<Total>,
  ground: Terrain,
  places: Places,
  width: Width,
  unit: Str,
) -> Text {
  patches = canvas.patches(
    totals.map(cell => cell.change),
    canvas.size_for(totals.columns, totals.rows, width),
  )
  var map = Canvas(patches.map(patch => drift_mark(mean(patch))), totals.columns, totals.rows)
  left_off = mark_places(edit map, places, ground)
  key = "Scoured [=] {heavy}+  [-] {noticeable}+   Loading [░] {noticeable}+  [█] {heavy}+ {unit}\n"
  "Drifting snow\n{map.text()}{key}{left_off}"
}

fn drift_mark(change: F64) -> Char {
  if change.abs() < noticeable { return ' ' }
  if change > 0.0 {
    return if change >= heavy { '█' } else { '░' }
  }

  if change <= -heavy { '=' } else { '-' }
}
