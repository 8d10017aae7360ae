// The named slopes and lifts. Each has a line of its own, with points in the grid's coordinates:
//
//     slope North Bowl: 400,900 700,950 650,1300
//     lift Summit Express: 200,100 600,1200
import unicode
import ./line_ends
import ./terrain { Coordinate, Point, Terrain }

// A slope's points are the corners of its outline. A lift's run from its start to its end.
pub data Place { name: Text, points: List<Point> } where points.size >= 2

pub data Places { slopes: List<Place> = [], lifts: List<Place> = [] }

table Kind | min_points: Int {
  slope    | 3
  lift     | 2
}

pub data PlaceError { line: Int, problem: Text }

pub PlaceError is Shown {
  fn text(self) -> Text { "line {@line}: {@problem}" }
}

type Mistake { problem: Text }

pub fn parse(text: Str, ground: Terrain) -> Places {
  var places = Places {}, seen = Set<(Kind, Text)>()
  for index, raw_line in line_ends.split(text.trim_prefix("\u{feff}")) {
    line = raw_line.trim()
    if line.is_empty() or line.starts_with("#") { continue }
    (kind, place) = parse_line(line, ground) catch e {
      fail PlaceError { line: index + 1, problem: e.problem }
    }

    // Two slopes of one name would look like one slope with two labels.
    if not seen.add((kind, unicode.name_key(place.name))) {
      fail PlaceError {
        line: index + 1,
        problem: "there's already a {kind.name} named {place.name}",
      }
    }

    match kind {
      :slope => places.slopes.push(place)
      :lift => places.lifts.push(place)
    }
  }

  places
}

fn parse_line(line: Str, ground: Terrain) -> (Kind, Place) {
  (title, listed) = line.cut_last(':')
  word = title.words().first() else ""
  kind = Kind.from_name(word) else fail Mistake { problem: "expected slope or lift at the start" }
  name = unicode.trim(title.trim_prefix(word))
  words = listed else fail Mistake { problem: "expected a colon after the name" }
  if name.is_empty() { fail Mistake { problem: "a {kind.name} needs a name" } }
  if name.chars.any(each => each.is_unsafe_to_print()) {
    fail Mistake { problem: "the name has a control character" }
  }

  // A point that's given twice in a row adds nothing, and would leave a lift with no direction.
  var points = words.words().map(each => parse_point(each, ground))
  points.dedup()
  if points.size < kind.min_points {
    fail Mistake { problem: "a {kind.name} needs at least {kind.min_points} different points" }
  }

  (kind, Place { name, points })
}

fn parse_point(word: Str, ground: Terrain) -> Point {
  point = read_point(word)
    else fail Mistake { problem: "expected a point such as 400,950, but found {word}" }
  if ground.on_grid(point) is some(placed) { return placed }

  (near, far) = (ground.corner, ground.far_corner())
  fail Mistake {
    problem: "{word} is outside the grid, which runs from {near.x},{near.y} to {far.x},{far.y}",
  }
}

fn read_point(word: Str) -> Point? {
  (x, y) = word.cut(',')
  Point { x: try Coordinate.of(try x.to_float()), y: try Coordinate.of(try (try y).to_float()) }
}
