// The named slopes and lifts. Each has a line of its own, with points in the grid's coordinates:
//
//     slope North Bowl: 400,900 700,950 650,1300
//     lift Summit Express: 200,100 600,1200
//     limit Summit Express: 15
import unicode
import ./terrain { Coordinate, Point, Terrain }
import ./text_file { Mistake }

// A slope's points are the corners of its outline. A lift's run from its start to its end.
pub data Place { name: Text, points: List<Point> } where points.size >= 2

// A speed in m/s, to the one decimal that's printed.
pub type Tenths = Decimal(1)

// The crosswind at which a lift has to stop.
pub type Limit = Tenths where 0.1 <= it <= 200

pub data Places {
  slopes: List<Place> = [],
  lifts: List<Place> = [],
  limits: Map<Int, Limit> = Map(),  // by the lift's position in its list
}

type Kind = slope | lift | limit

// A limit may come before its lift, so it waits here until the whole file has been read.
data LimitLine { line: Int, name: Text, limit: Limit }

pub fn parse(text: Str, ground: Terrain) -> Places {
  var places = Places {}, seen = Set<(Kind, Text)>(), limits = List<LimitLine>()
  text_file.each_entry(text, (number, line) => {
    (kind, name, rest) = split_line(line)
    check_name(kind, name)
    match kind {
      :slope => places.slopes.push(parse_place(kind, name, rest, 3, ground))
      :lift => places.lifts.push(parse_place(kind, name, rest, 2, ground))
      :limit => limits.push(LimitLine { line: number, name, limit: parse_limit(rest.trim()) })
    }

    // Two slopes of one name would look like one slope with two labels.
    if not seen.add((kind, unicode.name_key(name))) {
      link = if kind == :limit { "for" } else { "named" }
      fail Mistake { problem: "there's already a {kind.name} {link} {name}" }
    }
  })

  places.limits = by_lift(limits, places.lifts)
  places
}

// Returns a line's kind, its name, and what follows the colon.
fn split_line(line: Str) -> (Kind, Str, Str) {
  (title, listed) = line.cut_last(':')
  word = title.words().first() else ""
  kind = Kind.from_name(word)
    else fail Mistake { problem: "expected slope, lift or limit at the start" }
  rest = listed else fail Mistake { problem: "expected a colon after the name" }
  (kind, unicode.trim(title.trim_prefix(word)), rest)
}

fn check_name(kind: Kind, name: Str) {
  if name.is_empty() { fail Mistake { problem: "a {kind.name} needs a name" } }
  if name.chars.any(each => each.is_unsafe_to_print()) {
    fail Mistake { problem: "the name has a control character" }
  }

  // Otherwise the first of two places would become part of a name, with the second's points.
  if name.split(':').list()[1..].any(after => starts_with_point(unicode.trim(after))) {
    fail Mistake {
      problem: "a line can have only one place, but this has a point before its last colon",
    }
  }
}

// Other text may run on from the point, so only the start of its Y is read: at most a sign, a
// decimal point and a digit.
fn starts_with_point(text: Str) -> Bool {
  (x, some(rest)) = text.cut(',') else return false
  [1, 2, 3].any(size => read_point("{x},{rest.first_bytes(size)}") is not none)
}

fn parse_place(kind: Kind, name: Str, words: Str, min_points: Int, ground: Terrain) -> Place {
  // A point that's given twice in a row adds nothing, and would leave a lift with no direction.
  var points = words.words().map(each => parse_point(each, ground))
  points.dedup()
  if points.size < min_points {
    fail Mistake { problem: "a {kind.name} needs at least {min_points} different points" }
  }

  Place { name, points: if kind == :slope { once_around(points) } else { points } }
}

// An outline that's one list of points over and over is that list once. Any copy may end with its
// first point. But `points` has none twice in a row, so that only shows at the very end.
fn once_around(points: [Point]) -> List<Point> {
  ring = if points[0] == points[points.size - 1] { points[..points.size - 1] } else { points }
  for size in 2..=ring.size / 2 {
    if ring.size % size == 0 and ring[size..] == ring[..ring.size - size] {
      return copy ring[..size]
    }
  }

  copy ring
}

fn parse_point(word: Str, ground: Terrain) -> Point {
  point = read_point(word)
    else fail Mistake { problem: "expected a point such as 400,950, but found {word}" }
  if ground.on_grid(point) is some(placed) { return placed }

  (near, far) = (ground.corner, ground.far_corner())
  fail Mistake {
    problem: "{word} is outside the grid, which runs from {near.x},{near.y} to {far.x},{far.y}",
  }
}

fn read_point(word: Str) -> Point? {
  (x, y) = word.cut(',')
  Point { x: try Coordinate.of(try x.to_float()), y: try Coordinate.of(try (try y).to_float()) }
}

fn parse_limit(number: Str) -> Limit {
  read_limit(number) else fail Mistake {
    problem: "a limit has to be a number from 0.1 to 200, with one decimal at most",
  }
}

fn read_limit(number: Str) -> Limit? {
  if not number.bytes.all(byte => byte is '0'..='9' | '.') { return none }
  if number.cut('.').1 is some(decimals) and decimals.size > 1 { return none }
  Limit.of(try Tenths.read(number))
}

fn by_lift(limits: [LimitLine], lifts: [Place]) -> Map<Int, Limit> {
  var positions = Map<Text, Int>(), found = Map<Int, Limit>()
  for at, lift in lifts { positions[unicode.name_key(lift.name)] = at }
  for each in limits {
    at = positions.get(unicode.name_key(each.name))
      else fail Mistake { line: each.line, problem: "there's no lift named {each.name}" }
    found[at] = each.limit
  }

  found
}
