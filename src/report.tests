// Checks the tables, and that of the slopes against a slow model of the ground inside an outline.
import vectors { Vec2, vec2 }
import ./forecast { Stability }
import ./samples { one_day }
import ./terrain { Point }

// Outlines are drawn on 4 by 4 cells, in thirds of a cell, so they often touch edges and corners,
// run back over themselves, and give shares that tie.
type Third = Int where 0 <= it <= 12
type Corner = (Third, Third)

// The grid's place on the map, and a third of its cell, in meters.
table Site | west: F64 | south: F64 | third: F64 {
  origin   | 0.0       | 0.0        | 10.0
  utm      | 431000.37 | 4493000.11 | 10.0
  fine     | -7.7      | 0.3        | 0.1
  uneven   | -2600.4   | 1200.9     | 10.307360258
}

fn on_map(corner: Vec2<F64>, site: Site) -> Point {
  Point { x: site.west + site.third * corner.x, y: site.south + site.third * corner.y }
}

fn drawn(corners: [Corner]) -> List<Vec2<F64>> { corners.map(((x, y)) => vec2(F64(x), F64(y))) }

// Returns the words after the slope's name, and on the line of any warning. With a deep slab, the
// table is a storm's.
fn printed(
  corners: [Vec2<F64>],
  site: Site,
  snow: [Total],
  deep_slab: DeepSlab? = none,
) -> List<Text> {
  ground = Terrain {
    ..samples.shaped(4, 4, (_, _) => 0.0),
    corner: on_map(vec2(0.0, 0.0), site),
    cell_size: 3.0 * site.third,
  }

  slope = places.Place { name: "Bowl", points: corners.map(corner => on_map(corner, site)) }
  cells = grid.filled_by(4, 4, (column, row) => snow[4 * row + column])
  outlooks = slopes.assess([slope], ground, cells, 5.0, deep_slab)
  row = if deep_slab is none {
    slope_row(0, outlooks[0], "cm/day")
  } else {
    storm_slope_row(0, outlooks[0], deep_slab)
  }

  lines = table_of([row]) + shelter_warnings(outlooks).join("")
  words = lines.cut_text("S1 Bowl").1 else panic("the slope has a row")
  words.words().map(word => "{word}")
}

// The model's noise is far below this, and any real area or difference is far above it.
const noise = 1e-10

fn signed_area(shape: [Vec2<F64>]) -> F64 {
  List.filled_by(shape.size, at => shape[at].cross(shape[(at + 1) % shape.size])).sum() / 2.0
}

// Returns the part of a convex shape that's in a triangle.
fn overlap(shape: [Vec2<F64>], triangle: [Vec2<F64>]) -> List<Vec2<F64>> {
  turn = signed_area(triangle).sign()
  if signed_area(triangle) == 0.0 { return [] }
  var kept = copy shape
  for side, from in triangle {
    along = (triangle[(side + 1) % 3] - from).scale(turn)
    before = replace(edit kept, [])
    for at, a in before {
      b = before[(at + 1) % before.size]
      (depth_a, depth_b) = (along.cross(a - from), along.cross(b - from))
      if depth_a >= 0.0 { kept.push(a) }
      if depth_a * depth_b < 0.0 { kept.push(a.mix(b, depth_a / (depth_a - depth_b))) }
    }
  }

  kept
}

// A point is inside an outline if it's in an odd number of the triangles that fan out from the
// first corner. So the last triangle adds its own area, less twice what it shares with the rest.
fn area_inside(shape: [Vec2<F64>], corners: [Vec2<F64>]) -> F64 {
  if corners.size < 3 or shape.is_empty() { return 0.0 }
  rest = corners[..corners.size - 1]
  last = overlap(shape, [corners[0], corners[corners.size - 2], corners[corners.size - 1]])
  area_inside(shape, rest) + signed_area(last) - 2.0 * area_inside(last, rest)
}

// Returns the outline's area in each of the 16 cells.
fn areas(corners: [Vec2<F64>]) -> List<F64> {
  List.filled_by(16, at => {
    (x, y) = (F64(3 * (at % 4)), F64(3 * (at / 4)))
    area_inside([vec2(x, y), vec2(x + 3.0, y), vec2(x + 3.0, y + 3.0), vec2(x, y + 3.0)], corners)
  })
}

fn modeled_share(part: F64, whole: F64) -> Text {
  if part < noise { return "0%" }
  if whole - part < noise { return "100%" }
  match (100.0 * part / whole + noise).round().to_fixed(0)[..] {
    "0" => "<1%"
    "100" => ">99%"
    percent => "{percent}%"
  }
}

fn modeled(cell_areas: [F64], snow: [Total]) -> List<Text> {
  var top = 0.0, deepest = 0.0, lost = 0.0, gained = 0.0
  for at, area in cell_areas {
    if area < noise { continue }
    top = max(top, snow[at].top_wind)
    deepest = max(deepest, snow[at].change)
    if snow[at].change <= -0.5 { lost += area }
    if snow[at].change >= 0.5 { gained += area }
  }

  four_fifths = 0.8 * (lost + gained) - noise
  label = if top < 5.0 or lost + gained == 0.0 {
    "unchanged"
  } else if lost >= four_fifths {
    "scoured"
  } else if gained >= four_fifths {
    "loading"
  } else {
    "mixed"
  }

  shares = "{modeled_share(lost, cell_areas.sum())} {modeled_share(gained, cell_areas.sum())}"
  gain = if gained > 0.0 { "{deepest.to_fixed(1)} cm/day" } else { "-" }
  var row = "{label} {top.to_fixed(1)} m/s {shares} {gain}"
  if label == "unchanged" and gained > 0.0 {
    row += " Warning: no snow drifts on Bowl, but some blows in and settles there."
  }

  row.words().map(word => "{word}")
}

// Snow drifts and settles in one cell, and the rest are calm.
fn only_in(cell: Int) -> List<Total> {
  List.filled_by(16, at => {
    if at == cell { one_day(9.0, 2.0) } else { one_day(1.0, 0.0) }
  })
}

type Breeze = Int where 0 <= it <= 6
type Change = Int where -2 <= it <= 2

test "a slope is judged by all the ground inside its outline, and no other" (
  first: [Corner; 3],
  more: [Corner?; 5],
  site: Site,
  weather: [(Breeze, Change); 16],
) {
  corners = drawn(first[..] + more.filter_map(corner => corner))
  cell_areas = areas(corners)
  if cell_areas.sum() < noise { return }
  varied = weather.map(((speed, change)) => one_day(F64(speed), F64(change)))
  for snow in List.filled_by(16, cell => only_in(cell)) + [varied] {
    expect printed(corners, site, snow) == modeled(cell_areas, snow)
  }
}

type Slab = Int where 0 <= it <= 3

test "a deep slab is weighed by the ground inside the outline, and a quarter is enough" (
  first: [Corner; 3],
  more: [Corner?; 3],
  site: Site,
  weather: [(Breeze, Change, Slab); 16],
) {
  corners = drawn(first[..] + more.filter_map(corner => corner))
  cell_areas = areas(corners)
  if cell_areas.sum() < noise { return }
  snow = weather.map(((speed, change, slab)) => {
    Total { top_wind: F64(speed), change: F64(change), slab: F64(slab) }
  })

  usual = modeled(cell_areas, snow)[0]
  for deep in [0.5, 2.0, 2.001, 3.0, 1000.0] {
    var covered = 0.0, is_windy = false
    for at, area in cell_areas {
      if area < noise { continue }
      if snow[at].slab >= deep { covered += area }
      if snow[at].top_wind >= 5.0 { is_windy = true }
    }

    is_loading = is_windy and covered >= 0.25 * cell_areas.sum() - noise
    words = printed(corners, site, snow, deep)
    row = words[..words.find("Warning:") else words.size]
    expect row[0] == if is_loading { "loading" } else { usual }
    expect row[row.size - 1] == modeled_share(covered, cell_areas.sum())
  }
}

test "exactly a quarter is enough, wherever the grid is, and a hair less isn't" {
  (site, east) = (each(Site.all), each(0..4))

  // Everything is losing, and one column of cells has a slab.
  snow = List.filled_by(16, at => {
    Total { top_wind: 9.0, change: -2.0, slab: if at % 4 == east { 10.0 } else { 0.0 } }
  })

  // A slanting band crosses all four columns. Then its edge is nicked in that column.
  band = drawn([(0, 1), (12, 4), (12, 11), (0, 8)])
  expect printed(band, site, snow, 10.0)[0] == "loading"
  (x, y) = (F64(3 * east), 1.0 + 0.75 * F64(east))
  nick = [vec2(x + 1.0, y + 0.25), vec2(x + 1.5, y + 0.376), vec2(x + 2.0, y + 0.5)]
  expect printed(band[..1] + nick[..] + band[1..], site, snow, 10.0)[0] == "scoured"
}

type Weight = Int where 0 <= it <= 3

test "a slope's top wind and deepest gain are at least those of any area inside it" (
  corners: [Corner; 3],
  weights: [[Weight; 3]; 3],
  site: Site,
) {
  outer = drawn(corners)

  // Each inner corner is a blend of the outer ones, so it's often on their border.
  inner = weights.map(([a, b, c]) => {
    if a + b + c == 0 { return outer[0] }
    (outer[0].scale(F64(a)) + outer[1].scale(F64(b)) + outer[2].scale(F64(c))).scale(
      1.0 / F64(a + b + c)
    )
  })

  if signed_area(inner).abs() < noise { return }
  for cell in 0..16 {
    (whole, part) = (printed(outer, site, only_in(cell)), printed(inner, site, only_in(cell)))
    if part[1] == "9.0" { expect whole[1] == "9.0" }
    if part[5] == "2.0" { expect whole[5] == "2.0" }
  }
}

test "a change counts from half a centimeter a day, in every column" {
  corners = drawn([(0, 0), (3, 0), (0, 3)])
  for (change, row) in [
    (0.5, "loading 9.0 m/s 0% 100% 0.5 cm/day"),
    (0.499, "unchanged 9.0 m/s 0% 0% -"),
    (-0.499, "unchanged 9.0 m/s 0% 0% -"),
    (-0.5, "scoured 9.0 m/s 100% 0% -"),
  ] {
    expect printed(corners, :origin, List.filled(16, one_day(9.0, change))).join(" ") == row
  }
}

test "a mean change has a sign, unless it rounds to nothing" {
  expect [-12.34, -0.051, -0.049, -0.0, 0.049, 0.051].map(change => signed(change))
    == ["-12.3", "-0.1", "0.0", "0.0", "0.0", "+0.1"]
}

type Whole = Int where 0 <= it <= 199
type Digit = Int where 0 <= it <= 9
type Decimals = Int where 0 <= it <= 12

// The threshold is the speed, or is one more or one less in its last decimal.
test "level ground drifts just if the forecast reaches the threshold, to any decimals" (
  whole: Whole,
  digits: [Digit; 12],
  decimals: Decimals,
  from: u8,
  stability: Stability,
) {
  var units = Int(whole)
  for digit in digits[..decimals] { units = 10 * units + digit }
  speed = "{units}e-{decimals}".to_float() else panic("it's a number")
  regional = Forecast { speed, from: F64(from) * 1.4, stability }
  for limit in max(units - 1, 0)..=units + 1 {
    threshold = "{limit}e-{decimals}".to_float() else panic("it's a number")
    output =
      write_wind(samples.shaped(3, 2, (_, _) => 2000.0), Places {}, regional, threshold, none)
    expect output.contains(if units >= limit { "on 100% of" } else { "on 0% of" })
  }
}

fn chair(speed: F64, from: lifts.Hand, distance: F64) -> LiftOutlook {
  LiftOutlook {
    name: "Chair",
    length: 1312.4,
    strongest: lifts.Crosswind { speed, from, distance },
  }
}

test "a lift's row has its side and place, unless its crosswind rounds to nothing" {
  outlooks = [chair(15.66, :left, 1246.6), chair(0.06, :right, 30.2), chair(0.04, :left, 9.0)]
  expect table_of(List.filled_by(3, at => lift_row(at, outlooks[at]))) == """
    Lift      Strongest crosswind  From       Where
    L1 Chair             15.7 m/s  the left   1247 m of 1312 m
    L2 Chair              0.1 m/s  the right  30 m of 1312 m
    L3 Chair              0.0 m/s  -          -

    """
}

fn listed(corners: [Corner], is_closed: Bool) -> Text {
  points = if is_closed { corners + corners[..1] } else { copy corners }
  points.map(((x, y)) => "{10 * x},{10 * y}").join(" ")
}

// Each Bool is one copy of the outline, and says whether it ends with its first point.
test "giving a whole outline twice or more changes nothing in the report" (
  first: [Corner; 3],
  more: [Corner?; 3],
  copies: ([Bool; 2], [Bool?; 2]),
  is_closed: Bool,
) {
  ground = terrain.parse("""
    ncols 4 nrows 4 xllcorner 0 yllcorner 0 cellsize 30
    0 30 35 0
    0 30 35 0
    0 25 30 5
    0 20 25 0
    """)

  corners = first[..] + more.filter_map(corner => corner)
  var distinct = copy corners
  distinct.dedup()
  if distinct.size < 3 { return }  // The places file refuses it.
  once = places.parse("slope Bowl: {listed(corners, is_closed)}", ground)
  lists = (copies.0[..] + copies.1.filter_map(each => each)).map(ends => listed(corners, ends))
  pasted = places.parse("slope Bowl: {lists.join(" ")}", ground)

  regional = Forecast { speed: 12.0, from: 250.0, stability: :neutral }
  expect write_wind(ground, pasted, regional, 5.0, 24)
    == write_wind(ground, once, regional, 5.0, 24)
  winds = storm.parse("2027-01-09 06:00 12 250\n2027-01-10 06:00 end", :neutral)
  expect write_storm(ground, pasted, winds, 5.0, 24, 2.0)
    == write_storm(ground, once, winds, 5.0, 24, 2.0)
}
