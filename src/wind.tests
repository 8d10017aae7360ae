import math { pi }
import vectors { vec3 }
import ./exact { Hill }
import ./samples { Crags }

fn westerly(stability: Stability) -> Forecast { Forecast { speed: 10.0, from: 270.0, stability } }

fn hill(x: F64, y: F64) -> F64 { 40.0 * (-(x * x + y * y) / 3600.0).exp() }

test "level ground leaves the forecast as it is" (stability: Stability) {
  forecast = Forecast { speed: 12.0, from: 330.0, stability }
  cell_size = each(0.1, 25.0, 100_000.0)
  level = Terrain { ..samples.shaped(3, 2, (_, _) => 2000.0), cell_size }
  for wind in near_ground(level, forecast).cells {
    expect (wind - vec3(6.0, -6.0 * (3.0).sqrt(), 0.0)).length() < 1e-6
  }
}

test "a calm forecast is calm everywhere" (crags: Crags) {
  calm = Forecast { ..westerly(:neutral), speed: 0.0 }
  expect near_ground(crags.terrain(), calm).cells.all(wind => wind.length() == 0.0)
}

// The map ζ → ζ - a / (ζ + ib) bends a level flow into an exact one over a long ridge. Stable air
// obeys the same equation once heights are multiplied by the root of the vertical cost.
const ridge_a = 15_000.0
const ridge_b = 250.0

// Returns the exact wind at a point, in a forecast of speed 1. It's none below the ground.
fn ridge_wind(x: F64, z: F64) -> (F64, F64)? {
  var s = x, t = z + ridge_b  // ζ + ib, which is found by iteration
  for _ in 0..100 {
    (s, t) = (
      x + ridge_a * s / (s * s + t * t),
      max(z + ridge_b - ridge_a * t / (s * s + t * t), ridge_b / 2.0),
    )
  }

  if t < ridge_b { return none }

  scale = ridge_a / (s * s + t * t).powi(2)
  (real, imaginary) = (1.0 + scale * (s * s - t * t), -2.0 * scale * s * t)
  (real / (real * real + imaginary * imaginary), imaginary / (real * real + imaginary * imaginary))
}

fn ridge_height(x: F64) -> F64 {
  var s = x
  for _ in 0..100 { s = x + ridge_a * s / (s * s + ridge_b * ridge_b) }
  ridge_a * ridge_b / (s * s + ridge_b * ridge_b)
}

test "the wind over a long ridge matches the exact solution" {
  stability = each(Stability.all)
  stretch = exact.stretch(stability)
  ridge = samples.shaped(301, 1, (x, _) => ridge_height(x) / stretch)
  winds = near_ground(ridge, westerly(stability))
  expect winds.at(150, 0).x > 11.5  // The exact speed over the crest is 12 m/s or more.
  for column in 100..=200 {
    x = 10.0 * F64(column - 150)
    (u, w) = ridge_wind(x, ridge_height(x) + 10.0 * stretch) else panic("it's above the ground")
    expect (winds.at(column, 0) - vec3(u, 0.0, w / stretch).scale(10.0)).length() < 0.1
  }
}

// The part of the forecast that runs along a ridge meets no slope, and stays as it is.
test "a wind at a slant to a ridge is only changed across it" {
  ridge = samples.shaped(1, 301, (_, y) => ridge_height(y))
  winds = near_ground(ridge, Forecast { speed: 10.0, from: 210.0, stability: :neutral })
  across = 5.0 * (3.0).sqrt()
  for row in 100..=200 {
    y = 10.0 * F64(row - 150)
    (v, w) = ridge_wind(y, ridge_height(y) + 10.0) else panic("it's above the ground")
    expect (winds.at(0, row) - vec3(5.0, across * v, across * w)).length() < 0.1
  }
}

// Checks that the wind in every cell is within 1% of the forecast speed of the exact one. The
// grid isn't square, and the summit isn't in its middle, so that a mirrored wind would show.
fn expect_exact(peak: Hill, from: F64, cell_size: F64) {
  (columns, rows) = (121, 111)  // On fewer, the grid would cut off the foot of the hill.
  places = grid.filled_by(
    columns,
    rows,
    (column, row) => vec2(F64(column - 63), F64(row - 53)).scale(cell_size),
  )
  ground = Terrain {
    corner: terrain.Point { x: 0.0, y: 0.0 },
    cell_size,
    heights: places.map<terrain.Height>(place => peak.height(place.x, place.y)),
  }

  winds = near_ground(ground, Forecast { speed: 10.0, from, stability: peak.stability })
  for at, place in places.cells {
    expect (winds.cells[at] - peak.wind(place.x, place.y, 10.0, from)).length() < 0.1
  }
}

// The hill changes the wind by up to 4.9 m/s in unstable air, and 1.8 m/s in very stable air.
test "the wind over a round hill matches the exact solution, at a slant to the grid" {
  (stability, from) = each(
    (Stability.unstable, 235.0),
    (Stability.neutral, 20.0),
    (Stability.stable, 135.0),
    (Stability.very_stable, 300.0),
  )
  expect_exact(Hill { radius: 150.0, start: 100.0, stability }, from, 14.0)
}

test "so does the wind over a hill whose sides reach 35 degrees" {
  expect_exact(Hill { radius: 150.0, start: 60.0, stability: :neutral }, 160.0, 10.0)
}

test "and over a mountain, whose cells are much wider than the wind's height" {
  expect_exact(Hill { radius: 1500.0, start: 1500.0, stability: :neutral }, 65.0, 150.0)
}

// Beyond the grid, the ground carries on at the heights of its edge. So a grid that takes in more
// of that ground is the same mountain, and has to have the same wind, within 5% of the forecast
// speed.
fn expect_same_when_widened(ground: Terrain, forecast: Forecast, margins: (Size, Size)) {
  Grid { columns, rows, .. } = ground.heights
  heights = grid.filled_by(columns + 2 * margins.0, rows + 2 * margins.1, (column, row) => {
    ground.heights.nearest(column - margins.0, row - margins.1)
  })

  winds = near_ground(ground, forecast)
  widened = near_ground(Terrain { ..ground, heights }, forecast)
  for row in 0..rows {
    for column in 0..columns {
      change = widened.at(column + margins.0, row + margins.1) - winds.at(column, row)
      expect change.length() < 0.05 * forecast.speed
    }
  }
}

// Rises smoothly from 0 to 1, as `share` goes from -1/2 to 1/2.
fn ramp(share: F64) -> F64 { (1.0 + (pi * share).sin()) / 2.0 }

test "a face that climbs 1200 m in 3 km has the same wind, however closely it's cropped" {
  face = samples.shaped(60, 1, (x, _) => 1500.0 + 1200.0 * ramp(x / 590.0))
  expect_same_when_widened(
    Terrain { ..face, cell_size: 50.0 },
    westerly(each(Stability.all)),
    (600, 0),
  )
}

type Climb = Int where -300 <= it <= 300

// The ground climbs some meters to the east and to the north, and has a peak or a hollow.
test "any mountainside has the same wind, however closely it's cropped" (
  climbs: (Climb, Climb, Climb),
  stability: Stability,
  from: u8,
) {
  mountainside = samples.shaped(14, 12, (x, y) => {
    peak = ramp(x / 65.0 + 0.5) * ramp(y / 55.0 + 0.5) / 2.0
    2000.0
      + F64(climbs.0) * ramp(x / 130.0)
      + F64(climbs.1) * ramp(y / 110.0)
      + F64(climbs.2) * peak
  })

  expect_same_when_widened(
    Terrain { ..mountainside, cell_size: 50.0 },
    Forecast { speed: 10.0, from: F64(from) * 1.4, stability },
    (26, 26),
  )
}

test "stable air goes around a hill more than unstable air does" {
  ground = samples.shaped(21, 21, (x, y) => hill(x, y))
  var last_turn = 0.0, last_climb = 10.0
  for stability in Stability.all {
    flank = near_ground(ground, westerly(stability)).at(6, 13)
    expect flank.y > last_turn and 0.0 < flank.z / flank.x < last_climb
    (last_turn, last_climb) = (flank.y, flank.z / flank.x)
  }
}

test "turning the ground and the forecast turns the wind" (crags: Crags, stability: Stability) {
  ground = crags.terrain()
  (columns, rows) = (crags.columns, crags.rows)
  heights =
    grid.filled_by(rows, columns, (column, row) => ground.heights.at(columns - 1 - row, column))
  winds = near_ground(ground, Forecast { speed: 10.0, from: 20.0, stability })
  turned =
    near_ground(Terrain { ..ground, heights }, Forecast { speed: 10.0, from: 110.0, stability })
  for row in 0..rows {
    for column in 0..columns {
      wind = winds.at(column, row)
      expect (turned.at(row, columns - 1 - column) - vec3(wind.y, -wind.x, wind.z)).length() < 0.01
    }
  }
}

test "a sheer cliff speeds the wind up, but not absurdly" {
  mesa = samples.shaped(21, 21, (x, y) => if x.hypot(y) < 60.0 { 1000.0 } else { 0.0 })
  winds = near_ground(mesa, westerly(:neutral))
  expect winds.cells.any(wind => wind.length() > 15.0)
  expect winds.cells.all(wind => wind.length() < 30.0)
}

test "a 300 m wall on meter-wide cells is solved" {
  wall =
    samples.shaped(60, 60, (x, y) => if x + 40.0 * (y / 30.0).sin() > 0.0 { 300.0 } else { 0.0 })
  winds = near_ground(Terrain { ..wall, cell_size: 1.0 }, westerly(:very_stable))
  expect winds.cells.any(wind => wind.length() > 15.0)
}

test "9 km spikes on 10 cm cells can't be solved, and give no wind" {
  spikes = samples.shaped(3, 3, (x, y) => if (x + y).abs() == 10.0 { 9000.0 } else { 0.0 })
  forecast = Forecast { speed: 8.0, from: 250.0, stability: :neutral }
  expect near_ground(Terrain { ..spikes, cell_size: 0.1 }, forecast) fails :unsettled
}
