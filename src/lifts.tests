import random
import vectors { vec3 }
import ./grid
import ./samples

// It runs from -20,-20 to 20,20.
fn ground() -> Terrain { samples.shaped(4, 4, (_, _) => 0.0) }

fn lift(points: [(F64, F64)]) -> Place {
  Place { name: "Chair", points: points.map(((x, y)) => Point { x, y }) }
}

test "only the horizontal wind across the line counts" {
  westerly = grid.filled_by(4, 4, (_, _) => vec3(10.0, 0.0, 7.0))
  expect assess(lift([(0.0, -20.0), (0.0, 20.0)]), ground(), westerly).strongest
    == Crosswind { speed: 10.0, from: :left, distance: 0.0 }
  expect assess(lift([(0.0, 20.0), (0.0, -20.0)]), ground(), westerly).strongest.from == :right
  expect assess(lift([(-20.0, 0.0), (20.0, 0.0)]), ground(), westerly).strongest.speed == 0.0
  slanted = assess(lift([(0.0, 0.0), (16.0, 12.0)]), ground(), westerly)
  expect (slanted.strongest.speed - 6.0).abs() < 1e-12 and slanted.length == 20.0
}

test "a gust in one cell is found after a bend" {
  winds = grid.filled_by(
    4,
    4,
    (column, row) => vec3(if (column, row) == (3, 2) { -9.0 } else { 1.0 }, 0.0, 0.0),
  )
  outlook = assess(lift([(-15.0, -15.0), (15.0, -15.0), (15.0, 20.0)]), ground(), winds)
  expect outlook.strongest == Crosswind { speed: 9.0, from: :right, distance: 50.0 }
  expect outlook.length == 65.0
}

test "a lift is on hold from the crosswind that's printed as its limit" {
  // The float 14.95 is a little less than that, and is printed as 14.9.
  for (speed, is_held) in [
    (14.9, false),
    (14.95, false),
    (14.951, true),
    (15.0, true),
    (99.0, true),
  ] {
    expect Crosswind { speed, from: :left, distance: 0.0 }.puts_on_hold(15) == is_held
  }
}

type Offset = Int where -20 <= it <= 20

// Weighs each cell by how near it is.
fn plain_wind(winds: [(i8, i8); 16], x: F64, y: F64) -> (F64, F64) {
  var east = 0.0, north = 0.0
  for at, (u, v) in winds {
    across = (x.clamp(-15.0, 15.0) - F64(10 * (at % 4) - 15)).abs() / 10.0
    along = (y.clamp(-15.0, 15.0) - F64(10 * (at / 4) - 15)).abs() / 10.0
    weight = max(1.0 - across, 0.0) * max(1.0 - along, 0.0)
    (east, north) = (east + weight * F64(u), north + weight * F64(v))
  }

  (east, north)
}

test "the crosswind is real, and no point has a stronger one" (
  cells: [(i8, i8); 16],
  ends: [Offset; 4],
) {
  (x, y) = (F64(ends[0]), F64(ends[1]))
  (dx, dy) = (F64(ends[2]) - x, F64(ends[3]) - y)
  if dx == 0.0 and dy == 0.0 { return }
  winds = grid.filled_by(
    4,
    4,
    (column, row) => vec3(F64(cells[4 * row + column].0), F64(cells[4 * row + column].1), 0.0),
  )
  found = assess(lift([(x, y), (x + dx, y + dy)]), ground(), winds).strongest

  length = dx.hypot(dy)
  for step in 0..=200 {
    (u, v) = plain_wind(cells, x + dx * F64(step) / 200.0, y + dy * F64(step) / 200.0)
    expect (u * dy - v * dx).abs() / length <= found.speed + 1e-9
  }

  (u, v) = plain_wind(cells, x + dx * found.distance / length, y + dy * found.distance / length)
  expect ((u * dy - v * dx).abs() / length - found.speed).abs() < 1e-9
}

// The proof takes a span's place and direction as given, and says nothing of the side or distance.
test "a long lift with bends has its crosswind where it says, and from that side" (seed: u64) {
  var rng = random.new(seed)

  // The grid has 30 by 17 cells of 25 m, and the lift is anywhere on it.
  cells =
    List.filled_by(30 * 17, _ => vec3(40.0 * rng.float() - 20.0, 40.0 * rng.float() - 20.0, 9.0))
  winds = grid.Grid { columns: 30, rows: 17, cells }
  corner = Point { x: 431_000.37, y: 4_493_000.11 }
  site = Terrain { ..samples.shaped(30, 17, (_, _) => 0.0), corner, cell_size: 25.0 }
  towers = List.filled_by(2 + rng.below(4), _ => vec2(750.0 * rng.float(), 425.0 * rng.float()))
  found = assess(lift(towers.map(tower => (corner.x + tower.x, corner.y + tower.y))), site, winds)

  var ridden = 0.0, is_found = false
  for at in 1..towers.size {
    run = towers[at] - towers[at - 1]
    for step in 0..=100 {
      push = toward_right(winds, towers[at - 1], run, F64(step) / 100.0)
      expect push.abs() <= found.strongest.speed + 1e-6
    }

    // At a bend, the distance is on both spans.
    share = (found.strongest.distance - ridden) / run.length()
    if -1e-9 <= share <= 1.0 + 1e-9 {
      signed = if found.strongest.from == :left {
        found.strongest.speed
      } else {
        -found.strongest.speed
      }

      if (toward_right(winds, towers[at - 1], run, share) - signed).abs() < 1e-6 { is_found = true }
    }

    ridden += run.length()
  }

  expect is_found and (found.length - ridden).abs() < 1e-6
}

// Returns the wind toward a rider's right, some way along a run, on that grid.
fn toward_right(winds: Winds, start: Vec2<F64>, run: Vec2<F64>, share: F64) -> F64 {
  x = ((start.x + share * run.x) / 25.0 - 0.5).clamp(0.0, 29.0)
  y = ((start.y + share * run.y) / 25.0 - 0.5).clamp(0.0, 16.0)
  var push = 0.0
  for at, each in winds.cells {
    weight = max(1.0 - (x - F64(at % 30)).abs(), 0.0) * max(1.0 - (y - F64(at / 30)).abs(), 0.0)
    push += weight * (each.x * run.y - each.y * run.x) / run.length()
  }

  push
}
