import vectors { vec3 }
import ./grid
import ./samples

// It runs from -20,-20 to 20,20.
fn ground() -> Terrain { samples.shaped(4, 4, (_, _) => 0.0) }

fn lift(points: [(F64, F64)]) -> Place {
  Place { name: "Chair", points: points.map(((x, y)) => Point { x, y }) }
}

test "only the horizontal wind across the line counts" {
  westerly = grid.filled_by(4, 4, (_, _) => vec3(10.0, 0.0, 7.0))
  expect assess(lift([(0.0, -20.0), (0.0, 20.0)]), ground(), westerly).strongest
    == Crosswind { speed: 10.0, from: :left, distance: 0.0 }
  expect assess(lift([(0.0, 20.0), (0.0, -20.0)]), ground(), westerly).strongest.from == :right
  expect assess(lift([(-20.0, 0.0), (20.0, 0.0)]), ground(), westerly).strongest.speed == 0.0
  slanted = assess(lift([(0.0, 0.0), (16.0, 12.0)]), ground(), westerly)
  expect (slanted.strongest.speed - 6.0).abs() < 1e-12 and slanted.length == 20.0
}

test "a gust in one cell is found after a bend" {
  winds = grid.filled_by(
    4,
    4,
    (column, row) => vec3(if (column, row) == (3, 2) { -9.0 } else { 1.0 }, 0.0, 0.0),
  )
  outlook = assess(lift([(-15.0, -15.0), (15.0, -15.0), (15.0, 20.0)]), ground(), winds)
  expect outlook.strongest == Crosswind { speed: 9.0, from: :right, distance: 50.0 }
  expect outlook.length == 65.0
}

type Offset = Int where -20 <= it <= 20

// Weighs each cell by how near it is.
fn plain_wind(winds: [(i8, i8); 16], x: F64, y: F64) -> (F64, F64) {
  var east = 0.0, north = 0.0
  for at, (u, v) in winds {
    across = (x.clamp(-15.0, 15.0) - F64(10 * (at % 4) - 15)).abs() / 10.0
    along = (y.clamp(-15.0, 15.0) - F64(10 * (at / 4) - 15)).abs() / 10.0
    weight = max(1.0 - across, 0.0) * max(1.0 - along, 0.0)
    (east, north) = (east + weight * F64(u), north + weight * F64(v))
  }

  (east, north)
}

test "the crosswind is real, and no point has a stronger one" (
  cells: [(i8, i8); 16],
  ends: [Offset; 4],
) {
  (x, y) = (F64(ends[0]), F64(ends[1]))
  (dx, dy) = (F64(ends[2]) - x, F64(ends[3]) - y)
  if dx == 0.0 and dy == 0.0 { return }
  winds = grid.filled_by(
    4,
    4,
    (column, row) => vec3(F64(cells[4 * row + column].0), F64(cells[4 * row + column].1), 0.0),
  )
  found = assess(lift([(x, y), (x + dx, y + dy)]), ground(), winds).strongest

  length = dx.hypot(dy)
  for step in 0..=200 {
    (u, v) = plain_wind(cells, x + dx * F64(step) / 200.0, y + dy * F64(step) / 200.0)
    expect (u * dy - v * dx).abs() / length <= found.speed + 1e-9
  }

  (u, v) = plain_wind(cells, x + dx * found.distance / length, y + dy * found.distance / length)
  expect ((u * dy - v * dx).abs() / length - found.speed).abs() < 1e-9
}
