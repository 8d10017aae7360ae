import ./samples
import ./terrain { Point }

// The grid runs from -20,-20 to 20,20.
fn covered(corners: [(Int, Int)]) -> List<(Int, Int)> {
  slope = Place { name: "Bowl", points: corners.map(((x, y)) => Point { x: F64(x), y: F64(y) }) }
  of_slope(slope, samples.shaped(4, 4, (_, _) => 0.0)).map(cell => (cell.column, cell.row))
}

test "an outline's sample is the cells whose centers are inside it" {
  expect covered([(-20, -20), (20, -20), (20, 20), (-20, 20)]).size == 16
  horseshoe = [(-20, -20), (10, -20), (10, 0), (0, 0), (0, -10), (-10, -10), (-10, 0), (-20, 0)]
  expect covered(horseshoe) == [(0, 0), (1, 0), (2, 0), (0, 1), (2, 1)]
}

test "two slopes that share a border don't share a sampled cell" {
  expect covered([(-20, -20), (-5, -20), (-5, -10), (-20, -10)]) == [(0, 0)]
  expect covered([(-5, -20), (10, -20), (10, -10), (-5, -10)]) == [(1, 0), (2, 0)]
}

test "a narrow couloir's sample is the cells that it runs through" {
  expect covered([(19, -8), (20, -8), (20, 20)]) == [(3, 1), (3, 2), (3, 3)]
}

type Offset = Int where -20 <= it <= 20

fn turn(a: (Int, Int), b: (Int, Int), x: Int, y: Int) -> Int {
  ((b.0 - a.0) * (y - a.1) - (b.1 - a.1) * (x - a.0)).sign()
}

test "a triangle's sample has every center that's strictly inside, and none that's outside" (
  corners: [(Offset, Offset); 3],
) {
  points = corners.map(((x, y)) => (Int(x), Int(y)))
  cells = covered(points)
  expect cells.size > 0 and Set.of(cells).size == cells.size

  var inside = List<(Int, Int)>(), outside = List<(Int, Int)>()
  for at in 0..16 {
    (column, row) = (at % 4, at / 4)
    turns = List.filled_by(
      3,
      side => turn(points[side], points[(side + 1) % 3], 10 * column - 15, 10 * row - 15),
    )
    if turns.sum().abs() == 3 { inside.push((column, row)) }
    if turns.has(1) and turns.has(-1) { outside.push((column, row)) }
  }

  expect inside.all(cell => cells.has(cell))
  if inside.size > 0 { expect not outside.any(cell => cells.has(cell)) }
}
