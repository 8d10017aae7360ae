// Borders that have the inside on their left add up to its area.
fn enclosed(corners: [(Int, Int)]) -> F64 {
  around(corners.map(((x, y)) => vec2(F64(x), F64(y))))
    .sum(border => (border.from.x + border.to.x) / 2.0 * (border.to.y - border.from.y))
    .round_to(9)
}

const square: List<(Int, Int)> = [(0, 0), (4, 0), (4, 4), (0, 4)]

test "the inside is on the left, whichever way the outline runs" {
  expect enclosed(square) == 16.0
  expect enclosed(square.reversed()) == 16.0
  expect enclosed([(0, 0), (4, 4), (4, 0), (0, 4)]) == 8.0
}

test "ground that the outline goes around twice is outside" {
  expect enclosed(square + square) == 0.0
  expect enclosed(square + square + square) == 16.0
  expect enclosed(square + [(0, 0), (1, 1), (3, 1), (3, 3), (1, 3), (1, 1)]) == 12.0
}

test "three edges may cross at one point" {
  expect enclosed([(-2, -3), (2, 3), (0, 3), (0, -3), (2, -3), (-2, 3)]) == 12.0
}
