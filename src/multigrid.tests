import math
import vectors { vec2 }
import ./samples { Crags }

fn dot(a: Field, b: Field) -> F64 {
  math.sum_of_pairs(a.cells, b.cells, (x, y) => math.dot(x, y))
}

test "the apron's wide gaps are kept until the others have caught up" {
  axis = Axis { positions: [-7, -3, -1, 0, 1, 2, 3, 5, 9] }
  expect thinned(axis, 2).positions == [-7, -3, -1, 1, 3, 5, 9]
  expect thinned(axis, 64).positions == [-7, 1, 9]
}

test "a grid of any shape comes down to a single stack" {
  ground = samples.shaped(each(1, 2, 7, 64), each(1, 33), (_, _) => 0.0)
  levels = levels_below(Mesh(ground, :neutral))
  expect levels[levels.size - 1].mesh.depths.cells.size == 9
}

test "the guess is symmetric and positive" (crags: Crags) {
  mesh = Mesh(crags.terrain(), :stable)
  levels = levels_below(mesh)
  a = equations.field(mesh, (column, row) => [F64(column - 2 * row); layers])
  b = equations.forecast_outflow(mesh, vec2(0.6, 0.8))
  (for_a, for_b) = (guess(mesh, levels, a), guess(mesh, levels, b))
  expect dot(a, for_a) > 0.0
  expect (dot(a, for_b) - dot(b, for_a)).abs() <= 1e-9 * dot(a, for_a)
}
