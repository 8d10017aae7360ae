import math
import random
import vectors { vec2 }
import ./forecast { Stability }
import ./samples { Crags }

fn random_field(mesh: Mesh, seed: u64) -> Field {
  field(mesh, (column, row) => {
    var rng = random.new(seed +% u64(100 * row + column))
    per_layer(_ => rng.float() - 0.5)
  })
}

// Returns the sum over all cells of one potential times the air that another draws in.
fn work(mesh: Mesh, a: Field, b: Field) -> F64 {
  drawn = field(mesh, (column, row) => inflow(mesh, b, column, row))
  math.sum_of_pairs(a.cells, drawn.cells, (x, y) => math.dot(x, y))
}

test "level ground gives the wind no reason to change" {
  mesh = Mesh(samples.shaped(3, 2, (_, _) => 1500.0), :stable)
  expect forecast_outflow(mesh, vec2(0.6, 0.8)).cells.all(outflow => outflow == zeros)
}

test "air piles up where the ground rises into the wind" {
  mesh = Mesh(samples.shaped(3, 3, (x, _) => x / 2.0), :neutral)
  expect forecast_outflow(mesh, vec2(1.0, 0.0)).at(3, 3)[0] == -0.5
  expect forecast_outflow(mesh, vec2(0.0, 1.0)).at(3, 3)[0] == 0.0
}

// The solver's method depends on this.
test "the equations are symmetric and positive" (crags: Crags, stability: Stability, seed: u32) {
  mesh = Mesh(crags.terrain(), stability)
  (a, b) = (random_field(mesh, seed), random_field(mesh, u64(seed) + 1000))
  expect work(mesh, a, a) > 0.0
  expect (work(mesh, a, b) - work(mesh, b, a)).abs() < 1e-12 * work(mesh, a, a)
}

test "a stack that's solved draws in what was wanted" (crags: Crags, seed: u32) {
  mesh = Mesh(crags.terrain(), :very_stable)
  var potential = random_field(mesh, seed)
  wanted = per_layer(layer => F64(layer))
  potential.cells[2 * potential.columns + 2] = solve_stack(mesh, potential, 2, 2, wanted)
  for layer, drawn in inflow(mesh, potential, 2, 2) { expect (drawn - wanted[layer]).abs() < 1e-8 }
}
