import vectors { vec2 }
import ./samples
import ./solver

const heading = vec2(0.6, -0.8)

// It has 12 by 9 stacks.
fn knoll() -> Mesh {
  Mesh(samples.shaped(6, 3, (x, y) => 30.0 * (-(x * x + y * y) / 400.0).exp()), :stable)
}

// Returns the air through the east or the north side of each stack.
fn sides(mesh: Mesh, potential: Field, side: Side) -> Field {
  grid.filled_by(potential.columns, potential.rows, (column, row) => {
    if mesh.is_inside(column, row)
        or mesh.is_inside(column + side.column_step, row + side.row_step) {
      equations.side_outflow(mesh, heading, potential, column, row, side)
    } else {
      zeros
    }
  })
}

fn flow_of(mesh: Mesh, potential: Field) -> Flow {
  Flow(sides(mesh, potential, :east), sides(mesh, potential, :north))
}

test "the solved wind passes, and a forecast that blows into the ground doesn't" {
  mesh = knoll()
  solved = solver.solve(mesh, heading).potential
  expect holds(mesh, heading, solved, flow_of(mesh, solved))

  untouched = equations.field(mesh, (_, _) => zeros)
  expect not holds(mesh, heading, untouched, flow_of(mesh, untouched))
  expect not holds(mesh, heading, untouched, flow_of(mesh, solved))
  expect not holds(mesh, heading, solved, flow_of(mesh, untouched))
}

test "a leak of a thousandth of the wind is found, in the middle or at the edge" {
  mesh = knoll()
  potential = solver.solve(mesh, heading).potential
  for (side, column, row) in [
    (Side.east, 5, 4),
    (:east, 0, 1),
    (:east, 10, 7),
    (:north, 6, 3),
    (:north, 10, 0),
    (:north, 1, 7),
  ] {
    for layer in [0, 7, layers - 1] {
      var east = sides(mesh, potential, :east), north = sides(mesh, potential, :north)
      edit faces = if side == :east { east } else { north }
      leak = 1e-3 * mesh.floor_area(max(column, 1), max(row, 1))
      faces.cells[row * potential.columns + column][layer] += leak
      expect not holds(mesh, heading, potential, Flow(east, north))
    }
  }
}

test "a NaN is never taken for a balanced wind" {
  mesh = knoll()
  solved = solver.solve(mesh, heading)
  var potential = copy solved.potential
  potential.cells[4 * potential.columns + 5][3] = F64.nan()
  expect not holds(mesh, heading, potential, solved.flow)
}

// On a very long grid, the apron's huge faces make the unit coarse.
test "rounding the flows to a coarse unit isn't taken for a leak" {
  mesh = knoll()
  potential = solver.solve(mesh, heading).potential
  var east = sides(mesh, potential, :east)
  east.cells[0][0] = 1e12  // No stack has this face.
  expect holds(mesh, heading, potential, Flow(east, sides(mesh, potential, :north)))
}
