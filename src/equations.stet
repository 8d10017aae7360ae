// The equations for the smallest change to the wind that conserves air.
//
// The size of a change (u, v, w) is the sum over all the air of u² + v² + vertical_cost × w². The
// smallest one is the gradient of a potential, with its vertical part divided by `vertical_cost`.
// The potential is zero at the lid and the open sides, and each cell gives one linear equation for
// it: the change has to draw in as much air as the forecast alone would take out.
//
// The layers slope, so a difference along one mixes the horizontal gradient with the vertical.
// Every term with `slope` or `tilt` in it corrects for that. solver.tests derives the same flows
// from the shapes of the cells.
import vectors { Vec2 }
import ./grid { Grid, Side }
import ./mesh { Layering, Layers, Mesh, layers, per_layer }

// A number for each cell of a mesh.
pub type Field = Grid<Layers>

pub const zeros: Layers = [0.0; layers]

// Makes a field from a function of the column and the row. It's zero in the outermost ring.
pub inline fn field(mesh: Mesh, value: pure fn(Int, Int) -> Layers) -> Field {
  grid.filled_by(mesh.depths.columns, mesh.depths.rows, (column, row) => {
    if mesh.is_inside(column, row) { value(column, row) } else { zeros }
  })
}

// Returns the net flow of a uniform wind out of each cell. Only the lowest have any: it's what
// would have come up through the ground.
pub fn forecast_outflow(mesh: Mesh, wind: Vec2<F64>) -> Field {
  field(mesh, (column, row) => {
    var outflow = zeros
    for side in Side.all {
      wall = mesh.wall(column, row, side)
      outflow[0] -= wind.dot(side.direction()) * wall.slope * wall.width * wall.gap / 2.0
    }

    outflow
  })
}

// Returns the air that leaves a stack by one side, in a uniform wind that a potential has changed.
pub fn side_outflow(
  mesh: Mesh,
  wind: Vec2<F64>,
  potential: Field,
  column: Int,
  row: Int,
  side: Side,
) -> Layers {
  wall = mesh.wall(column, row, side)
  near = potential.at(column, row)
  far = potential.at(column + side.column_step, row + side.row_step)
  per_layer(layer => {
    along = wind.dot(side.direction()) + (far[layer] - near[layer]) / wall.gap
    rise = (rise_across(near, layer) + rise_across(far, layer)) / 2.0
    wall.area() * mesh.layering.thickness[layer] * along
      - wall.width * wall.slope * mesh.layering.tilt[layer] * rise
  })
}

pub fn vertical_wind(mesh: Mesh, potential: Field, column: Int, row: Int, layer: Int) -> F64 {
  thickness = mesh.depths.at(column, row) * mesh.layering.thickness[layer]
  rise_across(potential.at(column, row), layer) / (thickness * mesh.vertical_cost)
}

// Returns how much a potential rises from a cell's floor to its ceiling.
fn rise_across(potential: Layers, layer: Int) -> F64 {
  above = if layer + 1 < layers { potential[layer + 1] } else { 0.0 }
  (above - potential[max(layer - 1, 0)]) / 2.0
}

// The equations of one stack, with its neighbors' potentials held fixed. The air that's drawn into
// its cells is a symmetric tridiagonal matrix times its own potential, less `pull`.
type StackEquations {
  diagonal: Layers,
  coupling: Layers,  // of each cell with the one above
  pull: Layers,      // what the neighbors draw out
}

inline fn StackEquations.new(
  mesh: Mesh,
  potential: Field,
  column: Int,
  row: Int,
) -> StackEquations {
  // These are sums over the four walls.
  var openness = 0.0, lean = 0.0, roughness = 0.0, level_pull = zeros, sloping_pull = zeros
  for side in Side.all {
    wall = mesh.wall(column, row, side)
    (wall_openness, wall_lean) = (wall.area() / wall.gap, wall.width * wall.slope / 4.0)
    openness += wall_openness
    lean += wall_lean
    roughness += wall_lean * wall.slope * wall.gap

    far = potential.at(column + side.column_step, row + side.row_step)
    for layer in 0..layers {
      level_pull[layer] += wall_openness * far[layer]
      sloping_pull[layer] += wall_lean * far[layer]
    }
  }

  Layering { gap, thickness, tilt, .. } = mesh.layering
  lift = mesh.floor_area(column, row) / mesh.vertical_cost
  depth = mesh.depths.at(column, row)

  // How freely air passes through each cell's ceiling.
  var ceiling = zeros, diagonal = zeros, coupling = zeros, pull = zeros
  for layer in 0..layers {
    tilt_squared = tilt[layer] * tilt[layer] + tilt[layer + 1] * tilt[layer + 1]
    ceiling[layer] = (lift + roughness * tilt_squared) / (depth * gap[layer])
    diagonal[layer] = thickness[layer] * openness + ceiling[layer]
    coupling[layer] = lean * gap[layer] - ceiling[layer]
    pull[layer] = thickness[layer] * level_pull[layer]
  }

  diagonal[0] -= 2.0 * lean
  for layer in 1..layers { diagonal[layer] += ceiling[layer - 1] }
  for layer in 1..layers {
    pull[layer] += (tilt[layer - 1] + tilt[layer]) * sloping_pull[layer - 1]
  }

  for layer in 1..layers {
    pull[layer - 1] -= (tilt[layer - 1] + tilt[layer]) * sloping_pull[layer]
  }

  StackEquations { diagonal, coupling, pull }
}

// Returns the air that a potential draws into each cell of a stack.
pub simd fn inflow(mesh: Mesh, potential: Field, column: Int, row: Int) -> Layers {
  StackEquations { diagonal, coupling, pull } = StackEquations(mesh, potential, column, row)
  own = potential.at(column, row)
  var drawn = per_layer(layer => diagonal[layer] * own[layer] - pull[layer])
  for layer in 1..layers { drawn[layer] += coupling[layer - 1] * own[layer - 1] }
  for layer in 1..layers { drawn[layer - 1] += coupling[layer - 1] * own[layer] }
  drawn
}

// Returns the potential that one stack needs to draw in `wanted`, if its neighbors keep theirs.
pub simd fn solve_stack(
  mesh: Mesh,
  potential: Field,
  column: Int,
  row: Int,
  wanted: Layers,
) -> Layers {
  StackEquations { diagonal, coupling, pull } = StackEquations(mesh, potential, column, row)

  // This is the Thomas algorithm: eliminate upward, and then substitute downward.
  var ratio = zeros, own = zeros, pivot = diagonal[0], carried = 0.0
  for layer in 0..layers {
    inverse = 1.0 / pivot
    ratio[layer] = coupling[layer] * inverse
    own[layer] = (wanted[layer] + pull[layer] - carried) * inverse
    carried = coupling[layer] * own[layer]
    if layer + 1 < layers { pivot = diagonal[layer + 1] - coupling[layer] * ratio[layer] }
  }

  for layer in reverse 1..layers { own[layer - 1] -= ratio[layer - 1] * own[layer] }
  own
}

// Returns how far the air that a potential draws into each cell falls short of `wanted`.
pub fn shortfall(mesh: Mesh, potential: Field, wanted: Field) -> Field {
  field(mesh, (column, row) => {
    drawn = inflow(mesh, potential, column, row)
    per_layer(layer => wanted.at(column, row)[layer] - drawn[layer])
  })
}
