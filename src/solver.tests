// A plain model of the problem, which works from the shapes of the cells and shares no formula with
// equations.stet.
//
// Eight neighboring nodes make a box, and each corner of a box is a piece of air with its own wind.
// A piece passes air through three faces, one across each edge that meets at its corner. By
// Lagrange's condition, a change to the pieces' winds is the smallest that conserves air if it does
// conserve it, and is a sum of the faces' areas, each times the difference between numbers on its
// two sides.
import vectors { Vec3, vec2, vec3 }
import ./forecast { Stability, heading_from }
import ./samples { Crags }
import ./terrain { Terrain }

// A column, a row and a layer.
type Node = [Int; 3]

fn position(mesh: Mesh, node: Node) -> Vec3<F64> {
  [column, row, layer] = node
  below_lid = mesh.depths.at(column, row) * (1.0 - mesh.layering.height[layer])
  vec3(F64(mesh.xs.positions[column]), F64(mesh.ys.positions[row]), -below_lid)
}

fn multiplier(potential: Field, node: Node) -> F64 {
  if node[2] == layers { 0.0 } else { potential.at(node[0], node[1])[node[2]] }
}

// The air that passes from each node to the next one along each of the three axes.
type Model { columns: Int, onward: List<[F64; 3]> }

fn Model.index(self, node: Node) -> Int { (node[1] * @columns + node[0]) * (layers + 1) + node[2] }

fn Model.add_piece(
  edit self,
  mesh: Mesh,
  wind: Vec3<F64>,
  potential: Field,
  box: Node,
  corner: Int,
) {
  var edges = [wind; 3], rises = [0.0; 3], starts = [box; 3]
  for axis in 0..3 {
    for other in 0..3 {
      if other != axis { starts[axis][other] += (corner >> other) & 1 }
    }

    var end = copy starts[axis]
    end[axis] += 1
    edges[axis] = position(mesh, end) - position(mesh, starts[axis])
    rises[axis] = multiplier(potential, end) - multiplier(potential, starts[axis])
  }

  areas = [edges[1].cross(edges[2]), edges[2].cross(edges[0]), edges[0].cross(edges[1])]
  volume = areas[0].dot(edges[0])
  var change = Vec3.zero<F64>()
  for axis in 0..3 { change += areas[axis].scale(rises[axis] / volume) }
  change.z /= mesh.vertical_cost
  for axis in 0..3 {
    @onward[@index(starts[axis])][axis] += areas[axis].dot(wind + change) / 8.0
  }
}

fn model_of(mesh: Mesh, wind: Vec3<F64>, potential: Field) -> Model {
  var model = Model {
    columns: potential.columns,
    onward: List.filled(potential.cells.size * (layers + 1), [0.0; 3]),
  }

  for row in 0..potential.rows - 1 {
    for column in 0..potential.columns - 1 {
      for layer in 0..layers {
        for corner in 0..8 {
          model.add_piece(mesh, wind, potential, [column, row, layer], corner)
        }
      }
    }
  }

  model
}

// A Flow conserves air, so a model that matches it on every face does too.
fn expect_smallest_change(ground: Terrain, stability: Stability, from: F64) {
  mesh = Mesh(ground, stability)
  heading = heading_from(from)
  Solution { potential, flow: solved, .. } = solve(mesh, heading)
  model = model_of(mesh, Vec3.of(heading, 0.0), potential)
  for row in 1..potential.rows - 1 {
    for column in 1..potential.columns - 1 {
      stack = solved.stack(column, row)
      for layer in 0..layers {
        [east, north, up] = model.onward[model.index([column, row, layer])]
        west = model.onward[model.index([column - 1, row, layer])][0]
        south = model.onward[model.index([column, row - 1, layer])][1]
        expect (F64(stack.east[layer]) * solved.unit - east).abs() < 1e-9
        expect (F64(stack.west[layer]) * solved.unit - west).abs() < 1e-9
        expect (F64(stack.north[layer]) * solved.unit - north).abs() < 1e-9
        expect (F64(stack.south[layer]) * solved.unit - south).abs() < 1e-9
        expect (F64(stack.up[layer + 1]) * solved.unit - up).abs() < 1e-4
      }
    }
  }
}

test "the flow is the smallest change that conserves air" (
  crags: Crags,
  stability: Stability,
  from: u8,
) {
  expect_smallest_change(crags.terrain(), stability, F64(from) * 1.4)
}

test "it's the smallest change on a larger grid too, with its wider apron" {
  (columns, rows, stability, from) =
    each((41, 26, Stability.unstable, 205.0), (9, 70, Stability.very_stable, 70.0))
  gullies = samples.shaped(columns, rows, (x, y) => {
    cliff = if x + y > 35.0 { 80.0 } else { 0.0 }
    2000.0 + cliff + 0.4 * y + 30.0 * (x / 17.0).sin() * (y / 29.0).cos()
  })

  expect_smallest_change(gullies, stability, from)
}

test "a search that runs out of rounds fails, and doesn't return a rough answer" {
  mesh = Mesh(samples.shaped(4, 4, (x, y) => x * y / 10.0), :neutral)
  expect find_potential(mesh, equations.forecast_outflow(mesh, vec2(1.0, 0.0)), 1) fails :unsettled
}

test "a wind that doesn't conserve air is never made into a Solution" {
  mesh = Mesh(samples.shaped(4, 4, (x, _) => x / 100.0), :neutral)
  untouched = equations.field(mesh, (_, _) => equations.zeros)
  expect Solution(mesh, vec2(1.0, 0.0), untouched) fails :unbalanced
}

test "a NaN is never taken for a solution" {
  mesh = Mesh(samples.shaped(1, 1, (_, _) => 0.0), :neutral)
  broken = equations.field(mesh, (_, _) => [F64.nan(); layers])
  expect not is_solution(mesh, broken, equations.forecast_outflow(mesh, vec2(1.0, 0.0)))
}

test "a hill is solved in a few rounds" {
  hill = samples.shaped(40, 30, (x, y) => 60.0 * (-(x * x + y * y) / 8000.0).exp())
  mesh = Mesh(hill, each(Stability.all))
  _ = find_potential(mesh, equations.forecast_outflow(mesh, vec2(0.6, 0.8)), 15)
}
