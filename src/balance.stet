// Checks that the wind which the report reads conserves air, and sends none through the ground.
//
// A Flow does both by construction: whatever its side flows are, its vertical ones make up the
// difference. But the report takes only the horizontal wind from there, and the vertical wind from
// the potential. The two belong together only if that vertical wind is the one that the Flow needs.
import parallel
import vectors { Vec2 }
import ./equations { Field, zeros }
import ./flow { Flow }
import ./grid { Side }
import ./mesh { Layers, Mesh, layers, per_layer }

// The most that a vertical wind may be off, as a share of the forecast wind. What the solver leaves
// in each cell adds up from the ground to the lid, and can reach a fifth of this.
const tolerance = 1e-4

// The forecast wind is `heading`, whose speed is 1.
pub fn holds(mesh: Mesh, heading: Vec2<F64>, potential: Field, flow: Flow) -> Bool {
  parallel
    .filled_by(mesh.depths.cells.size, at => {
      (column, row) = (at % mesh.depths.columns, at / mesh.depths.columns)
      not mesh.is_inside(column, row) or holds_in_stack(mesh, heading, potential, flow, column, row)
    })
    .all(is_balanced => is_balanced)
}

fn holds_in_stack(
  mesh: Mesh,
  heading: Vec2<F64>,
  potential: Field,
  flow: Flow,
  column: Int,
  row: Int,
) -> Bool {
  floor_area = mesh.floor_area(column, row)
  up = flow.stack(column, row).up
  climbing = climbing_air(mesh, heading, potential, column, row)

  // Air rises by crossing a cell's ceiling, and by running up along it.
  at_ceiling = per_layer(layer => (F64(up[layer + 1]) * flow.unit + climbing[layer]) / floor_area)

  // Each cell has four side flows, and each of those was rounded by up to half a unit.
  allowed = tolerance + F64(2 * layers) * flow.unit / floor_area
  gap = mesh.layering.gap
  for layer in 0..layers {
    below = max(layer - 1, 0)
    needed =
      (gap[below] * at_ceiling[below] + gap[layer] * at_ceiling[layer]) / (gap[below] + gap[layer])
    reported = equations.vertical_wind(mesh, potential, column, row, layer)
    if not ((reported - needed).abs() <= allowed) { return false }  // A NaN fails too.
  }

  true
}

// Returns how much air rises at each cell's ceiling just by following its slope.
fn climbing_air(mesh: Mesh, heading: Vec2<F64>, potential: Field, column: Int, row: Int) -> Layers {
  near = potential.at(column, row)
  gradient = per_layer(layer => {
    above = if layer + 1 < layers { near[layer + 1] } else { 0.0 }
    (above - near[layer]) / (mesh.depths.at(column, row) * mesh.layering.gap[layer])
  })

  var climbing = zeros
  for side in Side.all {
    wall = mesh.wall(column, row, side)
    far = potential.at(column + side.column_step, row + side.row_step)
    for layer in 0..layers {
      // A ceiling lies between two nodes. The lid is level, so nothing climbs along that.
      for node in layer..min(layer + 2, layers) {
        slope = wall.slope * mesh.layering.tilt[node]
        change = (far[node] - near[node]) / wall.gap - slope * gradient[layer]
        outward = heading.dot(side.direction()) + change
        climbing[layer] += outward * slope * wall.width * wall.gap / 4.0
      }
    }
  }

  climbing
}
