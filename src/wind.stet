// The wind near the ground, which is what moves snow and swings chairs.
import vectors { Vec3, vec2 }
import ./flow { Flow, Stack }
import ./forecast { Forecast }
import ./grid { Grid }
import ./mesh { Mesh }
import ./solver
import ./terrain { Terrain }

// In meters above the ground. Forecasts are given for this height, and chairs hang at about it.
pub const reading_height = 10.0

// The wind over each cell of the terrain, in meters a second toward the east, the north and the
// sky.
pub type Winds = Grid<Vec3<F64>>

pub fn near_ground(terrain: Terrain, forecast: Forecast) -> Winds {
  air = Mesh(terrain, forecast.stability)
  solved = solver.solve(air, forecast.heading())
  margin = mesh.apron(terrain)
  height = reading_height / terrain.cell_size

  // The equations are linear, so the flow for a speed of 1 only has to be scaled.
  grid.filled_by(terrain.heights.columns, terrain.heights.rows, (column, row) => {
    at_height(air, solved, column + margin, row + margin, height).scale(forecast.speed)
  })
}

fn at_height(air: Mesh, solved: Flow, column: Int, row: Int, height: F64) -> Vec3<F64> {
  share = height / air.depths.at(column, row)
  layer = air.layering.height.partition_point(node => node <= share) - 1
  upper_weight = (share - air.layering.height[layer]) / air.layering.gap[layer]
  stack = solved.stack(column, row)
  lower = at_node(air, stack, column, row, layer).scale(1.0 - upper_weight)
  upper = at_node(air, stack, column, row, layer + 1).scale(upper_weight)
  (lower + upper).scale(solved.unit)
}

// Averages the speeds through a cell's opposite faces. The result is in the Flow's unit.
fn at_node(air: Mesh, stack: Stack, column: Int, row: Int, layer: Int) -> Vec3<F64> {
  (west, east) = (air.wall(column, row, :west), air.wall(column, row, :east))
  (south, north) = (air.wall(column, row, :south), air.wall(column, row, :north))
  level = vec2(
    F64(stack.west[layer]) / west.area() + F64(stack.east[layer]) / east.area(),
    F64(stack.south[layer]) / south.area() + F64(stack.north[layer]) / north.area(),
  ).scale(0.5 / air.layering.thickness[layer])

  // Air rises by following its layer uphill, and by crossing it. The lowest node is on the ground.
  uphill =
    vec2(east.slope - west.slope, north.slope - south.slope).scale(air.layering.tilt[layer] / 2.0)
  crossing = if layer == flow.ground { 0 } else { (stack.up[layer] + stack.up[layer + 1]) / 2 }
  Vec3.of(level, level.dot(uphill) + F64(crossing) / air.floor_area(column, row))
}
