// The wind near the ground, which is what moves snow and swings chairs.
import vectors { Vec2, Vec3, vec2 }
import ./equations
import ./forecast { Bearing, Forecast, Speed, Stability, heading_from }
import ./grid { Grid }
import ./mesh { Mesh }
import ./solver { Solution, SolveError }
import ./terrain { Terrain }

// In meters above the ground. Forecasts are given for this height, and chairs hang at about it.
pub const reading_height = 10.0

// The wind over each cell of the terrain, in meters a second toward the east, the north and the
// sky.
pub type Winds = Grid<Vec3<F64>>

// The winds that a forecast gives alone: its pattern, at its speed.
pub spec fn alone(terrain: Terrain, forecast: Forecast) -> Winds fails SolveError {
  at_speed(pattern(terrain, forecast.from, forecast.stability), forecast.speed)
}

pub spec fn are_from(winds: Winds, terrain: Terrain, forecast: Forecast) -> Bool {
  alone(terrain, forecast) returns own and identical(winds, own)
}

pub fn near_ground(terrain: Terrain, forecast: Forecast) -> Winds {
  claim if succeeds { are_from(result, terrain, forecast) }

  at_speed(pattern(terrain, forecast.from, forecast.stability), forecast.speed)
}

// Returns the wind in a forecast of speed 1.
pub fn pattern(terrain: Terrain, from: Bearing, stability: Stability) -> Winds {
  solved = solver.solve(Mesh(terrain, stability), heading_from(from))
  margin = mesh.apron(terrain, stability)
  height = reading_height / terrain.cell_size
  grid.filled_by(terrain.heights.columns, terrain.heights.rows, (column, row) => {
    at_height(solved, column + margin, row + margin, height)
  })
}

// The equations are linear, so a pattern only has to be scaled.
pub fn at_speed(unit: Winds, speed: Speed) -> Winds { unit.map(each => each.scale(speed)) }

// Blends the horizontal winds of the four cells around a place, which is given in cells from the
// first one's center. The outer half of a cell on the edge has that cell's wind.
pub fn between_cells(winds: Winds, place: Vec2<F64>) -> Vec2<F64> {
  column = place.x.floor().to_int() else panic("the place is on the grid")
  row = place.y.floor().to_int() else panic("the place is on the grid")
  (east, north) = (place.x - F64(column), place.y - F64(row))
  lower = winds.nearest(column, row).scale(1.0 - east) + winds.nearest(column + 1, row).scale(east)
  upper = winds.nearest(column, row + 1).scale(1.0 - east)
    + winds.nearest(column + 1, row + 1).scale(east)
  (lower.scale(1.0 - north) + upper.scale(north)).xy()
}

fn at_height(solved: Solution, column: Int, row: Int, height: F64) -> Vec3<F64> {
  air = solved.mesh
  share = height / air.depths.at(column, row)
  layer = air.layering.height.partition_point(node => node <= share) - 1
  upper_weight = (share - air.layering.height[layer]) / air.layering.gap[layer]
  lower = at_node(solved, column, row, layer)
  upper = at_node(solved, column, row, layer + 1)
  lower.scale(1.0 - upper_weight) + upper.scale(upper_weight)
}

fn at_node(solved: Solution, column: Int, row: Int, layer: Int) -> Vec3<F64> {
  air = solved.mesh

  // The horizontal wind is the mean of the speeds through opposite faces.
  stack = solved.flow.stack(column, row)
  level = vec2(
    F64(stack.west[layer]) / air.wall(column, row, :west).area()
      + F64(stack.east[layer]) / air.wall(column, row, :east).area(),
    F64(stack.south[layer]) / air.wall(column, row, :south).area()
      + F64(stack.north[layer]) / air.wall(column, row, :north).area(),
  ).scale(solved.flow.unit / (2.0 * air.layering.thickness[layer]))

  // The vertical wind could be had from this too, as the flow across the layer plus the climb along
  // it. But beside a cliff those are huge and nearly cancel, and their sum is mostly error. So
  // balance.stet takes the climb a wall at a time, and checks that the faces agree with this wind.
  Vec3.of(level, equations.vertical_wind(air, solved.potential, column, row, layer))
}
