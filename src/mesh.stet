// Divides the air into cells. A stack of them stands on each height of the grid, and reaches up to
// a level lid. Its layers follow the ground, and are thinnest there.
//
// Each cell surrounds a node, and the lowest node is on the ground, so the floor of the lowest cell
// is the ground itself. The lid and the outermost ring of stacks are open to the air outside.
//
// Lengths are measured in the grid's cells, and not in meters.
import ./forecast { Stability }
import ./grid { Grid, Side }
import ./terrain { Terrain }

pub const layers = 20

// A number for each cell of a stack, from the ground up.
pub type Layers = [F64; layers]

pub inline fn per_layer(value: fn(Int) -> F64) -> Layers {
  var values = [0.0; layers]
  for layer in 0..layers { values[layer] = value(layer) }
  values
}

// The least distance from the summit to the lid, in meters.
const min_headroom = 100.0

// Where the stacks stand along one side of the mesh, in rising order.
pub data Axis { positions: List<Int> }

// Returns the distance from a stack to the next one.
pub fn Axis.gap(self, at: Int) -> F64 { F64(@positions[at + 1] - @positions[at]) }

// Returns the width of a stack, which reaches halfway to each of its neighbors.
pub fn Axis.width(self, at: Int) -> F64 { (@gap(at - 1) + @gap(at)) / 2.0 }

// Surrounds `count` stacks with `apron` more on each side, whose gaps double as they go out.
fn axis_with_apron(count: Size, apron: Size) -> Axis {
  before = List.filled_by(apron, at => 1 - (1 << (apron - at)))
  after = List.filled_by(apron, at => count - 2 + (2 << at))
  Axis { positions: before + List.filled_by(count, at => at) + after }
}

// The layers of any stack, as shares of its depth.
pub data Layering {
  height: [F64; layers + 1],  // of each node above the ground, and last of the lid
  gap: Layers,                // from each node to the one above
  thickness: Layers,          // of each cell
  tilt: [F64; layers + 1],    // the share of the ground's slope that's left at each node
}

// Each gap is `growth` times the one below it.
fn Layering.new(growth: F64) -> Layering {
  var height = [0.0; layers + 1], tilt = [1.0; layers + 1]
  for at in 1..=layers {
    height[at] = (growth.powi(at) - 1.0) / (growth.powi(layers) - 1.0)
    tilt[at] = 1.0 - height[at]
  }

  gap = per_layer(at => height[at + 1] - height[at])
  thickness = per_layer(at => (height[at + 1] - height[max(at - 1, 0)]) / 2.0)
  Layering { height, gap, thickness, tilt }
}

pub data Mesh {
  xs: Axis,
  ys: Axis,
  depths: Grid<F64>,  // from the ground up to the lid
  layering: Layering,
  vertical_cost: F64,
}

// Returns the height from the lowest ground to the summit.
fn relief(terrain: Terrain) -> F64 { (terrain.highest() - terrain.lowest()) / terrain.cell_size }

// Returns how far the lid has to be above the summit, if it's to leave the mountain's wind alone.
// Ground disturbs the air as far as it's wide, and several times as far as it's high.
fn clearance(terrain: Terrain, stability: Stability) -> F64 {
  extent = F64(max(terrain.heights.columns, terrain.heights.rows))

  // No mountain is over twice as high as it's wide. The cap keeps a grid of spikes to a small mesh.
  max(extent / stretch(stability), 4.0 * min(relief(terrain), 2.0 * extent))
}

// Stable air flows as neutral air would if every height were this many times as great.
fn stretch(stability: Stability) -> F64 { stability.vertical_cost.sqrt() }

// Returns how many stacks lie beyond each edge of the grid. They carry on at the heights of the
// edge, and put the open sides as far away, for the air, as the lid is.
pub fn apron(terrain: Terrain, stability: Stability) -> Size {
  reach = clearance(terrain, stability) * stretch(stability)
  var stacks = 2
  while F64(1 << stacks) < reach.round() { stacks += 1 }
  stacks
}

pub fn Mesh.new(terrain: Terrain, stability: Stability) -> Mesh {
  heights = terrain.heights
  margin = apron(terrain, stability)
  xs = axis_with_apron(heights.columns, margin)
  ys = axis_with_apron(heights.rows, margin)

  // A bump that's one cell wide disturbs the air up to about this height.
  bump_reach = 1.0 / stretch(stability)
  (summit, rise) = (terrain.highest(), relief(terrain))
  headroom = max(max(clearance(terrain, stability), rise), min_headroom / terrain.cell_size)

  depths = grid.filled_by(xs.positions.size, ys.positions.size, (column, row) => {
    height = heights.nearest(column - margin, row - margin)
    headroom + (summit - height) / terrain.cell_size
  })

  // This makes the lowest gap a fraction of `bump_reach`.
  growth = (1.0 + (headroom + rise) / bump_reach).pow(1.0 / F64(layers))
  Mesh { xs, ys, depths, layering: Layering(growth), vertical_cost: stability.vertical_cost }
}

// Returns false for the outermost ring, which stands for the air outside.
pub fn Mesh.is_inside(self, column: Int, row: Int) -> Bool {
  0 < column < @depths.columns - 1 and 0 < row < @depths.rows - 1
}

pub fn Mesh.floor_area(self, column: Int, row: Int) -> F64 { @xs.width(column) * @ys.width(row) }

// The boundary between a stack and its neighbor.
pub data Wall {
  width: F64,
  depth: F64,
  gap: F64,    // from the stack to its neighbor
  slope: F64,  // of the ground, toward the neighbor
}

pub fn Wall.area(self) -> F64 { @width * @depth }

pub inline fn Mesh.wall(self, column: Int, row: Int, side: Side) -> Wall {
  (width, gap) = match side {
    :west => (@ys.width(row), @xs.gap(column - 1))
    :east => (@ys.width(row), @xs.gap(column))
    :south => (@xs.width(column), @ys.gap(row - 1))
    :north => (@xs.width(column), @ys.gap(row))
  }

  near = @depths.at(column, row)
  far = @depths.at(column + side.column_step, row + side.row_step)
  Wall { width, depth: (near + far) / 2.0, gap, slope: (near - far) / gap }
}
