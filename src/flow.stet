// The air that passes through each face of the mesh. It's counted in whole units, so that no
// rounding can create or lose any.
import ./grid { Grid }
import ./mesh { Layers, layers }

const max_flux = 1 << 50

// The air through one face, counted toward the east or the north.
pub type Flux = Int where -max_flux <= it <= max_flux

// The faces between two stacks, from the ground up.
pub type Faces = [Flux; layers]

// Marks which of a stack's floors is the ground. No other face touches it.
pub const ground = 0

// The air through every face of one stack of cells. `up[layer]` rises through that cell's floor,
// and `up[layer + 1]` through its ceiling.
pub type Stack {
  pub readonly west: Faces,
  pub readonly east: Faces,
  pub readonly south: Faces,
  pub readonly north: Faces,
  pub readonly up: [Int; layers + 1],
}
  // Air never passes through the ground.
  claim @up[ground] == 0

  // What enters a cell leaves it.
  claim every layer in 0..layers {
    @west[layer] + @south[layer] + @up[layer] == @east[layer] + @north[layer] + @up[layer + 1]
  }

// Whatever comes in through a stack's sides has to rise, so the sides decide the rest.
fn Stack.new(west: Faces, east: Faces, south: Faces, north: Faces) -> Stack {
  claim result.west == west and result.east == east
  claim result.south == south and result.north == north

  var up = [0; layers + 1]
  for layer in 0..layers {
    up[layer + 1] = up[layer] + west[layer] - east[layer] + south[layer] - north[layer]
  }

  Stack { west, east, south, north, up }
}

pub type Flow {
  east: Grid<Faces>,  // through the east side of each stack
  north: Grid<Faces>,
  pub readonly unit: F64,  // the size of a Flux of 1, as an area times a speed
}

// Rounds finite flows through the east and north side of each stack to about 15 digits of the
// largest.
pub fn Flow.new(east: Grid<Layers>, north: Grid<Layers>) -> Flow {
  var largest = 1.0
  for faces in east.cells {
    for flux in faces { largest = max(largest, flux.abs()) }
  }

  for faces in north.cells {
    for flux in faces { largest = max(largest, flux.abs()) }
  }

  unit = largest / F64(max_flux)
  Flow { east: rounded(east, unit), north: rounded(north, unit), unit }
}

fn rounded(sides: Grid<Layers>, unit: F64) -> Grid<Faces> {
  sides.map(fluxes => {
    var faces: Faces = [0; layers]
    for layer, flux in fluxes { faces[layer] = in_units(flux, unit) }
    faces
  })
}

fn in_units(flux: F64, unit: F64) -> Flux {
  (flux / unit).round().to_int(-max_flux, max_flux) else panic("the unit fits the largest flow")
}

// Returns true if all four sides of a stack are known.
pub fn Flow.has(self, column: Int, row: Int) -> Bool {
  column > 0 and row > 0 and @east.has(column, row) and @north.has(column, row)
}

pub fn Flow.stack(self, column: Int, row: Int) -> Stack {
  require @has(column, row)

  claim never panics
  claim result.west == @east.at(column - 1, row) and result.east == @east.at(column, row)
  claim result.south == @north.at(column, row - 1) and result.north == @north.at(column, row)

  Stack(
    @east.at(column - 1, row),
    @east.at(column, row),
    @north.at(column, row - 1),
    @north.at(column, row),
  )
}

// No air is created or lost between two stacks.
pub proof fn neighbors_agree(flow: Flow, column: Size, row: Size) {
  require flow.has(column, row)

  claim if flow.has(column + 1, row) {
    flow.stack(column, row).east == flow.stack(column + 1, row).west
  }

  claim if flow.has(column, row + 1) {
    flow.stack(column, row).north == flow.stack(column, row + 1).south
  }
}

test "air that slows down rises, and air that speeds up sinks" {
  east = grid.filled_by(3, 2, (column, _) => [if column == 1 { 3.0 } else { 4.0 }; layers])
  flow = Flow(east, grid.filled_by(3, 2, (_, _) => [-1.0; layers]))
  for layer in 0..=layers {
    expect F64(flow.stack(1, 1).up[layer]) * flow.unit == F64(layer)
    expect F64(flow.stack(2, 1).up[layer]) * flow.unit == -F64(layer)
  }
}
