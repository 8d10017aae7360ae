// Guesses a potential quickly, by one multigrid V-cycle. Solving a stack at a time settles the fine
// detail, and ever coarser meshes settle the broad shapes. The guess only affects how soon the
// solver finishes, but it has to stay a symmetric, positive and linear function of what's wanted.
import ./equations { Field, zeros }
import ./grid
import ./mesh { Axis, Layers, Mesh, layers }

// A stack on another mesh's axis, and how much of its value to take.
data Share { at: Int, weight: F64 }

// For each stack of one axis, the stacks of another that its value comes from.
type Shares = List<List<Share>>

data Transfer { columns: Shares, rows: Shares }

// A coarser mesh, and the ways to it from the next finer one and back.
pub type Level { mesh: Mesh, down: Transfer, up: Transfer }

// Returns coarser and coarser meshes, down to one with a single stack inside.
pub fn levels_below(finest: Mesh) -> List<Level> {
  var levels = List<Level>(), fine = copy finest, min_gap = 2
  while fine.depths.cells.size > 9 {
    level = coarsened(fine, min_gap)
    fine = level.mesh
    levels.push(level)
    min_gap *= 2
  }

  levels
}

fn coarsened(fine: Mesh, min_gap: Int) -> Level {
  (xs, ys) = (thinned(fine.xs, min_gap), thinned(fine.ys, min_gap))
  up = Transfer { columns: interpolation(xs, fine.xs), rows: interpolation(ys, fine.ys) }
  down = Transfer { columns: transposed(up.columns, xs), rows: transposed(up.rows, ys) }
  depths = grid.filled_by(xs.positions.size, ys.positions.size, (column, row) => {
    var total = 0.0, weight = 0.0
    for y in down.rows[row] {
      for x in down.columns[column] {
        total += x.weight * y.weight * fine.depths.at(x.at, y.at)
        weight += x.weight * y.weight
      }
    }

    total / weight
  })

  Level { mesh: Mesh { ..fine, xs, ys, depths }, down, up }
}

// Drops stacks that are too close together, but keeps both ends and at least one between them.
fn thinned(axis: Axis, min_gap: Int) -> Axis {
  all = axis.positions
  var positions: List<Int> = [all[0]]
  for position in all[1..all.size - 1] {
    if position - positions[positions.size - 1] >= min_gap { positions.push(position) }
  }

  if positions.size == 1 { positions.push(all[all.size / 2]) }
  positions.push(all[all.size - 1])
  Axis { positions }
}

fn interpolation(coarse: Axis, fine: Axis) -> Shares {
  fine.positions.map(position => {
    at = coarse.positions.partition_point(each => each <= position) - 1
    past = F64(position - coarse.positions[at])
    if past == 0.0 { return [Share { at, weight: 1.0 }] }
    weight = past / coarse.gap(at)
    [Share { at, weight: 1.0 - weight }, Share { at: at + 1, weight }]
  })
}

fn transposed(up: Shares, coarse: Axis) -> Shares {
  var down = List.filled(coarse.positions.size, List<Share>())
  for at, shares in up {
    for share in shares { down[share.at].push(Share { at, weight: share.weight }) }
  }

  down
}

// Returns `start` plus a stack's shares of a field on the other mesh.
simd fn Transfer.add(self, field: Field, column: Int, row: Int, start: Layers) -> Layers {
  var total = start
  for y in @rows[row] {
    for x in @columns[column] {
      stack = field.at(x.at, y.at)
      for layer in 0..layers { total[layer] += x.weight * y.weight * stack[layer] }
    }
  }

  total
}

// Solves every other stack, as on a chessboard. Their neighbors all stay as they are.
fn relaxed(mesh: Mesh, potential: Field, wanted: Field, parity: Int) -> Field {
  equations.field(mesh, (column, row) => {
    if (column + row) % 2 != parity { return potential.at(column, row) }
    equations.solve_stack(mesh, potential, column, row, wanted.at(column, row))
  })
}

// Returns a potential that roughly draws `wanted` into each cell.
pub fn guess(mesh: Mesh, below: [Level], wanted: Field) -> Field {
  var potential = equations.field(mesh, (_, _) => zeros)
  for parity in [0, 1] { potential = relaxed(mesh, potential, wanted, parity) }

  if below.first() is some(level) {
    shortfall = equations.shortfall(mesh, potential, wanted)
    coarse_wanted =
      equations.field(level.mesh, (column, row) => level.down.add(shortfall, column, row, zeros))
    correction = guess(level.mesh, below[1..], coarse_wanted)
    potential = equations.field(
      mesh,
      (column, row) => level.up.add(correction, column, row, potential.at(column, row)),
    )
  }

  for parity in [1, 0] { potential = relaxed(mesh, potential, wanted, parity) }
  potential
}
