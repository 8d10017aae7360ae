// Solves the equations by preconditioned conjugate gradients, and turns the answer into a Flow.
import math
import parallel
import vectors { Vec2 }
import ./balance
import ./equations { Field }
import ./flow { Flow }
import ./grid { Side }
import ./mesh { Mesh, layers }
import ./multigrid

// The most that a cell may be out of balance, as a share of the wind through an area like its
// floor. A Flow makes up that difference in its vertical wind.
const tolerance = 1e-6

// Real mountains take 10 to 20 rounds, and random spikes a few hundred.
const max_rounds = 2000

pub type SolveError = unsettled | unbalanced

pub SolveError is Shown {
  fn text(self) -> Text {
    match self {
      :unsettled => "the wind couldn't be solved, since the ground is too jagged for its cell size"
      :unbalanced => "the wind that was solved doesn't conserve air"
    }
  }
}

// The wind for a forecast of speed 1. The report has nothing else to read a wind from.
pub type Solution {
  pub readonly mesh: Mesh,
  heading: Vec2<F64>,
  pub readonly potential: Field,
  pub readonly flow: Flow,
}
  // Its vertical wind is the one that keeps air out of the ground, and neither makes nor loses any.
  claim balance.holds(@mesh, @heading, @potential, @flow)

fn Solution.new(mesh: Mesh, heading: Vec2<F64>, take potential: Field) -> Solution {
  flows = Flow(sides(mesh, heading, potential, :east), sides(mesh, heading, potential, :north))
  if not balance.holds(mesh, heading, potential, flows) { fail SolveError.unbalanced }
  Solution { mesh, heading, potential, flow: flows }
}

// Returns the flow that conserves air and is nearest to a uniform wind of speed 1.
pub fn solve(mesh: Mesh, heading: Vec2<F64>) -> Solution {
  potential = find_potential(mesh, equations.forecast_outflow(mesh, heading), max_rounds)
  Solution(mesh, heading, potential)
}

// Returns the air through one side of each stack. Walls within the outermost ring are left at zero.
fn sides(mesh: Mesh, heading: Vec2<F64>, potential: Field, side: Side) -> Field {
  grid.filled_by(potential.columns, potential.rows, (column, row) => {
    if mesh.is_inside(column, row)
        or mesh.is_inside(column + side.column_step, row + side.row_step) {
      equations.side_outflow(mesh, heading, potential, column, row, side)
    } else {
      equations.zeros
    }
  })
}

// Returns the potential that draws `wanted` into each cell.
fn find_potential(mesh: Mesh, wanted: Field, rounds: Int) -> Field {
  claim if succeeds { is_solution(mesh, result, wanted) }

  var potential = search(mesh, wanted, rounds)
  if is_solution(mesh, potential, wanted) { return potential }

  // Beside a sheer cliff, the search's own rounding adds up to more than the tolerance. A second
  // search for what's left has small numbers to work with, and so gets much closer.
  rest = search(mesh, equations.shortfall(mesh, potential, wanted), rounds)
  blend(edit potential, 1.0, rest, 1.0)
  if not is_solution(mesh, potential, wanted) { fail SolveError.unsettled }
  potential
}

fn is_solution(mesh: Mesh, potential: Field, wanted: Field) -> Bool {
  is_within(mesh, equations.shortfall(mesh, potential, wanted), tolerance)
}

// A NaN isn't within any limit.
fn is_within(mesh: Mesh, shortfall: Field, limit: F64) -> Bool {
  for row in 1..shortfall.rows - 1 {
    for column in 1..shortfall.columns - 1 {
      allowed = limit * mesh.floor_area(column, row)
      if not shortfall.at(column, row).all(air => air.abs() <= allowed) { return false }
    }
  }

  true
}

fn search(mesh: Mesh, wanted: Field, rounds: Int) -> Field {
  levels = multigrid.levels_below(mesh)
  blank = equations.field(mesh, (_, _) => equations.zeros)
  var potential = copy blank, direction = copy blank, shortfall = copy wanted, last_size = 1.0
  for _ in 0..rounds {
    // Aim lower than the tolerance, since rounding makes this running shortfall drift.
    if is_within(mesh, shortfall, tolerance / 2.0) { break }

    guess = multigrid.guess(mesh, levels, shortfall)
    size = dot(shortfall, guess)
    blend(edit direction, size / last_size, guess, 1.0)
    last_size = size

    drawn = equations.field(mesh, (column, row) => equations.inflow(mesh, direction, column, row))
    step = size / dot(direction, drawn)
    blend(edit potential, 1.0, direction, step)
    blend(edit shortfall, 1.0, drawn, -step)
  }

  potential
}

fn dot(a: Field, b: Field) -> F64 {
  math.sum(parallel.filled_by(a.cells.size, at => math.dot(a.cells[at], b.cells[at])))
}

// Sets `field` to `field × keep + other × add`.
fn blend(edit field: Field, keep: F64, other: Field, add: F64) {
  field.cells.parallel_each((at, edit stack) => {
    for layer in 0..layers {
      stack[layer] = stack[layer] * keep + other.cells[at][layer] * add
    }
  })
}
