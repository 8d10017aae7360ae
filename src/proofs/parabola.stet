// Lemmas about blends and parabolas, in floats. Each bound leaves room for rounding.
import ./rounding { is_share, mix }

// The parabola that has these values at 0, 1/2 and 1.
pub spec fn through(first: F64, middle: F64, last: F64, u: F64) -> F64 {
  opaque

  first + (last - first) * u - 2.0 * (first + last - 2.0 * middle) * u * (1.0 - u)
}

// Moving the three values a little moves the parabola a little.
pub proof fn is_steady(first: F64, middle: F64, last: F64, a: F64, b: F64, c: F64, u: F64) {
  require first.abs() <= 3000.0, middle.abs() <= 3000.0, last.abs() <= 3000.0, 0.0 <= u <= 1.0
  require (first - a).abs() <= 3e-4, (middle - b).abs() <= 3e-4, (last - c).abs() <= 3e-4

  claim (through(first, middle, last, u) - through(a, b, c, u)).abs() <= 3.5e-3
}

proof fn stays_under_by_bend(first: F64, middle: F64, last: F64, u: F64) {
  require first.abs() <= 3000.0, middle.abs() <= 3000.0, last.abs() <= 3000.0, 0.0 <= u <= 1.0
  require first + last - 2.0 * middle >= 0.0

  claim through(first, middle, last, u) <= max(first, last) + 1e-4
}

proof fn stays_over_by_bend(first: F64, middle: F64, last: F64, u: F64) {
  require first.abs() <= 3000.0, middle.abs() <= 3000.0, last.abs() <= 3000.0, 0.0 <= u <= 1.0
  require first + last - 2.0 * middle <= 0.0

  claim through(first, middle, last, u) >= min(first, last) - 1e-4
}

// A parabola that bends too little to turn stays between its ends.
pub proof fn has_no_turn(first: F64, middle: F64, last: F64, u: F64) {
  require first.abs() <= 3000.0, middle.abs() <= 3000.0, last.abs() <= 3000.0, 0.0 <= u <= 1.0
  require 2.0 * (first + last - 2.0 * middle).abs() <= (first - last).abs() + 1e-5

  claim through(first, middle, last, u).abs() <= max(first.abs(), last.abs()) + 1e-4

  spec bend = first + last - 2.0 * middle
  spec early = last - first - 2.0 * bend * (1.0 - u)
  spec late = last - first + 2.0 * bend * u
  spec value = through(first, middle, last, u)
  prove (bend * u).abs() <= bend.abs() + 1e-9
  prove (bend * (1.0 - u)).abs() <= bend.abs() + 1e-9
  prove (value - first - early * u).abs() <= 1e-8
  prove (last - value - late * (1.0 - u)).abs() <= 1e-8
  rounding.scaled(early, u)
  rounding.scaled(late, 1.0 - u)
  if first <= last {
    prove early >= -2e-5
    prove late >= -2e-5
    prove value >= first - 5e-5
    prove value <= last + 5e-5
  } else {
    prove early <= 2e-5
    prove late <= 2e-5
    prove value <= first + 5e-5
    prove value >= last - 5e-5
  }
}

// One that turns is furthest from zero at an end, or where it turns.
pub proof fn peaks_at_its_turn(first: F64, middle: F64, last: F64, u: F64, turn: F64) {
  require first.abs() <= 3000.0, middle.abs() <= 3000.0, last.abs() <= 3000.0, 0.0 <= u <= 1.0
  require 0.0 <= turn <= 1.0
  require (4.0 * (first + last - 2.0 * middle) * (turn - 0.5) - (first - last)).abs() <= 1e-6

  claim through(first, middle, last, u).abs()
    <= max(max(first.abs(), last.abs()), through(first, middle, last, turn).abs()) + 2e-4

  spec bend = first + last - 2.0 * middle
  spec square = (u - turn) * (u - turn)
  prove 0.0 <= square <= 1.0
  rounding.scaled(bend, square)
  prove (
    through(first, middle, last, u) - through(first, middle, last, turn) - 2.0 * (bend * square)
  ).abs() <= 1e-5
  if bend >= 0.0 {
    stays_under_by_bend(first, middle, last, u)
  } else {
    stays_over_by_bend(first, middle, last, u)
  }
}

// The values at the four corners of a square.
pub data Square { southwest: F64, southeast: F64, northwest: F64, northeast: F64 }

pub spec fn Square.is_modest(self) -> Bool {
  @southwest.abs() <= 2100.0
    and @southeast.abs() <= 2100.0
    and @northwest.abs() <= 2100.0
    and @northeast.abs() <= 2100.0
}

pub spec fn Square.at(self, east: F64, north: F64) -> F64 {
  opaque

  (@southwest * (1.0 - east) + @southeast * east) * (1.0 - north)
    + (@northwest * (1.0 - east) + @northeast * east) * north
}

pub proof fn is_bounded(square: Square, x: F64, y: F64) {
  require square.is_modest(), is_share(x), is_share(y)
  claim square.at(x, y).abs() <= 2200.0

  rounding.weighed(
    square.southwest * (1.0 - x) + square.southeast * x,
    square.northwest * (1.0 - x) + square.northeast * x,
    y,
    2101.0,
  )
}

pub proof fn is_smooth(square: Square, x: F64, y: F64, near_x: F64, near_y: F64) {
  require square.is_modest(), is_share(x), is_share(y), is_share(near_x), is_share(near_y)
  require (x - near_x).abs() <= 3e-9, (y - near_y).abs() <= 3e-9

  claim (square.at(x, y) - square.at(near_x, near_y)).abs() <= 1e-4
}

// Along any straight line, a square's blend is a parabola.
pub proof fn along_a_line(square: Square, x0: F64, y0: F64, x1: F64, y1: F64, u: F64) {
  require square.is_modest(), is_share(x0), is_share(y0), is_share(x1), is_share(y1)
  require 0.0 <= u <= 1.0

  claim (
    square.at(mix(x0, x1, u), mix(y0, y1, u)) - through(
      square.at(x0, y0),
      square.at(mix(x0, x1, 0.5), mix(y0, y1, 0.5)),
      square.at(x1, y1),
      u,
    )
  ).abs() <= 1e-6
}

// Two squares that share a side agree along it.
pub proof fn meet_east(west: Square, east: Square, y: F64) {
  require west.is_modest(), east.is_modest(), is_share(y)
  require identical(west.southeast, east.southwest), identical(west.northeast, east.northwest)

  claim (west.at(1.0, y) - east.at(0.0, y)).abs() <= 1e-8
  claim (east.at(0.0, y) - west.at(1.0, y)).abs() <= 1e-8
}

pub proof fn meet_north(south: Square, north: Square, x: F64) {
  require south.is_modest(), north.is_modest(), is_share(x)
  require identical(south.northwest, north.southwest), identical(south.northeast, north.southeast)

  claim (south.at(x, 1.0) - north.at(x, 0.0)).abs() <= 1e-8
  claim (north.at(x, 0.0) - south.at(x, 1.0)).abs() <= 1e-8
}
