// The strongest crosswind along a lift: the horizontal wind at right angles to its line.
part proofs/lifts

import vectors { Vec2, Vec3, vec2 }
import ./places { Limit, Place, Tenths }
import ./proofs/parabola { Square, through }
import ./proofs/rounding { is_share, mix }
import ./terrain { Point, Terrain }
import ./wind { Winds }

// As a rider sees it, going from the lift's first point to its last.
pub type Hand = left | right

// `distance` is in meters from the lift's first point, as measured on the map.
pub data Crosswind { speed: F64, from: Hand, distance: F64 } where speed >= 0.0

// Crosswinds are compared as they're printed, so that a hold never contradicts the table.
pub fn Crosswind.as_printed(self) -> Tenths {
  Tenths.read(@speed.to_fixed(1)) else panic("the wind is finite")
}

pub fn Crosswind.puts_on_hold(self, limit: Limit) -> Bool { @as_printed() >= limit }

pub data LiftOutlook { name: Text, length: F64, strongest: Crosswind }

pub fn assess(lift: Place, ground: Terrain, winds: Winds) -> LiftOutlook {
  claim result.name == lift.name

  // No point of the lift has a stronger crosswind than the one that's reported.
  claim every at in 1..lift.points.size {
    span_at(lift, at, ground).stays_under(winds, result.strongest.speed)
  }

  // Some point has that one.
  claim any at in 1..lift.points.size {
    span_at(lift, at, ground).reaches(winds, result.strongest.speed)
  }

  var peaks = List<Crosswind>(), length = 0.0
  for at in 1..lift.points.size {
    invariant peaks.size == at - 1
    invariant every done, peak in peaks {
      passed = span_at(lift, done + 1, ground)
      passed.stays_under(winds, peak.speed) and passed.reaches(winds, peak.speed)
    }

    span = span_at(lift, at, ground)
    peaks.push(span.peak(winds, length))
    length += span.length
  }

  best = strongest(peaks)
  prove every at, peak in peaks {
    span_at(lift, at + 1, ground).stays_under(winds, best.speed)
  } by {
    stays_under_more(span_at(lift, at + 1, ground), winds, peak.speed, best.speed)
  }

  LiftOutlook { name: lift.name, length, strongest: best }
}

fn strongest(readings: [Crosswind]) -> Crosswind {
  require readings.size > 0

  claim any reading in readings { identical(reading, result) }
  claim every reading in readings { reading.speed <= result.speed }

  var best = readings[0]
  for reading in readings {
    if reading.speed > best.speed { best = reading }
  }

  best
}

// A straight part of a lift. A place on it is given as a share of its length.
type Span {
  start: Vec2<F64>,  // in cells, from the first one's center
  end: Vec2<F64>,
  length: F64,      // in meters
  left: Vec2<F64>,  // a unit vector
} where left.x.abs() <= 1.01 and left.y.abs() <= 1.01

fn Span.new(start: Point, end: Point, ground: Terrain) -> Span {
  require start != end

  (east, north) = (end.x - start.x, end.y - start.y)
  length = east.hypot(north)
  Span {
    start: ground.from_first_center(start),
    end: ground.from_first_center(end),
    length,
    left: vec2(-north / length, east / length),
  }
}

// Returns the span that ends at one of a lift's points.
fn span_at(lift: Place, at: Int, ground: Terrain) -> Span {
  Span(lift.points[at - 1], lift.points[at], ground)
}

// Returns the strongest crosswind on a span that starts `before` meters along its lift.
fn Span.peak(self, winds: Winds, before: F64) -> Crosswind {
  claim @stays_under(winds, result.speed) and @reaches(winds, result.speed)

  shares = @possible_peaks(winds)
  readings = shares.map(share => @reading(share, winds, before))

  best = strongest(readings)
  proof holds_the_peak(self, winds, shares, readings, best)
  best
}

fn Span.reading(self, share: F64, winds: Winds, before: F64) -> Crosswind {
  claim if @is_modest(winds) and 0.0 <= share <= 1.0 { @is_reading(winds, share, result.speed) }

  push = @push_at(share, winds)
  proof if @is_modest(winds) and 0.0 <= share <= 1.0 { reads_the_size(self, winds, share, push) }
  Crosswind {
    speed: push.abs(),
    from: if push > 0.0 { :right } else { :left },
    distance: before + share * @length,
  }
}

// Returns the wind toward the rider's left.
fn Span.push_at(self, share: F64, winds: Winds) -> F64 {
  claim if @is_modest(winds) and 0.0 <= share <= 1.0 {
    (result - @true_push(share, winds)).abs() <= 1e-9
  }

  proof if @is_modest(winds) and 0.0 <= share <= 1.0 { push_is_true(self, winds, share) }
  wind.between_cells(winds, @start + (@end - @start).scale(share)).dot(@left)
}

// Returns every place where the crosswind could be strongest, in order. Between the lines that join
// the cells' centers, the blended wind is a parabola, so it peaks at such a line or at its vertex.
fn Span.possible_peaks(self, winds: Winds) -> List<F64> {
  claim result.size > 0 and every peak in result { 0.0 <= peak <= 1.0 }
  claim if @is_modest(winds) { @are_peaks(winds, result, 1.0) }

  breaks = @breaks()
  var peaks: List<F64> = [0.0]
  for at in 1..breaks.size {
    invariant peaks.size > 0 and identical(peaks[peaks.size - 1], breaks[at - 1])
    invariant if @is_modest(winds) and at > 1 { @are_peaks(winds, peaks, breaks[at - 1]) }

    prove if @is_modest(winds) { @is_in_one_square(breaks[at - 1], breaks[at]) } by {
      // No line of either axis is crossed between two breaks.
      stays_between_lines(@start.x, @end.x, breaks[at - 1], breaks[at], breaks)
      stays_between_lines(@start.y, @end.y, breaks[at - 1], breaks[at], breaks)
    }

    if @vertex(breaks[at - 1], breaks[at], winds) is some(share) { peaks.push(share) }
    peaks.push(breaks[at])
  }

  peaks
}

// Returns the span's ends, and between them each place where it crosses one of those lines.
fn Span.breaks(self) -> List<F64> {
  claim result.size >= 2 and identical(result[0], 0.0) and identical(result[result.size - 1], 1.0)
  claim every share in result { 0.0 <= share <= 1.0 }
  claim every at, share in result {
    every later in at..result.size { share <= result[later] }
  }

  claim has_crossings(result, @start.x, @end.x) and has_crossings(result, @start.y, @end.y)

  var shares = crossings(@start.x, @end.x) + crossings(@start.y, @end.y)
  shares.sort_by(share => share)
  [0.0] + shares + [1.0]
}

// Returns where the wind turns between two breaks, if it does.
fn Span.vertex(self, low: F64, high: F64, winds: Winds) -> F64? {
  claim if result is some(peak) { low < peak < high }
  claim if @is_modest(winds) and @is_in_one_square(low, high) {
    @peaks_at_ends_or(winds, low, high, result)
  }

  middle = (low + high) / 2.0
  (first, last) = (@push_at(low, winds), @push_at(high, winds))
  halfway = @push_at(middle, winds)
  vertex = middle + (high - low) * (first - last) / (4.0 * (first + last - 2.0 * halfway))

  // With no bend, it's infinite or NaN.
  found: F64? = if low < vertex < high { vertex } else { none }
  proof if @is_modest(winds) and @is_in_one_square(low, high) {
    piece_has_its_peak(self, winds, low, high, first, halfway, last, found)
  }

  found
}

// Returns the shares of the way from `start` to `end` at which a whole number lies between them.
fn crossings(start: F64, end: F64) -> List<F64> {
  claim every share in result { 0.0 < share < 1.0 }
  claim has_crossings(result, start, end)

  first = min(start, end).floor().to_int() else panic("the lift is on the grid")
  last = max(start, end).ceil().to_int() else panic("the lift is on the grid")
  var shares = List<F64>()
  for line in first..last + 1 {
    invariant every passed in first..line {
      if 0.0 < crossing(start, end, passed) < 1.0 { shares.has(crossing(start, end, passed)) }
    }

    share = (F64(line) - start) / (end - start)
    if 0.0 < share < 1.0 { shares.push(share) }
  }

  shares
}

// The rest of this file says what the claims on `assess` mean.

spec fn is_breeze(each: Vec3<F64>) -> Bool { each.x.abs() <= 1000.0 and each.y.abs() <= 1000.0 }

// Bounds on rounding need limits: winds of 1000 m/s, and 100,000 cells from the grid's corner.
spec fn Span.is_modest(self, winds: Winds) -> Bool {
  @start.x.abs() <= 1e5
    and @start.y.abs() <= 1e5
    and @end.x.abs() <= 1e5
    and @end.y.abs() <= 1e5
    and every each in winds.cells { is_breeze(each) }
}

spec fn rounded_down(x: F64) -> Int { x.floor().to_int() else 0 }

// The wind toward the rider's left at a cell's center.
spec fn Span.cell_push(self, winds: Winds, column: Int, row: Int) -> F64 {
  opaque

  each = winds.at(column.clamp(0, winds.columns - 1), row.clamp(0, winds.rows - 1))
  each.x * @left.x + each.y * @left.y
}

spec fn Span.square(self, winds: Winds, column: Int, row: Int) -> Square {
  Square {
    southwest: @cell_push(winds, column, row),
    southeast: @cell_push(winds, column + 1, row),
    northwest: @cell_push(winds, column, row + 1),
    northeast: @cell_push(winds, column + 1, row + 1),
  }
}

// The wind toward the rider's left at any point, as a blend of the four centers around it.
spec fn Span.true_push(self, share: F64, winds: Winds) -> F64 {
  opaque

  (x, y) = (mix(@start.x, @end.x, share), mix(@start.y, @end.y, share))
  (column, row) = (rounded_down(x), rounded_down(y))
  @square(winds, column, row).at(x - F64(column), y - F64(row))
}

// No point of the span has a crosswind that's more than 0.01 m/s stronger than `speed`.
spec fn Span.stays_under(self, winds: Winds, speed: F64) -> Bool {
  opaque

  not @is_modest(winds) or every share: F64 {
    if 0.0 <= share <= 1.0 { @true_push(share, winds).abs() - 0.01 <= speed }
  }
}

// Some point of the span has a crosswind of this speed.
spec fn Span.reaches(self, winds: Winds, speed: F64) -> Bool {
  opaque

  not @is_modest(winds) or any share: F64 {
    0.0 <= share <= 1.0 and (@true_push(share, winds).abs() - speed).abs() <= 1e-8
  }
}
