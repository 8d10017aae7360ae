// The strongest crosswind along a lift: the horizontal wind at right angles to its line.
import vectors { Vec2, vec2 }
import ./places { Place }
import ./terrain { Point, Terrain }
import ./wind { Winds }

// As a rider sees it, going from the lift's first point to its last.
pub type Hand = left | right

// `distance` is in meters from the lift's first point, as measured on the map.
pub data Crosswind { speed: F64, from: Hand, distance: F64 } where speed >= 0.0

pub data LiftOutlook { name: Text, length: F64, strongest: Crosswind }

pub fn assess(lift: Place, ground: Terrain, winds: Winds) -> LiftOutlook {
  var readings = List<Crosswind>(), length = 0.0
  for at in 1..lift.points.size {
    span = Span(lift.points[at - 1], lift.points[at], ground)
    for share in span.possible_peaks(winds) {
      push = span.push_at(share, winds)
      readings.push(Crosswind {
        speed: push.abs(),
        from: if push > 0.0 { :right } else { :left },
        distance: length + share * span.length,
      })
    }

    length += span.length
  }

  LiftOutlook { name: lift.name, length, strongest: strongest(readings) }
}

fn strongest(readings: [Crosswind]) -> Crosswind {
  require readings.size > 0

  claim any reading in readings { identical(reading, result) }
  claim every reading in readings { reading.speed <= result.speed }

  var best = readings[0]
  for reading in readings {
    if reading.speed > best.speed { best = reading }
  }

  best
}

// A straight part of a lift. A place on it is given as a share of its length.
type Span {
  start: Vec2<F64>,  // in cells
  end: Vec2<F64>,
  length: F64,      // in meters
  left: Vec2<F64>,  // a unit vector
}

fn Span.new(start: Point, end: Point, ground: Terrain) -> Span {
  require start != end

  (east, north) = (end.x - start.x, end.y - start.y)
  length = east.hypot(north)
  Span {
    start: ground.in_cells(start),
    end: ground.in_cells(end),
    length,
    left: vec2(-north / length, east / length),
  }
}

// Returns the wind toward the rider's left.
fn Span.push_at(self, share: F64, winds: Winds) -> F64 {
  wind.between_cells(winds, @start + (@end - @start).scale(share)).dot(@left)
}

// Returns every place where the crosswind could be strongest, in order. Between the lines that join
// the cells' centers, the blended wind is a parabola, so it peaks at such a line or at its vertex.
fn Span.possible_peaks(self, winds: Winds) -> List<F64> {
  var breaks = crossings(@start.x, @end.x) + crossings(@start.y, @end.y) + [0.0, 1.0]
  breaks.sort_by(share => share)

  var peaks: List<F64> = [0.0]
  for at in 1..breaks.size {
    (low, high) = (breaks[at - 1], breaks[at])
    middle = (low + high) / 2.0
    (first, last) = (@push_at(low, winds), @push_at(high, winds))
    bend = first + last - 2.0 * @push_at(middle, winds)
    vertex = middle + (high - low) * (first - last) / (4.0 * bend)
    if low < vertex < high { peaks.push(vertex) }  // With no bend, it's infinite or NaN.
    peaks.push(high)
  }

  peaks
}

// Returns the shares of the way from `start` to `end` at which a whole number lies between them.
fn crossings(start: F64, end: F64) -> List<F64> {
  var shares = List<F64>(), line = min(start, end).floor() + 1.0
  while line < max(start, end) {
    shares.push((line - start) / (end - start))
    line += 1.0
  }

  shares
}
