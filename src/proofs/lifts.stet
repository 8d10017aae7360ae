// Shows that the readings along a span hold its strongest crosswind, however the floats round.
//
// 1. The blended wind has no jump between two squares, so it doesn't matter on which side of a line
//    rounding puts a point (`in_square`).
// 2. So along a piece that stays in one square, it's on a parabola (`is_on_parabola`).
// 3. That peaks at an end of the piece, or at the vertex that the code finds
//    (`piece_has_its_peak`).
// 4. The piece between two breaks does stay in one square (`stays_between_lines`).
// 5. So the strongest reading tops every point (`holds_the_peak`).
part of lifts

proof fn cell_is_modest(span: Span, winds: Winds, column: Int, row: Int) {
  require span.is_modest(winds)

  claim span.cell_push(winds, column, row).abs() <= 2100.0
}

proof fn square_is_modest(span: Span, winds: Winds, column: Int, row: Int) {
  require span.is_modest(winds), column.abs() <= 200_000, row.abs() <= 200_000

  claim span.square(winds, column, row).is_modest()

  cell_is_modest(span, winds, column, row)
}

// The point is within rounding of `offset` past `line`.
spec fn is_near(x: F64, line: Int, offset: F64) -> Bool {
  line.abs() <= 150_000 and is_share(offset) and (x - F64(line) - offset).abs() <= 2.2e-9
}

// Where two neighboring squares meet, as an offset in the first. If they're the same, it's
// `offset`.
spec fn seam(line: Int, other: Int, offset: F64) -> F64 {
  if other > line { 1.0 } else if other < line { 0.0 } else { offset }
}

proof fn is_beside(x: F64, line: Int, offset: F64) {
  require is_near(x, line, offset), x.abs() <= 2e5

  spec own = rounded_down(x)
  claim line - 1 <= own <= line + 1
  claim is_share(x - F64(own))
  claim (seam(line, own, offset) - offset).abs() <= 3e-9
  claim (x - F64(own) - seam(own, line, offset)).abs() <= 3e-9
}

proof fn columns_meet(
  span: Span,
  winds: Winds,
  column: Int,
  other: Int,
  row: Int,
  east: F64,
  north: F64,
) {
  require span.is_modest(winds), column.abs() <= 160_000, row.abs() <= 160_000
  require column - 1 <= other <= column + 1, is_share(east), is_share(north)

  spec near = span.square(winds, column, row)
  spec far = span.square(winds, other, row)
  claim (near.at(seam(column, other, east), north) - far.at(seam(other, column, east), north)).abs()
    <= 2e-8

  square_is_modest(span, winds, column, row)
  if other > column {
    parabola.meet_east(near, far, north)
  } else if other < column {
    parabola.meet_east(far, near, north)
  } else {
    parabola.is_bounded(near, east, north)
  }
}

proof fn rows_meet(
  span: Span,
  winds: Winds,
  column: Int,
  row: Int,
  other: Int,
  east: F64,
  north: F64,
) {
  require span.is_modest(winds), column.abs() <= 160_000, row.abs() <= 160_000
  require row - 1 <= other <= row + 1, is_share(east), is_share(north)

  spec near = span.square(winds, column, row)
  spec far = span.square(winds, column, other)
  claim (near.at(east, seam(row, other, north)) - far.at(east, seam(other, row, north))).abs()
    <= 2e-8

  square_is_modest(span, winds, column, row)
  if other > row {
    parabola.meet_north(near, far, east)
  } else if other < row {
    parabola.meet_north(far, near, east)
  } else {
    parabola.is_bounded(near, east, north)
  }
}

// A point that rounding has put just outside a square still has that square's wind.
proof fn in_square(
  span: Span,
  winds: Winds,
  share: F64,
  column: Int,
  row: Int,
  east: F64,
  north: F64,
) {
  spec x = mix(span.start.x, span.end.x, share)
  spec y = mix(span.start.y, span.end.y, share)

  require span.is_modest(winds), 0.0 <= share <= 1.0
  require is_near(x, column, east), is_near(y, row, north)

  claim (span.true_push(share, winds) - span.square(winds, column, row).at(east, north)).abs()
    <= 2.5e-4

  is_beside(x, column, east)
  is_beside(y, row, north)
  spec own_column = rounded_down(x)
  spec own_row = rounded_down(y)
  spec own = span.square(winds, own_column, own_row)
  spec between = span.square(winds, column, own_row)
  spec wanted = span.square(winds, column, row)
  square_is_modest(span, winds, own_column, own_row)

  // Go from the point to where the squares meet, across to the one that's wanted, and back.
  spec (x0, y0) = (x - F64(own_column), y - F64(own_row))
  spec (x1, y1) = (seam(own_column, column, east), seam(own_row, row, north))
  spec (x2, y2) = (seam(column, own_column, east), seam(row, own_row, north))
  parabola.is_smooth(own, x0, y0, x1, y1)
  columns_meet(span, winds, own_column, column, own_row, east, y1)
  rows_meet(span, winds, column, own_row, row, x2, north)
  parabola.is_smooth(wanted, x2, y2, east, north)
  parabola.is_bounded(own, x1, y1)
  rounding.chain(own.at(x0, y0), own.at(x1, y1), between.at(x2, y1), 1e-4, 2e-8, 1.1e-4)
  rounding.chain(own.at(x0, y0), between.at(x2, y1), wanted.at(x2, y2), 1.1e-4, 2e-8, 1.2e-4)
  rounding.chain(own.at(x0, y0), wanted.at(x2, y2), wanted.at(east, north), 1.2e-4, 1e-4, 2.5e-4)
}

proof fn blends_alike(
  a: Vec3<F64>,
  b: Vec3<F64>,
  c: Vec3<F64>,
  d: Vec3<F64>,
  left: Vec2<F64>,
  east: F64,
  north: F64,
) {
  require is_breeze(a),
    is_breeze(b),
    is_breeze(c),
    is_breeze(d),
    left.x.abs() <= 1.01,
    left.y.abs() <= 1.01
  require is_share(east), is_share(north)

  spec lower = a.scale(1.0 - east) + b.scale(east)
  spec upper = c.scale(1.0 - east) + d.scale(east)
  spec square = Square {
    southwest: a.x * left.x + a.y * left.y,
    southeast: b.x * left.x + b.y * left.y,
    northwest: c.x * left.x + c.y * left.y,
    northeast: d.x * left.x + d.y * left.y,
  }

  claim (
    (lower.scale(1.0 - north) + upper.scale(north)).xy().dot(left) - square.at(east, north)
  ).abs() <= 1e-9
}

proof fn push_is_true(span: Span, winds: Winds, share: F64) {
  require span.is_modest(winds), 0.0 <= share <= 1.0

  claim (
    wind.between_cells(winds, span.start + (span.end - span.start).scale(share)).dot(span.left)
      - span.true_push(share, winds)
  ).abs() <= 1e-9

  spec (x, y) = (mix(span.start.x, span.end.x, share), mix(span.start.y, span.end.y, share))
  rounding.mix_is_between(span.start.x, span.end.x, share)
  rounding.mix_is_between(span.start.y, span.end.y, share)
  spec (column, row) = (rounded_down(x), rounded_down(y))
  prove column.abs() <= 150_000 and row.abs() <= 150_000
  prove is_share(x - F64(column)) and is_share(y - F64(row))
  blends_alike(
    winds.nearest(column, row),
    winds.nearest(column + 1, row),
    winds.nearest(column, row + 1),
    winds.nearest(column + 1, row + 1),
    span.left,
    x - F64(column),
    y - F64(row),
  )
  prove identical(
    span.true_push(share, winds),
    span.square(winds, column, row).at(x - F64(column), y - F64(row)),
  )
}

// The last line of centers at or before a piece of a span, along one axis.
spec fn line_before(start: F64, end: F64, low: F64, high: F64) -> Int {
  opaque

  rounded_down(min(mix(start, end, low), mix(start, end, high)) + 5e-10)
}

// Both ends of the piece are between that line and the next, to within rounding.
spec fn is_between_lines(start: F64, end: F64, low: F64, high: F64) -> Bool {
  opaque

  line = line_before(start, end, low, high)
  line.abs() <= 150_000
    and -7e-10 <= mix(start, end, low) - F64(line) <= 1.0000000007
    and -7e-10 <= mix(start, end, high) - F64(line) <= 1.0000000007
}

spec fn Span.is_in_one_square(self, low: F64, high: F64) -> Bool {
  0.0 <= low <= high <= 1.0
    and is_between_lines(@start.x, @end.x, low, high)
    and is_between_lines(@start.y, @end.y, low, high)
}

spec fn past(x: F64, line: Int) -> F64 { (x - F64(line)).clamp(0.0, 1.0) }

proof fn keeps_its_place(start: F64, end: F64, low: F64, high: F64, u: F64, share: F64) {
  require start.abs() <= 1e5,
    end.abs() <= 1e5,
    0.0 <= low <= high <= 1.0,
    0.0 <= u <= 1.0,
    0.0 <= share <= 1.0
  require is_between_lines(start, end, low, high), (share - mix(low, high, u)).abs() <= 1.5e-15

  spec line = line_before(start, end, low, high)
  spec (from, to) = (mix(start, end, low), mix(start, end, high))
  claim is_near(from, line, past(from, line)) and is_near(to, line, past(to, line))
  claim is_near(mix(start, end, share), line, mix(past(from, line), past(to, line), u))

  prove line.abs() <= 150_000
  prove (from - F64(line) - past(from, line)).abs() <= 7.5e-10
  prove (to - F64(line) - past(to, line)).abs() <= 7.5e-10
  rounding.mixes_twice(start, end, low, high, u, share, F64(line))
  rounding.mixes_alike(from - F64(line), to - F64(line), past(from, line), past(to, line), u)
  rounding.mix_is_between(past(from, line), past(to, line), u)
  rounding.chain(
    mix(start, end, share) - F64(line),
    mix(from - F64(line), to - F64(line), u),
    mix(past(from, line), past(to, line), u),
    1.3e-9,
    7.6e-10,
    2.2e-9,
  )
}

// The three readings that a piece's parabola goes through.
spec fn Span.are_readings(
  self,
  winds: Winds,
  low: F64,
  high: F64,
  first: F64,
  middle: F64,
  last: F64,
) -> Bool {
  (first - @true_push(low, winds)).abs() <= 1e-9
    and (middle - @true_push((low + high) / 2.0, winds)).abs() <= 1e-9
    and (last - @true_push(high, winds)).abs() <= 1e-9
}

// The wind all along a piece is on the parabola through three readings.
proof fn is_on_parabola(
  span: Span,
  winds: Winds,
  low: F64,
  high: F64,
  first: F64,
  middle: F64,
  last: F64,
  u: F64,
  share: F64,
) {
  require span.is_modest(winds),
    span.is_in_one_square(low, high),
    span.are_readings(winds, low, high, first, middle, last)
  require 0.0 <= u <= 1.0, 0.0 <= share <= 1.0, (share - mix(low, high, u)).abs() <= 1.5e-15

  claim (span.true_push(share, winds) - through(first, middle, last, u)).abs() <= 4e-3

  spec half = (low + high) / 2.0
  spec (start, end) = (span.start, span.end)
  spec (column, row) =
    (line_before(start.x, end.x, low, high), line_before(start.y, end.y, low, high))
  spec (x0, x1) = (past(mix(start.x, end.x, low), column), past(mix(start.x, end.x, high), column))
  spec (y0, y1) = (past(mix(start.y, end.y, low), row), past(mix(start.y, end.y, high), row))
  prove 0.0 <= half <= 1.0 and (half - mix(low, high, 0.5)).abs() <= 1.5e-15
  keeps_its_place(start.x, end.x, low, high, 0.5, half)
  keeps_its_place(start.y, end.y, low, high, 0.5, half)
  keeps_its_place(start.x, end.x, low, high, u, share)
  keeps_its_place(start.y, end.y, low, high, u, share)
  square_is_modest(span, winds, column, row)
  in_square(span, winds, low, column, row, x0, y0)
  in_square(span, winds, half, column, row, mix(x0, x1, 0.5), mix(y0, y1, 0.5))
  in_square(span, winds, high, column, row, x1, y1)
  in_square(span, winds, share, column, row, mix(x0, x1, u), mix(y0, y1, u))

  spec square = span.square(winds, column, row)
  spec (a, b, c) =
    (square.at(x0, y0), square.at(mix(x0, x1, 0.5), mix(y0, y1, 0.5)), square.at(x1, y1))
  spec blend = square.at(mix(x0, x1, u), mix(y0, y1, u))
  parabola.is_bounded(square, x0, y0)
  parabola.is_bounded(square, mix(x0, x1, 0.5), mix(y0, y1, 0.5))
  parabola.is_bounded(square, x1, y1)
  parabola.is_bounded(square, mix(x0, x1, u), mix(y0, y1, u))
  rounding.reading_is_near(first, span.true_push(low, winds), a)
  rounding.reading_is_near(middle, span.true_push(half, winds), b)
  rounding.reading_is_near(last, span.true_push(high, winds), c)
  parabola.along_a_line(square, x0, y0, x1, y1, u)
  parabola.is_steady(a, b, c, first, middle, last, u)
  rounding.chain(span.true_push(share, winds), blend, through(a, b, c, u), 2.5e-4, 1e-6, 3e-4)
  prove through(a, b, c, u).abs() <= 3000.0 by {
    rounding.is_near_a_bounded(blend, through(a, b, c, u))
  }

  rounding.chain(
    span.true_push(share, winds),
    through(a, b, c, u),
    through(first, middle, last, u),
    3e-4,
    3.5e-3,
    4e-3,
  )
}

proof fn has_a_fraction(x: F64) {
  require x.abs() <= 1.1e5

  claim rounded_down(x).abs() <= 150_000 and is_share(x - F64(rounded_down(x)))
}

proof fn push_is_bounded(span: Span, winds: Winds, share: F64) {
  require span.is_modest(winds), 0.0 <= share <= 1.0

  claim span.true_push(share, winds).abs() <= 2200.0

  spec (x, y) = (mix(span.start.x, span.end.x, share), mix(span.start.y, span.end.y, share))
  spec (column, row) = (rounded_down(x), rounded_down(y))
  has_a_fraction(x)
  has_a_fraction(y)
  square_is_modest(span, winds, column, row)
  parabola.is_bounded(span.square(winds, column, row), x - F64(column), y - F64(row))
}

// How far along a piece a place is.
spec fn progress(low: F64, high: F64, share: F64) -> F64 {
  opaque

  if high - low < 1e-16 { 0.0 } else { ((share - low) / (high - low)).clamp(0.0, 1.0) }
}

proof fn has_progress(low: F64, high: F64, share: F64) {
  require 0.0 <= low <= share <= high <= 1.0

  claim 0.0 <= progress(low, high, share) <= 1.0
  claim (share - mix(low, high, progress(low, high, share))).abs() <= 1.5e-15
}

spec fn kept_in(x: F64, low: F64, high: F64) -> F64 {
  if low < x < high { x } else if x <= low { low } else { high }
}

spec fn vertex_of(low: F64, high: F64, first: F64, middle: F64, last: F64) -> F64 {
  (low + high) / 2.0 + (high - low) * (first - last) / (4.0 * (first + last - 2.0 * middle))
}

proof fn finds_the_turn(low: F64, high: F64, rise: F64, bend: F64) {
  require rise.abs() <= 6000.0,
    bend.abs() <= 12001.0,
    2.0 * bend.abs() > rise.abs() + 1e-5,
    0.0 <= low <= high <= 1.0

  spec turn = 0.5 + rise / (4.0 * bend)
  spec vertex = (low + high) / 2.0 + (high - low) * rise / (4.0 * bend)
  claim 0.0 <= turn <= 1.0
  claim (4.0 * bend * (turn - 0.5) - rise).abs() <= 1e-6
  claim vertex.abs() <= 2.0
  claim (kept_in(vertex, low, high) - mix(low, high, turn)).abs() <= 1.5e-15

  prove bend.abs() >= 4e-6
  prove (vertex - mix(low, high, turn)).abs() <= 1.2e-15
}

// The crosswind at `share` is no stronger than at `peak`, but for rounding.
spec fn Span.tops(self, winds: Winds, peak: F64, share: F64) -> Bool {
  @true_push(share, winds).abs() <= @true_push(peak, winds).abs() + 0.009
}

proof fn piece_is_topped(
  span: Span,
  winds: Winds,
  low: F64,
  high: F64,
  first: F64,
  middle: F64,
  last: F64,
  share: F64,
) {
  require span.is_modest(winds),
    span.is_in_one_square(low, high),
    span.are_readings(winds, low, high, first, middle, last)
  require low <= share <= high

  spec vertex = vertex_of(low, high, first, middle, last)
  claim span.tops(winds, low, share)
    or span.tops(winds, high, share)
    or (low < vertex < high and span.tops(winds, vertex, share))

  spec u = progress(low, high, share)
  spec bend = first + last - 2.0 * middle
  has_progress(low, high, share)
  push_is_bounded(span, winds, low)
  push_is_bounded(span, winds, (low + high) / 2.0)
  push_is_bounded(span, winds, high)
  push_is_bounded(span, winds, share)
  is_on_parabola(span, winds, low, high, first, middle, last, u, share)
  rounding.is_near_a_bounded(span.true_push(low, winds), first)
  rounding.is_near_a_bounded(span.true_push((low + high) / 2.0, winds), middle)
  rounding.is_near_a_bounded(span.true_push(high, winds), last)
  spec (push, curve) = (span.true_push(share, winds), through(first, middle, last, u))
  spec (at_low, at_high) = (span.true_push(low, winds), span.true_push(high, winds))
  rounding.tops_by(push, curve, first, at_low)
  rounding.tops_by(push, curve, last, at_high)
  if 2.0 * bend.abs() <= (first - last).abs() + 1e-5 {
    parabola.has_no_turn(first, middle, last, u)
    rounding.one_is_larger(curve, first, last)
    prove span.tops(winds, low, share) or span.tops(winds, high, share)
  } else {
    spec turn = 0.5 + (first - last) / (4.0 * bend)
    spec peak = kept_in(vertex, low, high)
    finds_the_turn(low, high, first - last, bend)
    parabola.peaks_at_its_turn(first, middle, last, u, turn)
    push_is_bounded(span, winds, peak)
    is_on_parabola(span, winds, low, high, first, middle, last, turn, peak)
    rounding.tops_by(push, curve, through(first, middle, last, turn), span.true_push(peak, winds))
    prove span.tops(winds, low, share)
      or span.tops(winds, high, share)
      or span.tops(winds, peak, share)
  }
}

// No point of a piece has a stronger crosswind than its ends and its vertex have.
spec fn Span.peaks_at_ends_or(self, winds: Winds, low: F64, high: F64, vertex: F64?) -> Bool {
  every share: F64 {
    if low <= share <= high {
      @tops(winds, low, share)
        or @tops(winds, high, share)
        or (vertex is some(peak) and @tops(winds, peak, share))
    }
  }
}

proof fn piece_has_its_peak(
  span: Span,
  winds: Winds,
  low: F64,
  high: F64,
  first: F64,
  middle: F64,
  last: F64,
  found: F64?,
) {
  require span.is_modest(winds),
    span.is_in_one_square(low, high),
    span.are_readings(winds, low, high, first, middle, last)

  spec vertex = vertex_of(low, high, first, middle, last)

  require if low < vertex < high { found is some(peak) and identical(peak, vertex) }

  claim span.peaks_at_ends_or(winds, low, high, found)

  prove every share: F64 {
    if low <= share <= high {
      span.tops(winds, low, share)
        or span.tops(winds, high, share)
        or (low < vertex < high and span.tops(winds, vertex, share))
    }
  } by {
    piece_is_topped(span, winds, low, high, first, middle, last, share)
  }
}

spec fn crossing(start: F64, end: F64, line: Int) -> F64 { (F64(line) - start) / (end - start) }

spec fn has_crossings(shares: [F64], start: F64, end: F64) -> Bool {
  every line in rounded_down(min(start, end))..rounded_up(max(start, end)) + 1 {
    if 0.0 < crossing(start, end, line) < 1.0 { shares.has(crossing(start, end, line)) }
  }
}

spec fn rounded_up(x: F64) -> Int { x.ceil().to_int() else 0 }

// A line that a piece reaches well past, on both sides, is crossed inside it.
proof fn is_crossed(start: F64, end: F64, low: F64, high: F64, line: F64) {
  require start.abs() <= 1e5, end.abs() <= 1e5, 0.0 <= low <= high <= 1.0, line.abs() <= 2e5
  require mix(start, end, low) + 4e-10 < line < mix(start, end, high) - 4e-10
    or mix(start, end, high) + 4e-10 < line < mix(start, end, low) - 4e-10

  claim min(start, end) < line < max(start, end)
  claim low < (line - start) / (end - start) < high

  rounding.mix_is_between(start, end, low)
  rounding.mix_is_between(start, end, high)
}

proof fn lies_between(low: F64, high: F64, line: Int) {
  require low.abs() <= 1e5, high.abs() <= 1e5, line.abs() <= 150_000, low < F64(line) < high

  claim rounded_down(low) <= line <= rounded_up(high)

  prove F64(rounded_down(low)) <= low + 0.001
  prove F64(rounded_up(high)) >= high - 0.001
}

proof fn is_listed(start: F64, end: F64, line: Int, shares: [F64]) {
  require start.abs() <= 1e5,
    end.abs() <= 1e5,
    line.abs() <= 150_000,
    has_crossings(shares, start, end)
  require min(start, end) < F64(line) < max(start, end), 0.0 < crossing(start, end, line) < 1.0

  claim shares.has(crossing(start, end, line))

  lies_between(min(start, end), max(start, end), line)
}

proof fn stays_between_lines(start: F64, end: F64, low: F64, high: F64, shares: [F64]) {
  require start.abs() <= 1e5, end.abs() <= 1e5, 0.0 <= low <= high <= 1.0
  require has_crossings(shares, start, end)
  require every share in shares { not (low < share < high) }

  claim is_between_lines(start, end, low, high)

  spec (from, to) = (mix(start, end, low), mix(start, end, high))
  spec line = line_before(start, end, low, high)
  rounding.mix_is_between(start, end, low)
  rounding.mix_is_between(start, end, high)
  prove line.abs() <= 100_002
  prove min(from, to) - F64(line) >= -6e-10
  prove min(from, to) + 4e-10 < F64(line + 1)
  if F64(line + 1) < max(from, to) - 4e-10 {
    is_crossed(start, end, low, high, F64(line + 1))
    is_listed(start, end, line + 1, shares)
  } else {
    rounding.are_past(from, to, F64(line), F64(line + 1))
  }
}

// Every point up to `until` is topped by one of the peaks.
spec fn Span.are_peaks(self, winds: Winds, peaks: [F64], until: F64) -> Bool {
  every share: F64 {
    if 0.0 <= share <= until {
      any peak in peaks { @tops(winds, peak, share) }
    }
  }
}

spec fn Span.is_reading(self, winds: Winds, share: F64, speed: F64) -> Bool {
  (@true_push(share, winds).abs() - speed).abs() <= 1e-8
}

proof fn reads_the_size(span: Span, winds: Winds, share: F64, push: F64) {
  require span.is_modest(winds),
    0.0 <= share <= 1.0,
    (push - span.true_push(share, winds)).abs() <= 1e-9

  claim span.is_reading(winds, share, push.abs())

  push_is_bounded(span, winds, share)
  rounding.has_its_size(span.true_push(share, winds), push)
}

proof fn holds_the_peak(
  span: Span,
  winds: Winds,
  shares: [F64],
  readings: [Crosswind],
  best: Crosswind,
) {
  require shares.size == readings.size, every share in shares { 0.0 <= share <= 1.0 }
  require if span.is_modest(winds) { span.are_peaks(winds, shares, 1.0) }
  require if span.is_modest(winds) {
    every at, share in shares { span.is_reading(winds, share, readings[at].speed) }
  }

  require any reading in readings { identical(reading, best) }
  require every reading in readings { reading.speed <= best.speed }

  claim span.stays_under(winds, best.speed) and span.reaches(winds, best.speed)

  if span.is_modest(winds) {
    prove every share: F64 {
      if 0.0 <= share <= 1.0 { span.true_push(share, winds).abs() - 0.01 <= best.speed }
    } by {
      push_is_bounded(span, winds, share)
      if shares.find_where(peak => span.tops(winds, peak, share)) is some(at) {
        rounding.is_under_best(
          span.true_push(share, winds).abs(),
          span.true_push(shares[at], winds).abs(),
          readings[at].speed,
          best.speed,
        )
      }
    }

    if readings.find_where(reading => identical(reading, best)) is some(at) {
      prove span.is_reading(winds, shares[at], best.speed)
    }
  }
}

proof fn stays_under_more(span: Span, winds: Winds, speed: F64, more: F64) {
  require span.stays_under(winds, speed), speed <= more

  claim span.stays_under(winds, more)
}
