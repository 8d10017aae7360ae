// Small facts about floats that are near each other. The prover needs each on its own, with no
// other formula in the way.

pub spec fn mix(from: F64, to: F64, share: F64) -> F64 { from + (to - from) * share }

pub spec fn is_share(x: F64) -> Bool { -3e-10 <= x <= 1.0000000003 }

pub proof fn mix_is_between(from: F64, to: F64, u: F64) {
  require from.abs() <= 2e5, to.abs() <= 2e5, 0.0 <= u <= 1.0

  claim if from <= to { from - 2e-10 <= mix(from, to, u) <= to + 2e-10 }
  claim if from > to { to - 2e-10 <= mix(from, to, u) <= from + 2e-10 }
}

pub proof fn scaled(a: F64, u: F64) {
  require a.abs() <= 1e5, 0.0 <= u <= 1.0
  claim if a >= -2e-5 { a * u >= -2.1e-5 }
  claim if a <= 2e-5 { a * u <= 2.1e-5 }
}

pub proof fn weighed(a: F64, b: F64, u: F64, limit: F64) {
  require a.abs() <= limit, b.abs() <= limit, limit <= 3000.0, is_share(u)

  claim (a * (1.0 - u) + b * u).abs() <= limit + 1.0
}

// Small errors add up.
pub proof fn chain(a: F64, b: F64, c: F64, first: F64, second: F64, total: F64) {
  require b.abs() <= 3000.0, (a - b).abs() <= first, (b - c).abs() <= second
  require first <= 1.0, second <= 1.0, first + second + 1e-10 <= total <= 3.0

  claim (a - c).abs() <= total
}

pub proof fn mixes_alike(a: F64, b: F64, near_a: F64, near_b: F64, u: F64) {
  require a.abs() <= 2.0,
    b.abs() <= 2.0,
    (a - near_a).abs() <= 7.5e-10,
    (b - near_b).abs() <= 7.5e-10,
    0.0 <= u <= 1.0

  claim (mix(a, b, u) - mix(near_a, near_b, u)).abs() <= 7.6e-10
}

pub proof fn mixes_twice(start: F64, end: F64, low: F64, high: F64, u: F64, share: F64, line: F64) {
  require start.abs() <= 1e5,
    end.abs() <= 1e5,
    0.0 <= low <= high <= 1.0,
    0.0 <= u <= 1.0,
    0.0 <= share <= 1.0,
    line.abs() <= 1.5e5
  require (share - mix(low, high, u)).abs() <= 1.5e-15

  claim (
    mix(start, end, share)
      - line
      - mix(mix(start, end, low) - line, mix(start, end, high) - line, u)
  ).abs() <= 1.3e-9
}

pub proof fn is_near_a_bounded(bounded: F64, near: F64) {
  require bounded.abs() <= 2200.0, (bounded - near).abs() <= 1e-6 or (near - bounded).abs() <= 1e-9

  claim near.abs() <= 2300.0
}

pub proof fn sizes_are_near(known: F64, near: F64) {
  require known.abs() <= 2200.0, (known - near).abs() <= 4e-3

  claim near.abs() <= 2300.0
    and known.abs() <= near.abs() + 4.1e-3
    and near.abs() <= known.abs() + 4.1e-3
}

pub proof fn tops_by(push: F64, curve: F64, highest: F64, peak: F64) {
  require push.abs() <= 2200.0, peak.abs() <= 2200.0
  require (push - curve).abs() <= 4e-3, (peak - highest).abs() <= 4e-3

  claim if curve.abs() <= highest.abs() + 2e-4 { push.abs() <= peak.abs() + 0.009 }

  sizes_are_near(peak, highest)
}

pub proof fn one_is_larger(curve: F64, first: F64, last: F64) {
  require first.abs() <= 3000.0,
    last.abs() <= 3000.0,
    curve.abs() <= max(first.abs(), last.abs()) + 1e-4

  claim curve.abs() <= first.abs() + 2e-4 or curve.abs() <= last.abs() + 2e-4
}

pub proof fn reading_is_near(reading: F64, push: F64, blend: F64) {
  require (reading - push).abs() <= 1e-9, (push - blend).abs() <= 2.5e-4, blend.abs() <= 2200.0

  claim (blend - reading).abs() <= 3e-4
}

pub proof fn are_past(from: F64, to: F64, line: F64, next: F64) {
  require from.abs() <= 1.1e5,
    to.abs() <= 1.1e5,
    line.abs() <= 1.1e5,
    (next - line - 1.0).abs() <= 3e-11
  require min(from, to) - line >= -6e-10, next >= max(from, to) - 4e-10

  claim -7e-10 <= from - line <= 1.0000000007 and -7e-10 <= to - line <= 1.0000000007
}

pub proof fn has_its_size(known: F64, near: F64) {
  require known.abs() <= 2200.0, (near - known).abs() <= 1e-9

  claim (known.abs() - near.abs()).abs() <= 1e-8 by {
    cases known >= 0.0
    cases near >= 0.0
  }
}

pub proof fn is_under_best(size: F64, peak: F64, reading: F64, best: F64) {
  require 0.0 <= size <= peak + 0.009,
    0.0 <= peak <= 2200.0,
    (peak - reading).abs() <= 1e-8,
    reading <= best

  claim size - 0.01 <= best
}
