// Each period is a speed, a change in centimeters a day, and a length in days.
fn total_of(periods: [(F64, F64, F64)]) -> Total {
  var total = before_storm
  for (speed, change, days) in periods { total = total.after(Drift { speed, change }, days) }
  total
}

test "a cell that's stripped and then reloaded nets nothing, but has a slab" {
  expect total_of([(12.0, -40.0, 0.5), (9.0, 10.0, 2.0)])
    == Total { drift: Drift { speed: 12.0, change: 0.0, slab: 20.0 }, weakest_wind: 9.0 }
  expect total_of([(9.0, 10.0, 2.0), (12.0, -40.0, 0.5)]).drift.slab == 0.0
}

test "changes that are too small to notice add up" {
  expect total_of([(6.0, 0.25, 1.0), (0.0, 0.125, 2.0)]).drift.gains()
}

test "the slab is the most that was gained from any time until the end" (changes: List<i8>) {
  gains = List.filled_by(changes.size + 1, from => changes[from..].sum(change => Int(change)))
  total = total_of(changes.map(change => (9.0, F64(change), 0.25)))
  expect total.drift.slab == F64(gains.max() else panic("there's the end itself")) / 4.0
  expect total.drift.change == F64(gains[0]) / 4.0
}

test "each cell has its own total" {
  drifts = grid.filled_by(3, 2, (column, row) => Drift { speed: F64(row), change: F64(column) })
  expect after(drifts.map(_ => before_storm), drifts, 2.0).at(2, 1) == total_of([(1.0, 2.0, 2.0)])
}
