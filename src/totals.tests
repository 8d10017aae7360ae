// Each period is a speed, a change in centimeters a day, and a length in days.
fn total_of(periods: [(F64, F64, F64)]) -> Total {
  var total = before_storm
  for (speed, cm_per_day, days) in periods { total = total.after(Rate { speed, cm_per_day }, days) }
  total
}

test "a cell that's stripped and then reloaded nets nothing, but has a slab" {
  expect total_of([(12.0, -40.0, 0.5), (9.0, 10.0, 2.0)])
    == Total { top_wind: 12.0, change: 0.0, slab: 20.0 }
  expect total_of([(9.0, 10.0, 2.0), (12.0, -40.0, 0.5)]).slab == 0.0
}

test "changes that are too small to notice add up" {
  expect total_of([(6.0, 0.25, 1.0), (0.0, 0.125, 2.0)]).gains()
}

test "the slab is the most that was gained from any time until the end" (changes: List<i8>) {
  gains = List.filled_by(changes.size + 1, from => changes[from..].sum(change => Int(change)))
  total = total_of(changes.map(change => (9.0, F64(change), 0.25)))
  expect total.slab == F64(gains.max() else panic("there's the end itself")) / 4.0
  expect total.change == F64(gains[0]) / 4.0
}

test "each cell has its own total" {
  rates = grid.filled_by(3, 2, (column, row) => Rate { speed: F64(row), cm_per_day: F64(column) })
  expect after(rates.map(_ => before_storm), rates, 2.0).at(2, 1) == total_of([(1.0, 2.0, 2.0)])
}

test "one wind's day is a storm of just that day" (speed: u8, change: i8) {
  expect of_one_day(Rate { speed: F64(speed), cm_per_day: F64(change) })
    == total_of([(F64(speed), F64(change), 1.0)])
}
