import ./samples { one_day }

fn windy(changes: [F64]) -> List<Patch> {
  changes.map(change => Patch { total: one_day(9.0, change), area: footprint.whole })
}

test "a slope is named for four fifths of its changes" {
  expect label_of(windy([0.0, 0.49, -0.49]), 5.0) == :unchanged
  expect label_of(windy([0.0, 0.0, 0.5]), 5.0) == :loading
  expect label_of(windy([0.0, 0.0, -0.5]), 5.0) == :scoured
  expect label_of(windy([1.0, 1.0, 1.0, 1.0, -1.0]), 5.0) == :loading
  expect label_of(windy([1.0, 1.0, 1.0, -1.0]), 5.0) == :mixed
  expect label_of(windy([-1.0, -1.0, -1.0, -1.0, 1.0]), 5.0) == :scoured
  expect label_of(windy([-1.0, 1.0]), 5.0) == :mixed
}

test "a wind that's exactly at the threshold reaches it" {
  expect label_of(windy([3.0]), 9.0) == :loading
  expect label_of(windy([3.0]), 9.001) == :unchanged
}

// Each patch is a change and a slab.
fn after_storm(cells: [(F64, F64)]) -> List<Patch> {
  cells.map(((change, slab)) => {
    Patch { total: Total { top_wind: 9.0, change, slab }, area: footprint.whole }
  })
}

test "a slope is loading if a quarter of it has a deep slab, whatever its totals say" {
  (change, other, usual) = each(
    (-3.0, -3.0, Label.scoured),
    (3.0, -3.0, Label.mixed),
    (0.0, 0.0, Label.unchanged),
    (3.0, 3.0, Label.loading),
  )

  quarter = after_storm([(change, 10.0), (other, 0.0), (other, 0.0), (other, 0.0)])
  expect label_of(quarter, 5.0, 10.0) == :loading
  expect label_of(quarter, 5.0, 10.000001) == usual
  expect label_of(quarter, 5.0) == usual

  // The share is of the whole slope, and not just of the area that changes.
  expect label_of(quarter + after_storm([(0.0, 0.0)]), 5.0, 10.0) == usual
}
