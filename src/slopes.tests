fn windy(changes: [F64]) -> List<Patch> {
  changes.map(change => Patch { drift: Drift { speed: 9.0, change }, area: footprint.whole })
}

test "a slope is named for four fifths of its changes" {
  expect label_of(windy([0.0, 0.49, -0.49]), 5.0) == :unchanged
  expect label_of(windy([0.0, 0.0, 0.5]), 5.0) == :loading
  expect label_of(windy([0.0, 0.0, -0.5]), 5.0) == :scoured
  expect label_of(windy([1.0, 1.0, 1.0, 1.0, -1.0]), 5.0) == :loading
  expect label_of(windy([1.0, 1.0, 1.0, -1.0]), 5.0) == :mixed
  expect label_of(windy([-1.0, -1.0, -1.0, -1.0, 1.0]), 5.0) == :scoured
  expect label_of(windy([-1.0, 1.0]), 5.0) == :mixed
}

test "a wind that's exactly at the threshold reaches it" {
  expect label_of(windy([3.0]), 9.0) == :loading
  expect label_of(windy([3.0]), 9.001) == :unchanged
}
