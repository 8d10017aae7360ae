import ./samples { Crags }

test "the apron's gaps double" {
  expect axis_with_apron(3, 3).positions == [-7, -3, -1, 0, 1, 2, 3, 5, 9]
}

test "the apron carries on at the heights of the edge" {
  mesh = Mesh(samples.shaped(2, 1, (x, _) => 100.0 + x), :neutral)
  expect mesh.depths.cells[..6] == [11.0, 11.0, 11.0, 10.0, 10.0, 10.0]
  expect mesh.wall(2, 2, :east) == Wall { width: 1.0, depth: 10.5, gap: 1.0, slope: 1.0 }
  expect mesh.wall(1, 1, :south) == Wall { width: 1.5, depth: 11.0, gap: 2.0, slope: 0.0 }
}

test "layers thicken from the ground to the lid" (crags: Crags, stability: Stability) {
  layering = Mesh(crags.terrain(), stability).layering
  expect layering.height[0] == 0.0 and layering.height[layers] == 1.0
  for at in 1..layers { expect 0.0 < layering.gap[at - 1] < layering.gap[at] }
}

test "two neighbors agree about the wall between them" (crags: Crags) {
  mesh = Mesh(crags.terrain(), :stable)
  (east, north) = (mesh.wall(2, 2, :east), mesh.wall(2, 2, :north))
  expect mesh.wall(3, 2, :west) == Wall { ..east, slope: -east.slope }
  expect mesh.wall(2, 3, :south) == Wall { ..north, slope: -north.slope }
}
