import ./samples
import ./terrain { Point }

// Returns each cell's column and row, and how much of it the outline encloses. The grid has 4 by 4
// cells of 10 m, and the corners are in meters from its southwest corner, which is at `origin`.
fn measured(corners: [(F64, F64)], origin: (F64, F64) = (0.0, 0.0)) -> List<(Int, Int, F64)> {
  corner = Point { x: origin.0, y: origin.1 }
  points = corners.map(((x, y)) => Point { x: origin.0 + x, y: origin.1 + y })
  of(Place { name: "Bowl", points }, Terrain { ..samples.shaped(4, 4, (_, _) => 0.0), corner })
    .map(part => {
      (part.cell.column, part.cell.row, (F64(part.area.size) / F64(whole_cell)).round_to(6))
    })
}

const origins: List<(F64, F64)> = [
  (0.0, 0.0),
  (524_270.37, 4_194_290.11),  // The coordinates pass a power of two, and so round unevenly.
  (-536_870_920.3, 536_870_900.7),
]

test "a cell that's only touched, along an edge or at a corner, doesn't count" {
  origin = each(origins)
  expect measured([(10.0, 10.0), (40.0, 10.0), (40.0, 20.0), (10.0, 20.0)], origin)
    == [(1, 1, 1.0), (2, 1, 1.0), (3, 1, 1.0)]
  expect measured([(10.0, 10.0), (30.0, 10.0), (30.0, 30.0)], origin)
    == [(1, 1, 0.5), (2, 1, 1.0), (2, 2, 0.5)]
}

test "a cell counts if the outline reaches a millimeter into it" {
  origin = each(origins)
  expect measured([(9.999, 9.999), (20.0, 9.999), (20.0, 20.0), (9.999, 20.0)], origin)
    == [(0, 0, 0.0), (1, 0, 0.0001), (0, 1, 0.0001), (1, 1, 1.0)]
}

test "a spur that the outline runs up and back along adds no cell" {
  spur = [(0.0, 0.0), (10.0, 0.0), (10.0, 10.0), (37.0, 28.0), (25.0, 20.0), (10.0, 10.0)]
  expect measured(spur, each(origins)) == [(0, 0, 0.5)]
}

test "an outline with no area has the whole of each cell that it runs through" {
  origin = each(origins)
  expect measured([(1.0, 1.0), (13.0, 4.0), (29.0, 8.0)], origin)
    == [(0, 0, 1.0), (1, 0, 1.0), (2, 0, 1.0)]
  triangle = [(1.0, 1.0), (19.0, 1.0), (19.0, 3.0)]
  expect measured(triangle[..] + triangle[..], origin) == [(0, 0, 1.0), (1, 0, 1.0)]
}

type Line = Int where 0 <= it <= 4

test "an outline along the cells' edges has exactly the cells whose centers it holds" (
  turns: [(Line, Line); 4],
) {
  origin = each(origins)
  corner = Point { x: origin.0, y: origin.1 }
  ground = Terrain { ..samples.shaped(4, 4, (_, _) => 0.0), corner }
  points = List.filled_by(8, at => {
    (column, row) = (turns[(at + 1) / 2 % 4].0, turns[at / 2].1)
    Point { x: corner.x + 10.0 * F64(column), y: corner.y + 10.0 * F64(row) }
  })

  slope = Place { name: "Steps", points }
  expect of(slope, ground)
    == outline.sampled_cells(slope, ground).map(cell => Part { cell, area: whole })
}
