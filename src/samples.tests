// Ground and snow for the other tests to use.
import ./drift { Rate }
import ./grid
import ./terrain { Point, Terrain }
import ./totals { Total }

// Ground with 10 m cells, whose height is a function of the meters east and north of its middle.
pub fn shaped(columns: Size, rows: Size, height: pure fn(F64, F64) -> F64) -> Terrain {
  corner = Point { x: -5.0 * F64(columns), y: -5.0 * F64(rows) }
  heights = grid.filled_by<terrain.Height>(columns, rows, (column, row) => {
    height(corner.x + 10.0 * F64(column) + 5.0, corner.y + 10.0 * F64(row) + 5.0)
  })

  Terrain { corner, cell_size: 10.0, heights }
}

type Few = Int where 1 <= it <= 4

// A small grid that can be generated. Its cliffs are up to 255 m high.
pub data Crags { columns: Few, rows: Few, heights: [u8; 16] }

pub fn Crags.terrain(self) -> Terrain {
  heights = grid.filled_by<terrain.Height>(
    @columns,
    @rows,
    (column, row) => F64(@heights[4 * row + column]),
  )
  Terrain { corner: Point { x: 0.0, y: 0.0 }, cell_size: 10.0, heights }
}

// A cell after a day of one wind.
pub fn one_day(speed: F64, cm_per_day: F64) -> Total {
  totals.of_one_day(Rate { speed, cm_per_day })
}
