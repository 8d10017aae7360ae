// Which grids are refused, and which are ground.
import server/scenarios { CommandResult }
import ./command { failed, run_on, run_with }
import ./inputs { grid_of, hill_grid, one_wind, ridge_row, small_header }

const westerly = "--speed 5 --from 270 --no-maps"

fn seems_missing(pair: Str) -> CommandResult {
  failed(1, "ground.asc: a height seems to be missing: {pair}")
}

test "a grid with a missing height is refused, and so is a missing file" with scenarios {
  expect run_on("{small_header}5 5 5\n5 5 -1\n", "--speed 8 --from 270")
    == failed(1, "ground.asc: the height in row 2, column 3 is missing: found -1")
  expect run_with([], "none.asc --speed 8 --from 270")
    == failed(2, "none.asc: no such file or folder")
}

test "a likely height is missing if the header says that it marks a gap" with scenarios {
  marked = hill_grid.replace("cellsize 50", "cellsize 50\nNODATA_value 2053")
  expect run_on(marked, "--speed 10 --from 270")
    == failed(1, "ground.asc: the height in row 3, column 8 is missing: found 2053")
}

test "a gap that's marked -999 is refused, though the header doesn't say so" with scenarios {
  expect run_on("{small_header}1805 -999 1807\n1800 1801 1802\n", "--speed 8 --from 270")
    == failed(1, "ground.asc: the height in row 1, column 2 is missing: found -999")
}

test "a gap that's filled with 0 is refused, and so is a last height that's cut short"
    with scenarios {
  expect run_on(grid_of("{ridge_row}{ridge_row.replace("2035", "0")}{ridge_row}", 30), westerly)
    == seems_missing("row 2, column 8 has 2055, but row 2, column 9 has 0")
  expect run_on(grid_of("{ridge_row}{ridge_row.trim_suffix("00\n")}", 30), westerly)
    == seems_missing("row 2, column 13 has 2000, but row 2, column 14 has 20")
}

test "a step of 500 m down to the sea is ground, but no more than that" with scenarios {
  expect run_on(grid_of("500 500 500\n500 501 500\n0 0 0\n", 30), westerly)
    == seems_missing("row 2, column 2 has 501, but row 3, column 2 has 0")
  expect run_on(grid_of("500 500 500\n500 500 500\n0 0 0\n", 30), westerly) == CommandResult {
    stdout: """
      Forecast  5 m/s from 270°, in neutral air
      Ground    3 by 3 cells of 30 m, from 0 to 500 m high
      Wind      5.0 to 5.0 m/s, at 10 m above the ground
      Drifting  on 100% of the ground, where the wind reaches 5 m/s

      """,
  }
}

test "on wide cells, a step of five cell widths is ground, but no more than that" with scenarios {
  expect run_on(grid_of("1000 2000 3001\n", 200), westerly)
    == seems_missing("row 1, column 2 has 2000, but row 1, column 3 has 3001")
  expect run_on(grid_of("1000 2000 3000\n", 200), westerly) == CommandResult {
    stdout: """
      Forecast  5 m/s from 270°, in neutral air
      Ground    3 by 1 cells of 200 m, from 1000 to 3000 m high
      Wind      3.0 to 7.6 m/s, at 10 m above the ground
      Drifting  on 33% of the ground, where the wind reaches 5 m/s

      """,
  }
}

test "ground that's just below sea level is 0 m high, with no minus sign" with scenarios {
  expect run_on("{small_header}-0.2 -0.2 -0.2\n-0.2 -0.2 -0.2\n", "--speed 5 --from 250").stdout
    .contains("from 0 to 0 m high")
}

test "a grid whose ncols and nrows are swapped is refused" with scenarios {
  swapped = hill_grid.replace("ncols 12\nnrows 8", "ncols 8\nnrows 12")
  expect run_on(swapped, "--speed 10 --from 270 --no-maps") == failed(
    1,
    "ground.asc: ncols and nrows seem to be swapped: expected 12 rows of 8 heights, but found 8 of 12",
  )
}

test "ground that can't be solved is refused, with no report" with scenarios {
  heights = "0 500 0 500 500 0 500 0 ".repeat(2)
  spikes = "ncols 4 nrows 4 xllcorner 0 yllcorner 0 cellsize 0.1\n{heights}"
  problem = "the wind couldn't be solved, since the ground is too jagged for its cell size"
  expect run_on(spikes, "--speed 8 --from 250 --stability very-stable")
    == failed(1, "ground.asc: {problem}")
  expect run_on(spikes, "--stability very-stable", storm: one_wind)
    == failed(1, "ground.asc: {problem}")
}
