// What a places file may have in it.
import server/scenarios { CommandResult }
import ./command { failed, run_on }
import ./inputs { dogleg_places, example_mountain, hill_grid, level, steep_ridge }

test "a mistake in the places is refused" with scenarios {
  expect run_on(level, "--speed 8 --from 270", places: "lift Short: 50,0\n")
    == failed(1, "places: line 1: a lift needs at least 2 different points")
}

test "a limit for no lift is reported after a later line's mistake" with scenarios {
  places = "# The resort\r\n\r\nlimit Gone: 15\rlift Chair: 30,30 600.1,60\n"
  expect run_on(hill_grid, "--speed 10 --from 270", places)
    == failed(1, "places: line 4: 600.1,60 is outside the grid, which runs from 0,0 to 600,400")
}

test "a places file that's missing can't be read" with scenarios {
  expect run_on(hill_grid, "places.txt --speed 10 --from 270")
    == failed(2, "places.txt: no such file or folder")
}

test "two places on one line are refused, and so is a remark with points" with scenarios {
  line = each(
    "slope East side: 180,10 330,10 330,50 180,50slope West side: 60,10 180,10 180,50 60,50",
    "lift A: 190,20 150,45 # was: 100,10 200,20",
  )
  places = "lift Crest tow: 150,5 165,55\n{line}\n"
  expect run_on(steep_ridge(), "--speed 10 --from 270 --no-maps", places) == failed(
    1,
    "places: line 2: a line can have only one place, but this has a point before its last colon",
  )
}

test "a slope and a lift may run to the very edge of the grid" with scenarios {
  grid = "ncols 2 nrows 3 xllcorner 139.6 yllcorner 0 cellsize 2.4\n5 5 5 5 5 5"
  places = "slope All: 139.6,0 144.4,0 144.4,7.2 139.6,7.2\nlift Up: 140,0 140,7.2"
  outcome = run_on(grid, "--speed 8 --from 270 --no-maps", places)
  expect outcome.stderr == ""
  expect outcome.stdout.ends_with("""
    Slope   Label      Top wind  Losing  Gaining  Deepest gain
    S1 All  unchanged   8.0 m/s      0%       0%             -

    Lift   Strongest crosswind  From      Where
    L1 Up              8.0 m/s  the left  0 m of 7 m

    """)
}

test "an outline that's pasted twice is that outline once" with scenarios {
  places = """
    slope Run 2: once: 270,50 500,50 500,350 270,350
    slope Run 2: twice: 270,50 500,50 500,350 270,350 270,50 500,50 500,350 270,350
    slope Closed at 10:30: 270,50 500,50 500,350 270,350 270,50 270,50 500,50 500,350 270,350 270,50
    """

  // Each of the hill's rows is wrapped after 8 heights, which is nrows, but that isn't a swap.
  rows = hill_grid.lines()[5..].map(row => "{row[..39]}\n{row[40..]}\n")
  wrapped = "{hill_grid.lines()[..5].join("\n")}\n{rows.join("")}"
  expect run_on(wrapped, "--speed 9 --from 270 --no-maps", places) == CommandResult {
    stdout: """
      Forecast  9 m/s from 270°, in neutral air
      Ground    12 by 8 cells of 50 m, from 2000 to 2107 m high
      Wind      7.1 to 12.4 m/s, at 10 m above the ground
      Drifting  on 100% of the ground, where the wind reaches 5 m/s

      Slope               Label  Top wind  Losing  Gaining  Deepest gain
      S1 Run 2: once      mixed  12.4 m/s     35%      65%   10.0 cm/day
      S2 Run 2: twice     mixed  12.4 m/s     35%      65%   10.0 cm/day
      S3 Closed at 10:30  mixed  12.4 m/s     35%      65%   10.0 cm/day

      """,
  }
}

test "an outline that's pasted twice is still loading, and keeps its place on the maps"
    with scenarios {
  outline = "1400,500 1800,500 1800,1100 1400,1100"
  once = "slope Bowl: {outline}"
  twice = "slope Bowl: {outline} {outline}"
  output = run_on(example_mountain, "--speed 9 --from 270", places: twice).stdout
  expect output.contains("S1 Bowl  loading")
  expect output == run_on(example_mountain, "--speed 9 --from 270", places: once).stdout
}

test "files may have a byte order mark, and any system's line ends" with scenarios {
  header =
    "NROWS 8\r\nNCOLS 12\r\nXLLCENTER 25\r\nYLLCENTER 25\r\nCELLSIZE 50\r\nNODATA_value -9999"
  grid = "\u{feff}{header}\r\n{hill_grid.lines()[5..].join("\r\n")}\r\n"
  places = "\u{feff}# The resort\r\n\r\n  {dogleg_places.replace("\n", "\r  ")}\r"
  options = "--speed 8 --from 135 --stability unstable --threshold 7.5 --no-maps"
  expect run_on(grid, options, places) == CommandResult {
    stdout: """
      Forecast  8 m/s from 135°, in unstable air
      Ground    12 by 8 cells of 50 m, from 2000 to 2107 m high
      Wind      7.0 to 10.3 m/s, at 10 m above the ground
      Drifting  on 77% of the ground, where the wind reaches 7.5 m/s

      Slope         Label    Top wind  Losing  Gaining  Deepest gain
      S1 West Face  mixed    10.3 m/s     24%      53%    2.7 cm/day
      S2 East Bowl  scoured  10.3 m/s     95%       0%             -

      Lift       Strongest crosswind  From       Where
      L1 Dogleg              8.5 m/s  the right  258 m of 518 m

      Lift          Limit  On hold
      L1 Dogleg  13.0 m/s  no

      """,
  }
}
