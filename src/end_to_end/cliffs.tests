// The warnings for places that are near a cliff.
import server/scenarios { CommandResult }
import ./command { run_on }
import ./inputs { grid_of }

test "the report ends with a warning for each place that's near a cliff" with scenarios {
  rows = "{"2000 ".repeat(15)}{"2050 ".repeat(15)}\n".repeat(3)
  places = """
    lift Rim: 165,5 165,25
    limit Rim: 15
    slope Foot: 120,0 140,0 140,30 120,30
    slope Beyond: 10,0 40,0 40,30 10,30
    slope Just in reach: 10,0 40.5,0 40.5,30 10,30
    lift Far tow: 295,5 260,25
    lift Across: 5,5 295,25
    """
  expect run_on(grid_of(rows, 10), "--speed 10 --from 270 --no-maps", places) == CommandResult {
    stdout: """
      Forecast  10 m/s from 270°, in neutral air
      Ground    30 by 3 cells of 10 m, from 2000 to 2050 m high
      Wind      4.1 to 14.8 m/s, at 10 m above the ground
      Drifting  on 93% of the ground, where the wind reaches 5 m/s

      Slope             Label      Top wind  Losing  Gaining  Deepest gain
      S1 Foot           unchanged   4.6 m/s      0%     100%    3.4 cm/day
      S2 Beyond         loading     8.7 m/s      0%      67%    1.1 cm/day
      S3 Just in reach  loading     8.7 m/s      0%      67%    1.4 cm/day
      Warning: no snow drifts on Foot, but some blows in and settles there.

      Lift        Strongest crosswind  From      Where
      L1 Rim                 14.6 m/s  the left  10 m of 20 m
      L2 Far tow              5.4 m/s  the left  40 m of 40 m
      L3 Across               1.0 m/s  the left  160 m of 291 m

      Lift       Limit  On hold
      L1 Rim  15.0 m/s  no

      Warning: S1 Foot is near a cliff, so its wind may be far off.
      Warning: S3 Just in reach is near a cliff, so its wind may be far off.
      Warning: L1 Rim is near a cliff, so its wind may be far off.
      Warning: L3 Across is near a cliff, so its wind may be far off.

      """,
  }
}

test "a storm warns of cliffs too, at a slant to the grid, and only along a lift's own line"
    with scenarios {
  // The tower in the southwest is a cliff. The knoll is just two cell widths high, so it isn't.
  level = "{"2000 ".repeat(12)}\n"
  knoll = "{"2000 ".repeat(10)}2020 2000\n"
  tower = "2000 2025 {"2000 ".repeat(10)}\n"
  places = """
    slope Aslant: 50,50 60,50 60,60 50,60
    slope Further: 60,50 70,50 70,60 60,60
    slope Knoll: 90,70 120,70 120,100 90,100
    lift Around: 5,85 85,85 85,5
    lift Aslant: 45,95 45,65
    """
  storm = "2027-01-09 00:00 10 250\n2027-01-09 12:00 8 180 stable\n2027-01-10 00:00 end\n"
  rows = "{level}{knoll}{level.repeat(6)}{tower}{level}"
  expect run_on(grid_of(rows, 10), "--no-maps", places, storm) == CommandResult {
    stdout: """
      Storm     2027-01-09 00:00 to 2027-01-10 00:00
      Ground    12 by 10 cells of 10 m, from 2000 to 2025 m high
      Wind      7.2 to 11.1 m/s, at 10 m above the ground
      Drifting  on 100% of the ground, where the wind reaches 5 m/s

      Slope       Label      Top wind  Losing  Gaining  Deepest gain  Mean change  Fresh slab
      S1 Aslant   unchanged   9.9 m/s      0%       0%             -      +0.5 cm           -
      S2 Further  unchanged   9.9 m/s      0%       0%             -      +0.4 cm           -
      S3 Knoll    scoured    10.8 m/s     78%      11%        0.5 cm      -1.4 cm      0.8 cm

      Lift       Strongest crosswind  From       Where           When
      L1 Around              9.4 m/s  the right  120 m of 160 m  2027-01-09 00:00
      L2 Aslant              9.4 m/s  the right  0 m of 30 m     2027-01-09 00:00

      Warning: S1 Aslant is near a cliff, so its wind may be far off.
      Warning: L2 Aslant is near a cliff, so its wind may be far off.

      """,
  }
}

test "a step of exactly 5 m isn't a cliff, though rounding makes it a little more" with scenarios {
  rows = "{"2043.3 ".repeat(3)}{"2048.3 ".repeat(14)}{"2053.4 ".repeat(3)}\n".repeat(2)
  places = "slope Low step: 0,0 12,0 12,4 0,4\nslope High step: 28,0 40,0 40,4 28,4\n"
  expect run_on(grid_of(rows, 2), "--speed 10 --from 270 --no-maps", places) == CommandResult {
    stdout: """
      Forecast  10 m/s from 270°, in neutral air
      Ground    20 by 2 cells of 2 m, from 2043 to 2053 m high
      Wind      9.0 to 10.9 m/s, at 10 m above the ground
      Drifting  on 100% of the ground, where the wind reaches 5 m/s

      Slope         Label    Top wind  Losing  Gaining  Deepest gain
      S1 Low step   scoured  10.0 m/s     83%       0%             -
      S2 High step  scoured  10.9 m/s    100%       0%             -

      Warning: S2 High step is near a cliff, so its wind may be far off.

      """,
  }
}
