// A whole storm: its totals, its lifts' worst periods and their holds.
import server/scenarios { CommandResult }
import ./command { failed, run_on }
import ./inputs { hill_grid, hill_resort, hill_storm, level, one_wind, steep_ridge }

test "a storm's slopes are judged on their totals, and a calm one is still unchanged"
    with scenarios {
  places = """
    slope Lee apron: 270,10 330,10 330,50 270,50
    slope Upper lee: 180,10 270,10 270,50 180,50
    slope Line: 100,20 130,20 170,20
    """
  storm = """
    2027-01-09 00:00 5 270
    2027-01-09 20:00 0 0
    2027-01-09 22:00 5 270
    2027-01-10 12:00 end
    """
  expect run_on(steep_ridge(), "--no-maps", places, storm) == CommandResult {
    stdout: """
      Storm     2027-01-09 00:00 to 2027-01-10 12:00
      Ground    14 by 2 cells of 30 m, from 2000 to 2100 m high
      Wind      0.0 to 8.9 m/s, at 10 m above the ground
      Drifting  on 36% of the ground, where the wind reaches 5 m/s

      Slope         Label      Top wind  Losing  Gaining  Deepest gain  Mean change  Fresh slab
      S1 Lee apron  unchanged   3.9 m/s      0%     100%        1.8 cm      +1.5 cm      1.8 cm
      S2 Upper lee  mixed       7.9 m/s     33%      67%        3.8 cm      +2.1 cm      3.8 cm
      S3 Line       scoured     8.9 m/s    100%       0%             -      -3.7 cm           -
      Warning: no snow drifts on Lee apron, but some blows in and settles there.

      """,
  }
}

test "a wind that turns round leaves a slab on a slope that it had stripped" with scenarios {
  places = """
    slope West side: 60,10 180,10 180,50 60,50
    slope East side: 180,10 330,10 330,50 180,50
    lift Crest tow: 150,5 165,55
    lift Along: 20,30 400,30
    limit Crest tow: 16
    limit Along: 0.1
    """
  storm = """
    2028-02-28 12:00 10 270
    2028-02-28 20:00 10 270
    2028-03-01 00:00 10 90
    2028-03-02 00:00 end
    """
  expect run_on(steep_ridge(), "--no-maps", places, storm) == CommandResult {
    stdout: """
      Storm     2028-02-28 12:00 to 2028-03-02 00:00
      Ground    14 by 2 cells of 30 m, from 2000 to 2100 m high
      Wind      6.3 to 17.7 m/s, at 10 m above the ground
      Drifting  on 100% of the ground, where the wind reaches 5 m/s

      Slope         Label    Top wind  Losing  Gaining  Deepest gain  Mean change  Fresh slab
      S1 West side  mixed    17.7 m/s     50%      50%       24.0 cm     -40.2 cm     30.1 cm
      S2 East side  loading  15.9 m/s     20%      80%       39.5 cm     +14.0 cm     39.5 cm

      Lift          Strongest crosswind  From      Where         When
      L1 Crest tow             17.0 m/s  the left  52 m of 52 m  2028-02-28 12:00
      L2 Along                  0.0 m/s  -         -             -

      Lift             Limit  On hold
      L1 Crest tow  16.0 m/s  2028-02-28 12:00 to 2028-03-02 00:00
      L2 Along       0.1 m/s  no

      """,
  }
}

test "a storm gives each lift's worst period, and a row for each of its holds" with scenarios {
  expect run_on(hill_grid, "--stability stable --no-maps", hill_resort, hill_storm)
    == CommandResult {
      stdout: """
        Storm     2027-12-31 18:00 to 2028-01-01 12:00
        Ground    12 by 8 cells of 50 m, from 2000 to 2107 m high
        Wind      2.5 to 17.9 m/s, at 10 m above the ground
        Drifting  on 100% of the ground, where the wind reaches 5 m/s

        Slope         Label  Top wind  Losing  Gaining  Deepest gain  Mean change  Fresh slab
        S1 West Face  mixed  17.9 m/s     42%      49%        3.4 cm      -1.9 cm      6.0 cm
        S2 East Bowl  mixed  17.5 m/s     22%      78%        8.7 cm      +3.9 cm      8.7 cm

        Lift             Strongest crosswind  From       Where           When
        L1 Summit Chair             16.3 m/s  the left   57 m of 216 m   2027-12-31 21:00
        L2 Base Tow                  4.9 m/s  the left   140 m of 140 m  2028-01-01 00:00
        L3 North T-bar               9.4 m/s  the right  196 m of 244 m  2028-01-01 00:00

        Lift                Limit  On hold
        L1 Summit Chair  14.0 m/s  2027-12-31 21:00 to 2028-01-01 04:30
        L1 Summit Chair  14.0 m/s  2028-01-01 06:00 to 2028-01-01 12:00
        L3 North T-bar   18.5 m/s  no

        """,
    }
}

test "a storm that comes back to a wind has that wind again, at its own speed and stability"
    with scenarios {
  places = """
    slope West Face: 110,120 260,120 260,310 110,310
    slope East Bowl: 320,130 470,160 440,320 320,300
    lift Summit Chair: 330,20 280,230
    limit Summit Chair: 14
    """
  storm = """
    2027-01-09 00:00 0 270
    2027-01-09 03:00 9 270
    2027-01-09 06:00 12 270
    2027-01-09 09:00 9 270 very-stable
    2027-01-09 12:00 9 270
    2027-01-09 15:00 9 90
    2027-01-09 18:00 11 270
    2027-01-09 21:00 end
    """
  expect run_on(hill_grid, "--no-maps", places, storm) == CommandResult {
    stdout: """
      Storm     2027-01-09 00:00 to 2027-01-09 21:00
      Ground    12 by 8 cells of 50 m, from 2000 to 2107 m high
      Wind      0.0 to 16.5 m/s, at 10 m above the ground
      Drifting  on 100% of the ground, where the wind reaches 5 m/s

      Slope         Label    Top wind  Losing  Gaining  Deepest gain  Mean change  Fresh slab
      S1 West Face  scoured  16.5 m/s     75%      14%        0.7 cm      -4.0 cm      1.0 cm
      S2 East Bowl  mixed    15.8 m/s     22%      78%       10.3 cm      +5.6 cm     10.3 cm

      Lift             Strongest crosswind  From      Where           When
      L1 Summit Chair             15.9 m/s  the left  216 m of 216 m  2027-01-09 06:00

      Lift                Limit  On hold
      L1 Summit Chair  14.0 m/s  2027-01-09 06:00 to 2027-01-09 12:00
      L1 Summit Chair  14.0 m/s  2027-01-09 18:00 to 2027-01-09 21:00

      """,
  }
}

test "a mistake in a storm is refused, and so is a missing storm" with scenarios {
  same_time = """
    2027-01-09 06:00 8 250
    2027-01-09 09:00 9 260
    2027-01-09 09:00 12 270
    2027-01-09 12:00 end
    """
  expect run_on(steep_ridge(), "--no-maps", places: "", storm: same_time)
    == failed(1, "storm: line 3: the time has to be later than 2027-01-09 09:00")

  leap_day = "# not a leap year\n2027-02-29 06:00 8 250\n2027-03-01 06:00 end\n"
  expect run_on(steep_ridge(), "--no-maps", places: "", storm: leap_day)
    == failed(1, "storm: line 2: expected a real date such as 2027-01-09, but found 2027-02-29")

  places = """
    slope West side: 60,10 180,10 180,50 60,50
    lift Crest tow: 150,5 165,55
    limit West side: 15

    """
  expect run_on(steep_ridge(), "--no-maps", places, one_wind)
    == failed(1, "places: line 3: there's no lift named West side")
  expect run_on(level, "--storm none") == failed(2, "none: no such file or folder")
}

test "a storm whose end is in a comment has no end" with scenarios {
  storm = "2027-01-09 00:00 9 270\n2027-01-09 06:00 12 270\n# 2027-01-09 12:00 end\n"
  expect run_on(hill_grid, "", storm: storm)
    == failed(1, "storm: expected a last line such as 2027-01-10 03:00 end")
}
