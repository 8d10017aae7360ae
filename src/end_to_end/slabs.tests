// The option --slab: its column, and the labels that it changes.
import server/scenarios { CommandResult }
import ./command { failed, run_on }
import ./inputs { hill_grid, hill_resort, hill_storm, one_wind, steep_ridge }

const ridge_slopes = """
  slope West face: 90,10 180,10 180,50 90,50
  slope Crest: 120,10 210,10 210,50 120,50
  slope Apron: 330,10 420,10 420,50 330,50
  slope Whole ridge: 0,10 420,10 420,50 0,50
  """

// A long westerly strips the west face, and then an easterly reloads it.
const late_swing = """
  2027-01-09 00:00 12 270
  2027-01-10 12:00 10 90
  2027-01-11 00:00 end
  """

test "a last column has the share of each slope that has a deep slab" with scenarios {
  expect run_on(steep_ridge(), "--slab 60 --no-maps", ridge_slopes, late_swing) == CommandResult {
    stdout: """
      Storm     2027-01-09 00:00 to 2027-01-11 00:00
      Ground    14 by 2 cells of 30 m, from 2000 to 2100 m high
      Wind      6.3 to 21.3 m/s, at 10 m above the ground
      Drifting  on 100% of the ground, where the wind reaches 5 m/s

      Slope           Label    Top wind  Losing  Gaining  Deepest gain  Mean change  Fresh slab  Deep slab
      S1 West face    scoured  21.3 m/s    100%       0%             -    -100.6 cm     15.0 cm         0%
      S2 Crest        scoured  21.3 m/s    100%       0%             -    -107.8 cm           -         0%
      S3 Apron        loading   9.8 m/s      0%     100%       22.5 cm     +13.9 cm     22.5 cm         0%
      S4 Whole ridge  mixed    21.3 m/s     29%      71%       75.8 cm      -2.8 cm     75.8 cm        14%

      """,
  }
}

test "a stripped slope that's left with a deep slab is loading" with scenarios {
  expect run_on(steep_ridge(), "--slab 10 --no-maps", ridge_slopes, late_swing) == CommandResult {
    stdout: """
      Storm     2027-01-09 00:00 to 2027-01-11 00:00
      Ground    14 by 2 cells of 30 m, from 2000 to 2100 m high
      Wind      6.3 to 21.3 m/s, at 10 m above the ground
      Drifting  on 100% of the ground, where the wind reaches 5 m/s

      Slope           Label    Top wind  Losing  Gaining  Deepest gain  Mean change  Fresh slab  Deep slab
      S1 West face    loading  21.3 m/s    100%       0%             -    -100.6 cm     15.0 cm        33%
      S2 Crest        scoured  21.3 m/s    100%       0%             -    -107.8 cm           -         0%
      S3 Apron        loading   9.8 m/s      0%     100%       22.5 cm     +13.9 cm     22.5 cm        67%
      S4 Whole ridge  loading  21.3 m/s     29%      71%       75.8 cm      -2.8 cm     75.8 cm        64%

      """,
  }
}

test "a slab that's blown away before the end doesn't count" with scenarios {
  storm = """
    2027-01-09 00:00 10 90
    2027-01-09 12:00 12 270
    2027-01-11 00:00 end
    """
  expect run_on(steep_ridge(), "--slab 10 --no-maps", ridge_slopes, storm) == CommandResult {
    stdout: """
      Storm     2027-01-09 00:00 to 2027-01-11 00:00
      Ground    14 by 2 cells of 30 m, from 2000 to 2100 m high
      Wind      6.3 to 21.3 m/s, at 10 m above the ground
      Drifting  on 100% of the ground, where the wind reaches 5 m/s

      Slope           Label    Top wind  Losing  Gaining  Deepest gain  Mean change  Fresh slab  Deep slab
      S1 West face    scoured  21.3 m/s    100%       0%             -    -100.6 cm           -         0%
      S2 Crest        scoured  21.3 m/s    100%       0%             -    -107.8 cm           -         0%
      S3 Apron        loading   9.8 m/s      0%     100%       22.5 cm     +13.9 cm     22.5 cm        67%
      S4 Whole ridge  loading  21.3 m/s     29%      71%       75.8 cm      -2.8 cm     81.3 cm        43%

      """,
  }
}

test "a deep slab on a quarter is enough, but not one on a share that only prints as 25%"
    with scenarios {
  places = """
    slope A quarter: 90,10 210,10 210,50 90,50
    slope Just under: 90.3,10 210,10 210,50 90.3,50
    slope Wedge: 100,10 200,10 200,50
    slope Traverse: 115,20 150,20 200,20
    """
  expect run_on(steep_ridge(), "--slab 10 --no-maps", places, late_swing) == CommandResult {
    stdout: """
      Storm     2027-01-09 00:00 to 2027-01-11 00:00
      Ground    14 by 2 cells of 30 m, from 2000 to 2100 m high
      Wind      6.3 to 21.3 m/s, at 10 m above the ground
      Drifting  on 100% of the ground, where the wind reaches 5 m/s

      Slope          Label    Top wind  Losing  Gaining  Deepest gain  Mean change  Fresh slab  Deep slab
      S1 A quarter   loading  21.3 m/s    100%       0%             -     -86.1 cm     15.0 cm        25%
      S2 Just under  scoured  21.3 m/s    100%       0%             -     -86.2 cm     15.0 cm        25%
      S3 Wedge       scoured  21.3 m/s    100%       0%             -    -103.4 cm     15.0 cm         4%
      S4 Traverse    loading  21.3 m/s    100%       0%             -     -86.1 cm     15.0 cm        25%

      """,
  }
}

test "a slope that's refilled to where it began is loading" with scenarios {
  places = "slope Refilled: 60,10 90,10 90,50 60,50\n"
  storm = """
    2027-01-09 00:00 12 270
    2027-01-11 00:00 10 90
    2027-01-11 11:15 end
    """
  expect run_on(steep_ridge(), "--slab 10 --no-maps", places, storm) == CommandResult {
    stdout: """
      Storm     2027-01-09 00:00 to 2027-01-11 11:15
      Ground    14 by 2 cells of 30 m, from 2000 to 2100 m high
      Wind      6.3 to 21.3 m/s, at 10 m above the ground
      Drifting  on 100% of the ground, where the wind reaches 5 m/s

      Slope        Label    Top wind  Losing  Gaining  Deepest gain  Mean change  Fresh slab  Deep slab
      S1 Refilled  loading  10.2 m/s      0%       0%             -       0.0 cm     13.7 cm       100%

      """,
  }
}

test "a calm slope with a deep slab is still unchanged, and keeps its warning" with scenarios {
  places = "slope Lee apron: 270,10 330,10 330,50 270,50\n"
  storm = "2027-01-09 00:00 5 270\n2027-01-10 10:00 end\n"
  two_days = "2027-01-09 00:00 5 270\n2027-01-11 00:00 end\n"
  expect run_on(steep_ridge(), "--slab 1 --no-maps", places, two_days).stdout.ends_with("""
    S1 Lee apron  unchanged   3.9 m/s      0%     100%        2.6 cm      +2.1 cm      2.6 cm       100%
    Warning: no snow drifts on Lee apron, but some blows in and settles there.

    """)
  expect run_on(steep_ridge(), "--slab 1 --no-maps", places, storm).stdout.ends_with("""
    Slope         Label      Top wind  Losing  Gaining  Deepest gain  Mean change  Fresh slab  Deep slab
    S1 Lee apron  unchanged   3.9 m/s      0%     100%        1.8 cm      +1.5 cm      1.8 cm       100%
    Warning: no snow drifts on Lee apron, but some blows in and settles there.

    """)
}

test "a deep slab makes mixed slopes loading, and leaves the lifts' tables alone" with scenarios {
  expect run_on(hill_grid, "--slab 2.5 --stability stable --no-maps", hill_resort, hill_storm)
    == CommandResult {
      stdout: """
        Storm     2027-12-31 18:00 to 2028-01-01 12:00
        Ground    12 by 8 cells of 50 m, from 2000 to 2107 m high
        Wind      2.5 to 17.9 m/s, at 10 m above the ground
        Drifting  on 100% of the ground, where the wind reaches 5 m/s

        Slope         Label    Top wind  Losing  Gaining  Deepest gain  Mean change  Fresh slab  Deep slab
        S1 West Face  loading  17.9 m/s     42%      49%        3.4 cm      -1.9 cm      6.0 cm        72%
        S2 East Bowl  loading  17.5 m/s     22%      78%        8.7 cm      +3.9 cm      8.7 cm        76%

        Lift             Strongest crosswind  From       Where           When
        L1 Summit Chair             16.3 m/s  the left   57 m of 216 m   2027-12-31 21:00
        L2 Base Tow                  4.9 m/s  the left   140 m of 140 m  2028-01-01 00:00
        L3 North T-bar               9.4 m/s  the right  196 m of 244 m  2028-01-01 00:00

        Lift                Limit  On hold
        L1 Summit Chair  14.0 m/s  2027-12-31 21:00 to 2028-01-01 04:30
        L1 Summit Chair  14.0 m/s  2028-01-01 06:00 to 2028-01-01 12:00
        L3 North T-bar   18.5 m/s  no

        """,
    }
}

test "a deep slab is from 0.5 to 1000 cm, and needs a storm" with scenarios {
  for depth in ["0.5", "2.125", "1000"] {
    expect run_on(steep_ridge(), "--slab {depth}", ridge_slopes, one_wind).stdout
      .contains("Deep slab")
  }

  for depth in ["0.4", "0.499", "1000.001", "0", "-10"] {
    expect run_on(steep_ridge(), "--slab {depth} --no-maps", ridge_slopes, late_swing)
      == failed(2, "--slab: has to be from 0.5 to 1000 cm (see --help)")
  }

  for depth in ["", "deep", "10cm", "2,5", "nan", "inf"] {
    outcome = run_on(steep_ridge(), "--slab {depth}", ridge_slopes, late_swing)
    expect outcome.exit_code == 2 and outcome.stdout == "" and outcome.stderr.contains("--slab")
  }

  for forecast in ["--speed 12 --from 270 --no-maps", ""] {
    expect run_on(steep_ridge(), "--slab 10 {forecast}", ridge_slopes)
      == failed(2, "--slab can't be given without --storm (see --help)")
  }
}
