// These tests run the real main on a simulated machine.
import server/scenarios { CommandResult, run_command, write_file }
import ./end_to_end/command { failed }
import ./end_to_end/inputs { hill_grid, hill_places, level, one_wind, ridge_row }

fn with_tool(scene: fn()) {
  scenarios.run(main, autostart: false, files: [("level.asc", level)], scene)
}

test "a forecast that's out of range is refused" with scenarios {
  forecast = each(
    "--speed -1 --from 0",
    "--speed 200.1 --from 0",
    "--speed nan --from 0",
    "--speed 5 --from 361",
    "--speed 5",
    "--speed 5 --from 0 --stability calm",
  )
  with_tool(() => {
    outcome = run_command("level.asc {forecast}")
    expect outcome.exit_code == 2 and outcome.stdout == ""
  })
}

// Runs a storm over two rows of the ridge.
fn run_storm(places: Str, winds: Str, options: Str = "--no-maps") -> CommandResult {
  write_file(
    "ridge.asc",
    "ncols 14 nrows 2 xllcorner 0 yllcorner 0 cellsize 30\n{ridge_row.repeat(2)}",
  )
  write_file("places", places)
  write_file("storm", winds)
  run_command("ridge.asc places --storm storm {options}")
}

test "a storm takes the place of both the speed and the direction" with scenarios {
  with_tool(() => {
    for forecast in ["--from 270", "--speed 8", "--speed 8 --from 270"] {
      expect run_storm("", one_wind, forecast)
        == failed(2, "--storm can't be given with --speed or --from (see --help)")
    }

    expect run_command("level.asc") == failed(2, "--speed is needed (see --help)")
    expect run_command("level.asc --speed 8") == failed(2, "--from is needed (see --help)")
  })
}

fn write_hill_storm() {
  write_file("hill.asc", hill_grid)
  write_file("places", "limit summit chair: 14\n{hill_places}limit North T-bar: 18.5\n")
  write_file(
    "storm",
    """
      # time, m/s, from, air
      2027-12-31 18:00 6 250
      2027-12-31 21:00 11 260
      2028-01-01 00:00 13 280 neutral

      2028-01-01 04:30 4 340
      2028-01-01 06:00 10 80
      2028-01-01 12:00 end
      """,
  )
}

const ridge_slopes = """
  slope West face: 90,10 180,10 180,50 90,50
  slope Crest: 120,10 210,10 210,50 120,50
  slope Apron: 330,10 420,10 420,50 330,50
  slope Whole ridge: 0,10 420,10 420,50 0,50
  """

// A long westerly strips the west face, and then an easterly reloads it.
const late_swing = """
  2027-01-09 00:00 12 270
  2027-01-10 12:00 10 90
  2027-01-11 00:00 end
  """

test "a last column has the share of each slope that has a deep slab" with scenarios {
  with_tool(() => {
    expect run_storm(ridge_slopes, late_swing, "--slab 60 --no-maps") == CommandResult {
      stdout: """
        Storm     2027-01-09 00:00 to 2027-01-11 00:00
        Ground    14 by 2 cells of 30 m, from 2000 to 2100 m high
        Wind      6.3 to 21.3 m/s, at 10 m above the ground
        Drifting  on 100% of the ground, where the wind reaches 5 m/s

        Slope           Label    Top wind  Losing  Gaining  Deepest gain  Mean change  Fresh slab  Deep slab
        S1 West face    scoured  21.3 m/s    100%       0%             -    -100.6 cm     15.0 cm         0%
        S2 Crest        scoured  21.3 m/s    100%       0%             -    -107.8 cm           -         0%
        S3 Apron        loading   9.8 m/s      0%     100%       22.5 cm     +13.9 cm     22.5 cm         0%
        S4 Whole ridge  mixed    21.3 m/s     29%      71%       75.8 cm      -2.8 cm     75.8 cm        14%

        """,
    }
  })
}

test "a deep slab is from 0.5 to 1000 cm, and needs a storm" with scenarios {
  with_tool(() => {
    for depth in ["0.5", "2.125", "1000"] {
      expect run_storm(ridge_slopes, one_wind, "--slab {depth}").stdout.contains("Deep slab")
    }

    for depth in ["0.4", "0.499", "1000.001", "0", "-10"] {
      expect run_storm(ridge_slopes, late_swing, "--slab {depth} --no-maps")
        == failed(2, "--slab: has to be from 0.5 to 1000 cm (see --help)")
    }

    for depth in ["", "deep", "10cm", "2,5", "nan", "inf"] {
      outcome = run_storm(ridge_slopes, late_swing, "--slab {depth}")
      expect outcome.exit_code == 2 and outcome.stdout == "" and outcome.stderr.contains("--slab")
    }

    for forecast in ["--speed 12 --from 270 --no-maps", ""] {
      expect run_command("ridge.asc places --slab 10 {forecast}")
        == failed(2, "--slab can't be given without --storm (see --help)")
    }
  })
}

test "a stripped slope that's left with a deep slab is loading" with scenarios {
  with_tool(() => {
    expect run_storm(ridge_slopes, late_swing, "--slab 10 --no-maps") == CommandResult {
      stdout: """
        Storm     2027-01-09 00:00 to 2027-01-11 00:00
        Ground    14 by 2 cells of 30 m, from 2000 to 2100 m high
        Wind      6.3 to 21.3 m/s, at 10 m above the ground
        Drifting  on 100% of the ground, where the wind reaches 5 m/s

        Slope           Label    Top wind  Losing  Gaining  Deepest gain  Mean change  Fresh slab  Deep slab
        S1 West face    loading  21.3 m/s    100%       0%             -    -100.6 cm     15.0 cm        33%
        S2 Crest        scoured  21.3 m/s    100%       0%             -    -107.8 cm           -         0%
        S3 Apron        loading   9.8 m/s      0%     100%       22.5 cm     +13.9 cm     22.5 cm        67%
        S4 Whole ridge  loading  21.3 m/s     29%      71%       75.8 cm      -2.8 cm     75.8 cm        64%

        """,
    }
  })
}

test "a slab that's blown away before the end doesn't count" with scenarios {
  winds = """
    2027-01-09 00:00 10 90
    2027-01-09 12:00 12 270
    2027-01-11 00:00 end
    """
  with_tool(() => {
    expect run_storm(ridge_slopes, winds, "--slab 10 --no-maps") == CommandResult {
      stdout: """
        Storm     2027-01-09 00:00 to 2027-01-11 00:00
        Ground    14 by 2 cells of 30 m, from 2000 to 2100 m high
        Wind      6.3 to 21.3 m/s, at 10 m above the ground
        Drifting  on 100% of the ground, where the wind reaches 5 m/s

        Slope           Label    Top wind  Losing  Gaining  Deepest gain  Mean change  Fresh slab  Deep slab
        S1 West face    scoured  21.3 m/s    100%       0%             -    -100.6 cm           -         0%
        S2 Crest        scoured  21.3 m/s    100%       0%             -    -107.8 cm           -         0%
        S3 Apron        loading   9.8 m/s      0%     100%       22.5 cm     +13.9 cm     22.5 cm        67%
        S4 Whole ridge  loading  21.3 m/s     29%      71%       75.8 cm      -2.8 cm     81.3 cm        43%

        """,
    }
  })
}

test "a deep slab on a quarter is enough, but not one on a share that only prints as 25%"
    with scenarios {
  places = """
    slope A quarter: 90,10 210,10 210,50 90,50
    slope Just under: 90.3,10 210,10 210,50 90.3,50
    slope Wedge: 100,10 200,10 200,50
    slope Traverse: 115,20 150,20 200,20
    """
  with_tool(() => {
    expect run_storm(places, late_swing, "--slab 10 --no-maps") == CommandResult {
      stdout: """
        Storm     2027-01-09 00:00 to 2027-01-11 00:00
        Ground    14 by 2 cells of 30 m, from 2000 to 2100 m high
        Wind      6.3 to 21.3 m/s, at 10 m above the ground
        Drifting  on 100% of the ground, where the wind reaches 5 m/s

        Slope          Label    Top wind  Losing  Gaining  Deepest gain  Mean change  Fresh slab  Deep slab
        S1 A quarter   loading  21.3 m/s    100%       0%             -     -86.1 cm     15.0 cm        25%
        S2 Just under  scoured  21.3 m/s    100%       0%             -     -86.2 cm     15.0 cm        25%
        S3 Wedge       scoured  21.3 m/s    100%       0%             -    -103.4 cm     15.0 cm         4%
        S4 Traverse    loading  21.3 m/s    100%       0%             -     -86.1 cm     15.0 cm        25%

        """,
    }
  })
}

test "a slope that's refilled to where it began is loading" with scenarios {
  places = "slope Refilled: 60,10 90,10 90,50 60,50\n"
  winds = """
    2027-01-09 00:00 12 270
    2027-01-11 00:00 10 90
    2027-01-11 11:15 end
    """
  with_tool(() => {
    expect run_storm(places, winds, "--slab 10 --no-maps") == CommandResult {
      stdout: """
        Storm     2027-01-09 00:00 to 2027-01-11 11:15
        Ground    14 by 2 cells of 30 m, from 2000 to 2100 m high
        Wind      6.3 to 21.3 m/s, at 10 m above the ground
        Drifting  on 100% of the ground, where the wind reaches 5 m/s

        Slope        Label    Top wind  Losing  Gaining  Deepest gain  Mean change  Fresh slab  Deep slab
        S1 Refilled  loading  10.2 m/s      0%       0%             -       0.0 cm     13.7 cm       100%

        """,
    }
  })
}

test "a calm slope with a deep slab is still unchanged, and keeps its warning" with scenarios {
  places = "slope Lee apron: 270,10 330,10 330,50 270,50\n"
  winds = "2027-01-09 00:00 5 270\n2027-01-10 10:00 end\n"
  with_tool(() => {
    two_days = "2027-01-09 00:00 5 270\n2027-01-11 00:00 end\n"
    expect run_storm(places, two_days, "--slab 1 --no-maps").stdout.ends_with("""
      S1 Lee apron  unchanged   3.9 m/s      0%     100%        2.6 cm      +2.1 cm      2.6 cm       100%
      Warning: no snow drifts on Lee apron, but some blows in and settles there.

      """)
    expect run_storm(places, winds, "--slab 1 --no-maps").stdout.ends_with("""
      Slope         Label      Top wind  Losing  Gaining  Deepest gain  Mean change  Fresh slab  Deep slab
      S1 Lee apron  unchanged   3.9 m/s      0%     100%        1.8 cm      +1.5 cm      1.8 cm       100%
      Warning: no snow drifts on Lee apron, but some blows in and settles there.

      """)
  })
}

test "a deep slab makes mixed slopes loading, and leaves the lifts' tables alone" with scenarios {
  with_tool(() => {
    write_hill_storm()
    expect run_command("hill.asc places --storm storm --slab 2.5 --stability stable --no-maps")
      == CommandResult {
        stdout: """
          Storm     2027-12-31 18:00 to 2028-01-01 12:00
          Ground    12 by 8 cells of 50 m, from 2000 to 2107 m high
          Wind      2.5 to 17.9 m/s, at 10 m above the ground
          Drifting  on 100% of the ground, where the wind reaches 5 m/s

          Slope         Label    Top wind  Losing  Gaining  Deepest gain  Mean change  Fresh slab  Deep slab
          S1 West Face  loading  17.9 m/s     42%      49%        3.4 cm      -1.9 cm      6.0 cm        72%
          S2 East Bowl  loading  17.5 m/s     22%      78%        8.7 cm      +3.9 cm      8.7 cm        76%

          Lift             Strongest crosswind  From       Where           When
          L1 Summit Chair             16.3 m/s  the left   57 m of 216 m   2027-12-31 21:00
          L2 Base Tow                  4.9 m/s  the left   140 m of 140 m  2028-01-01 00:00
          L3 North T-bar               9.4 m/s  the right  196 m of 244 m  2028-01-01 00:00

          Lift                Limit  On hold
          L1 Summit Chair  14.0 m/s  2027-12-31 21:00 to 2028-01-01 04:30
          L1 Summit Chair  14.0 m/s  2028-01-01 06:00 to 2028-01-01 12:00
          L3 North T-bar   18.5 m/s  no

          """,
      }
  })
}
