// These tests run the real main on a simulated machine.
import server/scenarios { CommandResult, run_command, write_file }
import ./end_to_end/command { failed }
import ./end_to_end/inputs { hill_grid, hill_places, level, one_wind, ridge_row, smooth_ridge }

fn with_tool(scene: fn()) {
  scenarios.run(main, autostart: false, files: [("level.asc", level)], scene)
}

// Writes a grid that has a line for each row.
fn write_ground(rows: Str, cell_size: Int) {
  size = "ncols {rows.lines()[0].words().count()}\nnrows {rows.lines().size}"
  write_file("ground.asc", "{size}\nxllcorner 0\nyllcorner 0\ncellsize {cell_size}\n{rows}")
}

test "a forecast that's out of range is refused" with scenarios {
  forecast = each(
    "--speed -1 --from 0",
    "--speed 200.1 --from 0",
    "--speed nan --from 0",
    "--speed 5 --from 361",
    "--speed 5",
    "--speed 5 --from 0 --stability calm",
  )
  with_tool(() => {
    outcome = run_command("level.asc {forecast}")
    expect outcome.exit_code == 2 and outcome.stdout == ""
  })
}

test "the maps come before the tables, on any grid and at any width" with scenarios {
  (heights, width) =
    each(("level.asc", 10), ("level.asc", 1000), ("ridge.asc", 10), ("ridge.asc", 72))
  with_tool(() => {
    write_file("ridge.asc", smooth_ridge())
    write_file("places", "slope Bowl: 0,0 20,0 20,20\nlift Chair: 0,0 300,20")
    sections = run_command("{heights} places --speed 12 --from 250 --width {width}").stdout
      .split_text("\n\n")
      .map(section => "{section.lines()[0].cut_text("  ").0}")
    expect sections == [
      "Forecast",
      "Ground, with north at the top",
      "Wind speed",
      "Wind direction",
      "Drifting snow",
      "Slope",
      "Lift",
    ]
  })
}

// Runs a storm over two rows of the ridge.
fn run_storm(places: Str, winds: Str, options: Str = "--no-maps") -> CommandResult {
  write_file(
    "ridge.asc",
    "ncols 14 nrows 2 xllcorner 0 yllcorner 0 cellsize 30\n{ridge_row.repeat(2)}",
  )
  write_file("places", places)
  write_file("storm", winds)
  run_command("ridge.asc places --storm storm {options}")
}

test "a storm's slopes are judged on their totals, and a calm one is still unchanged"
    with scenarios {
  places = """
    slope Lee apron: 270,10 330,10 330,50 270,50
    slope Upper lee: 180,10 270,10 270,50 180,50
    slope Line: 100,20 130,20 170,20
    """
  winds = """
    2027-01-09 00:00 5 270
    2027-01-09 20:00 0 0
    2027-01-09 22:00 5 270
    2027-01-10 12:00 end
    """
  with_tool(() => {
    expect run_storm(places, winds) == CommandResult {
      stdout: """
        Storm     2027-01-09 00:00 to 2027-01-10 12:00
        Ground    14 by 2 cells of 30 m, from 2000 to 2100 m high
        Wind      0.0 to 8.9 m/s, at 10 m above the ground
        Drifting  on 36% of the ground, where the wind reaches 5 m/s

        Slope         Label      Top wind  Losing  Gaining  Deepest gain  Mean change  Fresh slab
        S1 Lee apron  unchanged   3.9 m/s      0%     100%        1.8 cm      +1.5 cm      1.8 cm
        S2 Upper lee  mixed       7.9 m/s     33%      67%        3.8 cm      +2.1 cm      3.8 cm
        S3 Line       scoured     8.9 m/s    100%       0%             -      -3.7 cm           -
        Warning: no snow drifts on Lee apron, but some blows in and settles there.

        """,
    }
  })
}

test "a mistake in a storm is refused, and so is a missing storm" with scenarios {
  with_tool(() => {
    expect run_storm(
      "",
      """
        2027-01-09 06:00 8 250
        2027-01-09 09:00 9 260
        2027-01-09 09:00 12 270
        2027-01-09 12:00 end
        """,
    ) == failed(1, "storm: line 3: the time has to be later than 2027-01-09 09:00")
    expect run_storm("", "# not a leap year\n2027-02-29 06:00 8 250\n2027-03-01 06:00 end\n")
      == failed(1, "storm: line 2: expected a real date such as 2027-01-09, but found 2027-02-29")
    expect run_storm(
      "slope West side: 60,10 180,10 180,50 60,50\nlift Crest tow: 150,5 165,55\nlimit West side: 15\n",
      one_wind,
    ) == failed(1, "places: line 3: there's no lift named West side")
    expect run_command("level.asc --storm none") == failed(2, "none: no such file or folder")
  })
}

test "a storm takes the place of both the speed and the direction" with scenarios {
  with_tool(() => {
    for forecast in ["--from 270", "--speed 8", "--speed 8 --from 270"] {
      expect run_storm("", one_wind, forecast)
        == failed(2, "--storm can't be given with --speed or --from (see --help)")
    }

    expect run_command("level.asc") == failed(2, "--speed is needed (see --help)")
    expect run_command("level.asc --speed 8") == failed(2, "--from is needed (see --help)")
  })
}

fn write_hill_storm() {
  write_file("hill.asc", hill_grid)
  write_file("places", "limit summit chair: 14\n{hill_places}limit North T-bar: 18.5\n")
  write_file(
    "storm",
    """
      # time, m/s, from, air
      2027-12-31 18:00 6 250
      2027-12-31 21:00 11 260
      2028-01-01 00:00 13 280 neutral

      2028-01-01 04:30 4 340
      2028-01-01 06:00 10 80
      2028-01-01 12:00 end
      """,
  )
}

test "a storm gives each lift's worst period, and a row for each of its holds" with scenarios {
  with_tool(() => {
    write_hill_storm()
    expect run_command("hill.asc places --storm storm --stability stable --no-maps")
      == CommandResult {
        stdout: """
          Storm     2027-12-31 18:00 to 2028-01-01 12:00
          Ground    12 by 8 cells of 50 m, from 2000 to 2107 m high
          Wind      2.5 to 17.9 m/s, at 10 m above the ground
          Drifting  on 100% of the ground, where the wind reaches 5 m/s

          Slope         Label  Top wind  Losing  Gaining  Deepest gain  Mean change  Fresh slab
          S1 West Face  mixed  17.9 m/s     42%      49%        3.4 cm      -1.9 cm      6.0 cm
          S2 East Bowl  mixed  17.5 m/s     22%      78%        8.7 cm      +3.9 cm      8.7 cm

          Lift             Strongest crosswind  From       Where           When
          L1 Summit Chair             16.3 m/s  the left   57 m of 216 m   2027-12-31 21:00
          L2 Base Tow                  4.9 m/s  the left   140 m of 140 m  2028-01-01 00:00
          L3 North T-bar               9.4 m/s  the right  196 m of 244 m  2028-01-01 00:00

          Lift                Limit  On hold
          L1 Summit Chair  14.0 m/s  2027-12-31 21:00 to 2028-01-01 04:30
          L1 Summit Chair  14.0 m/s  2028-01-01 06:00 to 2028-01-01 12:00
          L3 North T-bar   18.5 m/s  no

          """,
      }
  })
}

test "a wind that turns round leaves a slab on a slope that it had stripped" with scenarios {
  places = """
    slope West side: 60,10 180,10 180,50 60,50
    slope East side: 180,10 330,10 330,50 180,50
    lift Crest tow: 150,5 165,55
    lift Along: 20,30 400,30
    limit Crest tow: 16
    limit Along: 0.1
    """
  winds = """
    2028-02-28 12:00 10 270
    2028-02-28 20:00 10 270
    2028-03-01 00:00 10 90
    2028-03-02 00:00 end
    """
  with_tool(() => {
    expect run_storm(places, winds) == CommandResult {
      stdout: """
        Storm     2028-02-28 12:00 to 2028-03-02 00:00
        Ground    14 by 2 cells of 30 m, from 2000 to 2100 m high
        Wind      6.3 to 17.7 m/s, at 10 m above the ground
        Drifting  on 100% of the ground, where the wind reaches 5 m/s

        Slope         Label    Top wind  Losing  Gaining  Deepest gain  Mean change  Fresh slab
        S1 West side  mixed    17.7 m/s     50%      50%       24.0 cm     -40.2 cm     30.1 cm
        S2 East side  loading  15.9 m/s     20%      80%       39.5 cm     +14.0 cm     39.5 cm

        Lift          Strongest crosswind  From      Where         When
        L1 Crest tow             17.0 m/s  the left  52 m of 52 m  2028-02-28 12:00
        L2 Along                  0.0 m/s  -         -             -

        Lift             Limit  On hold
        L1 Crest tow  16.0 m/s  2028-02-28 12:00 to 2028-03-02 00:00
        L2 Along       0.1 m/s  no

        """,
    }
  })
}

fn sections_of(outcome: CommandResult) -> List<Text> {
  outcome.stdout.split_text("\n\n").map(section => "{section}")
}

test "a storm's wind maps show the earliest period with the highest forecast speed" with scenarios {
  winds = """
    2027-01-09 00:00 11.9 270 very-stable
    2027-01-09 06:00 12 40
    2027-01-09 09:00 12 270
    2027-01-10 00:00 end
    """
  with_tool(() => {
    shown = sections_of(run_storm("", winds, "--width 30"))
    alone = sections_of(run_command("ridge.asc --speed 12 --from 40 --width 30"))
    expect shown.size == 5 and shown[1] == alone[1]
    expect shown[2] == alone[2].replace("Wind speed", "Wind speed at 2027-01-09 06:00")
    expect shown[3] == alone[3].replace("Wind direction", "Wind direction at 2027-01-09 06:00")
  })
}

test "a storm's drift map shows the totals" with scenarios {
  // These winds make a day of one, with a calm in the middle.
  winds = """
    2027-01-09 00:00 7 270
    2027-01-09 18:00 0 0
    2027-01-10 06:00 7 270
    2027-01-10 12:00 end
    """
  with_tool(() => {
    shown = sections_of(run_storm("lift Tow: 150,5 165,55", winds, "--width 14"))
    alone = sections_of(run_command("ridge.asc places --speed 7 --from 270 --width 14"))
    expect shown[4] == alone[4].replace("cm/day", "cm")
    expect shown[4].contains("█") and shown[4].ends_with("[█] 5+ cm")
  })
}

const ridge_slopes = """
  slope West face: 90,10 180,10 180,50 90,50
  slope Crest: 120,10 210,10 210,50 120,50
  slope Apron: 330,10 420,10 420,50 330,50
  slope Whole ridge: 0,10 420,10 420,50 0,50
  """

// A long westerly strips the west face, and then an easterly reloads it.
const late_swing = """
  2027-01-09 00:00 12 270
  2027-01-10 12:00 10 90
  2027-01-11 00:00 end
  """

test "a last column has the share of each slope that has a deep slab" with scenarios {
  with_tool(() => {
    expect run_storm(ridge_slopes, late_swing, "--slab 60 --no-maps") == CommandResult {
      stdout: """
        Storm     2027-01-09 00:00 to 2027-01-11 00:00
        Ground    14 by 2 cells of 30 m, from 2000 to 2100 m high
        Wind      6.3 to 21.3 m/s, at 10 m above the ground
        Drifting  on 100% of the ground, where the wind reaches 5 m/s

        Slope           Label    Top wind  Losing  Gaining  Deepest gain  Mean change  Fresh slab  Deep slab
        S1 West face    scoured  21.3 m/s    100%       0%             -    -100.6 cm     15.0 cm         0%
        S2 Crest        scoured  21.3 m/s    100%       0%             -    -107.8 cm           -         0%
        S3 Apron        loading   9.8 m/s      0%     100%       22.5 cm     +13.9 cm     22.5 cm         0%
        S4 Whole ridge  mixed    21.3 m/s     29%      71%       75.8 cm      -2.8 cm     75.8 cm        14%

        """,
    }
  })
}

test "a deep slab is from 0.5 to 1000 cm, and needs a storm" with scenarios {
  with_tool(() => {
    for depth in ["0.5", "2.125", "1000"] {
      expect run_storm(ridge_slopes, one_wind, "--slab {depth}").stdout.contains("Deep slab")
    }

    for depth in ["0.4", "0.499", "1000.001", "0", "-10"] {
      expect run_storm(ridge_slopes, late_swing, "--slab {depth} --no-maps")
        == failed(2, "--slab: has to be from 0.5 to 1000 cm (see --help)")
    }

    for depth in ["", "deep", "10cm", "2,5", "nan", "inf"] {
      outcome = run_storm(ridge_slopes, late_swing, "--slab {depth}")
      expect outcome.exit_code == 2 and outcome.stdout == "" and outcome.stderr.contains("--slab")
    }

    for forecast in ["--speed 12 --from 270 --no-maps", ""] {
      expect run_command("ridge.asc places --slab 10 {forecast}")
        == failed(2, "--slab can't be given without --storm (see --help)")
    }
  })
}

test "a stripped slope that's left with a deep slab is loading" with scenarios {
  with_tool(() => {
    expect run_storm(ridge_slopes, late_swing, "--slab 10 --no-maps") == CommandResult {
      stdout: """
        Storm     2027-01-09 00:00 to 2027-01-11 00:00
        Ground    14 by 2 cells of 30 m, from 2000 to 2100 m high
        Wind      6.3 to 21.3 m/s, at 10 m above the ground
        Drifting  on 100% of the ground, where the wind reaches 5 m/s

        Slope           Label    Top wind  Losing  Gaining  Deepest gain  Mean change  Fresh slab  Deep slab
        S1 West face    loading  21.3 m/s    100%       0%             -    -100.6 cm     15.0 cm        33%
        S2 Crest        scoured  21.3 m/s    100%       0%             -    -107.8 cm           -         0%
        S3 Apron        loading   9.8 m/s      0%     100%       22.5 cm     +13.9 cm     22.5 cm        67%
        S4 Whole ridge  loading  21.3 m/s     29%      71%       75.8 cm      -2.8 cm     75.8 cm        64%

        """,
    }
  })
}

test "a slab that's blown away before the end doesn't count" with scenarios {
  winds = """
    2027-01-09 00:00 10 90
    2027-01-09 12:00 12 270
    2027-01-11 00:00 end
    """
  with_tool(() => {
    expect run_storm(ridge_slopes, winds, "--slab 10 --no-maps") == CommandResult {
      stdout: """
        Storm     2027-01-09 00:00 to 2027-01-11 00:00
        Ground    14 by 2 cells of 30 m, from 2000 to 2100 m high
        Wind      6.3 to 21.3 m/s, at 10 m above the ground
        Drifting  on 100% of the ground, where the wind reaches 5 m/s

        Slope           Label    Top wind  Losing  Gaining  Deepest gain  Mean change  Fresh slab  Deep slab
        S1 West face    scoured  21.3 m/s    100%       0%             -    -100.6 cm           -         0%
        S2 Crest        scoured  21.3 m/s    100%       0%             -    -107.8 cm           -         0%
        S3 Apron        loading   9.8 m/s      0%     100%       22.5 cm     +13.9 cm     22.5 cm        67%
        S4 Whole ridge  loading  21.3 m/s     29%      71%       75.8 cm      -2.8 cm     81.3 cm        43%

        """,
    }
  })
}

test "a deep slab on a quarter is enough, but not one on a share that only prints as 25%"
    with scenarios {
  places = """
    slope A quarter: 90,10 210,10 210,50 90,50
    slope Just under: 90.3,10 210,10 210,50 90.3,50
    slope Wedge: 100,10 200,10 200,50
    slope Traverse: 115,20 150,20 200,20
    """
  with_tool(() => {
    expect run_storm(places, late_swing, "--slab 10 --no-maps") == CommandResult {
      stdout: """
        Storm     2027-01-09 00:00 to 2027-01-11 00:00
        Ground    14 by 2 cells of 30 m, from 2000 to 2100 m high
        Wind      6.3 to 21.3 m/s, at 10 m above the ground
        Drifting  on 100% of the ground, where the wind reaches 5 m/s

        Slope          Label    Top wind  Losing  Gaining  Deepest gain  Mean change  Fresh slab  Deep slab
        S1 A quarter   loading  21.3 m/s    100%       0%             -     -86.1 cm     15.0 cm        25%
        S2 Just under  scoured  21.3 m/s    100%       0%             -     -86.2 cm     15.0 cm        25%
        S3 Wedge       scoured  21.3 m/s    100%       0%             -    -103.4 cm     15.0 cm         4%
        S4 Traverse    loading  21.3 m/s    100%       0%             -     -86.1 cm     15.0 cm        25%

        """,
    }
  })
}

test "a slope that's refilled to where it began is loading" with scenarios {
  places = "slope Refilled: 60,10 90,10 90,50 60,50\n"
  winds = """
    2027-01-09 00:00 12 270
    2027-01-11 00:00 10 90
    2027-01-11 11:15 end
    """
  with_tool(() => {
    expect run_storm(places, winds, "--slab 10 --no-maps") == CommandResult {
      stdout: """
        Storm     2027-01-09 00:00 to 2027-01-11 11:15
        Ground    14 by 2 cells of 30 m, from 2000 to 2100 m high
        Wind      6.3 to 21.3 m/s, at 10 m above the ground
        Drifting  on 100% of the ground, where the wind reaches 5 m/s

        Slope        Label    Top wind  Losing  Gaining  Deepest gain  Mean change  Fresh slab  Deep slab
        S1 Refilled  loading  10.2 m/s      0%       0%             -       0.0 cm     13.7 cm       100%

        """,
    }
  })
}

test "a calm slope with a deep slab is still unchanged, and keeps its warning" with scenarios {
  places = "slope Lee apron: 270,10 330,10 330,50 270,50\n"
  winds = "2027-01-09 00:00 5 270\n2027-01-10 10:00 end\n"
  with_tool(() => {
    two_days = "2027-01-09 00:00 5 270\n2027-01-11 00:00 end\n"
    expect run_storm(places, two_days, "--slab 1 --no-maps").stdout.ends_with("""
      S1 Lee apron  unchanged   3.9 m/s      0%     100%        2.6 cm      +2.1 cm      2.6 cm       100%
      Warning: no snow drifts on Lee apron, but some blows in and settles there.

      """)
    expect run_storm(places, winds, "--slab 1 --no-maps").stdout.ends_with("""
      Slope         Label      Top wind  Losing  Gaining  Deepest gain  Mean change  Fresh slab  Deep slab
      S1 Lee apron  unchanged   3.9 m/s      0%     100%        1.8 cm      +1.5 cm      1.8 cm       100%
      Warning: no snow drifts on Lee apron, but some blows in and settles there.

      """)
  })
}

test "a deep slab makes mixed slopes loading, and leaves the lifts' tables alone" with scenarios {
  with_tool(() => {
    write_hill_storm()
    expect run_command("hill.asc places --storm storm --slab 2.5 --stability stable --no-maps")
      == CommandResult {
        stdout: """
          Storm     2027-12-31 18:00 to 2028-01-01 12:00
          Ground    12 by 8 cells of 50 m, from 2000 to 2107 m high
          Wind      2.5 to 17.9 m/s, at 10 m above the ground
          Drifting  on 100% of the ground, where the wind reaches 5 m/s

          Slope         Label    Top wind  Losing  Gaining  Deepest gain  Mean change  Fresh slab  Deep slab
          S1 West Face  loading  17.9 m/s     42%      49%        3.4 cm      -1.9 cm      6.0 cm        72%
          S2 East Bowl  loading  17.5 m/s     22%      78%        8.7 cm      +3.9 cm      8.7 cm        76%

          Lift             Strongest crosswind  From       Where           When
          L1 Summit Chair             16.3 m/s  the left   57 m of 216 m   2027-12-31 21:00
          L2 Base Tow                  4.9 m/s  the left   140 m of 140 m  2028-01-01 00:00
          L3 North T-bar               9.4 m/s  the right  196 m of 244 m  2028-01-01 00:00

          Lift                Limit  On hold
          L1 Summit Chair  14.0 m/s  2027-12-31 21:00 to 2028-01-01 04:30
          L1 Summit Chair  14.0 m/s  2028-01-01 06:00 to 2028-01-01 12:00
          L3 North T-bar   18.5 m/s  no

          """,
      }
  })
}

fn run_places(rows: Str, cell_size: Int, places: Str, options: Str) -> CommandResult {
  write_ground(rows, cell_size)
  write_file("places", places)
  run_command("ground.asc places {options} --no-maps")
}

test "the report ends with a warning for each place that's near a cliff" with scenarios {
  rows = "{"2000 ".repeat(15)}{"2050 ".repeat(15)}\n".repeat(3)
  places = """
    lift Rim: 165,5 165,25
    limit Rim: 15
    slope Foot: 120,0 140,0 140,30 120,30
    slope Beyond: 10,0 40,0 40,30 10,30
    slope Just in reach: 10,0 40.5,0 40.5,30 10,30
    lift Far tow: 295,5 260,25
    lift Across: 5,5 295,25
    """
  with_tool(() => {
    expect run_places(rows, 10, places, "--speed 10 --from 270") == CommandResult {
      stdout: """
        Forecast  10 m/s from 270°, in neutral air
        Ground    30 by 3 cells of 10 m, from 2000 to 2050 m high
        Wind      4.1 to 14.8 m/s, at 10 m above the ground
        Drifting  on 93% of the ground, where the wind reaches 5 m/s

        Slope             Label      Top wind  Losing  Gaining  Deepest gain
        S1 Foot           unchanged   4.6 m/s      0%     100%    3.4 cm/day
        S2 Beyond         loading     8.7 m/s      0%      67%    1.1 cm/day
        S3 Just in reach  loading     8.7 m/s      0%      67%    1.4 cm/day
        Warning: no snow drifts on Foot, but some blows in and settles there.

        Lift        Strongest crosswind  From      Where
        L1 Rim                 14.6 m/s  the left  10 m of 20 m
        L2 Far tow              5.4 m/s  the left  40 m of 40 m
        L3 Across               1.0 m/s  the left  160 m of 291 m

        Lift       Limit  On hold
        L1 Rim  15.0 m/s  no

        Warning: S1 Foot is near a cliff, so its wind may be far off.
        Warning: S3 Just in reach is near a cliff, so its wind may be far off.
        Warning: L1 Rim is near a cliff, so its wind may be far off.
        Warning: L3 Across is near a cliff, so its wind may be far off.

        """,
    }
  })
}

test "a storm warns of cliffs too, at a slant to the grid, and only along a lift's own line"
    with scenarios {
  // The tower in the southwest is a cliff. The knoll is just two cell widths high, so it isn't.
  flat = "{"2000 ".repeat(12)}\n"
  knoll = "{"2000 ".repeat(10)}2020 2000\n"
  tower = "2000 2025 {"2000 ".repeat(10)}\n"
  places = """
    slope Aslant: 50,50 60,50 60,60 50,60
    slope Further: 60,50 70,50 70,60 60,60
    slope Knoll: 90,70 120,70 120,100 90,100
    lift Around: 5,85 85,85 85,5
    lift Aslant: 45,95 45,65
    """
  with_tool(() => {
    write_file(
      "storm",
      "2027-01-09 00:00 10 250\n2027-01-09 12:00 8 180 stable\n2027-01-10 00:00 end\n",
    )
    rows = "{flat}{knoll}{flat.repeat(6)}{tower}{flat}"
    expect run_places(rows, 10, places, "--storm storm") == CommandResult {
      stdout: """
        Storm     2027-01-09 00:00 to 2027-01-10 00:00
        Ground    12 by 10 cells of 10 m, from 2000 to 2025 m high
        Wind      7.2 to 11.1 m/s, at 10 m above the ground
        Drifting  on 100% of the ground, where the wind reaches 5 m/s

        Slope       Label      Top wind  Losing  Gaining  Deepest gain  Mean change  Fresh slab
        S1 Aslant   unchanged   9.9 m/s      0%       0%             -      +0.5 cm           -
        S2 Further  unchanged   9.9 m/s      0%       0%             -      +0.4 cm           -
        S3 Knoll    scoured    10.8 m/s     78%      11%        0.5 cm      -1.4 cm      0.8 cm

        Lift       Strongest crosswind  From       Where           When
        L1 Around              9.4 m/s  the right  120 m of 160 m  2027-01-09 00:00
        L2 Aslant              9.4 m/s  the right  0 m of 30 m     2027-01-09 00:00

        Warning: S1 Aslant is near a cliff, so its wind may be far off.
        Warning: L2 Aslant is near a cliff, so its wind may be far off.

        """,
    }
  })
}

test "a step of exactly 5 m isn't a cliff, though rounding makes it a little more" with scenarios {
  rows = "{"2043.3 ".repeat(3)}{"2048.3 ".repeat(14)}{"2053.4 ".repeat(3)}\n".repeat(2)
  places = "slope Low step: 0,0 12,0 12,4 0,4\nslope High step: 28,0 40,0 40,4 28,4\n"
  with_tool(() => {
    expect run_places(rows, 2, places, "--speed 10 --from 270") == CommandResult {
      stdout: """
        Forecast  10 m/s from 270°, in neutral air
        Ground    20 by 2 cells of 2 m, from 2043 to 2053 m high
        Wind      9.0 to 10.9 m/s, at 10 m above the ground
        Drifting  on 100% of the ground, where the wind reaches 5 m/s

        Slope         Label    Top wind  Losing  Gaining  Deepest gain
        S1 Low step   scoured  10.0 m/s     83%       0%             -
        S2 High step  scoured  10.9 m/s    100%       0%             -

        Warning: S2 High step is near a cliff, so its wind may be far off.

        """,
    }
  })
}

test "a storm that comes back to a wind has that wind again, at its own speed and stability"
    with scenarios {
  places = """
    slope West Face: 110,120 260,120 260,310 110,310
    slope East Bowl: 320,130 470,160 440,320 320,300
    lift Summit Chair: 330,20 280,230
    limit Summit Chair: 14
    """
  winds = """
    2027-01-09 00:00 0 270
    2027-01-09 03:00 9 270
    2027-01-09 06:00 12 270
    2027-01-09 09:00 9 270 very-stable
    2027-01-09 12:00 9 270
    2027-01-09 15:00 9 90
    2027-01-09 18:00 11 270
    2027-01-09 21:00 end
    """
  with_tool(() => {
    write_file("hill.asc", hill_grid)
    write_file("places", places)
    write_file("storm", winds)
    expect run_command("hill.asc places --storm storm --no-maps") == CommandResult {
      stdout: """
        Storm     2027-01-09 00:00 to 2027-01-09 21:00
        Ground    12 by 8 cells of 50 m, from 2000 to 2107 m high
        Wind      0.0 to 16.5 m/s, at 10 m above the ground
        Drifting  on 100% of the ground, where the wind reaches 5 m/s

        Slope         Label    Top wind  Losing  Gaining  Deepest gain  Mean change  Fresh slab
        S1 West Face  scoured  16.5 m/s     75%      14%        0.7 cm      -4.0 cm      1.0 cm
        S2 East Bowl  mixed    15.8 m/s     22%      78%       10.3 cm      +5.6 cm     10.3 cm

        Lift             Strongest crosswind  From      Where           When
        L1 Summit Chair             15.9 m/s  the left  216 m of 216 m  2027-01-09 06:00

        Lift                Limit  On hold
        L1 Summit Chair  14.0 m/s  2027-01-09 06:00 to 2027-01-09 12:00
        L1 Summit Chair  14.0 m/s  2027-01-09 18:00 to 2027-01-09 21:00

        """,
    }
  })
}
