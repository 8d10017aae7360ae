// The summary and the lifts' tables in one wind.
import server/scenarios { CommandResult }
import ../exact { Hill }
import ./command { run_on }
import ./inputs { grid_of, hill_grid, hill_places, level }

// Returns the number that comes before the first "m/s" after some words.
fn speed_after(output: Str, start: Str) -> F64 {
  rest = output.cut_text(start).1 else panic("the report has {start}")
  (rest.cut_text(" m/s").0.words().last() else "").to_float() else panic("a speed follows {start}")
}

test "the printed winds are the exact ones for a round hill" with scenarios {
  hill = Hill { radius: 150.0, start: 100.0, stability: :stable }

  // The summit is at 0,0, and the centers of the cells are at multiples of 20 m.
  heights = List.filled_by(45 * 41, at => {
    hill.height(20.0 * F64(at % 45 - 24), 20.0 * F64(19 - at / 45)).to_fixed(3)
  })

  // The spur is in four cells, and the lift runs 500 m to the northeast, past the summit.
  on_spur = [(-120.0, 40.0), (-100.0, 40.0), (-120.0, 60.0), (-100.0, 60.0)].map(
    ((x, y)) => hill.wind(x, y, 10.0, 335.0).length()
  )
  across_lift = List.filled_by(501, meters => {
    wind = hill.wind(0.8 * F64(meters) - 140.0, 0.6 * F64(meters) - 200.0, 10.0, 335.0)
    0.6 * wind.x - 0.8 * wind.y
  })

  grid = "ncols 45 nrows 41 xllcenter -480 yllcenter -420 cellsize 20\n{heights.join(" ")}"
  places = "slope Spur: -125,35 -95,35 -95,65 -125,65\nlift Chair: -140,-200 260,100"
  output = run_on(grid, "--speed 10 --from 335 --stability stable --no-maps", places).stdout

  // This allows 1% of the forecast, and half of the last digit that's printed.
  expect (speed_after(output, "\nWind") - hill.wind(0.0, 0.0, 10.0, 335.0).length()).abs() < 0.15
  expect (speed_after(output, "S1 Spur") - (on_spur.max() else panic("it has cells"))).abs() < 0.15
  expect (speed_after(output, "L1 Chair") - (across_lift.max() else panic("it has points"))).abs()
    < 0.15
  expect output.contains("the left")
}

test "a wind that equals the threshold reaches it, in the summary too" with scenarios {
  expect run_on(level, "--speed 5 --from 250").stdout.contains("Drifting  on 100% of")
  expect run_on(level, "--speed 4.99999 --from 250").stdout.contains("Drifting  on 0% of")
}

test "ten knots reaches a threshold of ten knots" with scenarios {
  flat = grid_of("2000 2000\n2000 2000\n", 30)
  expect run_on(flat, "--speed 5.1444444 --from 270 --threshold 5.1444444 --no-maps")
    == CommandResult {
      stdout: """
        Forecast  5.1444444 m/s from 270°, in neutral air
        Ground    2 by 2 cells of 30 m, from 2000 to 2000 m high
        Wind      5.1 to 5.1 m/s, at 10 m above the ground
        Drifting  on 100% of the ground, where the wind reaches 5.1444444 m/s

        """,
    }
}

test "each lift's crosswind is reported" with scenarios {
  places = "lift Across: 50,0 50,200\nlift Along: 0,50 300,50\n"
  expect run_on(level, "--speed 8 --from 270 --stability very-stable --no-maps", places)
    == CommandResult {
      stdout: """
        Forecast  8 m/s from 270°, in very stable air
        Ground    3 by 2 cells of 100 m, from 5 to 5 m high
        Wind      8.0 to 8.0 m/s, at 10 m above the ground
        Drifting  on 100% of the ground, where the wind reaches 5 m/s

        Lift       Strongest crosswind  From      Where
        L1 Across              8.0 m/s  the left  0 m of 200 m
        L2 Along               0.0 m/s  -         -

        """,
    }
}

test "a last table says whether each lift that has a limit is on hold" with scenarios {
  places = "limit summit chair: 12.6\n{hill_places}limit North T-bar: 5.4\n"
  expect run_on(hill_grid, "--speed 9.5 --from 270 --no-maps", places) == CommandResult {
    stdout: """
      Forecast  9.5 m/s from 270°, in neutral air
      Ground    12 by 8 cells of 50 m, from 2000 to 2107 m high
      Wind      7.5 to 13.0 m/s, at 10 m above the ground
      Drifting  on 100% of the ground, where the wind reaches 5 m/s

      Slope         Label    Top wind  Losing  Gaining  Deepest gain
      S1 West Face  scoured  13.0 m/s    100%       0%             -
      S2 East Bowl  mixed    12.5 m/s     22%      78%   12.1 cm/day

      Lift             Strongest crosswind  From       Where
      L1 Summit Chair             12.6 m/s  the left   216 m of 216 m
      L2 Base Tow                  2.1 m/s  the left   140 m of 140 m
      L3 North T-bar               5.3 m/s  the right  196 m of 244 m

      Lift                Limit  On hold
      L1 Summit Chair  12.6 m/s  yes
      L3 North T-bar    5.4 m/s  no

      """,
  }
}
