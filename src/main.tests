// These tests run the real main on a simulated machine.
import server/scenarios { CommandResult, run_command, write_file }

const header = "ncols 3\nnrows 2\nxllcorner 0\nyllcorner 0\ncellsize 100\nNODATA_value -1\n"

fn with_tool(scene: fn()) {
  level = "{header}5 5 5\n5 5 5\n"
  scenarios.run(main, autostart: false, files: [("level.asc", level)], scene)
}

fn failed(exit_code: u8, message: Str) -> CommandResult {
  CommandResult { exit_code, stderr: "skiwind: {message}\n" }
}

test "each lift's crosswind is reported" with scenarios {
  with_tool(() => {
    write_file("places", "lift Across: 50,0 50,200\nlift Along: 0,50 300,50\n")
    expect run_command("level.asc places --speed 8 --from 270 --stability very-stable")
      == CommandResult {
        stdout: """
          Forecast  8 m/s from 270°, in very stable air
          Ground    3 by 2 cells of 100 m, from 5 to 5 m high
          Wind      8.0 to 8.0 m/s, at 10 m above the ground

          Lift    Strongest crosswind  From      Where
          Across              8.0 m/s  the left  0 m of 200 m
          Along               0.0 m/s  -         -

          """,
      }
  })
}

test "a mistake in the places is refused" with scenarios {
  with_tool(() => {
    write_file("places", "lift Short: 50,0\n")
    expect run_command("level.asc places --speed 8 --from 270")
      == failed(1, "places: line 1: a lift needs at least 2 different points")
  })
}

test "a grid with a missing height is refused, and so is a missing file" with scenarios {
  with_tool(() => {
    write_file("gap.asc", "{header}5 5 5\n5 5 -1\n")
    expect run_command("gap.asc --speed 8 --from 270")
      == failed(1, "gap.asc: the height in row 2, column 3 is missing: found -1")
    expect run_command("none.asc --speed 8 --from 270")
      == failed(2, "none.asc: no such file or folder")
  })
}

test "a forecast that's out of range is refused" with scenarios {
  forecast = each(
    "--speed -1 --from 0",
    "--speed nan --from 0",
    "--speed 5 --from 361",
    "--speed 5",
    "--speed 5 --from 0 --stability calm",
  )
  with_tool(() => {
    outcome = run_command("level.asc {forecast}")
    expect outcome.exit_code == 2 and outcome.stdout == ""
  })
}
