// These tests run the real main on a simulated machine.
import server/scenarios { CommandResult, run_command, write_file }

const header = "ncols 3\nnrows 2\nxllcorner 0\nyllcorner 0\ncellsize 100\nNODATA_value -1\n"

fn with_tool(scene: fn()) {
  level = "{header}5 5 5\n5 5 5\n"
  scenarios.run(main, autostart: false, files: [("level.asc", level)], scene)
}

fn failed(exit_code: u8, message: Str) -> CommandResult {
  CommandResult { exit_code, stderr: "skiwind: {message}\n" }
}

test "each lift's crosswind is reported" with scenarios {
  with_tool(() => {
    write_file("places", "lift Across: 50,0 50,200\nlift Along: 0,50 300,50\n")
    expect run_command("level.asc places --speed 8 --from 270 --stability very-stable --no-maps")
      == CommandResult {
        stdout: """
          Forecast  8 m/s from 270°, in very stable air
          Ground    3 by 2 cells of 100 m, from 5 to 5 m high
          Wind      8.0 to 8.0 m/s, at 10 m above the ground
          Drifting  on 100% of the ground, where the wind reaches 5 m/s

          Lift       Strongest crosswind  From      Where
          L1 Across              8.0 m/s  the left  0 m of 200 m
          L2 Along               0.0 m/s  -         -

          """,
      }
  })
}

// Writes a ridge that runs north and south, with its crest at x = 1010.
fn write_ridge() {
  heights =
    List.filled_by(101, column => (100.0 * (-F64(column - 50).powi(2) / 100.0).exp()).to_fixed(2))
  write_file(
    "ridge.asc",
    "ncols 101 nrows 1 xllcorner 0 yllcorner 0 cellsize 20\n{heights.join(" ")}",
  )
  write_file(
    "places",
    """
      slope West: 760,0 960,0 960,20 760,20
      slope East: 1100,0 1300,0 1300,20 1100,20
      slope Both: 760,0 1300,0 1300,20 760,20
      slope Foot: 1240,0 1400,0 1400,20 1240,20
      """,
  )
}

fn labels(forecast: Str) -> List<Text> {
  lines = run_command("ridge.asc places {forecast}").stdout
    .lines()
    .map(line => line.words().map(word => "{word}"))
  lines.filter(words => words.first() is some("S1" | "S2" | "S3" | "S4")).map(words => words[2])
}

test "the windward slope is scoured and the lee is loading, unless the wind is too weak"
    with scenarios {
  with_tool(() => {
    write_ridge()
    expect labels("--speed 12 --from 270") == ["scoured", "loading", "mixed", "loading"]

    // The wind also slows as it nears the windward foot, until it's 300 m from the crest.
    expect labels("--speed 12 --from 90") == ["loading", "scoured", "mixed", "loading"]
    for forecast in [
      "--speed 3 --from 270",
      "--speed 12 --from 270 --threshold 20",
      "--speed 12 --from 0",
    ] {
      expect labels(forecast) == List.filled(4, "unchanged")
    }
  })
}

test "a calm slope that collects snow is unchanged, with a warning" with scenarios {
  with_tool(() => {
    write_ridge()
    forecast = "--speed 20 --from 270 --threshold 20"
    expect labels(forecast)[3] == "unchanged"
    expect run_command("ridge.asc places {forecast}").stdout
        .lines()
        .filter(line => line.starts_with("Warning"))
      == ["Warning: no snow drifts on Foot, but some blows in and settles there."]
  })
}

test "a mistake in the places is refused" with scenarios {
  with_tool(() => {
    write_file("places", "lift Short: 50,0\n")
    expect run_command("level.asc places --speed 8 --from 270")
      == failed(1, "places: line 1: a lift needs at least 2 different points")
  })
}

test "a grid with a missing height is refused, and so is a missing file" with scenarios {
  with_tool(() => {
    write_file("gap.asc", "{header}5 5 5\n5 5 -1\n")
    expect run_command("gap.asc --speed 8 --from 270")
      == failed(1, "gap.asc: the height in row 2, column 3 is missing: found -1")
    expect run_command("none.asc --speed 8 --from 270")
      == failed(2, "none.asc: no such file or folder")
  })
}

test "a forecast that's out of range is refused" with scenarios {
  forecast = each(
    "--speed -1 --from 0",
    "--speed nan --from 0",
    "--speed 5 --from 361",
    "--speed 5",
    "--speed 5 --from 0 --stability calm",
  )
  with_tool(() => {
    outcome = run_command("level.asc {forecast}")
    expect outcome.exit_code == 2 and outcome.stdout == ""
  })
}

test "the maps come before the tables, on any grid and at any width" with scenarios {
  (heights, width) =
    each(("level.asc", 10), ("level.asc", 1000), ("ridge.asc", 10), ("ridge.asc", 72))
  with_tool(() => {
    write_ridge()
    write_file("places", "slope Bowl: 0,0 20,0 20,20\nlift Chair: 0,0 300,20")
    sections = run_command("{heights} places --speed 12 --from 250 --width {width}").stdout
      .split_text("\n\n")
      .map(section => "{section.lines()[0].cut_text("  ").0}")
    expect sections == [
      "Forecast",
      "Ground, with north at the top",
      "Wind speed",
      "Wind direction",
      "Drifting snow",
      "Slope",
      "Lift",
    ]
  })
}
