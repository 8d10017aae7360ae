// The maps, in one wind and in a storm.
import server/scenarios { CommandResult }
import ./command { run_on }
import ./inputs { level, smooth_ridge, steep_ridge }

fn sections_of(outcome: CommandResult) -> List<Text> {
  outcome.stdout.split_text("\n\n").map(section => "{section}")
}

test "the maps come before the tables, on any grid and at any width" with scenarios {
  (grid, width) = each((level, 10), (level, 1000), (smooth_ridge(), 10), (smooth_ridge(), 72))
  places = "slope Bowl: 0,0 20,0 20,20\nlift Chair: 0,0 300,20"
  sections = run_on(grid, "--speed 12 --from 250 --width {width}", places).stdout
    .split_text("\n\n")
    .map(section => "{section.lines()[0].cut_text("  ").0}")
  expect sections == [
    "Forecast",
    "Ground, with north at the top",
    "Wind speed",
    "Wind direction",
    "Drifting snow",
    "Slope",
    "Lift",
  ]
}

test "a storm's wind maps show the earliest period with the highest forecast speed" with scenarios {
  storm = """
    2027-01-09 00:00 11.9 270 very-stable
    2027-01-09 06:00 12 40
    2027-01-09 09:00 12 270
    2027-01-10 00:00 end
    """
  shown = sections_of(run_on(steep_ridge(), "--width 30", places: "", storm: storm))
  alone = sections_of(run_on(steep_ridge(), "--speed 12 --from 40 --width 30"))
  expect shown.size == 5 and shown[1] == alone[1]
  expect shown[2] == alone[2].replace("Wind speed", "Wind speed at 2027-01-09 06:00")
  expect shown[3] == alone[3].replace("Wind direction", "Wind direction at 2027-01-09 06:00")
}

test "a storm's drift map shows the totals" with scenarios {
  // These winds make a day of one, with a calm in the middle.
  storm = """
    2027-01-09 00:00 7 270
    2027-01-09 18:00 0 0
    2027-01-10 06:00 7 270
    2027-01-10 12:00 end
    """
  places = "lift Tow: 150,5 165,55"
  shown = sections_of(run_on(steep_ridge(), "--width 14", places, storm))
  alone = sections_of(run_on(steep_ridge(), "--speed 7 --from 270 --width 14", places))
  expect shown[4] == alone[4].replace("cm/day", "cm")
  expect shown[4].contains("█") and shown[4].ends_with("[█] 5+ cm")
}
