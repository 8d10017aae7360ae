// Which options go together. The tests of what the command then prints are in end_to_end/.
import server/scenarios
import ./end_to_end/command { failed, run_on }
import ./end_to_end/inputs { level, one_wind, steep_ridge }

test "a forecast that's out of range is refused" with scenarios {
  forecast = each(
    "--speed -1 --from 0",
    "--speed 200.1 --from 0",
    "--speed nan --from 0",
    "--speed 5 --from 361",
    "--speed 5",
    "--speed 5 --from 0 --stability calm",
  )
  outcome = run_on(level, forecast)
  expect outcome.exit_code == 2 and outcome.stdout == ""
}

test "a storm takes the place of both the speed and the direction" with scenarios {
  for forecast in ["--from 270", "--speed 8", "--speed 8 --from 270"] {
    expect run_on(steep_ridge(), forecast, places: "", storm: one_wind)
      == failed(2, "--storm can't be given with --speed or --from (see --help)")
  }

  expect run_on(level, "") == failed(2, "--speed is needed (see --help)")
  expect run_on(level, "--speed 8") == failed(2, "--from is needed (see --help)")
}
