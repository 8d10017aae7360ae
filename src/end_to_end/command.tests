// Runs the real main on a simulated machine. Each of the other files here tests one subject that
// way, apart from inputs.tests, which has the files that they share.
import server/scenarios { CommandResult, run_command }
import ../main

// Runs the command on a new machine that has just these files, each a name and its text.
pub fn run_with(files: [(Str, [u8])], arguments: Str) -> CommandResult {
  var outcome = CommandResult {}
  scenarios.run(main.main, autostart: false, files: files, () => {
    outcome = run_command(arguments)
  })

  outcome
}

// Runs the command on a grid, and on any places and storm. In a message, their files are called
// ground.asc, places and storm.
pub fn run_on(grid: [u8], options: Str, places: Str? = none, storm: Str? = none) -> CommandResult {
  var files: List<(Str, [u8])> = [("ground.asc", grid)], arguments = "ground.asc"
  if places is some(text) {
    files.push(("places", text.bytes))
    arguments.add(" places")
  }

  if storm is some(text) {
    files.push(("storm", text.bytes))
    arguments.add(" --storm storm")
  }

  run_with(files, "{arguments} {options}")
}

pub fn failed(exit_code: u8, message: Str) -> CommandResult {
  CommandResult { exit_code, stderr: "skiwind: {message}\n" }
}
