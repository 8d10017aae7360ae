// The command: it reads the files, and prints the report. No other module uses a port.
import cli
import io
import system
import ./terrain

// Shows how a forecast wind flows over a ski mountain.
data Options {
  grid: cli.File,  // the heights, as an Esri ASCII grid in meters
}

Options is cli.Cli { grid as "GRID" }

// Why a run ended without a whole report.
data Failure { exit_code: u8, message: Text }

fn refused(file: cli.File, problem: Str) -> Failure {
  Failure { exit_code: 1, message: "{file.text()}: {problem}" }
}

fn read_file(file: cli.File) -> Text {
  io.read_text(file.path()) catch e { fail Failure { exit_code: 2, message: e.unquoted() } }
}

fn run(options: Options) {
  text = read_file(options.grid)
  ground = terrain.parse(text) catch e { fail refused(options.grid, e.text()) }
  Console.print("Ground from {ground.lowest()} to {ground.highest()} m")
}

fn main() -> u8 {
  options = cli.read<Options>("skiwind") catch e { return cli.report(e) }
  run(options) catch failure {
    return io.report(failure.exit_code, "skiwind: {system.unquoted_line(failure.message)}")
  }

  0
}
