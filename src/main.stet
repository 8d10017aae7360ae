// The command: it reads the files, and prints the report. No other module uses a port.
import cli
import io
import system
import ./canvas { Width }
import ./drift
import ./forecast { Bearing, Forecast, Speed, Stability }
import ./places { Places }
import ./report
import ./solver { SolveError }
import ./storm { Storm }
import ./terrain { Terrain }
import ./totals { DeepSlab }

// No report comes from a grid with a step that gives away a missing height.
claim before report.write_wind(ground, _, _, _, _) { terrain.has_no_sheer_step(ground) }
claim before report.write_storm(ground, _, _, _, _, _) { terrain.has_no_sheer_step(ground) }

// Shows how a forecast wind, or a whole storm, flows over a ski mountain.
data Options {
  grid: cli.File,  // the heights, as an Esri ASCII grid in meters
  places: cli.File?,  // the named slopes and lifts
  speed: Speed?,  // the forecast wind, in m/s at 10 m above open ground
  from: Bearing?,  // where it comes from: 0 is north and 90 is east
  storm: cli.File?,  // a wind for each period of a storm, in place of --speed and --from
  slab: DeepSlab?,  // the depth of slab that counts as deep, at the end of a storm
  stability: Stability = :neutral,  // stable air goes around peaks more than over them
  threshold: Speed = drift.default_threshold,  // the wind at which snow starts to drift
  width: Width = 72,  // of the maps, in characters
  no_maps: Bool,  // print only the summary and the tables
}
  where storm is none or (speed is none and from is none),
    "--storm can't be given with --speed or --from",
    storm is not none or slab is none, "--slab can't be given without --storm",
    storm is not none or speed is not none, "--speed is needed",
    storm is not none or from is not none, "--from is needed"

Options is cli.Cli {
  grid as "GRID",
  places as "PLACES",
  speed as "--speed M/S",
  from as "--from DEGREES",
  storm as "--storm FILE",
  slab as "--slab CM",
  stability as "--stability"
}

// Why a run ended without a whole report.
data Failure { exit_code: u8, message: Text }

fn refused(file: cli.File, problem: Str) -> Failure {
  Failure { exit_code: 1, message: "{file.text()}: {problem}" }
}

fn read_file(file: cli.File) -> Text {
  io.read_text(file.path()) catch e { fail Failure { exit_code: 2, message: e.unquoted() } }
}

fn read_terrain(file: cli.File) -> Terrain {
  text = read_file(file)
  terrain.parse(text) catch e { fail refused(file, e.text()) }
}

fn read_places(named: cli.File?, ground: Terrain) -> Places {
  file = named else return Places {}
  text = read_file(file)
  places.parse(text, ground) catch e { fail refused(file, e.text()) }
}

fn read_storm(file: cli.File, usual: Stability) -> Storm {
  text = read_file(file)
  storm.parse(text, usual) catch e { fail refused(file, e.text()) }
}

fn Options.forecast(self) -> Forecast {
  (some(speed), some(from)) = (@speed, @from) else panic("both are needed if there's no storm")
  Forecast { speed, from, stability: @stability }
}

fn run(options: Options) {
  ground = read_terrain(options.grid)
  named = read_places(options.places, ground)
  map_width: Width? = if options.no_maps { none } else { options.width }
  output = {
    if options.storm is some(file) {
      winds = read_storm(file, options.stability)
      report.write_storm(ground, named, winds, options.threshold, map_width, options.slab)
    } else {
      report.write_wind(ground, named, options.forecast(), options.threshold, map_width)
    }
  } catch SolveError(e) {
    fail refused(options.grid, e.text())
  }

  io.with_stdout(printer => printer(output)) catch e {
    fail Failure { exit_code: 3, message: "the report is incomplete: {e.text()}" }
  }
}

fn main() -> u8 {
  options = cli.read<Options>("skiwind") catch e { return cli.report(e) }
  run(options) catch failure {
    return io.report(failure.exit_code, "skiwind: {system.unquoted_line(failure.message)}")
  }

  0
}
