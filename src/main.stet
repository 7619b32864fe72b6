// mapcheck PLAN SCAN
//
// Reads the files and writes the report. No other module uses a port.
import cli
import io
import system
import ./grid { BadMap }
import ./plan as plans
import ./scan as scans

// Compares a robot's scanned grid with a warehouse plan.
data Options {
  plan: cli.File,  // the plan: . floor, # wall, = shelving, ? outside, letters for stations
  scan: cli.File,  // the robot's grid: . free, # blocked, ? unseen
}

Options is cli.Cli { plan as "PLAN", scan as "SCAN" }

data Failure { exit_code: u8, message: Text }

fn load<T: Owned>(file: cli.File, parse: fn(Str) -> T fails BadMap) -> T {
  text = io.read_text(file.path()) catch e { fail Failure { exit_code: 2, message: e.unquoted() } }
  parse(text) catch e {
    place = if e.line is some(line) { "{file.text()}:{line}" } else { "{file.text()}" }
    fail Failure { exit_code: 2, message: "{place}: {e.message}" }
  }
}

fn run(options: Options) {
  plan = load(options.plan, plans.parse)
  scan = load(options.scan, scans.parse)
  output = "plan {plan.tiles.width}x{plan.tiles.height()}, scan {scan.width}x{scan.height()}\n"
  io.with_stdout(add => add(output)) catch e {
    fail Failure { exit_code: 3, message: "the output is incomplete: {e.text()}" }
  }
}

fn main() -> u8 {
  options = cli.read<Options>("mapcheck") catch e { return cli.report(e) }
  run(options) catch failure {
    return io.report(failure.exit_code, "mapcheck: {system.unquoted_line(failure.message)}")
  }

  0
}
