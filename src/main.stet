// mapcheck PLAN SCAN --width SQUARES
//
// Reads the files and writes the report. No other module uses a port.
import cli
import io
import system
import ./align { Alignment }
import ./grid { BadMap, Grid }
import ./overlay { Overlay }
import ./picture
import ./plan as plans { Tile }
import ./pose { Pose }
import ./report { Findings }
import ./route { Width }
import ./scan as scans { Reading }
import ./survey { Survey }
import ./trips

// Compares a robot's scanned grid with a warehouse plan.
data Options {
  plan: cli.File,   // the plan: . floor, # wall, = shelving, ? outside, letters for stations
  scan: cli.File,   // the robot's grid: . free, # blocked, ? unseen
  width: Width,     // how many squares wide the robot is
  drift: Size = 3,  // how far a ghost may be from its wall, or 0 for no ghosts
  pose: Pose?,      // use this alignment, and don't search for one
  map: Bool,        // draw the plan with the patches marked on it
  details: Bool,    // list each patch's squares and each open route
}

Options is cli.Cli {
  plan as "PLAN",
  scan as "SCAN",
  width as "-w --width SQUARES",
  drift as "--drift SQUARES",
  pose as "--pose DEGREES,X,Y"
}

data Failure { exit_code: u8, message: Text }

fn load<T: Owned>(file: cli.File, parse: fn(Str) -> T fails BadMap) -> T {
  text = io.read_text(file.path()) catch e { fail Failure { exit_code: 2, message: e.unquoted() } }
  parse(text) catch e {
    place = if e.line is some(line) { "{file.text()}:{line}" } else { "{file.text()}" }
    fail Failure { exit_code: 2, message: "{place}: {e.message}" }
  }
}

fn alignment_of(tiles: Grid<Tile>, scan: Grid<Reading>, given: Pose?) -> Alignment {
  if given is some(pose) { return align.measure(tiles, scan, pose) }
  align.find(tiles, scan) catch e {
    reason = match e {
      :no_walls => "each needs a wall with floor beside it"
      :poor_fit(best) => "the best fit, at {best.pose}, is only {best.percent}%"
    }

    fail Failure {
      exit_code: 1,
      message: "can't align the scan with the plan: {reason}. If you know where it lies, give --pose",
    }
  }
}

fn run(options: Options) {
  plan = load(options.plan, plans.parse)
  scan = load(options.scan, scans.parse)
  alignment = alignment_of(plan.tiles, scan, options.pose)
  survey = Survey([Overlay(plan.tiles, scan, alignment.pose)], options.drift)
  findings = Findings(survey.patches, trips.find(survey, plan.stations, options.width))
  var sections: List<Text> = [
    report.alignment_section(alignment),
    findings.patch_section(),
    findings.trip_section(options.width),
  ]
  if options.details { sections.push(findings.detail_section()) }
  if options.map { sections.push(picture.map_section(survey, plan.stations)) }
  output = sections.join("\n")
  io.with_stdout(add => add(output)) catch e {
    fail Failure { exit_code: 3, message: "the output is incomplete: {e.text()}" }
  }
}

fn main() -> u8 {
  options = cli.read<Options>("mapcheck") catch e { return cli.report(e) }
  run(options) catch failure {
    return io.report(failure.exit_code, "mapcheck: {system.unquoted_line(failure.message)}")
  }

  0
}
