// mapcheck PLAN SCAN... --width SQUARES
//
// Reads the files and writes the report. No other module uses a port.
import cli
import io
import system
import ./align { Alignment }
import ./grid { BadMap, Grid }
import ./overlay { Overlay }
import ./picture
import ./plan as plans { Tile }
import ./pose { GivenPose }
import ./report { Findings }
import ./route { Width }
import ./scan as scans { Reading }
import ./survey { Survey }
import ./trips

type ScanFiles = List<cli.File> where it.size > 0

// Compares a robot's scanned grids with a warehouse plan.
data Options {
  plan: cli.File,          // the plan: . floor, # wall, = shelving, ? outside, letters for stations
  scans: ScanFiles,        // the robot's grids, oldest first: . free, # blocked, ? unseen
  width: Width,            // how many squares wide the robot is
  drift: Size = 3,         // how far a ghost may be from its wall, or 0 for no ghosts
  speck: Size = 0,         // set aside an object of this many squares or fewer as a speck
  poses: List<GivenPose>,  // use this alignment and don't search, or with N: do so for scan N alone
  map: Bool,               // draw the plan with the patches marked on it
  details: Bool,           // list each patch's squares and each open route
}
  where poses.all(given => 1 <= (given.scan else 1) <= scans.size),
    "--pose has a number that's no scan's"

Options is cli.Cli {
  plan as "PLAN",
  scans as "SCAN",
  width as "-w --width SQUARES",
  drift as "--drift SQUARES",
  speck as "--speck SQUARES",
  poses as "--pose [N:]DEGREES,X,Y"
}

data Failure { exit_code: u8, message: Text }

fn load<T: Owned>(file: cli.File, parse: fn(Str) -> T fails BadMap) -> T {
  text = io.read_text(file.path()) catch e { fail Failure { exit_code: 2, message: e.unquoted() } }
  parse(text) catch e {
    place = if e.line is some(line) { "{file.text()}:{line}" } else { "{file.text()}" }
    fail Failure { exit_code: 2, message: "{place}: {e.message}" }
  }
}

fn alignment_of(
  tiles: Grid<Tile>,
  scan: Grid<Reading>,
  index: Size,
  options: Options,
) -> Alignment {
  if pose.given_for(index + 1, options.poses) is some(given) {
    return align.measure(tiles, scan, given)
  }

  align.find(tiles, scan) catch e {
    reason = match e {
      :no_walls => "each needs a wall with floor beside it"
      :poor_fit(best) => "the best fit, at {best.pose}, is only {best.fit}%"
    }

    (name, option): (Text, Text) = if options.scans.size > 1 {
      ("{options.scans[index].text()}", "--pose {index + 1}:DEGREES,X,Y")
    } else {
      ("the scan", "--pose")
    }

    fail Failure {
      exit_code: 1,
      message: "can't align {name} with the plan: {reason}. If you know where it lies, give {option}",
    }
  }
}

fn run(options: Options) {
  plan = load(options.plan, plans.parse)
  grids = options.scans.map(file => load(file, scans.parse))
  alignments =
    List.filled_by(grids.size, index => alignment_of(plan.tiles, grids[index], index, options))
  survey = Survey(
    List.filled_by(grids.size, index => Overlay(plan.tiles, grids[index], alignments[index].pose)),
    options.drift,
    options.speck,
  )
  findings = Findings(survey.patches, trips.find(survey, plan.stations, options.width))
  var sections: List<Text> = [
    report.alignment_section(alignments),
    findings.patch_section(grids.size),
    findings.trip_section(options.width),
  ]
  if options.details { sections.push(findings.detail_section()) }
  if options.map {
    sections.push(picture.map_section(survey, plan.stations, grids.size, options.speck))
  }

  output = sections.join("\n")
  io.with_stdout(add => add(output)) catch e {
    fail Failure { exit_code: 3, message: "the output is incomplete: {e.text()}" }
  }
}

fn main() -> u8 {
  options = cli.read<Options>("mapcheck") catch e { return cli.report(e) }
  run(options) catch failure {
    return io.report(failure.exit_code, "mapcheck: {system.unquoted_line(failure.message)}")
  }

  0
}
