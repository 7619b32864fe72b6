// These tests run the real main on a simulated machine. Here are the examples, the options and the
// refusals. end_to_end/ has the rest, by subject.
import server/scenarios { CommandResult, run_command }
import ./drawings { column, random_drawing }

// The first map is saved as plan. One scan is saved as scan, and several as scan1, scan2 and so on.
pub fn mapcheck(maps: [Text], arguments: Str) -> CommandResult {
  names = List.filled_by(maps.size, index => file_name(index, scan_count: maps.size - 1))
  var files = List<(Str, [u8])>(), outcome = CommandResult {}
  for index, map in maps { files.push((names[index], map.bytes)) }
  scenarios.run(main, autostart: false, files: files, () => { outcome = run_command(arguments) })
  outcome
}

fn file_name(index: Size, scan_count: Int) -> Text {
  if index == 0 { "plan" } else if scan_count == 1 { "scan" } else { "scan{index}" }
}

fn refusal(message: Str) -> CommandResult {
  CommandResult { exit_code: 2, stderr: "mapcheck: {message}\n" }
}

const room_plan = """
  ############
  #A......####
  #..........#
  #..====....#
  #..........#
  #.........B#
  ############
  """

// This is upside down. The rack has gone, and there's a new box.
const room_scan = """
  ############
  #..........#
  #..........#
  #..#.......#
  #..........#
  ####.......#
  ############
  """

test "reports the alignment, the patches and the trips" with scenarios {
  stdout = """
    Alignment
    Turn the scan 180 degrees clockwise, and put its top left square at 11,6. The fit is 96%.

    Patches
    patch  kind              squares  where       effect
    P1     new object              1  8,3         -
    P2     removed shelving        4  3,3 to 6,3  -

    Trips for a robot 1 square wide
    trip    plan   now  change  route       why
    A to B  10.6  10.6  same    open, 10.6  -

    """
  expect mapcheck([room_plan, room_scan], "-w 1 plan scan") == CommandResult { stdout }
  expect mapcheck([room_plan, room_scan], "-w 1 plan scan --pose 180,11,6")
    == CommandResult { stdout }
}

test "lists each patch's squares and each open route" with scenarios {
  details = """
    Squares of each patch
    P1 new object: 8,3
    P2 removed shelving: 3,3 4,3 5,3 6,3

    Open routes, by where the footprint's top left square starts, turns and stops
    A to B: 1,1 5,5 10,5

    """
  expect mapcheck([room_plan, room_scan], "-w 1 plan scan --details").stdout.ends_with(details)
}

const example_plan: Str = embed "../example/plan.txt"
const example_scan: Str = embed "../example/scan.txt"
const example_report: Str = embed "../example/report.txt"

test "the example has each kind of finding" with scenarios {
  expect mapcheck([example_plan, example_scan], "plan scan --width 2 --map")
    == CommandResult { stdout: example_report }
}

const example_scan2: Str = embed "../example/scan2.txt"
const example_scan3: Str = embed "../example/scan3.txt"
const example_report3: Str = embed "../example/report3.txt"

test "the example with three scans has a passing object, and no pallet" with scenarios {
  expect mapcheck(
    [example_plan, example_scan, example_scan2, example_scan3],
    "plan scan1 scan2 scan3 --width 2 --map",
  ) == CommandResult { stdout: example_report3 }
}

test "refuses a width or a drift that's out of range" with scenarios {
  expect mapcheck([room_plan, room_scan], "plan scan -w 0")
    == refusal("--width must be at least 1 (see --help)")
  expect mapcheck([room_plan, room_scan], "plan scan -w 1 --drift=-1").exit_code == 2
}

test "refuses a --speck that's no whole number" with scenarios {
  outcome = mapcheck(
    [room_plan, room_scan],
    "plan scan -w 1 --pose 0,0,0 {each("--speck few", "--speck=-1", "--speck 1.5")}",
  )
  expect outcome.exit_code == 2 and outcome.stdout == "" and outcome.stderr.contains("--speck")
}

test "--speck 0 changes nothing" with scenarios {
  expect mapcheck([room_plan, room_scan], "plan scan -w 1 --map --speck 0")
    == mapcheck([room_plan, room_scan], "plan scan -w 1 --map")
}

test "one scan may be given its pose by number, and isn't numbered in the report" with scenarios {
  expect mapcheck([room_plan, room_scan], "-w 1 plan scan --pose 1:180,11,6 --pose 0,0,0")
    == mapcheck([room_plan, room_scan], "-w 1 plan scan")
}

test "refuses a pose for a scan that isn't there, and a plan with no scan" with scenarios {
  expect mapcheck([room_plan, room_scan], "-w 1 plan scan scan --pose={each(-1, 0, 3)}:0,0,0")
    == refusal("--pose has a number that's no scan's (see --help)")
  expect mapcheck([room_plan, room_scan], "-w 1 plan").exit_code == 2
}

test "names the file and the line of a mistake" with scenarios {
  expect mapcheck(["A.#\n", ""], "-w 1 plan lost") == refusal("lost: no such file or folder")
  expect mapcheck(["A.#\n", ""], "-w 1 plan scan") == refusal("scan: there's no grid in it")
  expect mapcheck(["A.#\n", ""], "-w 1 plan plan")
    == refusal("plan:1: column 1 has 'A', but a square must be '.', '#' or '?'")
}

test "refuses a scan whose rows differ in length" with scenarios {
  plan = "########\n#A.....#\n#......#\n########\n"
  scan = "########\n#......#\n#......\n########\n"
  expect mapcheck([plan, scan], "plan scan --width 1")
    == refusal("scan:3: this row has 7 squares, but the first has 8")
}

test "says so if it can't align the maps" with scenarios {
  stderr = "mapcheck: can't align the scan with the plan: each needs a wall with floor beside it. "
    + "If you know where it lies, give --pose\n"
  expect mapcheck([room_plan, "..?"], "-w 1 plan scan") == CommandResult { exit_code: 1, stderr }
}

test "names the scan that can't be aligned, unless another file is bad" with scenarios {
  stderr = "mapcheck: can't align scan2 with the plan: each needs a wall with floor beside it. "
    + "If you know where it lies, give --pose 2:DEGREES,X,Y\n"
  maps: List<Text> = [room_plan, room_scan, "...", each(room_scan, "")]
  expect mapcheck(maps, "plan scan1 scan2 scan3 -w 1")
    == if maps[3] == "" {
      refusal("scan3: there's no grid in it")
    } else {
      CommandResult { exit_code: 1, stderr }
    }
}

type Side = Int where 1 <= it <= 10

// Puts A on the plan's first square of floor, and B on its last.
pub fn with_stations(tiles: Str) -> Text {
  (before, after) = tiles.cut('.')
  with_start: Text = if after is some(rest) { "{before}A{rest}" } else { tiles }
  (start, end) = with_start.cut_last('.')
  if end is some(rest) { "{start}B{rest}" } else { with_start }
}

// The scan isn't of this plan, so the poses that it tries are arbitrary.
test "any two maps get a report, or are refused for not fitting" (
  seeds: (Int, Int),
  plan_size: (Side, Side),
  scan_size: (Side, Side),
  width: Side,
) with scenarios {
  plan = with_stations(column(random_drawing(seeds.0, plan_size.0, plan_size.1), 0))
  scan = column(random_drawing(seeds.1, scan_size.0, scan_size.1), 1)
  outcome = mapcheck([plan, scan], "plan scan -w {width} --map --details")
  if outcome.exit_code == 0 {
    expect outcome.stdout.starts_with("Alignment\n") and outcome.stderr == ""
  } else {
    expect outcome.exit_code == 1 and outcome.stderr.starts_with("mapcheck: can't align")
  }
}
