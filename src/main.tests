// These tests run the real main on a simulated machine.
import server/scenarios { CommandResult, run_command }
import ./drawings { column, columns, random_drawing }
import ./pose { Pose }

// The first map is saved as plan. One scan is saved as scan, and several as scan1, scan2 and so on.
fn mapcheck(maps: [Text], arguments: Str) -> CommandResult {
  names = List.filled_by(maps.size, index => file_name(index, scan_count: maps.size - 1))
  var files = List<(Str, [u8])>(), outcome = CommandResult {}
  for index, map in maps { files.push((names[index], map.bytes)) }
  scenarios.run(main, autostart: false, files: files, () => { outcome = run_command(arguments) })
  outcome
}

fn file_name(index: Size, scan_count: Int) -> Text {
  if index == 0 { "plan" } else if scan_count == 1 { "scan" } else { "scan{index}" }
}

fn refusal(message: Str) -> CommandResult {
  CommandResult { exit_code: 2, stderr: "mapcheck: {message}\n" }
}

const room_plan = """
  ############
  #A......####
  #..........#
  #..====....#
  #..........#
  #.........B#
  ############
  """

// This is upside down. The rack has gone, and there's a new box.
const room_scan = """
  ############
  #..........#
  #..........#
  #..#.......#
  #..........#
  ####.......#
  ############
  """

test "reports the alignment, the patches and the trips" with scenarios {
  stdout = """
    Alignment
    Turn the scan 180 degrees clockwise, and put its top left square at 11,6. The fit is 96%.

    Patches
    patch  kind              squares  where       effect
    P1     new object              1  8,3         -
    P2     removed shelving        4  3,3 to 6,3  -

    Trips for a robot 1 square wide
    trip    plan   now  change  route       why
    A to B  10.6  10.6  same    open, 10.6  -

    """
  expect mapcheck([room_plan, room_scan], "-w 1 plan scan") == CommandResult { stdout }
  expect mapcheck([room_plan, room_scan], "-w 1 plan scan --pose 180,11,6")
    == CommandResult { stdout }
}

test "lists each patch's squares and each open route" with scenarios {
  details = """
    Squares of each patch
    P1 new object: 8,3
    P2 removed shelving: 3,3 4,3 5,3 6,3

    Open routes, by where the footprint's top left square starts, turns and stops
    A to B: 1,1 5,5 10,5

    """
  expect mapcheck([room_plan, room_scan], "-w 1 plan scan --details").stdout.ends_with(details)
}

const example_plan: Str = embed "../example/plan.txt"
const example_scan: Str = embed "../example/scan.txt"
const example_report: Str = embed "../example/report.txt"

test "the example has each kind of finding" with scenarios {
  expect mapcheck([example_plan, example_scan], "plan scan --width 2 --map")
    == CommandResult { stdout: example_report }
}

const example_scan2: Str = embed "../example/scan2.txt"
const example_scan3: Str = embed "../example/scan3.txt"
const example_report3: Str = embed "../example/report3.txt"

test "the example with three scans has a passing object, and no pallet" with scenarios {
  expect mapcheck(
    [example_plan, example_scan, example_scan2, example_scan3],
    "plan scan1 scan2 scan3 --width 2 --map",
  ) == CommandResult { stdout: example_report3 }
}

test "refuses a width or a drift that's out of range" with scenarios {
  expect mapcheck([room_plan, room_scan], "plan scan -w 0")
    == refusal("--width must be at least 1 (see --help)")
  expect mapcheck([room_plan, room_scan], "plan scan -w 1 --drift=-1").exit_code == 2
}

test "refuses a --speck that's no whole number" with scenarios {
  outcome = mapcheck(
    [room_plan, room_scan],
    "plan scan -w 1 --pose 0,0,0 {each("--speck few", "--speck=-1", "--speck 1.5")}",
  )
  expect outcome.exit_code == 2 and outcome.stdout == "" and outcome.stderr.contains("--speck")
}

test "--speck 0 changes nothing" with scenarios {
  expect mapcheck([room_plan, room_scan], "plan scan -w 1 --map --speck 0")
    == mapcheck([room_plan, room_scan], "plan scan -w 1 --map")
}

test "warns of a poor fit, and of a second one" with scenarios {
  room = "########\n#......#\n#......#\n#......#\n########"
  expect mapcheck([room, room], "-w 1 plan scan").stdout
    .contains("another way. To see that, add --pose=180,7,4\n")
  expect mapcheck([room, room], "-w 1 plan scan --pose=-30,2,2").stdout
    .contains("Warning: that's a poor fit")
}

test "says so if it can't align the maps" with scenarios {
  stderr = "mapcheck: can't align the scan with the plan: each needs a wall with floor beside it. "
    + "If you know where it lies, give --pose\n"
  expect mapcheck([room_plan, "..?"], "-w 1 plan scan") == CommandResult { exit_code: 1, stderr }
}

test "names the file and the line of a mistake" with scenarios {
  expect mapcheck(["A.#\n", ""], "-w 1 plan lost") == refusal("lost: no such file or folder")
  expect mapcheck(["A.#\n", ""], "-w 1 plan scan") == refusal("scan: there's no grid in it")
  expect mapcheck(["A.#\n", ""], "-w 1 plan plan")
    == refusal("plan:1: column 1 has 'A', but a square must be '.', '#' or '?'")
}

type Side = Int where 1 <= it <= 10

// Puts A on the plan's first square of floor, and B on its last.
fn with_stations(tiles: Str) -> Text {
  (before, after) = tiles.cut('.')
  with_start: Text = if after is some(rest) { "{before}A{rest}" } else { tiles }
  (start, end) = with_start.cut_last('.')
  if end is some(rest) { "{start}B{rest}" } else { with_start }
}

// The scan isn't of this plan, so the poses that it tries are arbitrary.
test "any two maps get a report, or are refused for not fitting" (
  seeds: (Int, Int),
  plan_size: (Side, Side),
  scan_size: (Side, Side),
  width: Side,
) with scenarios {
  plan = with_stations(column(random_drawing(seeds.0, plan_size.0, plan_size.1), 0))
  scan = column(random_drawing(seeds.1, scan_size.0, scan_size.1), 1)
  outcome = mapcheck([plan, scan], "plan scan -w {width} --map --details")
  if outcome.exit_code == 0 {
    expect outcome.stdout.starts_with("Alignment\n") and outcome.stderr == ""
  } else {
    expect outcome.exit_code == 1 and outcome.stderr.starts_with("mapcheck: can't align")
  }
}

// Returns the characters of a map that the footprint sweeps between two positions.
fn swept(map: Str, width: Int, from: (Int, Int), to: (Int, Int)) -> Text {
  map.lines()[min(from.1, to.1)..max(from.1, to.1) + width]
    .map(row => row[min(from.0, to.0)..max(from.0, to.0) + width])
    .join("")
}

test "driving by the printed turning points is safe, and as long as the report says" (
  seed: Int,
  is_wide: Bool,
) with scenarios {
  (drawing, width) = (random_drawing(seed, 12, 8), 1 + Int(is_wide))
  (plan, scan) = (with_stations(column(drawing, 0)), column(drawing, 1))
  report = mapcheck([plan, scan], "plan scan -w {width} --pose 0,0,0 --details").stdout
  printed = report.cut_text("\nA to B: ").1
  expect (printed is not none) == report.contains("  open, ")
  points = (printed else return).words().map(word => {
    [some(x), some(y)] = word.split(',').map(part => part.to_int()) else panic("it's X,Y")
    (x, y)
  })

  var at = points[0], tenths = 0
  expect swept(plan, width, at, at).contains("A")
  for point in points[1..] {
    while at != point {
      next = (at.0 + (point.0 - at.0).sign(), at.1 + (point.1 - at.1).sign())
      expect swept(scan, width, at, next).trim_chars(".") == ""
      expect not swept(plan, width, at, next).chars.any(tile => tile is '#' | '?')
      tenths += if next.0 != at.0 and next.1 != at.1 { 14 } else { 10 }
      at = next
    }
  }

  expect swept(plan, width, at, at).contains("B")
  expect report.contains("  open, {tenths / 10}.{tenths % 10}  ")
}

test "a shut door in a doubled wall stops a trip" with scenarios {
  drawing = """
    ##################### #####################
    #.A.................# #...................#
    #...................# #...................#
    #...................# #...................#
    #...................# #...................#
    #...................# #####################
    #########...######### #####################
    #...................# #...................#
    #...................# #...................#
    #...................# #...................#
    #.................B.# #...................#
    ##################### #####################
    """
  stdout = """
    Alignment
    Turn the scan 0 degrees clockwise, and put its top left square at 0,0. The fit is 96%.

    Patches
    patch  kind          squares  where        effect
    P1     new object          3  9,6 to 11,6  stops 1 trip
    P2     likely ghost       19  1,5 to 19,5  -

    Trips for a robot 2 squares wide
    trip    plan  now  change      route  why
    A to B  19.4    -  impossible  none   cut by P1

    """
  expect mapcheck(columns(drawing), "plan scan --width 2 --pose 0,0,0") == CommandResult { stdout }
}

test "a shut door in a doubled wall sends a trip round by another" with scenarios {
  drawing = """
    ################################ ################################
    #.........A....................# #..............................#
    #..............................# #..............................#
    #..............................# #..............................#
    #..............................# #..............................#
    #..............................# ####################...........#
    #########...##############...### ##########################...###
    #..............................# #..............................#
    #..............................# #..............................#
    #..............................# #..............................#
    #.........B....................# #..............................#
    ################################ ################################
    """
  stdout = """
    Alignment
    Turn the scan 0 degrees clockwise, and put its top left square at 0,0. The fit is 97%.

    Patches
    patch  kind          squares  where        effect
    P1     new object          3  9,6 to 11,6  lengthens 1 trip by 29.0
    P2     likely ghost       19  1,5 to 19,5  -

    Trips for a robot 2 squares wide
    trip    plan   now  change          route       why
    A to B   8.0  37.0  longer by 29.0  open, 37.0  cut by P1

    """
  expect mapcheck(columns(drawing), "plan scan --width 2 --pose 0,0,0") == CommandResult { stdout }
}

test "a wide shut door isn't the ghost of the wall that it faces" with scenarios {
  drawing = """
    #################### ####################
    #.A................# #..................#
    #..................# #..................#
    ######........###### ####################
    #..................# #..................#
    #..................# #..................#
    #..................# #..................#
    #................B.# #..................#
    #################### ####################
    """
  stdout = """
    Alignment
    Turn the scan 0 degrees clockwise, and put its top left square at 0,0. The fit is 88%.

    Patches
    patch  kind        squares  where        effect
    P1     new object        8  6,3 to 13,3  stops 1 trip

    Trips for a robot 1 square wide
    trip    plan  now  change      route  why
    A to B  17.4    -  impossible  none   cut by P1

    """
  expect mapcheck(columns(drawing), "plan scan --width 1 --pose 0,0,0") == CommandResult { stdout }
}

test "a shut door in a thick, doubled wall stops a trip" with scenarios {
  drawing = """
    ############## ##############
    #.....##.....# #....###.....#
    #.A...##.....# #....###.....#
    #.....##.....# #....###.....#
    #.....##.....# #....###.....#
    #.....##.....# #....###.....#
    #.....##.....# #....###.....#
    #.....##.....# #....###.....#
    #............# #....###.....#
    #............# #....###.....#
    #............# #....###.....#
    #............# #....###.....#
    #.....##.....# #....###.....#
    #.....##.....# #....###.....#
    #.....##.....# #....###.....#
    #.....##.....# #....###.....#
    #.....##...B.# #....###.....#
    #.....##.....# #....###.....#
    #.....##.....# #....###.....#
    ############## ##############
    """
  stdout = """
    Alignment
    Turn the scan 0 degrees clockwise, and put its top left square at 0,0. The fit is 93%.

    Patches
    patch  kind          squares  where        effect
    P1     new object          8  6,8 to 7,11  stops 1 trip
    P2     likely ghost       18  5,1 to 5,18  -

    Trips for a robot 2 squares wide
    trip    plan  now  change      route  why
    A to B  17.4    -  impossible  none   cut by P1

    """
  expect mapcheck(columns(drawing), "plan scan --width 2 --pose 0,0,0") == CommandResult { stdout }
}

test "an open door in a doubled wall cuts no trip" with scenarios {
  drawing = """
    ##################### #####################
    #.A.................# #...................#
    #...................# #...................#
    #...................# #...................#
    #...................# #...................#
    #...................# #########...#########
    #########...######### #########...#########
    #...................# #...................#
    #...................# #...................#
    #...................# #...................#
    #.................B.# #...................#
    ##################### #####################
    """
  stdout = """
    Alignment
    Turn the scan 0 degrees clockwise, and put its top left square at 0,0. The fit is 100%.

    Patches
    patch  kind          squares  where         effect
    P1     likely ghost        8  1,5 to 8,5    -
    P2     likely ghost        8  12,5 to 19,5  -

    Trips for a robot 2 squares wide
    trip    plan   now  change  route       why
    A to B  19.4  19.4  same    open, 20.0  shortest way crosses P1

    """
  expect mapcheck(columns(drawing), "plan scan --width 2 --pose 0,0,0") == CommandResult { stdout }
}

test "an unseen door behind a doubled wall leaves a trip unconfirmed" with scenarios {
  drawing = """
    ##################### #####################
    #.A.................# #...................#
    #...................# #...................#
    #...................# #...................#
    #...................# #...................#
    #...................# #####################
    #########...######### #########???#########
    #...................# #...................#
    #...................# #...................#
    #...................# #...................#
    #.................B.# #...................#
    ##################### #####################
    """
  stdout = """
    Alignment
    Turn the scan 0 degrees clockwise, and put its top left square at 0,0. The fit is 98%.

    Patches
    patch  kind          squares  where        effect
    P1     likely ghost       19  1,5 to 19,5  casts doubt on 1 trip

    Trips for a robot 2 squares wide
    trip    plan   now  change  route        why
    A to B  19.4  19.4  same    unconfirmed  shortest way crosses unseen floor, P1

    """
  expect mapcheck(columns(drawing), "plan scan --width 2 --pose 0,0,0") == CommandResult { stdout }
}

test "a doubled wall between pillars is no door" with scenarios {
  drawing = """
    ######################## ########################
    #.......#......#.......# ########################
    #......................# #......................#
    #......................# #......................#
    #.A..................B.# #......................#
    #......................# #......................#
    #......................# #......................#
    #......................# #......................#
    ######################## ########################
    """
  stdout = """
    Alignment
    Turn the scan 0 degrees clockwise, and put its top left square at 0,0. The fit is 100%.

    Patches
    patch  kind          squares  where        effect
    P1     likely ghost       20  1,1 to 22,1  -

    Trips for a robot 2 squares wide
    trip    plan   now  change  route       why
    A to B  18.0  18.0  same    open, 18.0  -

    """
  expect mapcheck(columns(drawing), "plan scan --width 2 --pose 0,0,0") == CommandResult { stdout }
}

test "turning a scan tears no hole in a shut door" with scenarios {
  plan = """
    #########
    #...#...#
    #.......#
    #.A...B.#
    #.......#
    #...#...#
    #########
    """
  scan = """
    ??????#????
    ?????###???
    ????#..##??
    ???#....##?
    ??#.#....##
    ?#...#....#
    #.....#..#?
    ?#.....##??
    ??#....#???
    ???#..#????
    ????##?????
    """
  expect mapcheck([plan, scan], "plan scan -w 1 --pose 45,4.1,-4.4").stdout
    .ends_with("A to B   4.0    -  impossible  none   cut by P1\n")
}

test "no open route crosses a thin strip that a turned scan didn't see" with scenarios {
  plan = """
    #######
    #.....#
    #.....#
    #A...B#
    #.....#
    #.....#
    #######
    """
  scan = """
    ????##????
    ???##.#???
    ??##...#??
    ?##.?...#?
    ##...?...#
    ?##...?.#?
    ??##...#??
    ???##.#???
    ????##????
    """
  expect mapcheck([plan, scan], "plan scan -w 1 --pose 45,2.4,-3.2").stdout
    .contains("A to B   4.0  4.0  same    unconfirmed  ")
}

// The gap between the two fences is one square wide, but their ends land three squares apart.
test "turning a scan doesn't open a gap to a robot that's too wide for it" with scenarios {
  plan = "......\n......\nA....B\n......\n......\n......"
  scan = "{".....#......\n".repeat(5)}............\n{"......#.....\n".repeat(6)}"
  expect mapcheck([plan, scan], "plan scan -w 2 --drift 0 --pose 20,-1.5,-4.1").stdout
    .ends_with("A to B   4.0  4.0  same    unconfirmed  shortest way crosses partly free floor\n")
}

test "a turned scan of the planned walls leaves room for a robot that just fits" with scenarios {
  plan = "#######\n#A....#\n#.....#\n#....B#\n#######"
  scan = """
    ######?
    #.....#
    #.....#
    #.....#
    ######?
    """
  expect mapcheck([plan, scan], "plan scan -w 3 --pose 10,0.59,-0.39").stdout
    .ends_with("A to B   2.0  2.0  same    open, 2.0  -\n")
}

test "each scan's lines and warnings have its number, and so does the pose that's suggested"
    with scenarios {
  room = "########\n#......#\n#......#\n#......#\n########"
  expect mapcheck([room, room, room], "plan scan1 scan2 -w 1 --pose=1:0,20,0").stdout.lines()[..6]
    == [
      "Alignment",
      "Scan 1: Turn the scan 0 degrees clockwise, and put its top left square at 20,0. The fit is 0%.",
      "Scan 1: Warning: that's a poor fit, so what follows may be wrong.",
      "Scan 2: Turn the scan 0 degrees clockwise, and put its top left square at 0,0. The fit is 100%.",
      "Scan 2: Warning: it fits about as well another way. To see that, add --pose=2:180,7,4",
      "",
    ]
}

test "one scan may be given its pose by number, and isn't numbered in the report" with scenarios {
  expect mapcheck([room_plan, room_scan], "-w 1 plan scan --pose 1:180,11,6 --pose 0,0,0")
    == mapcheck([room_plan, room_scan], "-w 1 plan scan")
}

test "refuses a pose for a scan that isn't there, and a plan with no scan" with scenarios {
  expect mapcheck([room_plan, room_scan], "-w 1 plan scan scan --pose={each(-1, 0, 3)}:0,0,0")
    == refusal("--pose has a number that's no scan's (see --help)")
  expect mapcheck([room_plan, room_scan], "-w 1 plan").exit_code == 2
}

test "names the scan that can't be aligned, unless another file is bad" with scenarios {
  stderr = "mapcheck: can't align scan2 with the plan: each needs a wall with floor beside it. "
    + "If you know where it lies, give --pose 2:DEGREES,X,Y\n"
  maps: List<Text> = [room_plan, room_scan, "...", each(room_scan, "")]
  expect mapcheck(maps, "plan scan1 scan2 scan3 -w 1")
    == if maps[3] == "" {
      refusal("scan3: there's no grid in it")
    } else {
      CommandResult { exit_code: 1, stderr }
    }
}

test "a pallet that a later scan saw gone isn't reported, and that scan's border closes no route"
    with scenarios {
  drawing = """
    ############################## #################### #################
    #............................# #................... ................#
    #............................# #...............##.. ................#
    #.A........................B.# #...............##.. ................#
    #............................# #...............##.. ................#
    #............................# #................... ................#
    #.....==========.............# #.....##########.... ###.............#
    #.....==========.............# #.....##########.... ###.............#
    #............................# #................... ................#
    #............................# #..##............... ................#
    #............................# #..##............... ................#
    #............................# #................... ................#
    ############################## #################### #################
    """
  stdout = """
    Alignment
    Scan 1: Turn the scan 0 degrees clockwise, and put its top left square at 0,0. The fit is 87%.
    Scan 2: Turn the scan 0 degrees clockwise, and put its top left square at 13.3,0. The fit is 100%.

    Patches
    patch  kind        squares  where        seen    effect
    P1     new object        4  3,9 to 4,10  1 of 1  -

    Trips for a robot 2 squares wide
    trip    plan   now  change  route       why
    A to B  24.0  24.0  same    open, 24.0  -

    """
  expect mapcheck(columns(drawing), "plan scan1 scan2 --width 2 --pose 0,0,0 --pose 2:0,13.3,0")
    == CommandResult { stdout }
}

test "an object isn't passing if two scans show it, or if only one denies it" with scenarios {
  drawing = """
    ############################## ############################## ##############################
    #.........==========.........# #.........##########..???????# #.........##########..???????#
    #.........==========.........# #.........##########..???????# #.........##########..???????#
    #.........==========.........# #.........##########..???????# #.........##########..???????#
    #............................# #............................# #............................#
    #.A........................B.# #............................# #............................#
    #............................# #............................# #............................#
    #............................# #............................# #............................#
    #.........==========.........# #.........##########.........# #.........##########.........#
    #.........==========.........# #.........##########.........# #.........##########.........#
    #.........==========.........# #.........##########.........# #.........##########.........#
    #.........==========.........# #.........##########.........# #.........##########.........#
    ############################## ############################## ##############################
    """
  later = """
    ############################## ##############################
    #.........##########.........# #.........##########.........#
    #.........##########.........# #.........##########....###..#
    #.........##########.........# #.........##########....###..#
    #............................# #............................#
    #.............##.............# #.............##.............#
    #.............##.............# #.............##.............#
    #............................# #............................#
    #.........##########.........# #.............######.........#
    #.........##########.........# #.............######.........#
    #.........##########.........# #.............######.........#
    #.........##########.........# #.............######.........#
    ############################## ##############################
    """
  maps = columns(drawing) + columns(later)
  stdout = """
    Alignment
    Scan 1: Turn the scan 0 degrees clockwise, and put its top left square at 0,0. The fit is 100%.
    Scan 2: Turn the scan 0 degrees clockwise, and put its top left square at 0,0. The fit is 100%.
    Scan 3: Turn the scan 0 degrees clockwise, and put its top left square at 0,0. The fit is 96%.
    Scan 4: Turn the scan 0 degrees clockwise, and put its top left square at 0,0. The fit is 89%.

    Patches
    patch  kind              squares  where          seen    effect
    P1     new object              4  14,5 to 15,6   2 of 4  stops 1 trip
    P2     new object              6  24,2 to 26,3   1 of 2  -
    P3     removed shelving       16  10,8 to 13,11  1 of 4  -

    Trips for a robot 2 squares wide
    trip    plan  now  change      route  why
    A to B  24.0    -  impossible  none   cut by P1

    """
  expect mapcheck(maps, "plan scan1 scan2 scan3 scan4 --width 2 --pose 0,0,0")
    == CommandResult { stdout }
}

test "a shut door stops a trip, though only the last of three scans shows it" with scenarios {
  drawing = """
    ##################### ##################### ##################### #####################
    #.A.................# #...................# #...................# #...................#
    #...................# #...................# #...................# #...................#
    #...................# #...................# #...................# #...................#
    #...................# #...................# #...................# #...................#
    #...................# #...................# #...................# #...................#
    ########....######### ########....######### ########....######### #####################
    #...................# #...................# #...................# #...................#
    #...................# #...................# #...................# #...................#
    #...................# #...................# #...................# #...................#
    #.................B.# #...................# #...................# #...................#
    ##################### ##################### ##################### #####################
    """
  stdout = """
    Alignment
    Scan 1: Turn the scan 0 degrees clockwise, and put its top left square at 0,0. The fit is 100%.
    Scan 2: Turn the scan 0 degrees clockwise, and put its top left square at 0,0. The fit is 100%.
    Scan 3: Turn the scan 0 degrees clockwise, and put its top left square at 0,0. The fit is 95%.

    Patches
    patch  kind        squares  where        seen    effect
    P1     new object        4  8,6 to 11,6  1 of 3  stops 1 trip

    Trips for a robot 2 squares wide
    trip    plan  now  change      route  why
    A to B  18.8    -  impossible  none   cut by P1

    """
  expect mapcheck(columns(drawing), "plan scan1 scan2 scan3 --width 2 --pose 0,0,0")
    == CommandResult { stdout }
}

test "a door is shut if two scans each saw half of it" with scenarios {
  drawing = """
    ##################### ##########??????????? ??????????###########
    #.A.................# #.........??????????? ??????????..........#
    #...................# #.........??????????? ??????????..........#
    #...................# #.........??????????? ??????????..........#
    #...................# #.........??????????? ??????????..........#
    #...................# ##########??????????? ??????????###########
    ########....######### ##########??????????? ??????????###########
    #...................# #.........??????????? ??????????..........#
    #...................# #.........??????????? ??????????..........#
    #...................# #.........??????????? ??????????..........#
    #.................B.# #.........??????????? ??????????..........#
    ##################### ##########??????????? ??????????###########
    """
  stdout = """
    Alignment
    Scan 1: Turn the scan 0 degrees clockwise, and put its top left square at 0,0. The fit is 92%.
    Scan 2: Turn the scan 0 degrees clockwise, and put its top left square at 0,0. The fit is 93%.

    Patches
    patch  kind          squares  where        seen    effect
    P1     new object          4  8,6 to 11,6  2 of 2  stops 1 trip
    P2     likely ghost       19  1,5 to 19,5  -       -

    Trips for a robot 2 squares wide
    trip    plan  now  change      route  why
    A to B  18.8    -  impossible  none   cut by P1

    """
  expect mapcheck(columns(drawing), "plan scan1 scan2 --width 2 --pose 0,0,0")
    == CommandResult { stdout }
}

test "each scan is aligned by itself" with scenarios {
  plan = """
    ##############################
    #............................#
    #............................#
    #.A........................B.#
    #............................#
    #............................#
    #.....==========.............#
    #.....==========.............#
    #............................#
    #............................#
    #............................#
    #............................#
    ##############################
    """
  turned = """
    #############
    #...........#
    #...........#
    #...........#
    #...........#
    #...........#
    #....##.....#
    #....##.....#
    #....##.....#
    #....##.....#
    #....##.....#
    #....##.....#
    #....##.....#
    #....##.....#
    #....##.....#
    #....##.....#
    #...........#
    #...........#
    #...........#
    #...........#
    #.......###.#
    #.......###.#
    #...........#
    #...........#
    #...........#
    #...........#
    #...........#
    #...........#
    #...........#
    #############
    """
  corner = """
    ??????????????????????????????
    ??????????????????????????????
    ??????????????????????????????
    ??????????????????????????????
    ??????????????????????????????
    ??????????????????????????????
    ????????????????????.........#
    ????????????????????.........#
    ????????????????????.........#
    ????????????????????.........#
    ????????????????????.........#
    ????????????????????.........#
    ????????????????????##########
    """
  stdout = """
    Alignment
    Scan 1: Turn the scan -90 degrees clockwise, and put its top left square at 0,12. The fit is 94%.
    Scan 2: Turn the scan 0 degrees clockwise, and put its top left square at 0,0. The fit is 100%.
    Scan 2: Warning: it fits about as well another way. To see that, add --pose=2:-90,17,29

    Patches
    patch  kind        squares  where         seen    effect
    P1     new object        6  20,2 to 21,4  1 of 1  lengthens 1 trip by 1.6

    Trips for a robot 2 squares wide
    trip    plan   now  change         route       why
    A to B  24.0  25.6  longer by 1.6  open, 25.6  cut by P1

    """
  expect mapcheck([plan, turned, corner], "plan scan1 scan2 --width 2") == CommandResult { stdout }
}

test "a passing object cuts no trip, and one that shifts within the drift isn't passing"
    with scenarios {
  drawing = """
    ############################## ##############################
    #.........==========.........# #.........##########.........#
    #.........==========.........# #.........##########.........#
    #.........==========.........# #.........##########.........#
    #............................# #............................#
    #.A........................B.# #............................#
    #............................# #............................#
    #............................# #............................#
    #.........==========.........# #..##.....##########.........#
    #.........==========.........# #..##.....##########.........#
    #.........==========.........# #.........##########.........#
    #.........==========.........# #.........##########.........#
    ############################## ##############################
    """
  later = """
    ############################## ##############################
    #.........##########.........# #.........##########.........#
    #.........##########.........# #.........##########.........#
    #.........##########.........# #.........##########.........#
    #............................# #............................#
    #............................# #.............##.............#
    #............................# #.............##.............#
    #............................# #............................#
    #.....##..##########.........# #...##....##########.........#
    #.....##..##########.........# #...##....##########.........#
    #.........##########.........# #.........##########.........#
    #.........##########.........# #.........##########.........#
    ############################## ##############################
    """
  maps = columns(drawing) + columns(later)
  stdout = """
    Alignment
    Scan 1: Turn the scan 0 degrees clockwise, and put its top left square at 0,0. The fit is 96%.
    Scan 2: Turn the scan 0 degrees clockwise, and put its top left square at 0,0. The fit is 96%.
    Scan 3: Turn the scan 0 degrees clockwise, and put its top left square at 0,0. The fit is 92%.

    Patches
    patch  kind            squares  where         seen    effect
    P1     new object            4  4,8 to 5,9    3 of 3  -
    P2     passing object        4  14,5 to 15,6  1 of 3  casts doubt on 1 trip

    Trips for a robot 2 squares wide
    trip    plan   now  change  route        why
    A to B  24.0  24.0  same    unconfirmed  shortest way crosses P2

    Map
    ##############################
    #.........==========.........#
    #.........==========.........#
    #.........==========.........#
    #............................#
    #.A...........**...........B.#
    #.............**.............#
    #............................#
    #...++....==========.........#
    #...++....==========.........#
    #.........==========.........#
    #.........==========.........#
    ##############################
    + new object   - removed shelving   / opening   ~ likely ghost   , rough edge   * passing object
    # wall   = shelving   . floor   ? unseen floor   @ station with a longer name

    """
  expect mapcheck(maps, "plan scan1 scan2 scan3 --width 2 --pose 0,0,0 --map")
    == CommandResult { stdout }
}

test "the border of a later scan doesn't put back a rack that was found gone" with scenarios {
  drawing = """
    #################### ####################
    #........A.........# #..................#
    #..................# #..................#
    #..==============..# #..#####....#####..#
    #..==============..# #..#####....#####..#
    #..==============..# #..#####....#####..#
    #..==============..# #..#####....#####..#
    #..................# #..................#
    #........B.........# #..................#
    #################### ####################
    """
  border = """
    ####################
    #..................#
    #..................#
    #..#####....#####..#
    """
  maps = columns(drawing) + [border]
  stdout = """
    Alignment
    Scan 1: Turn the scan 0 degrees clockwise, and put its top left square at 0,0. The fit is 100%.
    Scan 2: Turn the scan 0 degrees clockwise, and put its top left square at 0,0. The fit is 100%.

    Patches
    patch  kind              squares  where        seen    effect
    P1     removed shelving       16  8,3 to 11,6  2 of 2  helps 1 trip

    Trips for a robot 2 squares wide
    trip    plan  now  change           route      why
    A to B  20.0  6.0  shorter by 14.0  open, 6.0  -

    """
  expect mapcheck(maps, "plan scan1 scan2 --width 2 --pose 0,0,0") == CommandResult { stdout }
}

test "a rack that was seen again is judged afresh by the next scan" with scenarios {
  drawing = """
    #################### #################### ####################
    #........A.........# #..................# #..................#
    #..................# #..................# #..................#
    #..==============..# #..#####....#####..# #..##############..#
    #..==============..# #..#####....#####..# #..##############..#
    #..==============..# #..#####....#####..# #..##############..#
    #..==============..# #..#####....#####..# #..##############..#
    #..................# #..................# #..................#
    #........B.........# #..................# #..................#
    #################### #################### ####################
    """
  border = """
    ####################
    #..................#
    #..................#
    #..#####....#####..#
    """
  maps = columns(drawing) + [border]
  stdout = """
    Alignment
    Scan 1: Turn the scan 0 degrees clockwise, and put its top left square at 0,0. The fit is 100%.
    Scan 2: Turn the scan 0 degrees clockwise, and put its top left square at 0,0. The fit is 100%.
    Scan 3: Turn the scan 0 degrees clockwise, and put its top left square at 0,0. The fit is 100%.

    Patches
    Not listed: 1 rough edge of 4 squares in all.

    Trips for a robot 2 squares wide
    trip    plan   now  change  route       why
    A to B  20.0  20.0  same    open, 20.0  -

    """
  expect mapcheck(maps, "plan scan1 scan2 scan3 --width 2 --pose 0,0,0") == CommandResult { stdout }
}

test "specks share a line, just before the rough edges, and have a mark of their own"
    with scenarios {
  drawing = """
    ###################### ######################
    #....................# #....................#
    #....................# #...##......###......#
    #....................# #...##......##.......#
    #....................# #....................#
    #.A................B.# #....................#
    #....................# #....................#
    #....................# #....................#
    #....................# #...............#....#
    #....................# #....................#
    #....................# #.........#..........#
    ###################### ######################
    """
  stdout = """
    Alignment
    Turn the scan 0 degrees clockwise, and put its top left square at 0,0. The fit is 84%.

    Patches
    patch  kind        squares  where         effect
    P1     new object        5  12,2 to 14,3  -
    Not listed: 2 specks of 5 squares in all.
    Not listed: 1 rough edge of 1 square in all.

    Trips for a robot 1 square wide
    trip    plan   now  change  route       why
    A to B  17.0  17.0  same    open, 17.0  -

    Map
    ######################
    #....................#
    #...::......+++......#
    #...::......++.......#
    #....................#
    #.A................B.#
    #....................#
    #....................#
    #...............:....#
    #....................#
    #.........,..........#
    ######################
    + new object   - removed shelving   / opening   ~ likely ghost   , rough edge   : speck
    # wall   = shelving   . floor   ? unseen floor   @ station with a longer name

    """
  expect mapcheck(columns(drawing), "plan scan --width 1 --pose 0,0,0 --speck 4 --map")
    == CommandResult { stdout }
}

test "a speck that leaves a trip unconfirmed is listed and named" with scenarios {
  drawing = """
    #################### ####################
    #......======......# #......######......#
    #......======......# #......######......#
    #..................# #..................#
    #.A..............B.# #.........#........#
    #..................# #..................#
    #......======......# #......######......#
    #......======......# #......######......#
    #################### ####################
    """
  stdout = """
    Alignment
    Turn the scan 0 degrees clockwise, and put its top left square at 0,0. The fit is 98%.

    Patches
    patch  kind   squares  where  effect
    P1     speck        1  10,4   casts doubt on 1 trip

    Trips for a robot 2 squares wide
    trip    plan   now  change  route        why
    A to B  14.0  14.0  same    unconfirmed  shortest way crosses P1

    Squares of each patch
    P1 speck: 10,4

    Open routes, by where the footprint's top left square starts, turns and stops

    """
  expect mapcheck(columns(drawing), "plan scan --width 2 --pose 0,0,0 --speck 1 --details")
    == CommandResult { stdout }
}

test "an open route that steps around a speck says so" with scenarios {
  drawing = """
    ###################### ######################
    #....................# #....................#
    #....................# #....................#
    #....................# #....................#
    #....................# #....................#
    #.A................B.# #.........#..........#
    #....................# #.........#..........#
    #....................# #....................#
    #....................# #....................#
    #....................# #....................#
    #....................# #....................#
    ###################### ######################
    """
  stdout = """
    Alignment
    Turn the scan 0 degrees clockwise, and put its top left square at 0,0. The fit is 97%.

    Patches
    Not listed: 1 speck of 2 squares in all.

    Trips for a robot 1 square wide
    trip    plan   now  change  route       why
    A to B  17.0  17.0  same    open, 17.8  shortest way crosses specks

    """
  expect mapcheck(columns(drawing), "plan scan --width 1 --pose 0,0,0 --speck 2")
    == CommandResult { stdout }
}

test "a post that several scans show is no speck, but a small passing object is" with scenarios {
  drawing = """
    ###################### ###################### ###################### ######################
    #....................# #....................# #....................# #....................#
    #....................# #....................# #....................# #.........##.........#
    #....................# #....................# #....................# #....................#
    #....................# #....................# #....................# #....................#
    #.A................B.# #....................# #....................# #....................#
    #....................# #....................# #....................# #....................#
    #....................# #....................# #....................# #..............###...#
    #....................# #....#...............# #....#...............# #....#.........###...#
    #....................# #....................# #....................# #....................#
    #....................# #....................# #....................# #....................#
    ###################### ###################### ###################### ######################
    """
  stdout = """
    Alignment
    Scan 1: Turn the scan 0 degrees clockwise, and put its top left square at 0,0. The fit is 98%.
    Scan 2: Turn the scan 0 degrees clockwise, and put its top left square at 0,0. The fit is 98%.
    Scan 3: Turn the scan 0 degrees clockwise, and put its top left square at 0,0. The fit is 87%.

    Patches
    patch  kind            squares  where         seen    effect
    P1     new object            1  5,8           3 of 3  -
    P2     passing object        6  15,7 to 17,8  1 of 3  -
    Not listed: 1 speck of 2 squares in all.

    Trips for a robot 1 square wide
    trip    plan   now  change  route       why
    A to B  17.0  17.0  same    open, 17.0  -

    Map
    ######################
    #....................#
    #.........::.........#
    #....................#
    #....................#
    #.A................B.#
    #....................#
    #..............***...#
    #....+.........***...#
    #....................#
    #....................#
    ######################
    + new object   - removed shelving   / opening   ~ likely ghost   , rough edge   * passing object   : speck
    # wall   = shelving   . floor   ? unseen floor   @ station with a longer name

    """
  expect mapcheck(columns(drawing), "plan scan1 scan2 scan3 --width 1 --pose 0,0,0 --speck 2 --map")
    == CommandResult { stdout }
}

test "a speck that's listed says how often it was seen" with scenarios {
  drawing = """
    #################### #################### ####################
    #......======......# #......######......# #......######......#
    #......======......# #......######......# #......######......#
    #..................# #..................# #..................#
    #.A..............B.# #..................# #.........#........#
    #..................# #..................# #..................#
    #......======......# #......######......# #......######......#
    #......======......# #......######......# #......######......#
    #################### #################### ####################
    """
  stdout = """
    Alignment
    Scan 1: Turn the scan 0 degrees clockwise, and put its top left square at 0,0. The fit is 100%.
    Scan 2: Turn the scan 0 degrees clockwise, and put its top left square at 0,0. The fit is 98%.

    Patches
    patch  kind   squares  where  seen    effect
    P1     speck        1  10,4   1 of 2  casts doubt on 1 trip

    Trips for a robot 2 squares wide
    trip    plan   now  change  route        why
    A to B  14.0  14.0  same    unconfirmed  shortest way crosses P1

    """
  expect mapcheck(columns(drawing), "plan scan1 scan2 --width 2 --pose 0,0,0 --speck 3")
    == CommandResult { stdout }
}

// Reads the pose from a report of one scan.
fn pose_in(report: Str) -> Pose? {
  degrees = try between(report, "Turn the scan ", " degrees clockwise")
  shift = try between(report, "its top left square at ", ". The fit is")
  Pose.read("{degrees},{shift}")
}

fn between(text: Str, before: Str, after: Str) -> Str? {
  rest = try text.cut_text(before).1
  (middle, some(_)) = rest.cut_text(after) else return none
  middle
}

// Whether a report leaves its scan unturned, and puts it within a square of a point.
fn is_put_near(report: Str, x: F64, y: F64) -> Bool {
  Pose { degrees, shift } = pose_in(report) else return false
  degrees == 0.0 and (shift.x - x).abs() <= 1.0 and (shift.y - y).abs() <= 1.0
}

test "a scan whose grid is half a square off isn't turned upside down" with scenarios {
  plan = """
    ###################################
    ##................................#
    ##........A.......................#
    ##................................#
    #......======================.....#
    #......======================.....#
    #......======================.....#
    #.................................#
    #.........B.......................#
    #.................................#
    #......======================.....#
    #......======================.....#
    #......======================.....#
    #.................................#
    #.................................#
    ###################################
    """
  scan = """
    ###################################
    ###################################
    ###...............................#
    ###...............................#
    ###....#######################....#
    ##.....#######################....#
    ##.....#######################....#
    ##.....#######################....#
    ##................................#
    ##................................#
    ##.....#######################....#
    """
  stdout = """
    Alignment
    Turn the scan 0 degrees clockwise, and put its top left square at -0.5,-0.5. The fit is 100%.

    Patches
    patch  kind          squares  where         effect
    P1     likely ghost       42  1,1 to 33,10  -
    P2     likely ghost       26  7,4 to 29,7   -
    Not listed: 1 rough edge of 1 square in all.

    Trips for a robot 1 square wide
    trip    plan   now  change  route       why
    A to B  12.8  12.8  same    open, 14.8  shortest way crosses partly free floor, P2

    """
  expect mapcheck([plan, scan], "plan scan --width 1 --pose 0,-0.5,-0.5")
    == CommandResult { stdout }
  expect is_put_near(mapcheck([plan, scan], "plan scan --width 1").stdout, -0.5, -0.5)
}

test "a removed rack doesn't put a scan in the wrong aisle" with scenarios {
  plan = """
    ############################################
    ####.......................................#
    ####................A......................#
    ####.......................................#
    #....=================================.....#
    #....=================================.....#
    #..........................................#
    #...................B......................#
    #..........................................#
    #....=================================.....#
    #....=================================.....#
    #..........................................#
    #...................C......................#
    #..........................................#
    #..........................................#
    #..........................................#
    #..........................................#
    #..........................................#
    ############################################
    """
  scan = """
    ############################################
    ####.......................................#
    ####.......................................#
    ####.......................................#
    #....#################################.....#
    #....#################################.....#
    #..........................................#
    #..........................................#
    #..........................................#
    #..........................................#
    #..........................................#
    #..........................................#
    #..........................................#
    """
  stdout = """
    Alignment
    Turn the scan 0 degrees clockwise, and put its top left square at 0,0. The fit is 100%.

    Patches
    patch  kind              squares  where         effect
    P1     removed shelving       66  5,9 to 37,10  helps 2 trips

    Trips for a robot 1 square wide
    trip    plan   now  change           route       why
    A to B  35.8  35.8  same             open, 35.8  -
    A to C  40.8  37.8  shorter by 3.0   open, 37.8  -
    B to C  35.8   5.0  shorter by 30.8  open, 5.0   -

    """
  expect mapcheck([plan, scan], "plan scan --width 1 --pose 0,0,0") == CommandResult { stdout }
  expect is_put_near(mapcheck([plan, scan], "plan scan --width 1").stdout, 0.0, 0.0)
}

test "a doubled wall doesn't hide a pallet that stands clear of it" with scenarios {
  drawing = """
    ########################## ##########################
    #........................# #........................#
    #........................# #..........###############
    #.......A................# #........................#
    #........................# #....................#####
    #====================....# ##########################
    #====================....# ##########################
    #........................# #........................#
    #.......B................# #........................#
    #........................# #........................#
    #########................# #########................#
    #########................# #########................#
    ########################## ##########################
    """
  stdout = """
    Alignment
    Turn the scan 0 degrees clockwise, and put its top left square at 0,0. The fit is 82%.

    Patches
    patch  kind          squares  where         effect
    P1     new object         12  21,4 to 24,6  stops 1 trip
    P2     likely ghost       14  11,2 to 24,2  -

    Trips for a robot 1 square wide
    trip    plan  now  change      route  why
    A to B  29.8    -  impossible  none   cut by P1

    """
  expect mapcheck(columns(drawing), "plan scan --width 1 --pose 0,0,0") == CommandResult { stdout }
}

test "a shut door with a frame is no ghost" with scenarios {
  drawing = """
    ######################## ########################
    #....==============....# #....##############....#
    #....==============....# #....##############....#
    #..A...................# #......................#
    #.......#......#.......# #.......#......#.......#
    #########......######### ########################
    #.......#......#.......# #.......#......#.......#
    #......................# #......................#
    #......................# #......................#
    #..........B...........# #......................#
    #......................# #......................#
    ######################## ########################
    """
  stdout = """
    Alignment
    Turn the scan 0 degrees clockwise, and put its top left square at 0,0. The fit is 93%.

    Patches
    patch  kind        squares  where        effect
    P1     new object        6  9,5 to 14,5  stops 1 trip

    Trips for a robot 1 square wide
    trip    plan  now  change      route  why
    A to B  12.8    -  impossible  none   cut by P1

    """
  expect mapcheck(columns(drawing), "plan scan --width 1 --pose 0,0,0") == CommandResult { stdout }
}

test "a shut door with a frame is no speck" with scenarios {
  drawing = """
    ######################## ######################## ######################## ########################
    #......................# #......................# #......................# #......................#
    #......................# #......................# #......................# #......................#
    #..A...................# #......................# #......................# #......................#
    #.......#......#.......# #.......#......#.......# #.......#......#.......# #.......#......#.......#
    #########......######### #########......######### #########......######### ########################
    #.......#......#.......# #.......#......#.......# #.......#......#.......# #.......#......#.......#
    #......................# #......................# #......................# #......................#
    #......................# #......................# #......................# #......................#
    #..........B...........# #......................# #......................# #......................#
    #......................# #......................# #......................# #......................#
    ######################## ######################## ######################## ########################
    """
  stdout = """
    Alignment
    Scan 1: Turn the scan 0 degrees clockwise, and put its top left square at 0,0. The fit is 100%.
    Scan 2: Turn the scan 0 degrees clockwise, and put its top left square at 0,0. The fit is 100%.
    Scan 3: Turn the scan 0 degrees clockwise, and put its top left square at 0,0. The fit is 93%.

    Patches
    patch  kind        squares  where        seen    effect
    P1     new object        6  9,5 to 14,5  1 of 3  stops 1 trip

    Trips for a robot 2 squares wide
    trip    plan  now  change      route  why
    A to B  12.4    -  impossible  none   cut by P1

    """
  expect mapcheck(columns(drawing), "plan scan1 scan2 scan3 --width 2 --pose 0,0,0 --speck 6")
    == CommandResult { stdout }
}

test "a shut door is no ghost if its doorway has a step in its sides" with scenarios {
  drawing = """
    ######################## ########################
    #....==============....# #....##############....#
    #....==============....# #....##############....#
    #..A...................# #......................#
    #......................# #......................#
    ########........######## ########################
    #########......######### #########......#########
    #......................# #......................#
    #......................# #......................#
    #..........B...........# #......................#
    #......................# #......................#
    ######################## ########################
    """
  stdout = """
    Alignment
    Turn the scan 0 degrees clockwise, and put its top left square at 0,0. The fit is 92%.

    Patches
    patch  kind        squares  where        effect
    P1     new object        8  8,5 to 15,5  stops 1 trip

    Trips for a robot 1 square wide
    trip    plan  now  change      route  why
    A to B  11.6    -  impossible  none   cut by P1

    """
  expect mapcheck(columns(drawing), "plan scan --width 1 --pose 0,0,0") == CommandResult { stdout }
}

test "a speck beside a gap in a rack doesn't close it" with scenarios {
  drawing = """
    #################### ####################
    #........A.........# #..................#
    #..................# #..................#
    #..................# #..............#####
    #==============....# #########..#########
    #..................# #.........#....#####
    #..................# #.........#........#
    #..................# #..................#
    #........B.........# #..................#
    #################### ####################
    """
  stdout = """
    Alignment
    Turn the scan 0 degrees clockwise, and put its top left square at 0,0. The fit is 85%.

    Patches
    patch  kind              squares  where         effect
    P1     new object             12  15,3 to 18,5  -
    P2     removed shelving        2  9,4 to 10,4   helps 1 trip
    Not listed: 1 speck of 2 squares in all.

    Trips for a robot 1 square wide
    trip    plan  now  change          route      why
    A to B  16.0  7.0  shorter by 9.0  open, 7.0  -

    """
  expect mapcheck(columns(drawing), "plan scan --width 1 --pose 0,0,0 --speck 4")
    == CommandResult { stdout }
}
