// Which routes the report calls open.
import server/scenarios { CommandResult }
import ../drawings { column, random_drawing }
import ../main { mapcheck, with_stations }

// Returns the characters of a map that the footprint sweeps between two positions.
fn swept(map: Str, width: Int, from: (Int, Int), to: (Int, Int)) -> Text {
  map.lines()[min(from.1, to.1)..max(from.1, to.1) + width]
    .map(row => row[min(from.0, to.0)..max(from.0, to.0) + width])
    .join("")
}

test "driving by the printed turning points is safe, and as long as the report says" (
  seed: Int,
  is_wide: Bool,
) with scenarios {
  (drawing, width) = (random_drawing(seed, 12, 8), 1 + Int(is_wide))
  (plan, scan) = (with_stations(column(drawing, 0)), column(drawing, 1))
  report = mapcheck([plan, scan], "plan scan -w {width} --pose 0,0,0 --details").stdout
  printed = report.cut_text("\nA to B: ").1
  expect (printed is not none) == report.contains("  open, ")
  points = (printed else return).words().map(word => {
    [some(x), some(y)] = word.split(',').map(part => part.to_int()) else panic("it's X,Y")
    (x, y)
  })

  var at = points[0], tenths = 0
  expect swept(plan, width, at, at).contains("A")
  for point in points[1..] {
    while at != point {
      next = (at.0 + (point.0 - at.0).sign(), at.1 + (point.1 - at.1).sign())
      expect swept(scan, width, at, next).trim_chars(".") == ""
      expect not swept(plan, width, at, next).chars.any(tile => tile is '#' | '?')
      tenths += if next.0 != at.0 and next.1 != at.1 { 14 } else { 10 }
      at = next
    }
  }

  expect swept(plan, width, at, at).contains("B")
  expect report.contains("  open, {tenths / 10}.{tenths % 10}  ")
}

test "no open route crosses a thin strip that a turned scan didn't see" with scenarios {
  plan = """
    #######
    #.....#
    #.....#
    #A...B#
    #.....#
    #.....#
    #######
    """
  scan = """
    ????##????
    ???##.#???
    ??##...#??
    ?##.?...#?
    ##...?...#
    ?##...?.#?
    ??##...#??
    ???##.#???
    ????##????
    """
  expect mapcheck([plan, scan], "plan scan -w 1 --pose 45,2.4,-3.2").stdout
    .contains("A to B   4.0  4.0  same    unconfirmed  ")
}

// The gap between the two fences is one square wide, but their ends land three squares apart.
test "turning a scan doesn't open a gap to a robot that's too wide for it" with scenarios {
  plan = "......\n......\nA....B\n......\n......\n......"
  scan = "{".....#......\n".repeat(5)}............\n{"......#.....\n".repeat(6)}"
  expect mapcheck([plan, scan], "plan scan -w 2 --drift 0 --pose 20,-1.5,-4.1").stdout
    .ends_with("A to B   4.0  4.0  same    unconfirmed  shortest way crosses partly free floor\n")
}

test "a turned scan of the planned walls leaves room for a robot that just fits" with scenarios {
  plan = "#######\n#A....#\n#.....#\n#....B#\n#######"
  scan = """
    ######?
    #.....#
    #.....#
    #.....#
    ######?
    """
  expect mapcheck([plan, scan], "plan scan -w 3 --pose 10,0.59,-0.39").stdout
    .ends_with("A to B   2.0  2.0  same    open, 2.0  -\n")
}

test "an opening in a wall makes a trip possible, but opens no route" with scenarios {
  plan = """
    ################????
    #........#.....#????
    #........#.....#????
    #........#.....#????
    #.A......#.....#####
    #........#.....#...#
    #........#.....#.B.#
    #........#.....#...#
    ####################
    station dock 12,4
    """
  scan = """
    ################????
    #........#.....#????
    #........#.....#????
    #..............#????
    #..............#####
    #..............#...#
    #........#.....#...#
    #........#.....#...#
    ####################
    """

  // The map draws what's outside the building as spaces.
  outside = "    "
  stdout = """
    Alignment
    Turn the scan 0 degrees clockwise, and put its top left square at 0,0. The fit is 100%.

    Patches
    patch  kind               squares  where       effect
    P1     opening in a wall        3  9,3 to 9,5  helps 1 trip, casts doubt on 1 trip

    Trips for a robot 1 square wide
    trip       plan   now  change          route        why
    A to B        -     -  never possible  none         -
    B to dock     -     -  never possible  none         -
    A to dock     -  10.0  newly possible  unconfirmed  shortest way crosses P1

    Map
    ################{outside}
    #........#.....#{outside}
    #........#.....#{outside}
    #......../.....#{outside}
    #.A....../..@..#####
    #......../.....#...#
    #........#.....#.B.#
    #........#.....#...#
    ####################
    + new object   - removed shelving   / opening   ~ likely ghost   , rough edge
    # wall   = shelving   . floor   ? unseen floor   @ station with a longer name

    """
  expect mapcheck([plan, scan], "plan scan --width 1 --pose 0,0,0 --map")
    == CommandResult { stdout }
}

test "a turned scan has rough edges, and an open route avoids its partly free floor"
    with scenarios {
  plan = """
    ##################
    #....====........#
    #....====........#
    #....====........#
    #................#
    #................#
    #.A............B.#
    #................#
    #................#
    #................#
    #................#
    ##################
    """
  scan = """
    ???????????????#??????
    ?????????????###??????
    ???????????##...#?????
    ??????????##....##????
    ????????##.......#????
    ??????##..........#???
    ????#####.........#???
    ???#######.........#??
    ?##..####..#.......#??
    #.....#...###.......#?
    ?#........###......##?
    ?##........#......##??
    ??#.............##????
    ???#..........##??????
    ???#........##????????
    ????#......##?????????
    ????#....##???????????
    ?????#.##?????????????
    ?????###??????????????
    ??????????????????????
    """
  stdout = """
    Alignment
    Turn the scan 30 degrees clockwise, and put its top left square at 4.2,-7.6. The fit is 89%.

    Patches
    patch  kind        squares  where        effect
    P1     new object        9  8,5 to 10,7  lengthens 1 trip by 1.6
    Not listed: 3 rough edges of 4 squares in all.

    Trips for a robot 2 squares wide
    trip    plan   now  change         route       why
    A to B  12.0  13.6  longer by 1.6  open, 14.4  cut by P1; shortest way crosses partly free floor

    """
  expect mapcheck([plan, scan], "plan scan --width 2 --pose 30,4.2,-7.6")
    == CommandResult { stdout }
}
