// What the report says of specks.
import server/scenarios { CommandResult }
import ../drawings { columns }
import ../main { mapcheck }

test "specks share a line, just before the rough edges, and have a mark of their own"
    with scenarios {
  drawing = """
    ###################### ######################
    #....................# #....................#
    #....................# #...##......###......#
    #....................# #...##......##.......#
    #....................# #....................#
    #.A................B.# #....................#
    #....................# #....................#
    #....................# #....................#
    #....................# #...............#....#
    #....................# #....................#
    #....................# #.........#..........#
    ###################### ######################
    """
  stdout = """
    Alignment
    Turn the scan 0 degrees clockwise, and put its top left square at 0,0. The fit is 84%.

    Patches
    patch  kind        squares  where         effect
    P1     new object        5  12,2 to 14,3  -
    Not listed: 2 specks of 5 squares in all.
    Not listed: 1 rough edge of 1 square in all.

    Trips for a robot 1 square wide
    trip    plan   now  change  route       why
    A to B  17.0  17.0  same    open, 17.0  -

    Map
    ######################
    #....................#
    #...::......+++......#
    #...::......++.......#
    #....................#
    #.A................B.#
    #....................#
    #....................#
    #...............:....#
    #....................#
    #.........,..........#
    ######################
    + new object   - removed shelving   / opening   ~ likely ghost   , rough edge   : speck
    # wall   = shelving   . floor   ? unseen floor   @ station with a longer name

    """
  expect mapcheck(columns(drawing), "plan scan --width 1 --pose 0,0,0 --speck 4 --map")
    == CommandResult { stdout }
}

test "a speck that leaves a trip unconfirmed is listed and named" with scenarios {
  drawing = """
    #################### ####################
    #......======......# #......######......#
    #......======......# #......######......#
    #..................# #..................#
    #.A..............B.# #.........#........#
    #..................# #..................#
    #......======......# #......######......#
    #......======......# #......######......#
    #################### ####################
    """
  stdout = """
    Alignment
    Turn the scan 0 degrees clockwise, and put its top left square at 0,0. The fit is 98%.

    Patches
    patch  kind   squares  where  effect
    P1     speck        1  10,4   casts doubt on 1 trip

    Trips for a robot 2 squares wide
    trip    plan   now  change  route        why
    A to B  14.0  14.0  same    unconfirmed  shortest way crosses P1

    Squares of each patch
    P1 speck: 10,4

    Open routes, by where the footprint's top left square starts, turns and stops

    """
  expect mapcheck(columns(drawing), "plan scan --width 2 --pose 0,0,0 --speck 1 --details")
    == CommandResult { stdout }
}

test "a speck that's listed says how often it was seen" with scenarios {
  drawing = """
    #################### #################### ####################
    #......======......# #......######......# #......######......#
    #......======......# #......######......# #......######......#
    #..................# #..................# #..................#
    #.A..............B.# #..................# #.........#........#
    #..................# #..................# #..................#
    #......======......# #......######......# #......######......#
    #......======......# #......######......# #......######......#
    #################### #################### ####################
    """
  stdout = """
    Alignment
    Scan 1: Turn the scan 0 degrees clockwise, and put its top left square at 0,0. The fit is 100%.
    Scan 2: Turn the scan 0 degrees clockwise, and put its top left square at 0,0. The fit is 98%.

    Patches
    patch  kind   squares  where  seen    effect
    P1     speck        1  10,4   1 of 2  casts doubt on 1 trip

    Trips for a robot 2 squares wide
    trip    plan   now  change  route        why
    A to B  14.0  14.0  same    unconfirmed  shortest way crosses P1

    """
  expect mapcheck(columns(drawing), "plan scan1 scan2 --width 2 --pose 0,0,0 --speck 3")
    == CommandResult { stdout }
}

test "an open route that steps around a speck says so" with scenarios {
  drawing = """
    ###################### ######################
    #....................# #....................#
    #....................# #....................#
    #....................# #....................#
    #....................# #....................#
    #.A................B.# #.........#..........#
    #....................# #.........#..........#
    #....................# #....................#
    #....................# #....................#
    #....................# #....................#
    #....................# #....................#
    ###################### ######################
    """
  stdout = """
    Alignment
    Turn the scan 0 degrees clockwise, and put its top left square at 0,0. The fit is 97%.

    Patches
    Not listed: 1 speck of 2 squares in all.

    Trips for a robot 1 square wide
    trip    plan   now  change  route       why
    A to B  17.0  17.0  same    open, 17.8  shortest way crosses specks

    """
  expect mapcheck(columns(drawing), "plan scan --width 1 --pose 0,0,0 --speck 2")
    == CommandResult { stdout }
}

test "a post that several scans show is no speck, but a small passing object is" with scenarios {
  drawing = """
    ###################### ###################### ###################### ######################
    #....................# #....................# #....................# #....................#
    #....................# #....................# #....................# #.........##.........#
    #....................# #....................# #....................# #....................#
    #....................# #....................# #....................# #....................#
    #.A................B.# #....................# #....................# #....................#
    #....................# #....................# #....................# #....................#
    #....................# #....................# #....................# #..............###...#
    #....................# #....#...............# #....#...............# #....#.........###...#
    #....................# #....................# #....................# #....................#
    #....................# #....................# #....................# #....................#
    ###################### ###################### ###################### ######################
    """
  stdout = """
    Alignment
    Scan 1: Turn the scan 0 degrees clockwise, and put its top left square at 0,0. The fit is 98%.
    Scan 2: Turn the scan 0 degrees clockwise, and put its top left square at 0,0. The fit is 98%.
    Scan 3: Turn the scan 0 degrees clockwise, and put its top left square at 0,0. The fit is 87%.

    Patches
    patch  kind            squares  where         seen    effect
    P1     new object            1  5,8           3 of 3  -
    P2     passing object        6  15,7 to 17,8  1 of 3  -
    Not listed: 1 speck of 2 squares in all.

    Trips for a robot 1 square wide
    trip    plan   now  change  route       why
    A to B  17.0  17.0  same    open, 17.0  -

    Map
    ######################
    #....................#
    #.........::.........#
    #....................#
    #....................#
    #.A................B.#
    #....................#
    #..............***...#
    #....+.........***...#
    #....................#
    #....................#
    ######################
    + new object   - removed shelving   / opening   ~ likely ghost   , rough edge   * passing object   : speck
    # wall   = shelving   . floor   ? unseen floor   @ station with a longer name

    """
  expect mapcheck(columns(drawing), "plan scan1 scan2 scan3 --width 1 --pose 0,0,0 --speck 2 --map")
    == CommandResult { stdout }
}

test "a speck beside a gap in a rack doesn't close it" with scenarios {
  drawing = """
    #################### ####################
    #........A.........# #..................#
    #..................# #..................#
    #..................# #..............#####
    #==============....# #########..#########
    #..................# #.........#....#####
    #..................# #.........#........#
    #..................# #..................#
    #........B.........# #..................#
    #################### ####################
    """
  stdout = """
    Alignment
    Turn the scan 0 degrees clockwise, and put its top left square at 0,0. The fit is 85%.

    Patches
    patch  kind              squares  where         effect
    P1     new object             12  15,3 to 18,5  -
    P2     removed shelving        2  9,4 to 10,4   helps 1 trip
    Not listed: 1 speck of 2 squares in all.

    Trips for a robot 1 square wide
    trip    plan  now  change          route      why
    A to B  16.0  7.0  shorter by 9.0  open, 7.0  -

    """
  expect mapcheck(columns(drawing), "plan scan --width 1 --pose 0,0,0 --speck 4")
    == CommandResult { stdout }
}

test "a gap beside a speck stays open when that speck turns out to be a post" with scenarios {
  drawing = """
    #################### #################### ####################
    #........A.........# #..................# #..................#
    #..................# #..................# #..................#
    #..................# #..................# #..................#
    #==============....# #########..####....# #########..####....#
    #..................# #.........#........# #.........#........#
    #..................# #.........#........# #.........#........#
    #..................# #..................# #..................#
    #........B.........# #..................# #..................#
    #################### #################### ####################
    """
  stdout = """
    Alignment
    Scan 1: Turn the scan 0 degrees clockwise, and put its top left square at 0,0. The fit is 97%.
    Scan 2: Turn the scan 0 degrees clockwise, and put its top left square at 0,0. The fit is 97%.

    Patches
    patch  kind              squares  where         seen    effect
    P1     new object              2  10,5 to 10,6  2 of 2  -
    P2     removed shelving        2  9,4 to 10,4   2 of 2  helps 1 trip

    Trips for a robot 1 square wide
    trip    plan  now  change          route      why
    A to B  16.0  7.0  shorter by 9.0  open, 7.0  -

    """
  expect mapcheck(columns(drawing), "plan scan1 scan2 --width 1 --pose 0,0,0 --speck 4")
    == CommandResult { stdout }
}
