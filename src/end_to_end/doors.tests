// What the report says of doors, shut and open.
import server/scenarios { CommandResult }
import ../drawings { columns }
import ../main { mapcheck }

test "a shut door in a doubled wall stops a trip" with scenarios {
  drawing = """
    ##################### #####################
    #.A.................# #...................#
    #...................# #...................#
    #...................# #...................#
    #...................# #...................#
    #...................# #####################
    #########...######### #####################
    #...................# #...................#
    #...................# #...................#
    #...................# #...................#
    #.................B.# #...................#
    ##################### #####################
    """
  stdout = """
    Alignment
    Turn the scan 0 degrees clockwise, and put its top left square at 0,0. The fit is 96%.

    Patches
    patch  kind          squares  where        effect
    P1     new object          3  9,6 to 11,6  stops 1 trip
    P2     likely ghost       19  1,5 to 19,5  -

    Trips for a robot 2 squares wide
    trip    plan  now  change      route  why
    A to B  19.4    -  impossible  none   cut by P1

    """
  expect mapcheck(columns(drawing), "plan scan --width 2 --pose 0,0,0") == CommandResult { stdout }
}

test "a shut door in a doubled wall sends a trip round by another" with scenarios {
  drawing = """
    ################################ ################################
    #.........A....................# #..............................#
    #..............................# #..............................#
    #..............................# #..............................#
    #..............................# #..............................#
    #..............................# ####################...........#
    #########...##############...### ##########################...###
    #..............................# #..............................#
    #..............................# #..............................#
    #..............................# #..............................#
    #.........B....................# #..............................#
    ################################ ################################
    """
  stdout = """
    Alignment
    Turn the scan 0 degrees clockwise, and put its top left square at 0,0. The fit is 97%.

    Patches
    patch  kind          squares  where        effect
    P1     new object          3  9,6 to 11,6  lengthens 1 trip by 29.0
    P2     likely ghost       19  1,5 to 19,5  -

    Trips for a robot 2 squares wide
    trip    plan   now  change          route       why
    A to B   8.0  37.0  longer by 29.0  open, 37.0  cut by P1

    """
  expect mapcheck(columns(drawing), "plan scan --width 2 --pose 0,0,0") == CommandResult { stdout }
}

test "a wide shut door isn't the ghost of the wall that it faces" with scenarios {
  drawing = """
    #################### ####################
    #.A................# #..................#
    #..................# #..................#
    ######........###### ####################
    #..................# #..................#
    #..................# #..................#
    #..................# #..................#
    #................B.# #..................#
    #################### ####################
    """
  stdout = """
    Alignment
    Turn the scan 0 degrees clockwise, and put its top left square at 0,0. The fit is 88%.

    Patches
    patch  kind        squares  where        effect
    P1     new object        8  6,3 to 13,3  stops 1 trip

    Trips for a robot 1 square wide
    trip    plan  now  change      route  why
    A to B  17.4    -  impossible  none   cut by P1

    """
  expect mapcheck(columns(drawing), "plan scan --width 1 --pose 0,0,0") == CommandResult { stdout }
}

test "a shut door in a thick, doubled wall stops a trip" with scenarios {
  drawing = """
    ############## ##############
    #.....##.....# #....###.....#
    #.A...##.....# #....###.....#
    #.....##.....# #....###.....#
    #.....##.....# #....###.....#
    #.....##.....# #....###.....#
    #.....##.....# #....###.....#
    #.....##.....# #....###.....#
    #............# #....###.....#
    #............# #....###.....#
    #............# #....###.....#
    #............# #....###.....#
    #.....##.....# #....###.....#
    #.....##.....# #....###.....#
    #.....##.....# #....###.....#
    #.....##.....# #....###.....#
    #.....##...B.# #....###.....#
    #.....##.....# #....###.....#
    #.....##.....# #....###.....#
    ############## ##############
    """
  stdout = """
    Alignment
    Turn the scan 0 degrees clockwise, and put its top left square at 0,0. The fit is 93%.

    Patches
    patch  kind          squares  where        effect
    P1     new object          8  6,8 to 7,11  stops 1 trip
    P2     likely ghost       18  5,1 to 5,18  -

    Trips for a robot 2 squares wide
    trip    plan  now  change      route  why
    A to B  17.4    -  impossible  none   cut by P1

    """
  expect mapcheck(columns(drawing), "plan scan --width 2 --pose 0,0,0") == CommandResult { stdout }
}

test "an open door in a doubled wall cuts no trip" with scenarios {
  drawing = """
    ##################### #####################
    #.A.................# #...................#
    #...................# #...................#
    #...................# #...................#
    #...................# #...................#
    #...................# #########...#########
    #########...######### #########...#########
    #...................# #...................#
    #...................# #...................#
    #...................# #...................#
    #.................B.# #...................#
    ##################### #####################
    """
  stdout = """
    Alignment
    Turn the scan 0 degrees clockwise, and put its top left square at 0,0. The fit is 100%.

    Patches
    patch  kind          squares  where         effect
    P1     likely ghost        8  1,5 to 8,5    -
    P2     likely ghost        8  12,5 to 19,5  -

    Trips for a robot 2 squares wide
    trip    plan   now  change  route       why
    A to B  19.4  19.4  same    open, 20.0  shortest way crosses P1

    """
  expect mapcheck(columns(drawing), "plan scan --width 2 --pose 0,0,0") == CommandResult { stdout }
}

test "an unseen door behind a doubled wall leaves a trip unconfirmed" with scenarios {
  drawing = """
    ##################### #####################
    #.A.................# #...................#
    #...................# #...................#
    #...................# #...................#
    #...................# #...................#
    #...................# #####################
    #########...######### #########???#########
    #...................# #...................#
    #...................# #...................#
    #...................# #...................#
    #.................B.# #...................#
    ##################### #####################
    """
  stdout = """
    Alignment
    Turn the scan 0 degrees clockwise, and put its top left square at 0,0. The fit is 98%.

    Patches
    patch  kind          squares  where        effect
    P1     likely ghost       19  1,5 to 19,5  casts doubt on 1 trip

    Trips for a robot 2 squares wide
    trip    plan   now  change  route        why
    A to B  19.4  19.4  same    unconfirmed  shortest way crosses unseen floor, P1

    """
  expect mapcheck(columns(drawing), "plan scan --width 2 --pose 0,0,0") == CommandResult { stdout }
}

test "a doubled wall between pillars is no door" with scenarios {
  drawing = """
    ######################## ########################
    #.......#......#.......# ########################
    #......................# #......................#
    #......................# #......................#
    #.A..................B.# #......................#
    #......................# #......................#
    #......................# #......................#
    #......................# #......................#
    ######################## ########################
    """
  stdout = """
    Alignment
    Turn the scan 0 degrees clockwise, and put its top left square at 0,0. The fit is 100%.

    Patches
    patch  kind          squares  where        effect
    P1     likely ghost       20  1,1 to 22,1  -

    Trips for a robot 2 squares wide
    trip    plan   now  change  route       why
    A to B  18.0  18.0  same    open, 18.0  -

    """
  expect mapcheck(columns(drawing), "plan scan --width 2 --pose 0,0,0") == CommandResult { stdout }
}

test "a shut door with a frame is no ghost" with scenarios {
  drawing = """
    ######################## ########################
    #....==============....# #....##############....#
    #....==============....# #....##############....#
    #..A...................# #......................#
    #.......#......#.......# #.......#......#.......#
    #########......######### ########################
    #.......#......#.......# #.......#......#.......#
    #......................# #......................#
    #......................# #......................#
    #..........B...........# #......................#
    #......................# #......................#
    ######################## ########################
    """
  stdout = """
    Alignment
    Turn the scan 0 degrees clockwise, and put its top left square at 0,0. The fit is 93%.

    Patches
    patch  kind        squares  where        effect
    P1     new object        6  9,5 to 14,5  stops 1 trip

    Trips for a robot 1 square wide
    trip    plan  now  change      route  why
    A to B  12.8    -  impossible  none   cut by P1

    """
  expect mapcheck(columns(drawing), "plan scan --width 1 --pose 0,0,0") == CommandResult { stdout }
}

test "a shut door is no ghost if its doorway has a step in its sides" with scenarios {
  drawing = """
    ######################## ########################
    #....==============....# #....##############....#
    #....==============....# #....##############....#
    #..A...................# #......................#
    #......................# #......................#
    ########........######## ########################
    #########......######### #########......#########
    #......................# #......................#
    #......................# #......................#
    #..........B...........# #......................#
    #......................# #......................#
    ######################## ########################
    """
  stdout = """
    Alignment
    Turn the scan 0 degrees clockwise, and put its top left square at 0,0. The fit is 92%.

    Patches
    patch  kind        squares  where        effect
    P1     new object        8  8,5 to 15,5  stops 1 trip

    Trips for a robot 1 square wide
    trip    plan  now  change      route  why
    A to B  11.6    -  impossible  none   cut by P1

    """
  expect mapcheck(columns(drawing), "plan scan --width 1 --pose 0,0,0") == CommandResult { stdout }
}

test "a shut door with a frame is no speck" with scenarios {
  drawing = """
    ######################## ######################## ######################## ########################
    #......................# #......................# #......................# #......................#
    #......................# #......................# #......................# #......................#
    #..A...................# #......................# #......................# #......................#
    #.......#......#.......# #.......#......#.......# #.......#......#.......# #.......#......#.......#
    #########......######### #########......######### #########......######### ########################
    #.......#......#.......# #.......#......#.......# #.......#......#.......# #.......#......#.......#
    #......................# #......................# #......................# #......................#
    #......................# #......................# #......................# #......................#
    #..........B...........# #......................# #......................# #......................#
    #......................# #......................# #......................# #......................#
    ######################## ######################## ######################## ########################
    """
  stdout = """
    Alignment
    Scan 1: Turn the scan 0 degrees clockwise, and put its top left square at 0,0. The fit is 100%.
    Scan 2: Turn the scan 0 degrees clockwise, and put its top left square at 0,0. The fit is 100%.
    Scan 3: Turn the scan 0 degrees clockwise, and put its top left square at 0,0. The fit is 93%.

    Patches
    patch  kind        squares  where        seen    effect
    P1     new object        6  9,5 to 14,5  1 of 3  stops 1 trip

    Trips for a robot 2 squares wide
    trip    plan  now  change      route  why
    A to B  12.4    -  impossible  none   cut by P1

    """
  expect mapcheck(columns(drawing), "plan scan1 scan2 scan3 --width 2 --pose 0,0,0 --speck 6")
    == CommandResult { stdout }
}

test "turning a scan tears no hole in a shut door" with scenarios {
  plan = """
    #########
    #...#...#
    #.......#
    #.A...B.#
    #.......#
    #...#...#
    #########
    """
  scan = """
    ??????#????
    ?????###???
    ????#..##??
    ???#....##?
    ??#.#....##
    ?#...#....#
    #.....#..#?
    ?#.....##??
    ??#....#???
    ???#..#????
    ????##?????
    """
  expect mapcheck([plan, scan], "plan scan -w 1 --pose 45,4.1,-4.4").stdout
    .ends_with("A to B   4.0    -  impossible  none   cut by P1\n")
}

test "a shut door stops a trip, though only the last of three scans shows it" with scenarios {
  drawing = """
    ##################### ##################### ##################### #####################
    #.A.................# #...................# #...................# #...................#
    #...................# #...................# #...................# #...................#
    #...................# #...................# #...................# #...................#
    #...................# #...................# #...................# #...................#
    #...................# #...................# #...................# #...................#
    ########....######### ########....######### ########....######### #####################
    #...................# #...................# #...................# #...................#
    #...................# #...................# #...................# #...................#
    #...................# #...................# #...................# #...................#
    #.................B.# #...................# #...................# #...................#
    ##################### ##################### ##################### #####################
    """
  stdout = """
    Alignment
    Scan 1: Turn the scan 0 degrees clockwise, and put its top left square at 0,0. The fit is 100%.
    Scan 2: Turn the scan 0 degrees clockwise, and put its top left square at 0,0. The fit is 100%.
    Scan 3: Turn the scan 0 degrees clockwise, and put its top left square at 0,0. The fit is 95%.

    Patches
    patch  kind        squares  where        seen    effect
    P1     new object        4  8,6 to 11,6  1 of 3  stops 1 trip

    Trips for a robot 2 squares wide
    trip    plan  now  change      route  why
    A to B  18.8    -  impossible  none   cut by P1

    """
  expect mapcheck(columns(drawing), "plan scan1 scan2 scan3 --width 2 --pose 0,0,0")
    == CommandResult { stdout }
}

test "a door is shut if two scans each saw half of it" with scenarios {
  drawing = """
    ##################### ##########??????????? ??????????###########
    #.A.................# #.........??????????? ??????????..........#
    #...................# #.........??????????? ??????????..........#
    #...................# #.........??????????? ??????????..........#
    #...................# #.........??????????? ??????????..........#
    #...................# ##########??????????? ??????????###########
    ########....######### ##########??????????? ??????????###########
    #...................# #.........??????????? ??????????..........#
    #...................# #.........??????????? ??????????..........#
    #...................# #.........??????????? ??????????..........#
    #.................B.# #.........??????????? ??????????..........#
    ##################### ##########??????????? ??????????###########
    """
  stdout = """
    Alignment
    Scan 1: Turn the scan 0 degrees clockwise, and put its top left square at 0,0. The fit is 92%.
    Scan 2: Turn the scan 0 degrees clockwise, and put its top left square at 0,0. The fit is 93%.

    Patches
    patch  kind          squares  where        seen    effect
    P1     new object          4  8,6 to 11,6  2 of 2  stops 1 trip
    P2     likely ghost       19  1,5 to 19,5  -       -

    Trips for a robot 2 squares wide
    trip    plan  now  change      route  why
    A to B  18.8    -  impossible  none   cut by P1

    """
  expect mapcheck(columns(drawing), "plan scan1 scan2 --width 2 --pose 0,0,0")
    == CommandResult { stdout }
}
