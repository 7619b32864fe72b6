// What the report says of objects, ghosts and what has gone, in one scan or several.
import server/scenarios { CommandResult }
import ../drawings { columns }
import ../main { mapcheck }

test "a doubled wall doesn't hide a pallet that stands clear of it" with scenarios {
  drawing = """
    ########################## ##########################
    #........................# #........................#
    #........................# #..........###############
    #.......A................# #........................#
    #........................# #....................#####
    #====================....# ##########################
    #====================....# ##########################
    #........................# #........................#
    #.......B................# #........................#
    #........................# #........................#
    #########................# #########................#
    #########................# #########................#
    ########################## ##########################
    """
  stdout = """
    Alignment
    Turn the scan 0 degrees clockwise, and put its top left square at 0,0. The fit is 82%.

    Patches
    patch  kind          squares  where         effect
    P1     new object         12  21,4 to 24,6  stops 1 trip
    P2     likely ghost       14  11,2 to 24,2  -

    Trips for a robot 1 square wide
    trip    plan  now  change      route  why
    A to B  29.8    -  impossible  none   cut by P1

    """
  expect mapcheck(columns(drawing), "plan scan --width 1 --pose 0,0,0") == CommandResult { stdout }
}

test "a pallet that a later scan saw gone isn't reported, and that scan's border closes no route"
    with scenarios {
  drawing = """
    ############################## #################### #################
    #............................# #................... ................#
    #............................# #...............##.. ................#
    #.A........................B.# #...............##.. ................#
    #............................# #...............##.. ................#
    #............................# #................... ................#
    #.....==========.............# #.....##########.... ###.............#
    #.....==========.............# #.....##########.... ###.............#
    #............................# #................... ................#
    #............................# #..##............... ................#
    #............................# #..##............... ................#
    #............................# #................... ................#
    ############################## #################### #################
    """
  stdout = """
    Alignment
    Scan 1: Turn the scan 0 degrees clockwise, and put its top left square at 0,0. The fit is 87%.
    Scan 2: Turn the scan 0 degrees clockwise, and put its top left square at 13.3,0. The fit is 100%.

    Patches
    patch  kind        squares  where        seen    effect
    P1     new object        4  3,9 to 4,10  1 of 1  -

    Trips for a robot 2 squares wide
    trip    plan   now  change  route       why
    A to B  24.0  24.0  same    open, 24.0  -

    """
  expect mapcheck(columns(drawing), "plan scan1 scan2 --width 2 --pose 0,0,0 --pose 2:0,13.3,0")
    == CommandResult { stdout }
}

test "an object isn't passing if two scans show it, or if only one denies it" with scenarios {
  drawing = """
    ############################## ############################## ##############################
    #.........==========.........# #.........##########..???????# #.........##########..???????#
    #.........==========.........# #.........##########..???????# #.........##########..???????#
    #.........==========.........# #.........##########..???????# #.........##########..???????#
    #............................# #............................# #............................#
    #.A........................B.# #............................# #............................#
    #............................# #............................# #............................#
    #............................# #............................# #............................#
    #.........==========.........# #.........##########.........# #.........##########.........#
    #.........==========.........# #.........##########.........# #.........##########.........#
    #.........==========.........# #.........##########.........# #.........##########.........#
    #.........==========.........# #.........##########.........# #.........##########.........#
    ############################## ############################## ##############################
    """
  later = """
    ############################## ##############################
    #.........##########.........# #.........##########.........#
    #.........##########.........# #.........##########....###..#
    #.........##########.........# #.........##########....###..#
    #............................# #............................#
    #.............##.............# #.............##.............#
    #.............##.............# #.............##.............#
    #............................# #............................#
    #.........##########.........# #.............######.........#
    #.........##########.........# #.............######.........#
    #.........##########.........# #.............######.........#
    #.........##########.........# #.............######.........#
    ############################## ##############################
    """
  maps = columns(drawing) + columns(later)
  stdout = """
    Alignment
    Scan 1: Turn the scan 0 degrees clockwise, and put its top left square at 0,0. The fit is 100%.
    Scan 2: Turn the scan 0 degrees clockwise, and put its top left square at 0,0. The fit is 100%.
    Scan 3: Turn the scan 0 degrees clockwise, and put its top left square at 0,0. The fit is 96%.
    Scan 4: Turn the scan 0 degrees clockwise, and put its top left square at 0,0. The fit is 89%.

    Patches
    patch  kind              squares  where          seen    effect
    P1     new object              4  14,5 to 15,6   2 of 4  stops 1 trip
    P2     new object              6  24,2 to 26,3   1 of 2  -
    P3     removed shelving       16  10,8 to 13,11  1 of 4  -

    Trips for a robot 2 squares wide
    trip    plan  now  change      route  why
    A to B  24.0    -  impossible  none   cut by P1

    """
  expect mapcheck(maps, "plan scan1 scan2 scan3 scan4 --width 2 --pose 0,0,0")
    == CommandResult { stdout }
}

test "a passing object cuts no trip, and one that shifts within the drift isn't passing"
    with scenarios {
  drawing = """
    ############################## ##############################
    #.........==========.........# #.........##########.........#
    #.........==========.........# #.........##########.........#
    #.........==========.........# #.........##########.........#
    #............................# #............................#
    #.A........................B.# #............................#
    #............................# #............................#
    #............................# #............................#
    #.........==========.........# #..##.....##########.........#
    #.........==========.........# #..##.....##########.........#
    #.........==========.........# #.........##########.........#
    #.........==========.........# #.........##########.........#
    ############################## ##############################
    """
  later = """
    ############################## ##############################
    #.........##########.........# #.........##########.........#
    #.........##########.........# #.........##########.........#
    #.........##########.........# #.........##########.........#
    #............................# #............................#
    #............................# #.............##.............#
    #............................# #.............##.............#
    #............................# #............................#
    #.....##..##########.........# #...##....##########.........#
    #.....##..##########.........# #...##....##########.........#
    #.........##########.........# #.........##########.........#
    #.........##########.........# #.........##########.........#
    ############################## ##############################
    """
  maps = columns(drawing) + columns(later)
  stdout = """
    Alignment
    Scan 1: Turn the scan 0 degrees clockwise, and put its top left square at 0,0. The fit is 96%.
    Scan 2: Turn the scan 0 degrees clockwise, and put its top left square at 0,0. The fit is 96%.
    Scan 3: Turn the scan 0 degrees clockwise, and put its top left square at 0,0. The fit is 92%.

    Patches
    patch  kind            squares  where         seen    effect
    P1     new object            4  4,8 to 5,9    3 of 3  -
    P2     passing object        4  14,5 to 15,6  1 of 3  casts doubt on 1 trip

    Trips for a robot 2 squares wide
    trip    plan   now  change  route        why
    A to B  24.0  24.0  same    unconfirmed  shortest way crosses P2

    Map
    ##############################
    #.........==========.........#
    #.........==========.........#
    #.........==========.........#
    #............................#
    #.A...........**...........B.#
    #.............**.............#
    #............................#
    #...++....==========.........#
    #...++....==========.........#
    #.........==========.........#
    #.........==========.........#
    ##############################
    + new object   - removed shelving   / opening   ~ likely ghost   , rough edge   * passing object
    # wall   = shelving   . floor   ? unseen floor   @ station with a longer name

    """
  expect mapcheck(maps, "plan scan1 scan2 scan3 --width 2 --pose 0,0,0 --map")
    == CommandResult { stdout }
}

test "the border of a later scan doesn't put back a rack that was found gone" with scenarios {
  drawing = """
    #################### ####################
    #........A.........# #..................#
    #..................# #..................#
    #..==============..# #..#####....#####..#
    #..==============..# #..#####....#####..#
    #..==============..# #..#####....#####..#
    #..==============..# #..#####....#####..#
    #..................# #..................#
    #........B.........# #..................#
    #################### ####################
    """
  border = """
    ####################
    #..................#
    #..................#
    #..#####....#####..#
    """
  maps = columns(drawing) + [border]
  stdout = """
    Alignment
    Scan 1: Turn the scan 0 degrees clockwise, and put its top left square at 0,0. The fit is 100%.
    Scan 2: Turn the scan 0 degrees clockwise, and put its top left square at 0,0. The fit is 100%.

    Patches
    patch  kind              squares  where        seen    effect
    P1     removed shelving       16  8,3 to 11,6  2 of 2  helps 1 trip

    Trips for a robot 2 squares wide
    trip    plan  now  change           route      why
    A to B  20.0  6.0  shorter by 14.0  open, 6.0  -

    """
  expect mapcheck(maps, "plan scan1 scan2 --width 2 --pose 0,0,0") == CommandResult { stdout }
}

test "a rack that was seen again is judged afresh by the next scan" with scenarios {
  drawing = """
    #################### #################### ####################
    #........A.........# #..................# #..................#
    #..................# #..................# #..................#
    #..==============..# #..#####....#####..# #..##############..#
    #..==============..# #..#####....#####..# #..##############..#
    #..==============..# #..#####....#####..# #..##############..#
    #..==============..# #..#####....#####..# #..##############..#
    #..................# #..................# #..................#
    #........B.........# #..................# #..................#
    #################### #################### ####################
    """
  border = """
    ####################
    #..................#
    #..................#
    #..#####....#####..#
    """
  maps = columns(drawing) + [border]
  stdout = """
    Alignment
    Scan 1: Turn the scan 0 degrees clockwise, and put its top left square at 0,0. The fit is 100%.
    Scan 2: Turn the scan 0 degrees clockwise, and put its top left square at 0,0. The fit is 100%.
    Scan 3: Turn the scan 0 degrees clockwise, and put its top left square at 0,0. The fit is 100%.

    Patches
    Not listed: 1 rough edge of 4 squares in all.

    Trips for a robot 2 squares wide
    trip    plan   now  change  route       why
    A to B  20.0  20.0  same    open, 20.0  -

    """
  expect mapcheck(maps, "plan scan1 scan2 scan3 --width 2 --pose 0,0,0") == CommandResult { stdout }
}

test "with no drift, a line along a wall and a bump on one are objects" with scenarios {
  drawing = """
    ################ ################
    #..............# #..............#
    #..............# #..########....#
    #..............# #..............#
    #A............B# #..............#
    #..............# #..............#
    #..............# #......#.......#
    ################ ################
    """
  stdout = """
    Alignment
    Turn the scan 0 degrees clockwise, and put its top left square at 0,0. The fit is 81%.

    Patches
    patch  kind        squares  where        effect
    P1     new object        8  3,2 to 10,2  -
    P2     new object        1  7,6          -

    Trips for a robot 1 square wide
    trip    plan   now  change  route       why
    A to B  13.0  13.0  same    open, 13.0  -

    Squares of each patch
    P1 new object: 3,2 4,2 5,2 6,2 7,2 8,2 9,2 10,2
    P2 new object: 7,6

    Open routes, by where the footprint's top left square starts, turns and stops
    A to B: 1,4 14,4

    """
  expect mapcheck(columns(drawing), "plan scan --width 1 --pose 0,0,0 --drift 0 --details")
    == CommandResult { stdout }
}

test "two objects that have to go together share the detour" with scenarios {
  drawing = """
    ################# #################
    #A.............B# #....#.....#....#
    #.=============.# #.#############.#
    #.=============.# #.#############.#
    #.=============.# #.#############.#
    #...............# #...............#
    ################# #################
    """
  stdout = """
    Alignment
    Turn the scan 0 degrees clockwise, and put its top left square at 0,0. The fit is 97%.

    Patches
    patch  kind        squares  where  effect
    P1     new object        1  5,1    lengthens 1 trip by 4.0
    P2     new object        1  11,1   lengthens 1 trip by 4.0

    Trips for a robot 1 square wide
    trip    plan   now  change         route       why
    A to B  14.0  22.0  longer by 8.0  open, 22.0  cut by P1, P2

    """
  expect mapcheck(columns(drawing), "plan scan --width 1 --pose 0,0,0") == CommandResult { stdout }
}
