// What the report says of where each scan lies.
import server/scenarios { CommandResult }
import ../drawings { columns }
import ../main { mapcheck }
import ../pose { Pose }

test "warns of a poor fit, and of a second one" with scenarios {
  room = "########\n#......#\n#......#\n#......#\n########"
  expect mapcheck([room, room], "-w 1 plan scan").stdout
    .contains("another way. To see that, add --pose=180,7,4\n")
  expect mapcheck([room, room], "-w 1 plan scan --pose=-30,2,2").stdout
    .contains("Warning: that's a poor fit")
}

test "each scan's lines and warnings have its number, and so does the pose that's suggested"
    with scenarios {
  room = "########\n#......#\n#......#\n#......#\n########"
  expect mapcheck([room, room, room], "plan scan1 scan2 -w 1 --pose=1:0,20,0").stdout.lines()[..6]
    == [
      "Alignment",
      "Scan 1: Turn the scan 0 degrees clockwise, and put its top left square at 20,0. The fit is 0%.",
      "Scan 1: Warning: that's a poor fit, so what follows may be wrong.",
      "Scan 2: Turn the scan 0 degrees clockwise, and put its top left square at 0,0. The fit is 100%.",
      "Scan 2: Warning: it fits about as well another way. To see that, add --pose=2:180,7,4",
      "",
    ]
}

test "each scan is aligned by itself" with scenarios {
  plan = """
    ##############################
    #............................#
    #............................#
    #.A........................B.#
    #............................#
    #............................#
    #.....==========.............#
    #.....==========.............#
    #............................#
    #............................#
    #............................#
    #............................#
    ##############################
    """
  turned = """
    #############
    #...........#
    #...........#
    #...........#
    #...........#
    #...........#
    #....##.....#
    #....##.....#
    #....##.....#
    #....##.....#
    #....##.....#
    #....##.....#
    #....##.....#
    #....##.....#
    #....##.....#
    #....##.....#
    #...........#
    #...........#
    #...........#
    #...........#
    #.......###.#
    #.......###.#
    #...........#
    #...........#
    #...........#
    #...........#
    #...........#
    #...........#
    #...........#
    #############
    """
  corner = """
    ??????????????????????????????
    ??????????????????????????????
    ??????????????????????????????
    ??????????????????????????????
    ??????????????????????????????
    ??????????????????????????????
    ????????????????????.........#
    ????????????????????.........#
    ????????????????????.........#
    ????????????????????.........#
    ????????????????????.........#
    ????????????????????.........#
    ????????????????????##########
    """
  stdout = """
    Alignment
    Scan 1: Turn the scan -90 degrees clockwise, and put its top left square at 0,12. The fit is 94%.
    Scan 2: Turn the scan 0 degrees clockwise, and put its top left square at 0,0. The fit is 100%.
    Scan 2: Warning: it fits about as well another way. To see that, add --pose=2:-90,17,29

    Patches
    patch  kind        squares  where         seen    effect
    P1     new object        6  20,2 to 21,4  1 of 1  lengthens 1 trip by 1.6

    Trips for a robot 2 squares wide
    trip    plan   now  change         route       why
    A to B  24.0  25.6  longer by 1.6  open, 25.6  cut by P1

    """
  expect mapcheck([plan, turned, corner], "plan scan1 scan2 --width 2") == CommandResult { stdout }
}

// Reads the pose from a report of one scan.
fn pose_in(report: Str) -> Pose? {
  degrees = try between(report, "Turn the scan ", " degrees clockwise")
  shift = try between(report, "its top left square at ", ". The fit is")
  Pose.read("{degrees},{shift}")
}

fn between(text: Str, before: Str, after: Str) -> Str? {
  rest = try text.cut_text(before).1
  (middle, some(_)) = rest.cut_text(after) else return none
  middle
}

// Whether a report leaves its scan unturned, and puts it within a square of a point.
fn is_put_near(report: Str, x: F64, y: F64) -> Bool {
  Pose { degrees, shift } = pose_in(report) else return false
  degrees == 0.0 and (shift.x - x).abs() <= 1.0 and (shift.y - y).abs() <= 1.0
}

test "a scan whose grid is half a square off isn't turned upside down" with scenarios {
  plan = """
    ###################################
    ##................................#
    ##........A.......................#
    ##................................#
    #......======================.....#
    #......======================.....#
    #......======================.....#
    #.................................#
    #.........B.......................#
    #.................................#
    #......======================.....#
    #......======================.....#
    #......======================.....#
    #.................................#
    #.................................#
    ###################################
    """
  scan = """
    ###################################
    ###################################
    ###...............................#
    ###...............................#
    ###....#######################....#
    ##.....#######################....#
    ##.....#######################....#
    ##.....#######################....#
    ##................................#
    ##................................#
    ##.....#######################....#
    """
  stdout = """
    Alignment
    Turn the scan 0 degrees clockwise, and put its top left square at -0.5,-0.5. The fit is 100%.

    Patches
    patch  kind          squares  where         effect
    P1     likely ghost       42  1,1 to 33,10  -
    P2     likely ghost       26  7,4 to 29,7   -
    Not listed: 1 rough edge of 1 square in all.

    Trips for a robot 1 square wide
    trip    plan   now  change  route       why
    A to B  12.8  12.8  same    open, 14.8  shortest way crosses partly free floor, P2

    """
  expect mapcheck([plan, scan], "plan scan --width 1 --pose 0,-0.5,-0.5")
    == CommandResult { stdout }
  expect is_put_near(mapcheck([plan, scan], "plan scan --width 1").stdout, -0.5, -0.5)
}

test "a removed rack doesn't put a scan in the wrong aisle" with scenarios {
  plan = """
    ############################################
    ####.......................................#
    ####................A......................#
    ####.......................................#
    #....=================================.....#
    #....=================================.....#
    #..........................................#
    #...................B......................#
    #..........................................#
    #....=================================.....#
    #....=================================.....#
    #..........................................#
    #...................C......................#
    #..........................................#
    #..........................................#
    #..........................................#
    #..........................................#
    #..........................................#
    ############################################
    """
  scan = """
    ############################################
    ####.......................................#
    ####.......................................#
    ####.......................................#
    #....#################################.....#
    #....#################################.....#
    #..........................................#
    #..........................................#
    #..........................................#
    #..........................................#
    #..........................................#
    #..........................................#
    #..........................................#
    """
  stdout = """
    Alignment
    Turn the scan 0 degrees clockwise, and put its top left square at 0,0. The fit is 100%.

    Patches
    patch  kind              squares  where         effect
    P1     removed shelving       66  5,9 to 37,10  helps 2 trips

    Trips for a robot 1 square wide
    trip    plan   now  change           route       why
    A to B  35.8  35.8  same             open, 35.8  -
    A to C  40.8  37.8  shorter by 3.0   open, 37.8  -
    B to C  35.8   5.0  shorter by 30.8  open, 5.0   -

    """
  expect mapcheck([plan, scan], "plan scan --width 1 --pose 0,0,0") == CommandResult { stdout }
  expect is_put_near(mapcheck([plan, scan], "plan scan --width 1").stdout, 0.0, 0.0)
}

test "an unchanged room that's symmetric gets a warning, and no patches" with scenarios {
  drawing = """
    ############## ##############
    #............# #............#
    #............# #............#
    #.A........B.# #............#
    #............# #............#
    #............# #............#
    ############## ##############
    """
  stdout = """
    Alignment
    Turn the scan 0 degrees clockwise, and put its top left square at 0,0. The fit is 100%.
    Warning: it fits about as well another way. To see that, add --pose=180,13,6

    Patches
    Nothing that the robot saw differs from the plan.

    Trips for a robot 3 squares wide
    trip    plan  now  change  route      why
    A to B   7.0  7.0  same    open, 7.0  -

    """
  expect mapcheck(columns(drawing), "plan scan --width 3") == CommandResult { stdout }
}

test "a pose that's given is used, however poorly it fits" with scenarios {
  plan = """
    ############
    #..........#
    #..........#
    #.A........#
    #..........#
    #..........#
    #..........#
    ############
    """
  scan = """
    #####
    #....
    #....
    #....
    """
  stdout = """
    Alignment
    Turn the scan 0 degrees clockwise, and put its top left square at 4,3. The fit is 0%.
    Warning: that's a poor fit, so what follows may be wrong.

    Patches
    patch  kind        squares  where       effect
    P1     new object        8  4,3 to 8,6  -

    Trips for a robot 1 square wide
    The plan has fewer than two stations.

    """
  expect mapcheck([plan, scan], "plan scan --width 1 --pose 0,4,3") == CommandResult { stdout }
}
