import ./drawings { overlay_of, plan_of }
import ./survey { Survey }
import ./trips as all_trips

fn sections(drawing: Str, width: Int, max_speck: Size = 0) -> Text {
  survey = Survey([overlay_of(drawing)], 3, max_speck)
  findings = Findings(survey.patches, all_trips.find(survey, plan_of(drawing).stations, width))
  findings.patch_section(1) + findings.trip_section(width)
}

test "names the ghost that leaves a trip unconfirmed, and only counts a harmless rough edge" {
  drawing = """
    ########## ##########
    .......... .........#
    .......... .######...
    A........B ..........
    """
  expect sections(drawing, 3) == """
    Patches
    patch  kind          squares  where       effect
    P1     likely ghost        6  1,2 to 6,2  casts doubt on 1 trip
    P2     rough edge          1  9,1         casts doubt on 1 trip
    Trips for a robot 3 squares wide
    trip    plan  now  change  route        why
    A to B   7.0  7.0  same    unconfirmed  shortest way crosses P1, P2

    """
  expect sections(drawing, 1).contains("\nNot listed: 1 rough edge of 1 square in all.\n")
}

test "an open route that steps around a rough edge says so" {
  expect sections("##### #####\nA...B ..#..\n..... .....", 1)
    .ends_with("A to B   4.0  4.0  same    open, 4.8  shortest way crosses rough edges\n")
}

test "specks rank after ghosts and before rough edges, and keep their numbers if they aren't listed" {
  drawing = """
    ############## ##############
    .............. .............#
    .............. .######...#...
    A............B ..............
    ============== ##############
    .............. ..............
    .............. ..##..........
    """
  expect sections(drawing, 3, max_speck: 2) == """
    Patches
    patch  kind          squares  where       effect
    P1     likely ghost        6  1,2 to 6,2  casts doubt on 1 trip
    P2     speck               1  10,2        casts doubt on 1 trip
    P4     rough edge          1  13,1        casts doubt on 1 trip
    Not listed: 1 speck of 2 squares in all.
    Trips for a robot 3 squares wide
    trip    plan   now  change  route        why
    A to B  11.0  11.0  same    unconfirmed  shortest way crosses P1, P2, P4

    """
}

test "under why, specks come after unseen floor and before rough edges" {
  drawing = """
    ..#........ ..#........
    A.........B ..#..#..?..
    ........... ...........
    """
  expect sections(drawing, 1, max_speck: 1)
    .ends_with("open, 10.8  shortest way crosses unseen floor, specks, rough edges\n")
}

test "says when there's nothing to list" {
  expect sections("A# .#", 1) == """
    Patches
    Nothing that the robot saw differs from the plan.
    Trips for a robot 1 square wide
    The plan has fewer than two stations.

    """
}

test "a trip that the plan never allowed isn't blamed on a change" {
  expect sections("A.B .#.", 2).ends_with("A to B     -    -  never possible  none   -\n")
}
