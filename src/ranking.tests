import ./drawings { overlays_of, plan_of }
import ./survey { Survey }
import ./trips as all_trips

fn ranked(drawing: Str, max_drift: Size) -> List<(Text, Impact)> {
  survey = Survey(overlays_of(drawing), max_drift)
  rank(survey.patches, all_trips.find(survey, plan_of(drawing).stations, 1))
    .map(impact => { ("{survey.patches[impact.patch].squares[0]}", impact) })
}

test "what stops trips comes first, then what lengthens them, however small it is" {
  drawing = """
    ............. ###..........
    ............. ###..........
    ............. .............
    A.....B.....C ...#.........
    ######.###### #############
    ######D###### ######.######
    """
  expect ranked(drawing, 0) == [
    ("6,4", Impact { patch: 2, stopped: 3 }),
    ("3,3", Impact { patch: 1, lengthened: 2, delay: 16 }),
    ("0,0", Impact { patch: 0 }),
  ]
}

test "counts the trips that a removal helps, and those that a rough edge leaves unconfirmed" {
  drawing = """
    ########### ###########
    A...===...B ...........
    ########### ###########
    """
  expect ranked(drawing, 3) == [("4,1", Impact { patch: 0, helped: 1 })]
  expect ranked("#### ####\nA..B .#..\n.... .?..", 3)
    == [("1,1", Impact { patch: 0, unconfirmed: 1 })]
}

test "a passing object ranks after new objects and before removed shelving, whatever its size" {
  drawing = """
    A......B ........ ........ ..###...
    ........ ........ ........ ........
    ====.... ####...# ####...# .......#
    """
  expect ranked(drawing, 0).map(((square, _)) => square) == ["7,2", "2,0", "0,2"]
}
