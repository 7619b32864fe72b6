import ./drawings { overlay_of, plan_of }
import ./survey { Survey }

fn route_text(drawing: Str, width: Int, rules: Rules) -> Text {
  floor = Floor(Survey([overlay_of(drawing)], 0), width)
  [from, to] = plan_of(drawing).stations else panic("the drawing has two stations")
  found = Search(floor, rules, from.square).route_to(to.square) else return "none"
  "{length_of(found)} {found}"
}

const solids = Rules { outlook: :planned }

test "goes diagonally, but not around a corner" {
  expect route_text("A.. ...\n..B ...", 1, solids) == "24 [0,0, 1,1, 2,1]"
  expect route_text("A# .#\n.B ..", 1, solids) == "20 [0,0, 0,1, 1,1]"
  expect route_text("A# .#\n#B #.", 1, solids) == "none"
}

test "a gap lets through a robot of its own width, and no wider" {
  drawing = """
    A..#... ...#...
    ....... .......
    ......B .......
    """
  expect route_text(drawing, 2, solids) == "54 [0,0, 1,1, 2,1, 3,1, 4,1, 5,1]"
  expect route_text(drawing, each(3, 4, 8, Int.max_value()), solids) == "none"
}

test "a robot that covers both stations needn't move" {
  expect route_text("AB ..\n.. ..", 2, solids) == "0 [0,0]"
}

test "avoids something if that costs nothing, or at any cost if told to" {
  rules = Rules { outlook: :planned, avoided: floors.object }
  expect route_text("A.. ...\n..B #..", 1, rules) == "24 [0,0, 1,0, 2,1]"
  expect route_text("A.B .#.\n... ...", 1, rules) == "20 [0,0, 1,0, 2,0]"
  expect route_text("A.B .#.\n... ...", 1, Rules { ..rules, avoids_first: true })
    == "40 [0,0, 0,1, 1,1, 2,1, 2,0]"
}
