import ./drawings { overlay_of, overlays_of, random_drawing }

fn patches_in(drawing: Str, max_drift: Size = 0, max_speck: Size = 0) -> List<Text> {
  Survey(overlays_of(drawing), max_drift, max_speck).patches
    .map(patch => "{patch.kind.name} {patch.squares}")
}

test "groups differences that touch and are of one kind" {
  drawing = """
    ...==##. #....#.#
    ........ .#......
    """
  expect patches_in(drawing)
    == ["object [0,0, 1,1]", "object [7,0]", "removed_shelving [3,0, 4,0]", "opening [6,0]"]
}

test "unseen squares, and squares outside the plan, are no difference" {
  expect patches_in(".#=??? ???.#?").is_empty()
}

test "every differing square is in exactly one patch, and no other is in any" (
  seed: Int,
  max_drift: u8,
) {
  drawing = random_drawing(seed, 14, 9)
  survey = Survey([overlay_of(drawing)], max_drift % 5)
  for y, line in drawing.lines() {
    for x in 0..14 {
      square = Square { x, y }
      differs = [".#", "#.", "=."].has("{line[x..x + 1]}{line[x + 15..x + 16]}")
      expect survey.patches.sum(patch => patch.squares.count(each => each == square))
        == Int(differs)
      expect survey.owners.at(square)
        == survey.patches.find_where(patch => patch.squares.has(square))
    }
  }
}

test "what a later scan saw gone isn't reported, and what it didn't see still is" {
  expect patches_in("...==.. #.#..## .??#??.")
    == ["object [2,0]", "object [5,0]", "removed_shelving [4,0]"]
}

test "squares that different scans saw last make one patch" {
  expect patches_in(".... .#?? ??#.") == ["object [1,0, 2,0]"]
}

test "a square keeps the kind that the last scan to see it gave it" {
  drawing = """
    ######## ######## ########
    ........ ........ ????....
    ........ ######## ????..#.
    ........ ........ ????....
    """
  expect patches_in(drawing, 3) == ["object [6,2]", "ghost [0,2, 1,2, 2,2, 3,2]"]
}

test "a door is shut if its last sightings close it, though each scan took its part for drift" {
  expect patches_in("###..### ####.###", 3) == ["rough_edge [3,0]"]
  expect patches_in("###..### ####.### ????####", 3) == ["object [3,0, 4,0]"]
  expect patches_in("###..### ####.### ###.####", 3) == ["rough_edge [4,0]"]
}

test "an object is passing if just one scan shows it and two deny it" {
  expect patches_in("... ... ... .#.") == ["passing_object [1,0]"]
  expect patches_in("..... .###. ..?.. ..?..") == ["object [2,0]"]
  expect patches_in("... ... ... .#. ???") == ["passing_object [1,0]"]
  expect patches_in("... ... .?. .#.") == ["object [1,0]"]
  expect patches_in("... .#. ... ... .#.") == ["object [1,0]"]
}

test "shelving and walls that only the last scan saw gone aren't passing" {
  expect patches_in("=.# #.# #.# ...") == ["removed_shelving [0,0]", "opening [2,0]"]
}

test "a box that touches a shut door isn't passing, but one in an open doorway is" {
  drawing = """
    ###..### ###..### ###..### {each("########", "####.###")}
    ........ ........ ........ ..#.....
    """
  is_shut = drawing.contains("########")
  expect patches_in(drawing)
    == [if is_shut { "object [3,0, 4,0, 2,1]" } else { "passing_object [3,0, 2,1]" }]
}

test "what was found gone stays so, though a later scan takes a sliver of it for a rough edge" {
  expect patches_in("..====.. ...?????", 3) == ["rough_edge [2,0]"]
  expect patches_in("..====.. ........ ...?????", 3) == ["removed_shelving [2,0, 3,0, 4,0, 5,0]"]
  expect patches_in("..####.. ........ ...????? ???????? ...#????", 3)
    == ["opening [2,0]", "opening [4,0, 5,0]"]
}

test "a square that was found gone is judged afresh once a scan has seen it blocked" {
  expect patches_in("..====.. ........ ..#????? ...?????", 3)
    == ["removed_shelving [3,0, 4,0, 5,0]", "rough_edge [2,0]"]
}

test "an opening stays one, though a later scan takes it for a wall that drifted" {
  drawing = """
    ........ ........ ........
    ........ ........ ########
    ######## {each("........", "????????")} ........
    ........ ........ ........
    """
  is_found_gone = not drawing.contains("?")
  expect patches_in(drawing, 3).map(patch => "{patch.cut(' ').0}")
    == if is_found_gone { ["opening", "ghost"] } else { ["ghost"] }
}

test "an object doesn't keep its kind, if the last scan takes it for a rough edge" {
  expect patches_in("#... ###. ##..", 3) == ["rough_edge [1,0]"]
}

test "an object of up to the given size is a speck, whether it's new or passing" {
  expect patches_in("...... ##.###", max_speck: 2) == ["speck [0,0, 1,0]", "object [3,0, 4,0, 5,0]"]
  expect patches_in("...... ...... ...... ##.###", max_speck: 2)
    == ["speck [0,0, 1,0]", "passing_object [3,0, 4,0, 5,0]"]
}

test "what two scans show is no speck, even if it moved within the drift" {
  expect patches_in("... .#. ... .#.", max_speck: 9) == ["object [1,0]"]
  expect patches_in("... #.. ..#", 2, max_speck: 9) == ["object [2,0]"]
  expect patches_in("... #.. ..#", 1, max_speck: 9) == ["speck [2,0]"]
}

test "only an object can be a speck" {
  expect patches_in("=..#..#. ......##", 3, max_speck: 9)
    == ["removed_shelving [0,0]", "opening [3,0]", "rough_edge [7,0]"]
}

test "a shut door is no speck, however small, but a box in an open doorway is" {
  expect patches_in("###.### #######", max_speck: 9) == ["object [3,0]"]
  expect patches_in("###..### ####.### ????####", 3, max_speck: 9) == ["object [3,0, 4,0]"]
  expect patches_in("###..### ####.###", max_speck: 9) == ["speck [3,0]"]
}

fn kinds_in(drawing: Str, max_speck: Size) -> List<Text> {
  patches_in(drawing, 3, max_speck).map(patch => "{patch.cut(' ').0}")
}

test "a gap beside a speck stays one, whatever a later scan sees of the speck" {
  later = each("...?..", "...#..", "......")
  drawing = """
    ...... ...... ??????
    ====== ##..## ??????
    ...... ...#.. {later}
    ...... ...#.. {later}
    """
  expect kinds_in(drawing, max_speck: 2).has("removed_shelving")
}

test "a gap beside a larger object is a rough edge, unless later scans leave only a speck of it" {
  (near, far) = each(("...#..", "...#.."), ("??????", "......"))
  drawing = """
    ...... ...... ??????
    ====== ##..## ??????
    ...... ...#.. {near}
    ...... ...#.. {far}
    ...... ...#.. {far}
    """
  expect kinds_in(drawing, max_speck: 2)
    == if far == "......" { ["speck", "removed_shelving"] } else { ["object", "rough_edge"] }
}
