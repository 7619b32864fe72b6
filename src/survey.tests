import ./drawings { overlay_of, random_drawing }

fn patches_in(drawing: Str) -> List<Text> {
  Survey(overlay_of(drawing), 0).patches.map(patch => "{patch.kind.name} {patch.squares}")
}

test "groups differences that touch and are of one kind" {
  drawing = """
    ...==##. #....#.#
    ........ .#......
    """
  expect patches_in(drawing)
    == ["object [0,0, 1,1]", "object [7,0]", "removed_shelving [3,0, 4,0]", "opening [6,0]"]
}

test "unseen squares, and squares outside the plan, are no difference" {
  expect patches_in(".#=??? ???.#?").is_empty()
}

test "every differing square is in exactly one patch, and no other is in any" (
  seed: Int,
  max_drift: u8,
) {
  drawing = random_drawing(seed, 14, 9)
  survey = Survey(overlay_of(drawing), max_drift % 5)
  for y, line in drawing.lines() {
    for x in 0..14 {
      square = Square { x, y }
      differs = [".#", "#.", "=."].has("{line[x..x + 1]}{line[x + 15..x + 16]}")
      expect survey.patches.sum(patch => patch.squares.count(each => each == square))
        == Int(differs)
      expect survey.owners.at(square)
        == survey.patches.find_where(patch => patch.squares.has(square))
    }
  }
}
