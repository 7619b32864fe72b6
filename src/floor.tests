import ./drawings { overlay_of, random_drawing }

test "a position covers whatever is under any square of its footprint" (seed: Int, extra: u8) {
  survey = Survey([overlay_of(random_drawing(seed, 9, 7))], 2)
  width = 1 + Int(extra) % 12
  floor = Floor(survey, width)
  for position, covers in floor.covers {
    var expected: Covers = 0
    for y in 0..width {
      for x in 0..width {
        expected |= covers_at(survey, floor.square(position).plus(Square { x, y }))
      }
    }

    // Past the right edge it may pick up an object from the next row, but no robot can stand there.
    is_past_edge = floor.square(position).x + width > 9
    ignored: Covers = if is_past_edge { object } else { 0 }
    expect (covers | ignored) == (expected | ignored)
  }
}

test "a robot is at a station from each position that's over it" {
  floor = Floor(Survey([overlay_of("... ...\n... ...\n... ...")], 0), 2)
  expect "{floor.positions_over(Square { x: 1, y: 0 }).map(position => floor.square(position))}"
    == "[0,0, 1,0]"
}
