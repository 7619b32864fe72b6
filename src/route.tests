import ./drawings { overlay_of }

fn is_open(drawing: Str, width: Width, steps: [(Int, Int)], to: (Int, Int)) -> Bool {
  positions = steps.map(((x, y)) => Square { x, y })
  (start, end) = (Square { x: 0, y: 0 }, Square { x: to.0, y: to.1 })
  confirm(overlay_of(drawing).cells, width, positions, start, end) is not none
}

test "accepts a route over free floor and removed shelving" {
  expect is_open("... ...\n..= ...", 2, [(0, 0), (1, 0)], to: (2, 1))
}

test "refuses a footprint that touches anything else" {
  last_row = each("... ..#", "... ..?", "..# ...", "..? ...")
  expect not is_open("... ...\n{last_row}", 2, [(0, 0), (1, 0)], to: (2, 0))
}

test "refuses a diagonal step that cuts a corner" {
  expect is_open(".. ..\n.. ..", 1, [(0, 0), (1, 1)], to: (1, 1))
  expect not is_open(".. .#\n.. ..", 1, [(0, 0), (1, 1)], to: (1, 1))
}

test "refuses a route that's empty, jumps, stands still, leaves the plan or misses a station" {
  steps: List<(Int, Int)> = each(
    [],
    [(0, 0), (2, 0)],
    [(0, 0), (1, 1), (2, 0)],
    [(1, 0), (2, 0)],
    [(0, 0)],
    [(0, 0), (1, 0), (1, 0), (2, 0)],
  )
  expect not is_open("... ...", 1, steps, to: (2, 0))
}
