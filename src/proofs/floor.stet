// Why merging along the rows, and then down the columns, gives what each footprint covers.
part of floor

spec fn is_allowed_at(values: [Covers], index: Int, outlook: Outlook) -> Bool {
  if 0 <= index < values.size { allows(values[index], outlook) }
}

spec fn is_stretched(
  before: [Covers],
  after: [Covers],
  width: Int,
  stride: Int,
  outlook: Outlook,
) -> Bool {
  after.size == before.size and every index in 0..after.size {
    allows(after[index], outlook)
      == every step in 0..width { is_allowed_at(before, index + step * stride, outlook) }
  }
}

proof fn one_step(
  before: [Covers],
  after: [Covers],
  width: Int,
  stride: Int,
  outlook: Outlook,
  index: Int,
  step: Int,
) {
  require is_stretched(before, after, width, stride, outlook), 0 <= index < after.size
  require allows(after[index], outlook), 0 <= step < width
  claim is_allowed_at(before, index + step * stride, outlook)
}

// Whether each position has the marks of its own square.
spec fn is_marked(floor: Floor, survey: Survey, outlook: Outlook, squares: [Covers]) -> Bool {
  floor.stride == survey.overlay.cells.width + 2
    and squares.size == floor.stride * (survey.overlay.cells.rows.size + 2)
    and every position in 0..squares.size {
      allows(squares[position], outlook)
        == is_clear(survey, outlook, position % floor.stride - 1, position / floor.stride - 1)
    }
}

pub spec fn is_on_floor(survey: Survey, x: Int, y: Int) -> Bool {
  -1 <= x <= survey.overlay.cells.width and -1 <= y <= survey.overlay.cells.rows.size
}

proof fn marked_at(
  floor: Floor,
  survey: Survey,
  outlook: Outlook,
  squares: [Covers],
  x: Int,
  y: Int,
) {
  require is_marked(floor, survey, outlook, squares), is_on_floor(survey, x, y)
  claim 0 <= floor.position(x, y) < squares.size
  claim allows(squares[floor.position(x, y)], outlook) == is_clear(survey, outlook, x, y)
}

spec fn is_row_clear(survey: Survey, outlook: Outlook, width: Int, left: Int, y: Int) -> Bool {
  every x in left..left + width { is_clear(survey, outlook, x, y) }
}

// A run that goes past the end of its row takes in the border, which is never clear.
proof fn row_fits(
  floor: Floor,
  survey: Survey,
  outlook: Outlook,
  squares: [Covers],
  rows: [Covers],
  left: Int,
  y: Int,
) {
  require is_marked(floor, survey, outlook, squares), is_on_floor(survey, left, y)
  require is_stretched(squares, rows, floor.width, 1, outlook)
  claim 0 <= floor.position(left, y) < rows.size
  claim allows(rows[floor.position(left, y)], outlook)
    == is_row_clear(survey, outlook, floor.width, left, y)

  (position, border) = (floor.position(left, y), survey.overlay.cells.width)
  if allows(rows[position], outlook) {
    prove every x in left..min(left + floor.width, border + 1) {
      is_clear(survey, outlook, x, y)
    } by {
      one_step(squares, rows, floor.width, 1, outlook, position, x - left)
    }
  }
}

proof fn footprint_fits(
  floor: Floor,
  survey: Survey,
  outlook: Outlook,
  squares: [Covers],
  rows: [Covers],
  x: Int,
  top: Int,
) {
  require is_marked(floor, survey, outlook, squares), is_on_floor(survey, x, top)
  require is_stretched(squares, rows, floor.width, 1, outlook)
  require is_stretched(rows, floor.covers, floor.width, floor.stride, outlook)
  claim floor.is_open(outlook, floor.position(x, top)) == fits(survey, outlook, floor.width, x, top)

  (position, border) = (floor.position(x, top), survey.overlay.cells.rows.size)
  marked_at(floor, survey, outlook, squares, x, top)
  if allows(floor.covers[position], outlook) {
    prove every y in top..min(top + floor.width, border + 1) {
      is_row_clear(survey, outlook, floor.width, x, y)
    } by {
      one_step(rows, floor.covers, floor.width, floor.stride, outlook, position, y - top)
      row_fits(floor, survey, outlook, squares, rows, x, y)
    }
  }
}

proof fn footprints_fit(
  floor: Floor,
  survey: Survey,
  robot_width: Width,
  outlook: Outlook,
  squares: [Covers],
  rows: [Covers],
) {
  require floor.width == min(robot_width, survey.overlay.cells.width + 1)
  require is_marked(floor, survey, outlook, squares)
  require is_stretched(squares, rows, floor.width, 1, outlook)
  require is_stretched(rows, floor.covers, floor.width, floor.stride, outlook)
  claim floor.shows_by(outlook, survey, robot_width)

  prove every y in -1..survey.overlay.cells.rows.size + 1 {
    every x in -1..survey.overlay.cells.width + 1 {
      floor.is_open(outlook, floor.position(x, y)) == fits(survey, outlook, robot_width, x, y)
    }
  } by {
    footprint_fits(floor, survey, outlook, squares, rows, x, y)
  }
}
