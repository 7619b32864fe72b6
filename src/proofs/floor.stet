// Why merging along the rows, and then down the columns, gives what each footprint covers.
part of floor

// This is how `stretch`'s claim applies to an outlook.
proof fn masks(outlook: Outlook) {
  claim every covers: Covers {
    allows(covers, outlook) == ((covers | ~outlook.forbidden) == ~outlook.forbidden)
  }
}

spec fn is_allowed_at(values: [Covers], index: Int, outlook: Outlook) -> Bool {
  if 0 <= index < values.size { allows(values[index], outlook) }
}

spec fn is_stretched(
  before: [Covers],
  after: [Covers],
  width: Int,
  stride: Int,
  outlook: Outlook,
) -> Bool {
  after.size == before.size and every index in 0..after.size {
    allows(after[index], outlook)
      == every step in 0..width { is_allowed_at(before, index + step * stride, outlook) }
  }
}

proof fn one_step(
  before: [Covers],
  after: [Covers],
  width: Int,
  stride: Int,
  outlook: Outlook,
  index: Int,
  step: Int,
) {
  require is_stretched(before, after, width, stride, outlook), 0 <= index < after.size
  require allows(after[index], outlook), 0 <= step < width
  claim is_allowed_at(before, index + step * stride, outlook)
}

// Whether each position has the marks of its own square.
spec fn is_marked(floor: Floor, survey: Survey, outlook: Outlook, squares: [Covers]) -> Bool {
  floor.stride == survey.overlay.cells.width + 2
    and squares.size == floor.stride * (survey.overlay.cells.rows.size + 2)
    and every position in 0..squares.size {
      allows(squares[position], outlook)
        == is_clear(survey, outlook, position % floor.stride - 1, position / floor.stride - 1)
    }
}

pub spec fn is_on_floor(survey: Survey, x: Int, y: Int) -> Bool {
  -1 <= x <= survey.overlay.cells.width and -1 <= y <= survey.overlay.cells.rows.size
}

proof fn marked_at(
  floor: Floor,
  survey: Survey,
  outlook: Outlook,
  squares: [Covers],
  x: Int,
  y: Int,
) {
  require is_marked(floor, survey, outlook, squares), is_on_floor(survey, x, y)
  claim 0 <= floor.position(x, y) < squares.size
  claim allows(squares[floor.position(x, y)], outlook) == is_clear(survey, outlook, x, y)

  prove floor.position(x, y) % floor.stride == x + 1
    and floor.position(x, y) / floor.stride == y + 1
}

spec fn is_row_clear(survey: Survey, outlook: Outlook, width: Int, left: Int, y: Int) -> Bool {
  every x in left..left + width { is_clear(survey, outlook, x, y) }
}

proof fn row_fits(
  floor: Floor,
  survey: Survey,
  outlook: Outlook,
  squares: [Covers],
  rows: [Covers],
  left: Int,
  y: Int,
) {
  require is_marked(floor, survey, outlook, squares), is_on_floor(survey, left, y)
  require is_stretched(squares, rows, floor.width, 1, outlook)
  claim 0 <= floor.position(left, y) < rows.size
  claim allows(rows[floor.position(left, y)], outlook)
    == is_row_clear(survey, outlook, floor.width, left, y)

  (position, border) = (floor.position(left, y), survey.overlay.cells.width)
  marked_at(floor, survey, outlook, squares, left, y)
  if allows(rows[position], outlook) {
    prove every x in left..min(left + floor.width, border + 1) {
      is_clear(survey, outlook, x, y)
    } by {
      one_step(squares, rows, floor.width, 1, outlook, position, x - left)
      marked_at(floor, survey, outlook, squares, x, y)
    }

    prove not is_clear(survey, outlook, border, y)
  } else if is_row_clear(survey, outlook, floor.width, left, y) {
    prove every step in 0..floor.width { is_allowed_at(squares, position + step * 1, outlook) } by {
      prove is_clear(survey, outlook, left + step, y)
      marked_at(floor, survey, outlook, squares, left + step, y)
    }
  }
}

proof fn footprint_fits(
  floor: Floor,
  survey: Survey,
  outlook: Outlook,
  squares: [Covers],
  rows: [Covers],
  x: Int,
  top: Int,
) {
  require is_marked(floor, survey, outlook, squares), is_on_floor(survey, x, top)
  require is_stretched(squares, rows, floor.width, 1, outlook)
  require is_stretched(rows, floor.covers, floor.width, floor.stride, outlook)
  claim floor.is_open(outlook, floor.position(x, top)) == fits(survey, outlook, floor.width, x, top)

  (position, border) = (floor.position(x, top), survey.overlay.cells.rows.size)
  marked_at(floor, survey, outlook, squares, x, top)
  if allows(floor.covers[position], outlook) {
    prove every y in top..min(top + floor.width, border + 1) {
      is_row_clear(survey, outlook, floor.width, x, y)
    } by {
      one_step(rows, floor.covers, floor.width, floor.stride, outlook, position, y - top)
      prove floor.position(x, y) == position + (y - top) * floor.stride
      row_fits(floor, survey, outlook, squares, rows, x, y)
    }

    prove not is_clear(survey, outlook, x, border)
    prove not is_row_clear(survey, outlook, floor.width, x, border)
  } else if fits(survey, outlook, floor.width, x, top) {
    prove every step in 0..floor.width {
      is_allowed_at(rows, position + step * floor.stride, outlook)
    } by {
      prove is_clear(survey, outlook, x, top + step)
      prove floor.position(x, top + step) == position + step * floor.stride
      row_fits(floor, survey, outlook, squares, rows, x, top + step)
    }
  }
}

// A robot that fits is on the plan, so it's no wider.
pub proof fn fits_inside(survey: Survey, outlook: Outlook, width: Width, x: Int, y: Int) {
  claim if fits(survey, outlook, width, x, y) {
    0 <= x and x + width <= survey.overlay.cells.width and 0 <= y < survey.overlay.cells.rows.size
  }

  if fits(survey, outlook, width, x, y) {
    prove is_clear(survey, outlook, x, y) and is_clear(survey, outlook, x + width - 1, y)
  }
}

proof fn footprints_fit(
  floor: Floor,
  survey: Survey,
  robot_width: Width,
  outlook: Outlook,
  squares: [Covers],
  rows: [Covers],
) {
  require floor.width == min(robot_width, survey.overlay.cells.width + 1)
  require is_marked(floor, survey, outlook, squares)
  require is_stretched(squares, rows, floor.width, 1, outlook)
  require is_stretched(rows, floor.covers, floor.width, floor.stride, outlook)
  claim floor.shows_by(outlook, survey, robot_width)

  prove every y in -1..survey.overlay.cells.rows.size + 1 {
    every x in -1..survey.overlay.cells.width + 1 {
      floor.is_open(outlook, floor.position(x, y)) == fits(survey, outlook, robot_width, x, y)
    }
  } by {
    footprint_fits(floor, survey, outlook, squares, rows, x, y)
    fits_inside(survey, outlook, robot_width, x, y)
    fits_inside(survey, outlook, floor.width, x, y)
  }
}
