// An L with a long arm and a short one, drawn on squares after it's turned.
fn corner(degrees: F64) -> List<Point> {
  points = List.filled_by(120, x => Point { x: F64(x), y: 0.0 })
    + List.filled_by(60, y => Point { x: 0.0, y: F64(y) })
  points.map(point => pose.center_of(Rotation(degrees).apply(point).square()))
}

test "finds the long wall's direction, and then the short one's" {
  degrees = each(0.0, 3.0, 31.0, 45.0, 88.0, 135.5, 179.0)
  directions = of_walls(corner(degrees), 2)
  expect apart(directions[0], degrees, period: 180.0) < 0.6
  expect apart(directions[1], degrees + 90.0, period: 180.0) < 1.1
}

test "the turn that undoes the scan's is among the likely ones" (degrees: u16) {
  turns = likely_turns(corner(20.0), corner(F64(degrees % 360)))
  expect turns.any(turn => apart(turn, 20.0 - F64(degrees % 360), period: 360.0) < 1.0)
}

test "a single point still gives the quarter turns" {
  dot = [Point { x: 3.0, y: 4.0 }]
  expect likely_turns(dot, dot)[..4] == [0.0, 90.0, 180.0, -90.0]
}
