// Routes, and the check that every open route has to pass.
//
// The footprint is a square that's `width` squares wide, and a position is its top left square.
import ./grid { Grid, Square }
import ./overlay { Cell }

pub type Width = Int where it >= 1

// The robot saw that all of this square is free, and it's indoors. A planned wall doesn't count
// even if it was seen free, since it may be glass.
fn is_confirmed(cell: Cell) -> Bool {
  cell.reading is :free and not cell.is_partly_free and cell.tile is :floor | :shelving
}

// Only `confirm` makes one, so a report can't call any other route open.
pub type OpenRoute { pub readonly positions: List<Square> }
  claim is_walk(@positions)

// Each position is one of the eight around the one before it.
pub spec fn is_walk(positions: [Square]) -> Bool {
  positions.size > 0 and every index in 1..positions.size {
    steps_between(positions[index - 1], positions[index]) == 1
  }
}

pub spec fn steps_between(from: Square, to: Square) -> Int {
  max(max(to.x - from.x, from.x - to.x), max(to.y - from.y, from.y - to.y))
}

spec fn is_seen_free(cells: Grid<Cell>, x: Int, y: Int) -> Bool {
  0 <= y < cells.rows.size
    and 0 <= x < cells.rows[y].size
    and cells.rows[y][x].reading is :free
    and not cells.rows[y][x].is_partly_free
    and cells.rows[y][x].tile is not :wall
    and cells.rows[y][x].tile is not :outside
}

// The robot moves by at most one square each way, and has room in the whole rectangle that it
// sweeps.
pub spec fn can_step(cells: Grid<Cell>, width: Int, from: Square, to: Square) -> Bool {
  -1 <= to.x - from.x <= 1
    and -1 <= to.y - from.y <= 1
    and every y in min(from.y, to.y)..max(from.y, to.y) + width {
      every x in min(from.x, to.x)..max(from.x, to.x) + width { is_seen_free(cells, x, y) }
    }
}

pub spec fn is_over(position: Square, width: Int, square: Square) -> Bool {
  position.x <= square.x < position.x + width and position.y <= square.y < position.y + width
}

pub spec fn is_drivable(
  cells: Grid<Cell>,
  width: Int,
  positions: [Square],
  from: Square,
  to: Square,
) -> Bool {
  is_walk(positions)
    and is_over(positions[0], width, from)
    and is_over(positions[positions.size - 1], width, to)
    and every index in 0..positions.size {
      can_step(cells, width, positions[max(index - 1, 0)], positions[index])
    }
}

// Returns the route if it leads from one square to the other with room at every step.
pub fn confirm(
  cells: Grid<Cell>,
  width: Width,
  positions: [Square],
  from: Square,
  to: Square,
) -> OpenRoute? {
  claim (result is not none) == is_drivable(cells, width, positions, from, to)
  claim if result is some(open) { open.positions == positions }

  (first, last) = (try positions.first(), try positions.last())
  if not covers(first, width, from) or not covers(last, width, to) { return none }
  for index, position in positions {
    if index > 0 and position == positions[index - 1] { return none }
    if not has_room(cells, width, positions[max(index - 1, 0)], position) { return none }
  }

  OpenRoute { positions }
}

pub fn covers(position: Square, width: Width, square: Square) -> Bool {
  0 <= square.x - position.x < width and 0 <= square.y - position.y < width
}

fn has_room(cells: Grid<Cell>, width: Width, from: Square, to: Square) -> Bool {
  claim result == can_step(cells, width, from, to)

  if (to.x - from.x).abs() > 1 or (to.y - from.y).abs() > 1 { return false }
  for y in min(from.y, to.y)..max(from.y, to.y) + width {
    for x in min(from.x, to.x)..max(from.x, to.x) + width {
      if not (cells.get(Square { x, y }) is some(cell) and is_confirmed(cell)) { return false }
    }
  }

  true
}

// Where a robot is after some steps, if it sets off from one square straight toward another.
spec fn is_along(from: Square, to: Square, steps: Int, position: Square) -> Bool {
  position.x == from.x + moved(to.x - from.x, steps)
    and position.y == from.y + moved(to.y - from.y, steps)
}

spec fn moved(distance: Int, steps: Int) -> Int {
  if distance > 0 { steps } else if distance < 0 { -steps } else { 0 }
}

// Whether driving straight from each waypoint to the next passes through just these positions.
spec fn is_retraced(waypoints: [Square], positions: [Square]) -> Bool {
  if waypoints.size < 2 { return positions == waypoints }
  (from, to) = (waypoints[waypoints.size - 2], waypoints[waypoints.size - 1])
  start = positions.size - 1 - steps_between(from, to)
  start >= 0
    and positions[positions.size - 1] == to
    and (every index in start..positions.size {
      is_along(from, to, index - start, positions[index])
    })
    and is_retraced(waypoints[..waypoints.size - 1], positions[..start + 1])
}

// Returns where the route starts, turns and stops.
pub fn OpenRoute.waypoints(self) -> List<Square> {
  claim is_retraced(result, @positions)

  positions = @positions
  var kept: List<Square> = [positions[0]]
  spec var start = 0
  for index in 1..positions.size {
    invariant 0 <= start < index and kept.last() == positions[start]
    invariant is_retraced(kept, positions[..start + 1])
    invariant if index < positions.size {
      every at in start..index + 1 {
        is_along(positions[start], positions[index], at - start, positions[at])
      }
    }

    position = positions[index]
    is_end = index == positions.size - 1
    if is_end or position.minus(positions[index - 1]) != positions[index + 1].minus(position) {
      kept.push(position)
      spec start = index
    }
  }

  kept
}
