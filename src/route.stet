// Routes, and the check that every open route has to pass.
//
// The footprint is a square that's `width` squares wide, and a position is its top left square.
import ./grid { Grid, Square }
import ./overlay { Cell }

pub type Width = Int where it >= 1

// The robot saw that this square is free, and it's indoors. A planned wall doesn't count even if it
// was seen free, since it may be glass.
fn is_confirmed(cell: Cell) -> Bool { cell.reading is :free and cell.tile is :floor | :shelving }

// Only `confirm` makes one, so a report can't call any other route open.
pub type OpenRoute { pub readonly positions: List<Square> }

spec fn is_seen_free(cells: Grid<Cell>, x: Int, y: Int) -> Bool {
  0 <= y < cells.rows.size
    and 0 <= x < cells.rows[y].size
    and cells.rows[y][x].reading is :free
    and cells.rows[y][x].tile is not :wall
    and cells.rows[y][x].tile is not :outside
}

// The robot moves by at most one square each way, and has room in the whole rectangle that it
// sweeps.
pub spec fn can_step(cells: Grid<Cell>, width: Int, from: Square, to: Square) -> Bool {
  -1 <= to.x - from.x <= 1
    and -1 <= to.y - from.y <= 1
    and every y in min(from.y, to.y)..max(from.y, to.y) + width {
      every x in min(from.x, to.x)..max(from.x, to.x) + width { is_seen_free(cells, x, y) }
    }
}

pub spec fn is_over(position: Square, width: Int, square: Square) -> Bool {
  position.x <= square.x < position.x + width and position.y <= square.y < position.y + width
}

pub spec fn is_drivable(
  cells: Grid<Cell>,
  width: Int,
  positions: [Square],
  from: Square,
  to: Square,
) -> Bool {
  positions.size > 0
    and is_over(positions[0], width, from)
    and is_over(positions[positions.size - 1], width, to)
    and every index in 0..positions.size {
      can_step(cells, width, positions[max(index - 1, 0)], positions[index])
    }
}

// Returns the route if it leads from one square to the other with room at every step.
pub fn confirm(
  cells: Grid<Cell>,
  width: Width,
  positions: [Square],
  from: Square,
  to: Square,
) -> OpenRoute? {
  claim (result is not none) == is_drivable(cells, width, positions, from, to)
  claim if result is some(open) { open.positions == positions }

  (first, last) = (try positions.first(), try positions.last())
  if not covers(first, width, from) or not covers(last, width, to) { return none }
  for index, position in positions {
    if not has_room(cells, width, positions[max(index - 1, 0)], position) { return none }
  }

  OpenRoute { positions }
}

pub fn covers(position: Square, width: Width, square: Square) -> Bool {
  0 <= square.x - position.x < width and 0 <= square.y - position.y < width
}

fn has_room(cells: Grid<Cell>, width: Width, from: Square, to: Square) -> Bool {
  claim result == can_step(cells, width, from, to)

  if (to.x - from.x).abs() > 1 or (to.y - from.y).abs() > 1 { return false }
  for y in min(from.y, to.y)..max(from.y, to.y) + width {
    for x in min(from.x, to.x)..max(from.x, to.x) + width {
      if not (cells.get(Square { x, y }) is some(cell) and is_confirmed(cell)) { return false }
    }
  }

  true
}
