// The scan, redrawn on the plan's squares.
import ./grid { Grid, Square }
import ./plan { Tile, is_solid }
import ./pose { Placement, Pose }
import ./scan { Reading }

// What the plan and the robot each say about one square.
pub data Cell {
  tile: Tile,
  reading: Reading,
  is_partly_free: Bool = false,     // It's laid as free, but some of it was blocked or unseen.
  is_partly_blocked: Bool = false,  // It's laid as free or unseen, but some of it was blocked.
}

pub data Overlay {
  cells: Grid<Cell>,
  blocked_beyond: Set<Square>,  // Blocked squares that fell off the edge of the plan.
}

// When two squares of a turned scan land on one of the plan, the more cautious reading wins.
table more_cautious(first: Reading?, second: Reading) -> Reading {
  :blocked | _        => :blocked
  _        | :blocked => :blocked
  :unseen  | _        => :unseen
  _        | _        => second
}

// The readings that have landed so far.
type Landing { readings: Grid<Reading?>, blocked_beyond: Set<Square> }

spec fn Landing.at(self, square: Square) -> Reading? {
  if @readings.has(square) { return @readings.at(square) }
  if @blocked_beyond.has(square) { :blocked } else { none }
}

fn Landing.add(edit self, square: Square, reading: Reading) {
  if @readings.has(square) {
    @readings.set(square, more_cautious(@readings.at(square), reading))
  } else if reading is :blocked {
    @blocked_beyond.add(square)
  }
}

// Two blocked squares that meet at a corner can land two apart, which would tear a hole in a thin
// wall or a shut door. Returns whether that happens at a square's top left corner.
fn is_torn(scan: Grid<Reading>, placement: Placement, square: Square) -> Bool {
  Square { x, y } = square
  land_apart(scan, placement, Square { x: x - 1, y: y - 1 }, square)
    or land_apart(scan, placement, Square { x: x - 1, y }, Square { x, y: y - 1 })
}

fn land_apart(scan: Grid<Reading>, placement: Placement, first: Square, second: Square) -> Bool {
  scan.get(first) == :blocked
    and scan.get(second) == :blocked
    and not placement.onto_plan(first).touches(placement.onto_plan(second))
}

// Whether the robot saw this reading at a square of the scan whose center lands on the target. For
// blocked, it may be a corner where two blocked squares meet.
spec fn puts(
  scan: Grid<Reading>,
  placement: Placement,
  source: Square,
  target: Square,
  reading: Reading,
) -> Bool {
  scan.has(source)
    and ((scan.at(source) == reading and placement.onto_plan(source) == target)
      or (reading is :blocked
        and is_blocked_corner(scan, source)
        and placement.corner_onto_plan(source) == target))
}

// Whether two blocked squares meet across a square's top left corner.
spec fn is_blocked_corner(scan: Grid<Reading>, square: Square) -> Bool {
  Square { x, y } = square
  if not scan.has(square) or x == 0 or y == 0 { return false }
  (scan.rows[y - 1][x - 1] is :blocked and scan.rows[y][x] is :blocked)
    or (scan.rows[y][x - 1] is :blocked and scan.rows[y - 1][x] is :blocked)
}

// Whether a reading has landed, or has lost only to a more cautious one.
spec fn is_kept(reading: Reading, landed: Reading?) -> Bool {
  match reading {
    :blocked => landed == :blocked
    :unseen => landed == :blocked or landed == :unseen
    :free => landed is not none
  }
}

// Every square of the scan is moved onto the plan. Only looking up what's over each square of the
// plan would skip some squares of a turned scan, and one of those could be a post.
fn land(tiles: Grid<Tile>, scan: Grid<Reading>, placement: Placement) -> Landing {
  claim every square: Square { result.readings.has(square) == tiles.has(square) }
  claim every source: Square {
    if scan.has(source) {
      target = placement.onto_plan(source)
      if tiles.has(target) or scan.at(source) is :blocked {
        is_kept(scan.at(source), result.at(target))
      }
    }
  }

  claim every target: Square {
    if result.at(target) is some(reading) {
      any source: Square { puts(scan, placement, source, target, reading) }
    }
  }

  var landing = Landing { readings: tiles.map((_, _) => none), blocked_beyond: Set() }
  for y, row in scan.rows {
    for x, reading in row {
      invariant every square: Square { landing.readings.has(square) == tiles.has(square) }
      invariant every source: Square {
        if scan.has(source) and (source.y < y or (source.y == y and source.x < x)) {
          target = placement.onto_plan(source)
          if tiles.has(target) or scan.at(source) is :blocked {
            is_kept(scan.at(source), landing.at(target))
          }
        }
      }

      invariant every target: Square {
        if landing.at(target) is some(found) {
          any source: Square { puts(scan, placement, source, target, found) }
        }
      }

      square = Square { x, y }
      landing.add(placement.onto_plan(square), reading)
      prove puts(scan, placement, square, placement.onto_plan(square), reading)
      if is_torn(scan, placement, square) {
        landing.add(placement.corner_onto_plan(square), :blocked)
        prove puts(scan, placement, square, placement.corner_onto_plan(square), :blocked)
      }
    }
  }

  landing
}

// A turned or shifted square of the scan spills over the one that it lands on. Returns the most
// cautious reading that covers some of a square of the plan, which is laid as free or unseen.
fn spill_on(
  tiles: Grid<Tile>,
  scan: Grid<Reading>,
  placement: Placement,
  target: Square,
  laid: Reading,
) -> Reading {
  nearest = placement.onto_scan(target)
  var spill = laid
  for y in nearest.y - 1..=nearest.y + 1 {
    for x in nearest.x - 1..=nearest.x + 1 {
      source = Square { x, y }
      reading = scan.get(source) else :unseen
      if reading is :free or reading == spill or not placement.overlaps(source, target) { continue }

      // The plan says just where its own walls and racks meet its floor.
      is_planned = reading is :blocked
        and tiles.at(target) is :floor
        and is_solid(tiles, placement.onto_plan(source))
      if not is_planned { spill = more_cautious(spill, reading) }
    }
  }

  spill
}

pub fn Overlay.new(tiles: Grid<Tile>, scan: Grid<Reading>, pose: Pose) -> Overlay {
  claim every square: Square { result.cells.get(square)?.tile == tiles.get(square) }

  // Nothing that the robot saw blocked is lost, even off the plan, and what it didn't see isn't
  // free.
  claim every source: Square {
    if scan.has(source) {
      is_kept(scan.at(source), result.at(pose.placement().onto_plan(source)).reading)
    }
  }

  // No reading is made up. If nothing lands on a square, it takes what's over its center.
  claim every target: Square {
    if result.cells.get(target) is some(cell) {
      placement = pose.placement()
      (any source: Square { puts(scan, placement, source, target, cell.reading) })
        or (cell.reading == (scan.get(placement.onto_scan(target)) else :unseen)
          and every source: Square {
            if scan.has(source) { placement.onto_plan(source) != target }
          })
    }
  }

  placement = pose.placement()
  landing = land(tiles, scan, placement)
  cells = tiles.map((square, tile) => {
    reading = landing.readings.at(square) else scan.get(placement.onto_scan(square)) else :unseen
    if reading is :blocked { return Cell { tile, reading } }
    spill = spill_on(tiles, scan, placement, square, reading)
    is_partly_free = reading is :free and spill is not :free
    Cell { tile, reading, is_partly_free, is_partly_blocked: spill is :blocked }
  })

  Overlay { cells, blocked_beyond: landing.blocked_beyond }
}

// This covers the squares beyond the plan's edge too.
pub fn Overlay.at(self, square: Square) -> Cell {
  if @cells.get(square) is some(cell) { return cell }
  Cell { tile: :outside, reading: if @blocked_beyond.has(square) { :blocked } else { :unseen } }
}

pub fn Overlay.tiles(self) -> Grid<Tile> { @cells.map((_, cell) => cell.tile) }
