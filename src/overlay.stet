// The scan, redrawn on the plan's squares.
import ./grid { Grid, Square }
import ./plan { Tile }
import ./pose { Placement, Pose }
import ./scan { Reading }

// What the plan and the robot each say about one square.
pub data Cell { tile: Tile, reading: Reading }

pub data Overlay {
  cells: Grid<Cell>,
  blocked_beyond: Set<Square>,  // Blocked squares that fell off the edge of the plan.
}

// When two squares of a turned scan land on one of the plan, the more cautious reading wins.
table more_cautious(first: Reading?, second: Reading) -> Reading {
  :blocked | _        => :blocked
  _        | :blocked => :blocked
  :unseen  | _        => :unseen
  _        | _        => second
}

// The readings that have landed so far.
type Landing { readings: Grid<Reading?>, blocked_beyond: Set<Square> }

fn Landing.add(edit self, square: Square, reading: Reading) {
  if @readings.has(square) {
    @readings.set(square, more_cautious(@readings.at(square), reading))
  } else if reading is :blocked {
    @blocked_beyond.add(square)
  }
}

// Two blocked squares that meet at a corner can land two apart, which would tear a hole in a thin
// wall or a shut door. Returns whether that happens at a square's top left corner.
fn is_torn(scan: Grid<Reading>, placement: Placement, square: Square) -> Bool {
  Square { x, y } = square
  land_apart(scan, placement, Square { x: x - 1, y: y - 1 }, square)
    or land_apart(scan, placement, Square { x: x - 1, y }, Square { x, y: y - 1 })
}

fn land_apart(scan: Grid<Reading>, placement: Placement, first: Square, second: Square) -> Bool {
  scan.get(first) == :blocked
    and scan.get(second) == :blocked
    and not placement.onto_plan(first).touches(placement.onto_plan(second))
}

// Every square of the scan is moved onto the plan. Only looking up what's over each square of the
// plan would skip some squares of a turned scan, and one of those could be a post.
pub fn Overlay.new(tiles: Grid<Tile>, scan: Grid<Reading>, pose: Pose) -> Overlay {
  placement = pose.placement()
  var landing = Landing { readings: tiles.map((_, _) => none), blocked_beyond: Set() }
  for y, row in scan.rows {
    for x, reading in row {
      square = Square { x, y }
      landing.add(placement.onto_plan(square), reading)
      if is_torn(scan, placement, square) {
        landing.add(placement.corner_onto_plan(square), :blocked)
      }
    }
  }

  cells = tiles.map((square, tile) => {
    reading = landing.readings.at(square) else scan.get(placement.onto_scan(square)) else :unseen
    Cell { tile, reading }
  })

  Overlay { cells, blocked_beyond: take landing.blocked_beyond }
}

// This covers the squares beyond the plan's edge too.
pub fn Overlay.at(self, square: Square) -> Cell {
  if @cells.get(square) is some(cell) { return cell }
  Cell { tile: :outside, reading: if @blocked_beyond.has(square) { :blocked } else { :unseen } }
}
