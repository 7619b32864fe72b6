// The scan, redrawn on the plan's squares.
import ./grid { Grid, Square }
import ./plan { Tile }
import ./pose { Pose }
import ./scan { Reading }

// What the plan and the robot each say about one square.
pub data Cell { tile: Tile, reading: Reading }

pub data Overlay {
  cells: Grid<Cell>,
  blocked_beyond: Set<Square>,  // Blocked squares that fell off the edge of the plan.
}

// When two squares of a turned scan land on one of the plan, the more cautious reading wins.
table more_cautious(first: Reading?, second: Reading) -> Reading {
  :blocked | _        => :blocked
  _        | :blocked => :blocked
  :unseen  | _        => :unseen
  _        | _        => second
}

// Every square of the scan is moved onto the plan. Only looking up what's over each square of the
// plan would skip some squares of a turned scan, and one of those could be a post.
pub fn Overlay.new(tiles: Grid<Tile>, scan: Grid<Reading>, pose: Pose) -> Overlay {
  placement = pose.placement()
  var landed: Grid<Reading?> = tiles.map((_, _) => none), blocked_beyond = Set<Square>()
  for y, row in scan.rows {
    for x, reading in row {
      square = placement.onto_plan(Square { x, y })
      if landed.has(square) {
        landed.set(square, more_cautious(landed.at(square), reading))
      } else if reading is :blocked {
        blocked_beyond.add(square)
      }
    }
  }

  cells = tiles.map((square, tile) => {
    reading = landed.at(square) else scan.get(placement.onto_scan(square)) else :unseen
    Cell { tile, reading }
  })

  Overlay { cells, blocked_beyond }
}

// This covers the squares beyond the plan's edge too.
pub fn Overlay.at(self, square: Square) -> Cell {
  if @cells.get(square) is some(cell) { return cell }
  Cell { tile: :outside, reading: if @blocked_beyond.has(square) { :blocked } else { :unseen } }
}
