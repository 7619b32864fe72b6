// What several scans of one site say together. They're laid on the same plan, oldest first.
import ./grid { Square }
import ./overlay { Cell, Overlay }
import ./plan { Tile }

// Returns the position of the last scan that saw a square, free or blocked.
pub fn last_to_see(scans: [Overlay], square: Square) -> Size? {
  scans.find_last_where(scan => scan.at(square).reading is not :unseen)
}

// Whether a route may use the square, by this scan. It's none if that's left to the earlier scans.
fn has_room(cell: Cell) -> Bool? {
  if cell.reading is :free and not cell.is_partly_free { return true }
  if cell.reading is :blocked or cell.is_partly_blocked { false } else { none }
}

fn latest_cell(scans: [Overlay], square: Square, tile: Tile) -> Cell {
  reading = if last_to_see(scans, square) is some(last) {
    scans[last].at(square).reading
  } else {
    :unseen
  }

  decisive = scans.find_last_where(scan => has_room(scan.at(square)) is not none)
  room = if decisive is some(last) { has_room(scans[last].at(square)) } else { none }
  Cell {
    tile,
    reading,
    is_partly_free: reading is :free and room != true,
    is_partly_blocked: reading is not :blocked and room == false,
  }
}

// Gives each square its last sighting. A square that was seen wholly free stays so until a scan has
// something blocked on it, so the border of a later, partial scan closes no route.
pub fn latest(scans: [Overlay]) -> Overlay {
  require not scans.is_empty()

  var blocked_beyond = Set<Square>()
  for scan in scans { blocked_beyond.add_all(scan.blocked_beyond) }
  cells = scans[0].cells.map((square, cell) => latest_cell(scans, square, cell.tile))
  Overlay { cells, blocked_beyond }
}
