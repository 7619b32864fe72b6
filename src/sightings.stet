// What several scans of one site say together. They're laid on the same plan, oldest first.
import ./grid { Square }
import ./overlay { Cell, Overlay }
import ./plan { Tile }
import ./scan { Reading }

// Whether the last scan that saw the square had this reading. It's unseen if no scan saw it.
spec fn is_last_sighting(reading: Reading, scans: [Overlay], square: Square) -> Bool {
  if reading is :unseen {
    return every scan in scans { scan.at(square).reading is :unseen }
  }

  any index in 0..scans.size {
    scans[index].at(square).reading == reading
      and every later in index + 1..scans.size { scans[later].at(square).reading is :unseen }
  }
}

spec fn is_wholly_free(cell: Cell) -> Bool { cell.reading is :free and not cell.is_partly_free }

// Whether some scan saw the square wholly free, and no later scan has anything blocked on it.
spec fn is_still_free(scans: [Overlay], square: Square) -> Bool {
  any index in 0..scans.size {
    is_wholly_free(scans[index].at(square)) and every later in index + 1..scans.size {
      scans[later].at(square).reading is not :blocked
        and not scans[later].at(square).is_partly_blocked
    }
  }
}

// Whether an overlay has the scans' plan, and what they last saw of each of its squares. Open
// routes may use just the squares that it has as wholly free.
pub spec fn is_latest(overlay: Overlay, scans: [Overlay]) -> Bool {
  scans.size > 0 and every square: Square {
    overlay.cells.get(square)?.tile == scans[0].cells.get(square)?.tile
      and if overlay.cells.get(square) is some(cell) {
        is_last_sighting(cell.reading, scans, square)
          and is_wholly_free(cell) == is_still_free(scans, square)
      }
  }
}

// Returns the position of the last scan that saw a square, free or blocked.
pub fn last_to_see(scans: [Overlay], square: Square) -> Size? {
  scans.find_last_where(scan => scan.at(square).reading is not :unseen)
}

// Whether a route may use the square, by this scan. It's none if that's left to the earlier scans.
fn has_room(cell: Cell) -> Bool? {
  if cell.reading is :free and not cell.is_partly_free { return true }
  if cell.reading is :blocked or cell.is_partly_blocked { false } else { none }
}

fn latest_cell(scans: [Overlay], square: Square, tile: Tile) -> Cell {
  claim result.tile == tile and is_last_sighting(result.reading, scans, square)
  claim is_wholly_free(result) == is_still_free(scans, square)

  reading = if last_to_see(scans, square) is some(last) {
    scans[last].at(square).reading
  } else {
    :unseen
  }

  decisive = scans.find_last_where(scan => has_room(scan.at(square)) is not none)
  room = if decisive is some(last) { has_room(scans[last].at(square)) } else { none }
  Cell {
    tile,
    reading,
    is_partly_free: reading is :free and room != true,
    is_partly_blocked: reading is not :blocked and room == false,
  }
}

// Gives each square its last sighting. A square that was seen wholly free stays so until a scan has
// something blocked on it, so the border of a later, partial scan closes no route.
pub fn latest(scans: [Overlay]) -> Overlay {
  require not scans.is_empty()

  claim is_latest(result, scans)

  var blocked_beyond = Set<Square>()
  for scan in scans { blocked_beyond.add_all(scan.blocked_beyond) }
  cells = scans[0].cells.map((square, cell) => latest_cell(scans, square, cell.tile))
  Overlay { cells, blocked_beyond }
}
