// What kind of difference each square is, by the verdicts of the scans that saw it.
import ./drift { Verdict }
import ./grid { Grid, Square }
import ./overlay { Cell, Overlay }
import ./plan { Tile }
import ./scan { Reading }
import ./sightings

// A patch's squares may be `reach` apart. No square is a passing object or a speck by itself, since
// that's decided for a whole patch. Among patches that cut no trip, this is the order of rank.
pub table Kind     | reach: Size {
  object           | 1
  passing_object   | 1
  removed_shelving | 1
  opening          | 1
  ghost            | 2
  speck            | 1
  rough_edge       | 1
}

// Returns none if the square doesn't differ from the plan.
table kind_of(tile: Tile, reading: Reading, verdict: Verdict) -> Kind? {
  _                  | :unseen  | _           => none
  :outside           | _        | _           => none
  :floor             | :free    | _           => none
  :wall or :shelving | :blocked | _           => none
  _                  | _        | :ghost      => :ghost
  _                  | _        | :rough_edge => :rough_edge
  :floor             | :blocked | :change     => :object
  :shelving          | :free    | :change     => :removed_shelving
  :wall              | :free    | :change     => :opening
}

// The plan has floor here, and the robot saw it blocked.
pub spec fn is_added(cells: Grid<Cell>, square: Square) -> Bool {
  cells.has(square) and cells.at(square).tile is :floor and cells.at(square).reading is :blocked
}

// The plan has a wall or shelving here, and the robot saw it free.
pub spec fn is_gone(cells: Grid<Cell>, square: Square) -> Bool {
  cells.has(square)
    and cells.at(square).tile is :wall | :shelving
    and cells.at(square).reading is :free
}

pub spec fn is_evidence_of(kind: Kind, cells: Grid<Cell>, square: Square) -> Bool {
  match kind {
    :object | :passing_object | :speck => is_added(cells, square)
    :removed_shelving => is_gone(cells, square) and cells.at(square).tile is :shelving
    :opening => is_gone(cells, square) and cells.at(square).tile is :wall
    :ghost | :rough_edge => is_added(cells, square) or is_gone(cells, square)
  }
}

// Whether some scan saw a solid free and didn't put that down to drift, and no later scan saw it
// blocked.
pub spec fn is_found_gone(scans: [Overlay], verdicts: [Grid<Verdict>], square: Square) -> Bool {
  any index in 0..min(scans.size, verdicts.size) {
    is_gone(scans[index].cells, square)
      and verdicts[index].get(square) == :change
      and every later in index + 1..scans.size { scans[later].at(square).reading is not :blocked }
  }
}

// The kinds that one scan has, judged by itself.
pub fn kinds_of(overlay: Overlay, verdicts: Grid<Verdict>) -> Grid<Kind?> {
  overlay.cells.map((square, cell) => kind_of(cell.tile, cell.reading, verdicts.at(square)))
}

// Each square has the kind that the last scan to see it gave it. There are two exceptions, where a
// scan that saw only a part may have taken it for drift: a shut door, and a solid that's gone.
pub fn last_kinds(
  overlay: Overlay,
  scans: [Overlay],
  verdicts: [Grid<Verdict>],
  door_squares: Set<Square>,
) -> Grid<Kind?> {
  claim every square: Square {
    if result.get(square) is some(some(kind)) {
      kind is not :passing_object | :speck and is_evidence_of(kind, overlay.cells, square)
    } else {
      not is_added(overlay.cells, square) and not is_gone(overlay.cells, square)
    }
  }

  claim every square in door_squares {
    if is_added(overlay.cells, square) { result.get(square) == some(some(:object)) }
  }

  claim every square: Square {
    if is_gone(overlay.cells, square) and is_found_gone(scans, verdicts, square) {
      result.get(square) is some(some(:removed_shelving | :opening))
    }
  }

  var last_verdicts = overlay.cells.map((square, _) => last_verdict(scans, verdicts, square))
  for square in door_squares {
    invariant every done in door_squares { _rest.has(done) or last_verdicts.get(done) == :change }
    invariant every other: Square {
      if overlay.cells.has(other) and is_found_gone(scans, verdicts, other) {
        last_verdicts.get(other) == :change
      }
    }

    last_verdicts.set(square, :change)
  }

  kinds_of(overlay, last_verdicts)
}

fn last_verdict(scans: [Overlay], verdicts: [Grid<Verdict>], square: Square) -> Verdict {
  claim if is_found_gone(scans, verdicts, square) { result is :change }

  last = sightings.last_to_see(scans, square) else return :change
  verdict = verdicts[last].at(square)
  if verdict is :change or is_still_gone(scans, verdicts, square) { :change } else { verdict }
}

// Whether some scan judged a square to be removed shelving or an opening, and no later one saw it
// blocked.
fn is_still_gone(scans: [Overlay], verdicts: [Grid<Verdict>], square: Square) -> Bool {
  claim result == is_found_gone(scans, verdicts, square)

  for index, scan in reverse scans {
    cell = scan.at(square)
    if cell.reading is :blocked { return false }
    kind = kind_of(cell.tile, cell.reading, verdicts[index].at(square))
    if kind is some(:removed_shelving | :opening) { return true }
  }

  false
}
