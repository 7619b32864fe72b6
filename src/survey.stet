// The differences between the scans and the plan, grouped into patches.
import ./clusters
import ./doorways
import ./drift { Verdict }
import ./grid { Grid, Square, copies_of }
import ./overlay { Cell, Overlay }
import ./plan { Tile }
import ./scan { Reading }
import ./sightings
import ./specks
import ./witnesses { Seen, Witness }

// A patch's squares may be `reach` apart. No square is a passing object or a speck by itself, since
// that's decided for a whole patch. Among patches that cut no trip, this is the order of rank.
pub table Kind     | reach: Size {
  object           | 1
  passing_object   | 1
  removed_shelving | 1
  opening          | 1
  ghost            | 2
  speck            | 1
  rough_edge       | 1
}

// Returns none if the square doesn't differ from the plan.
table kind_of(tile: Tile, reading: Reading, verdict: Verdict) -> Kind? {
  _                  | :unseen  | _           => none
  :outside           | _        | _           => none
  :floor             | :free    | _           => none
  :wall or :shelving | :blocked | _           => none
  _                  | _        | :ghost      => :ghost
  _                  | _        | :rough_edge => :rough_edge
  :floor             | :blocked | :change     => :object
  :shelving          | :free    | :change     => :removed_shelving
  :wall              | :free    | :change     => :opening
}

// Ghosts and rough edges have no `seen`.
pub data Patch { kind: Kind, squares: List<Square>, seen: Seen? = none }

// The plan has floor here, and the robot saw it blocked.
pub spec fn is_added(cells: Grid<Cell>, square: Square) -> Bool {
  cells.has(square) and cells.at(square).tile is :floor and cells.at(square).reading is :blocked
}

// The plan has a wall or shelving here, and the robot saw it free.
pub spec fn is_gone(cells: Grid<Cell>, square: Square) -> Bool {
  cells.has(square)
    and cells.at(square).tile is :wall | :shelving
    and cells.at(square).reading is :free
}

pub spec fn is_evidence_of(kind: Kind, cells: Grid<Cell>, square: Square) -> Bool {
  match kind {
    :object | :passing_object | :speck => is_added(cells, square)
    :removed_shelving => is_gone(cells, square) and cells.at(square).tile is :shelving
    :opening => is_gone(cells, square) and cells.at(square).tile is :wall
    :ghost | :rough_edge => is_added(cells, square) or is_gone(cells, square)
  }
}

pub spec fn times_listed(square: Square, patches: [Patch]) -> Int {
  patches.sum(patch => copies_of(square, patch.squares))
}

pub type Survey {
  pub readonly overlay: Overlay,  // Each square's last sighting.
  pub readonly patches: List<Patch>,
  pub readonly owners: Grid<Size?>,  // The position in `patches` of each square's patch.
}
  // Every differing square is listed exactly once, and no other square is listed.
  claim every square: Square {
    differs = is_added(@overlay.cells, square) or is_gone(@overlay.cells, square)
    times_listed(square, @patches) == if differs { 1 } else { 0 }
  }
  // Each square of a patch was seen, and seen to be what the patch's kind says.
  claim every patch in @patches {
    every square in patch.squares { is_evidence_of(patch.kind, @overlay.cells, square) }
  }
  claim every square: Square {
    if @owners.get(square) is some(some(owner)) {
      owner < @patches.size and @patches[owner].squares.has(square)
    }
  }
  // The trips go by `owners`, so it mustn't leave a patch's square out.
  claim every patch in @patches {
    every square in patch.squares { @owners.get(square) is some(some(_)) }
  }

// The scans are oldest first. `max_drift` is how far the robot may have misplaced a wall, and
// `max_speck` is the most squares that a speck may have.
pub fn Survey.new(scans: [Overlay], max_drift: Size, max_speck: Size = 0) -> Survey {
  require not scans.is_empty()

  claim sightings.is_latest(result.overlay, scans)

  // Floor that's blocked by a shut door is never put down to drift, a speck or something passing.
  claim every square in shut_door_squares(result.overlay) {
    every patch in result.patches {
      if patch.squares.has(square) and is_added(result.overlay.cells, square) {
        patch.kind is :object
      }
    }
  }

  claim every patch in result.patches { is_denied_if_passing(patch) }
  claim every patch in result.patches {
    is_speck_if_due(patch, shut_door_squares(result.overlay), max_speck)
  }

  // A rack or a wall that a scan found gone isn't put back, unless a later scan sees it blocked.
  claim every patch in result.patches {
    every square in patch.squares {
      if is_gone(result.overlay.cells, square)
          and is_found_gone(scans, specks.verdicts_of(scans, max_drift, max_speck), square) {
        patch.kind is :removed_shelving | :opening
      }
    }
  }

  from_verdicts(scans, specks.verdicts_of(scans, max_drift, max_speck), max_drift, max_speck)
}

// The same for scans that have each been judged.
pub fn from_verdicts(
  scans: [Overlay],
  verdicts: [Grid<Verdict>],
  max_drift: Size,
  max_speck: Size,
) -> Survey {
  require not scans.is_empty()

  overlay = sightings.latest(scans)
  door_squares = shut_door_squares(overlay)
  kinds = last_kinds(overlay, scans, verdicts, door_squares)
  alone = List.filled_by(scans.size, index => Witness(kinds_of(scans[index], verdicts[index])))
  var patches = all_patches(kinds)
  for index, edit patch in patches {
    invariant every each in patches { is_denied_if_passing(each) }
    invariant every done in 0..index { is_speck_if_due(patches[done], door_squares, max_speck) }
    invariant every later in index..patches.size {
      patches[later].kind is not :passing_object | :speck
    }

    if patch.kind is :ghost | :rough_edge { continue }
    seen = witnesses.count(patch.kind, patch.squares, scans, alone, max_drift)
    patch.seen = seen
    if patch.kind is :object and not patch.squares.any(square => door_squares.has(square)) {
      patch.kind = kind_of_object(patch.squares.size, seen, max_speck)
    }
  }

  owners = owners_of(patches, kinds)
  Survey { overlay, patches, owners }
}

spec fn is_denied_if_passing(patch: Patch) -> Bool {
  if patch.kind is :passing_object {
    patch.seen is some(seen) and seen.shows == 1 and seen.denies >= 2
  }
}

// An object is a speck just if it's small, fewer than two scans show it, and it's no shut door.
spec fn is_speck_if_due(patch: Patch, door_squares: Set<Square>, max_speck: Int) -> Bool {
  if patch.kind is :object | :passing_object | :speck {
    patch.seen is some(seen)
      and (patch.kind is :speck)
        == (patch.squares.size <= max_speck
          and seen.shows <= 1
          and every square in patch.squares { not door_squares.has(square) })
  }
}

// Whether some scan saw a solid free and didn't put that down to drift, and no later scan saw it
// blocked.
spec fn is_found_gone(scans: [Overlay], verdicts: [Grid<Verdict>], square: Square) -> Bool {
  any index in 0..min(scans.size, verdicts.size) {
    is_gone(scans[index].cells, square)
      and verdicts[index].get(square) == :change
      and every later in index + 1..scans.size { scans[later].at(square).reading is not :blocked }
  }
}

// This is for an object that holds no part of a shut door.
fn kind_of_object(size: Size, seen: Seen, max_speck: Size) -> Kind {
  if size <= max_speck and seen.shows < 2 { return :speck }
  if seen.shows == 1 and seen.denies >= 2 { :passing_object } else { :object }
}

fn shut_door_squares(overlay: Overlay) -> Set<Square> {
  doors = doorways.find(overlay, overlay.cells.map((_, cell) => cell.tile))
  Set.of(doors.shut.flat_map(door => door.squares))
}

// Each square has the kind that the last scan to see it gave it. There are two exceptions, where a
// scan that saw only a part may have taken it for drift: a shut door, and a solid that's gone.
fn last_kinds(
  overlay: Overlay,
  scans: [Overlay],
  verdicts: [Grid<Verdict>],
  door_squares: Set<Square>,
) -> Grid<Kind?> {
  claim every square: Square {
    if result.get(square) is some(some(kind)) {
      kind is not :passing_object | :speck and is_evidence_of(kind, overlay.cells, square)
    } else {
      not is_added(overlay.cells, square) and not is_gone(overlay.cells, square)
    }
  }

  claim every square in door_squares {
    if is_added(overlay.cells, square) { result.get(square) == some(some(:object)) }
  }

  claim every square: Square {
    if is_gone(overlay.cells, square) and is_found_gone(scans, verdicts, square) {
      result.get(square) is some(some(:removed_shelving | :opening))
    }
  }

  var last_verdicts = overlay.cells.map((square, _) => last_verdict(scans, verdicts, square))
  for square in door_squares {
    invariant every done in door_squares { _rest.has(done) or last_verdicts.get(done) == :change }
    invariant every other: Square {
      if overlay.cells.has(other) and is_found_gone(scans, verdicts, other) {
        last_verdicts.get(other) == :change
      }
    }

    last_verdicts.set(square, :change)
  }

  kinds_of(overlay, last_verdicts)
}

fn last_verdict(scans: [Overlay], verdicts: [Grid<Verdict>], square: Square) -> Verdict {
  claim if is_found_gone(scans, verdicts, square) { result is :change }

  last = sightings.last_to_see(scans, square) else return :change
  verdict = verdicts[last].at(square)
  if verdict is :change or is_still_gone(scans, verdicts, square) { :change } else { verdict }
}

// Whether some scan judged a square to be removed shelving or an opening, and no later one saw it
// blocked.
fn is_still_gone(scans: [Overlay], verdicts: [Grid<Verdict>], square: Square) -> Bool {
  claim result == is_found_gone(scans, verdicts, square)

  for index, scan in reverse scans {
    cell = scan.at(square)
    if cell.reading is :blocked { return false }
    kind = kind_of(cell.tile, cell.reading, verdicts[index].at(square))
    if kind is some(:removed_shelving | :opening) { return true }
  }

  false
}

fn kinds_of(overlay: Overlay, verdicts: Grid<Verdict>) -> Grid<Kind?> {
  overlay.cells.map((square, cell) => kind_of(cell.tile, cell.reading, verdicts.at(square)))
}

fn all_patches(kinds: Grid<Kind?>) -> List<Patch> {
  claim every square: Square {
    times_listed(square, result) == if kinds.get(square) is some(some(_)) { 1 } else { 0 }
  }

  claim every patch in result {
    patch.squares.size > 0
      and every square in patch.squares { kinds.has(square) and kinds.at(square) == patch.kind }
  }

  var patches = List<Patch>()
  for index, kind in Kind.all {
    invariant every square: Square {
      times_listed(square, patches)
        == if kinds.get(square) is some(some(found)) and Int(found) < index { 1 } else { 0 }
    }

    patches.append(patches_of(kind, kinds))
  }

  patches
}

fn patches_of(kind: Kind, kinds: Grid<Kind?>) -> List<Patch> {
  claim every square: Square {
    times_listed(square, result)
      == if kinds.has(square) and kinds.at(square) == kind { 1 } else { 0 }
  }

  claim every patch in result {
    patch.kind == kind
      and patch.squares.size > 0
      and every square in patch.squares { kinds.has(square) and kinds.at(square) == kind }
  }

  clusters.split(kinds.squares_where((_, found) => found == kind), kind.reach)
    .map(squares => Patch { kind, squares })
}

fn owners_of(patches: [Patch], kinds: Grid<Kind?>) -> Grid<Size?> {
  claim every square: Square {
    if result.get(square) is some(some(owner)) {
      owner < patches.size and patches[owner].squares.has(square)
    }
  }

  claim every patch in patches {
    every square in patch.squares { result.get(square) is some(some(_)) }
  }

  var owners: Grid<Size?> = kinds.map((_, _) => none)
  for owner, patch in patches {
    for square in patch.squares { owners.set(square, owner) }
  }

  owners
}
