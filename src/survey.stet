// The differences between the scans and the plan, grouped into patches.
import ./clusters
import ./doorways
import ./drift { Cause }
import ./grid { Grid, Square, copies_of }
import ./overlay { Cell, Overlay }
import ./plan { Tile }
import ./scan { Reading }
import ./sightings
import ./witnesses { Seen, Witness }

// A patch's squares may be `reach` apart. No square is a passing object by itself, since that's
// decided for a whole patch.
pub table Kind     | reach: Size {
  object           | 1
  passing_object   | 1
  removed_shelving | 1
  opening          | 1
  ghost            | 2
  rough_edge       | 1
}

// Returns none if the square doesn't differ from the plan.
table kind_of(tile: Tile, reading: Reading, cause: Cause) -> Kind? {
  _                  | :unseen  | _           => none
  :outside           | _        | _           => none
  :floor             | :free    | _           => none
  :wall or :shelving | :blocked | _           => none
  _                  | _        | :ghost      => :ghost
  _                  | _        | :rough_edge => :rough_edge
  :floor             | :blocked | :change     => :object
  :shelving          | :free    | :change     => :removed_shelving
  :wall              | :free    | :change     => :opening
}

// Ghosts and rough edges have no `seen`.
pub data Patch { kind: Kind, squares: List<Square>, seen: Seen? = none }

// The plan has floor here, and the robot saw it blocked.
pub spec fn is_added(cells: Grid<Cell>, square: Square) -> Bool {
  cells.has(square) and cells.at(square).tile is :floor and cells.at(square).reading is :blocked
}

// The plan has a wall or shelving here, and the robot saw it free.
pub spec fn is_gone(cells: Grid<Cell>, square: Square) -> Bool {
  cells.has(square)
    and cells.at(square).tile is :wall | :shelving
    and cells.at(square).reading is :free
}

pub spec fn is_evidence_of(kind: Kind, cells: Grid<Cell>, square: Square) -> Bool {
  match kind {
    :object | :passing_object => is_added(cells, square)
    :removed_shelving => is_gone(cells, square) and cells.at(square).tile is :shelving
    :opening => is_gone(cells, square) and cells.at(square).tile is :wall
    :ghost | :rough_edge => is_added(cells, square) or is_gone(cells, square)
  }
}

pub spec fn times_listed(square: Square, patches: [Patch]) -> Int {
  patches.sum(patch => copies_of(square, patch.squares))
}

pub type Survey {
  pub readonly overlay: Overlay,  // Each square's last sighting.
  pub readonly patches: List<Patch>,
  pub readonly owners: Grid<Size?>,  // The position in `patches` of each square's patch.
}
  // Every differing square is listed exactly once, and no other square is listed.
  claim every square: Square {
    differs = is_added(@overlay.cells, square) or is_gone(@overlay.cells, square)
    times_listed(square, @patches) == if differs { 1 } else { 0 }
  }
  // Each square of a patch was seen, and seen to be what the patch's kind says.
  claim every patch in @patches {
    every square in patch.squares { is_evidence_of(patch.kind, @overlay.cells, square) }
  }
  claim every square: Square {
    if @owners.get(square) is some(some(owner)) {
      owner < @patches.size and @patches[owner].squares.has(square)
    }
  }
  // The trips go by `owners`, so it mustn't leave a patch's square out.
  claim every patch in @patches {
    every square in patch.squares { @owners.get(square) is some(some(_)) }
  }

// The scans are oldest first. `max_drift` is how far the robot may have misplaced a wall.
pub fn Survey.new(scans: [Overlay], max_drift: Size) -> Survey {
  require not scans.is_empty()

  claim identical(result.overlay, sightings.latest(scans))

  overlay = sightings.latest(scans)
  verdicts = scans.map(scan => drift.find_causes(scan, max_drift))
  var causes = overlay.cells.map((square, _) => {
    last = sightings.last_to_see(scans, square) else return Cause.change
    verdicts[last].at(square)
  })

  // Several scans may each have seen a part of a shut door, and taken it for drift.
  doors = doorways.find(overlay, overlay.cells.map((_, cell) => cell.tile)).shut
  door_squares = Set.of(doors.flat_map(door => door.squares))
  for square in door_squares { causes.set(square, :change) }

  kinds = kinds_of(overlay, causes)
  var patches = List<Patch>()
  for index, kind in Kind.all {
    invariant every square: Square {
      times_listed(square, patches)
        == if kinds.get(square) is some(some(found)) and Int(found) < index { 1 } else { 0 }
    }

    patches.append(patches_of(kind, kinds))
  }

  alone = List.filled_by(scans.size, index => Witness(kinds_of(scans[index], verdicts[index])))
  for edit patch in patches {
    if patch.kind is :ghost | :rough_edge { continue }
    patch.seen = witnesses.count(patch.kind, patch.squares, scans, alone, max_drift)
    if is_passing(patch, door_squares) { patch.kind = :passing_object }
  }

  owners = owners_of(patches, kinds)
  Survey { overlay, patches, owners }
}

fn is_passing(patch: Patch, door_squares: Set<Square>) -> Bool {
  patch.kind is :object
    and patch.seen is some(seen)
    and seen.shows == 1
    and seen.denies >= 2
    and not patch.squares.any(square => door_squares.has(square))
}

fn kinds_of(overlay: Overlay, causes: Grid<Cause>) -> Grid<Kind?> {
  overlay.cells.map((square, cell) => kind_of(cell.tile, cell.reading, causes.at(square)))
}

fn patches_of(kind: Kind, kinds: Grid<Kind?>) -> List<Patch> {
  claim every square: Square {
    times_listed(square, result)
      == if kinds.has(square) and kinds.at(square) == kind { 1 } else { 0 }
  }

  claim every patch in result {
    patch.kind == kind
      and every square in patch.squares { kinds.has(square) and kinds.at(square) == kind }
  }

  clusters.split(kinds.squares_where((_, found) => found == kind), kind.reach)
    .map(squares => Patch { kind, squares })
}

fn owners_of(patches: [Patch], kinds: Grid<Kind?>) -> Grid<Size?> {
  claim every square: Square {
    if result.get(square) is some(some(owner)) {
      owner < patches.size and patches[owner].squares.has(square)
    }
  }

  claim every patch in patches {
    every square in patch.squares { result.get(square) is some(some(_)) }
  }

  var owners: Grid<Size?> = kinds.map((_, _) => none)
  for owner, patch in patches {
    for square in patch.squares { owners.set(square, owner) }
  }

  owners
}
