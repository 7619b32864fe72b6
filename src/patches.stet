// Groups the squares that differ into patches, and tells which objects are passing or are specks.
import ./clusters
import ./doors { shut_door_squares }
import ./drift { Verdict }
import ./grid { Grid, Square, copies_of }
import ./kinds { Kind, is_added, is_gone, kinds_of, last_kinds }
import ./overlay { Overlay }
import ./witnesses { Seen, Witness }

// Ghosts and rough edges have no `seen`.
pub data Patch { kind: Kind, squares: List<Square>, seen: Seen? = none }

pub spec fn times_listed(square: Square, patches: [Patch]) -> Int {
  patches.sum(patch => copies_of(square, patch.squares))
}

spec fn are_doors_objects(patches: [Patch], door_squares: Set<Square>, overlay: Overlay) -> Bool {
  every square in door_squares {
    every patch in patches {
      if patch.squares.has(square) and is_added(overlay.cells, square) { patch.kind is :object }
    }
  }
}

pub spec fn is_denied_if_passing(patch: Patch) -> Bool {
  if patch.kind is :passing_object {
    patch.seen is some(seen) and seen.shows == 1 and seen.denies >= 2
  }
}

// An object is a speck just if it's small, fewer than two scans show it, and it's no shut door.
pub spec fn is_speck_if_due(patch: Patch, door_squares: Set<Square>, max_speck: Int) -> Bool {
  if patch.kind is :object | :passing_object | :speck {
    patch.seen is some(seen)
      and (patch.kind is :speck)
        == (patch.squares.size <= max_speck
          and seen.shows <= 1
          and every square in patch.squares { not door_squares.has(square) })
  }
}

// `overlay` has the last sightings of the scans, and there's a grid of verdicts for each scan.
pub fn find(
  overlay: Overlay,
  scans: [Overlay],
  verdicts: [Grid<Verdict>],
  max_drift: Size,
  max_speck: Size,
) -> List<Patch> {
  claim every square: Square {
    differs = is_added(overlay.cells, square) or is_gone(overlay.cells, square)
    times_listed(square, result) == if differs { 1 } else { 0 }
  }

  claim are_doors_objects(result, shut_door_squares(overlay), overlay)
  claim every patch in result { is_denied_if_passing(patch) }
  claim every patch in result {
    is_speck_if_due(patch, shut_door_squares(overlay), max_speck)
  }

  door_squares = shut_door_squares(overlay)
  kinds = last_kinds(overlay, scans, verdicts, door_squares)
  alone = List.filled_by(scans.size, index => Witness(kinds_of(scans[index], verdicts[index])))
  grouped = all_patches(kinds)
  prove every patch in grouped { kinds.get(patch.squares[0]) == some(some(patch.kind)) }
  prove every patch in grouped { patch.kind is not :passing_object | :speck }
  prove every patch in grouped {
    every square in patch.squares { kinds.get(square) == some(some(patch.kind)) }
  }

  prove are_doors_objects(grouped, door_squares, overlay)
  grouped.map(patch => {
    if patch.kind is :ghost | :rough_edge { return patch }
    seen = witnesses.count(patch.kind, patch.squares, scans, alone, max_drift)
    as_seen(patch, seen, door_squares, max_speck)
  })
}

// Gives a patch its count of scans, which may show that an object is passing or is a speck.
fn as_seen(patch: Patch, seen: Seen, door_squares: Set<Square>, max_speck: Size) -> Patch {
  claim result.squares == patch.squares
  claim if patch.kind is not :passing_object | :speck {
    is_denied_if_passing(result) and is_speck_if_due(result, door_squares, max_speck)
  }

  is_loose = patch.kind is :object and not patch.squares.any(square => door_squares.has(square))
  kind = if is_loose { kind_of_object(patch.squares.size, seen, max_speck) } else { patch.kind }
  Patch { kind, squares: patch.squares, seen }
}

// This is for an object that holds no part of a shut door.
fn kind_of_object(size: Size, seen: Seen, max_speck: Size) -> Kind {
  if size <= max_speck and seen.shows < 2 { return :speck }
  if seen.shows == 1 and seen.denies >= 2 { :passing_object } else { :object }
}

fn all_patches(kinds: Grid<Kind?>) -> List<Patch> {
  claim every square: Square {
    times_listed(square, result) == if kinds.get(square) is some(some(_)) { 1 } else { 0 }
  }

  claim every patch in result {
    patch.squares.size > 0
      and every square in patch.squares { kinds.has(square) and kinds.at(square) == patch.kind }
  }

  var patches = List<Patch>()
  for index, kind in Kind.all {
    invariant every square: Square {
      times_listed(square, patches)
        == if kinds.get(square) is some(some(found)) and Int(found) < index { 1 } else { 0 }
    }

    patches.append(patches_of(kind, kinds))
  }

  patches
}

fn patches_of(kind: Kind, kinds: Grid<Kind?>) -> List<Patch> {
  claim every square: Square {
    times_listed(square, result)
      == if kinds.has(square) and kinds.at(square) == kind { 1 } else { 0 }
  }

  claim every patch in result {
    patch.kind == kind
      and patch.squares.size > 0
      and every square in patch.squares { kinds.has(square) and kinds.at(square) == kind }
  }

  clusters.split(kinds.squares_where((_, found) => found == kind), kind.reach)
    .map(squares => Patch { kind, squares })
}
