// The differences between the scans and the plan, grouped into patches.
//
// These modules lead from a laid scan to its patches, and each uses only those above it:
// - sightings: what was last seen of each square
// - doorways and doors: the plan's doorways, and which of them are shut
// - drift: one scan's verdict on each square
// - kinds: each square's kind, by the verdicts of all the scans
// - witnesses: which scans show a patch, and which deny it
// - patches: the squares of each kind, grouped
// - specks: the verdicts again, without the patches that turn out to be specks
import ./doors { shut_door_squares }
import ./grid { Grid, Square }
import ./kinds { is_added, is_evidence_of, is_found_gone, is_gone }
import ./overlay { Overlay }
import ./patches { Patch, is_denied_if_passing, is_speck_if_due, times_listed }
import ./sightings
import ./specks

pub type Survey {
  pub readonly overlay: Overlay,  // Each square's last sighting.
  pub readonly patches: List<Patch>,
  pub readonly owners: Grid<Size?>,  // The position in `patches` of each square's patch.
}
  // Every differing square is listed exactly once, and no other square is listed.
  claim every square: Square {
    differs = is_added(@overlay.cells, square) or is_gone(@overlay.cells, square)
    times_listed(square, @patches) == if differs { 1 } else { 0 }
  }
  // Each square of a patch was seen, and seen to be what the patch's kind says.
  claim every patch in @patches {
    every square in patch.squares { is_evidence_of(patch.kind, @overlay.cells, square) }
  }
  claim every square: Square {
    if @owners.get(square) is some(some(owner)) {
      owner < @patches.size and @patches[owner].squares.has(square)
    }
  }
  // The trips go by `owners`, so it mustn't leave a patch's square out.
  claim every patch in @patches {
    every square in patch.squares { @owners.get(square) is some(some(_)) }
  }

// The scans are oldest first. `max_drift` is how far the robot may have misplaced a wall, and
// `max_speck` is the most squares that a speck may have.
pub fn Survey.new(scans: [Overlay], max_drift: Size, max_speck: Size = 0) -> Survey {
  require not scans.is_empty()

  claim sightings.is_latest(result.overlay, scans)

  // Floor that's blocked by a shut door is never put down to drift, a speck or something passing.
  claim every square in shut_door_squares(result.overlay) {
    every patch in result.patches {
      if patch.squares.has(square) and is_added(result.overlay.cells, square) {
        patch.kind is :object
      }
    }
  }

  claim every patch in result.patches { is_denied_if_passing(patch) }
  claim every patch in result.patches {
    is_speck_if_due(patch, shut_door_squares(result.overlay), max_speck)
  }

  // A rack or a wall that a scan found gone isn't put back, unless a later scan sees it blocked.
  claim every patch in result.patches {
    every square in patch.squares {
      if is_gone(result.overlay.cells, square)
          and is_found_gone(scans, specks.verdicts_of(scans, max_drift, max_speck), square) {
        patch.kind is :removed_shelving | :opening
      }
    }
  }

  overlay = sightings.latest(scans)
  verdicts = specks.verdicts_of(scans, max_drift, max_speck)
  found = patches.find(overlay, scans, verdicts, max_drift, max_speck)
  owners = owners_of(found, overlay)
  Survey { overlay, patches: found, owners }
}

fn owners_of(patches: [Patch], overlay: Overlay) -> Grid<Size?> {
  claim every square: Square {
    if result.get(square) is some(some(owner)) {
      owner < patches.size and patches[owner].squares.has(square)
    }
  }

  claim every patch in patches {
    every square in patch.squares { result.get(square) is some(some(_)) }
  }

  var owners: Grid<Size?> = overlay.cells.map((_, _) => none)
  for owner, patch in patches {
    for square in patch.squares { owners.set(square, owner) }
  }

  owners
}
