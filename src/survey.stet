// The differences between a scan and the plan, grouped into patches.
import ./clusters
import ./drift { Cause }
import ./grid { Grid, Square }
import ./overlay { Overlay }
import ./plan { Tile }
import ./scan { Reading }

// A patch's squares may be `reach` apart.
pub table Kind     | reach: Size {
  object           | 1
  removed_shelving | 1
  opening          | 1
  ghost            | 2
  rough_edge       | 1
}

// Returns none if the square doesn't differ from the plan.
table kind_of(tile: Tile, reading: Reading, cause: Cause) -> Kind? {
  _                  | :unseen  | _           => none
  :outside           | _        | _           => none
  :floor             | :free    | _           => none
  :wall or :shelving | :blocked | _           => none
  _                  | _        | :ghost      => :ghost
  _                  | _        | :rough_edge => :rough_edge
  :floor             | :blocked | :change     => :object
  :shelving          | :free    | :change     => :removed_shelving
  :wall              | :free    | :change     => :opening
}

pub data Patch { kind: Kind, squares: List<Square> }

pub type Survey {
  pub readonly overlay: Overlay,
  pub readonly patches: List<Patch>,
  pub readonly owners: Grid<Size?>,  // The position in `patches` of each square's patch.
}

// `max_drift` is how far the robot may have misplaced a wall.
pub fn Survey.new(take overlay: Overlay, max_drift: Size) -> Survey {
  causes = drift.find_causes(overlay, max_drift)
  kinds = overlay.cells.map((square, cell) => kind_of(cell.tile, cell.reading, causes.at(square)))
  var patches = List<Patch>(), owners: Grid<Size?> = kinds.map((_, _) => none)
  for kind in Kind.all {
    for squares in clusters.split(kinds.squares_where((_, found) => found == kind), kind.reach) {
      for square in squares { owners.set(square, patches.size) }
      patches.push(Patch { kind, squares })
    }
  }

  Survey { overlay, patches, owners }
}
