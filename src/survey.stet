// The differences between a scan and the plan, grouped into patches.
import ./clusters
import ./grid { Grid, Square }
import ./overlay { Overlay }
import ./plan { Tile }
import ./scan { Reading }

// A patch's squares may be `reach` apart.
pub table Kind     | reach: Size {
  object           | 1
  removed_shelving | 1
  opening          | 1
}

// Returns none if the square doesn't differ from the plan.
table kind_of(tile: Tile, reading: Reading) -> Kind? {
  :floor    | :blocked => :object
  :shelving | :free    => :removed_shelving
  :wall     | :free    => :opening
  _         | _        => none
}

pub data Patch { kind: Kind, squares: List<Square> }

pub type Survey {
  pub readonly overlay: Overlay,
  pub readonly patches: List<Patch>,
  pub readonly owners: Grid<Size?>,  // The position in `patches` of each square's patch.
}

pub fn Survey.new(take overlay: Overlay) -> Survey {
  kinds = overlay.cells.map((_, cell) => kind_of(cell.tile, cell.reading))
  var patches = List<Patch>(), owners: Grid<Size?> = kinds.map((_, _) => none)
  for kind in Kind.all {
    for squares in clusters.split(kinds.squares_where((_, found) => found == kind), kind.reach) {
      for square in squares { owners.set(square, patches.size) }
      patches.push(Patch { kind, squares })
    }
  }

  Survey { overlay, patches, owners }
}
