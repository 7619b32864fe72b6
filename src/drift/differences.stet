// Where one scan differs from the plan, and what shape those differences have.
import ../grid { Grid, Square }
import ../overlay { Cell, Overlay }
import ../plan { Tile, is_solid }

// An extra square is floor that was seen blocked, and a missing one is a solid that was seen free.
pub type Sort = extra | missing

fn Sort.includes(self, cell: Cell) -> Bool {
  match self {
    :extra => cell.tile is :floor and cell.reading is :blocked
    :missing => cell.tile.is_solid and cell.reading is :free
  }
}

// A line that's one square thick becomes up to two when the scan is turned.
const thickest_ghost = 2

// Thickness is measured both ways from a square, so one step serves for each axis.
const along_each_axis = [Square { x: 1, y: 0 }, Square { x: 0, y: 1 }]

// All of a scan's differences of one sort.
pub type Differences {
  pub readonly overlay: read Overlay,
  pub readonly tiles: Grid<Tile>,
  pub readonly squares: List<Square>,
  sort: Sort,
}

pub fn Differences.new(overlay: Overlay, sort: Sort) -> Differences {
  squares = overlay.cells.squares_where((_, cell) => sort.includes(cell))
  Differences { overlay, tiles: overlay.tiles(), squares, sort }
}

pub fn Differences.has(self, square: Square) -> Bool {
  @overlay.cells.get(square) is some(cell) and @sort.includes(cell)
}

// Extra squares that fill an aisle from side to side aren't thin, however narrow the aisle is.
pub fn Differences.is_thin(self, square: Square) -> Bool {
  along_each_axis.any(step => {
    var ahead = square.plus(step), behind = square.minus(step), thickness = 1
    while thickness <= thickest_ghost and @has(ahead) {
      (ahead, thickness) = (ahead.plus(step), thickness + 1)
    }

    while thickness <= thickest_ghost and @has(behind) {
      (behind, thickness) = (behind.minus(step), thickness + 1)
    }

    fills_aisle = @sort is :extra and is_solid(@tiles, ahead) and is_solid(@tiles, behind)
    thickness <= thickest_ghost and not fills_aisle
  })
}

// A rough edge is one square deep: it has a solid behind it, and no difference in front. Two grids
// that don't line up exactly leave these along every wall. A shut door isn't one, however narrow.
pub fn Differences.is_rough_edge(self, square: Square) -> Bool {
  grid.around.any(step => {
    front = square.minus(step)
    is_shallow = not @has(front) and not (@sort is :extra and is_solid(@tiles, front))

    // A diagonal counts only at a corner. Along a straight face it would see past a deeper bump.
    is_head_on = step.x == 0
      or step.y == 0
      or @is_backed(square, Square { x: step.x, y: 0 })
        == @is_backed(square, Square { x: 0, y: step.y })
    is_shallow and is_head_on and @is_backed(square, step)
  })
}

// Whether the next square is the solid that this one could be the edge of.
fn Differences.is_backed(self, square: Square, step: Square) -> Bool {
  behind = @overlay.at(square.plus(step))
  match @sort {
    :extra => behind.tile.is_solid
    :missing if behind.tile.is_solid =>
      behind.tile == @tiles.at(square) and behind.reading is not :free
    :missing => behind.reading is :blocked
  }
}
