// Finds the lines of extra squares that double a face of the plan.
import ../clusters
import ../doors { ShutDoor }
import ../doorways { Mouth }
import ../grid { Square }
import ../plan { is_face }
import ./differences { Differences }
import ./lines { Lines, Run, runs_across, runs_of }

// A wall's double may run on in front of a shut door that's up to this wide, and still be a ghost.
const widest_doubled_door = 6

// Drift can double the plan's faces, and a narrow door that's shut is like a part of its wall.
type Search { extra: read Differences, shut_narrow_doorways: Set<Square>, max_drift: Size }

// A double may skip its wall's doorways. A pallet is no part of a double, and doesn't spoil one.
pub fn find(extra: Differences, mouths: [Mouth], shut: [ShutDoor], max_drift: Size) -> Lines {
  narrow = shut.filter(door => door.doorway.width() <= widest_doubled_door)
  shut_narrow_doorways = Set.of(narrow.flat_map(door => door.doorway.squares()))
  search = Search { extra, shut_narrow_doorways, max_drift }
  pallets = search.pallets(shut)
  found = search.doubles_among(extra.squares, (copies, offset) => {
    gaps = doorway_gaps(mouths, offset)
    clear_of_pallets = copies.filter(square => not pallets.has(square))
    if clear_of_pallets.size == copies.size { return runs_across(copies, gaps) }
    runs_across(copies, gaps) + runs_across(clear_of_pallets, gaps)
  })

  found.without(pallets)
}

// Returns the squares that a double at this offset leaves out, where its wall has a doorway.
fn doorway_gaps(mouths: [Mouth], offset: Square) -> Set<Square> {
  var gaps = Set<Square>()
  for mouth in mouths {
    is_facing = mouth.outward.x * offset.x + mouth.outward.y * offset.y > 0
    if is_facing {
      gaps.extend(mouth.squares.map(square => square.plus(offset)))
    }
  }

  gaps
}

// At each offset, `join` is given the squares that could be copies, and puts them into runs.
fn Search.doubles_among(self, squares: [Square], join: fn([Square], Square) -> List<Run>) -> Lines {
  lines.find(
    @extra,
    @max_drift,
    square => @is_thin(square),
    offset => {
      var runs = join(squares.filter(square => @could_be_copy(square, offset)), offset)
      runs.retain(run => @doubles_a_wall(run, offset))
      runs
    },
  )
}

fn Search.could_be_copy(self, square: Square, offset: Square) -> Bool {
  is_face(@extra.tiles, square.minus(offset)) or @is_before_door(square, offset)
}

// What stands only in front of a door doubles no wall.
fn Search.doubles_a_wall(self, run: Run, offset: Square) -> Bool {
  not run.squares.all(square => @is_before_door(square, offset))
}

// Whether a square is straight in front of a narrow doorway that's shut, at this offset from it.
fn Search.is_before_door(self, square: Square, offset: Square) -> Bool {
  (offset.x == 0 or offset.y == 0)
    and @shut_narrow_doorways.has(square.minus(offset))
    and not @shut_narrow_doorways.has(square)
}

// A single line against a shut door is thin too, however thick the door is.
fn Search.is_thin(self, square: Square) -> Bool {
  @extra.is_thin(square)
    or grid.sides.any(step => @is_before_door(square, step) and not @extra.has(square.plus(step)))
}

// A pallet is a solid block of at least 3 by 3 that's no bulge in a double. Returns their squares
// and all that touch them, since a turned scan leaves their sides ragged.
fn Search.pallets(self, shut: [ShutDoor]) -> Set<Square> {
  door_squares = Set.of(shut.flat_map(door => door.squares))
  loose = @extra.squares.filter(square => not door_squares.has(square))
  var pallets = Set<Square>()
  for group in clusters.split(loose, reach: 1) {
    blocks = @blocks_in(group)
    if blocks.is_empty() { continue }

    // Only what's joined to a block has a say, so these doubles skip no doorway.
    joined = @doubles_among(group, (copies, _) => runs_of(copies))
    for block in blocks {
      if not block.has_any(joined.thin) { pallets.add_all(block) }
    }
  }

  pallets
}

// Returns each solid block of at least 3 by 3, with the squares that touch it.
fn Search.blocks_in(self, group: [Square]) -> List<Set<Square>> {
  middles = group.filter(square => grid.around.all(step => @extra.has(square.plus(step))))
  clusters.split(middles, reach: 1).map(middle => widened(widened(Set.of(middle))))
}

fn widened(squares: Set<Square>) -> Set<Square> {
  var wider = copy squares
  for square in squares {
    for step in grid.around { wider.add(square.plus(step)) }
  }

  wider
}
