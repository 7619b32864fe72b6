// Finds the lines of missing squares that a wall or a rack leaves when it's drawn out of place.
import ../doorways { Mouth }
import ../grid { Square }
import ./differences { Differences }
import ./lines { Lines, runs_across }

type Search { missing: read Differences, ghosts: read Set<Square>, max_drift: Size }

// `ghosts` are the extra squares that were put down to drift. A line may skip its wall's doorways.
pub fn find(missing: Differences, mouths: [Mouth], ghosts: Set<Square>, max_drift: Size) -> Lines {
  search = Search { missing, ghosts, max_drift }
  gaps = Set.of(mouths.flat_map(mouth => mouth.squares))
  lines.find(
    missing,
    max_drift,
    square => missing.is_thin(square),
    offset => {
      runs_across(missing.squares.filter(square => search.has_moved(square, offset)), gaps)
    },
  )
}

// Whether a solid that's missing from this square seems to have been drawn at an offset from it.
fn Search.has_moved(self, square: Square, offset: Square) -> Bool {
  target = square.plus(offset)
  found = @missing.overlay.at(target)
  if found.reading is not :blocked { return false }
  match found.tile {
    :floor => @ghosts.has(target) and not @is_before_standing_face(target, offset)
    :outside => @missing.tiles.at(square) is :wall
    // It mustn't be the next rack, or the wall behind this one.
    :wall | :shelving => @is_same_solid(square, offset)
  }
}

// A ghost in front of a face that was seen in its place is that face's double, and not a sign of
// where some other solid went.
fn Search.is_before_standing_face(self, ghost: Square, offset: Square) -> Bool {
  for distance in 1..=@max_drift {
    step = Square { x: offset.x.sign() * distance, y: offset.y.sign() * distance }
    beyond = @missing.overlay.at(ghost.plus(step))
    if beyond.tile.is_solid { return beyond.reading is :blocked }
  }

  false
}

// Whether the plan has the same tile all the way from a square to an offset from it.
fn Search.is_same_solid(self, square: Square, offset: Square) -> Bool {
  steps = max(offset.x.abs(), offset.y.abs())
  for step in 1..=steps {
    between = square.plus(Square { x: offset.x * step / steps, y: offset.y * step / steps })
    if @missing.tiles.get(between) != @missing.tiles.at(square) { return false }
  }

  true
}
