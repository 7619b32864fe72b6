// Tells the differences that a drifting robot draws from real changes.
//
// Drift draws a wall a second time, or in the wrong place. That leaves a long, thin line of extra
// squares at a steady offset from a planned face, and perhaps a line of missing squares where the
// wall should be. This module only judges squares that differ, and can't make one differ.
import ./clusters
import ./doors
import ./doorways { Mouth }
import ./grid { Grid, Square }
import ./overlay { Overlay }
import ./plan { Tile, is_face, is_solid }

pub type Verdict = change | ghost | rough_edge

// An extra square is floor that was seen blocked, and a missing one is a solid that was seen free.
type Difference = extra | missing

// Anything shorter than this could be the side of a box.
fn shortest_ghost(max_drift: Size) -> Int { max(6, 2 * max_drift) }

// A line that's one square thick becomes up to two when the scan is turned.
const thickest_ghost = 2

// A wall's double may run on in front of a shut door that's up to this wide, and still be a ghost.
const widest_doubled_door = 6

type Evidence {
  overlay: read Overlay,
  tiles: Grid<Tile>,
  mouths: List<Mouth>,
  narrow_doorways: Set<Square>,  // only those that are shut
  door_squares: Set<Square>,
  verdicts: Grid<Verdict>,
}

// The verdict is :change for every square that drift doesn't explain, even one that doesn't differ.
pub fn judge(overlay: Overlay, max_drift: Size) -> Grid<Verdict> {
  tiles = overlay.tiles()
  all_doorways = doorways.find(tiles)
  shut = doors.shut_in(overlay, all_doorways)
  narrow_doors = shut.filter(door => door.doorway.width() <= widest_doubled_door)
  var evidence = Evidence {
    overlay,
    tiles,
    mouths: all_doorways.flat_map(doorway => doorway.mouths()),
    narrow_doorways: Set.of(narrow_doors.flat_map(door => door.doorway.squares())),
    door_squares: Set.of(shut.flat_map(door => door.squares)),
    verdicts: overlay.cells.map((_, _) => Verdict.change),
  }

  if max_drift > 0 {
    // A missing line may be explained by a ghost, so the extra squares go first.
    evidence.explain(:extra, max_drift)
    evidence.explain(:missing, max_drift)
  }

  // A shut door is real, whatever it looks like. This comes last, so that the door doesn't take the
  // ghost beside it for its rim.
  for square in evidence.door_squares { evidence.verdicts.set(square, :change) }

  take evidence.verdicts
}

fn Evidence.explain(edit self, difference: Difference, max_drift: Size) {
  squares = @verdicts.squares_where((square, _) => @has(difference, square))
  pallets = if difference is :extra { @pallets(squares, max_drift) } else { Set() }
  lines = @ghost_lines(difference, squares, max_drift, @mouths, pallets)
  for square in squares {
    if lines.has(square) or grid.around.any(step => lines.has(square.plus(step))) {
      @verdicts.set(square, :ghost)
    } else if @is_rough_edge(difference, square) {
      @verdicts.set(square, :rough_edge)
    }
  }

  // A real change takes back its rim, where it touches a wall or a ghost.
  rims = squares.filter(square => {
    touches_change = grid.around.any(step => {
      @has(difference, square.plus(step)) and @verdicts.at(square.plus(step)) is :change
    })

    touches_change and not (lines.has(square) and @is_thin(difference, square))
  })

  for square in rims { @verdicts.set(square, :change) }
}

fn Evidence.has(self, difference: Difference, square: Square) -> Bool {
  cell = @overlay.cells.get(square) else return false
  match difference {
    :extra => cell.tile is :floor and cell.reading is :blocked
    :missing => cell.tile.is_solid and cell.reading is :free
  }
}

// A pallet is a solid block of at least 3 by 3 extra squares that stands clear of any line. Returns
// their squares and all that touch them, since a turned scan leaves their sides ragged.
fn Evidence.pallets(self, squares: [Square], max_drift: Size) -> Set<Square> {
  var pallets = Set<Square>()
  for group in clusters.split(squares.filter(square => not @door_squares.has(square)), reach: 1) {
    middles = group.filter(square => grid.around.all(step => @has(:extra, square.plus(step))))
    if middles.is_empty() { continue }

    // Only what's joined to a block has a say. If a line touches it, it may be a bulge in that.
    lines = @ghost_lines(:extra, group, max_drift, mouths: [], pallets: Set())
    for block in clusters.split(middles, reach: 1) {
      covered = widened(widened(Set.of(block)))
      if not covered.any(square => lines.has(square) and @is_thin(:extra, square)) {
        pallets.add_all(covered)
      }
    }
  }

  pallets
}

fn widened(squares: Set<Square>) -> Set<Square> {
  var wider = copy squares
  for square in squares {
    for step in grid.around { wider.add(square.plus(step)) }
  }

  wider
}

// Tries each offset that drift allows, and returns the squares of the lines that one explains. A
// line may skip the given mouths. A pallet is no part of a line, and doesn't spoil one.
fn Evidence.ghost_lines(
  self,
  difference: Difference,
  squares: [Square],
  max_drift: Size,
  mouths: [Mouth],
  pallets: Set<Square>,
) -> Set<Square> {
  var lines = Set<Square>()
  if shortest_ghost(max_drift) > max(@tiles.width, @tiles.height()) { return lines }
  for y in -max_drift..=max_drift {
    for x in -max_drift..=max_drift {
      offset = Square { x, y }
      explained = squares.filter(square => match difference {
        :extra => is_face(@tiles, square.minus(offset)) or @is_before_door(square, offset)
        :missing => @has_moved(square, offset, max_drift)
      })

      gaps = doorway_gaps(mouths, difference, offset)
      var runs = runs_of(explained, gaps)
      if explained.any(square => pallets.has(square)) {
        runs += runs_of(explained.filter(square => not pallets.has(square)), gaps)
      }

      for run in runs {
        // What stands only in front of a door doubles no wall.
        if run.squares.all(square => @is_before_door(square, offset)) { continue }
        if @is_line(difference, run, max_drift) { lines.extend(run.squares) }
      }
    }
  }

  lines.difference(pallets)
}

// Returns the squares that a line at this offset leaves out, because its wall has a doorway there.
fn doorway_gaps(mouths: [Mouth], difference: Difference, offset: Square) -> Set<Square> {
  var gaps = Set<Square>()
  for mouth in mouths {
    match difference {
      :missing => gaps.extend(mouth.squares)
      :extra => if mouth.outward.x * offset.x + mouth.outward.y * offset.y > 0 {
        gaps.extend(mouth.squares.map(square => square.plus(offset)))
      }
    }
  }

  gaps
}

// Squares that may be one line. Its length leaves out the doorways that it skips.
data Run { squares: List<Square>, length: Int }

// A line may skip a square, where a reading was dropped. Pieces that doorways part are tried both
// alone and together, since the double of the stub beside a door is too short to pass by itself.
fn runs_of(squares: [Square], gaps: Set<Square>) -> List<Run> {
  var runs = clusters.split(squares, reach: 2)
    .map(piece => Run { length: clusters.bounds(piece).longest_side(), squares: piece })
  if gaps.is_empty() { return runs }
  skipped = gaps.difference(Set.of(squares))
  for joined in clusters.split(squares + skipped.keys(), reach: 2) {
    drawn = joined.filter(square => not skipped.has(square))
    if drawn.is_empty() or drawn.size == joined.size { continue }
    bounds = clusters.bounds(drawn)
    gap_length = joined.count(square => skipped.has(square) and bounds.has(square))
    runs.push(Run { squares: drawn, length: bounds.longest_side() - gap_length })
  }

  runs
}

// Whether a square is straight in front of a narrow doorway that's shut, at this offset from it.
fn Evidence.is_before_door(self, square: Square, offset: Square) -> Bool {
  (offset.x == 0 or offset.y == 0)
    and @narrow_doorways.has(square.minus(offset))
    and @has(:extra, square)
    and not @narrow_doorways.has(square)
}

// Whether a solid that's missing from this square seems to have been drawn at an offset from it.
fn Evidence.has_moved(self, square: Square, offset: Square, max_drift: Size) -> Bool {
  target = square.plus(offset)
  found = @overlay.at(target)
  if found.reading is not :blocked { return false }
  match found.tile {
    :floor =>
      @verdicts.at(target) is :ghost and not @is_before_standing_face(target, offset, max_drift)
    :outside => @tiles.at(square) is :wall
    // It mustn't be the next rack, or the wall behind this one.
    :wall | :shelving => @is_same_solid(square, offset)
  }
}

// A ghost in front of a face that was seen in its place is that face's double, and not a sign of
// where some other solid went.
fn Evidence.is_before_standing_face(self, ghost: Square, offset: Square, max_drift: Size) -> Bool {
  for distance in 1..=max_drift {
    beyond = @overlay.at(ghost.plus(Square {
      x: offset.x.sign() * distance,
      y: offset.y.sign() * distance,
    }))

    if beyond.tile.is_solid { return beyond.reading is :blocked }
  }

  false
}

// Whether the plan has the same tile all the way from a square to an offset from it.
fn Evidence.is_same_solid(self, square: Square, offset: Square) -> Bool {
  steps = max(offset.x.abs(), offset.y.abs())
  for step in 1..=steps {
    between = square.plus(Square { x: offset.x * step / steps, y: offset.y * step / steps })
    if @tiles.get(between) != @tiles.at(square) { return false }
  }

  true
}

// A ghost is long, mostly unbroken and mostly thin.
fn Evidence.is_line(self, difference: Difference, run: Run, max_drift: Size) -> Bool {
  Run { squares, length } = run
  length >= shortest_ghost(max_drift)
    and 4 * squares.size >= 3 * length
    and 2 * squares.count(square => @is_thin(difference, square)) > squares.size
}

// Extra squares that fill an aisle from side to side aren't thin, however narrow the aisle is.
fn Evidence.is_thin(self, difference: Difference, square: Square) -> Bool {
  // A single line against a shut door is thin, however thick the door is.
  for step in grid.sides {
    if @is_before_door(square, step) and not @has(difference, square.plus(step)) { return true }
  }

  grid.sides[..2].any(step => {
    var ahead = square.plus(step), behind = square.minus(step), thickness = 1
    while thickness <= thickest_ghost and @has(difference, ahead) {
      (ahead, thickness) = (ahead.plus(step), thickness + 1)
    }

    while thickness <= thickest_ghost and @has(difference, behind) {
      (behind, thickness) = (behind.minus(step), thickness + 1)
    }

    fills_aisle = difference is :extra and is_solid(@tiles, ahead) and is_solid(@tiles, behind)
    thickness <= thickest_ghost and not fills_aisle
  })
}

// A rough edge is one square deep: it has a solid behind it, and no difference in front. Two grids
// that don't line up exactly leave these along every wall. A shut door isn't one, however narrow.
fn Evidence.is_rough_edge(self, difference: Difference, square: Square) -> Bool {
  grid.around.any(step => {
    front = square.minus(step)
    is_shallow =
      not @has(difference, front) and not (difference is :extra and is_solid(@tiles, front))

    // A diagonal counts only at a corner. Along a straight face it would see past a deeper bump.
    is_head_on = step.x == 0
      or step.y == 0
      or @is_backed(difference, square, Square { x: step.x, y: 0 })
        == @is_backed(difference, square, Square { x: 0, y: step.y })
    is_shallow and is_head_on and @is_backed(difference, square, step)
  })
}

// Whether the next square is the solid that this one could be the edge of.
fn Evidence.is_backed(self, difference: Difference, square: Square, step: Square) -> Bool {
  behind = @overlay.at(square.plus(step))
  match difference {
    :extra => behind.tile.is_solid
    :missing if behind.tile.is_solid =>
      behind.tile == @tiles.at(square) and behind.reading is not :free
    :missing => behind.reading is :blocked
  }
}
