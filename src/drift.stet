// Tells the differences that a drifting robot draws from real changes.
//
// Drift draws a wall a second time, or in the wrong place. That leaves a long, thin line of extra
// squares at a steady offset from a planned face, and perhaps a line of missing squares where the
// wall should be. This module only judges squares that differ, and can't make one differ.
import ./doors
import ./doorways
import ./drift/differences { Differences }
import ./drift/doubles
import ./drift/lines { Lines }
import ./drift/moved
import ./grid { Grid, Square }
import ./overlay { Overlay }

pub type Verdict = change | ghost | rough_edge

// The verdict is :change for every square that drift doesn't explain, even one that doesn't differ.
pub fn judge(overlay: Overlay, max_drift: Size) -> Grid<Verdict> {
  var verdicts = overlay.cells.map((_, _) => Verdict.change)
  if max_drift == 0 { return verdicts }
  (extra, missing) = (Differences(overlay, :extra), Differences(overlay, :missing))
  all_doorways = doorways.find(extra.tiles)
  mouths = all_doorways.flat_map(doorway => doorway.mouths())
  shut = doors.shut_in(overlay, all_doorways)

  // A missing line may be explained by a ghost, so the extra squares go first.
  mark(edit verdicts, extra, doubles.find(extra, mouths, shut, max_drift))
  ghosts = Set.of(extra.squares.filter(square => verdicts.at(square) is :ghost))
  mark(edit verdicts, missing, moved.find(missing, mouths, ghosts, max_drift))

  // A shut door is real, whatever it looks like. This comes last, so that the door doesn't take the
  // ghost beside it for its rim.
  for square in shut.flat_map(door => door.squares) { verdicts.set(square, :change) }

  verdicts
}

fn mark(edit verdicts: Grid<Verdict>, differences: Differences, found: Lines) {
  for square in differences.squares { verdicts.set(square, by_shape(square, differences, found)) }
  for square in rims(verdicts, differences, found) { verdicts.set(square, :change) }
}

fn by_shape(square: Square, differences: Differences, found: Lines) -> Verdict {
  if found.squares.has(square) or grid.around.any(step => found.squares.has(square.plus(step))) {
    return :ghost
  }

  if differences.is_rough_edge(square) { :rough_edge } else { :change }
}

// Where a real change touches a wall or a ghost, its rim has the shape of a rough edge or of that
// ghost. Returns the squares that it takes back, which leave out the thin part of a line.
fn rims(verdicts: Grid<Verdict>, differences: Differences, found: Lines) -> List<Square> {
  differences.squares.filter(square => {
    touches_change = grid.around.any(step => {
      differences.has(square.plus(step)) and verdicts.at(square.plus(step)) is :change
    })

    touches_change and not found.thin.has(square)
  })
}
