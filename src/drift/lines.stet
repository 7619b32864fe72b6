// Searches for the long, thin lines that drift draws.
import ../clusters
import ../grid { Square }
import ./differences { Differences }

// Anything shorter than this could be the side of a box.
fn shortest_ghost(max_drift: Size) -> Int { max(6, 2 * max_drift) }

// Squares that may be one line. Its length leaves out the gaps that it skips.
pub data Run { squares: List<Square>, length: Int }

// A ghost is long, mostly unbroken and mostly thin.
fn Run.is_line(self, max_drift: Size, is_thin: fn(Square) -> Bool) -> Bool {
  @length >= shortest_ghost(max_drift)
    and 4 * @squares.size >= 3 * @length
    and 2 * @squares.count(square => is_thin(square)) > @squares.size
}

// A line may skip a square, where a reading was dropped.
pub fn runs_of(squares: [Square]) -> List<Run> {
  clusters.split(squares, reach: 2)
    .map(piece => Run { length: clusters.bounds(piece).longest_side(), squares: piece })
}

// Pieces that gaps part are tried both alone and together, since the piece on one side of a gap may
// be too short to pass by itself.
pub fn runs_across(squares: [Square], gaps: Set<Square>) -> List<Run> {
  var runs = runs_of(squares)
  if gaps.is_empty() { return runs }
  skipped = gaps.difference(Set.of(squares))
  for joined in clusters.split(squares + skipped.keys(), reach: 2) {
    drawn = joined.filter(square => not skipped.has(square))
    if drawn.is_empty() or drawn.size == joined.size { continue }
    bounds = clusters.bounds(drawn)
    gap_length = joined.count(square => skipped.has(square) and bounds.has(square))
    runs.push(Run { squares: drawn, length: bounds.longest_side() - gap_length })
  }

  runs
}

// The squares of some lines. Where a line isn't thin, something real may be touching it.
pub data Lines { squares: Set<Square>, thin: Set<Square> }

pub fn Lines.without(self, others: Set<Square>) -> Lines {
  Lines { squares: @squares.difference(others), thin: @thin.difference(others) }
}

// Tries each offset that drift allows. `runs_at` gives the runs that an offset would explain.
pub fn find(
  differences: Differences,
  max_drift: Size,
  is_thin: fn(Square) -> Bool,
  runs_at: fn(Square) -> List<Run>,
) -> Lines {
  var squares = Set<Square>()
  if shortest_ghost(max_drift) <= max(differences.tiles.width, differences.tiles.height()) {
    for y in -max_drift..=max_drift {
      for x in -max_drift..=max_drift {
        for run in runs_at(Square { x, y }) {
          if run.is_line(max_drift, is_thin) { squares.extend(run.squares) }
        }
      }
    }
  }

  Lines { thin: squares.filter(square => is_thin(square)), squares }
}
