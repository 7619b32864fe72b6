// Finds the doorways in the plan's walls.
import ./grid { Grid, Square }
import ./plan { Tile }

// A frame may go on for this many rows beyond a gap in the wall, and each of its sides may step in
// or out by this much from one row to the next. Anything larger could be a room.
const deepest_frame = 3
const widest_step = 2

// A range of rows or of columns, with both its ends.
data Span { first: Int, last: Int }

fn Span.size(self) -> Int { @last - @first + 1 }
fn Span.list(self) -> List<Int> { List.filled_by(@size(), index => @first + index) }

// Which way a wall runs. The code is written for rows, and serves for columns by swapping x and y.
type Axis = rows | columns

// Takes a square of the plan to where the wall runs along a row, or back.
fn Axis.flip(self, square: Square) -> Square {
  if self is :columns { square.transposed() } else { square }
}

// It has a span of columns in each row from `top` down. `faces` are the rows of the wall itself.
// Those are flipped by the axis, but its public methods take and give squares of the plan.
pub type Doorway { axis: Axis, top: Int, spans: List<Span>, faces: Span }

// The whole gap, through the thickness of the wall and its frame.
pub fn Doorway.squares(self) -> List<Square> {
  List.filled_by(@spans.size, index => @row(@top + index)).flat_map(row => row)
}

fn Doorway.row(self, y: Int) -> List<Square> {
  @spans[y - @top].list().map(x => @axis.flip(Square { x, y }))
}

// A lane is a line of squares that leads straight through the wall.
pub fn Doorway.lane_of(self, square: Square) -> Int { @axis.flip(square).x }

// Returns the lanes of its narrowest part.
pub fn Doorway.lanes(self) -> List<Int> {
  narrowest = @spans.min_by(span => span.size()) else panic("a doorway has a row")
  narrowest.list()
}

pub fn Doorway.width(self) -> Int { @lanes().size }

// One step along a lane.
pub fn Doorway.through(self) -> Square { @axis.flip(Square { x: 0, y: 1 }) }

// Whether some squares touch both of its sides, perhaps only at a corner.
pub fn Doorway.is_spanned_by(self, squares: [Square]) -> Bool {
  flipped = squares.map(square => @axis.flip(square))
  flipped.any(square => @spans_near(square.y).any(span => square.x <= span.first))
    and flipped.any(square => @spans_near(square.y).any(span => square.x >= span.last))
}

fn Doorway.spans_near(self, y: Int) -> List<Span> {
  [y - 1, y, y + 1].filter_map(row => @spans.get(row - @top))
}

// The squares of a doorway that are level with one face of its wall.
pub data Mouth { squares: List<Square>, outward: Square }

pub fn Doorway.mouths(self) -> List<Mouth> {
  [(@faces.first, -1), (@faces.last, 1)].map(((y, outward)) => {
    Mouth { squares: @row(y), outward: @axis.flip(Square { x: 0, y: outward }) }
  })
}

pub fn find(tiles: Grid<Tile>) -> List<Doorway> {
  Axis.all.flat_map(axis => View { tiles, axis }.doorways())
}

// The plan, flipped so that the walls on one axis run along rows.
type View { tiles: read Grid<Tile>, axis: Axis }

fn View.is_tile(self, tile: Tile, x: Int, y: Int) -> Bool {
  @tiles.get(@axis.flip(Square { x, y })) == tile
}

// Floor between two pieces of wall. It's straight on a face of that wall if neither of its end
// columns meets a wall on the way out there.
data Gap { columns: Span, is_straight_above: Bool, is_straight_below: Bool }

// A run of wall squares along a row. The wall's section at one of them is the rows that it fills
// there without a break.
data Piece { columns: Span, left_section: Span, right_section: Span, thinnest: Span, is_even: Bool }

// A wall runs along the row if it's longer than it's thick, or is a stub that joins another wall.
// Otherwise the piece is a pillar, or a wall that crosses the row.
fn Piece.runs_along(self) -> Bool { @columns.size() > @thinnest.size() or not @is_even }

// The sections that a post may line up with: the wall's own, and those of a frame at either end.
fn Piece.outlines(self) -> List<Span> {
  [@thinnest, @left_section, @right_section].filter(section => {
    max(@thinnest.first - section.first, section.last - @thinnest.last) <= deepest_frame
  })
}

// A doorway comes out into the open on both faces of its wall. The gap across a room, or between
// two pillars that are set against a wall, runs into that wall instead.
fn View.doorways(self) -> List<Doorway> {
  var doorways = Map<(Int, List<Span>), Doorway>()
  for (gap, rows) in @stacked_gaps() {
    above = @way_out(gap, rows.first, outward: -1) else continue
    below = @way_out(gap, rows.last, outward: 1) else continue
    top = rows.first - above.size
    spans = above.reversed() + List.filled(rows.size(), gap.columns) + below

    // The gaps on both sides of a step lead to the same doorway.
    edit doorway =
      doorways.get_or_insert((top, spans), Doorway { axis: @axis, top, spans, faces: rows })
    doorway.faces.last = rows.last
  }

  doorways.values()
}

// Returns the rows that a doorway takes in beyond one face, or none if the gap doesn't come out
// into the open there. It may do so in two ways, and neither covers the other:
// - Through a frame. Such a gap needn't be straight, since a step may narrow it, and posts may
//   stand too near the next wall to pass for a corridor.
// - Straight, which adds no rows. A plain doorway has no sides to follow, and a corridor's go on
//   for too long, so neither has a frame.
fn View.way_out(self, gap: Gap, row: Int, outward: Int) -> List<Span>? {
  if @frame(gap.columns, row, outward) is some(frame) { return frame }
  is_straight = if outward < 0 { gap.is_straight_above } else { gap.is_straight_below }
  if is_straight { [] } else { none }
}

// In a thick wall, the same gap is in several rows. Returns each with its rows, from the top down.
fn View.stacked_gaps(self) -> List<(Gap, Span)> {
  size = @axis.flip(Square { x: @tiles.width, y: @tiles.height() })
  var stacks = List<(Gap, Span)>(), latest = Map<Gap, Size>()
  var sections = List.filled(size.x, Span { first: -1, last: -1 })
  for y in 0..size.y {
    for gap in @gaps(@pieces(y, edit sections), y) {
      if latest.get(gap) is some(index) and stacks[index].1.last == y - 1 {
        stacks[index].1.last = y
      } else {
        latest[gap] = stacks.size
        stacks.push((gap, Span { first: y, last: y }))
      }
    }
  }

  stacks
}

// `sections` keeps each column's latest section, so that it's measured only at its first row.
fn View.pieces(self, y: Int, edit sections: List<Span>) -> List<Piece> {
  var pieces = List<Piece>()
  for x, edit section in sections {
    if not @is_tile(:wall, x, y) { continue }
    if section.last < y {
      section = Span { first: y, last: y }
      while @is_tile(:wall, x, section.last + 1) { section.last += 1 }
    }

    if @is_tile(:wall, x - 1, y) {
      edit piece = pieces[pieces.size - 1]
      piece.columns.last = x
      piece.right_section = section
      if section != piece.left_section { piece.is_even = false }
      if section.size() < piece.thinnest.size() { piece.thinnest = section }
    } else {
      pieces.push(Piece {
        columns: Span { first: x, last: x },
        left_section: section,
        right_section: section,
        thinnest: section,
        is_even: true,
      })
    }
  }

  pieces
}

// Returns each stretch of floor where a wall stops, and then goes on along the row.
fn View.gaps(self, pieces: [Piece], y: Int) -> List<Gap> {
  // A post between two doors is part of the wall that it lines up with.
  walls = Set.of(pieces.filter(piece => piece.runs_along()).flat_map(piece => piece.outlines()))
  var gaps = List<Gap>()
  for index in 1..pieces.size {
    (left, right) = (pieces[index - 1], pieces[index])
    columns = Span { first: left.columns.last + 1, last: right.columns.first - 1 }
    if walls.has(left.thinnest) and walls.has(right.thinnest) and @is_floor(columns, y) {
      gaps.push(@gap_between(left, columns, right, y))
    }
  }

  gaps
}

fn View.is_floor(self, columns: Span, y: Int) -> Bool {
  for x in columns.first..=columns.last {
    if not @is_tile(:floor, x, y) { return false }
  }

  true
}

fn View.gap_between(self, left: Piece, columns: Span, right: Piece, y: Int) -> Gap {
  // Between two walls that cross the row, a gap is in a corridor only if it's clear for some way.
  is_between_walls =
    sticks_out(left.right_section, left.thinnest) and sticks_out(right.left_section, right.thinnest)
  margin = if is_between_walls { columns.size() } else { 1 }
  Gap {
    columns,
    is_straight_above: @is_clear(columns.first, left.thinnest.first - margin, y)
      and @is_clear(columns.last, right.thinnest.first - margin, y),
    is_straight_below: @is_clear(columns.first, y, left.thinnest.last + margin)
      and @is_clear(columns.last, y, right.thinnest.last + margin),
  }
}

fn sticks_out(section: Span, wall: Span) -> Bool {
  section.first < wall.first and wall.last < section.last
}

// Whether a column has no wall from one row to another.
fn View.is_clear(self, x: Int, top: Int, bottom: Int) -> Bool {
  for y in top..=bottom {
    if @is_tile(:wall, x, y) { return false }
  }

  true
}

// Returns the floor between a gap's two sides in each row outward, for as long as both go on. It
// returns none unless there are such sides, and they soon end with no wall across them.
fn View.frame(self, columns: Span, row: Int, outward: Int) -> List<Span>? {
  left = @jamb(columns.first, row, outward, inward: 1)
  right = @jamb(columns.last, row, outward, inward: -1)
  depth = min(left.size, right.size)
  if depth == 0 { return none }
  var spans = List<Span>(), last = columns
  for index in 0..depth {
    span = Span { first: left[index], last: right[index] }
    is_joined = max(span.first, last.first) <= min(span.last, last.last)
    if not (is_joined and @is_floor(span, row + (index + 1) * outward)) { return none }
    spans.push(span)
    last = span
  }

  // One side may be a wall that crosses the row. But if the gap widens too, it has led into a room.
  widens = spans.any(span => span.first < columns.first or span.last > columns.last)
  length = if widens { max(left.size, right.size) } else { depth }
  beyond = row + (depth + 1) * outward
  is_open = not @is_tile(:wall, last.first, beyond) and not @is_tile(:wall, last.last, beyond)
  if is_open and length <= deepest_frame { spans } else { none }
}

// Follows one side of a gap outward from a row, and returns the gap's end column in each row. It
// stops where that side does, or once it's too long for a frame.
fn View.jamb(self, x: Int, row: Int, outward: Int, inward: Int) -> List<Int> {
  var ends = List<Int>()
  for depth in 1..=deepest_frame + 1 {
    end = @next_end(ends.last() else x, row + depth * outward, outward, inward) else break
    ends.push(end)
  }

  ends
}

// A gap ended at column x in the row before. Returns where it ends in this row, or none if that
// side doesn't go on within a step.
fn View.next_end(self, x: Int, y: Int, outward: Int, inward: Int) -> Int? {
  is_narrower = @is_tile(:wall, x, y)
  for step in 0..=widest_step {
    end = if is_narrower { x + step * inward } else { x - step * inward }

    // A side that's set back must still be joined to the row before.
    if step > 0 and not is_narrower and not @is_tile(:wall, end, y - outward) { break }
    if @is_tile(:wall, end - inward, y) and not @is_tile(:wall, end, y) { return end }
  }

  none
}
