// Finds the doorways in the plan's walls, and which of them the robot saw shut.
import ./clusters
import ./grid { Grid, Square }
import ./overlay { Overlay }
import ./plan { Tile }

pub data ShutDoor {
  width: Int,
  doorway: List<Square>,  // the whole gap, through the thickness of the wall
  squares: List<Square>,  // the blocked squares that close it
}

// The squares of a doorway that are level with one face of its wall.
pub data Mouth { squares: List<Square>, outward: Square }

pub data Doors { mouths: List<Mouth>, shut: List<ShutDoor> }

pub fn find(overlay: Overlay, tiles: Grid<Tile>) -> Doors {
  var doors = Doors { mouths: [], shut: [] }
  for is_transposed in [false, true] {
    view = View { tiles, is_transposed }
    for doorway in view.doorways() {
      doors.mouths.push(view.mouth(doorway.columns, doorway.rows.first, outward: -1))
      doors.mouths.push(view.mouth(doorway.columns, doorway.rows.last, outward: 1))
      if view.door_in(doorway, overlay) is some(door) { doors.shut.push(door) }
    }
  }

  doors
}

// The plan as it is, or with x and y swapped, so that the code for rows serves for columns too.
type View { tiles: read Grid<Tile>, is_transposed: Bool }

// Takes a square of the view to the plan, or back.
fn View.flip(self, square: Square) -> Square {
  if @is_transposed { Square { x: square.y, y: square.x } } else { square }
}

fn View.is_tile(self, tile: Tile, x: Int, y: Int) -> Bool {
  @tiles.get(@flip(Square { x, y })) == tile
}

// A range of rows or of columns, with both its ends.
data Span { first: Int, last: Int }

fn Span.size(self) -> Int { @last - @first + 1 }
fn Span.list(self) -> List<Int> { List.filled_by(@size(), index => @first + index) }

data Doorway { columns: Span, rows: Span }

// A run of wall squares along a row. The wall's section at one of them is the rows that it fills
// there without a break.
data Piece { columns: Span, left_section: Span, right_section: Span, thinnest: Span, is_even: Bool }

// A wall runs along the row if it's longer than it's thick, or is a stub that joins another wall.
// Otherwise the piece is a pillar, or a wall that crosses the row.
fn Piece.runs_along(self) -> Bool { @columns.size() > @thinnest.size() or not @is_even }

fn View.doorways(self) -> List<Doorway> {
  size = @flip(Square { x: @tiles.width, y: @tiles.height() })
  var doorways = List<Doorway>(), latest = Map<Span, Size>()
  var sections = List.filled(size.x, Span { first: -1, last: -1 })
  for y in 0..size.y {
    for columns in @gaps(@pieces(y, edit sections), y) {
      // In a thick wall, the same gap in each row makes one doorway.
      if latest.get(columns) is some(index) and doorways[index].rows.last == y - 1 {
        doorways[index].rows.last = y
      } else {
        latest[columns] = doorways.size
        doorways.push(Doorway { columns, rows: Span { first: y, last: y } })
      }
    }
  }

  doorways
}

// `sections` keeps each column's latest section, so that it's measured only at its first row.
fn View.pieces(self, y: Int, edit sections: List<Span>) -> List<Piece> {
  var pieces = List<Piece>()
  for x, edit section in sections {
    if not @is_tile(:wall, x, y) { continue }
    if section.last < y {
      section = Span { first: y, last: y }
      while @is_tile(:wall, x, section.last + 1) { section.last += 1 }
    }

    if @is_tile(:wall, x - 1, y) {
      edit piece = pieces[pieces.size - 1]
      piece.columns.last = x
      piece.right_section = section
      if section != piece.left_section { piece.is_even = false }
      if section.size() < piece.thinnest.size() { piece.thinnest = section }
    } else {
      pieces.push(Piece {
        columns: Span { first: x, last: x },
        left_section: section,
        right_section: section,
        thinnest: section,
        is_even: true,
      })
    }
  }

  pieces
}

// Returns the columns of each stretch of floor where a wall stops, and then goes on along the row.
fn View.gaps(self, pieces: [Piece], y: Int) -> List<Span> {
  // A post between two doors is part of the wall that it lines up with.
  walls = Set.of(pieces.filter(piece => piece.runs_along()).map(piece => piece.thinnest))
  var gaps = List<Span>()
  for index in 1..pieces.size {
    (left, right) = (pieces[index - 1], pieces[index])
    gap = Span { first: left.columns.last + 1, last: right.columns.first - 1 }
    if walls.has(left.thinnest)
        and walls.has(right.thinnest)
        and @leads_through(left, gap, right)
        and @is_floor(gap, y) {
      gaps.push(gap)
    }
  }

  gaps
}

fn View.is_floor(self, columns: Span, y: Int) -> Bool {
  for x in columns.first..=columns.last {
    if not @is_tile(:floor, x, y) { return false }
  }

  true
}

// A doorway comes out on both faces of its wall. The gap across a room, or between two pillars that
// are set against a wall, runs into that wall instead.
fn View.leads_through(self, left: Piece, gap: Span, right: Piece) -> Bool {
  // Between two walls that cross the row, a gap is in a corridor only if it's clear for some way.
  is_between_walls =
    sticks_out(left.right_section, left.thinnest) and sticks_out(right.left_section, right.thinnest)
  margin = if is_between_walls { gap.size() } else { 1 }
  @is_clear(gap.first, left.thinnest, margin) and @is_clear(gap.last, right.thinnest, margin)
}

fn sticks_out(section: Span, wall: Span) -> Bool {
  section.first < wall.first and wall.last < section.last
}

// Whether a column has no wall in these rows, or within a margin of them.
fn View.is_clear(self, x: Int, rows: Span, margin: Int) -> Bool {
  for y in rows.first - margin..=rows.last + margin {
    if @is_tile(:wall, x, y) { return false }
  }

  true
}

fn View.mouth(self, columns: Span, y: Int, outward: Int) -> Mouth {
  Mouth {
    squares: columns.list().map(x => @flip(Square { x, y })),
    outward: @flip(Square { x: 0, y: outward }),
  }
}

// A door is a chain of blocked squares from one side to the other. It needn't keep to one row.
fn View.door_in(self, doorway: Doorway, overlay: Overlay) -> ShutDoor? {
  var gap = List<Square>()
  for y in doorway.rows.first..=doorway.rows.last {
    for x in doorway.columns.first..=doorway.columns.last { gap.push(@flip(Square { x, y })) }
  }

  blocked = (gap + @strays(doorway, overlay)).filter(square => is_blocked(overlay, square))
  chains = clusters.split(blocked, reach: 1).filter(chain => {
    bounds = clusters.bounds(chain)
    Span { first: @flip(bounds.low).x, last: @flip(bounds.high).x } == doorway.columns
  })

  if chains.is_empty() { return none }
  ShutDoor { width: doorway.columns.size(), doorway: gap, squares: chains.flat_map(chain => chain) }
}

fn is_blocked(overlay: Overlay, square: Square) -> Bool {
  overlay.cells.get(square) is some(cell) and cell.tile is :floor and cell.reading is :blocked
}

// Turning a scan can round a square of a door out of its doorway. So if most of the doorway's
// columns are blocked, this returns the squares at both ends of each of the others.
fn View.strays(self, doorway: Doorway, overlay: Overlay) -> List<Square> {
  Doorway { columns, rows } = doorway
  clear = columns.list().filter(x => {
    not rows.list().any(y => is_blocked(overlay, @flip(Square { x, y })))
  })

  // Two blocked columns could be just the rough edges of an open doorway's sides.
  if columns.size() - clear.size <= max(clear.size, 2) { return [] }
  clear.flat_map(x => [rows.first - 1, rows.last + 1].map(y => @flip(Square { x, y })))
}
