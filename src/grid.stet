// Rectangular grids of squares, and the text that they're drawn in.

// x counts to the right and y counts down, from 0,0 at the top left. A square may be off a grid.
pub data Square { x: Int, y: Int }

pub Square is Shown {
  fn text(self) -> Text { "{@x},{@y}" }
}

pub fn Square.plus(self, offset: Square) -> Square { Square { x: @x + offset.x, y: @y + offset.y } }

pub fn Square.minus(self, offset: Square) -> Square {
  Square { x: @x - offset.x, y: @y - offset.y }
}

pub fn Square.transposed(self) -> Square { Square { x: @y, y: @x } }

// Whether two squares share a side or a corner, or are the same.
pub fn Square.touches(self, other: Square) -> Bool {
  (@x - other.x).abs() <= 1 and (@y - other.y).abs() <= 1
}

pub spec fn copies_of(square: Square, squares: [Square]) -> Int {
  squares.count(each => each == square)
}

// The offsets to the four squares beside a square, and to all eight around it.
pub const sides = [
  Square { x: 1, y: 0 },
  Square { x: 0, y: 1 },
  Square { x: -1, y: 0 },
  Square { x: 0, y: -1 },
]

pub const around = [
  sides[0],
  sides[1],
  sides[2],
  sides[3],
  Square { x: 1, y: 1 },
  Square { x: -1, y: 1 },
  Square { x: -1, y: -1 },
  Square { x: 1, y: -1 },
]

pub type Grid<T: Plain> { pub readonly width: Size, pub readonly rows: List<List<T>> }
  claim every row in @rows { row.size == @width }

pub fn Grid.height(self) -> Size { @rows.size }

pub fn Grid.has(self, square: Square) -> Bool {
  0 <= square.y < @rows.size and 0 <= square.x < @width
}

pub fn Grid.at(self, square: Square) -> T {
  require @has(square)

  @rows[square.y][square.x]
}

// Returns none for a square that's off the grid.
pub fn Grid.get(self, square: Square) -> T? {
  if @has(square) { @at(square) } else { none }
}

pub fn Grid.set(edit self, square: Square, value: T) {
  require @has(square)

  @rows[square.y][square.x] = value
}

// Makes a grid of the same size, with a value for each square of this one.
pub fn Grid.map<T: Plain, U: Plain>(self, value_at: fn(Square, T) -> U) -> Grid<U> {
  rows = List.filled_by(
    @rows.size,
    y => List.filled_by(@width, x => value_at(Square { x, y }, @rows[y][x])),
  )

  Grid { width: @width, rows }
}

// Makes a grid that's a square larger on each side. Its square 1,1 is this one's 0,0.
pub fn Grid.padded<T: Plain>(self, border: T) -> Grid<T> {
  rows = List.filled_by(@rows.size + 2, y => {
    List.filled_by(@width + 2, x => @get(Square { x: x - 1, y: y - 1 }) else border)
  })

  Grid { width: @width + 2, rows }
}

// Lists the squares that pass a test, row by row.
pub fn Grid.squares_where(self, test: fn(Square, T) -> Bool) -> List<Square> {
  claim every square: Square {
    copies_of(square, result) == if @has(square) and test(square, @at(square)) { 1 } else { 0 }
  }

  var squares = List<Square>()
  for y, row in @rows {
    for x, value in row {
      invariant every square: Square {
        is_done = square.y < y or (square.y == y and square.x < x)
        copies_of(square, squares)
          == if @has(square) and is_done and test(square, @at(square)) { 1 } else { 0 }
      }

      if test(Square { x, y }, value) { squares.push(Square { x, y }) }
    }
  }

  squares
}

// A mistake in a map's text. Lines count from 1, and a mistake of the whole file has no line.
pub data BadMap { line: Int?, message: Text }

pub data Line { number: Int, text: Str }

// Returns the lines that aren't blank, without the spaces around them.
pub fn lines_of(text: Str) -> List<Line> {
  var lines = List<Line>()
  for index, line in text.trim_prefix("\u{feff}").lines() {
    if not line.is_blank() { lines.push(Line { number: index + 1, text: line.trim() }) }
  }

  lines
}

// Reads a row from each line. `legend` lists the characters that `read_square` accepts.
pub fn parse<T: Plain>(lines: [Line], legend: Str, read_square: fn(Char) -> T?) -> Grid<T> {
  first = lines.first() else fail BadMap { line: none, message: "there's no grid in it" }
  width = first.text.char_count()
  var rows = List<List<T>>()
  for line in lines {
    var row = List<T>()
    for symbol in line.text.chars {
      value = read_square(symbol) else fail BadMap {
        line: line.number,
        message: "column {row.size + 1} has '{symbol}', but a square must be {legend}",
      }

      row.push(value)
    }

    if row.size != width {
      fail BadMap {
        line: line.number,
        message: "this row has {row.size.with_noun("square", "squares")}, but the first has {width}",
      }
    }

    rows.push(row)
  }

  Grid { width, rows }
}
