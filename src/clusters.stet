// Finds which squares hang together.
import graph { UnionFind }
import ./grid { Square, copies_of }

// Returns a label for each square. Two squares have the same label if a chain of squares joins
// them, with no link longer than `reach` in either direction. Squares that touch are 1 apart.
pub fn labels(squares: [Square], reach: Size) -> List<Size> {
  var positions = Map<Square, Size>(), sets = UnionFind()
  for position, square in squares {
    for y in -reach..=reach {
      for x in -reach..=reach {
        if positions.get(square.plus(Square { x, y })) is some(other) {
          _ = sets.union(position, other)
        }
      }
    }

    positions[square] = position
  }

  sets.labels(squares.size)
}

// Splits the squares into those clusters. Every square is in one, whatever the labels are.
pub fn split(squares: [Square], reach: Size) -> List<List<Square>> {
  claim every square: Square {
    result.sum(cluster => copies_of(square, cluster)) == copies_of(square, squares)
  }

  claim every cluster in result { cluster.size > 0 }

  var clusters = List<List<Square>>(), positions = Map<Size, Size>()
  square_labels = labels(squares, reach)
  for index, square in squares {
    invariant every other: Square {
      clusters.sum(cluster => copies_of(other, cluster)) == copies_of(other, squares[..index])
    }

    label = square_labels[index]
    if positions.get(label) is some(position) {
      clusters[position].push(square)
    } else {
      positions[label] = clusters.size
      clusters.push([square])
    }
  }

  clusters
}

// The corners of the smallest rectangle around some squares.
pub data Bounds { low: Square, high: Square }

pub fn Bounds.longest_side(self) -> Int { max(@high.x - @low.x, @high.y - @low.y) + 1 }

pub fn Bounds.has(self, square: Square) -> Bool {
  @low.x <= square.x <= @high.x and @low.y <= square.y <= @high.y
}

pub fn bounds(squares: [Square]) -> Bounds {
  require not squares.is_empty()

  var low = squares[0], high = squares[0]
  for square in squares {
    low = Square { x: min(low.x, square.x), y: min(low.y, square.y) }
    high = Square { x: max(high.x, square.x), y: max(high.y, square.y) }
  }

  Bounds { low, high }
}
