import ./scan as scans

fn blocked_in(drawing: Str) -> List<Square> {
  scans.parse(drawing).squares_where((_, reading) => reading is :blocked)
}

test "joins squares that touch at a side or a corner, and bridges a gap if it reaches further" {
  squares = blocked_in("#.#.#...#\n.#..#....")
  expect split(squares, 1).map(cluster => cluster.size) == [3, 2, 1]
  expect split(squares, 2).map(cluster => cluster.size) == [5, 1]
}

test "finds the rectangle around squares" {
  expect bounds(blocked_in("..#.\n.#..\n...#"))
    == Bounds { low: Square { x: 1, y: 0 }, high: Square { x: 3, y: 2 } }
}
