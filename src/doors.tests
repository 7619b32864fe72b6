import ./drawings { column, overlay_of }

// A drawing has a plan, a scan, and a + for each square of a shut door. It's tried both as it is
// and with its rows as columns.
pub fn expect_doors(drawing: Str) {
  expect door_marks(drawing) == column(drawing, 2)
  [plan, scan, marks] = [0, 1, 2].map(index => transposed(column(drawing, index))) else panic("3")
  flipped = List.filled_by(plan.size, y => "{plan[y]} {scan[y]}").join("\n")
  expect door_marks(flipped) == marks.join("\n")
}

fn transposed(text: Str) -> List<Text> {
  rows = text.lines()
  List.filled_by(rows[0].size, x => rows.map(row => row[x..x + 1]).join(""))
}

fn door_marks(drawing: Str) -> Text {
  overlay = overlay_of(drawing)
  squares = shut_door_squares(overlay)
  marks = overlay.cells.map((square, _) => squares.has(square))
  marks.rows.map(row => row.map(is_door => if is_door { "+" } else { "." }).join("")).join("\n")
}

test "a doorway is shut only if it has no free or unseen gap" {
  expect_doors("""
    ##...##...##...##.## ########.####?###### ..+++............+..
    """)
}

test "a door in a thick wall may be jagged, or hide what's behind it" {
  expect_doors("""
    ####...#...#...# #####..######..# ....+...+++.....
    ####...#...#...# ####?###???#?..# .....++.........
    ####...#...#...# ####???#???#?### ................
    """)
}

test "a door may be rounded out of its doorway, if most of it is inside" {
  expect_doors("""
    ................. ....#.....##..... ....+............
    ##.....##....#### ####.#.###..##### ..++.+...........
    ................. ......#.......... ......+..........
    """)
}

test "a doubled wall in front of a doorway doesn't shut it, even if its sides are rough" {
  expect_doors("""
    ..................... ##################### .....................
    ##...##..##.##...#### ##...###.##.###.##### .....................
    """)
}

test "a door in a doorway with steps may meet a side at just a corner" {
  expect_doors("""
    ###.....###...####....### ###.###.##########.##.### ....+++....+++...........
    ####...#####...####...### ####...#####...####...### .........................
    """)
}
