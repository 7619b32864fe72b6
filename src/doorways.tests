import ./drawings { column, overlay_of, plan_of }

// A drawing has a plan, a scan, and a + for each square of a shut door. It's tried both as it is
// and with its rows as columns.
fn expect_doors(drawing: Str) {
  expect door_marks(drawing) == column(drawing, 2)
  [plan, scan, marks] = [0, 1, 2].map(index => transposed(column(drawing, index))) else panic("3")
  turned = List.filled_by(plan.size, y => "{plan[y]} {scan[y]}").join("\n")
  expect door_marks(turned) == marks.join("\n")
}

fn transposed(text: Str) -> List<Text> {
  rows = text.lines()
  List.filled_by(rows[0].size, x => rows.map(row => row[x..x + 1]).join(""))
}

fn door_marks(drawing: Str) -> Text {
  tiles = plan_of(drawing).tiles
  squares = find(overlay_of(drawing), tiles).shut.flat_map(door => door.squares)
  marks = tiles.map((square, _) => squares.has(square))
  marks.rows.map(row => row.map(is_door => if is_door { "+" } else { "." }).join("")).join("\n")
}

test "a doorway is shut only if it has no free or unseen gap" {
  expect_doors("""
    ##...##...##...##.## ########.####?###### ..+++............+..
    """)
}

test "a door in a thick wall may be jagged, or hide what's behind it" {
  expect_doors("""
    ####...#...#...# #####..######..# ....+...+++.....
    ####...#...#...# ####?###???#?..# .....++.........
    ####...#...#...# ####???#???#?### ................
    """)
}

test "a door may be rounded out of its doorway, if most of it is inside" {
  expect_doors("""
    ................. ....#.....##..... ....+............
    ##.....##....#### ####.#.###..##### ..++.+...........
    ................. ......#.......... ......+..........
    """)
}

test "a doubled wall in front of a doorway doesn't shut it, even if its sides are rough" {
  expect_doors("""
    ..................... ##################### .....................
    ##...##..##.##...#### ##...###.##.###.##### .....................
    """)
}

test "a post between doors is part of their wall, but a row of pillars is no wall" {
  expect_doors("""
    ##..#..#..## ############ ..++.++.++..
    ............ ............ ............
    .#..#..#..#. .##########. ............
    """)
}

test "a gap between racks, or in front of the outside, is no doorway" {
  expect_doors("==..==..##.?## ############## ..............")
}

test "a door may close a closet, or be beside a wall that crosses its own" {
  expect_doors("""
    ..####....#..... ..####....#..... ................
    ..#..#....#..... ..#..#....#..... ................
    ###..######..### ################ ...++......++...
    ..........#..... ..........#..... ................
    """)
}

test "a door may close a corridor" {
  expect_doors("""
    ..#..#.. ..#..#.. ........
    ###..### ######## ...++...
    ..#..#.. ..#..#.. ........
    """)
}

test "a line across a room is no door, even if the next rooms' walls are in line with it" {
  expect_doors("""
    ..########.. ..########.. ............
    ..#......#.. ..########.. ............
    ###......### ############ ............
    ..#......#.. ..########.. ............
    """)
}

test "a line across a room with cut corners is no door" {
  expect_doors("""
    ....#####.... ....#####.... .............
    ..###...###.. ..#########.. .............
    ###.......### ############# .............
    """)
}

test "a line between pillars that are set against a wall is no door, however wide they are" {
  expect_doors("""
    ############## ############## ..............
    .#####..#####. ############## ..............
    .#####..#####. ############## ..............
    .............. .............. ..............
    """)
}

test "a line between the end of a wall and the side of another is no door" {
  expect_doors("""
    ######### ######### .........
    ......... ######### .........
    ..#...#.. ######### .........
    ..#...#.. ..#...#.. .........
    """)
}

test "a door may be anywhere between the posts of its frame, however near the next wall is" {
  expect_doors("""
    ###################### ###################### ......................
    ...................... ...................... ......................
    ..#...#.#...#..#...#.. ..#####.#...#..##..#.. ...+++..........+.....
    ###...###...####...### ###...##########.#.### .........+++.....+....
    ..#...#.#...#..#...#.. ..#...#.#...#..#..##.. ..................+...
    ...................... ...................... ......................
    ###################### ###################### ......................
    """)
}

test "a post between two framed doors is part of their wall" {
  expect_doors("""
    ..#...#...#.. ..#...#####.. .......+++...
    ###...#...### #######...### ...+++.......
    ..#...#...#.. ..#...#...#.. .............
    """)
}

test "a door in a doorway with steps may meet a side at just a corner" {
  expect_doors("""
    ###.....###...####....### ###.###.##########.##.### ....+++....+++...........
    ####...#####...####...### ####...#####...####...### .........................
    """)
}

test "the floor between posts that stand far out, or far back, is no part of the doorway" {
  expect_doors("""
    ..#..#................ ..####................ ......................
    ..#..#................ ..#..#................ ......................
    ..#..#................ ..#..#................ ......................
    ..#..#....#........#.. ..#..#....##########.. ......................
    ###..#########..###### ###..#########..###### ......................
    """)
}

test "the corner of a room is no frame, even if another door is near" {
  expect_doors("""
    .#......# .#......# .........
    .#......# .#......# .........
    ........# ........# .........
    .#......# .######## .........
    ###....## ###....## .........
    """)
}
