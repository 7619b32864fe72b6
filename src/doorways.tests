// These find out which gaps are doorways, by drawing a door across each.
import ./doors { expect_doors }

test "a post between doors is part of their wall, but a row of pillars is no wall" {
  expect_doors("""
    ##..#..#..## ############ ..++.++.++..
    ............ ............ ............
    .#..#..#..#. .##########. ............
    """)
}

test "a gap between racks, or in front of the outside, is no doorway" {
  expect_doors("==..==..##.?## ############## ..............")
}

test "a door may close a closet, or be beside a wall that crosses its own" {
  expect_doors("""
    ..####....#..... ..####....#..... ................
    ..#..#....#..... ..#..#....#..... ................
    ###..######..### ################ ...++......++...
    ..........#..... ..........#..... ................
    """)
}

test "a door may close a corridor" {
  expect_doors("""
    ..#..#.. ..#..#.. ........
    ###..### ######## ...++...
    ..#..#.. ..#..#.. ........
    """)
}

test "a line across a room is no door, even if the next rooms' walls are in line with it" {
  expect_doors("""
    ..########.. ..########.. ............
    ..#......#.. ..########.. ............
    ###......### ############ ............
    ..#......#.. ..########.. ............
    """)
}

test "a line across a room with cut corners is no door" {
  expect_doors("""
    ....#####.... ....#####.... .............
    ..###...###.. ..#########.. .............
    ###.......### ############# .............
    """)
}

test "a line between pillars that are set against a wall is no door, however wide they are" {
  expect_doors("""
    ############## ############## ..............
    .#####..#####. ############## ..............
    .#####..#####. ############## ..............
    .............. .............. ..............
    """)
}

test "a line between the end of a wall and the side of another is no door" {
  expect_doors("""
    ######### ######### .........
    ......... ######### .........
    ..#...#.. ######### .........
    ..#...#.. ..#...#.. .........
    """)
}

test "a door may be anywhere between the posts of its frame, however near the next wall is" {
  expect_doors("""
    ###################### ###################### ......................
    ...................... ...................... ......................
    ..#...#.#...#..#...#.. ..#####.#...#..##..#.. ...+++..........+.....
    ###...###...####...### ###...##########.#.### .........+++.....+....
    ..#...#.#...#..#...#.. ..#...#.#...#..#..##.. ..................+...
    ...................... ...................... ......................
    ###################### ###################### ......................
    """)
}

test "a post between two framed doors is part of their wall" {
  expect_doors("""
    ..#...#...#.. ..#...#####.. .......+++...
    ###...#...### #######...### ...+++.......
    ..#...#...#.. ..#...#...#.. .............
    """)
}

test "the floor between posts that stand far out, or far back, is no part of the doorway" {
  expect_doors("""
    ..#..#................ ..####................ ......................
    ..#..#................ ..#..#................ ......................
    ..#..#................ ..#..#................ ......................
    ..#..#....#........#.. ..#..#....##########.. ......................
    ###..#########..###### ###..#########..###### ......................
    """)
}

test "the corner of a room is no frame, even if another door is near" {
  expect_doors("""
    .#......# .#......# .........
    .#......# .#......# .........
    ........# ........# .........
    .#......# .######## .........
    ###....## ###....## .........
    """)
}
