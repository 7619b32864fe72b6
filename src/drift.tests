import ./drawings { column, overlay_of }

// A drawing has a plan, a scan and the verdict on each square: + for a real change, ~ for a ghost,
// and a comma for a rough edge.
fn expect_verdicts(drawing: Str, max_drift: Size = 3) {
  overlay = overlay_of(drawing)
  verdicts = judge(overlay, max_drift)
  marks = overlay.cells.map((square, cell) => {
    agrees = cell.reading is :unseen
      or cell.tile is :outside
      or cell.tile.is_solid == (cell.reading is :blocked)
    if agrees { return '.' }
    match verdicts.at(square) {
      :change => '+'
      :ghost => '~'
      :rough_edge => Char(',')
    }
  })

  expect marks.rows.map(row => row.map(mark => "{mark}").join("")).join("\n") == column(drawing, 2)
}

test "a doubled wall is a ghost, even where it slants or skips a square" {
  expect_verdicts("""
    ################ ################ ................
    ................ ................ ................
    ................ ###.#####....... ~~~.~~~~~.......
    ................ .........####### .........~~~~~~~
    """)
}

test "a ghost is the same whether or not the wall behind it was seen" {
  expect_verdicts("""
    ######## ???????? ........
    ........ ???????? ........
    ........ ######## ~~~~~~~~
    """)
}

test "a line that's short, too far from a wall or across it is an object" {
  expect_verdicts("""
    ################ ################ ................
    ................ ...............# ...............+
    ................ #####..........# +++++..........+
    ................ ...............# ...............+
    ................ ......#######..# ......+++++++..+
    ................ ...............# ...............+
    ................ ...............# ...............+
    """)
}

test "a pallet that touches a ghost is still an object" {
  expect_verdicts("""
    ############ ############ ............
    ............ ............ ............
    ............ ############ ~~~~~~~~~~~~
    ............ ....###..... ....+++.....
    ............ ....#?#..... ....+.+.....
    """)
}

test "a thick row of pallets along a wall is an object" {
  expect_verdicts("""
    ########## ########## ..........
    .......... .########. .++++++++.
    .......... .########. .++++++++.
    .......... .########. .++++++++.
    .......... .......... ..........
    """)
}

test "a filled aisle and a shut door are objects, however narrow" {
  expect_verdicts("""
    ========....... ########....... ...............
    ........##..#.# .######.####### .++++++...++.+.
    ............... .######........ .++++++........
    ========....... ########....... ...............
    """)
}

test "a wall that's drawn in the wrong place is a ghost on both sides" {
  expect_verdicts("""
    ........ ........ ........
    ######## ........ ~~~~~~~~
    ........ ........ ........
    ........ ######## ~~~~~~~~
    """)
}

test "a rack that's drawn in the wrong place isn't removed" {
  expect_verdicts("""
    ........ ........ ........
    ======== ........ ~~~~~~~~
    ======== ........ ~~~~~~~~
    ======== ######## ........
    ======== ???????? ........
    """)
}

test "a rack is removed even if a wall or another rack is close by" {
  expect_verdicts("""
    ######## ######## ........
    ======== ........ ++++++++
    ........ ........ ........
    ======== ........ ++++++++
    ........ ........ ........
    ======== ######## ........
    """)
}

test "a rack is removed even if another wall's ghost is close by" {
  expect_verdicts("""
    ======== ........ ++++++++
    ======== ........ ++++++++
    ........ ........ ........
    ........ ######## ~~~~~~~~
    ........ ........ ........
    ######## ######## ........
    """)
}

test "a gap of two squares in a wall is real" {
  expect_verdicts("""
    ...... ...... ......
    ###### ##..## ..++..
    ...... ...... ......
    """)
}

test "bumps and dents that are one square deep are rough edges" {
  expect_verdicts("""
    ########## ########## ..........
    ########## ######..## ......,,..
    #......... ##.##..... .,.,,.....
    #......... #......... ..........
    """)
}

test "with no drift allowed, every difference is real" {
  expect_verdicts(
    """
      ######## ###.#### ...+....
      ........ #....... +.......
      ........ ######## ++++++++
      """,
    max_drift: 0,
  )
}

test "a drift that's larger than the plan finds no ghost, and takes no time" {
  expect_verdicts("###### ###### ......\n...... ...... ......\n...... ###### ++++++", 1 << 50)
}

test "what stands in front of a shut door isn't taken for the wall's double" {
  expect_verdicts("""
    ............. ....######... ....++++++...
    ####......### ############# ....++++++...
    """)
  expect_verdicts("""
    ............. ...######.... ...++++++....
    ............. ...######.... ...++++++....
    ####...###### ############# ....+++......
    """)
}

test "the doubled line in front of a wider door may join it, but never hides it" {
  expect_verdicts("""
    .......................... ########################## ~~~~~~~~~~++++++~~~~~~~~~~
    #######............####### ########################## .......++++++++++++.......
    """)
}

test "a ghost skips its wall's doorway, so the double of a short stub is part of it" {
  expect_verdicts("""
    ##....######## ##....######## ..............
    .............. .............. ..............
    .............. ##....######## ~~....~~~~~~~~
    """)
  expect_verdicts("""
    ###....### .......... ~~~....~~~
    .......... .......... ..........
    .......... ###....### ~~~....~~~
    """)
}

test "a doorway doesn't make a ghost of the boxes on each side of it" {
  expect_verdicts("""
    ####......#### ####......#### ..............
    .............. .............. ..............
    .............. ..##......###. ..++......+++.
    """)
}

test "a pallet doesn't make an object of a short double, or join it" {
  expect_verdicts("""
    ########## ########## ..........
    #......... #......... ..........
    #......... #######... .~~~~~~...
    #......... #......... ..........
    #......... ####...... .+++......
    #......... ####...... .+++......
    #......... ####...... .+++......
    #......... ####...... .+++......
    #......... ####...... .+++......
    #......... ####...... .+++......
    """)
}

test "a bulge in a thick double is no pallet" {
  expect_verdicts("""
    ############ ############ ............
    ............ ############ ~~~~~~~~~~~~
    ............ ############ ~~~~~~~~~~~~
    ............ ....###..... ....~~~.....
    """)
}
