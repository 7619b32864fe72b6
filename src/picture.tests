import ./drawings { overlay_of }
import ./grid { Square }

test "marks each kind of square" {
  drawing = """
    ########? ###..###?
    ......... #........
    ......... ???......
    ......... ###......
    ......... .........
    ......... .........
    .===...=. .......#.
    ......... .........
    ......... ...#.....
    """
  stations = [("A", 0), ("B", 3), ("dock", 8)].map(((name, x)) => Station {
    name,
    square: Square { x, y: 8 },
  })

  expect map_section(Survey([overlay_of(drawing)], 3), stations, 1, 0).lines()[1..10] == [
    "###//### ",
    ",........",
    "???......",
    "+++......",
    ".........",
    ".........",
    ".---...=.",
    ".........",
    "A..+....@",
  ]
}
