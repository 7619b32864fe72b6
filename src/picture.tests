import ./drawings { overlay_of }
import ./plan as plans

test "marks each kind of square" {
  drawing = """
    ########? ###..###?
    ......... #........
    ......... ???......
    ......... ###......
    ......... .........
    ......... .........
    .===...=. .......#.
    ......... .........
    ......... ...#.....
    """
  stations =
    plans.parse("{".........\n".repeat(9)}station A 0,8\nstation dock 8,8\nstation B 3,8").stations
  expect map_section(Survey([overlay_of(drawing)], 3), stations, 1, 0).lines()[1..10] == [
    "###//### ",
    ",........",
    "???......",
    "+++......",
    ".........",
    ".........",
    ".---...=.",
    ".........",
    "A..+....@",
  ]
}
