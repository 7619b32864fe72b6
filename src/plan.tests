test "reads tiles, and stations that are drawn or listed" {
  plan = parse("#=?\nB.A\nstation dock 1,1\n")
  expect plan.tiles.rows == [[:wall, :shelving, :outside], [:floor, :floor, :floor]]
  expect plan.stations.map(station => "{station.name} {station.square}")
    == ["A 2,1", "B 0,1", "dock 1,1"]
}

test "refuses a name that's used twice" {
  expect parse(each("A.\n.A", "A.\nstation A 1,0")) fails BadMap {
    line: 2,
    message: "there's already a station A",
  }
}

test "refuses a station that isn't on the floor" {
  place = each("1,0", "2,0", "3,0", "4,0", "-1,0", "0,9223372036854775807")
  expect parse(".#=?\nstation dock {place}") fails BadMap {
    line: 2,
    message: "station dock isn't on the plan's floor",
  }
}

test "refuses a station line that's malformed" {
  rest = each("dock", "dock 1", "dock 1,x", "dock 0,0 more", "do\u{1b}ck 0,0")
  expect parse("..\nstation {rest}") fails BadMap { line: 2, message: "expected station NAME X,Y" }
}
