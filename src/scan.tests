import ./grid { BadMap, Square }

test "reads free, blocked and unseen squares" {
  scan = parse(".#?\n??.\n")
  expect scan.rows == [[:free, :blocked, :unseen], [:unseen, :unseen, :free]]
  expect scan.get(Square { x: 1, y: 0 }) == :blocked
  expect scan.get(Square { x: each(-1, 3), y: 0 }) is none
  expect scan.get(Square { x: 0, y: each(-1, 2) }) is none
}

test "ignores a byte-order mark, CR LF, blank lines and spaces around a row" {
  expect parse("\u{feff}.#\r\n\r\n  ?. \r\n").rows == parse(".#\n?.").rows
}

test "says where a scan is wrong" {
  expect parse("\n \n") fails BadMap { line: none, message: "there's no grid in it" }
  expect parse("..\n\n.") fails BadMap {
    line: 3,
    message: "this row has 1 square, but the first has 2",
  }

  expect parse(".é") fails BadMap {
    line: 1,
    message: "column 2 has 'é', but a square must be '.', '#' or '?'",
  }
}
