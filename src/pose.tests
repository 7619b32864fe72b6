test "turns clockwise and then shifts" {
  placement = Pose { degrees: 90.0, shift: Point { x: 10.0, y: 1.0 } }.placement()
  expect placement.onto_plan(Square { x: 3, y: 2 }) == Square { x: 8, y: 4 }
  expect placement.onto_scan(Square { x: 8, y: 4 }) == Square { x: 3, y: 2 }
}

test "reads what it prints" { expect Pose.read("-12.5,3,0.25")?.text() == "-12.5,3,0.25" }

test "refuses a pose that's incomplete or out of range" {
  expect Pose.read(each("", "1,2", "1,2,3,4", "a,0,0", "361,0,0", "NaN,0,0", "0,1e300,0")) is none
}
