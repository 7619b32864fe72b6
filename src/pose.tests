test "turns clockwise and then shifts" {
  placement = Pose { degrees: 90.0, shift: Point { x: 10.0, y: 1.0 } }.placement()
  expect placement.onto_plan(Square { x: 3, y: 2 }) == Square { x: 8, y: 4 }
  expect placement.onto_scan(Square { x: 8, y: 4 }) == Square { x: 3, y: 2 }
}

test "reads what it prints" { expect Pose.read("-12.5,3,0.25")?.text() == "-12.5,3,0.25" }

test "refuses a pose that's incomplete or out of range" {
  expect Pose.read(each("", "1,2", "1,2,3,4", "a,0,0", "361,0,0", "NaN,0,0", "0,1e300,0")) is none
}

test "a scan gets its own last pose, or else the last with no number" {
  poses =
    ["2:1,0,0", "2,0,0", "2:3,0,0", "4,0,0", "3:5,0,0"].filter_map(text => GivenPose.read(text))
  expect [1, 2, 3].map(scan => given_for(scan, poses)?.degrees) == [4.0, 3.0, 5.0]
  expect given_for(1, poses[..1]) is none
}

test "refuses a numbered pose with no number, or no pose" {
  expect GivenPose.read(each(":0,0,0", "x:0,0,0", "1.5:0,0,0", "1:", "1:0,0", "1:2:0,0,0")) is none
}
