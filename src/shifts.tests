fn points(pairs: [(Int, Int)]) -> List<Point> {
  pairs.map(((x, y)) => Point { x: F64(x), y: F64(y) })
}

test "the shift that matches the most points comes first, and a partial match next" {
  targets = Targets(points([(10, 0), (20, 0), (20, 7), (50, 30), (60, 30)]), 1.0)
  peaks = targets.peaks(points([(-5, 3), (5, 3), (5, 10)]), 2)
  expect peaks.map(peak => peak.shift) == points([(15, -3), (55, 27)])
  expect peaks[0].votes > peaks[1].votes
}

test "a coarse grid gives shifts in the plan's own squares" {
  peaks = Targets(points([(400, 80)]), 4.0).peaks(points([(40, 0)]), 5)
  expect peaks.map(peak => peak.shift) == points([(360, 80)])
}

test "the most voters there can be, all in one place, don't overflow the count" {
  targets = Targets(points(List.filled_by(9, index => (index % 3, index / 3))), 1.0)
  voters = points(List.filled(most_voters, (0, 0)))
  expect targets.peaks(voters, 1) == [Peak { shift: Point { x: 1.0, y: 1.0 }, votes: 32_000 }]
}
