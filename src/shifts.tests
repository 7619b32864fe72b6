import random

fn squares(pairs: [(Int, Int)]) -> List<Square> { pairs.map(((x, y)) => Square { x, y }) }

test "the shift that matches the most points comes first, and a partial match next" {
  var values = grid.filled(70, 40, u8(0))
  for square in squares([(10, 0), (20, 0), (20, 7), (50, 30), (60, 30)]) { values.set(square, 1) }
  var tally = Tally(Bounds { low: Square { x: -20, y: -20 }, high: Square { x: 80, y: 50 } })
  tally.add(squares([(-5, 3), (5, 3), (5, 10)]), Target(values), weight: 1)
  expect tally.peaks(2) == [
    Rated { shift: Square { x: 15, y: -3 }, rating: 3.0 },
    Rated { shift: Square { x: 55, y: 27 }, rating: 2.0 },
  ]
}

fn random_square(edit rng: random.Rng) -> Square {
  Square { x: rng.between(-6, 6), y: rng.between(-6, 6) }
}

fn random_values(edit rng: random.Rng) -> Grid<u8> {
  grid.filled(rng.between(1, 8), rng.between(1, 8), 0).map((_, _) => u8(rng.below(3)))
}

test "the peaks are just those that trying each shift in turn would find" (seed: Int) {
  var rng = random.new(seed)
  values = random_values(edit rng)
  points = List.filled_by(rng.between(1, 12), _ => random_square(edit rng))
  (low, weight, count) = (random_square(edit rng), rng.between(1, 5), rng.between(1, 30))
  scores = grid.filled(rng.between(1, 12), rng.between(1, 12), 0).map((place, _) => {
    weight * points.sum(point => Int(values.get(point.plus(low).plus(place)) else 0))
  })

  expected = scores
    .squares_where(
      (place, score) => grid.around.all(step => (scores.get(place.plus(step)) else 0) <= score)
    )
    .map(place => Rated { shift: low.plus(place), rating: F64(scores.at(place)) })
    .sorted_by(peak => -peak.rating)
  var tally =
    Tally(Bounds { low, high: low.plus(Square { x: scores.width - 1, y: scores.height() - 1 }) })
  tally.add(points, Target(values), weight)
  expect tally.peaks(count) == expected.first_items(count)
}

// A scan gives up to 2,000 edges and 2,000 free squares, and each is weighted by the other's count.
test "the most points there can be, all in one place, don't overflow the score" {
  (origin, target) = (Square { x: 0, y: 0 }, Target(grid.filled(3, 3, u8(10))))
  var tally = Tally(Bounds { low: origin, high: origin })
  for _ in 0..2 { tally.add(List.filled(2000, origin), target, weight: 2000) }
  expect tally.peaks(1) == [Rated { shift: origin, rating: 80_000_000.0 }]
}

test "the best of two tallies are just those that trying each shift in turn would find" (
  seed: Int,
) {
  var rng = random.new(seed)
  values = random_values(edit rng)
  (one, other, low) = (random_square(edit rng), random_square(edit rng), random_square(edit rng))
  (places, count) = (grid.filled(rng.between(1, 12), rng.between(1, 12), 0), rng.between(1, 30))
  expected = places
    .squares_where((_, _) => true)
    .map(place => low.plus(place))
    .map(shift => {
      lead = Int(values.get(one.plus(shift)) else 0) - Int(values.get(other.plus(shift)) else 0)
      Rated { shift, rating: F64(lead) }
    })
    .sorted_by(rated => -rated.rating)
  high = low.plus(Square { x: places.width - 1, y: places.height() - 1 })
  var first = Tally(Bounds { low, high }), second = Tally(Bounds { low, high })
  first.add([one], Target(values), weight: 1)
  second.add([other], Target(values), weight: 1)
  expect best_of_both(first, second, count, (a, b) => F64(a - b)) == expected.first_items(count)
}
