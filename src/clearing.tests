import random
import ./drawings { overlay_of, random_drawing }
import ./model

test "the length with any choice of objects cleared matches a plain model" (seed: Int) {
  var rng = random.new(seed)
  (survey, width) =
    (Survey([overlay_of(random_drawing(seed, 11, 8))], rng.below(4)), rng.between(1, 3))
  squares = survey.overlay.cells.squares_where((_, cell) => cell.tile is :floor)
  from = rng.choice(squares) else return
  floor = Floor(survey, width)
  var clearing = Clearing(survey, floor, from)
  for to in rng.sample(squares, min(squares.size, 3)) {
    patches: List<Size> = List.filled_by(survey.patches.size, patch => patch)
    cleared = patches.filter(_ => rng.chance(0.5))
    expect clearing.length_to(to, cleared)
      == model.shortest(width, from, to, square => model.is_clear_now(survey, square, cleared))
  }
}
