import random
import ./drawings { kind_at }
import ./model { is_clear_now, shortest }
import ./passes { any_passes, random_passes, with_free }
import ./search { length_of }
import ./survey { Survey }
import ./trips

test "a trip is as long as if the specks weren't there, and its open route is as if they were" (
  seed: Int,
) {
  var rng = random.new(seed)
  (passes, width) = (random_passes(seed), rng.between(1, 2))
  survey = Survey(passes.overlays(), passes.max_drift, rng.between(1, 5))
  for trip in trips.find(survey, passes.stations, width) {
    (from, to) = (trip.from.square, trip.to.square)
    expect trip.now?.length
      == shortest(width, from, to, square => is_clear_now(survey, square, cleared: []))
    expect trip.cuts.all(cut => survey.patches[cut.patch].kind is :object)
    expect trip.open.map(open => length_of(open.positions)) == shortest(width, from, to, square => {
      cell = survey.overlay.at(square)
      cell.reading is :free
        and not cell.is_partly_free
        and cell.tile is not :wall
        and is_clear_now(survey, square, cleared: [])
    })
  }
}

fn speck_squares(survey: Survey) -> List<Square> {
  survey.patches.filter(patch => patch.kind is :speck).flat_map(patch => patch.squares)
}

test "no trip is worse than if the robot had seen the specks' squares free" (seed: Int) {
  var rng = random.new(seed)
  (passes, width, max_speck) = (any_passes(seed), rng.between(1, 2), rng.between(1, 6))
  survey = Survey(passes.overlays(), passes.max_drift, max_speck)
  specks = speck_squares(survey)
  swept = Survey(with_free(passes.overlays(), specks), passes.max_drift, max_speck)
  without = trips.find(swept, passes.stations, width)
  for index, trip in trips.find(survey, passes.stations, width) {
    if without[index].now is some(best) {
      expect trip.now is some(now) and now.length <= best.length
    }
  }

  // More may have been found gone beside something that was a speck before the later scans.
  for square in passes.tiles.squares_where((square, _) => not specks.has(square)) {
    expect kind_at(survey, square) == kind_at(swept, square)
      or kind_at(survey, square) is some(:removed_shelving | :opening)
  }
}
