// Why only a change that was seen can make a trip longer or shorter.
part of trips

spec fn lists_owner(patches: [Size], survey: Survey, x: Int, y: Int) -> Bool {
  if owner_at(survey, x, y) is some(owner) { patches.has(owner) }
}

// Whether the list has every patch that the robot sweeps on its way.
spec fn lists_crossed(patches: [Size], survey: Survey, width: Int, way: [Square]) -> Bool {
  every index in 0..way.size { lists_swept(patches, survey, width, way, index) }
}

spec fn lists_swept(
  patches: [Size],
  survey: Survey,
  width: Int,
  way: [Square],
  index: Int,
) -> Bool {
  if not 0 <= index < way.size { return true }
  (from, to) = (way[max(index - 1, 0)], way[index])
  every y in min(from.y, to.y)..max(from.y, to.y) + width {
    every x in min(from.x, to.x)..max(from.x, to.x) + width { lists_owner(patches, survey, x, y) }
  }
}

// A square is clear by one outlook and not by the other only if it was seen to differ.
proof fn seen_to_differ(survey: Survey, square: Square) {
  claim if is_clear(survey, :planned, square.x, square.y)
      and not is_clear(survey, :likely, square.x, square.y) {
    owner_at(survey, square.x, square.y) is some(owner)
      and owner < survey.patches.size
      and survey.patches[owner].kind is :object
      and survey.patches[owner].squares.has(square)
      and is_added(survey.overlay.cells, square)
  }

  claim if is_clear(survey, :likely, square.x, square.y)
      and not is_clear(survey, :planned, square.x, square.y) {
    is_gone(survey.overlay.cells, square)
  }
}

spec fn has_a_square(survey: Survey, patch: Size) -> Bool {
  patch < survey.patches.size and survey.patches[patch].squares.size > 0
}

proof fn is_named(survey: Survey, patch: Size, cuts: [Cut]) {
  require has_a_square(survey, patch), survey.patches[patch].kind is :object
  require any cut in cuts { cut.patch == patch }
  claim names_an_object(cuts, survey)
}

proof fn still_a_way(
  survey: Survey,
  width: Width,
  way: [Square],
  from: Square,
  to: Square,
  crossed: [Size],
) {
  require is_way(survey, :planned, width, way, from, to), lists_crossed(crossed, survey, width, way)
  require every patch in crossed {
    if patch < survey.patches.size { survey.patches[patch].kind is not :object }
  }

  claim is_way(survey, :likely, width, way, from, to)

  prove every x: Int {
    every y: Int {
      if is_clear(survey, :planned, x, y) and lists_owner(crossed, survey, x, y) {
        is_clear(survey, :likely, x, y)
      }
    }
  } by {
    // Only an object closes a planned square, and the way crosses none.
    seen_to_differ(survey, Square { x, y })
  }
}

proof fn helped_by_what_went(trip: Trip, survey: Survey, width: Width) {
  claim if is_measured(trip, survey, width) and is_shorter(trip.now?.length, trip.planned) {
    any square: Square { is_gone(survey.overlay.cells, square) }
  }

  if every square: Square { not is_gone(survey.overlay.cells, square) } {
    prove every x: Int {
      every y: Int {
        if is_clear(survey, :likely, x, y) { is_clear(survey, :planned, x, y) }
      }
    } by {
      seen_to_differ(survey, Square { x, y })
    }

    prove every way: List<Square> {
      if is_way(survey, :likely, width, way, trip.from.square, trip.to.square) {
        is_way(survey, :planned, width, way, trip.from.square, trip.to.square)
      }
    }
  }
}
