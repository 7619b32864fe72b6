// What the claims mean by a way between two stations, and by the shortest. None of this is run.
import ./floor { Outlook, fits }
import ./grid { Square }
import ./route { is_over, steps_between }
import ./survey { Survey }

// A diagonal step sweeps the two positions beside it too.
pub spec fn can_move(
  survey: Survey,
  outlook: Outlook,
  width: Int,
  from: Square,
  to: Square,
) -> Bool {
  steps_between(from, to) == 1
    and fits(survey, outlook, width, to.x, to.y)
    and fits(survey, outlook, width, from.x, to.y)
    and fits(survey, outlook, width, to.x, from.y)
}

pub spec fn is_way(
  survey: Survey,
  outlook: Outlook,
  width: Int,
  positions: [Square],
  from: Square,
  to: Square,
) -> Bool {
  positions.size > 0
    and is_over(positions[0], width, from)
    and is_over(positions[positions.size - 1], width, to)
    and fits(survey, outlook, width, positions[0].x, positions[0].y)
    and every index in 1..positions.size {
      can_move(survey, outlook, width, positions[index - 1], positions[index])
    }
}

// In tenths of a square.
pub spec fn length_along(positions: [Square]) -> Int {
  claim 10 * max(positions.size - 1, 0) <= result <= 14 * max(positions.size - 1, 0)

  if positions.size < 2 { return 0 }
  is_diagonal = positions[0].x != positions[1].x and positions[0].y != positions[1].y
  (if is_diagonal { 14 } else { 10 }) + length_along(positions[1..])
}

// Whether this is the length of the shortest way, or is none and there's no way at all.
pub spec fn is_shortest(
  length: Int?,
  survey: Survey,
  outlook: Outlook,
  width: Int,
  from: Square,
  to: Square,
) -> Bool {
  is_lower_bound(length, survey, outlook, width, from, to)
    and if length is some(least) {
      any way: List<Square> {
        is_way(survey, outlook, width, way, from, to) and length_along(way) == least
      }
    }
}

pub spec fn is_lower_bound(
  length: Int?,
  survey: Survey,
  outlook: Outlook,
  width: Int,
  from: Square,
  to: Square,
) -> Bool {
  every way: List<Square> {
    if is_way(survey, outlook, width, way, from, to) {
      length is some(least) and least <= length_along(way)
    }
  }
}
