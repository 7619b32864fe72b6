// Compares each trip between two stations on the plan with the same trip now.
import parallel
import ./floor as floors { Floor }
import ./grid { Square }
import ./plan { Station }
import ./route { OpenRoute, Width }
import ./search { Length, Rules, Search, length_of }
import ./survey { Survey }

// The best route as things most likely are: with the real changes, and otherwise as planned.
pub data Likely {
  length: Length,
  crosses_unseen: Bool,
  patches: List<Size>,  // those that it drives over
}

pub data Trip {
  from: Station,
  to: Station,
  planned: Length?,
  now: Likely?,
  open: OpenRoute?,  // This may be longer than the likely route, since it takes nothing on trust.
}

pub type Change =
  | same
  | longer(Length)
  | shorter(Length)
  | impossible
  | newly_possible
  | never_possible

pub fn Trip.change(self) -> Change {
  match (@planned, @now?.length) {
    (none, none) => :never_possible
    (none, some(_)) => :newly_possible
    (some(_), none) => :impossible
    (some(planned), some(now)) if now > planned => :longer(now - planned)
    (some(planned), some(now)) if now < planned => :shorter(planned - now)
    (some(_), some(_)) => :same
  }
}

const on_plan = Rules { forbidden: floors.planned_solid, avoided: floors.object }
const likely = Rules { forbidden: floors.solid | floors.object, avoided: floors.doubt }
const confirmed = Rules { forbidden: floors.solid | floors.object | floors.doubt }

// Returns a trip for each pair of stations.
pub fn find(survey: Survey, stations: [Station], width: Width) -> List<Trip> {
  floor = Floor(survey, width)
  parallel
    .filled_by(max(stations.size - 1, 0), index => {
      trips_from(survey, floor, width, stations[index], stations[index + 1..])
    })
    .flat_map(trips => trips)
}

fn trips_from(
  survey: Survey,
  floor: Floor,
  width: Width,
  from: Station,
  goals: [Station],
) -> List<Trip> {
  planned = Search(floor, on_plan, from.square)
  now = Search(floor, likely, from.square)
  sure = Search(floor, confirmed, from.square)
  goals.map(to => Trip {
    from,
    to,
    planned: planned.route_to(to.square).map(positions => length_of(positions)),
    now: now.route_to(to.square).map(positions => describe(survey, width, positions)),
    open: sure.route_to(to.square).map(positions => {
      route.confirm(survey.overlay.cells, width, positions, from.square, to.square)
        else panic("the search keeps to squares that were seen free")
    }),
  })
}

fn describe(survey: Survey, width: Width, positions: [Square]) -> Likely {
  var patches = Set<Size>(), crosses_unseen = false
  for index, to in positions {
    from = positions[max(index - 1, 0)]
    for y in min(from.y, to.y)..max(from.y, to.y) + width {
      for x in min(from.x, to.x)..max(from.x, to.x) + width {
        if survey.owners.at(Square { x, y }) is some(patch) { patches.add(patch) }
        if survey.overlay.cells.at(Square { x, y }).reading is :unseen { crosses_unseen = true }
      }
    }
  }

  Likely { length: length_of(positions), crosses_unseen, patches: patches.keys() }
}
