// Compares each trip between two stations on the plan with the same trip now.
import parallel
import ./floor as floors { Floor }
import ./grid { Square }
import ./plan { Station }
import ./route { OpenRoute, Width }
import ./search { Length, Rules, Search, is_answer, length_of }
import ./survey { Survey }
import ./ways { is_shortest, length_along }

// The best route as things most likely are: with the real changes, and otherwise as planned.
pub data Likely {
  length: Length,
  crosses_unseen: Bool,
  patches: List<Size>,  // those that it drives over
}

// An object that cuts a trip, and how much of the detour is due to it. That's 0 if there's no
// route.
pub data Cut { patch: Size, delay: Length }

pub data Trip {
  from: Station,
  to: Station,
  planned: Length?,
  now: Likely?,
  open: OpenRoute?,  // This may be longer than the likely route, since it takes nothing on trust.
  cuts: List<Cut> = [],
}

pub type Change =
  | same
  | longer(Length)
  | shorter(Length)
  | impossible
  | newly_possible
  | never_possible

pub fn Trip.change(self) -> Change {
  match (@planned, @now?.length) {
    (none, none) => :never_possible
    (none, some(_)) => :newly_possible
    (some(_), none) => :impossible
    (some(planned), some(now)) if now > planned => :longer(now - planned)
    (some(planned), some(now)) if now < planned => :shorter(planned - now)
    (some(_), some(_)) => :same
  }
}

const on_plan = Rules { outlook: :planned, avoided: floors.object }
const least_blocked = Rules { ..on_plan, avoids_first: true }
const likely = Rules { outlook: :likely, avoided: floors.doubt }
const confirmed = Rules { outlook: :confirmed }

pub fn Trip.is_cut(self) -> Bool { @change() is :longer(_) | :impossible }

type Site { survey: read Survey, width: Width, floor: Floor, lost: Map<Size, List<Size>> }
  claim identical(@floor.survey, @survey) and @floor.robot_width == @width
  claim @floor.shows(@survey, @width)

spec fn has_room_if_open(trip: Trip, survey: Survey, width: Int) -> Bool {
  open = trip.open else return true
  route.is_drivable(survey.overlay.cells, width, open.positions, trip.from.square, trip.to.square)
}

// Each length is that of the shortest way, and is missing only if there's no way.
spec fn is_measured(trip: Trip, survey: Survey, width: Int) -> Bool {
  (from, to) = (trip.from.square, trip.to.square)
  is_shortest(trip.planned, survey, :planned, width, from, to)
    and is_shortest(trip.now?.length, survey, :likely, width, from, to)
    and if trip.open is some(open) {
      is_shortest(length_along(open.positions), survey, :confirmed, width, from, to)
    } else {
      is_shortest(none, survey, :confirmed, width, from, to)
    }
}

// Returns a trip for each pair of stations.
pub fn find(survey: Survey, stations: [Station], width: Width) -> List<Trip> {
  require stations.all(station => survey.overlay.cells.has(station.square))

  claim every trip in result { has_room_if_open(trip, survey, width) }
  claim every trip in result { is_measured(trip, survey, width) }
  claim every second in 0..stations.size {
    every first in 0..second {
      any trip in result { trip.from == stations[first] and trip.to == stations[second] }
    }
  }

  floor = Floor(survey, width)
  lost = floor.positions_lost_to(survey)
  site = Site { survey, width, floor, lost }
  parallel
    .filled_by(max(stations.size - 1, 0), index => {
      site.trips_from(stations[index], stations[index + 1..])
    })
    .flat_map(trips => trips)
}

spec fn Site.has(self, station: Station) -> Bool { @survey.overlay.cells.has(station.square) }

fn Site.trips_from(self, from: Station, goals: [Station]) -> List<Trip> {
  proved require @has(from) and every to in goals { @has(to) }

  claim every trip in result { has_room_if_open(trip, @survey, @width) }
  claim every trip in result { is_measured(trip, @survey, @width) }
  claim result.size == goals.size
    and every index, trip in result { trip.from == from and trip.to == goals[index] }

  planned_routes = @routes(on_plan, from, goals)
  sure_routes = @routes(confirmed, from, goals)
  var now = Search(@floor, likely, from.square), trips = List<Trip>()
  for index, to in goals {
    trips.push(Trip {
      from,
      to,
      planned: planned_routes[index].map(positions => length_of(positions)),
      now: now.route_to(to.square).map(positions => @describe(positions)),
      open: sure_routes[index].map(positions => {
        route.confirm(@survey.overlay.cells, @width, positions, from.square, to.square)
          else panic("the search keeps to squares that were seen free")
      }),
    })
  }

  @blame_alone(edit trips, edit now)
  has_impossible = trips.any(trip => trip.change() is :impossible)
  reopened_routes = if has_impossible { @routes(least_blocked, from, goals) } else { [] }
  for index, edit trip in trips {
    match trip.change() {
      :longer(detour) => @blame_together(edit trip, planned_routes[index], detour)
      :impossible => @blame_together(edit trip, reopened_routes[index], 0)
      :same | :shorter(_) | :newly_possible | :never_possible => {}
    }
  }

  trips
}

fn Site.routes(self, rules: Rules, from: Station, goals: [Station]) -> List<List<Square>?> {
  proved require @has(from) and every to in goals { @has(to) }

  claim result.size == goals.size
  claim every index, found in result {
    is_answer(found, @floor, rules, from.square, goals[index].square)
  }

  search = Search(@floor, rules, from.square)
  goals.map(to => search.route_to(to.square))
}

// An object cuts a trip if clearing it alone would help. That finds both of two shut doors, when
// the planned route used only one.
fn Site.blame_alone(self, edit trips: List<Trip>, edit now: Search) {
  claim trips.size == old trips.size
  claim every index, trip in trips {
    identical(trip, Trip { ..(old trips)[index], cuts: trip.cuts })
  }

  cut = List.filled_by(trips.size, index => index).filter(index => trips[index].is_cut())
  if cut.is_empty() { return }
  goals = cut.map(index => trips[index].to.square)
  for patch, positions in @lost {
    for goal, length in now.lengths_if_cleared(positions, goals) {
      edit trip = trips[cut[goal]]
      match (trip.planned, trip.now?.length, length) {
        (some(planned), some(before), some(after)) if after < before =>
          trip.cuts.push(Cut { patch, delay: before - max(after, planned) })
        (_, none, some(_)) => trip.cuts.push(Cut { patch, delay: 0 })
        else => {}
      }
    }
  }
}

// Two objects in one aisle both cut a trip, though clearing either alone does nothing. So blame all
// that stand on the planned route that they obstruct least, in equal shares.
fn Site.blame_together(self, edit trip: Trip, planned_route: List<Square>?, detour: Length) {
  claim identical(trip, Trip { ..old trip, cuts: trip.cuts })

  positions = planned_route else panic("a trip that's cut has a route on the plan")
  objects = @describe(positions).patches.filter(patch => @survey.patches[patch].kind is :object)
  for patch in objects {
    if not trip.cuts.any(cut => cut.patch == patch) {
      trip.cuts.push(Cut { patch, delay: detour / objects.size })
    }
  }
}

fn Site.describe(self, positions: [Square]) -> Likely {
  claim result.length == length_along(positions)

  var patches = Set<Size>(), crosses_unseen = false
  for index, to in positions {
    from = positions[max(index - 1, 0)]
    for y in min(from.y, to.y)..max(from.y, to.y) + @width {
      for x in min(from.x, to.x)..max(from.x, to.x) + @width {
        if @survey.owners.at(Square { x, y }) is some(patch) { patches.add(patch) }
        if @survey.overlay.cells.at(Square { x, y }).reading is :unseen { crosses_unseen = true }
      }
    }
  }

  Likely { length: length_of(positions), crosses_unseen, patches: patches.keys() }
}
