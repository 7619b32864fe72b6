// Compares each trip between two stations on the plan with the same trip now.
part proofs/trips

import parallel
import ./clearing { Clearing }
import ./floor as floors { Floor, fits, is_clear, kind_at, owner_at }
import ./grid { Square }
import ./kinds { is_added, is_gone }
import ./plan { Station }
import ./route { OpenRoute, Width }
import ./search { Length, Rules, Search, is_answer, length_of }
import ./survey { Survey }
import ./ways { can_move, is_shortest, is_way, length_along }

// The best route as things most likely are: with the real changes, and otherwise as planned.
pub data Likely {
  length: Length,
  crosses_unseen: Bool,
  crosses_partly_free: Bool,
  patches: List<Size>,  // those that it drives over
}

// An object that cuts a trip, and how much of the detour is due to it. That's 0 if there's no
// route.
pub data Cut { patch: Size, delay: Length }

pub data Trip {
  from: Station,
  to: Station,
  planned: Length?,
  now: Likely?,
  open: OpenRoute?,  // This may be longer than the likely route, since it takes nothing on trust.
  cuts: List<Cut> = [],
}

pub type Change =
  | same
  | longer(Length)
  | shorter(Length)
  | impossible
  | newly_possible
  | never_possible

pub fn Trip.change(self) -> Change {
  match (@planned, @now?.length) {
    (none, none) => :never_possible
    (none, some(_)) => :newly_possible
    (some(_), none) => :impossible
    (some(planned), some(now)) if now > planned => :longer(now - planned)
    (some(planned), some(now)) if now < planned => :shorter(planned - now)
    (some(_), some(_)) => :same
  }
}

const on_plan = Rules { outlook: :planned, avoided: floors.object }
const least_blocked = Rules { ..on_plan, avoids_first: true }
const likely = Rules { outlook: :likely, avoided: floors.doubt }
const confirmed = Rules { outlook: :confirmed }

pub fn Trip.is_cut(self) -> Bool { @change() is :longer(_) | :impossible }

type Site { survey: read Survey, width: Width, floor: Floor, lost: Map<Size, List<Size>> }
  claim identical(@floor.survey, @survey) and @floor.robot_width == @width
  claim @floor.shows(@survey, @width)

spec fn has_room_if_open(trip: Trip, survey: Survey, width: Int) -> Bool {
  open = trip.open else return true
  route.is_drivable(survey.overlay.cells, width, open.positions, trip.from.square, trip.to.square)
}

// Each length is that of the shortest way, and is missing only if there's no way.
spec fn is_measured(trip: Trip, survey: Survey, width: Int) -> Bool {
  (from, to) = (trip.from.square, trip.to.square)
  is_shortest(trip.planned, survey, :planned, width, from, to)
    and is_shortest(trip.now?.length, survey, :likely, width, from, to)
    and if trip.open is some(open) {
      is_shortest(length_along(open.positions), survey, :confirmed, width, from, to)
    } else {
      is_shortest(none, survey, :confirmed, width, from, to)
    }
}

// Whether one of the cuts is an object, with a square of floor that the robot saw blocked.
spec fn names_an_object(cuts: [Cut], survey: Survey) -> Bool {
  any cut in cuts {
    cut.patch < survey.patches.size
      and survey.patches[cut.patch].kind is :object
      and any square in survey.patches[cut.patch].squares { is_added(survey.overlay.cells, square) }
  }
}

// Whether there's a way of the first length, and the second is greater or is none.
spec fn is_shorter(first: Length?, second: Length?) -> Bool {
  first is some(length) and (second is none or second is some(other) and length < other)
}

// Only what the robot saw can change a trip, and a trip that's worse says what cut it.
spec fn is_explained(trip: Trip, survey: Survey) -> Bool {
  (if is_shorter(trip.planned, trip.now?.length) { names_an_object(trip.cuts, survey) })
    and if is_shorter(trip.now?.length, trip.planned) {
      any square: Square { is_gone(survey.overlay.cells, square) }
    }
}

// Returns a trip for each pair of stations.
pub fn find(survey: Survey, stations: [Station], width: Width) -> List<Trip> {
  require stations.all(station => survey.overlay.cells.has(station.square))

  claim every trip in result { has_room_if_open(trip, survey, width) }
  claim every trip in result { is_measured(trip, survey, width) }
  claim every trip in result { is_explained(trip, survey) }
  claim every second in 0..stations.size {
    every first in 0..second {
      any trip in result { trip.from == stations[first] and trip.to == stations[second] }
    }
  }

  floor = Floor(survey, width)
  lost = floor.positions_lost_to(survey)
  site = Site { survey, width, floor, lost }
  parallel
    .filled_by(max(stations.size - 1, 0), index => {
      site.trips_from(stations[index], stations[index + 1..])
    })
    .flat_map(trips => trips)
}

spec fn Site.has(self, station: Station) -> Bool { @survey.overlay.cells.has(station.square) }

fn Site.trips_from(self, from: Station, goals: [Station]) -> List<Trip> {
  proved require @has(from) and every to in goals { @has(to) }

  claim every trip in result { has_room_if_open(trip, @survey, @width) }
  claim every trip in result { is_measured(trip, @survey, @width) }
  claim every trip in result { is_explained(trip, @survey) }
  claim result.size == goals.size
    and every index, trip in result { trip.from == from and trip.to == goals[index] }

  planned_routes = @routes(on_plan, from, goals)
  sure_routes = @routes(confirmed, from, goals)
  var now = Search(@floor, likely, from.square), trips = List<Trip>()
  for index, to in goals {
    trips.push(
      @measure(from, to, planned_routes[index], now.route_to(to.square), sure_routes[index])
    )
  }

  @blame_alone(edit trips, now)
  has_impossible = trips.any(trip => trip.change() is :impossible)
  reopened_routes = if has_impossible { @routes(least_blocked, from, goals) } else { [] }
  var clearing = Clearing(@survey, @floor, from.square)
  for index, edit trip in trips {
    invariant every at, each in trips { @is_ready(each, from, goals[at], planned_routes[at]) }
    invariant every at in 0..index { is_explained(trips[at], @survey) }

    proof helped_by_what_went(trip, @survey, @width)
    match trip.change() {
      :longer(_) => @blame_together(edit trip, planned_routes[index], edit clearing)
      :impossible => @blame_together(edit trip, reopened_routes[index], edit clearing)
      :same | :shorter(_) | :newly_possible | :never_possible => {}
    }
  }

  trips
}

spec fn Site.is_ready(
  self,
  trip: Trip,
  from: Station,
  to: Station,
  planned: List<Square>?,
) -> Bool {
  trip.from == from
    and trip.to == to
    and has_room_if_open(trip, @survey, @width)
    and is_measured(trip, @survey, @width)
    and if planned is some(way) { trip.planned == length_along(way) }
}

fn Site.measure(
  self,
  from: Station,
  to: Station,
  planned: List<Square>?,
  now: List<Square>?,
  sure: List<Square>?,
) -> Trip {
  proved require is_answer(planned, @floor, on_plan, from.square, to.square)
  proved require is_answer(now, @floor, likely, from.square, to.square)
  proved require is_answer(sure, @floor, confirmed, from.square, to.square)

  claim @is_ready(result, from, to, planned)

  Trip {
    from,
    to,
    planned: planned.map(positions => length_of(positions)),
    now: now.map(positions => @describe(positions)),
    open: sure.map(positions => {
      route.confirm(@survey.overlay.cells, @width, positions, from.square, to.square)
        else panic("the search keeps to squares that were seen free")
    }),
  }
}

fn Site.routes(self, rules: Rules, from: Station, goals: [Station]) -> List<List<Square>?> {
  proved require @has(from) and every to in goals { @has(to) }

  claim result.size == goals.size
  claim every index, found in result {
    is_answer(found, @floor, rules, from.square, goals[index].square)
  }

  search = Search(@floor, rules, from.square)
  goals.map(to => search.route_to(to.square))
}

// An object cuts a trip if clearing it alone would help. That finds both of two shut doors, when
// the planned route used only one.
fn Site.blame_alone(self, edit trips: List<Trip>, take search: Search) {
  claim trips.size == old trips.size
  claim every index, trip in trips {
    identical(trip, Trip { ..(old trips)[index], cuts: trip.cuts })
  }

  cut = List.filled_by(trips.size, index => index).filter(index => trips[index].is_cut())
  if cut.is_empty() { return }
  goals = cut.map(index => trips[index].to.square)
  var now = search
  for patch, positions in @lost {
    for goal, length in now.lengths_if_cleared(positions, goals) {
      edit trip = trips[cut[goal]]
      match (trip.planned, trip.now?.length, length) {
        (some(planned), some(before), some(after)) if after < before =>
          trip.cuts.push(Cut { patch, delay: before - max(after, planned) })
        (_, none, some(_)) => trip.cuts.push(Cut { patch, delay: 0 })
        else => {}
      }
    }
  }
}

// Two objects in one aisle both cut a trip, though clearing either alone does nothing. So blame
// those that have to go from the planned route that's least obstructed.
fn Site.blame_together(
  self,
  edit trip: Trip,
  planned_route: List<Square>?,
  edit clearing: Clearing,
) {
  claim identical(trip, Trip { ..old trip, cuts: trip.cuts })
  claim if planned_route is some(way)
      and is_way(@survey, :planned, @width, way, trip.from.square, trip.to.square) {
    is_way(@survey, :likely, @width, way, trip.from.square, trip.to.square)
      or names_an_object(trip.cuts, @survey)
  }

  positions = planned_route else panic("a trip that's cut has a route on the plan")
  crossed = @describe(positions).patches
  objects = crossed.filter(patch => @survey.patches[patch].kind is :object)
  needed = shares(trip, objects, edit clearing)
  for index, share in needed {
    invariant every done in 0..index {
      any cut in trip.cuts { cut.patch == needed[done].patch }
    }

    if not trip.cuts.any(cut => cut.patch == share.patch) { trip.cuts.push(share) }
  }

  proof if not objects.is_empty() { is_named(@survey, needed[0].patch, trip.cuts) }
  proof if objects.is_empty()
      and is_way(@survey, :planned, @width, positions, trip.from.square, trip.to.square) {
    still_a_way(@survey, @width, positions, trip.from.square, trip.to.square, crossed)
  }
}

// Returns the objects of a route that can't stay, each with what it would still cost if the rest
// were cleared. Those costs are scaled down if they add up to more than the detour.
fn shares(trip: Trip, objects: [Size], edit clearing: Clearing) -> List<Cut> {
  claim result.is_empty() == objects.is_empty()
  claim every share in result { objects.has(share.patch) }

  planned = trip.planned else panic("a trip that's cut has a length on the plan")
  detour = (trip.now?.length else planned) - planned
  var needed = List<Cut>()
  for index, patch in objects {
    others = needed.map(cut => cut.patch) + objects[index + 1..]
    if trip.cuts.first_where(cut => cut.patch == patch) is some(alone) {
      needed.push(alone)
    } else if others.is_empty() {
      // Something has to go, and this is all that's left.
      needed.push(Cut { patch, delay: detour })
    } else if clearing.length_to(trip.to.square, others) is some(length) {
      // Any way at all mends a trip that's impossible.
      if trip.now is not none and length > planned {
        needed.push(Cut { patch, delay: length - planned })
      }
    } else {
      needed.push(Cut { patch, delay: 0 })
    }
  }

  total = needed.sum(cut => cut.delay)
  if total <= detour { return needed }
  needed.map(cut => Cut { ..cut, delay: (cut.delay * detour).ceil_div(total) })
}

fn Site.describe(self, positions: [Square]) -> Likely {
  claim result.length == length_along(positions)
  claim lists_crossed(result.patches, @survey, @width, positions)
  claim every patch in result.patches { has_a_square(@survey, patch) }

  var patches = Set<Size>(), crosses_unseen = false, crosses_partly_free = false
  for index, to in positions {
    from = positions[max(index - 1, 0)]
    for y in min(from.y, to.y)..max(from.y, to.y) + @width {
      for x in min(from.x, to.x)..max(from.x, to.x) + @width {
        invariant every patch in patches.keys() { has_a_square(@survey, patch) }
        invariant every done in 0..index {
          lists_swept(patches.keys(), @survey, @width, positions, done)
        }

        invariant every row in min(from.y, to.y)..max(from.y, to.y) + @width {
          every column in min(from.x, to.x)..max(from.x, to.x) + @width {
            if row < y or (row == y and column < x) {
              lists_owner(patches.keys(), @survey, column, row)
            }
          }
        }

        spec before = patches.keys()
        if @survey.owners.at(Square { x, y }) is some(patch) { patches.add(patch) }
        prove every patch in before { patches.keys().has(patch) }
        cell = @survey.overlay.cells.at(Square { x, y })
        if cell.reading is :unseen { crosses_unseen = true }
        if cell.is_partly_free { crosses_partly_free = true }
      }
    }
  }

  Likely {
    length: length_of(positions),
    crosses_unseen,
    crosses_partly_free,
    patches: patches.keys(),
  }
}
