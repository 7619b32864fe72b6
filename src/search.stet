// Shortest routes from one station, by Dijkstra's algorithm.
part proofs/search

import ./floor as floors { Covers, Floor, Outlook }
import ./grid { Square }
import ./route { is_over, steps_between }
import ./ways { can_move, is_lower_bound, is_way, length_along }

// Lengths are in tenths of a square.
pub type Length = Int

pub const straight_step: Length = 10
pub const diagonal_step: Length = 14

pub fn length_of(positions: [Square]) -> Length {
  claim result == length_along(positions)

  var length = 0
  for index in 1..positions.size {
    invariant if index <= positions.size {
      length + length_along(positions[index - 1..]) == length_along(positions)
    }

    step = positions[index].minus(positions[index - 1])
    length += if step.x != 0 and step.y != 0 { diagonal_step } else { straight_step }
  }

  length
}

// A route keeps to what's clear by its outlook. It's as short as it can be, and then has as few
// steps over what's avoided as it can, unless avoiding comes first.
pub data Rules { outlook: Outlook, avoided: Covers = 0, avoids_first: Bool = false }

const unreached = Int.max_value()

data Entry { cost: Int, position: Size }

fn is_cheaper(first: Entry, second: Entry) -> Bool { first.cost < second.cost }

// What each step costs. A cost holds both the length and the count of avoided steps, weighted so
// that one only breaks ties in the other.
type Terrain {
  floor: read Floor,
  rules: Rules,
  covers: List<Covers>,  // a copy of the floor's, which `lengths_if_cleared` changes for a moment
  length_weight: Int,
  avoided_weight: Int,
}

// The cost of the best route from a station to each position.
pub type Search { terrain: Terrain, station: Square, costs: List<Int> }

pub fn Search.new(floor: Floor, rules: Rules, station: Square) -> Search {
  claim result.is_from(floor, rules, station)
  claim if floor.shows(floor.survey, floor.robot_width)
      and floor.survey.overlay.cells.has(station) {
    result.is_finished()
  }

  outweighs = diagonal_step * floor.covers.size
  (length_weight, avoided_weight) = if rules.avoids_first { (1, outweighs) } else { (outweighs, 1) }
  terrain = Terrain { floor, rules, covers: floor.covers, length_weight, avoided_weight }
  var search = Search { terrain, station, costs: List.filled(floor.covers.size, unreached) }
  search.settle(floor.positions_over(station), _ => {})
  search
}

inline fn Terrain.cost_of(self, covers: Covers, length: Length) -> Int? {
  if (covers & @rules.outlook.forbidden) != 0 { return none }
  length * @length_weight + if (covers & @rules.avoided) != 0 { @avoided_weight } else { 0 }
}

// A diagonal step sweeps the two positions beside it too, so it can't cut a corner.
inline fn Terrain.step_cost(self, from: Size, step: Square) -> Int? {
  claim if is_step(step) { result == @step_price(from, step) }

  (across, down) = (step.x, step.y * @floor.stride)
  covers = @covers
  if across == 0 or down == 0 { return @cost_of(covers[from + across + down], straight_step) }
  @cost_of(
    covers[from + across + down] | covers[from + across] | covers[from + down],
    diagonal_step,
  )
}

// Lowers every cost that can be lowered by going on from the seeds, or by starting at one that's
// over the station. Before it changes a cost, it passes the old one to `remember`.
fn Search.settle(edit self, seeds: [Size], remember: fn(Entry)) {
  claim identical(@terrain, old @terrain) and @station == old @station
  claim if (old self).is_fresh() {
    is_settled(@terrain, @station, @costs) and has_started(@terrain, @station, @costs, seeds)
  }

  spec is_fresh = @is_fresh()
  highest = unreached - (diagonal_step * @terrain.length_weight + @terrain.avoided_weight)
  var queue = Heap<Entry>()
  for index, position in seeds {
    invariant if is_fresh {
      is_reachable(@terrain, @station, @costs) and is_queue(queue.items(), @costs)
    }

    invariant if is_fresh { has_started(@terrain, @station, @costs, seeds[..index]) }
    invariant if is_fresh {
      every at in 0..@costs.size {
        @costs[at] == unreached
          or (is_queued(queue.items(), @costs, at)
            and @terrain.start_price(@station, at) == @costs[at])
      }
    }

    if route.covers(@terrain.floor.square(position), @terrain.floor.width, @station)
        and @terrain.cost_of(@terrain.covers[position], 0) is some(cost) {
      remember(Entry { cost: @costs[position], position })
      @costs[position] = cost
    }

    if @costs[position] != unreached {
      queue.push(Entry { cost: @costs[position], position }, is_cheaper)
    }
  }

  // Each position is in the queue, or has no step from it that's a shortcut.
  while queue.pop(is_cheaper) is some(entry) {
    invariant if is_fresh {
      is_reachable(@terrain, @station, @costs) and is_queue(queue.items(), @costs)
    }

    invariant if is_fresh { has_started(@terrain, @station, @costs, seeds) }
    invariant if is_fresh {
      every at in 0..@costs.size {
        is_queued(queue.items(), @costs, at) or is_relaxed(@terrain, @costs, at)
      }
    }

    if entry.cost > @costs[entry.position] { continue }
    if entry.cost >= highest {
      panic("a route on any real plan costs far less than an Int holds")
    }

    for index, step in grid.around {
      invariant if is_fresh {
        is_reachable(@terrain, @station, @costs) and is_queue(queue.items(), @costs)
      }

      invariant if is_fresh {
        entry.position < @costs.size
          and entry.cost == @costs[entry.position]
          and entry.cost != unreached
      }

      invariant if is_fresh {
        every at in 0..@costs.size {
          at == entry.position
            or is_queued(queue.items(), @costs, at)
            or is_relaxed(@terrain, @costs, at)
        }
      }

      invariant if is_fresh {
        every done in 0..index {
          is_no_shortcut(@terrain, @costs, entry.position, grid.around[done])
        }
      }

      cost = entry.cost + (@terrain.step_cost(entry.position, step) else continue)
      position = entry.position + step.y * @terrain.floor.stride + step.x
      if cost < @costs[position] {
        remember(Entry { cost: @costs[position], position })
        @costs[position] = cost
        queue.push(Entry { cost, position }, is_cheaper)
      }
    }
  }
}

// Returns the length to each goal if these positions had no object on them, and leaves the search
// as it was. It visits only the positions that would gain, so it's quick to ask of every object.
pub fn Search.lengths_if_cleared(edit self, cleared: [Size], goals: [Square]) -> List<Length?> {
  require not @terrain.rules.avoids_first

  var seeds = Set.of(cleared), history = List<Entry>()
  for position in cleared {
    @terrain.covers[position] &= ~floors.object
    for step in grid.around {
      seeds.add(position + step.y * @terrain.floor.stride + step.x)
    }
  }

  @settle(seeds.keys(), entry => history.push(entry))
  lengths = goals.map(goal => @length_at(try @best_end(goal)))
  for entry in reverse history { @costs[entry.position] = entry.cost }
  for position in cleared { @terrain.covers[position] = @terrain.floor.covers[position] }
  lengths
}

// Returns the length from the station to a position, or none if there's no way there.
pub fn Search.length_at(self, position: Size) -> Length? {
  require not @terrain.rules.avoids_first

  if @costs[position] == unreached { none } else { @costs[position] / @terrain.length_weight }
}

fn Search.best_end(self, goal: Square) -> Size? {
  claim @is_cheapest_end(result, goal)
  claim if result is some(end) {
    is_reached(@costs, end) and any corner: Square {
      corner.x >= 0
        and corner.y >= 0
        and is_over(corner, @terrain.floor.width, goal)
        and end == @terrain.position(corner)
    }
  }

  position = try @terrain.floor.positions_over(goal).min_by(position => @costs[position])
  if @costs[position] == unreached { none } else { position }
}

// A route is a way, and is the shortest unless avoiding comes first.
pub spec fn is_answer(
  found: List<Square>?,
  floor: Floor,
  rules: Rules,
  from: Square,
  to: Square,
) -> Bool {
  (survey, width) = (floor.survey, floor.robot_width)
  way = found else return is_lower_bound(none, survey, rules.outlook, width, from, to)
  is_way(survey, rules.outlook, width, way, from, to)
    and (rules.avoids_first
      or is_lower_bound(length_along(way), survey, rules.outlook, width, from, to))
}

// Returns the positions of the best route, from the station to a goal.
pub fn Search.route_to(self, goal: Square) -> List<Square>? {
  claim if @is_finished() and @has(goal) { @is_answer(result, goal) }

  spec is_sound = @is_finished() and @has(goal)
  end = @best_end(goal) else {
    proof if is_sound { no_way(self, goal) }
    return none
  }

  // It's traced backward, and keeps its heading for as long as it can.
  var position = end
  var positions: List<Square> = [@terrain.floor.square(end)]
  var heading = grid.around[0]
  proof if is_sound { trace_begins(self, goal, end, positions[0]) }
  loop {
    invariant is_step(heading)
    invariant if is_sound { @is_trace(positions.reversed(), position, goal, end) }

    if not @came_by(position, heading) {
      heading = grid.around.first_where(step => @came_by(position, step)) else break
    }

    spec (way, next) = (positions.reversed(), position)
    position -= heading.y * @terrain.floor.stride + heading.x
    previous = @terrain.floor.square(position)
    positions.push(previous)
    prove positions.reversed() == [previous] + way
    proof if is_sound { trace_goes_on(self, goal, end, way, next, heading, previous) }
  }

  proof if is_sound { trace_ends(self, goal, end, positions.reversed(), position) }
  positions.reversed()
}

// Whether a best route to the position ends with this step.
fn Search.came_by(self, position: Size, step: Square) -> Bool {
  claim if is_step(step) { result == @is_tight(position, step) }

  from = position - step.y * @terrain.floor.stride - step.x
  @costs[from] != unreached and @terrain.step_cost(from, step) == @costs[position] - @costs[from]
}
