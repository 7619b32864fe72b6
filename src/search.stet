// Shortest routes from one station, by Dijkstra's algorithm.
import ./floor as floors { Covers, Floor, Outlook }
import ./grid { Square }
import ./route

// Lengths are in tenths of a square.
pub type Length = Int

const straight_step: Length = 10
const diagonal_step: Length = 14

pub fn length_of(positions: [Square]) -> Length {
  var length = 0
  for index in 1..positions.size {
    step = positions[index].minus(positions[index - 1])
    length += if step.x != 0 and step.y != 0 { diagonal_step } else { straight_step }
  }

  length
}

// A route keeps to what's clear by its outlook. It's as short as it can be, and then has as few
// steps over what's avoided as it can, unless avoiding comes first.
pub data Rules { outlook: Outlook, avoided: Covers = 0, avoids_first: Bool = false }

const unreached = Int.max_value()

data Entry { cost: Int, position: Size }

fn is_cheaper(first: Entry, second: Entry) -> Bool { first.cost < second.cost }

// The cost of the best route from a station to each position. A cost holds both the length and the
// count of avoided steps, weighted so that one only breaks ties in the other.
pub type Search {
  floor: read Floor,
  station: Square,
  rules: Rules,
  covers: List<Covers>,  // a copy of the floor's, which `lengths_if_cleared` changes for a moment
  length_weight: Int,
  avoided_weight: Int,
  costs: List<Int>,
}

pub fn Search.new(floor: Floor, rules: Rules, station: Square) -> Search {
  outweighs = diagonal_step * floor.covers.size
  (length_weight, avoided_weight) = if rules.avoids_first { (1, outweighs) } else { (outweighs, 1) }
  costs = List.filled(floor.covers.size, unreached)
  var search = Search {
    floor,
    station,
    rules,
    covers: floor.covers,
    length_weight,
    avoided_weight,
    costs,
  }

  search.settle(floor.positions_over(station), _ => {})
  search
}

inline fn Search.cost_of(self, covers: Covers, length: Length) -> Int? {
  if (covers & @rules.outlook.forbidden) != 0 { return none }
  length * @length_weight + if (covers & @rules.avoided) != 0 { @avoided_weight } else { 0 }
}

// A diagonal step sweeps the two positions beside it too, so it can't cut a corner.
inline fn Search.step_cost(self, from: Size, step: Square) -> Int? {
  (across, down) = (step.x, step.y * @floor.stride)
  covers = @covers
  if across == 0 or down == 0 { return @cost_of(covers[from + across + down], straight_step) }
  @cost_of(
    covers[from + across + down] | covers[from + across] | covers[from + down],
    diagonal_step,
  )
}

// Lowers every cost that can be lowered by going on from the seeds, or by starting at one that's
// over the station. Before it changes a cost, it passes the old one to `remember`.
fn Search.settle(edit self, seeds: [Size], remember: fn(Entry)) {
  var queue = Heap<Entry>()
  for position in seeds {
    if route.covers(@floor.square(position), @floor.width, @station)
        and @cost_of(@covers[position], 0) is some(cost) {
      remember(Entry { cost: @costs[position], position })
      @costs[position] = cost
    }

    if @costs[position] != unreached {
      queue.push(Entry { cost: @costs[position], position }, is_cheaper)
    }
  }

  while queue.pop(is_cheaper) is some(entry) {
    if entry.cost > @costs[entry.position] { continue }
    for step in grid.around {
      cost = entry.cost + (@step_cost(entry.position, step) else continue)
      position = entry.position + step.y * @floor.stride + step.x
      if cost < @costs[position] {
        remember(Entry { cost: @costs[position], position })
        @costs[position] = cost
        queue.push(Entry { cost, position }, is_cheaper)
      }
    }
  }
}

// Returns the length to each goal if these positions had no object on them, and leaves the search
// as it was. It visits only the positions that would gain, so it's quick to ask of every object.
pub fn Search.lengths_if_cleared(edit self, cleared: [Size], goals: [Square]) -> List<Length?> {
  require not @rules.avoids_first

  var seeds = Set.of(cleared), history = List<Entry>()
  for position in cleared {
    @covers[position] &= ~floors.object
    for step in grid.around { seeds.add(position + step.y * @floor.stride + step.x) }
  }

  @settle(seeds.keys(), entry => history.push(entry))
  lengths = goals.map(goal => @best_end(goal).map(position => @costs[position] / @length_weight))
  for entry in reverse history { @costs[entry.position] = entry.cost }
  for position in cleared { @covers[position] = @floor.covers[position] }
  lengths
}

fn Search.best_end(self, goal: Square) -> Size? {
  position = try @floor.positions_over(goal).min_by(position => @costs[position])
  if @costs[position] == unreached { none } else { position }
}

// Returns the positions of the best route, from the station to a goal.
pub fn Search.route_to(self, goal: Square) -> List<Square>? {
  var position = try @best_end(goal)

  // It's traced backward, and keeps its heading for as long as it can.
  var positions: List<Square> = [@floor.square(position)], heading = grid.around[0]
  loop {
    if not @came_by(position, heading) {
      heading = grid.around.first_where(step => @came_by(position, step)) else break
    }

    position -= heading.y * @floor.stride + heading.x
    positions.push(@floor.square(position))
  }

  positions.reversed()
}

// Whether a best route to the position ends with this step.
fn Search.came_by(self, position: Size, step: Square) -> Bool {
  from = position - step.y * @floor.stride - step.x
  @costs[from] != unreached and @step_cost(from, step) == @costs[position] - @costs[from]
}
