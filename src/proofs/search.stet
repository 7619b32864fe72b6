// Why the search finds a shortest way. Once no step is a shortcut, no way can cost less than the
// search says. Each cost came from a step or a start, so tracing those back gives a way that costs
// just that.
part of search

spec fn is_step(step: Square) -> Bool { steps_between(Square { x: 0, y: 0 }, step) == 1 }

spec fn Terrain.after(self, from: Int, step: Square) -> Int { from + @down(step) + step.x }

spec fn Terrain.down(self, step: Square) -> Int {
  if step.y > 0 { @floor.stride } else if step.y < 0 { -@floor.stride } else { 0 }
}

spec fn Terrain.has(self, position: Int) -> Bool { 0 <= position < @covers.size }

spec fn Terrain.price(self, covers: Covers, length: Int) -> Int? {
  if not floors.allows(covers, @rules.outlook) { return none }
  length * @length_weight + if (covers & @rules.avoided) != 0 { @avoided_weight } else { 0 }
}

spec fn Terrain.step_price(self, from: Int, step: Square) -> Int? {
  (to, beside, below) = (@after(from, step), from + step.x, from + @down(step))
  if not @has(to) { return none }
  if step.x == 0 or @down(step) == 0 { return @price(@covers[to], 10) }
  if not @has(beside) or not @has(below) { return none }
  @price(@covers[to] | @covers[beside] | @covers[below], 14)
}

spec fn Terrain.start_price(self, station: Square, position: Int) -> Int? {
  if not @has(position) or @floor.stride == 0 { return none }
  (x, y) = (position % @floor.stride - 1, position / @floor.stride - 1)
  if x <= station.x < x + @floor.width and y <= station.y < y + @floor.width {
    @price(@covers[position], 0)
  } else {
    none
  }
}

spec fn Terrain.is_weighted(self) -> Bool { @length_weight > 0 and @avoided_weight > 0 }

spec fn Search.is_fresh(self) -> Bool {
  @terrain.is_weighted()
    and @costs.size == @terrain.covers.size
    and every cost in @costs { cost == unreached }
}

spec fn is_reached(costs: [Int], position: Int) -> Bool {
  0 <= position < costs.size and costs[position] < unreached
}

spec fn comes_by(terrain: Terrain, costs: [Int], to: Int, step: Square) -> Bool {
  from = to - terrain.down(step) - step.x
  is_reached(costs, from)
    and is_reached(costs, to)
    and terrain.step_price(from, step) is some(price)
    and costs[from] + price <= costs[to]
}

spec fn has_source(terrain: Terrain, station: Square, costs: [Int], to: Int) -> Bool {
  terrain.start_price(station, to) is not none
    or any index in 0..8 { comes_by(terrain, costs, to, grid.around[index]) }
}

// Whether every cost is due to a start or to a step.
spec fn is_reachable(terrain: Terrain, station: Square, costs: [Int]) -> Bool {
  costs.size == terrain.covers.size and terrain.is_weighted() and every to in 0..costs.size {
    0 <= costs[to] <= unreached
      and if costs[to] < unreached { has_source(terrain, station, costs, to) }
  }
}

spec fn has_started(terrain: Terrain, station: Square, costs: [Int], seeds: [Size]) -> Bool {
  every seed in seeds {
    if terrain.start_price(station, seed) is some(price) {
      is_reached(costs, seed) and costs[seed] <= price
    }
  }
}

spec fn is_no_shortcut(terrain: Terrain, costs: [Int], from: Int, step: Square) -> Bool {
  to = terrain.after(from, step)
  if is_reached(costs, from) and terrain.step_price(from, step) is some(price) {
    is_reached(costs, to) and costs[to] <= costs[from] + price
  }
}

spec fn is_relaxed(terrain: Terrain, costs: [Int], from: Int) -> Bool {
  every index in 0..8 { is_no_shortcut(terrain, costs, from, grid.around[index]) }
}

spec fn is_queue(entries: [Entry], costs: [Int]) -> Bool {
  every entry in entries {
    entry.position < costs.size and costs[entry.position] <= entry.cost < unreached
  }
}

spec fn is_queued(entries: [Entry], costs: [Int], position: Int) -> Bool {
  0 <= position < costs.size
    and any entry in entries { entry.position == position and entry.cost == costs[position] }
}

spec fn is_settled(terrain: Terrain, station: Square, costs: [Int]) -> Bool {
  is_reachable(terrain, station, costs)
    and every from in 0..costs.size { is_relaxed(terrain, costs, from) }
}

pub spec fn Search.is_from(self, floor: Floor, rules: Rules, station: Square) -> Bool {
  identical(@terrain.floor, floor) and @terrain.rules == rules and @station == station
}

spec fn Terrain.position(self, corner: Square) -> Int { @floor.position(corner.x, corner.y) }

spec fn Terrain.fits(self, x: Int, y: Int) -> Bool {
  floors.fits(@floor.survey, @rules.outlook, @floor.robot_width, x, y)
}

spec fn Terrain.can_move(self, from: Square, to: Square) -> Bool {
  can_move(@floor.survey, @rules.outlook, @floor.robot_width, from, to)
}

spec fn Terrain.is_right(self) -> Bool {
  @floor.shows(@floor.survey, @floor.robot_width)
    and @covers == @floor.covers
    and @is_weighted()
    and if not @rules.avoids_first { @length_weight == 14 * @covers.size and @avoided_weight == 1 }
}

pub spec fn Search.has(self, square: Square) -> Bool {
  @terrain.floor.survey.overlay.cells.has(square)
}

// Whether every cost is final, on a floor that shows its survey.
pub spec fn Search.is_finished(self) -> Bool {
  @terrain.is_right()
    and @has(@station)
    and is_settled(@terrain, @station, @costs)
    and every corner: Square {
      position = @terrain.position(corner)
      if corner.x >= 0
          and corner.y >= 0
          and is_over(corner, @terrain.floor.width, @station)
          and @terrain.start_price(@station, position) is some(price) {
        is_reached(@costs, position) and @costs[position] <= price
      }
    }
}

spec fn Search.is_way(self, way: [Square], goal: Square) -> Bool {
  is_way(
    @terrain.floor.survey, @terrain.rules.outlook, @terrain.floor.robot_width, way, @station, goal,
  )
}

pub spec fn Search.is_answer(self, found: List<Square>?, goal: Square) -> Bool {
  is_answer(found, @terrain.floor, @terrain.rules, @station, goal)
}

spec fn Search.is_cheapest_end(self, end: Size?, goal: Square) -> Bool {
  every corner: Square {
    position = @terrain.position(corner)
    if corner.x >= 0
        and corner.y >= 0
        and is_over(corner, @terrain.floor.width, goal)
        and is_reached(@costs, position) {
      end is some(best) and best < @costs.size and @costs[best] <= @costs[position]
    }
  }
}

spec fn Search.is_tight(self, to: Int, step: Square) -> Bool {
  from = to - @terrain.down(step) - step.x
  is_reached(@costs, from)
    and 0 <= to < @costs.size
    and @terrain.step_price(from, step) is some(price)
    and @costs[from] + price == @costs[to]
}

// A position on the floor is open just if the robot fits there.
proof fn open_at(terrain: Terrain, x: Int, y: Int) {
  require terrain.is_right(), floors.is_on_floor(terrain.floor.survey, x, y)
  claim terrain.has(terrain.floor.position(x, y))
  claim terrain.floor.position(x, y) % terrain.floor.stride == x + 1
    and terrain.floor.position(x, y) / terrain.floor.stride == y + 1
  claim floors.allows(terrain.covers[terrain.floor.position(x, y)], terrain.rules.outlook)
    == terrain.fits(x, y)
}

// A robot that fits is on the plan, so it's no wider than the plan.
proof fn inside(terrain: Terrain, corner: Square) {
  require terrain.is_right(), terrain.fits(corner.x, corner.y)
  claim terrain.floor.width == terrain.floor.robot_width
  claim 0 <= corner.x < terrain.floor.survey.overlay.cells.width
    and 0 <= corner.y < terrain.floor.survey.overlay.cells.rows.size
}

// A step has a price just if the robot can make that move.
proof fn priced(terrain: Terrain, from: Square, to: Square, step: Square) {
  require terrain.is_right(), is_step(step), to.x == from.x + step.x, to.y == from.y + step.y
  require terrain.fits(from.x, from.y)
  claim terrain.after(terrain.position(from), step) == terrain.position(to)
  claim (terrain.step_price(terrain.position(from), step) is not none) == terrain.can_move(from, to)
  claim if terrain.step_price(terrain.position(from), step) is some(price) {
    least = (if step.x != 0 and step.y != 0 { 14 } else { 10 }) * terrain.length_weight
    least <= price <= least + terrain.avoided_weight
  }

  inside(terrain, from)
  open_at(terrain, to.x, to.y)
  open_at(terrain, from.x, to.y)
  open_at(terrain, to.x, from.y)
}

proof fn relaxed_by(terrain: Terrain, costs: [Int], from: Int, step: Square) {
  require is_relaxed(terrain, costs, from), is_step(step)
  claim is_no_shortcut(terrain, costs, from, step)
}

// The search reaches the end of any way, for no more than that way costs.
proof fn follows(search: Search, way: [Square]) {
  require search.is_finished(), way.size > 0, search.terrain.fits(way[0].x, way[0].y)
  require is_reached(search.costs, search.terrain.position(way[0]))
  require every index in 1..way.size { search.terrain.can_move(way[index - 1], way[index]) }
  claim search.terrain.fits(way[way.size - 1].x, way[way.size - 1].y)
  claim is_reached(search.costs, search.terrain.position(way[way.size - 1]))
  claim search.costs[search.terrain.position(way[way.size - 1])]
    <= search.costs[search.terrain.position(way[0])]
      + length_along(way) * search.terrain.length_weight
      + (way.size - 1) * search.terrain.avoided_weight

  if way.size > 1 {
    step = Square { x: way[1].x - way[0].x, y: way[1].y - way[0].y }
    priced(search.terrain, way[0], way[1], step)
    relaxed_by(search.terrain, search.costs, search.terrain.position(way[0]), step)
    follows(search, way[1..])
  }
}

proof fn reaches(search: Search, way: [Square], goal: Square, end: Size?) {
  require search.is_finished(), search.is_way(way, goal), search.is_cheapest_end(end, goal)
  claim end is some(best)
    and best < search.costs.size
    and search.costs[best]
      <= length_along(way) * search.terrain.length_weight + way.size * search.terrain.avoided_weight

  inside(search.terrain, way[0])
  open_at(search.terrain, way[0].x, way[0].y)
  follows(search, way)
  inside(search.terrain, way[way.size - 1])
}

proof fn no_way(search: Search, goal: Square) {
  require search.is_finished(), search.is_cheapest_end(none, goal)
  claim search.is_answer(none, goal)

  prove every way: List<Square> { not search.is_way(way, goal) } by {
    if search.is_way(way, goal) { reaches(search, way, goal, none) }
  }
}

// Whether this is the last part of a best route, which goes from `position` to `end`.
spec fn Search.is_trace(self, way: [Square], position: Int, goal: Square, end: Int) -> Bool {
  way.size > 0
    and position == @terrain.position(way[0])
    and @terrain.fits(way[0].x, way[0].y)
    and is_reached(@costs, position)
    and is_reached(@costs, end)
    and is_over(way[way.size - 1], @terrain.floor.robot_width, goal)
    and (every index in 1..way.size { @terrain.can_move(way[index - 1], way[index]) })
    and @costs[position] + length_along(way) * @terrain.length_weight <= @costs[end]
    and (every corner in way {
      is_reached(@costs, @terrain.position(corner))
        and @costs[@terrain.position(corner)] >= @costs[position]
    })
    and way.all_distinct(corner => @terrain.position(corner))
}

proof fn reached_fits(search: Search, corner: Square) {
  require search.is_finished(), floors.is_on_floor(search.terrain.floor.survey, corner.x, corner.y)
  require is_reached(search.costs, search.terrain.position(corner))
  claim search.terrain.fits(corner.x, corner.y)
}

proof fn same_corner(terrain: Terrain, corner: Square, x: Int, y: Int) {
  require -1 <= corner.x < terrain.floor.stride - 1, -1 <= x < terrain.floor.stride - 1
  require terrain.position(corner) == terrain.floor.position(x, y)
  claim corner.x == x and corner.y == y
}

proof fn trace_begins(search: Search, goal: Square, end: Size, last: Square) {
  require search.is_finished(), search.has(goal), is_reached(search.costs, end)
  require any corner: Square {
    corner.x >= 0
      and corner.y >= 0
      and is_over(corner, search.terrain.floor.width, goal)
      and end == search.terrain.position(corner)
  }

  require search.terrain.position(last) == end, -1 <= last.x < search.terrain.floor.stride - 1
  claim search.is_trace([last], end, goal, end)

  reached_fits(search, last)
}

proof fn trace_goes_on(
  search: Search,
  goal: Square,
  end: Size,
  way: [Square],
  next: Size,
  step: Square,
  previous: Square,
) {
  require search.is_finished(),
    search.is_trace(way, next, goal, end),
    is_step(step),
    search.is_tight(next, step)
  require search.terrain.position(previous) == next - search.terrain.down(step) - step.x
  require -1 <= previous.x < search.terrain.floor.stride - 1
  claim search.is_trace([previous] + way, search.terrain.position(previous), goal, end)

  inside(search.terrain, way[0])

  same_corner(search.terrain, previous, way[0].x - step.x, way[0].y - step.y)
  reached_fits(search, previous)
  priced(search.terrain, previous, way[0], step)
}

proof fn is_start(search: Search, position: Int) {
  require search.is_finished(), is_reached(search.costs, position)
  require every step in grid.around { not search.is_tight(position, step) }
  claim search.terrain.start_price(search.station, position) is not none

  prove every index in 0..8 {
    not comes_by(search.terrain, search.costs, position, grid.around[index])
  } by {
    step = grid.around[index]
    from = position - search.terrain.down(step) - step.x
    if is_reached(search.costs, from) { prove is_relaxed(search.terrain, search.costs, from) }
  }
}

// A route that visits no position twice is too short for its avoided steps to outweigh any length.
proof fn outweighed(length: Int, other_length: Int, other_size: Int, positions: Int) {
  require 1 <= positions, length <= 14 * positions, 10 * (other_size - 1) <= other_length
  require length * (14 * positions) <= other_length * (14 * positions) + other_size
  claim length <= other_length
}

proof fn trace_ends(search: Search, goal: Square, end: Size, way: List<Square>, position: Size) {
  require search.is_finished(),
    search.is_trace(way, position, goal, end),
    search.is_cheapest_end(end, goal)
  require every step in grid.around { not search.is_tight(position, step) }
  claim search.is_answer(way, goal)

  is_start(search, position)
  inside(search.terrain, way[0])
  open_at(search.terrain, way[0].x, way[0].y)
  pigeonhole_in_range(way, corner => search.terrain.position(corner), 0, search.costs.size)
  if not search.terrain.rules.avoids_first {
    prove every other: List<Square> {
      if search.is_way(other, goal) { length_along(way) <= length_along(other) }
    } by {
      reaches(search, other, goal, end)
      outweighed(length_along(way), length_along(other), other.size, search.costs.size)
    }
  }
}
