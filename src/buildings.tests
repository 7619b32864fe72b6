// Generates buildings of several rooms, with doors between them and walls that are drawn twice.
import random
import ./drawings { in_place, kind_at }
import ./grid { Grid, Square }
import ./model
import ./overlay { Overlay }
import ./plan { Station, Tile }
import ./pose { Point, Pose }
import ./scan { Reading }
import ./survey { Survey }
import ./trips { Trip }
import ./warehouses { turned_at_random }

// A range of rows or of columns, without its end.
data Span { start: Int, end: Int }

// `leaf` is the line of squares that the door fills when it's shut.
pub data Door { leaf: List<Square> }

pub data Building {
  tiles: Grid<Tile>,
  stations: List<Station>,  // one in each room
  doors: List<Door>,
  doubles: Set<Square>,  // where drift draws some of the walls again, with their doors open
}

// Returns the walls that a line through the building meets. There's a room between each two.
fn random_walls(edit rng: random.Rng, rooms: Int) -> List<Span> {
  var walls = List<Span>(), start = 0
  for _ in 0..=rooms {
    end = start + rng.between(1, 3)
    walls.push(Span { start, end })
    start = end + rng.between(8, 18)
  }

  walls
}

fn rooms_between(walls: [Span]) -> List<Span> {
  List.filled_by(walls.size - 1, index => Span {
    start: walls[index].end,
    end: walls[index + 1].start,
  })
}

// Returns one or two doors in a room's wall, with at least a square of wall on each side of each.
fn random_gaps(edit rng: random.Rng, room: Span, narrowest: Int) -> List<Span> {
  var gaps = List<Span>(), first = room.start + 1
  while gaps.size < 2 and first + narrowest < room.end {
    width = rng.between(narrowest, min(8, room.end - 1 - first))
    start = rng.between(first, room.end - 1 - width)
    gaps.push(Span { start, end: start + width })
    first = start + width + rng.between(1, 12)
  }

  gaps
}

// No wall is doubled that has fewer than `shortest_double` squares in its room, beside its doors.
pub fn random_building(
  edit rng: random.Rng,
  narrowest_door: Int,
  shortest_double: Int = 1,
) -> Building {
  walls = [random_walls(edit rng, rng.between(2, 3)), random_walls(edit rng, rng.between(1, 2))]
  (width, height) = (walls[0][walls[0].size - 1].end, walls[1][walls[1].size - 1].end)
  var tiles = grid.filled(width, height, Tile.wall), stations = List<Station>()
  for rows in rooms_between(walls[1]) {
    for columns in rooms_between(walls[0]) {
      for y in rows.start..rows.end {
        for x in columns.start..columns.end { tiles.set(Square { x, y }, :floor) }
      }

      x = rng.between(columns.start, columns.end - 1)
      square = Square { x, y: rng.between(rows.start, rows.end - 1) }
      stations.push(Station { name: "{stations.size}", square })
    }
  }

  var building = Building { tiles, stations, doors: [], doubles: Set() }
  for axis in 0..2 {
    for index, wall in walls[axis] {
      (is_first, is_last) = (index == 0, index == walls[axis].size - 1)
      for room in rooms_between(walls[1 - axis]) {
        gaps = if is_first or is_last { [] } else { random_gaps(edit rng, room, narrowest_door) }
        for gap in gaps {
          building.add_door(axis, wall, gap, rng.between(wall.start, wall.end - 1))
        }

        wall_length = room.end - room.start - gaps.sum(gap => gap.end - gap.start)
        if wall_length >= shortest_double and rng.chance(0.3) {
          distance = rng.between(1, 3)
          is_after = is_first or (not is_last and rng.chance(0.5))
          across = if is_after { wall.end - 1 + distance } else { wall.start - distance }
          for along in room.start..room.end {
            if gaps.any(gap => gap.start <= along < gap.end) { continue }
            building.doubles.add(square_at(axis, across, along))
          }
        }
      }
    }
  }

  building
}

// A wall on axis 0 fills some columns, and one on axis 1 some rows.
fn square_at(axis: Int, across: Int, along: Int) -> Square {
  if axis == 0 { Square { x: across, y: along } } else { Square { x: along, y: across } }
}

fn Building.add_door(edit self, axis: Int, wall: Span, gap: Span, leaf_at: Int) {
  var door = Door { leaf: [] }
  for along in gap.start..gap.end {
    door.leaf.push(square_at(axis, leaf_at, along))
    for across in wall.start..wall.end { @tiles.set(square_at(axis, across, along), :floor) }
  }

  @doors.push(door)
}

// What the robot would draw if it were lined up with the plan.
pub fn Building.view(self, shut: [Door]) -> Grid<Reading> {
  leaves = Set.of(shut.flat_map(door => door.leaf))
  @tiles.map((square, tile) => {
    is_blocked = tile.is_solid or @doubles.has(square) or leaves.has(square)
    if is_blocked { Reading.blocked } else { Reading.free }
  })
}

// Whether a robot could get from one station to the other with these doors shut.
fn Building.has_way(self, trip: Trip, shut: [Door]) -> Bool {
  leaves = Set.of(shut.flat_map(door => door.leaf))
  model.joins(trip.from.square, trip.to.square, square => {
    @tiles.get(square) == :floor and not leaves.has(square)
  })
}

test "in a building of several rooms, no trip goes through a shut door" (seed: Int) {
  var rng = random.new(seed)
  building = random_building(edit rng, narrowest_door: 1)
  shut = building.doors.filter(_ => rng.chance(0.6))
  overlay = Overlay(building.tiles, building.view(shut), in_place)
  survey = Survey([overlay], rng.between(0, 5), max_speck: each(0, 1000))
  for door in shut {
    expect door.leaf.all(square => kind_at(survey, square) == :object)
  }

  for trip in trips.find(survey, building.stations, 1) {
    if not building.has_way(trip, shut) { expect trip.change() == :impossible }
  }
}

test "no trip goes through a shut door in a scan that's turned by any angle" (seed: Int) {
  var rng = random.new(seed)
  building = random_building(edit rng, narrowest_door: 1)
  shut = building.doors.filter(_ => rng.chance(0.6))
  posed = turned_at_random(edit rng, building.view(shut))
  overlay = posed.laid_on(building.tiles)
  survey = Survey([overlay], rng.between(0, 5), max_speck: each(0, 1000))
  for trip in trips.find(survey, building.stations, 1) {
    if not building.has_way(trip, shut) { expect trip.change() == :impossible }
  }
}

test "no open route goes through a shut door, even if the alignment is a little off" (seed: Int) {
  var rng = random.new(seed)
  building = random_building(edit rng, narrowest_door: 1)
  shut = building.doors.filter(_ => rng.chance(0.6))
  posed = turned_at_random(edit rng, building.view(shut))
  error = Point { x: rng.float() - 0.5, y: rng.float() - 0.5 }
  pose = Pose { ..posed.pose, shift: posed.pose.shift.plus(error) }
  survey = Survey([Overlay(building.tiles, posed.scan, pose)], rng.between(0, 5))
  for trip in trips.find(survey, building.stations, 1) {
    if not building.has_way(trip, shut) { expect trip.open is none }
  }
}

// NOTES.md says that no line of under 6 squares is a ghost.
test "doubled walls are ghosts and cut no trip, however short the stubs by their doors" (
  seed: Int,
) {
  var rng = random.new(seed)
  building = random_building(edit rng, narrowest_door: 1, shortest_double: 6)
  survey = Survey([Overlay(building.tiles, building.view([]), in_place)], 3)
  expect building.doubles.all(square => kind_at(survey, square) == :ghost)
  for trip in trips.find(survey, building.stations, rng.between(1, 3)) {
    expect trip.change() is :same | :never_possible
  }
}

// A turned grid can skip a post that's one square wide, and then the scan shows that it has gone.
fn has_lost_a_post(survey: Survey) -> Bool {
  cells = survey.overlay.cells
  survey.patches.any(patch => {
    patch.kind is :opening
      and patch.squares is [post]
      and grid.sides.all(side => cells.get(post.plus(side))?.tile == :floor)
  })
}

// Rounding can take a square from each end of a line, and add one to each side of a doorway.
fn expect_turned_doubles_harmless(seed: Int) {
  var rng = random.new(seed)
  building = random_building(edit rng, narrowest_door: 3, shortest_double: 8)
  posed = turned_at_random(edit rng, building.view([]))
  survey = Survey([posed.laid_on(building.tiles)], 3)
  for trip in trips.find(survey, building.stations, rng.between(1, 3)) {
    expect trip.change() is :same | :never_possible
      or (trip.change() is :shorter(_) and has_lost_a_post(survey))
  }
}

test "doubled walls cut no trip in a scan that's turned by any angle" (seed: Int) {
  expect_turned_doubles_harmless(seed)
}

test "doubled walls cut no trip in a turned scan that skips a post" {
  expect_turned_doubles_harmless(70688225)
}

test "two turned doubles that meet in a solid block are no pallet" {
  expect_turned_doubles_harmless(-286679013134086)
}

test "a shut door stops its trips if scans saw it open before, and then each saw a part" (
  seed: Int,
) {
  var rng = random.new(seed)
  building = random_building(edit rng, narrowest_door: 1)
  shut = building.doors.filter(_ => rng.chance(0.6))
  (view, parts) = (building.view(shut), building.tiles.map((_, _) => rng.below(3)))
  views = List.filled(rng.below(4), building.view([])) + List.filled_by(3, part => {
    view.map((square, reading) => if parts.at(square) == part { reading } else { :unseen })
  })

  overlays = views.map(seen => Overlay(building.tiles, seen, in_place))
  survey = Survey(overlays, rng.between(0, 5), max_speck: each(0, 1000))
  for door in shut {
    expect door.leaf.all(square => kind_at(survey, square) == :object)
  }

  for trip in trips.find(survey, building.stations, 1) {
    if not building.has_way(trip, shut) { expect trip.change() == :impossible }
  }
}
