// Generates two rooms with a door between them, and checks what the user is told about the door.
import random
import ./drawings { in_place, kind_at }
import ./grid { Square }
import ./overlay { Overlay }
import ./plan { Station, Tile }
import ./scan { Reading }
import ./survey { Survey }
import ./trips { Trip }

// The wall between the rooms runs along x, from y = 0 to its thickness. The near room is at
// negative y, and both rooms begin at x = 0. If it's turned, x and y are then swapped.
data Rooms {
  length: Int,
  near_depth: Int,
  far_depth: Int,
  thickness: Int,
  outer_thickness: Int,
  door_start: Int,
  door_width: Int,
  double_distance: Int,   // how far into the near room the wall is drawn again, or 0 if it isn't
  pillar_width: Int = 0,  // of two that are set against the wall in the near room, 7 from its ends
  pillar_depth: Int = 0,
  is_turned: Bool,
}

// The wall goes on for at least `shortest_side` squares on each side of the door.
fn random_rooms(edit rng: random.Rng, door_width: Int, shortest_side: Int, farthest: Int) -> Rooms {
  door_start = shortest_side + rng.below(8)
  double_distance = rng.between(0, farthest)
  Rooms {
    length: door_start + door_width + shortest_side + rng.below(8),
    near_depth: double_distance + rng.between(1, 5),
    far_depth: rng.between(1, 5),
    thickness: rng.between(1, 6),
    outer_thickness: rng.between(1, 3),
    door_start,
    door_width,
    double_distance,
    is_turned: rng.chance(0.5),
  }
}

fn Rooms.is_at_door(self, x: Int) -> Bool { @door_start <= x < @door_start + @door_width }

fn Rooms.is_floor(self, x: Int, y: Int) -> Bool {
  is_pillar = -@pillar_depth <= y < 0 and 7 <= min(x, @length - 1 - x) < 7 + @pillar_width
  0 <= x < @length
    and -@near_depth <= y < @thickness + @far_depth
    and (@is_at_door(x) or not 0 <= y < @thickness)
    and not is_pillar
}

fn Rooms.turn(self, square: Square) -> Square {
  if @is_turned { Square { x: square.y, y: square.x } } else { square }
}

fn Rooms.origin(self) -> Square {
  Square { x: @outer_thickness, y: @outer_thickness + @near_depth }
}

fn Rooms.square(self, x: Int, y: Int) -> Square { @turn(@origin().plus(Square { x, y })) }

// The robot sees every wall, and `reading_at` says what it sees of the floor.
fn Rooms.survey(self, max_drift: Size, reading_at: fn(Int, Int) -> Reading) -> Survey {
  size = @square(@length + @outer_thickness, @thickness + @far_depth + @outer_thickness)
  blank = grid.filled(size.x, size.y, Reading.unseen)
  places = blank.map((square, _) => @turn(square).minus(@origin()))
  tiles = places.map((_, at) => if @is_floor(at.x, at.y) { Tile.floor } else { :wall })
  scan = places.map((_, at) => {
    if @is_floor(at.x, at.y) { reading_at(at.x, at.y) } else { Reading.blocked }
  })

  Survey([Overlay(tiles, scan, in_place)], max_drift)
}

fn Rooms.trip(self, survey: Survey) -> Trip {
  near = Station { name: "A", square: @square(0, -@near_depth) }
  far = Station { name: "B", square: @square(0, @thickness) }
  trips.find(survey, [near, far], 1)[0]
}

fn Rooms.is_on_double(self, y: Int) -> Bool { y < 0 and y == -@double_distance }

// A door is seen as a line from side to side of the doorway. In a thick wall it may be jagged.
data Door { depths: List<Int>, behind: Reading }

fn random_door(edit rng: random.Rng, rooms: Rooms) -> Door {
  is_jagged = rng.chance(0.3)
  var depths: List<Int> = [rng.below(rooms.thickness)]
  for index in 1..rooms.door_width {
    step = if is_jagged { rng.between(-1, 1) } else { 0 }
    depths.push((depths[index - 1] + step).clamp(0, rooms.thickness - 1))
  }

  Door { depths, behind: Reading.all[rng.below(3)] }
}

fn Rooms.survey_shut(self, max_drift: Size, door: Door) -> Survey {
  @survey(max_drift, (x, y) => {
    if not 0 <= y < @thickness {
      return if @is_on_double(y) { :blocked } else { :free }
    }

    depth = door.depths[x - @door_start]
    if y < depth { :free } else if y == depth { :blocked } else { door.behind }
  })
}

test "a door that was seen shut is an object, and stops the trip" (seed: Int) {
  var rng = random.new(seed)
  rooms = random_rooms(edit rng, rng.between(1, 14), shortest_side: 1, farthest: 4)
  door = random_door(edit rng, rooms)
  survey = rooms.survey_shut(rng.between(0, 7), door)
  trip = rooms.trip(survey)
  expect trip.change() == :impossible
  for index, depth in door.depths {
    square = rooms.square(rooms.door_start + index, depth)
    expect kind_at(survey, square) == :object
    expect trip.cuts.any(cut => survey.owners.at(square) == cut.patch)
  }
}

test "the doubled wall beside a shut door up to 6 wide is a ghost from end to end" (seed: Int) {
  var rng = random.new(seed)
  max_drift = rng.between(1, 4)
  rooms = random_rooms(edit rng, rng.between(1, 6), shortest_side: 1, farthest: max_drift)
  survey = rooms.survey_shut(max_drift, random_door(edit rng, rooms))

  // No shorter line is a ghost, with or without a door.
  if rooms.double_distance > 0 and rooms.length >= max(6, 2 * max_drift) {
    for x in 0..rooms.length {
      expect kind_at(survey, rooms.square(x, -rooms.double_distance)) == :ghost
    }
  }
}

test "a doubled wall with its door open cuts no trip, with or without pillars" (seed: Int) {
  var rng = random.new(seed)
  var rooms = random_rooms(edit rng, rng.between(1, 14), shortest_side: 20, farthest: 3)
  rooms.pillar_width = rng.between(0, 6)
  rooms.pillar_depth = rng.below(rooms.near_depth)

  // The double may run on in front of a narrow door, or have the door's gap in it.
  has_gap = rooms.door_width > 6 or rng.chance(0.5)
  survey = rooms.survey(3, (x, y) => {
    if rooms.is_on_double(y) and not (has_gap and rooms.is_at_door(x)) { :blocked } else { :free }
  })

  expect survey.patches.all(patch => patch.kind is :ghost)
  expect rooms.trip(survey).change() == :same
}
