// Generates plain doorways in doubled walls, and checks what the user is told about their doors.
import random
import ./drawings { kind_at }
import ./grid { Grid, Square }
import ./scan { Reading }
import ./two_rooms { Jamb, Rooms }

// The wall goes on for at least `shortest_side` squares on each side of the door. This also returns
// how far into the near room the wall is drawn again, or 0 if it isn't.
fn random_rooms(
  edit rng: random.Rng,
  door_width: Int,
  shortest_side: Int,
  farthest: Int,
) -> (Rooms, Int) {
  left_stub = shortest_side + rng.below(8)
  distance = rng.between(0, farthest)
  right_stub = shortest_side + rng.below(8)
  (near_depth, far_depth) = (distance + rng.between(1, 5), rng.between(1, 5))
  thickness = rng.between(1, 6)
  plain = Jamb { stepped: List.filled(thickness, false) }
  rooms = Rooms {
    thickness,
    door_width,
    left: plain,
    right: plain,
    left_stub,
    right_stub,
    near_depth,
    far_depth,
    outer_thickness: rng.between(1, 3),
    is_transposed: rng.chance(0.5),
  }

  (rooms, distance)
}

// The double may run on in front of the door, or have the door's gap in it.
fn double_of(rooms: Rooms, distance: Int, has_gap: Bool = false) -> List<Square> {
  if distance == 0 { return [] }
  rooms.columns()
    .filter(x => not (has_gap and 0 <= x < rooms.door_width))
    .map(x => rooms.square(x, -distance))
}

// A door is seen as a line from side to side of the doorway. In a thick wall it may be jagged.
data Door { depths: List<Int>, behind: Reading }

fn random_door(edit rng: random.Rng, rooms: Rooms) -> Door {
  is_jagged = rng.chance(0.3)
  var depths: List<Int> = [rng.below(rooms.thickness)]
  for index in 1..rooms.door_width {
    step = if is_jagged { rng.between(-1, 1) } else { 0 }
    depths.push((depths[index - 1] + step).clamp(0, rooms.thickness - 1))
  }

  Door { depths, behind: Reading.all[rng.below(3)] }
}

fn shut_view(rooms: Rooms, door: Door, double: [Square]) -> Grid<Reading> {
  var view = rooms.view(blocked: double)
  for x, depth in door.depths {
    view.set(rooms.square(x, depth), :blocked)
    for y in depth + 1..rooms.thickness { view.set(rooms.square(x, y), door.behind) }
  }

  view
}

test "a door that was seen shut is an object, and stops the trip" (seed: Int) {
  var rng = random.new(seed)
  (rooms, distance) = random_rooms(edit rng, rng.between(1, 14), shortest_side: 1, farthest: 4)
  door = random_door(edit rng, rooms)
  survey = rooms.survey([shut_view(rooms, door, double_of(rooms, distance))], rng.between(0, 7))
  trip = rooms.trip(survey)
  expect trip.change() == :impossible
  for x, depth in door.depths {
    square = rooms.square(x, depth)
    expect kind_at(survey, square) == :object
    expect trip.cuts.any(cut => survey.owners.at(square) == cut.patch)
  }
}

test "the doubled wall beside a shut door up to 6 wide is a ghost from end to end" (seed: Int) {
  var rng = random.new(seed)
  max_drift = rng.between(1, 4)
  (rooms, distance) =
    random_rooms(edit rng, rng.between(1, 6), shortest_side: 1, farthest: max_drift)
  double = double_of(rooms, distance)
  survey = rooms.survey([shut_view(rooms, random_door(edit rng, rooms), double)], max_drift)

  // No shorter line is a ghost, with or without a door.
  if double.size >= max(6, 2 * max_drift) {
    for square in double { expect kind_at(survey, square) == :ghost }
  }
}

test "a doubled wall with its door open cuts no trip, with or without pillars" (seed: Int) {
  var rng = random.new(seed)
  (bare, distance) = random_rooms(edit rng, rng.between(1, 14), shortest_side: 20, farthest: 3)
  rooms = Rooms {
    ..bare,
    pillar_width: rng.between(0, 6),
    pillar_depth: rng.below(bare.near_depth),
  }

  // A double runs on only in front of a narrow door.
  has_gap = rooms.door_width > 6 or rng.chance(0.5)
  survey = rooms.survey([rooms.view(blocked: double_of(rooms, distance, has_gap))], 3)
  expect survey.patches.all(patch => patch.kind is :ghost)
  expect rooms.trip(survey).change() == :same
}
