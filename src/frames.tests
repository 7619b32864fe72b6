// Generates doorways with posts and steps, and checks that their doors are judged like any other.
import random
import ./drawings { kind_at }
import ./grid { Square }
import ./survey { Survey }
import ./two_rooms { Jamb, Rooms }
import ./warehouses { turned_at_random }

fn random_jamb(edit rng: random.Rng, thickness: Int, posts: (Int, Int)) -> Jamb {
  (first, last) = (rng.below(thickness), rng.below(thickness))
  Jamb {
    step: if rng.chance(0.5) { rng.between(1, 2) } else { 0 },
    stepped: List.filled_by(thickness, y => if first <= last { y < last } else { y >= first }),
    post_width: rng.between(1, 3),
    near_post: if rng.chance(0.8) { posts.0 } else { rng.below(3) },
    far_post: if rng.chance(0.8) { posts.1 } else { rng.below(3) },
  }
}

fn random_rooms(edit rng: random.Rng, narrowest: Int) -> Rooms {
  thickness = rng.between(1, 3)
  posts = (rng.below(3), rng.below(3))
  door_width = rng.between(narrowest, 10)
  (left, right) = (random_jamb(edit rng, thickness, posts), random_jamb(edit rng, thickness, posts))
  (stub, depth) = (rng.between(9, 12), rng.between(6, 8))
  Rooms {
    thickness,
    door_width,
    left,
    right,
    left_stub: stub,
    right_stub: stub,
    near_depth: depth,
    far_depth: depth,
    is_transposed: rng.chance(0.5),
  }
}

// A door may be in any row that both jambs reach.
fn random_door(edit rng: random.Rng, rooms: Rooms) -> List<Square> {
  Rooms { left, right, thickness, door_width, .. } = rooms
  y = rng.between(
    -min(left.near_post, right.near_post),
    thickness - 1 + min(left.far_post, right.far_post),
  )
  (some(before), some(after)) = (left.setback(y), right.setback(y)) else panic("both reach it")
  List.filled_by(before + door_width + after, index => rooms.square(index - before, y))
}

// The wall's near face and its posts, as drift draws them again in the near room.
fn double_of(rooms: Rooms, distance: Int) -> List<Square> {
  var squares = List<Square>()
  for y in -2..=0 {
    for x in rooms.columns() {
      is_face = rooms.is_wall(x, y) and not rooms.is_wall(x, y - 1)
      if is_face and not rooms.is_wall(x, y - distance) {
        squares.push(rooms.square(x, y - distance))
      }
    }
  }

  squares
}

test "a door that's shut anywhere in a frame is an object, whatever earlier scans saw" (seed: Int) {
  var rng = random.new(seed)
  rooms = random_rooms(edit rng, narrowest: 3)
  door = random_door(edit rng, rooms)
  double = if rng.chance(0.5) { double_of(rooms, rng.between(1, 3)) } else { [] }
  views = List.filled(rng.below(4), rooms.view([])) + [rooms.view(door + double)]
  survey = rooms.survey(views, rng.between(0, 5), max_speck: each(0, 1000))
  expect door.all(square => kind_at(survey, square) == :object)
  expect rooms.trip(survey).change() == :impossible
}

test "a shut door in a frame stops its trip in a scan that's turned by any angle" (seed: Int) {
  var rng = random.new(seed)
  rooms = random_rooms(edit rng, narrowest: 3)
  posed = turned_at_random(edit rng, rooms.view(random_door(edit rng, rooms)))
  overlay = posed.laid_on(rooms.tiles())
  expect rooms.trip(Survey([overlay], rng.between(0, 5), max_speck: 1000)).change() == :impossible
}

test "a doubled wall whose framed door is open is a ghost, and cuts no trip" (seed: Int) {
  var rng = random.new(seed)
  rooms = random_rooms(edit rng, narrowest: 4)
  view = rooms.view(double_of(rooms, rng.between(1, 3)))
  survey = rooms.survey([view], 3)
  expect survey.patches.all(patch => patch.kind is :ghost | :rough_edge)
  expect rooms.trip(survey).change() == :same
}
