// Generates doorways with posts and steps, and checks that their doors are judged like any other.
import random
import ./drawings { in_place, kind_at }
import ./grid { Grid, Square }
import ./overlay { Overlay }
import ./plan { Station, Tile }
import ./scan { Reading }
import ./survey { Survey }
import ./trips { Trip }
import ./warehouses { turned_at_random }

// One side of a doorway. It's set back by `step` in some rows, and may have a post on each face.
data Jamb { step: Int, stepped: List<Bool>, post_width: Int, near_post: Int, far_post: Int }

// A wall runs along x, from y = 0 to its thickness, and the near room is at negative y. The doorway
// begins at x = 0. If it's transposed, x and y are then swapped.
data Site {
  thickness: Int,
  width: Int,
  left: Jamb,
  right: Jamb,
  stub: Int,   // how far the wall goes on, on each side
  depth: Int,  // of each room
  is_transposed: Bool,
}

fn random_jamb(edit rng: random.Rng, thickness: Int, posts: (Int, Int)) -> Jamb {
  (first, last) = (rng.below(thickness), rng.below(thickness))
  Jamb {
    step: if rng.chance(0.5) { rng.between(1, 2) } else { 0 },
    stepped: List.filled_by(thickness, y => if first <= last { y < last } else { y >= first }),
    post_width: rng.between(1, 3),
    near_post: if rng.chance(0.8) { posts.0 } else { rng.below(3) },
    far_post: if rng.chance(0.8) { posts.1 } else { rng.below(3) },
  }
}

fn random_site(edit rng: random.Rng, narrowest: Int) -> Site {
  thickness = rng.between(1, 3)
  posts = (rng.below(3), rng.below(3))
  Site {
    thickness,
    width: rng.between(narrowest, 10),
    left: random_jamb(edit rng, thickness, posts),
    right: random_jamb(edit rng, thickness, posts),
    stub: rng.between(9, 12),
    depth: rng.between(6, 8),
    is_transposed: rng.chance(0.5),
  }
}

// How far back from the doorway the jamb is in a row, or none if it doesn't reach that row.
fn Jamb.setback(self, y: Int) -> Int? {
  if not -@near_post <= y < @stepped.size + @far_post { return none }
  if @stepped[y.clamp(0, @stepped.size - 1)] { @step } else { 0 }
}

fn Jamb.is_wall(self, distance: Int, y: Int) -> Bool {
  setback = @setback(y) else return false
  distance > setback and (0 <= y < @stepped.size or distance <= setback + @post_width)
}

fn Site.is_wall(self, x: Int, y: Int) -> Bool {
  is_inside = -@stub <= x < @width + @stub and -@depth <= y < @thickness + @depth
  not is_inside or @left.is_wall(-x, y) or @right.is_wall(x - @width + 1, y)
}

fn Site.turn(self, square: Square) -> Square {
  if @is_transposed { Square { x: square.y, y: square.x } } else { square }
}

fn Site.square(self, x: Int, y: Int) -> Square {
  @turn(Square { x: x + @stub + 1, y: y + @depth + 1 })
}

fn Site.tiles(self) -> Grid<Tile> {
  size = @square(@width + @stub + 1, @thickness + @depth + 1)
  grid.filled(size.x, size.y, Tile.floor).map((square, _) => {
    place = @turn(square.minus(@square(0, 0)))
    if @is_wall(place.x, place.y) { Tile.wall } else { :floor }
  })
}

// A door may be in any row that both jambs reach.
fn Site.random_door(self, edit rng: random.Rng) -> List<Square> {
  y = rng.between(
    -min(@left.near_post, @right.near_post),
    @thickness - 1 + min(@left.far_post, @right.far_post),
  )
  (some(left), some(right)) = (@left.setback(y), @right.setback(y)) else panic("both reach it")
  List.filled_by(left + @width + right, index => @square(index - left, y))
}

// The wall's near face and its posts, as drift draws them again in the near room.
fn Site.double(self, distance: Int) -> List<Square> {
  tiles = @tiles()
  var squares = List<Square>()
  for y in -2..=0 {
    for x in -@stub..@width + @stub {
      is_face = @is_wall(x, y) and not @is_wall(x, y - 1)
      square = @square(x, y - distance)
      if is_face and tiles.at(square) is :floor { squares.push(square) }
    }
  }

  squares
}

fn Site.view(self, blocked: [Square]) -> Grid<Reading> {
  @tiles().map((square, tile) => {
    if tile is :wall or blocked.has(square) { Reading.blocked } else { :free }
  })
}

fn Site.trip(self, survey: Survey) -> Trip {
  near = Station { name: "A", square: @square(-@stub, -@depth) }
  far = Station { name: "B", square: @square(-@stub, @thickness + @depth - 1) }
  trips.find(survey, [near, far], 1)[0]
}

test "a door that's shut anywhere in a frame is an object, whatever earlier scans saw" (seed: Int) {
  var rng = random.new(seed)
  site = random_site(edit rng, narrowest: 3)
  door = site.random_door(edit rng)
  double = if rng.chance(0.5) { site.double(rng.between(1, 3)) } else { [] }
  views = List.filled(rng.below(4), site.view([])) + [site.view(door + double)]
  overlays = views.map(view => Overlay(site.tiles(), view, in_place))
  survey = Survey(overlays, rng.between(0, 5), max_speck: each(0, 1000))
  expect door.all(square => kind_at(survey, square) == :object)
  expect site.trip(survey).change() == :impossible
}

test "a shut door in a frame stops its trip in a scan that's turned by any angle" (seed: Int) {
  var rng = random.new(seed)
  site = random_site(edit rng, narrowest: 3)
  posed = turned_at_random(edit rng, site.view(site.random_door(edit rng)))
  overlay = posed.laid_on(site.tiles())
  expect site.trip(Survey([overlay], rng.between(0, 5), max_speck: 1000)).change() == :impossible
}

test "a doubled wall whose framed door is open is a ghost, and cuts no trip" (seed: Int) {
  var rng = random.new(seed)
  site = random_site(edit rng, narrowest: 4)
  view = site.view(site.double(rng.between(1, 3)))
  survey = Survey([Overlay(site.tiles(), view, in_place)], 3)
  expect survey.patches.all(patch => patch.kind is :ghost | :rough_edge)
  expect site.trip(survey).change() == :same
}
