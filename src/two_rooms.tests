// Builds two rooms with one doorway between them.
import ./drawings { in_place }
import ./grid { Grid, Square }
import ./overlay { Overlay }
import ./plan { Station, Tile }
import ./scan { Reading }
import ./survey { Survey }
import ./trips { Trip }

// One side of a doorway. It's set back by `step` in the rows of the wall that are `stepped`, and
// may have a post on each face.
pub data Jamb {
  stepped: List<Bool>,
  step: Int = 0,
  post_width: Int = 0,
  near_post: Int = 0,
  far_post: Int = 0,
}

// How far back from the doorway the jamb is in a row, or none if it doesn't reach that row.
pub fn Jamb.setback(self, y: Int) -> Int? {
  if not -@near_post <= y < @stepped.size + @far_post { return none }
  if @stepped[y.clamp(0, @stepped.size - 1)] { @step } else { 0 }
}

fn Jamb.is_wall(self, distance: Int, y: Int) -> Bool {
  setback = @setback(y) else return false
  distance > setback and (0 <= y < @stepped.size or distance <= setback + @post_width)
}

// The wall between the rooms runs along x, from y = 0 to its thickness. The near room is at
// negative y, and the doorway begins at x = 0. If it's transposed, x and y are then swapped.
pub data Rooms {
  thickness: Int,
  door_width: Int,
  left: Jamb,
  right: Jamb,
  left_stub: Int,  // how far the wall goes on beside the doorway
  right_stub: Int,
  near_depth: Int,
  far_depth: Int,
  outer_thickness: Int = 1,
  pillar_width: Int = 0,  // of two that are set against the wall in the near room, 7 from its ends
  pillar_depth: Int = 0,
  is_transposed: Bool,
}

// The x of each square along the wall.
pub fn Rooms.columns(self) -> List<Int> {
  List.filled_by(@left_stub + @door_width + @right_stub, index => index - @left_stub)
}

pub fn Rooms.is_wall(self, x: Int, y: Int) -> Bool {
  from_end = min(x + @left_stub, @door_width + @right_stub - 1 - x)
  is_inside = from_end >= 0 and -@near_depth <= y < @thickness + @far_depth
  is_pillar = -@pillar_depth <= y < 0 and 7 <= from_end < 7 + @pillar_width
  not is_inside or is_pillar or @left.is_wall(-x, y) or @right.is_wall(x - @door_width + 1, y)
}

fn Rooms.flip(self, square: Square) -> Square {
  if @is_transposed { square.transposed() } else { square }
}

// Returns the square of the plan that's at x and y.
pub fn Rooms.square(self, x: Int, y: Int) -> Square {
  @flip(Square { x: x + @left_stub + @outer_thickness, y: y + @near_depth + @outer_thickness })
}

pub fn Rooms.tiles(self) -> Grid<Tile> {
  size = @square(
    @door_width + @right_stub + @outer_thickness,
    @thickness + @far_depth + @outer_thickness,
  )
  grid.filled(size.x, size.y, Tile.floor).map((square, floor) => {
    at = @flip(square.minus(@square(0, 0)))
    if @is_wall(at.x, at.y) { Tile.wall } else { floor }
  })
}

// The robot sees every wall, and all of the floor.
pub fn Rooms.view(self, blocked: [Square]) -> Grid<Reading> {
  @tiles().map((square, tile) => {
    if tile is :wall or blocked.has(square) { Reading.blocked } else { :free }
  })
}

// The views are in place, and oldest first.
pub fn Rooms.survey(self, views: [Grid<Reading>], max_drift: Size, max_speck: Size = 0) -> Survey {
  Survey(views.map(view => Overlay(@tiles(), view, in_place)), max_drift, max_speck)
}

// It goes from a back corner of the near room to one of the far room.
pub fn Rooms.trip(self, survey: Survey) -> Trip {
  near = Station { name: "A", square: @square(-@left_stub, -@near_depth) }
  far = Station { name: "B", square: @square(-@left_stub, @thickness + @far_depth - 1) }
  trips.find(survey, [near, far], 1)[0]
}
