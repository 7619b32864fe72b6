// Measures how well a scan fits the plan at a pose, and improves a pose that's nearly right.
import random
import ./grid { Grid, Square }
import ./plan { Tile, is_face, is_solid }
import ./pose { Point, Pose, Rotation, center_of }
import ./scan { Reading }

// A sample of this many squares pins a pose down to a small part of a square.
const sample_size = 10_000

// The sample is in random order, so that its first part is a fair sample too.
pub fn sample(squares: [Square]) -> List<Point> {
  var rng = random.new(0), chosen = rng.sample(squares, min(sample_size, squares.size))
  rng.shuffle(edit chosen)
  chosen.map(center_of)
}

// The scan's edges are its blocked squares beside a free one, and should lie on the plan's faces.
pub type Landmarks {
  pub readonly faces: List<Square>,
  pub readonly edges: List<Point>,
  pub readonly free: List<Point>,
  pub readonly middle: Point,  // of the edges
  pub readonly radius: F64,
  pub readonly closeness: Grid<u8>,
  tiles: Grid<Tile>,
} where not faces.is_empty(), not edges.is_empty(), not free.is_empty()

// Returns none if either map has no wall with floor beside it.
pub fn Landmarks.of(tiles: Grid<Tile>, scan: Grid<Reading>) -> Landmarks? {
  faces = tiles.squares_where((square, _) => is_face(tiles, square))
  edges = sample(scan.squares_where((square, reading) => {
    reading is :blocked and grid.sides.any(side => scan.get(square.plus(side)) == :free)
  }))

  if faces.is_empty() or edges.is_empty() { return none }
  free = sample(scan.squares_where((_, reading) => reading is :free))
  middle = pose.middle_of(edges)
  radius = max(pose.radius_of(edges, middle), 1.0)
  closeness = closeness_to(faces, tiles)
  Landmarks { faces, edges, free, middle, radius, closeness, tiles }
}

// The work of scoring a pose grows with this.
pub fn Landmarks.point_count(self) -> Int { @edges.size + @free.size }

pub const full_score: u8 = 10

// What an edge scores at 0, 1 and 2 squares from a face. The slope draws a pose in, and the sharp
// peak keeps a ghost from pulling it halfway between two copies of a wall.
const closeness_by_distance: [u8; 3] = [full_score, 4, 1]

fn closeness_to(faces: [Square], tiles: Grid<Tile>) -> Grid<u8> {
  var closeness = tiles.map((_, _) => u8(0))
  for face in faces {
    for y in -2..=2 {
      for x in -2..=2 {
        square = face.plus(Square { x, y })
        score = closeness_by_distance[max(x.abs(), y.abs())]
        if closeness.get(square) is some(before) and score > before { closeness.set(square, score) }
      }
    }
  }

  closeness
}

// Averages a value over the points. Each blends the four squares around it, so that the answer
// changes smoothly with the pose.
fn average(points: [Point], at: Pose, value_at: fn(Square) -> F64) -> F64 {
  placement = at.placement()
  var total = 0.0
  for point in points {
    moved = placement.move(point)
    (x, y) = (pose.round_down(moved.x), pose.round_down(moved.y))
    (right, down) = (moved.x - F64(x), moved.y - F64(y))
    upper = value_at(Square { x, y }) * (1.0 - right) + value_at(Square { x: x + 1, y }) * right
    lower = value_at(Square { x, y: y + 1 }) * (1.0 - right)
      + value_at(Square { x: x + 1, y: y + 1 }) * right
    total += upper * (1.0 - down) + lower * down
  }

  total / F64(points.size)
}

// The score is 1 if every edge is on a face and every free square is on the floor. It's only for
// comparing poses.
pub fn Landmarks.score(self, at: Pose) -> F64 {
  average(@edges, at, square => F64(@closeness.get(square) else 0)) / F64(full_score)
    - average(@free, at, square => if @tiles.get(square) == :floor { 0.0 } else { 1.0 })
}

// The fit is 100 if all of the scan's edges lie on the plan's solids, and 0 if no more do than
// chance would put there. It's in whole percents, both where it's printed and where it's compared.
pub type Fit = Int

pub fn Landmarks.fit(self, at: Pose) -> Fit {
  pose.round_down(100.0 * max(@unrounded_fit(at), 0.0) + 0.5)
}

// The fit is measured exactly, which suits a cramped plan, and to within a square, which suits thin
// walls. The better figure counts.
pub type Slack = exact | one_square

// A search needs to see gains of under one percent, so this is the fit before it's rounded, with 1
// for 100%.
fn Landmarks.unrounded_fit(self, at: Pose) -> F64 {
  max(@unrounded_fit_with(:exact, at), @unrounded_fit_with(:one_square, at))
}

fn Landmarks.unrounded_fit_with(self, slack: Slack, at: Pose) -> F64 {
  placement = at.placement()
  hits = @edges.count(point => is_near_solid(@tiles, placement.move(point).square(), slack))
  misses = @free.count(point => not is_clear_floor(@tiles, placement.move(point).square(), slack))
  unrounded(F64(hits) / F64(@edges.size), chance: F64(misses) / F64(@free.size))
}

// Works out an unrounded fit. `hits` is the part of the edges that lie on solids, and `chance` is
// the part of the free squares that do. If that's most of them, hits prove little and the fit stays
// low.
pub fn unrounded(hits: F64, chance: F64) -> F64 { (hits - chance) / max(1.0 - chance, 0.5) }

pub fn is_near_solid(tiles: Grid<Tile>, square: Square, slack: Slack) -> Bool {
  is_solid(tiles, square)
    or (slack is :one_square and grid.around.any(step => is_solid(tiles, square.plus(step))))
}

pub fn is_clear_floor(tiles: Grid<Tile>, square: Square, slack: Slack) -> Bool {
  tiles.get(square) == :floor and not is_near_solid(tiles, square, slack)
}

// Returns how far apart two poses put an edge of the scan, at most.
pub fn Landmarks.distance(self, first: Pose, second: Pose) -> F64 {
  (one, other) = (first.placement(), second.placement())
  @edges.map(point => one.move(point).minus(other.move(point)).length()).max() else 0.0
}

// Turns the scan about the middle of its edges, which leaves the shift nearly right.
pub fn Landmarks.turned(self, at: Pose, degrees: F64) -> Pose {
  Pose { degrees, shift: at.placement().move(@middle).minus(Rotation(degrees).apply(@middle)) }
}

pub fn Landmarks.refined_by_score(self, start: Pose) -> Pose { @climb(start, at => @score(at)) }

pub fn Landmarks.refined_by_fit(self, start: Pose) -> Pose {
  @climb(start, at => @unrounded_fit(at))
}

// Nudges the pose for as long as that helps, in steps that shrink. A first guess at the turn is
// further out at the ends of a larger scan, so that starts with longer steps.
fn Landmarks.climb(self, start: Pose, measure: fn(Pose) -> F64) -> Pose {
  var best = start, best_value = measure(start), step = (@radius / 500.0).ceil()
  while step > 0.02 {
    turn = (step / @radius).to_degrees()
    nudged = grid.sides.map(side => {
      Pose {
        ..best,
        shift: best.shift.plus(Point { x: F64(side.x) * step, y: F64(side.y) * step }),
      }
    }) + [@turned(best, best.degrees + turn), @turned(best, best.degrees - turn)]

    before = best_value
    for candidate in nudged {
      value = measure(candidate)
      if value > best_value + 1e-6 { (best, best_value) = (candidate, value) }
    }

    if best_value == before { step /= 2.0 }
  }

  best
}
