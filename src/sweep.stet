// Tries a scan at every whole shift of each likely turn, and returns the rough poses that do best.
// It uses fewer points than `Landmarks` does, and rounds each to a square.
import parallel
import ./clusters { Bounds }
import ./directions
import ./fit { Landmarks, Slack }
import ./grid { Grid, Square }
import ./plan { Tile }
import ./pose { Point, Pose, Rotation, center_of }
import ./shifts { Rated, Tally, Target, best_of_both }

// These bound the work, and not the size of a map.
const work_for_each_turn = 100_000_000
const fewest_points = 500
const most_points = 2000
const widest_margin = 200

// A small scan fits in many places, but is quick to score, so it gets more guesses.
const fewest_guesses = 48
const most_guesses = 400
const points_for_all_guesses = 100_000

// Only 29 whole shifts are within 3 squares of a pose, so the best 32 include one apart from it.
const fits_for_each_turn = 32

// The scan is turned about its middle, which a shift may then put anywhere on the plan or near it.
pub type Sweep {
  landmarks: read Landmarks,
  tiles: read Grid<Tile>,
  faces: Target,
  floor: Target,
  edges: [Point],
  free: [Point],
  middle: Point,
  shifts: Bounds,
  turns: List<F64>,
}

pub fn Sweep.new(landmarks: Landmarks, tiles: Grid<Tile>) -> Sweep {
  faces = Target(landmarks.closeness)
  floor = Target(tiles.map((_, tile) => if tile is :floor { fit.full_score } else { 0 }))
  corner_count = faces.corner_count() + floor.corner_count()
  point_count = (work_for_each_turn / corner_count).clamp(fewest_points, most_points)
  margin = min(pose.round_down(landmarks.radius) + 1, widest_margin)
  Sweep {
    landmarks,
    tiles,
    faces,
    floor,
    edges: landmarks.edges.first_items(point_count),
    free: landmarks.free.first_items(point_count),
    middle: center_of(landmarks.middle.square()),
    shifts: Bounds {
      low: Square { x: -margin, y: -margin },
      high: Square { x: tiles.width + margin, y: tiles.height() + margin },
    },
    turns: directions.likely_turns(fit.sample(landmarks.faces), landmarks.edges),
  }
}

// A rough pose. It's rated by an estimate of either its score or its fit.
data Guess { pose: Pose, rating: F64 }

fn best_first(take guesses: List<Guess>) -> List<Pose> {
  guesses.sort_by(guess => -guess.rating)
  guesses.map(guess => guess.pose)
}

// Returns at least one pose, in the order that `Landmarks.score` would put them in.
pub fn Sweep.best_by_score(self) -> List<Pose> {
  count = (points_for_all_guesses / @landmarks.point_count()).clamp(fewest_guesses, most_guesses)

  // Racks repeat, so one turn's peaks could crowd out all the rest. Each turn gets only its part of
  // the guesses, and the quarter turns, which are always tried, can still supply them all.
  count_for_each_turn = count / directions.quarter_turns.size
  guesses_by_turn = parallel.map(@turns, degrees => {
    var tally = Tally(@shifts)

    // These weights make all the edges count for as much as all the free squares.
    tally.add(@turned(@edges, degrees), @faces, weight: @free.size)
    tally.add(@turned(@free, degrees), @floor, weight: @edges.size)
    tally.peaks(count_for_each_turn).map(peak => @guess_at(degrees, peak))
  })

  copy best_first(guesses_by_turn.flat_map(guesses => guesses)).first_items(count)
}

// Returns poses in the order that `Landmarks.fit` would put them in.
pub fn Sweep.best_by_fit(self) -> List<Pose> {
  best_first(Slack.all.flat_map(slack => @guesses_by_fit(slack)))
}

fn Sweep.guesses_by_fit(self, slack: Slack) -> List<Guess> {
  // A square just off the plan can be near a solid.
  (tiles, border) = (@tiles.padded(:outside), Square { x: 1, y: 1 })
  padded_shifts = Bounds { low: @shifts.low.plus(border), high: @shifts.high.plus(border) }
  solids = Target(tiles.map((square, _) => u8(fit.is_near_solid(tiles, square, slack))))
  floor = Target(tiles.map((square, _) => u8(fit.is_clear_floor(tiles, square, slack))))
  guesses_by_turn = parallel.map(@turns, degrees => {
    var on_solids = Tally(padded_shifts), on_floor = Tally(padded_shifts)
    on_solids.add(@turned(@edges, degrees), solids, weight: 1)
    on_floor.add(@turned(@free, degrees), floor, weight: 1)
    best = best_of_both(on_solids, on_floor, fits_for_each_turn, (hits, clear) => {
      fit.unrounded(F64(hits) / F64(@edges.size), chance: F64(@free.size - clear) / F64(@free.size))
    })

    best.map(rated => @guess_at(degrees, Rated { ..rated, shift: rated.shift.minus(border) }))
  })

  guesses_by_turn.flat_map(guesses => guesses)
}

fn Sweep.turned(self, points: [Point], degrees: F64) -> List<Square> {
  rotation = Rotation(degrees)
  points.map(point => rotation.apply(point.minus(@middle)).square())
}

// A sweep turns the scan about its middle, but a pose turns it about its square 0,0.
fn Sweep.guess_at(self, degrees: F64, rated: Rated) -> Guess {
  shift = center_of(rated.shift).minus(Rotation(degrees).apply(@middle))
  Guess { pose: Pose { degrees, shift }, rating: rated.rating }
}
