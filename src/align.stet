// Finds the turn and the shift that lay a scan on the plan, with no first guess.
import parallel
import ./clusters { Bounds }
import ./directions
import ./fit { Landmarks }
import ./grid { Grid, Square }
import ./plan { Tile }
import ./pose { Point, Pose, Rotation, center_of }
import ./scan { Reading }
import ./shifts { Tally, Target }

// A rival is another pose that fits about as well, as in a symmetric building.
pub data Alignment { pose: Pose, percent: Int, rival: Pose? }

pub type Failure = no_walls | poor_fit(Alignment)

// Below this fit, the scan is taken to be of some other place.
pub const lowest_percent = 35

// These bound the work, and not the size of a map.
const work_for_each_turn = 100_000_000
const fewest_points = 500
const most_points = 2000
const widest_margin = 200

// A small scan fits in many places, but is quick to score, so it gets more guesses.
const fewest_guesses = 48
const most_guesses = 400
const points_for_all_guesses = 100_000

// Scores this close are a tie.
const tie_margin = 0.0005

// Scores this close deserve a warning. With few edges, rounding alone can favor the wrong pose.
fn rival_margin(edge_count: Size) -> F64 { max(0.01, 0.25 / F64(edge_count).sqrt()) }

// Poses that are no more than this many squares apart are the same answer.
const same_pose_distance = 3.0

pub fn find(tiles: Grid<Tile>, scan: Grid<Reading>) -> Alignment {
  landmarks = Landmarks.of(tiles, scan) else fail Failure.no_walls
  var results = parallel.map(guesses(landmarks, tiles), guess => {
    refined = tidied(landmarks, landmarks.refine(guess))
    (landmarks.score(refined), refined)
  })

  results.sort_by(((score, _)) => -score)
  best_score = results[0].0

  // Of poses that tie, the robot most likely started in the one that's nearest to the plan's own.
  (_, chosen) = results
      .filter(((score, _)) => score >= best_score - tie_margin)
      .min_by(((_, found)) => (found.degrees.abs().round(), found.shift.length()))
    else panic("the best ties with itself")
  rival_score = best_score - rival_margin(landmarks.edges.size)
  rival = results.first_where(((score, other)) => {
    score >= rival_score and landmarks.distance(chosen, other) > same_pose_distance
  })

  alignment = Alignment { pose: chosen, percent: landmarks.percent(chosen), rival: rival?.1 }
  if alignment.percent < lowest_percent { fail Failure.poor_fit(alignment) }
  alignment
}

// Accepts a pose that the user gave, however badly it fits. With no walls to compare, the fit is 0.
pub fn measure(tiles: Grid<Tile>, scan: Grid<Reading>, given: Pose) -> Alignment {
  Alignment { pose: given, percent: Landmarks.of(tiles, scan)?.percent(given) else 0, rival: none }
}

// Returns at least one rough pose, the most promising first. Each is scored as `Landmarks.score`
// would, but with fewer points, and with each rounded to a square.
fn guesses(landmarks: Landmarks, tiles: Grid<Tile>) -> List<Pose> {
  faces = Target(landmarks.closeness)
  floor = Target(tiles.map((_, tile) => if tile is :floor { fit.full_score } else { 0 }))
  corner_count = faces.corner_count() + floor.corner_count()
  point_count = (work_for_each_turn / corner_count).clamp(fewest_points, most_points)
  edges = landmarks.edges.first_items(point_count)
  free = landmarks.free.first_items(point_count)

  // The scan is turned about its middle, which may land anywhere on the plan or near it.
  middle = center_of(landmarks.middle.square())
  margin = min(pose.round_down(landmarks.radius) + 1, widest_margin)
  places = Bounds {
    low: Square { x: -margin, y: -margin },
    high: Square { x: tiles.width + margin, y: tiles.height() + margin },
  }

  count = (points_for_all_guesses / landmarks.point_count()).clamp(fewest_guesses, most_guesses)
  turns = directions.likely_turns(fit.sample(landmarks.faces), landmarks.edges)
  peaks_by_turn = parallel.map(turns, degrees => {
    rotation = Rotation(degrees)
    var tally = Tally(places)

    // These weights make all the edges count for as much as all the free squares.
    tally.add(turned_about(middle, rotation, edges), faces, weight: free.size)
    tally.add(turned_about(middle, rotation, free), floor, weight: edges.size)
    tally.peaks(count / 4).map(peak => {
      (peak.score, Pose { degrees, shift: center_of(peak.shift).minus(rotation.apply(middle)) })
    })
  })

  var peaks = peaks_by_turn.flat_map(found => found)
  peaks.sort_by(((score, _)) => -score)
  peaks.first_items(count).map(((_, guess)) => guess)
}

fn turned_about(middle: Point, rotation: Rotation, points: [Point]) -> List<Square> {
  points.map(point => rotation.apply(point.minus(middle)).square())
}

// Rounds a pose so that it prints briefly. One that puts each edge in the same square as a quarter
// turn and a whole shift would becomes that.
fn tidied(landmarks: Landmarks, exact: Pose) -> Pose {
  quarter_turn = landmarks.turned(exact, (exact.degrees / 90.0).round() * 90.0)
  square_on = Pose { ..quarter_turn, shift: center_of(quarter_turn.shift.square()) }
  chosen = if landmarks.distance(exact, square_on) < 0.5 { square_on } else { exact }
  degrees = chosen.degrees - 360.0 * ((chosen.degrees - 180.0) / 360.0).ceil()
  Pose {
    degrees: degrees.round_to(3),
    shift: Point { x: chosen.shift.x.round_to(2), y: chosen.shift.y.round_to(2) },
  }
}
