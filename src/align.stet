// Finds the turn and the shift that lay a scan on the plan, with no first guess.
import parallel
import ./directions
import ./fit { Landmarks }
import ./grid { Grid }
import ./plan { Tile }
import ./pose { Point, Pose, Rotation, center_of }
import ./scan { Reading }
import ./shifts { Targets }

// A rival is another pose that fits about as well, as in a symmetric building.
pub data Alignment { pose: Pose, percent: Int, rival: Pose? }

pub type Failure = no_walls | poor_fit(Alignment)

// Below this fit, the scan is taken to be of some other place.
pub const lowest_percent = 35

// These bound the work, and not the size of a map.
const most_vote_squares = 1000
const votes_for_each_turn = 100_000_000

// A small scan fits in many places, but is quick to score, so it gets more guesses.
const fewest_guesses = 48
const most_guesses = 400
const points_for_all_guesses = 100_000

// Scores this close are a tie.
const tie_margin = 0.0005

// Scores this close deserve a warning. With few edges, rounding alone can favor the wrong pose.
fn rival_margin(edge_count: Size) -> F64 { max(0.01, 0.25 / F64(edge_count).sqrt()) }

// Poses that are no more than this many squares apart are the same answer.
const same_pose_distance = 3.0

pub fn find(tiles: Grid<Tile>, scan: Grid<Reading>) -> Alignment {
  landmarks = Landmarks.of(tiles, scan) else fail Failure.no_walls
  longest_side = max(max(tiles.width, tiles.height()), max(scan.width, scan.height()))
  scale = F64(longest_side.ceil_div(most_vote_squares))
  var results = parallel.map(guesses(landmarks, scale), guess => {
    refined = tidied(landmarks, landmarks.refine(guess, first_step: scale))
    (landmarks.score(refined), refined)
  })

  results.sort_by(((score, _)) => -score)
  best_score = results[0].0

  // Of poses that tie, the robot most likely started in the one that's nearest to the plan's own.
  (_, chosen) = results
      .filter(((score, _)) => score >= best_score - tie_margin)
      .min_by(((_, found)) => (found.degrees.abs().round(), found.shift.length()))
    else panic("the best ties with itself")
  rival_score = best_score - rival_margin(landmarks.edges.size)
  rival = results.first_where(((score, other)) => {
    score >= rival_score and landmarks.distance(chosen, other) > same_pose_distance
  })

  alignment = Alignment { pose: chosen, percent: landmarks.percent(chosen), rival: rival?.1 }
  if alignment.percent < lowest_percent { fail Failure.poor_fit(alignment) }
  alignment
}

// Accepts a pose that the user gave, however badly it fits. With no walls to compare, the fit is 0.
pub fn measure(tiles: Grid<Tile>, scan: Grid<Reading>, given: Pose) -> Alignment {
  Alignment { pose: given, percent: Landmarks.of(tiles, scan)?.percent(given) else 0, rival: none }
}

// Returns at least one rough pose, the most promising first.
fn guesses(landmarks: Landmarks, scale: F64) -> List<Pose> {
  targets = Targets(landmarks.faces.map(center_of), scale)
  voter_count = (votes_for_each_turn / landmarks.faces.size).clamp(500, shifts.most_voters)
  voters = landmarks.edges.first_items(voter_count)
  count = (points_for_all_guesses / landmarks.point_count()).clamp(fewest_guesses, most_guesses)
  turns = directions.likely_turns(fit.sample(landmarks.faces), landmarks.edges)
  peaks_by_turn = parallel.map(turns, degrees => {
    rotation = Rotation(degrees)
    targets.peaks(voters.map(point => rotation.apply(point)), count / 4)
      .map(peak => (peak.votes, Pose { degrees, shift: peak.shift }))
  })

  var peaks = peaks_by_turn.flat_map(found => found)
  peaks.sort_by(((votes, _)) => -votes)
  peaks.first_items(count).map(((_, guess)) => guess)
}

// Rounds a pose so that it prints briefly. One that puts each edge in the same square as a quarter
// turn and a whole shift would becomes that.
fn tidied(landmarks: Landmarks, exact: Pose) -> Pose {
  quarter_turn = landmarks.turned(exact, (exact.degrees / 90.0).round() * 90.0)
  square_on = Pose { ..quarter_turn, shift: center_of(quarter_turn.shift.square()) }
  chosen = if landmarks.distance(exact, square_on) < 0.5 { square_on } else { exact }
  degrees = chosen.degrees - 360.0 * ((chosen.degrees - 180.0) / 360.0).ceil()
  Pose {
    degrees: degrees.round_to(3),
    shift: Point { x: chosen.shift.x.round_to(2), y: chosen.shift.y.round_to(2) },
  }
}
