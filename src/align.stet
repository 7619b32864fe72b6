// Finds the turn and the shift that lay a scan on the plan, with no first guess.
//
// A sweep guesses at poses, and each guess is refined into a candidate. One is chosen, mostly by
// its score, and then a rival is looked for, mostly by its fit. fit.stet has both measures.
import parallel
import ./fit { Fit, Landmarks }
import ./grid { Grid }
import ./plan { Tile }
import ./pose { Point, Pose, center_of }
import ./scan { Reading }
import ./sweep { Sweep }

// A rival is a pose, apart from the chosen one, that the user is warned of.
pub data Alignment { pose: Pose, fit: Fit, rival: Pose? }

pub type Failure = no_walls | poor_fit(Alignment)

// Below this fit, the scan is taken to be of some other place.
pub const lowest_fit: Fit = 35

// Scores this close are a tie.
const tie_margin = 0.0005

// Scores this close deserve a warning. With few edges, rounding alone can favor the wrong pose.
fn rival_margin(edge_count: Size) -> F64 { max(0.01, 0.25 / F64(edge_count).sqrt()) }

// Poses that are no more than this many squares apart are the same answer.
const same_pose_distance = 3.0

// This many of the other guesses that fit best are looked at closely.
const most_contenders = 4

data Candidate { pose: Pose, score: F64, fit: Fit }

pub fn find(tiles: Grid<Tile>, scan: Grid<Reading>) -> Alignment {
  landmarks = Landmarks.of(tiles, scan) else fail Failure.no_walls
  sweep = Sweep(landmarks, tiles)
  var candidates = parallel.map(sweep.best_by_score(), guess => {
    pose = tidied(landmarks, landmarks.refined_by_score(guess))
    Candidate { pose, score: landmarks.score(pose), fit: landmarks.fit(pose) }
  })

  candidates.sort_by(candidate => -candidate.score)
  chosen = choose(landmarks, candidates)
  rival = rival_of(landmarks, sweep, candidates, chosen)
  alignment = Alignment { pose: chosen.pose, fit: chosen.fit, rival }
  if alignment.fit < lowest_fit { fail Failure.poor_fit(alignment) }
  alignment
}

fn are_apart(landmarks: Landmarks, first: Pose, second: Pose) -> Bool {
  landmarks.distance(first, second) > same_pose_distance
}

// The candidates are in order of their scores, the best first.
fn choose(landmarks: Landmarks, candidates: [Candidate]) -> Candidate {
  // Of poses that tie, the robot most likely started in the one that's nearest to the plan's own.
  favorite = candidates
      .filter(tied => tied.score >= candidates[0].score - tie_margin)
      .min_by(tied => (tied.pose.degrees.abs().round(), tied.pose.shift.length()))
    else panic("the best ties with itself")
  candidates.first_where(other => {
    fits_far_better(other, favorite) and are_apart(landmarks, favorite.pose, other.pose)
  }) else favorite
}

// A removed rack, or a grid that's half a square off, lowers the right pose's score but not its
// fit. Yet a wrong pose often fits a little better, by laying new objects on racks. So this asks
// for at most a quarter of the misfit, and a gain that's worth a third of what the score loses.
fn fits_far_better(other: Candidate, favorite: Candidate) -> Bool {
  gain = F64(other.fit - favorite.fit) / 100.0
  4 * (100 - other.fit) <= 100 - favorite.fit
    and 3.0 * gain > max(favorite.score - other.score, 0.0)
}

// A pose that fits as well has to be named if there is one (NOTES.md, rule 7), so a close score
// comes last. The candidates come first, since they cost no second sweep.
fn rival_of(
  landmarks: Landmarks,
  sweep: Sweep,
  candidates: [Candidate],
  chosen: Candidate,
) -> Pose? {
  others = candidates.filter(other => are_apart(landmarks, chosen.pose, other.pose))
  candidate_fitting_as_well(others, chosen)
    else any_pose_fitting_as_well(landmarks, sweep, chosen)
    else candidate_scoring_nearly_as_well(landmarks, others, best: candidates[0])
}

fn candidate_fitting_as_well(others: [Candidate], chosen: Candidate) -> Pose? {
  others.first_where(other => other.fit >= chosen.fit)?.pose
}

// A pose may fit well and yet score too badly to be a candidate, so this sweeps again, by fit.
fn any_pose_fitting_as_well(landmarks: Landmarks, sweep: Sweep, chosen: Candidate) -> Pose? {
  var contenders = List<Pose>()
  for guess in sweep.best_by_fit() {
    if contenders.size == most_contenders { break }
    if are_apart(landmarks, chosen.pose, guess)
        and contenders.all(other => are_apart(landmarks, other, guess)) {
      contenders.push(guess)
    }
  }

  // Refining a guess may lead to the chosen pose, so the guess itself is tried too.
  refined = parallel.map(contenders, guess => landmarks.refined_by_fit(guess))
  (contenders + refined).map(other => tidied(landmarks, other)).first_where(other => {
    landmarks.fit(other) >= chosen.fit and are_apart(landmarks, chosen.pose, other)
  })
}

fn candidate_scoring_nearly_as_well(
  landmarks: Landmarks,
  others: [Candidate],
  best: Candidate,
) -> Pose? {
  lowest_score = best.score - rival_margin(landmarks.edges.size)
  others.first_where(other => other.score >= lowest_score)?.pose
}

// Accepts a pose that the user gave, however badly it fits. With no walls to compare, the fit is 0.
pub fn measure(tiles: Grid<Tile>, scan: Grid<Reading>, given: Pose) -> Alignment {
  Alignment { pose: given, fit: Landmarks.of(tiles, scan)?.fit(given) else 0, rival: none }
}

// Rounds a pose so that it prints briefly. One that puts each edge in the same square as a quarter
// turn and a whole shift would becomes that.
fn tidied(landmarks: Landmarks, exact: Pose) -> Pose {
  quarter_turn = landmarks.turned(exact, (exact.degrees / 90.0).round() * 90.0)
  square_on = Pose { ..quarter_turn, shift: center_of(quarter_turn.shift.square()) }
  chosen = if landmarks.distance(exact, square_on) < 0.5 { square_on } else { exact }
  degrees = chosen.degrees - 360.0 * ((chosen.degrees - 180.0) / 360.0).ceil()
  Pose {
    degrees: degrees.round_to(3),
    shift: Point { x: chosen.shift.x.round_to(2), y: chosen.shift.y.round_to(2) },
  }
}
