// Finds the turn and the shift that lay a scan on the plan, with no first guess.
import parallel
import ./fit { Landmarks }
import ./grid { Grid }
import ./plan { Tile }
import ./pose { Point, Pose, center_of }
import ./scan { Reading }
import ./sweep { Sweep }

// A rival is another place that fits at least as well, or failing that, one that scores about as
// well.
pub data Alignment { pose: Pose, percent: Int, rival: Pose? }

pub type Failure = no_walls | poor_fit(Alignment)

// Below this fit, the scan is taken to be of some other place.
pub const lowest_percent = 35

// Scores this close are a tie.
const tie_margin = 0.0005

// Scores this close deserve a warning. With few edges, rounding alone can favor the wrong pose.
fn rival_margin(edge_count: Size) -> F64 { max(0.01, 0.25 / F64(edge_count).sqrt()) }

// Poses that are no more than this many squares apart are the same answer.
const same_pose_distance = 3.0

// This many of the other places that fit best are looked at closely.
const most_contenders = 4

data Place { pose: Pose, score: F64, percent: Int }

pub fn find(tiles: Grid<Tile>, scan: Grid<Reading>) -> Alignment {
  landmarks = Landmarks.of(tiles, scan) else fail Failure.no_walls
  sweep = Sweep(landmarks, tiles)
  var places = parallel.map(sweep.best_by_score(), guess => {
    pose = tidied(landmarks, landmarks.refine(guess))
    Place { pose, score: landmarks.score(pose), percent: landmarks.percent(pose) }
  })

  places.sort_by(place => -place.score)
  chosen = choose(landmarks, places)
  others = places.filter(place => are_apart(landmarks, chosen.pose, place.pose))
  rival_score = places[0].score - rival_margin(landmarks.edges.size)
  rival = others.first_where(other => other.percent >= chosen.percent)?.pose
    else rival_by_fit(landmarks, chosen, sweep.best_by_fit())
    else others.first_where(other => other.score >= rival_score)?.pose
  alignment = Alignment { pose: chosen.pose, percent: chosen.percent, rival }
  if alignment.percent < lowest_percent { fail Failure.poor_fit(alignment) }
  alignment
}

fn are_apart(landmarks: Landmarks, first: Pose, second: Pose) -> Bool {
  landmarks.distance(first, second) > same_pose_distance
}

// The places are in order of their scores, the best first.
fn choose(landmarks: Landmarks, places: [Place]) -> Place {
  // Of poses that tie, the robot most likely started in the one that's nearest to the plan's own.
  favorite = places
      .filter(place => place.score >= places[0].score - tie_margin)
      .min_by(place => (place.pose.degrees.abs().round(), place.pose.shift.length()))
    else panic("the best ties with itself")
  places.first_where(place => {
    fits_far_better(place, favorite) and are_apart(landmarks, favorite.pose, place.pose)
  }) else favorite
}

// A removed rack, or a grid that's half a square off, lowers the right place's score but not its
// fit. Yet a wrong place often fits a little better, by laying new objects on racks. So this asks
// for at most a quarter of the misfit, and a gain that's worth a third of what the score loses.
fn fits_far_better(place: Place, favorite: Place) -> Bool {
  gain = F64(place.percent - favorite.percent) / 100.0
  4 * (100 - place.percent) <= 100 - favorite.percent
    and 3.0 * gain > max(favorite.score - place.score, 0.0)
}

// Looks for another place that fits at least as well as the chosen one, whatever it scores.
fn rival_by_fit(landmarks: Landmarks, chosen: Place, guesses: [Pose]) -> Pose? {
  var contenders = List<Pose>()
  for guess in guesses {
    if contenders.size == most_contenders { break }
    if are_apart(landmarks, chosen.pose, guess)
        and contenders.all(other => are_apart(landmarks, other, guess)) {
      contenders.push(guess)
    }
  }

  // A climb may end at the chosen place, so its start is tried too.
  climbed = parallel.map(contenders, start => landmarks.climb(start, at => landmarks.fit(at)))
  (contenders + climbed).map(other => tidied(landmarks, other)).first_where(other => {
    landmarks.percent(other) >= chosen.percent and are_apart(landmarks, chosen.pose, other)
  })
}

// Accepts a pose that the user gave, however badly it fits. With no walls to compare, the fit is 0.
pub fn measure(tiles: Grid<Tile>, scan: Grid<Reading>, given: Pose) -> Alignment {
  Alignment { pose: given, percent: Landmarks.of(tiles, scan)?.percent(given) else 0, rival: none }
}

// Rounds a pose so that it prints briefly. One that puts each edge in the same square as a quarter
// turn and a whole shift would becomes that.
fn tidied(landmarks: Landmarks, exact: Pose) -> Pose {
  quarter_turn = landmarks.turned(exact, (exact.degrees / 90.0).round() * 90.0)
  square_on = Pose { ..quarter_turn, shift: center_of(quarter_turn.shift.square()) }
  chosen = if landmarks.distance(exact, square_on) < 0.5 { square_on } else { exact }
  degrees = chosen.degrees - 360.0 * ((chosen.degrees - 180.0) / 360.0).ceil()
  Pose {
    degrees: degrees.round_to(3),
    shift: Point { x: chosen.shift.x.round_to(2), y: chosen.shift.y.round_to(2) },
  }
}
