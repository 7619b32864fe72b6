// Finds the directions of a map's straight walls, and from them the turns worth trying.
import parallel
import ./pose { Point, Rotation }

// A larger map is measured in coarser strips, which bounds the work.
const most_strips = 2000.0

// Drift bends a wall by a few degrees, and that shouldn't count as a second direction.
const same_direction_degrees = 4.0

// Measures how sharply the points bunch up into strips that run in one direction.
fn sharpness(points: [Point], degrees: F64, radius: F64, strip_width: F64) -> F64 {
  rotation = Rotation(-degrees)
  var strips = List.filled(pose.round_down(2.0 * radius / strip_width) + 5, 0.0)
  for point in points {
    // Sharing a point between two strips keeps the grid's own rows from looking like walls.
    position = (rotation.apply(point).y + radius) / strip_width + 2.0
    strip = pose.round_down(position)
    strips[strip] += 1.0 - (position - position.floor())
    strips[strip + 1] += position - position.floor()
  }

  var total = 0.0
  for strip in 2..strips.size { total += (strips[strip] - strips[strip - 2]).powi(2) }
  total
}

// Returns up to `count` directions from 0 to 180 degrees, the strongest first.
pub fn of_walls(points: [Point], count: Size) -> List<F64> {
  require not points.is_empty()

  middle = pose.middle_of(points)
  centered = points.map(point => point.minus(middle))
  radius = pose.radius_of(points, middle)
  strip_width = max(1.0, 2.0 * radius / most_strips)
  steps = 180 * (2 + pose.round_down(radius / strip_width / 40.0))
  var spectrum = parallel.filled_by(steps, step => {
    degrees = 180.0 * F64(step) / F64(steps)
    (degrees, sharpness(centered, degrees, radius, strip_width))
  })

  spectrum.sort_by(((_, strength)) => -strength)
  var directions = List<F64>()
  for (degrees, strength) in spectrum {
    if directions.size == count or strength < 0.02 * spectrum[0].1 { break }
    if directions.all(other => apart(degrees, other, period: 180.0) > same_direction_degrees) {
      directions.push(degrees)
    }
  }

  directions
}

fn apart(first: F64, second: F64, period: F64) -> F64 {
  gap = first - second
  (gap - (gap / period).round() * period).abs()
}

pub const quarter_turns = [0.0, 90.0, 180.0, -90.0]

// Returns the quarter turns, and each turn that lays a main wall of the scan along one of the plan.
pub fn likely_turns(plan_points: [Point], scan_points: [Point]) -> List<F64> {
  require not plan_points.is_empty(), not scan_points.is_empty()

  var turns = copy quarter_turns[..]
  plan_directions = of_walls(plan_points, 4)
  for scan_direction in of_walls(scan_points, 2) {
    for plan_direction in plan_directions {
      for turn in [plan_direction - scan_direction, plan_direction - scan_direction + 180.0] {
        if turns.all(other => apart(turn, other, period: 360.0) > 0.01) { turns.push(turn) }
      }
    }
  }

  turns
}
