// Where a scan lies on the plan.
import ./grid { Square }

// A position in squares. The center of square 3,4 is the point 3.0,4.0.
pub data Point { x: F64, y: F64 }

pub fn center_of(square: Square) -> Point { Point { x: F64(square.x), y: F64(square.y) } }
pub fn Point.plus(self, other: Point) -> Point { Point { x: @x + other.x, y: @y + other.y } }
pub fn Point.minus(self, other: Point) -> Point { Point { x: @x - other.x, y: @y - other.y } }
pub fn Point.length(self) -> F64 { (@x * @x + @y * @y).sqrt() }

pub fn middle_of(points: [Point]) -> Point {
  require not points.is_empty()

  var total = Point { x: 0.0, y: 0.0 }
  for point in points { total = total.plus(point) }
  Point { x: total.x / F64(points.size), y: total.y / F64(points.size) }
}

// Returns how far the farthest point is from the middle.
pub fn radius_of(points: [Point], middle: Point) -> F64 {
  var radius = 0.0
  for point in points { radius = max(radius, point.minus(middle).length()) }
  radius
}

pub fn round_down(number: F64) -> Int {
  number.floor().to_int() else panic("a pose and a map keep every position far inside an Int")
}

// Returns the square that the point is in.
pub fn Point.square(self) -> Square { Square { x: round_down(@x + 0.5), y: round_down(@y + 0.5) } }

pub type Rotation { cos: F64, sin: F64 }

// Turns clockwise, as the maps are drawn. A quarter turn is exact, so that points on the border
// between two squares all fall on the same side of it.
pub fn Rotation.new(degrees: F64) -> Rotation {
  (cos, sin) = (degrees.to_radians().cos(), degrees.to_radians().sin())
  is_quarter_turn = (degrees / 90.0).round() * 90.0 == degrees
  if is_quarter_turn {
    Rotation { cos: cos.round(), sin: sin.round() }
  } else {
    Rotation { cos, sin }
  }
}

pub fn Rotation.apply(self, point: Point) -> Point {
  Point { x: @cos * point.x - @sin * point.y, y: @sin * point.x + @cos * point.y }
}

pub fn Rotation.reversed(self) -> Rotation { Rotation { cos: @cos, sin: -@sin } }

// The scan is turned clockwise about its square 0,0, which is then moved to `shift` on the plan.
pub data Pose { degrees: F64, shift: Point }

pub Pose is Shown {
  fn text(self) -> Text { "{@degrees},{@shift.x},{@shift.y}" }
}

// A shift beyond this would lose the fractions of a square, and no map is so wide.
const max_shift = 1e12

pub Pose is FromText {
  misfit = "must be DEGREES,X,Y, with the degrees from -360 to 360"

  fn read(text: Str) -> Pose? {
    [some(degrees), some(x), some(y)] =
      text.split(',').map(part => part.to_float()) else return none
    if not (degrees.abs() <= 360.0 and x.abs() <= max_shift and y.abs() <= max_shift) {
      return none
    }

    Pose { degrees, shift: Point { x, y } }
  }
}

// A pose that the user gave, perhaps for just one of the scans, which count from 1.
pub data GivenPose { scan: Int?, pose: Pose }

pub GivenPose is Shown {
  fn text(self) -> Text {
    if @scan is some(number) { "{number}:{@pose}" } else { "{@pose}" }
  }
}

pub GivenPose is FromText {
  misfit = Pose.misfit

  fn read(text: Str) -> GivenPose? {
    (number, rest) = text.cut(':')
    numbered = rest else return GivenPose { scan: none, pose: try Pose.read(text) }
    GivenPose { scan: try number.to_int(), pose: try Pose.read(numbered) }
  }
}

// A scan's own pose comes before one with no number. Of repeats, the last wins.
pub fn given_for(scan: Int, poses: [GivenPose]) -> Pose? {
  own = poses.last_where(given => given.scan == scan)
  own?.pose else poses.last_where(given => given.scan is none)?.pose
}

// A pose that's ready to move many squares.
pub type Placement { rotation: Rotation, shift: Point }

pub fn Pose.placement(self) -> Placement {
  Placement { rotation: Rotation(@degrees), shift: @shift }
}

pub fn Placement.move(self, point: Point) -> Point { @rotation.apply(point).plus(@shift) }

// Returns the square of the plan that's under the center of a square of the scan.
pub fn Placement.onto_plan(self, square: Square) -> Square { @move(center_of(square)).square() }

// The same for the top left corner of a square of the scan.
pub fn Placement.corner_onto_plan(self, square: Square) -> Square {
  @move(center_of(square).minus(Point { x: 0.5, y: 0.5 })).square()
}

// Returns the square of the scan that's over the center of a square of the plan.
pub fn Placement.onto_scan(self, square: Square) -> Square {
  @rotation.reversed().apply(center_of(square).minus(@shift)).square()
}

// Whether a square of the scan covers some of a square of the plan, and doesn't only touch it.
pub fn Placement.overlaps(self, source: Square, target: Square) -> Bool {
  // Two squares are apart only if they're apart along a side of one of them.
  on_plan = @move(center_of(source)).minus(center_of(target))
  on_scan = @rotation.reversed().apply(on_plan)
  reach = (1.0 + @rotation.cos.abs() + @rotation.sin.abs()) / 2.0
  [on_plan.x, on_plan.y, on_scan.x, on_scan.y].all(distance => distance.abs() < reach)
}
