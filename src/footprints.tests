// Lays each open route on the turned scan itself, and not on its readings as they were rounded.
import random
import ./drawings { column, plan_of, random_drawing }
import ./grid { Grid, Square }
import ./passes { random_passes }
import ./plan { Station, Tile, is_solid }
import ./pose { Point, Pose, center_of }
import ./scan as scans
import ./survey { Survey }
import ./trips
import ./warehouses { PosedScan, turned_at_random }

// This shares no arithmetic with Placement.
fn turn(point: Point, degrees: F64) -> Point {
  angle = point.y.atan2(point.x) + degrees.to_radians()
  Point { x: point.length() * angle.cos(), y: point.length() * angle.sin() }
}

// A blocked square whose center is on a planned solid is that solid, and ends where the plan says.
fn has_room_at(point: Point, tiles: Grid<Tile>, posed: PosedScan) -> Bool {
  Pose { degrees, shift } = posed.pose
  source = turn(point.minus(shift), -degrees).square()
  match posed.scan.get(source) else :unseen {
    :free => true
    :unseen => false
    :blocked => tiles.get(point.square()) == :floor
      and is_solid(tiles, turn(center_of(source), degrees).plus(shift).square())
  }
}

// Returns points all over the rectangle that the footprint sweeps in one step.
fn swept_points(from: Square, to: Square, width: Int) -> List<Point> {
  parts = [-0.49, -0.25, 0.0, 0.25, 0.49]
  var points = List<Point>()
  for y in min(from.y, to.y)..max(from.y, to.y) + width {
    for x in min(from.x, to.x)..max(from.x, to.x) + width {
      for down in parts {
        points.extend(parts.map(across => Point { x: F64(x) + across, y: F64(y) + down }))
      }
    }
  }

  points
}

test "at any turn, no part of an open route's footprint is blocked or unseen" (seed: Int) {
  var rng = random.new(seed)
  drawing = random_drawing(seed, 14, 10)
  (tiles, width) = (plan_of(drawing).tiles, rng.between(1, 2))
  posed = turned_at_random(edit rng, scans.parse(column(drawing, 1)))
  floor = tiles.squares_where((_, tile) => tile is :floor)
  stations = ["A", "B", "C", "D", "E"].filter_map(name => rng.choice(floor)
    .map(square => Station { name, square }))
  survey = Survey([posed.laid_on(tiles)], rng.below(4))
  for trip in trips.find(survey, stations, width) {
    open = trip.open else continue
    for index, to in open.positions {
      points = swept_points(open.positions[max(index - 1, 0)], to, width)
      expect points.all(point => has_room_at(point, tiles, posed))
    }
  }
}

fn is_blocked_at(point: Point, tiles: Grid<Tile>, posed: PosedScan) -> Bool {
  source = turn(point.minus(posed.pose.shift), -posed.pose.degrees).square()
  posed.scan.get(source) == :blocked and not has_room_at(point, tiles, posed)
}

test "some scan saw each square of an open route wholly free, and no later one saw it blocked" (
  seed: Int,
  is_wide: Bool,
) {
  (passes, width) = (random_passes(seed), 1 + Int(is_wide))
  survey = Survey(passes.overlays(), passes.max_drift)
  var squares = Set<Square>()
  for trip in trips.find(survey, passes.stations, width) {
    open = trip.open else continue
    for index, to in open.positions {
      points = swept_points(open.positions[max(index - 1, 0)], to, width)
      squares.extend(points.map(point => point.square()))
    }
  }

  for square in squares {
    points = swept_points(square, square, 1)
    last_free = passes.posed_scans.find_last_where(posed => {
      points.all(point => has_room_at(point, passes.tiles, posed))
    })

    expect last_free is some(index) and passes.posed_scans[index + 1..].all(posed => {
      not points.any(point => is_blocked_at(point, passes.tiles, posed))
    })
  }
}
