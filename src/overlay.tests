import random
import ./clusters
import ./drawings { column, random_drawing }
import ./plan as plans
import ./pose { Point }
import ./scan as scans

fn readings(overlay: Overlay) -> List<List<Reading>> {
  overlay.cells.map((_, cell) => cell.reading).rows
}

test "a quarter turn moves each square to one square, and the rest of the plan is unseen" {
  pose = Pose { degrees: 90.0, shift: Point { x: 2.0, y: 0.0 } }
  overlay = Overlay(plans.parse("...\n...").tiles, scans.parse("#.#\n?#."), pose)
  expect readings(overlay) == scans.parse("??#\n?#.").rows
  expect overlay.at(Square { x: 2, y: 2 }) == Cell { tile: :outside, reading: :blocked }
  expect overlay.at(Square { x: 1, y: 2 }) == Cell { tile: :outside, reading: :unseen }
}

type Spot = Int where 0 <= it < 9

test "a lone blocked or unseen square survives any pose" (
  degrees: u16,
  tenths_x: Spot,
  tenths_y: Spot,
  x: Spot,
  y: Spot,
  is_blocked: Bool,
) {
  lone: Reading = if is_blocked { :blocked } else { :unseen }
  var scan = grid.filled(9, 9, Reading.free)
  scan.set(Square { x, y }, lone)
  shift = Point { x: 14.0 + F64(tenths_x) / 10.0, y: 14.0 + F64(tenths_y) / 10.0 }
  pose = Pose { degrees: F64(degrees % 360), shift }
  overlay = Overlay(grid.filled(30, 30, Tile.floor), scan, pose)

  expect overlay.at(pose.placement().onto_plan(Square { x, y })).reading == lone
  if not is_blocked { expect not readings(overlay).any(row => row.has(:blocked)) }
}

test "a turned scan leaves no holes" {
  pose = Pose { degrees: each(10.0, 30.0, 45.0), shift: Point { x: 2.0, y: -10.0 } }
  scan = grid.filled(30, 30, Reading.free)
  overlay = Overlay(grid.filled(3, 5, Tile.floor), scan, pose)
  expect readings(overlay) == grid.filled(3, 5, Reading.free).rows
}

test "a diagonal line that's turned to run along a row has no gap" {
  scan = scans.parse("#....\n.#...\n..#..\n...#.\n....#")
  pose = Pose { degrees: -45.0, shift: Point { x: 0.0, y: 0.0 } }
  expect readings(Overlay(plans.parse(".......").tiles, scan, pose)) == scans.parse("#######").rows
}

data Laid { scan: Grid<Reading>, pose: Pose, overlay: Overlay }

// Some of the scan usually falls off the plan. One pose in four is a quarter turn and half a shift,
// which puts every center on a border.
fn random_laid(seed: Int) -> Laid {
  var rng = random.new(seed)
  scan = scans.parse(column(random_drawing(seed, 12, 9), 1))
  pose = if rng.chance(0.25) {
    Pose { degrees: 90.0 * F64(rng.below(4)), shift: Point { x: 7.5, y: 6.5 } }
  } else {
    shift = Point { x: 4.0 + 8.0 * rng.float(), y: 4.0 + 8.0 * rng.float() }
    Pose { degrees: 720.0 * rng.float() - 360.0, shift }
  }

  tiles = grid.filled(16, 16, Tile.floor)
  Laid { overlay: Overlay(tiles, scan, pose), scan, pose }
}

test "blocked squares that touch in the scan are still joined on the plan" (seed: Int) {
  Laid { scan, pose, overlay } = random_laid(seed)
  placement = pose.placement()
  blocked = overlay.cells.squares_where((_, cell) => cell.reading is :blocked)
    + overlay.blocked_beyond.keys()
  laid_clusters = clusters.split(blocked, reach: 1)
  for cluster in clusters.split(scan.squares_where((_, reading) => reading is :blocked), reach: 1) {
    expect laid_clusters.any(laid => cluster.all(square => laid.has(placement.onto_plan(square))))
  }
}

// How far a square of the scan is from one of the plan. The claims trust Placement, so this
// doesn't.
fn distance(pose: Pose, source: Square, target: Square) -> F64 {
  (x, y) = (F64(source.x), F64(source.y))
  (radius, angle) = ((x * x + y * y).sqrt(), y.atan2(x) + pose.degrees.to_radians())
  across = pose.shift.x + radius * angle.cos() - F64(target.x)
  down = pose.shift.y + radius * angle.sin() - F64(target.y)
  (across * across + down * down).sqrt()
}

// A square's corner is 0.71 from its center.
test "every reading of a crowded scan lands where it was seen, and none is made up" (seed: Int) {
  Laid { scan, pose, overlay } = random_laid(seed)
  for reading in [Reading.free, :blocked] {
    sources = scan.squares_where((_, seen) => seen == reading)
    var targets = overlay.cells.squares_where((_, cell) => cell.reading == reading)
    if reading is :blocked {
      targets.extend(overlay.blocked_beyond.keys())
      expect sources.all(source => targets.any(target => distance(pose, source, target) < 0.71))
    }

    reach = if reading is :blocked { 1.42 } else { 0.71 }
    expect targets.all(target => sources.any(source => distance(pose, source, target) < reach))
  }
}

test "a square is partly free only beside one that isn't free, in a scan that's not lined up" (
  seed: Int,
) {
  Laid { scan, pose, overlay } = random_laid(seed)
  placement = pose.placement()
  for target in overlay.cells.squares_where((_, cell) => cell.is_partly_free) {
    nearest = placement.onto_scan(target)
    expect (grid.around[..] + [Square { x: 0, y: 0 }]).any(step => {
      scan.get(nearest.plus(step)) != :free and distance(pose, nearest.plus(step), target) < 1.42
    })
  }

  lined_up = Pose { degrees: 90.0 * F64(seed % 4), shift: Point { x: 8.0, y: 7.0 } }
  cells = Overlay(overlay.tiles(), scan, lined_up).cells
  expect cells.squares_where((_, cell) => cell.is_partly_free).is_empty()
}

// The scan is a row that's shifted right by 0.3, so each of its squares spills onto the next.
fn partly_blocked(plan: Str, scan: Str) -> List<Int> {
  pose = Pose { degrees: 0.0, shift: Point { x: 0.3, y: 0.0 } }
  Overlay(plans.parse(plan).tiles, scans.parse(scan), pose).cells
    .squares_where((_, cell) => cell.is_partly_blocked)
    .map(square => square.x)
}

test "a free or unseen square is partly blocked if something blocked spills onto it" {
  expect partly_blocked(".........", "#.#?.?.#") == [1, 3, 8]
}

test "a planned solid spills onto shelving that has gone, but not onto the floor" {
  expect partly_blocked("#.=.==", "#.#?#.") == [5]
}
