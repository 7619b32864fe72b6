import random
import ./drawings { column, plan_of, random_drawing }
import ./grid { Square }
import ./plan as plans
import ./scan as scans
import ./warehouses { PosedScan, scan_of, turned, turned_at_random, view_of, warehouse }

// Returns how far the found pose puts a square that was seen from where it belongs, at most.
fn worst_error(posed: PosedScan, found: Pose) -> F64 {
  (truth, guess) = (posed.pose.placement(), found.placement())
  seen = posed.scan.squares_where((_, reading) => reading is not :unseen).map(center_of)
  seen.map(point => truth.move(point).minus(guess.move(point)).length()).max()
    else panic("the scan saw something")
}

test "finds any turn to within half a square" {
  degrees = each(1.5, 12.0, 45.0, 88.5, 133.0, -161.0, -30.0)
  tiles = warehouse(pose.round_down(degrees), 70, 50)
  posed = scan_of(tiles, degrees, seen_width: 70)
  alignment = find(tiles, posed.scan)
  expect worst_error(posed, alignment.pose) < 0.5
  expect alignment.fit >= 95 and alignment.rival is none
}

// In a building this small, 0.7 degrees moves hardly any square of the scan into the next one.
test "a turn that's too small to show in the scan is taken as none" {
  tiles = warehouse(0, 70, 50)
  expect "{find(tiles, scan_of(tiles, 0.7, seen_width: 70).scan).pose}" == "0,-25,-35"
}

test "finds a quarter turn exactly" {
  tiles = warehouse(3, 60, 40)
  posed = scan_of(tiles, each(0.0, 90.0, 180.0, -90.0), seen_width: 60)
  expect find(tiles, posed.scan) == Alignment { pose: posed.pose, fit: 100, rival: none }
}

test "places a noisy scan of part of the building" {
  seed = each(0..4)
  tiles = warehouse(seed, 90, 50)
  var rng = random.new(seed), posed = scan_of(tiles, rng.float() * 360.0, seen_width: 35)
  posed.scan = posed.scan.map((_, reading) => {
    if reading is :free and rng.chance(0.03) { return Reading.blocked }
    if rng.chance(0.1) { :unseen } else { reading }
  })

  expect worst_error(posed, find(tiles, posed.scan).pose) < 0.75
}

test "a symmetric room gets the smaller turn, and the other as its rival" {
  room = "############\n{"#..........#\n".repeat(5)}############"
  alignment = find(plans.parse(room).tiles, scans.parse(room))
  expect "{alignment.pose}" == "0,0,0"
  expect alignment.rival?.text() == "180,11,6"
}

test "a scan of one aisle among many has a rival" {
  aisle = "{"#".repeat(30)}\n{"{".".repeat(30)}\n".repeat(5)}"
  alignment = find(plans.parse(aisle.repeat(6)).tiles, scans.parse("{aisle}{"#".repeat(30)}"))
  expect alignment.rival is not none
}

test "refuses a scan of nothing but noise" {
  var rng = random.new(1)
  scan = grid.filled(50, 40, Reading.free)
    .map((_, _) => if rng.chance(0.2) { Reading.blocked } else { Reading.free })
  expect find(warehouse(1, 70, 50), scan) fails :poor_fit(_)
}

test "refuses a scan with no walls" {
  expect find(warehouse(1, 70, 50), scans.parse("..?")) fails :no_walls
}

// The plan looks the same when it's turned upside down.
fn made_symmetric(tiles: Grid<Tile>) -> Grid<Tile> {
  far_corner = Square { x: tiles.width - 1, y: tiles.height() - 1 }
  tiles.map((square, tile) => {
    opposite = far_corner.minus(square)
    if (square.y, square.x) <= (opposite.y, opposite.x) { tile } else { tiles.at(opposite) }
  })
}

test "a symmetric building has a rival at any turn, and one of the two is right" {
  seed = each(0..20)
  var rng = random.new(seed)
  tiles = made_symmetric(warehouse(seed, rng.between(30, 50), rng.between(26, 36)))
  posed = scan_of(tiles, 360.0 * rng.float(), seen_width: tiles.width)
  alignment = find(tiles, posed.scan)
  rival = alignment.rival else panic("it fits two ways")
  expect min(worst_error(posed, alignment.pose), worst_error(posed, rival)) < 1.5
}

// With the seeds from 37 on, it was once put in the wrong place with no warning.
test "a scan of any small part is put in the right place, or has a rival" {
  seed = each(0, 1, 2, 3, 4, 5, 6, 7, 37, 81, 181, 226, 423, 986, 1000)
  var rng = random.new(seed)
  tiles = warehouse(seed, 60, 50)
  (left, top) = (rng.below(40), rng.below(30))
  part = view_of(tiles).map((square, reading) => {
    if left <= square.x < left + 20 and top <= square.y < top + 20 { reading } else { :unseen }
  })

  posed = turned_at_random(edit rng, part)
  alignment = find(tiles, posed.scan)
  expect worst_error(posed, alignment.pose) <= 3.0 or alignment.rival is not none
}

// The robot sees a square part of the building. Its grid has this many more columns, all unseen.
fn scan_of_part(
  edit rng: random.Rng,
  tiles: Grid<Tile>,
  side: Size,
  unused_columns: Size,
) -> PosedScan {
  corner = Square {
    x: rng.between(0, min(tiles.width, 300) - side),
    y: rng.between(0, tiles.height() - side),
  }

  view = view_of(tiles)
  part = grid.filled(side, side, Reading.unseen).map((square, _) => view.at(square.plus(corner)))
  PosedScan { scan, pose } = if rng.chance(0.5) {
    turned_at_random(edit rng, part)
  } else {
    turned(part, 90.0 * F64(rng.below(4)))
  }

  PosedScan {
    scan: widened(scan, unused_columns),
    pose: Pose { ..pose, shift: pose.shift.plus(center_of(corner)) },
  }
}

fn widened(scan: Grid<Reading>, columns: Size) -> Grid<Reading> {
  grid.filled(scan.width + columns, scan.height(), Reading.unseen)
    .map((square, unseen) => scan.get(square) else unseen)
}

fn is_placed_or_warned(seed: Int, plan_width: Size, unused_columns: Size) -> Bool {
  var rng = random.new(seed)
  tiles = warehouse(seed, plan_width, 50)
  posed = scan_of_part(edit rng, tiles, rng.between(25, 40), unused_columns)
  alignment = find(tiles, posed.scan)
  worst_error(posed, alignment.pose) <= 3.0 or alignment.rival is not none
}

test "a scan with a wide unseen margin, or of a long building, isn't misplaced without a warning" {
  (seed, plan_width, unused_columns) = each((81, 100, 3000), (89, 2100, 0), (45, 1200, 0))
  expect is_placed_or_warned(seed, plan_width, unused_columns)
}

test "a scan that could slide along its aisles has a rival" {
  gaps = [23, 52, 80, 84]
  tiles = warehouse(0, 100, 58).map((square, tile) => {
    if tile is :wall { return Tile.wall }
    gap = gaps.get(square.y / 10 - 1) else return :floor
    is_rack = square.y % 10 < 2 and 6 <= square.x < 94 and not gap <= square.x < gap + 5
    if is_rack { :shelving } else { :floor }
  })

  view = view_of(tiles)
  scan = grid.filled(28, 30, Reading.unseen)
    .map((square, _) => view.at(square.plus(Square { x: 27, y: 22 })))
  expect find(tiles, scan).rival is not none
}

test "a part of a building of any length is put in the right place, or has a rival" {
  seed = each(0..60)
  expect is_placed_or_warned(seed, plan_width: 50 + 50 * seed, unused_columns: 0)
}

test "a margin of unseen squares doesn't change where a scan is put" {
  seed = each(0..10)
  var rng = random.new(seed)
  tiles = warehouse(seed, 70, 50)
  PosedScan { scan, .. } = scan_of_part(edit rng, tiles, rng.between(25, 40), unused_columns: 0)
  expect find(tiles, widened(scan, rng.between(1, 5000))) == find(tiles, scan)
}

// Whether a pose that fits at least as well as the one that's used is near it, or else the report
// names some pose that's far from it and fits as well.
fn is_told_of(other: Pose, found: Alignment, landmarks: Landmarks) -> Bool {
  if not is_as_good_elsewhere(other, found, landmarks) { return true }
  found.rival is some(rival) and is_as_good_elsewhere(rival, found, landmarks)
}

fn is_as_good_elsewhere(other: Pose, found: Alignment, landmarks: Landmarks) -> Bool {
  landmarks.fit(other) >= found.fit and landmarks.distance(other, found.pose) > 3.0
}

// Its aisles are all alike, and only a small office in one corner tells its two ends apart.
fn plain_hall(edit rng: random.Rng) -> Grid<Tile> {
  (length, depth, aisle) = (rng.between(20, 34), rng.between(2, 3), rng.between(3, 4))
  office = rng.between(1, 3)
  (wall, floor) = ("{"#".repeat(length + 10)}\n", "#{".".repeat(length + 8)}#\n")
  first_aisle = "#{"#".repeat(office)}{".".repeat(length + 8 - office)}#\n".repeat(aisle)
  rack = "#....{"=".repeat(length)}....#\n".repeat(depth) + floor.repeat(aisle)
  plans.parse(wall + first_aisle + rack.repeat(2) + floor.repeat(3 * rng.below(2)) + wall).tiles
}

// The robot sees the top of the building. Its last rack may be gone, and its
// grid may be half a square off, with a square blocked if any of it is.
fn scan_of_changed(edit rng: random.Rng, tiles: Grid<Tile>) -> PosedScan {
  first_gone = rng.between(7, 16)
  world = tiles.map((square, tile) => {
    tile is :wall or (tile is :shelving and square.y < first_gone)
  })

  is_half_off = rng.chance(0.5)
  view = grid.filled(tiles.width, rng.between(10, 14), Reading.unseen).map((square, _) => {
    covered = [(0, 0), (1, 0), (0, 1), (1, 1)].first_items(if is_half_off { 4 } else { 1 })
      .map(((x, y)) => square.minus(Square { x, y }))
    if covered.any(each => world.get(each) == true) { Reading.blocked } else { :free }
  })

  PosedScan { scan, pose } = if rng.chance(0.3) {
    turned_at_random(edit rng, view)
  } else {
    turned(view, 90.0 * F64(rng.below(4)))
  }

  offset = if is_half_off { -0.5 } else { 0.0 }
  PosedScan { scan, pose: Pose { ..pose, shift: pose.shift.plus(Point { x: offset, y: offset }) } }
}

test "a scan of a changed site, or half a square off, isn't put where it fits worse unannounced" {
  seed = each(0..60)
  var rng = random.new(seed)
  tiles = plain_hall(edit rng)
  posed = scan_of_changed(edit rng, tiles)
  landmarks = Landmarks.of(tiles, posed.scan) else panic("both have walls")
  expect is_told_of(posed.pose, find(tiles, posed.scan), landmarks)
}

test "no quarter turn and whole shift fits as well unannounced, when each is tried" (seed: Int) {
  var rng = random.new(seed)
  drawing = random_drawing(seed, 14, 10)
  (tiles, whole) = (plan_of(drawing).tiles, scans.parse(column(drawing, 1)))
  scan = grid.filled(rng.between(6, 14), rng.between(6, 10), Reading.unseen)
    .map((square, _) => whole.at(square))
  landmarks = Landmarks.of(tiles, scan) else return
  found = find(tiles, scan) catch _ { return }
  for degrees in [0.0, 90.0, 180.0, -90.0] {
    for y in -14..24 {
      for x in -14..28 {
        other = Pose { degrees, shift: center_of(Square { x, y }) }
        expect is_told_of(other, found, landmarks)
      }
    }
  }
}
