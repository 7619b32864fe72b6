// Generates what drift and real changes do to a warehouse, and checks the verdict on each.
import random
import ./clusters { Bounds }
import ./drawings { kind_at, overlay_of, random_drawing }
import ./grid { Grid, Square }
import ./kinds { Kind }
import ./overlay { Cell, Overlay }
import ./plan { Tile }
import ./scan { Reading }
import ./survey { Survey }
import ./warehouses { PosedScan, turned_at_random, unturned, view_of }

// A hall with a rack in its middle. Something happens to the rack, or beside it.
data Hall { tiles: Grid<Tile>, length: Int, depth: Int, max_drift: Size }

const clearance = 14

fn random_hall(edit rng: random.Rng) -> Hall {
  max_drift = rng.between(1, 4)
  (length, depth) = (rng.between(max(6, 2 * max_drift) + 2, 20), rng.between(1, 5))
  (width, height) = (length + 2 * clearance, depth + 2 * clearance)
  tiles = grid.filled(width, height, Tile.floor).map((square, _) => {
    edge_distance = min(min(square.x, width - 1 - square.x), min(square.y, height - 1 - square.y))
    if edge_distance == 0 {
      Tile.wall
    } else if edge_distance >= clearance {
      :shelving
    } else {
      :floor
    }
  })

  Hall { tiles, length, depth, max_drift }
}

// Counts from the rack's top left square.
fn rectangle(left: Int, top: Int, width: Size, height: Size) -> List<Square> {
  List.filled_by(width * height, index => {
    Square { x: clearance + left + index % width, y: clearance + top + index / width }
  })
}

// A row that's this far from the rack or the wall, on the side of the aisle that's chosen at
// random.
fn Hall.random_row(self, edit rng: random.Rng, distance: Int) -> Int {
  [
    -distance,
    @depth - 1 + distance,
    distance - clearance,
    @depth + clearance - 1 - distance,
  ][rng.below(4)]
}

fn Hall.view(self, blocked: [Square], free: [Square] = []) -> Grid<Reading> {
  var view = view_of(@tiles)
  for square in free { view.set(square, :free) }
  for square in blocked { view.set(square, :blocked) }
  view
}

// Half the scans are in place, and the rest are turned by any angle.
fn maybe_turned(edit rng: random.Rng, view: Grid<Reading>) -> PosedScan {
  if rng.chance(0.5) { unturned(view) } else { turned_at_random(edit rng, view) }
}

fn Hall.survey(self, posed: PosedScan) -> Survey { Survey([posed.laid_on(@tiles)], @max_drift) }

// A turned grid may miss some of the squares, and those then don't differ from the plan.
fn are_judged(survey: Survey, squares: [Square], kind: Kind) -> Bool {
  kinds = squares.filter_map(square => kind_at(survey, square))
  not kinds.is_empty() and kinds.all(found => found == kind)
}

fn has_only_drift(survey: Survey) -> Bool {
  survey.patches.all(patch => patch.kind is :ghost | :rough_edge)
}

test "a wall or a rack that's doubled within the drift is a ghost, and nothing more" (seed: Int) {
  var rng = random.new(seed)
  hall = random_hall(edit rng)
  line = rectangle(0, hall.random_row(edit rng, rng.between(1, hall.max_drift)), hall.length, 1)
  survey = hall.survey(maybe_turned(edit rng, hall.view(blocked: line)))
  expect are_judged(survey, line, :ghost) and has_only_drift(survey)
}

test "a line that's beyond the drift, or is short, is an object" (seed: Int) {
  var rng = random.new(seed)
  hall = random_hall(edit rng)
  line = if rng.chance(0.5) {
    rectangle(0, hall.random_row(edit rng, hall.max_drift + rng.between(2, 3)), hall.length, 1)
  } else {
    rectangle(1, hall.random_row(edit rng, rng.between(3, 4)), 3, 1)
  }

  survey = hall.survey(maybe_turned(edit rng, hall.view(blocked: line)))
  expect are_judged(survey, line, :object)
}

test "a pallet is an object, however near it is to a wall or a rack" (seed: Int) {
  var rng = random.new(seed)
  hall = random_hall(edit rng)
  (width, height, gap) = (rng.between(4, 12), rng.between(4, 6), rng.below(5))
  top = if rng.chance(0.5) { -gap - height } else { 1 - clearance + gap }
  pallet = rectangle(rng.between(-3, hall.length), top, width, height)
  survey = hall.survey(maybe_turned(edit rng, hall.view(blocked: pallet)))
  expect are_judged(survey, pallet, :object)
}

test "a rack that has gone is removed shelving, even with a wall's ghost in the hall" (seed: Int) {
  var rng = random.new(seed)
  hall = random_hall(edit rng)
  rack = rectangle(0, 0, hall.length, hall.depth)
  ghost = rectangle(0, rng.between(1, hall.max_drift) - clearance, hall.length, 1)
  survey = hall.survey(maybe_turned(edit rng, hall.view(blocked: ghost, free: rack)))
  expect are_judged(survey, rack, :removed_shelving)
}

test "a rack that's drawn a little out of place is neither added nor removed" (seed: Int) {
  var rng = random.new(seed)
  hall = random_hall(edit rng)
  shift = rng.between(1, min(hall.max_drift, 2)) * if rng.chance(0.5) { 1 } else { -1 }
  moved = rectangle(0, shift, hall.length, hall.depth)
  view = hall.view(blocked: moved, free: rectangle(0, 0, hall.length, hall.depth))
  survey = hall.survey(maybe_turned(edit rng, view))
  expect has_only_drift(survey)
}

// A square beside a ghost's line is part of it, so that's one more than the drift.
test "nothing that's far from every solid is put down to drift" (seed: Int, drift: u8) {
  max_drift = Int(drift) % 4
  survey = Survey([overlay_of(random_drawing(seed, 20, 14))], max_drift)
  cells = survey.overlay.cells
  solids = cells.squares_where((_, cell) => cell.tile.is_solid)
  for patch in survey.patches {
    reach = match patch.kind {
      :ghost => max_drift + 1
      :rough_edge => 1
      :object | :passing_object | :speck | :removed_shelving | :opening => continue
    }

    expect max_drift > 0
    expect patch.squares.all(square => {
      solids.any(solid => max((square.x - solid.x).abs(), (square.y - solid.y).abs()) <= reach)
    })
  }
}

fn mirrored(square: Square, is_transposed: Bool) -> Square {
  if is_transposed {
    Square { x: square.y, y: square.x }
  } else {
    Square { ..square, x: 13 - square.x }
  }
}

test "a mirror image gets the same verdicts" (seed: Int, drift: u8, is_transposed: Bool) {
  overlay = overlay_of(random_drawing(seed, 14, 14))
  cells = overlay.cells.map((square, _) => overlay.cells.at(mirrored(square, is_transposed)))
  (survey, image) =
    (Survey([overlay], drift % 4), Survey([Overlay { ..overlay, cells }], drift % 4))
  expect cells.map((square, _) => kind_at(image, square)).rows
    == cells.map((square, _) => kind_at(survey, mirrored(square, is_transposed))).rows
}

test "seeing a wall or not changes no verdict on the floor" (seed: Int, drift: u8) {
  overlay = overlay_of(random_drawing(seed, 14, 14))
  cells = overlay.cells.map((_, cell) => {
    if cell.tile.is_solid { Cell { ..cell, reading: :unseen } } else { cell }
  })

  (survey, blind) =
    (Survey([overlay], drift % 4), Survey([Overlay { ..overlay, cells }], drift % 4))
  for square in cells.squares_where((_, cell) => cell.tile is :floor) {
    expect kind_at(blind, square) == kind_at(survey, square)
  }
}

// The top wall is drawn again, up to the corner or nearly so, and a pallet stands near that corner.
// Its sides may be ragged.
test "a pallet and a doubled wall that don't touch are each judged as they are alone" (seed: Int) {
  var rng = random.new(seed)
  var hall = random_hall(edit rng)
  hall.max_drift = rng.between(1, 6)
  (distance, length) = (rng.between(1, hall.max_drift), max(6, 2 * hall.max_drift) + rng.below(16))
  double = rectangle(rng.between(1, 2) - clearance, distance - clearance, length, 1)
  (width, height, is_ragged) = (rng.between(3, 6), rng.between(3, 5), rng.chance(0.5))
  left = rng.between(1, 5) - clearance
  top = distance + rng.between(2, 3) - clearance
  block = rectangle(left, top, width, height)
  bumps = (rectangle(left, top - 1, width, 1) + rectangle(left + width, top, 1, 3)).filter(
    square => {
      is_ragged and rng.chance(0.3) and not double.any(other => other.touches(square))
    }
  )

  pallet = block + bumps
  alone = hall.survey(unturned(hall.view(blocked: pallet)))
  both = hall.survey(unturned(hall.view(blocked: pallet + double)))
  expect are_judged(both, block, :object) and are_judged(both, double, :ghost)
  expect pallet.all(square => kind_at(both, square) == kind_at(alone, square))
}

test "a solid block with nothing touching it is an object, whatever else is on the map" (
  seed: Int,
  drift: u8,
) {
  var rng = random.new(seed)
  overlay = overlay_of(random_drawing(seed, 20, 14))
  low = Square { x: rng.between(1, 6), y: rng.between(1, 6) }
  block = Bounds { low, high: low.plus(Square { x: rng.between(2, 4), y: rng.between(2, 4) }) }
  doubled_row = rng.between(1, 3)
  cells = overlay.cells.map((square, cell) => {
    if square.x == 0 or square.y == 0 { return Cell { tile: :wall, reading: :blocked } }
    if block.has(square) { return Cell { tile: :floor, reading: :blocked } }
    if grid.around.any(step => block.has(square.plus(step))) {
      return Cell { tile: :floor, reading: :free }
    }

    if square.y == doubled_row { Cell { tile: :floor, reading: :blocked } } else { cell }
  })

  survey = Survey([Overlay { ..overlay, cells }], drift % 7)
  expect are_judged(survey, cells.squares_where((square, _) => block.has(square)), :object)
}
