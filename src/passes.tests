// Generates several passes of a robot over one site, and checks them against a slow, plain model.
import random
import ./doorways
import ./drawings { column, in_place, kind_at, plan_of, random_drawing }
import ./grid { Grid, Square }
import ./model { is_clear_now, shortest }
import ./overlay { Cell, Overlay }
import ./plan as plans { Plan, Station, Tile }
import ./report { Findings }
import ./scan as scans { Reading }
import ./survey { Kind, Patch, Survey }
import ./trips
import ./warehouses { Trial, turned_at_random }
import ./witnesses { Seen }

pub data Passes { tiles: Grid<Tile>, stations: List<Station>, trials: List<Trial>, max_drift: Size }

// Each pass sees a part of the site, with some of its lasting changes and a few specks of its own.
// Some draw the top wall twice, and half are turned by any angle.
pub fn random_passes(seed: Int) -> Passes {
  var rng = random.new(seed)
  wall = "#".repeat(14)
  drawing = "{wall} {wall}\n" + random_drawing(seed, 14, 9)
  (tiles, lasting) = (plan_of(drawing).tiles, scans.parse(column(drawing, 1)))
  trials = List.filled_by(rng.between(1, 5), _ => {
    (left, right, is_changed) = (rng.between(-7, 7), rng.between(7, 21), rng.chance(0.6))
    doubled_row: Int? = if rng.chance(0.3) { rng.between(1, 3) } else { none }
    view = tiles.map((square, tile) => {
      if not left <= square.x < right { return Reading.unseen }
      if rng.chance(0.04) { return Reading.all[rng.below(3)] }
      if doubled_row == square.y { return :blocked }
      if is_changed { lasting.at(square) } else if tile.is_solid { :blocked } else { :free }
    })

    if rng.chance(0.5) {
      turned_at_random(edit rng, view)
    } else {
      Trial { scan: view, pose: in_place }
    }
  })

  floor = tiles.squares_where((_, tile) => tile is :floor)
  stations = ["A", "B", "C", "D"].filter_map(name => {
    rng.choice(floor).map(square => Station { name, square })
  })

  Passes { tiles, stations, trials, max_drift: rng.below(4) }
}

pub fn Passes.overlays(self) -> List<Overlay> {
  @trials.map(trial => Overlay(@tiles, trial.scan, trial.pose))
}

// Each scan as it's judged by itself, and for each square the last of them that saw it.
data Model { alone: List<Survey>, last: Map<Square, Size>, doors: List<Square>, max_drift: Size }

fn model_of(passes: Passes) -> Model {
  var last = Map<Square, Size>()
  var cells = passes.tiles.map((_, tile) => Cell { tile, reading: :unseen })
  for index, overlay in passes.overlays() {
    for square in overlay.cells.squares_where((_, cell) => cell.reading is not :unseen) {
      last[square] = index
      cells.set(square, overlay.cells.at(square))
    }
  }

  doors = doorways.find(Overlay { cells, blocked_beyond: Set() }, passes.tiles).shut
  Model {
    alone: passes.overlays().map(overlay => Survey([overlay], passes.max_drift)),
    last,
    doors: doors.flat_map(door => door.squares),
    max_drift: passes.max_drift,
  }
}

fn Model.kind(self, square: Square) -> Kind? {
  if @doors.has(square) { return :object }
  var kind: Kind? = none
  for survey in @alone {
    match survey.overlay.cells.at(square).reading {
      :unseen => {}
      :free if kind is some(:removed_shelving | :opening) => {}
      :free | :blocked => kind = kind_at(survey, square)
    }
  }

  kind
}

fn Model.seen(self, squares: [Square]) -> Seen? {
  kind = try @kind(squares[0])
  if kind is :ghost | :rough_edge { return none }
  var seen = Seen { shows: 0, denies: 0 }
  for index, survey in @alone {
    own = survey.patches.filter(patch => patch.kind == kind).flat_map(patch => patch.squares)
    shows = squares.any(square => {
      @last.get(square) == index or own.any(other => {
        (other.x - square.x).abs() <= @max_drift and (other.y - square.y).abs() <= @max_drift
      })
    })

    as_planned = squares.count(square => {
      survey.overlay.cells.at(square).reading is not :unseen and kind_at(survey, square) is none
    })

    if shows { seen.shows += 1 } else if as_planned > squares.size - as_planned { seen.denies += 1 }
  }

  seen
}

test "each square's patch, each kind and each count match the model" (seed: Int, size: u8) {
  (passes, max_speck) = (random_passes(seed), each(0, 1 + Int(size) % 5))
  (survey, model) = (Survey(passes.overlays(), passes.max_drift, max_speck), model_of(passes))
  for square in passes.tiles.squares_where((_, _) => true) {
    expect survey.patches.count(patch => patch.squares.has(square))
      == Int(model.kind(square) is not none)
  }

  for patch in survey.patches {
    seen = model.seen(patch.squares)
    expect patch.seen == seen
    for square in patch.squares {
      is_loose =
        model.kind(square) == :object and not patch.squares.any(each => model.doors.has(each))
      is_post = seen is some(Seen { shows: 2.., .. })
      is_speck = is_loose and patch.squares.size <= max_speck and not is_post
      is_passing = is_loose and seen is some(Seen { shows: 1, denies: 2.. })
      expect patch.kind
        == if is_speck { :speck } else if is_passing { :passing_object } else { model.kind(square) }
    }
  }
}

fn Passes.report(self, overlays: [Overlay], width: Int, max_speck: Size) -> Text {
  survey = Survey(overlays, @max_drift, max_speck)
  findings = Findings(survey.patches, trips.find(survey, @stations, width))
  findings.patch_section(scan_count: 2) + findings.trip_section(width) + findings.detail_section()
}

test "a scan that saw nothing changes no patch and no trip, wherever it comes" (seed: Int) {
  var rng = random.new(seed)
  (passes, width) = (random_passes(seed), rng.between(1, 2))
  blind = turned_at_random(edit rng, passes.tiles.map((_, _) => Reading.unseen))
  var overlays = passes.overlays()
  overlays.insert(rng.between(0, overlays.size), Overlay(passes.tiles, blind.scan, blind.pose))
  max_speck = each(0, rng.between(1, 5))
  expect passes.report(overlays, width, max_speck)
    == passes.report(passes.overlays(), width, max_speck)
}

test "what two scans saw as an object in one place is never passing" (seed: Int) {
  passes = random_passes(seed)
  alone = model_of(passes).alone
  for patch in Survey(passes.overlays(), passes.max_drift).patches {
    if patch.kind is not :passing_object { continue }
    expect patch.squares.all(square => alone.count(own => kind_at(own, square) == :object) == 1)
  }
}

test "a trip is as long as if the specks weren't there, and its open route is as if they were" (
  seed: Int,
) {
  var rng = random.new(seed)
  (passes, width) = (random_passes(seed), rng.between(1, 2))
  plain = Survey(passes.overlays(), passes.max_drift)
  survey = Survey(passes.overlays(), passes.max_drift, rng.between(1, 5))
  specks = plain.owners
    .squares_where((square, _) => kind_at(survey, square) == :speck)
    .filter_map(square => plain.owners.at(square))
  before = trips.find(plain, passes.stations, width)
  for index, trip in trips.find(survey, passes.stations, width) {
    expect trip.now?.length == shortest(width, trip.from.square, trip.to.square, square => {
      is_clear_now(plain, square, cleared: specks)
    })

    expect trip.cuts.all(cut => survey.patches[cut.patch].kind is :object)
    expect trip.open?.positions == before[index].open?.positions
  }
}

// The scans as they'd be if the last to see each of some squares had seen it free.
fn with_free(overlays: [Overlay], squares: [Square]) -> List<Overlay> {
  var freed = copy overlays
  for square in squares {
    last = overlays.find_last_where(overlay => overlay.cells.at(square).reading is not :unseen)
      else panic("it was seen")
    freed[last].cells.set(square, Cell { tile: :floor, reading: :free })
  }

  freed
}

fn speck_squares(survey: Survey) -> List<Square> {
  survey.patches.filter(patch => patch.kind is :speck).flat_map(patch => patch.squares)
}

// Two thin racks run from wall to wall, so each trip needs a gap in one. Every pass sees some rows,
// with its own gaps and scraps.
fn rack_passes(seed: Int) -> Passes {
  var rng = random.new(seed)
  (aisle, rack) = ("..........\n".repeat(4), "==========\n")
  Plan { tiles, stations } = plans.parse("A.........\n{aisle}{rack}{aisle}{rack}{aisle}.........B")
  trials = List.filled_by(rng.between(1, 4), _ => {
    (top, bottom) = (rng.between(-12, 7), rng.between(8, 28))
    clutter = 0.3 * rng.float()
    scan = tiles.map((square, tile) => {
      if not top <= square.y < bottom { return Reading.unseen }
      if rng.chance(if tile.is_solid { 0.7 } else { clutter }) { :blocked } else { :free }
    })

    Trial { scan, pose: in_place }
  })

  Passes { tiles, stations, trials, max_drift: rng.between(1, 3) }
}

fn any_passes(seed: Int) -> Passes {
  if each(false, true) { rack_passes(seed) } else { random_passes(seed) }
}

test "no trip is worse than if the robot had seen the specks' squares free" (seed: Int) {
  var rng = random.new(seed)
  (passes, width, max_speck) = (any_passes(seed), rng.between(1, 2), rng.between(1, 6))
  survey = Survey(passes.overlays(), passes.max_drift, max_speck)
  specks = speck_squares(survey)
  swept = Survey(with_free(passes.overlays(), specks), passes.max_drift, max_speck)
  without = trips.find(swept, passes.stations, width)
  for index, trip in trips.find(survey, passes.stations, width) {
    if without[index].now is some(best) {
      expect trip.now is some(now) and now.length <= best.length
    }
  }

  for square in passes.tiles.squares_where((square, _) => not specks.has(square)) {
    expect kind_at(survey, square) == kind_at(swept, square)
  }
}

// Adds a scan that sees nothing blocked, and sees free some of the squares that were last seen so.
// It may see any floor free too.
fn Passes.with_free_pass(self, edit rng: random.Rng) -> List<Overlay> {
  cells = Survey(@overlays(), @max_drift).overlay.cells
  view = cells.map((_, cell) => {
    if (cell.tile is :floor or cell.reading is :free) and rng.chance(0.7) {
      Reading.free
    } else {
      :unseen
    }
  })

  later = turned_at_random(edit rng, view)
  @overlays() + [Overlay(@tiles, later.scan, later.pose)]
}

test "a later scan of some free squares closes no route, whatever its border crosses" (seed: Int) {
  var rng = random.new(seed)
  (passes, width) = (random_passes(seed), rng.between(1, 2))
  overlays = passes.with_free_pass(edit rng)
  before = trips.find(Survey(passes.overlays(), passes.max_drift), passes.stations, width)
  after = trips.find(Survey(overlays, passes.max_drift), passes.stations, width)
  for index, trip in before {
    if trip.open is not none { expect after[index].open is not none }
  }
}

test "a later scan of some free squares puts back no rack and no wall" (seed: Int) {
  var rng = random.new(seed)
  (passes, max_speck) = (any_passes(seed), each(0, rng.between(1, 6)))
  after = Survey(passes.with_free_pass(edit rng), passes.max_drift, max_speck)
  for patch in Survey(passes.overlays(), passes.max_drift, max_speck).patches {
    if patch.kind is not :removed_shelving | :opening { continue }
    expect patch.squares.all(square => kind_at(after, square) == patch.kind)
  }
}

fn generated_kinds(max_speck: Size) -> List<Kind> {
  List
    .filled_by(100, seed => random_passes(seed))
    .flat_map(passes => Survey(passes.overlays(), passes.max_drift, max_speck).patches)
    .map(patch => patch.kind)
}

// Most of the passing objects are single squares, so any `max_speck` makes specks of them.
test "the generated passes have every kind of patch" {
  kinds =
    generated_kinds(max_speck: 0) + generated_kinds(max_speck: 1).filter(kind => kind is :speck)
  expect Kind.all.all(kind => kinds.count(found => found == kind) >= 10)
}
