// Generates several passes of a robot over one site, and checks them against a slow, plain model.
import random
import ./clusters
import ./doors { shut_door_squares }
import ./drawings { column, kind_at, plan_of, random_drawing }
import ./grid { Grid, Square }
import ./kinds { Kind }
import ./model { is_clear_now, shortest }
import ./overlay { Cell, Overlay }
import ./plan as plans { Plan, Station, Tile }
import ./report { Findings }
import ./scan as scans { Reading }
import ./search { length_of }
import ./survey { Survey }
import ./trips
import ./warehouses { PosedScan, turned_at_random, unturned }
import ./witnesses { Seen }

pub data Passes {
  tiles: Grid<Tile>,
  stations: List<Station>,
  posed_scans: List<PosedScan>,
  max_drift: Size,
}

// Each pass sees a part of the site, with some of its lasting changes and a few stray readings.
// Some draw the top wall twice, and half are turned by any angle.
pub fn random_passes(seed: Int) -> Passes {
  var rng = random.new(seed)
  wall = "#".repeat(14)
  drawing = "{wall} {wall}\n" + random_drawing(seed, 14, 9)
  (tiles, lasting) = (plan_of(drawing).tiles, scans.parse(column(drawing, 1)))
  posed_scans = List.filled_by(rng.between(1, 5), _ => {
    (left, right, is_changed) = (rng.between(-7, 7), rng.between(7, 21), rng.chance(0.6))
    doubled_row: Int? = if rng.chance(0.3) { rng.between(1, 3) } else { none }
    view = tiles.map((square, tile) => {
      if not left <= square.x < right { return Reading.unseen }
      if rng.chance(0.04) { return Reading.all[rng.below(3)] }
      if doubled_row == square.y { return :blocked }
      if is_changed { lasting.at(square) } else if tile.is_solid { :blocked } else { :free }
    })

    if rng.chance(0.5) { turned_at_random(edit rng, view) } else { unturned(view) }
  })

  floor = tiles.squares_where((_, tile) => tile is :floor)
  stations = ["A", "B", "C", "D"].filter_map(name => {
    rng.choice(floor).map(square => Station { name, square })
  })

  Passes { tiles, stations, posed_scans, max_drift: rng.below(4) }
}

pub fn Passes.overlays(self) -> List<Overlay> { @posed_scans.map(posed => posed.laid_on(@tiles)) }

// The kind that each scan gives each square, and for each square the last scan that saw it.
data Model {
  overlays: List<Overlay>,
  alone: List<Grid<Kind?>>,
  last: Map<Square, Size>,
  doors: Set<Square>,
  max_drift: Size,
}

fn model_of(overlays: [Overlay], max_drift: Size) -> Model {
  tiles = overlays[0].tiles()
  var last = Map<Square, Size>()
  var cells = tiles.map((_, tile) => Cell { tile, reading: :unseen })
  for index, overlay in overlays {
    for square in overlay.cells.squares_where((_, cell) => cell.reading is not :unseen) {
      last[square] = index
      cells.set(square, overlay.cells.at(square))
    }
  }

  Model {
    overlays: copy overlays,
    alone: overlays.map(overlay => {
      survey = Survey([overlay], max_drift)
      tiles.map((square, _) => kind_at(survey, square))
    }),
    last,
    doors: shut_door_squares(Overlay { cells, blocked_beyond: Set() }),
    max_drift,
  }
}

fn Model.is_speck(self, squares: [Square], max_speck: Size) -> Bool {
  is_post = @seen(squares) is some(Seen { shows: 2.., .. })
  @is_loose(squares) and squares.size <= max_speck and not is_post
}

fn Model.is_loose(self, squares: [Square]) -> Bool {
  @kind(squares[0]) == :object and not squares.any(square => @doors.has(square))
}

fn Model.objects(self) -> List<List<Square>> {
  clusters.split(@last.keys().filter(square => @kind(square) == :object), reach: 1)
}

// The specks are objects, and all else is as it would be if their squares had been seen free.
fn Model.ignoring_specks(self, max_speck: Size) -> Model {
  specks = @objects().filter(squares => @is_speck(squares, max_speck)).flat_map(squares => squares)
  if specks.is_empty() { return self }
  var alone = model_of(with_free(@overlays, specks), @max_drift).ignoring_specks(max_speck).alone
  for square in specks { alone[@last[square]].set(square, :object) }
  Model { ..self, alone }
}

// Each scan also finds gone what it would without the objects that were ever small.
fn model_with_specks(overlays: [Overlay], max_drift: Size, max_speck: Size) -> Model {
  var model = model_of(overlays, max_drift).ignoring_specks(max_speck)
  for index, overlay in overlays {
    own = model_of([overlay], max_drift)
    lasts = List.filled_by(overlays.size - index - 1, count => index + 1 + count)
    former = own.objects().filter(squares => {
      own.is_speck(squares, max_speck) or lasts.any(last => {
        left = squares.filter(square => {
          overlays[index + 1..=last].all(later => later.at(square).reading is :unseen)
        })

        left != squares and clusters.split(left, reach: 1).any(scrap => scrap.size <= max_speck)
      })
    })

    if former.is_empty() { continue }
    swept = Survey(with_free([overlay], former.flat_map(squares => squares)), max_drift)
    for patch in swept.patches.filter(patch => patch.kind is :removed_shelving | :opening) {
      for square in patch.squares { model.alone[index].set(square, patch.kind) }
    }
  }

  model
}

fn Model.kind(self, square: Square) -> Kind? {
  if @doors.has(square) { return :object }
  var kind: Kind? = none
  for index, overlay in @overlays {
    match overlay.cells.at(square).reading {
      :unseen => {}
      :free if kind is some(:removed_shelving | :opening) => {}
      :free | :blocked => kind = @alone[index].at(square)
    }
  }

  kind
}

fn Model.seen(self, squares: [Square]) -> Seen? {
  kind = try @kind(squares[0])
  if kind is :ghost | :rough_edge { return none }
  var seen = Seen { shows: 0, denies: 0 }
  for index, kinds in @alone {
    own = kinds.squares_where((_, found) => found == kind)
    shows = squares.any(square => {
      @last.get(square) == index or own.any(other => {
        (other.x - square.x).abs() <= @max_drift and (other.y - square.y).abs() <= @max_drift
      })
    })

    as_planned = squares.count(square => {
      @overlays[index].cells.at(square).reading is not :unseen and kinds.at(square) is none
    })

    if shows { seen.shows += 1 } else if as_planned > squares.size - as_planned { seen.denies += 1 }
  }

  seen
}

test "each square's patch, each kind and each count match the model" (seed: Int, size: u8) {
  (passes, max_speck) = (any_passes(seed), each(0, 1 + Int(size) % 5))
  survey = Survey(passes.overlays(), passes.max_drift, max_speck)
  model = model_with_specks(passes.overlays(), passes.max_drift, max_speck)
  for square in passes.tiles.squares_where((_, _) => true) {
    expect survey.patches.count(patch => patch.squares.has(square))
      == Int(model.kind(square) is not none)
  }

  for patch in survey.patches {
    seen = model.seen(patch.squares)
    expect patch.seen == seen
    is_speck = model.is_speck(patch.squares, max_speck)
    is_passing = model.is_loose(patch.squares) and seen is some(Seen { shows: 1, denies: 2.. })
    for square in patch.squares {
      expect patch.kind
        == if is_speck { :speck } else if is_passing { :passing_object } else { model.kind(square) }
    }
  }
}

fn Passes.report(self, overlays: [Overlay], width: Int, max_speck: Size) -> Text {
  survey = Survey(overlays, @max_drift, max_speck)
  findings = Findings(survey.patches, trips.find(survey, @stations, width))
  findings.patch_section(scan_count: 2) + findings.trip_section(width) + findings.detail_section()
}

test "a scan that saw nothing changes no patch and no trip, wherever it comes" (seed: Int) {
  var rng = random.new(seed)
  (passes, width) = (random_passes(seed), rng.between(1, 2))
  blind = turned_at_random(edit rng, passes.tiles.map((_, _) => Reading.unseen))
  var overlays = passes.overlays()
  overlays.insert(rng.between(0, overlays.size), blind.laid_on(passes.tiles))
  max_speck = each(0, rng.between(1, 5))
  expect passes.report(overlays, width, max_speck)
    == passes.report(passes.overlays(), width, max_speck)
}

test "what two scans saw as an object in one place is never passing" (seed: Int) {
  passes = random_passes(seed)
  alone = model_of(passes.overlays(), passes.max_drift).alone
  for patch in Survey(passes.overlays(), passes.max_drift).patches {
    if patch.kind is not :passing_object { continue }
    expect patch.squares.all(square => alone.count(own => own.at(square) == :object) == 1)
  }
}

test "a trip is as long as if the specks weren't there, and its open route is as if they were" (
  seed: Int,
) {
  var rng = random.new(seed)
  (passes, width) = (random_passes(seed), rng.between(1, 2))
  survey = Survey(passes.overlays(), passes.max_drift, rng.between(1, 5))
  for trip in trips.find(survey, passes.stations, width) {
    (from, to) = (trip.from.square, trip.to.square)
    expect trip.now?.length
      == shortest(width, from, to, square => is_clear_now(survey, square, cleared: []))
    expect trip.cuts.all(cut => survey.patches[cut.patch].kind is :object)
    expect trip.open.map(open => length_of(open.positions)) == shortest(width, from, to, square => {
      cell = survey.overlay.at(square)
      cell.reading is :free
        and not cell.is_partly_free
        and cell.tile is not :wall
        and is_clear_now(survey, square, cleared: [])
    })
  }
}

// The scans as they'd be if the last to see each of some squares had seen it free.
fn with_free(overlays: [Overlay], squares: [Square]) -> List<Overlay> {
  var freed = copy overlays
  for square in squares {
    last = overlays.find_last_where(overlay => overlay.cells.at(square).reading is not :unseen)
      else panic("it was seen")
    freed[last].cells.set(square, Cell { tile: :floor, reading: :free })
  }

  freed
}

fn speck_squares(survey: Survey) -> List<Square> {
  survey.patches.filter(patch => patch.kind is :speck).flat_map(patch => patch.squares)
}

// Two thin racks run from wall to wall, so each trip needs a gap in one. Every pass sees some rows,
// with its own gaps and scraps.
fn rack_passes(seed: Int) -> Passes {
  var rng = random.new(seed)
  (aisle, rack) = ("..........\n".repeat(4), "==========\n")
  Plan { tiles, stations } = plans.parse("A.........\n{aisle}{rack}{aisle}{rack}{aisle}.........B")
  posed_scans = List.filled_by(rng.between(1, 4), _ => {
    (top, bottom) = (rng.between(-12, 7), rng.between(8, 28))
    clutter = 0.3 * rng.float()
    scan = tiles.map((square, tile) => {
      if not top <= square.y < bottom { return Reading.unseen }
      if rng.chance(if tile.is_solid { 0.7 } else { clutter }) { :blocked } else { :free }
    })

    unturned(scan)
  })

  Passes { tiles, stations, posed_scans, max_drift: rng.between(1, 3) }
}

fn any_passes(seed: Int) -> Passes {
  if each(false, true) { rack_passes(seed) } else { random_passes(seed) }
}

test "no trip is worse than if the robot had seen the specks' squares free" (seed: Int) {
  var rng = random.new(seed)
  (passes, width, max_speck) = (any_passes(seed), rng.between(1, 2), rng.between(1, 6))
  survey = Survey(passes.overlays(), passes.max_drift, max_speck)
  specks = speck_squares(survey)
  swept = Survey(with_free(passes.overlays(), specks), passes.max_drift, max_speck)
  without = trips.find(swept, passes.stations, width)
  for index, trip in trips.find(survey, passes.stations, width) {
    if without[index].now is some(best) {
      expect trip.now is some(now) and now.length <= best.length
    }
  }

  // More may have been found gone beside something that was a speck before the later scans.
  for square in passes.tiles.squares_where((square, _) => not specks.has(square)) {
    expect kind_at(survey, square) == kind_at(swept, square)
      or kind_at(survey, square) is some(:removed_shelving | :opening)
  }
}

// Adds a scan that sees nothing blocked, and sees free some of the squares that were last seen so.
// It may see any floor free too.
fn Passes.with_free_pass(self, edit rng: random.Rng) -> List<Overlay> {
  cells = Survey(@overlays(), @max_drift).overlay.cells
  view = cells.map((_, cell) => {
    if (cell.tile is :floor or cell.reading is :free) and rng.chance(0.7) {
      Reading.free
    } else {
      :unseen
    }
  })

  later = turned_at_random(edit rng, view)
  @overlays() + [later.laid_on(@tiles)]
}

test "a later scan of some free squares closes no route, whatever its border crosses" (seed: Int) {
  var rng = random.new(seed)
  (passes, width) = (random_passes(seed), rng.between(1, 2))
  overlays = passes.with_free_pass(edit rng)
  before = trips.find(Survey(passes.overlays(), passes.max_drift), passes.stations, width)
  after = trips.find(Survey(overlays, passes.max_drift), passes.stations, width)
  for index, trip in before {
    if trip.open is not none { expect after[index].open is not none }
  }
}

test "a later scan of some free squares puts back no rack and no wall" (seed: Int) {
  expect_nothing_put_back(seed)
}

test "nor does one that leaves just a scrap of what lay beside a gap" {
  expect_nothing_put_back(each(1539, -958611141044))
}

fn expect_nothing_put_back(seed: Int) {
  var rng = random.new(seed)
  (passes, max_speck) = (any_passes(seed), each(0, rng.between(1, 6)))
  after = Survey(passes.with_free_pass(edit rng), passes.max_drift, max_speck)
  for patch in Survey(passes.overlays(), passes.max_drift, max_speck).patches {
    if patch.kind is not :removed_shelving | :opening { continue }
    expect patch.squares.all(square => kind_at(after, square) == patch.kind)
  }
}

fn generated_kinds(max_speck: Size) -> List<Kind> {
  List
    .filled_by(100, seed => random_passes(seed))
    .flat_map(passes => Survey(passes.overlays(), passes.max_drift, max_speck).patches)
    .map(patch => patch.kind)
}

// Most of the passing objects are single squares, so any `max_speck` makes specks of them.
test "the generated passes have every kind of patch" {
  kinds =
    generated_kinds(max_speck: 0) + generated_kinds(max_speck: 1).filter(kind => kind is :speck)
  expect Kind.all.all(kind => kinds.count(found => found == kind) >= 10)
}
