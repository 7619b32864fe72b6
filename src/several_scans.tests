// Checks the rules of several scans on generated passes.
import random
import ./drawings { kind_at }
import ./kinds { Kind }
import ./overlay { Overlay }
import ./passes { Passes, any_passes, random_passes }
import ./passes_model { model_of, model_with_specks }
import ./report { Findings }
import ./scan { Reading }
import ./survey { Survey }
import ./trips
import ./warehouses { turned_at_random }
import ./witnesses { Seen }

test "each square's patch, each kind and each count match the model" (seed: Int, size: u8) {
  (passes, max_speck) = (any_passes(seed), each(0, 1 + Int(size) % 5))
  survey = Survey(passes.overlays(), passes.max_drift, max_speck)
  model = model_with_specks(passes.overlays(), passes.max_drift, max_speck)
  for square in passes.tiles.squares_where((_, _) => true) {
    expect survey.patches.count(patch => patch.squares.has(square))
      == Int(model.kind(square) is not none)
  }

  for patch in survey.patches {
    seen = model.seen(patch.squares)
    expect patch.seen == seen
    is_speck = model.is_speck(patch.squares, max_speck)
    is_passing = model.is_loose(patch.squares) and seen is some(Seen { shows: 1, denies: 2.. })
    for square in patch.squares {
      expect patch.kind
        == if is_speck { :speck } else if is_passing { :passing_object } else { model.kind(square) }
    }
  }
}

fn report_of(passes: Passes, overlays: [Overlay], width: Int, max_speck: Size) -> Text {
  survey = Survey(overlays, passes.max_drift, max_speck)
  findings = Findings(survey.patches, trips.find(survey, passes.stations, width))
  findings.patch_section(scan_count: 2) + findings.trip_section(width) + findings.detail_section()
}

test "a scan that saw nothing changes no patch and no trip, wherever it comes" (seed: Int) {
  var rng = random.new(seed)
  (passes, width) = (random_passes(seed), rng.between(1, 2))
  blind = turned_at_random(edit rng, passes.tiles.map((_, _) => Reading.unseen))
  var overlays = passes.overlays()
  overlays.insert(rng.between(0, overlays.size), blind.laid_on(passes.tiles))
  max_speck = each(0, rng.between(1, 5))
  expect report_of(passes, overlays, width, max_speck)
    == report_of(passes, passes.overlays(), width, max_speck)
}

test "what two scans saw as an object in one place is never passing" (seed: Int) {
  passes = random_passes(seed)
  alone = model_of(passes.overlays(), passes.max_drift).alone
  for patch in Survey(passes.overlays(), passes.max_drift).patches {
    if patch.kind is not :passing_object { continue }
    expect patch.squares.all(square => alone.count(own => own.at(square) == :object) == 1)
  }
}

test "a later scan of some free squares closes no route, whatever its border crosses" (seed: Int) {
  var rng = random.new(seed)
  (passes, width) = (random_passes(seed), rng.between(1, 2))
  overlays = passes.with_free_pass(edit rng)
  before = trips.find(Survey(passes.overlays(), passes.max_drift), passes.stations, width)
  after = trips.find(Survey(overlays, passes.max_drift), passes.stations, width)
  for index, trip in before {
    if trip.open is not none { expect after[index].open is not none }
  }
}

test "a later scan of some free squares puts back no rack and no wall" (seed: Int) {
  expect_nothing_put_back(seed)
}

test "nor does one that leaves just a scrap of what lay beside a gap" {
  expect_nothing_put_back(each(1539, -958611141044))
}

fn expect_nothing_put_back(seed: Int) {
  var rng = random.new(seed)
  (passes, max_speck) = (any_passes(seed), each(0, rng.between(1, 6)))
  after = Survey(passes.with_free_pass(edit rng), passes.max_drift, max_speck)
  for patch in Survey(passes.overlays(), passes.max_drift, max_speck).patches {
    if patch.kind is not :removed_shelving | :opening { continue }
    expect patch.squares.all(square => kind_at(after, square) == patch.kind)
  }
}

fn generated_kinds(max_speck: Size) -> List<Kind> {
  List
    .filled_by(100, seed => random_passes(seed))
    .flat_map(passes => Survey(passes.overlays(), passes.max_drift, max_speck).patches)
    .map(patch => patch.kind)
}

// Most of the passing objects are single squares, so any `max_speck` makes specks of them.
test "the generated passes have every kind of patch" {
  kinds =
    generated_kinds(max_speck: 0) + generated_kinds(max_speck: 1).filter(kind => kind is :speck)
  expect Kind.all.all(kind => kinds.count(found => found == kind) >= 10)
}
