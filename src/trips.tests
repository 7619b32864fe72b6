import random
import ./drawings { overlay_of, plan_of, random_drawing }
import ./model { is_clear_now }
import ./overlay { Cell }
import ./scan { Reading }

fn only_trip(drawing: Str, width: Width) -> Trip {
  find(Survey([overlay_of(drawing)], 3), plan_of(drawing).stations, width)[0]
}

fn open_length(trip: Trip) -> Length? { trip.open.map(open => length_of(open.positions)) }

test "a box lengthens a narrow robot's trip, and stops a wide one's" {
  drawing = """
    ....... .......
    A.....B ...#...
    ....... .......
    """
  expect only_trip(drawing, 1).change() == :longer(8)
  expect open_length(only_trip(drawing, 1)) == 68
  expect only_trip(drawing, 2).change() == :impossible
  expect only_trip(drawing, 4).change() == :never_possible
}

test "removed shelving shortens a trip, or makes it possible" {
  expect only_trip("A===B .....\n..... .....", 1).change() == :shorter(20)
  trip = only_trip("A===B .....", 1)
  expect trip.change() == :newly_possible and open_length(trip) == 40
}

test "unseen floor doesn't cut a trip, but no open route crosses it" {
  trip = only_trip("A...B ..?..", 1)
  expect trip.change() == :same and trip.now?.crosses_unseen == true and trip.open is none
}

test "unseen shelving is still there" {
  expect only_trip("A===B .???.", 1).change() == :never_possible
}

test "a ghost doesn't cut a trip, but no open route crosses it" {
  trip = only_trip(
    """
      ######## ########
      ........ ........
      A......B ########
      ........ ........
      """,
    2,
  )

  expect trip.change() == :same and trip.now?.patches == [0] and trip.open is none
}

test "no open route goes through a planned wall, which may be glass" {
  trip = only_trip("A###B .....", 1)
  expect trip.change() == :newly_possible and trip.open is none
}

test "fewer than two stations make no trips" {
  drawing = each(".. ..", "A. ..")
  expect find(Survey([overlay_of(drawing)], 3), plan_of(drawing).stations, 1).is_empty()
}

// The trips are for a robot of this width.
data SurveyedSite { survey: Survey, width: Width, trips: List<Trip> }

// Two of the stations may be on the same square.
fn random_site(seed: Int) -> SurveyedSite {
  var rng = random.new(seed)
  survey = Survey([overlay_of(random_drawing(seed, 11, 8))], rng.below(4))
  floor = survey.overlay.cells.squares_where((_, cell) => cell.tile is :floor)
  stations =
    ["A", "B", "C"].filter_map(name => rng.choice(floor).map(square => Station { name, square }))
  width = rng.between(1, 3)
  SurveyedSite { survey, width, trips: find(survey, stations, width) }
}

test "every length matches a plain model" (seed: Int) {
  SurveyedSite { survey, width, trips } = random_site(seed)
  cells = survey.overlay.cells
  for trip in trips {
    (from, to) = (trip.from.square, trip.to.square)
    expect trip.planned
      == model.shortest(width, from, to, square => cells.get(square)?.tile == :floor)
    expect trip.now?.length
      == model.shortest(width, from, to, square => is_clear_now(survey, square, []))
    expect open_length(trip) == model.shortest(width, from, to, square => {
      is_clear_now(survey, square, [])
        and cells.at(square).reading is :free
        and cells.at(square).tile is not :wall
    })
  }
}

test "a robot that saw nothing changes no trip, and confirms none" (seed: Int) {
  SurveyedSite { survey, width, trips } = random_site(seed)
  var blind = copy survey.overlay
  blind.cells = blind.cells.map((_, cell) => Cell { ..cell, reading: :unseen })
  for trip in trips {
    [unseen] = find(Survey([blind], 3), [trip.from, trip.to], width) else panic("there's one pair")
    expect unseen.change() is :same | :never_possible and unseen.open is none
  }
}

// Runs a site's trips again, with other readings.
fn SurveyedSite.rerun(self, max_drift: Size, reading_at: fn(Cell) -> Reading) -> List<Trip> {
  var overlay = copy @survey.overlay
  overlay.cells = overlay.cells.map((_, cell) => Cell { ..cell, reading: reading_at(cell) })
  survey = Survey([overlay], max_drift)
  @trips.flat_map(trip => find(survey, [trip.from, trip.to], @width))
}

fn as_planned(cell: Cell) -> Reading {
  if cell.tile is :floor { :free } else { :blocked }
}

fn outcomes(trips: [Trip]) -> List<(Change, List<Cut>)> {
  trips.map(trip => (trip.change(), trip.cuts.sorted_by(cut => cut.patch)))
}

test "a robot that saw part of the building, and no difference, changes no trip" (seed: Int) {
  trips = random_site(seed).rerun(3, cell => {
    if cell.reading == as_planned(cell) { cell.reading } else { :unseen }
  })

  expect trips.all(trip => trip.change() is :same | :never_possible)
}

test "among real changes, not seeing free floor changes no trip and no blame" (seed: Int) {
  var rng = random.new(seed)
  (site, max_drift, share) = (random_site(seed), rng.below(4), rng.float())
  hidden = site.rerun(max_drift, cell => {
    is_clear = cell.tile is :floor and cell.reading is :free
    if is_clear and rng.chance(share) { :unseen } else { cell.reading }
  })

  expect outcomes(hidden) == outcomes(site.rerun(max_drift, cell => cell.reading))
}

// With drift, seeing a solid can show where a missing one went, and so turn that into a ghost.
test "with no drift, every trip is just as if the unseen squares were seen as planned" (seed: Int) {
  site = random_site(seed)
  filled =
    site.rerun(0, cell => if cell.reading is :unseen { as_planned(cell) } else { cell.reading })
  expect outcomes(filled) == outcomes(site.rerun(0, cell => cell.reading))
}

fn cuts_in(drawing: Str) -> List<(Size, Length)> {
  trip = find(Survey([overlay_of(drawing)], 0), plan_of(drawing).stations, 1)[0]
  trip.cuts.map(cut => (cut.patch, cut.delay)).sorted()
}

test "two shut doors side by side both cut a trip, and a box on the way to them doesn't" {
  drawing = """
    ....... .....#.
    .....#. .....#.
    A....#B ..#..#.
    .....#. .....#.
    .....#. .....#.
    ....... .....#.
    """
  expect cuts_in(drawing) == [(0, 0), (2, 0)]
}

test "two shut doors in a row both cut a trip" {
  expect cuts_in("A.....B ..#.#..") == [(0, 0), (1, 0)]
}

test "two boxes in one aisle share the detour" {
  drawing = """
    A.....B ..#.#..
    .=====. .#####.
    ....... .......
    """
  expect cuts_in(drawing) == [(0, 20), (1, 20)]
}

test "a box that's on one of several equal routes isn't blamed" {
  drawing = """
    A......... ..#.....#.
    .......... ........#.
    .........B ........#.
    .......... ..........
    """
  expect cuts_in(drawing).map(((patch, _)) => patch) == [1]
}

test "a box on the way to a shut door is charged only for going round it" {
  drawing = """
    .......#... .......#...
    A.........B ..#....#...
    .......#... .......#...
    .......#... .......#...
    .......#... .......#...
    .......#... .......#...
    ........... ...........
    """
  expect cuts_in(drawing) == [(0, 8), (1, 50)]
}

test "a box isn't blamed if removed shelving leaves a way round it" {
  drawing = """
    .===..#. ......#.
    A......B ..#...#.
    """
  expect cuts_in(drawing) == [(1, 0)]
}

test "clearing what's blamed mends a trip, and whatever helps alone is blamed" (seed: Int) {
  SurveyedSite { survey, width, trips } = each(random_site(seed), cluttered_site(seed))
  for trip in trips {
    expect trip.cuts.is_empty() == not trip.is_cut()
    if not trip.is_cut() { continue }
    (from, to) = (trip.from.square, trip.to.square)
    blamed = trip.cuts.map(cut => cut.patch)
    expect blamed.all(patch => survey.patches[patch].kind is :object)

    mended = model.shortest(width, from, to, square => is_clear_now(survey, square, blamed))
    expect mended is some(length)
      and trip.planned is some(planned)
      and (trip.now is none or length <= planned)
    for patch, _ in survey.patches {
      if blamed.has(patch) or survey.patches[patch].kind is not :object { continue }
      expect model.shortest(width, from, to, square => is_clear_now(survey, square, [patch]))
        == trip.now?.length
    }
  }
}

// The trip's length with some objects cleared. Being shorter than planned counts for nothing.
fn length_without(site: SurveyedSite, trip: Trip, cleared: [Size]) -> Length? {
  length = try model.shortest(site.width, trip.from.square, trip.to.square, square => {
    is_clear_now(site.survey, square, cleared)
  })

  max(length, try trip.planned)
}

// Whether the test passes for the chosen patches with some, or none, of the rest.
fn any_choice(chosen: [Size], rest: [Size], test: fn([Size]) -> Bool) -> Bool {
  next = rest.first() else return test(chosen)
  any_choice(chosen + [next], rest[1..], test) or any_choice(chosen, rest[1..], test)
}

// Two walls with doors part the stations. Some doors are shut, some shelving has gone, and there
// are small boxes all over.
fn cluttered_site(seed: Int) -> SurveyedSite {
  var rng = random.new(seed), drawing = ""
  for _ in 0..7 {
    pairs = List.filled_by(14, x => {
      if x == 0 or x == 13 { return ".." }
      if x == 4 or x == 9 { return ["##", "##", "##", ".#", ".#", ".."][rng.below(6)] }
      if rng.chance(0.75) { ".." } else { [".#", "=.", "=.", "=#"][rng.below(4)] }
    })

    drawing.add("{pairs.map(pair => pair[..1]).join("")} {pairs.map(pair => pair[1..]).join("")}\n")
  }

  survey = Survey([overlay_of(drawing)], 0)
  stations = [("A", 0), ("B", 13), ("C", 13)].map(((name, x)) => Station {
    name,
    square: Square { x, y: rng.below(7) },
  })

  SurveyedSite { survey, width: 1, trips: find(survey, stations, 1) }
}

test "whatever is blamed could help, and by as much as it's charged" (seed: Int) {
  for site in [random_site(seed), cluttered_site(seed)] {
    for trip in site.trips {
      blamed = trip.cuts.map(cut => cut.patch)
      for cut in trip.cuts {
        expect (cut.delay > 0) == (trip.now is not none)
        expect any_choice([], blamed.filter(patch => patch != cut.patch), others => {
          after = length_without(site, trip, others + [cut.patch]) else return false
          before = length_without(site, trip, others) else return true
          trip.now is not none and before - after >= cut.delay
        })
      }
    }
  }
}
