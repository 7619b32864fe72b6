// A slow, plain model of what several scans say together. It takes each scan's own kinds, and the
// shut doors, from the program.
import ./clusters
import ./doors { shut_door_squares }
import ./drawings { kind_at }
import ./grid { Grid, Square }
import ./kinds { Kind }
import ./overlay { Cell, Overlay }
import ./passes { with_free }
import ./survey { Survey }
import ./witnesses { Seen }

// The kind that each scan gives each square, and for each square the last scan that saw it.
pub data Model {
  overlays: List<Overlay>,
  alone: List<Grid<Kind?>>,
  last: Map<Square, Size>,
  doors: Set<Square>,
  max_drift: Size,
}

pub fn model_of(overlays: [Overlay], max_drift: Size) -> Model {
  tiles = overlays[0].tiles()
  var last = Map<Square, Size>()
  var cells = tiles.map((_, tile) => Cell { tile, reading: :unseen })
  for index, overlay in overlays {
    for square in overlay.cells.squares_where((_, cell) => cell.reading is not :unseen) {
      last[square] = index
      cells.set(square, overlay.cells.at(square))
    }
  }

  Model {
    overlays: copy overlays,
    alone: overlays.map(overlay => {
      survey = Survey([overlay], max_drift)
      tiles.map((square, _) => kind_at(survey, square))
    }),
    last,
    doors: shut_door_squares(Overlay { cells, blocked_beyond: Set() }),
    max_drift,
  }
}

pub fn Model.is_speck(self, squares: [Square], max_speck: Size) -> Bool {
  is_post = @seen(squares) is some(Seen { shows: 2.., .. })
  @is_loose(squares) and squares.size <= max_speck and not is_post
}

pub fn Model.is_loose(self, squares: [Square]) -> Bool {
  @kind(squares[0]) == :object and not squares.any(square => @doors.has(square))
}

fn Model.objects(self) -> List<List<Square>> {
  clusters.split(@last.keys().filter(square => @kind(square) == :object), reach: 1)
}

// The specks are objects, and all else is as it would be if their squares had been seen free.
fn Model.ignoring_specks(self, max_speck: Size) -> Model {
  specks = @objects().filter(squares => @is_speck(squares, max_speck)).flat_map(squares => squares)
  if specks.is_empty() { return self }
  var alone = model_of(with_free(@overlays, specks), @max_drift).ignoring_specks(max_speck).alone
  for square in specks { alone[@last[square]].set(square, :object) }
  Model { ..self, alone }
}

// Each scan also finds gone what it would without the objects that were ever small.
pub fn model_with_specks(overlays: [Overlay], max_drift: Size, max_speck: Size) -> Model {
  var model = model_of(overlays, max_drift).ignoring_specks(max_speck)
  for index, overlay in overlays {
    own = model_of([overlay], max_drift)
    lasts = List.filled_by(overlays.size - index - 1, count => index + 1 + count)
    former = own.objects().filter(squares => {
      own.is_speck(squares, max_speck) or lasts.any(last => {
        left = squares.filter(square => {
          overlays[index + 1..=last].all(later => later.at(square).reading is :unseen)
        })

        left != squares and clusters.split(left, reach: 1).any(scrap => scrap.size <= max_speck)
      })
    })

    if former.is_empty() { continue }
    swept = Survey(with_free([overlay], former.flat_map(squares => squares)), max_drift)
    for patch in swept.patches.filter(patch => patch.kind is :removed_shelving | :opening) {
      for square in patch.squares { model.alone[index].set(square, patch.kind) }
    }
  }

  model
}

pub fn Model.kind(self, square: Square) -> Kind? {
  if @doors.has(square) { return :object }
  var kind: Kind? = none
  for index, overlay in @overlays {
    match overlay.cells.at(square).reading {
      :unseen => {}
      :free if kind is some(:removed_shelving | :opening) => {}
      :free | :blocked => kind = @alone[index].at(square)
    }
  }

  kind
}

pub fn Model.seen(self, squares: [Square]) -> Seen? {
  kind = try @kind(squares[0])
  if kind is :ghost | :rough_edge { return none }
  var seen = Seen { shows: 0, denies: 0 }
  for index, kinds in @alone {
    own = kinds.squares_where((_, found) => found == kind)
    shows = squares.any(square => {
      @last.get(square) == index or own.any(other => {
        (other.x - square.x).abs() <= @max_drift and (other.y - square.y).abs() <= @max_drift
      })
    })

    as_planned = squares.count(square => {
      @overlays[index].cells.at(square).reading is not :unseen and kinds.at(square) is none
    })

    if shows { seen.shows += 1 } else if as_planned > squares.size - as_planned { seen.denies += 1 }
  }

  seen
}
