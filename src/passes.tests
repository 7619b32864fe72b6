// Generates several passes of a robot over one site.
import random
import ./drawings { column, plan_of, random_drawing }
import ./grid { Grid, Square }
import ./overlay { Cell, Overlay }
import ./plan as plans { Plan, Station, Tile }
import ./scan as scans { Reading }
import ./survey { Survey }
import ./warehouses { PosedScan, turned_at_random, unturned }

pub data Passes {
  tiles: Grid<Tile>,
  stations: List<Station>,
  posed_scans: List<PosedScan>,
  max_drift: Size,
}

// Each pass sees a part of the site, with some of its lasting changes and a few stray readings.
// Some draw the top wall twice, and half are turned by any angle.
pub fn random_passes(seed: Int) -> Passes {
  var rng = random.new(seed)
  wall = "#".repeat(14)
  drawing = "{wall} {wall}\n" + random_drawing(seed, 14, 9)
  (tiles, lasting) = (plan_of(drawing).tiles, scans.parse(column(drawing, 1)))
  posed_scans = List.filled_by(rng.between(1, 5), _ => {
    (left, right, is_changed) = (rng.between(-7, 7), rng.between(7, 21), rng.chance(0.6))
    doubled_row: Int? = if rng.chance(0.3) { rng.between(1, 3) } else { none }
    view = tiles.map((square, tile) => {
      if not left <= square.x < right { return Reading.unseen }
      if rng.chance(0.04) { return Reading.all[rng.below(3)] }
      if doubled_row == square.y { return :blocked }
      if is_changed { lasting.at(square) } else if tile.is_solid { :blocked } else { :free }
    })

    if rng.chance(0.5) { turned_at_random(edit rng, view) } else { unturned(view) }
  })

  floor = tiles.squares_where((_, tile) => tile is :floor)
  stations = ["A", "B", "C", "D"].filter_map(name => {
    rng.choice(floor).map(square => Station { name, square })
  })

  Passes { tiles, stations, posed_scans, max_drift: rng.below(4) }
}

// Two thin racks run from wall to wall, so each trip needs a gap in one. Every pass sees some rows,
// with its own gaps and scraps.
fn rack_passes(seed: Int) -> Passes {
  var rng = random.new(seed)
  (aisle, rack) = ("..........\n".repeat(4), "==========\n")
  Plan { tiles, stations } = plans.parse("A.........\n{aisle}{rack}{aisle}{rack}{aisle}.........B")
  posed_scans = List.filled_by(rng.between(1, 4), _ => {
    (top, bottom) = (rng.between(-12, 7), rng.between(8, 28))
    clutter = 0.3 * rng.float()
    scan = tiles.map((square, tile) => {
      if not top <= square.y < bottom { return Reading.unseen }
      if rng.chance(if tile.is_solid { 0.7 } else { clutter }) { :blocked } else { :free }
    })

    unturned(scan)
  })

  Passes { tiles, stations, posed_scans, max_drift: rng.between(1, 3) }
}

pub fn any_passes(seed: Int) -> Passes {
  if each(false, true) { rack_passes(seed) } else { random_passes(seed) }
}

pub fn Passes.overlays(self) -> List<Overlay> { @posed_scans.map(posed => posed.laid_on(@tiles)) }

// Adds a scan that sees nothing blocked, and sees free some of the squares that were last seen so.
// It may see any floor free too.
pub fn Passes.with_free_pass(self, edit rng: random.Rng) -> List<Overlay> {
  cells = Survey(@overlays(), @max_drift).overlay.cells
  view = cells.map((_, cell) => {
    if (cell.tile is :floor or cell.reading is :free) and rng.chance(0.7) {
      Reading.free
    } else {
      :unseen
    }
  })

  later = turned_at_random(edit rng, view)
  @overlays() + [later.laid_on(@tiles)]
}

// The scans as they'd be if the last to see each of some squares had seen it free.
pub fn with_free(overlays: [Overlay], squares: [Square]) -> List<Overlay> {
  var freed = copy overlays
  for square in squares {
    last = overlays.find_last_where(overlay => overlay.cells.at(square).reading is not :unseen)
      else panic("it was seen")
    freed[last].cells.set(square, Cell { tile: :floor, reading: :free })
  }

  freed
}
