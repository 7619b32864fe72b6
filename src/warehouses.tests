// Generates warehouses, and the scans that a robot would draw of them.
import random
import ./drawings { in_place }
import ./grid { Grid, Square }
import ./overlay { Overlay }
import ./plan as plans { Tile, is_face }
import ./pose { Point, Pose, Rotation, center_of }
import ./scan { Reading }

// It has rows of racks with gaps in them, and an office in one corner so that it isn't symmetric.
pub fn warehouse(seed: Int, width: Size, height: Size) -> Grid<Tile> {
  var rng = random.new(seed), text = ""
  (depth, pitch) = (rng.between(2, 4), rng.between(9, 12))
  gaps = List.filled_by(height, _ => rng.between(8, width - 12))
  for y in 0..height {
    for x in 0..width {
      is_office = x < 12 and y < 6
      is_wall = x == 0 or y == 0 or x == width - 1 or y == height - 1 or is_office
      gap = gaps[y / pitch]
      is_rack = y >= pitch
        and y % pitch < depth
        and y - y % pitch + depth < height - 6
        and 6 <= x < width - 6
        and not gap <= x < gap + 6
      text.add(if is_wall { "#" } else if is_rack { "=" } else { "." })
    }

    text.add("\n")
  }

  plans.parse(text).tiles
}

// A scan, and the pose that truly lays it on the plan.
pub data PosedScan { scan: Grid<Reading>, pose: Pose }

pub fn PosedScan.laid_on(self, tiles: Grid<Tile>) -> Overlay { Overlay(tiles, @scan, @pose) }

pub fn unturned(view: Grid<Reading>) -> PosedScan { PosedScan { scan: view, pose: in_place } }

// Redraws a view of the plan on a turned grid. `nudge` moves that grid by a part of a square.
pub fn turned(
  view: Grid<Reading>,
  degrees: F64,
  nudge: Point = Point { x: 0.0, y: 0.0 },
) -> PosedScan {
  side = view.width + view.height()
  middle = Point { x: F64(view.width) / 2.0, y: F64(view.height()) / 2.0 }
  scan_middle = center_of(Square { x: side / 2, y: side / 2 })
  pose = Pose {
    degrees,
    shift: center_of(middle.square()).plus(nudge).minus(Rotation(degrees).apply(scan_middle)),
  }

  placement = pose.placement()
  scan = grid.filled(side, side, Reading.unseen)
    .map((square, _) => view.get(placement.onto_plan(square)) else Reading.unseen)
  PosedScan { scan, pose }
}

pub fn turned_at_random(edit rng: random.Rng, view: Grid<Reading>) -> PosedScan {
  turned(view, 360.0 * rng.float(), Point { x: rng.float(), y: rng.float() })
}

// The robot sees the floor and the faces of solids.
pub fn view_of(tiles: Grid<Tile>) -> Grid<Reading> {
  tiles.map((square, tile) => {
    if tile is :floor { Reading.free } else if is_face(tiles, square) { :blocked } else { :unseen }
  })
}

// It sees only the columns left of `seen_width`.
pub fn scan_of(tiles: Grid<Tile>, degrees: F64, seen_width: Size) -> PosedScan {
  view =
    view_of(tiles).map((square, reading) => if square.x < seen_width { reading } else { :unseen })
  turned(view, degrees)
}
