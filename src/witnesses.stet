// How often a patch was seen: which scans show it, and which deny it.
import ./grid { Grid, Square }
import ./kinds { Kind }
import ./overlay { Cell, Overlay }
import ./sightings

// These count scans. One that does neither has no say.
pub data Seen { shows: Size, denies: Size }

// Where one scan, judged by itself, has each kind of difference. For each kind and each row, that's
// a list of columns from left to right.
pub type Witness { columns: List<List<List<Int>>> }

pub fn Witness.new(kinds: Grid<Kind?>) -> Witness {
  var columns = List.filled(Kind.all.size, List.filled(kinds.height(), List<Int>()))
  for y, row in kinds.rows {
    for x, found in row {
      if found is some(kind) { columns[Int(kind)][y].push(x) }
    }
  }

  Witness { columns }
}

// Whether it has a square of this kind within `reach` of another, both across and down.
fn Witness.has_near(self, kind: Kind, square: Square, reach: Size) -> Bool {
  rows = @columns[Int(kind)]
  rows[max(square.y - reach, 0)..min(square.y + reach + 1, rows.size)].any(row => {
    row.get(row.partition_point(x => x < square.x - reach)) is some(x) and x <= square.x + reach
  })
}

fn is_seen_as_planned(cell: Cell) -> Bool {
  cell.reading == if cell.tile.is_solid { :blocked } else { :free }
}

// There's a witness for each scan.
pub fn count(
  kind: Kind,
  squares: [Square],
  scans: [Overlay],
  witnesses: [Witness],
  max_drift: Size,
) -> Seen {
  last_sighters = Set.of(squares.filter_map(square => sightings.last_to_see(scans, square)))
  var seen = Seen { shows: 0, denies: 0 }
  for index, scan in scans {
    if last_sighters.has(index)
        or squares.any(square => witnesses[index].has_near(kind, square, max_drift)) {
      seen.shows += 1
    } else if 2 * squares.count(square => is_seen_as_planned(scan.at(square))) > squares.size {
      seen.denies += 1
    }
  }

  seen
}
