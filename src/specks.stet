// Keeps specks from swaying the verdict on anything else.
//
// A speck beside a gap in a rack looks like the rack's new edge, and one at the end of a faint
// ghost can spoil its line. So a scan is judged again as if it had seen its specks' squares free.
// Later scans can change what's a speck, and so there are two sets of them to leave out:
// - The specks that there are now. Every verdict is reached without them.
// - The former specks. A rack or a wall that's gone without them stays gone (NOTES.md, rule 11).
import ./clusters
import ./drift { Verdict }
import ./grid { Grid, Square }
import ./kinds { kinds_of }
import ./overlay { Cell, Overlay }
import ./patches { Patch }
import ./sightings

// The scans, oldest first, and their verdicts with every speck still in them.
type Unswept { scans: [Overlay], verdicts: [Grid<Verdict>], max_drift: Size, max_speck: Size }

// Returns the verdicts of each scan, oldest first. A speck's own squares are still real changes.
pub fn verdicts_of(scans: [Overlay], max_drift: Size, max_speck: Size) -> List<Grid<Verdict>> {
  first_verdicts = scans.map(scan => drift.judge(scan, max_drift))
  if max_speck == 0 { return first_verdicts }
  unswept = Unswept { scans, verdicts: first_verdicts, max_drift, max_speck }
  var verdicts = unswept.verdicts_without_specks()
  for index, edit own in verdicts {
    for square in unswept.gone_without_former_specks(index) { own.set(square, :change) }
  }

  verdicts
}

// Frees each speck's squares in the scan that shows it, and judges that scan again. That may leave
// new specks, so it goes on until there are none.
fn Unswept.verdicts_without_specks(self) -> List<Grid<Verdict>> {
  var swept = copy @scans, verdicts = copy @verdicts
  loop {
    found = patches.find(sightings.latest(swept), swept, verdicts, @max_drift, @max_speck)
    var changed = Set<Size>()
    for square in found.filter(patch => patch.kind is :speck).flat_map(patch => patch.squares) {
      index = sightings.last_to_see(swept, square) else panic("a speck was seen")
      clear(edit swept[index], square)
      changed.add(index)
    }

    if changed.is_empty() { return verdicts }
    for index in changed { verdicts[index] = drift.judge(swept[index], @max_drift) }
  }
}

// Returns the squares of racks and walls that one scan finds gone once its former specks are freed.
// With none to free, it has nothing to add.
fn Unswept.gone_without_former_specks(self, index: Size) -> List<Square> {
  former = @former_specks(index)
  if former.is_empty() { return [] }
  var swept = copy @scans[index]
  for square in former.flat_map(patch => patch.squares) { clear(edit swept, square) }
  kinds_of(swept, drift.judge(swept, @max_drift))
    .squares_where((_, kind) => kind is some(:removed_shelving | :opening))
}

// These are the specks that a scan has by itself, and its objects of which later scans may once
// have left only a speck.
fn Unswept.former_specks(self, index: Size) -> List<Patch> {
  (alone, verdicts) = (@scans[index..=index], @verdicts[index..=index])
  patches.find(@scans[index], alone, verdicts, @max_drift, @max_speck).filter(patch => {
    patch.kind is :speck
      or (patch.kind is :object and leaves_scrap(@scans[index + 1..], patch.squares, @max_speck))
  })
}

// Whether later scans, by seeing a part of an object, ever left a scrap that's as small as a speck.
fn leaves_scrap(later: [Overlay], object: [Square], max_speck: Size) -> Bool {
  var left = copy object
  for scan in later {
    left.retain(square => scan.at(square).reading is :unseen)
    if left.size == object.size { continue }
    if clusters.split(left, reach: 1).any(scrap => scrap.size <= max_speck) { return true }
  }

  false
}

fn clear(edit scan: Overlay, square: Square) {
  scan.cells.set(square, Cell { tile: :floor, reading: :free })
}
