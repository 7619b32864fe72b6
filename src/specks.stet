// Keeps specks from swaying the verdict on anything else.
//
// A speck beside a gap in a rack looks like the rack's new edge, and one at the end of a faint
// ghost can spoil its line. So a scan is judged again as if it had seen its specks' squares free.
import ./clusters
import ./drift { Verdict }
import ./grid { Grid, Square }
import ./overlay { Cell, Overlay }
import ./patches { Patch }
import ./sightings

// Returns the verdicts of each scan, oldest first. A speck's own squares are still real changes.
pub fn verdicts_of(scans: [Overlay], max_drift: Size, max_speck: Size) -> List<Grid<Verdict>> {
  plain = scans.map(scan => drift.judge(scan, max_drift))
  if max_speck == 0 { return plain }
  var verdicts = without_specks(scans, plain, max_drift, max_speck)

  // What was found gone stays so, even if later scans leave no speck beside it. So a solid is also
  // judged without each object that may have been a speck before them.
  for index, scan in scans {
    own = patches.find(scan, scans[index..=index], plain[index..=index], max_drift, max_speck)
    former = own.filter(patch => may_have_been_speck(patch, scans[index + 1..], max_speck))
    if former.is_empty() { continue }
    var swept = copy scan
    for square in former.flat_map(patch => patch.squares) { clear(edit swept, square) }
    unswayed = drift.judge(swept, max_drift)
    verdicts[index] = verdicts[index].map((square, verdict) => {
      if scan.at(square).tile.is_solid and unswayed.at(square) is :change {
        Verdict.change
      } else {
        verdict
      }
    })
  }

  verdicts
}

// Frees each speck's squares in the scan that shows it, and judges that scan again. That may leave
// new specks, so it goes on until there are none.
fn without_specks(
  scans: [Overlay],
  plain: [Grid<Verdict>],
  max_drift: Size,
  max_speck: Size,
) -> List<Grid<Verdict>> {
  var swept = copy scans, verdicts = copy plain
  loop {
    found = patches.find(sightings.latest(swept), swept, verdicts, max_drift, max_speck)
    var changed = Set<Size>()
    for square in found.filter(patch => patch.kind is :speck).flat_map(patch => patch.squares) {
      index = sightings.last_to_see(swept, square) else panic("a speck was seen")
      clear(edit swept[index], square)
      changed.add(index)
    }

    if changed.is_empty() { return verdicts }
    for index in changed { verdicts[index] = drift.judge(swept[index], max_drift) }
  }
}

// Whether one scan's patch is a speck by itself, or the scans after it ever left a scrap of it
// that's small enough.
fn may_have_been_speck(patch: Patch, later: [Overlay], max_speck: Size) -> Bool {
  if patch.kind is not :object { return patch.kind is :speck }
  var left = copy patch.squares
  for scan in later {
    left.retain(square => scan.at(square).reading is :unseen)
    if left.size == patch.squares.size { continue }
    if clusters.split(left, reach: 1).any(scrap => scrap.size <= max_speck) { return true }
  }

  false
}

fn clear(edit scan: Overlay, square: Square) {
  scan.cells.set(square, Cell { tile: :floor, reading: :free })
}
