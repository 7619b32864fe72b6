import ./drawings { overlays_of }
import ./survey { Survey }

// The drawing has a plan and then its scans.
fn seen_in(drawing: Str, max_drift: Size) -> List<Seen?> {
  Survey(overlays_of(drawing), max_drift).patches.map(patch => patch.seen)
}

fn seen(shows: Size, denies: Size) -> Seen? { Seen { shows, denies } }

test "a scan shows a patch if it has one of that kind within the drift, both across and down" {
  drawing = """
    ..... #.... ..... ....# .....
    ..... ..... ..... ..... .....
    ..... ..... #.... ..... ..#..
    ..... ..... ..... ..... .....
    """
  expect seen_in(drawing, each(2, 1_000_000_000_000)) == [seen(4, 0)]
  expect seen_in("...... .#.... .....# ...#..", 2) == [seen(3, 0)]
  expect seen_in("...... #..... .....# ...#..", 2) == [seen(2, 1)]
  expect seen_in(". # .\n. . .\n. . .\n. . #", 2) == [seen(1, 1)]
}

test "a difference of another kind doesn't show a patch" {
  expect seen_in("..=.. ..... #.#..", 3) == [seen(1, 1)]
}

test "a scan denies a patch only if it saw more than half of it as planned" {
  expect seen_in(".... ..?? ...? ####", 0) == [seen(1, 1)]
  expect seen_in("==== ##?? ###? ....", 0) == [seen(1, 1)]
}

test "a scan that gave a last sighting shows the patch, whatever it took that for" {
  expect seen_in("###..### ####.### ????####", 3) == [seen(2, 0)]
}

test "ghosts and rough edges aren't counted" {
  drawing = """
    ######### #########
    ......... ........#
    ......... ######...
    """
  expect seen_in(drawing, 3) == [none, none]
}
