import random
import ./drawings { column, plan_of, random_drawing }
import ./pose { Point, Pose }
import ./scan as scans
import ./warehouses { turned_at_random }

// Each scan is a row, with how far it's shifted to the right. In the answer, a square that's only
// partly free is a colon.
fn latest_row(rows: [(Str, F64)]) -> Text {
  tiles = plan_of("......").tiles
  overlays = rows.map(((row, x)) => {
    Overlay(tiles, scans.parse(row), Pose { degrees: 0.0, shift: Point { x, y: 0.0 } })
  })

  marks = latest(overlays).cells.rows[0].map(cell => match cell.reading {
    :free => if cell.is_partly_free { ":" } else { "." }
    :blocked => "#"
    :unseen => "?"
  })

  marks.join("")
}

test "a square has the reading of the last scan that saw it" {
  expect latest_row([("..##??", 0.0), ("#?.?.?", 0.0)]) == "#..#.?"
}

test "the border of a later scan leaves a square wholly free" {
  expect latest_row([(".?..", 2.3)]) == "??:?:."
  expect latest_row([("......", 0.0), (".?..", 2.3)]) == "......"
}

test "something blocked on a part of a square closes it, even if the rest is unseen" {
  expect latest_row([("......", 0.0), ("#.#?", 0.3)]) == "#:#:.."
}

test "a square that was closed opens only when a scan sees all of it free" {
  expect latest_row([("......", 0.0), ("##", 2.0), ("..", 2.3)]) == "..:..."
}

test "one scan is its own last sighting" (seed: Int) {
  var rng = random.new(seed)
  drawing = random_drawing(seed, 12, 9)
  posed = turned_at_random(edit rng, scans.parse(column(drawing, 1)))
  overlay = posed.laid_on(plan_of(drawing).tiles)
  expect latest([overlay]).cells.rows == overlay.cells.rows
  expect latest([overlay]).blocked_beyond == overlay.blocked_beyond
}
