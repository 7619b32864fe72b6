// Helpers for tests that draw a plan and a scan, or generate small ones.
import random
import ./grid { Square }
import ./kinds { Kind }
import ./overlay { Overlay }
import ./plan as plans { Plan }
import ./pose { Point, Pose }
import ./scan as scans
import ./survey { Survey }

pub const in_place = Pose { degrees: 0.0, shift: Point { x: 0.0, y: 0.0 } }

// Each line of a drawing has a row of the plan, and then that row of each scan, oldest first.
pub fn column(drawing: Str, index: Size) -> Text {
  drawing.lines().map(line => line.words().list()[index]).join("\n")
}

pub fn columns(drawing: Str) -> List<Text> {
  List.filled_by(drawing.lines()[0].words().count(), index => column(drawing, index))
}

pub fn plan_of(drawing: Str) -> Plan { plans.parse(column(drawing, 0)) }

// Lays one of a drawing's scans in place. They count from 1.
pub fn overlay_of(drawing: Str, scan: Size = 1) -> Overlay {
  Overlay(plan_of(drawing).tiles, scans.parse(column(drawing, scan)), in_place)
}

pub fn overlays_of(drawing: Str) -> List<Overlay> {
  List.filled_by(columns(drawing).size - 1, index => overlay_of(drawing, scan: index + 1))
}

pub fn kind_at(survey: Survey, square: Square) -> Kind? {
  survey.owners.at(square).map(owner => survey.patches[owner].kind)
}

// Draws a plan and a scan that are mostly open floor, with every kind of agreement and difference.
pub fn random_drawing(seed: Int, width: Size, height: Size) -> Text {
  var rng = random.new(seed), drawing = ""
  pairs = ["##", "=#", "=?", "#?", ".#", ".#", ".?", "=.", "#.", "??", "?.", "?#"]
  clutter = rng.float() * 0.6
  var pair = ".."
  for _ in 0..height {
    var plan_row = "", scan_row = ""
    for _ in 0..width {
      // Keeping the last pair makes runs, which can look like walls and ghosts.
      if rng.chance(0.5) {
        pair = if rng.chance(clutter) { pairs[rng.below(pairs.size)] } else { ".." }
      }

      plan_row.add(pair[..1])
      scan_row.add(pair[1..])
    }

    drawing.add("{plan_row} {scan_row}\n")
  }

  drawing
}
