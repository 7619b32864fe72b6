// Finds the shifts worth trying for a scan that's already turned.
//
// Each pair of a scan point and a plan point votes for the shift that brings them together. Racks
// repeat, so many shifts do well, and the caller gets several.
import ./clusters
import ./grid { Square }
import ./pose { Point }

// A vote is counted in a u16, and smoothing multiplies it by up to 16.
pub const most_voters = 2000

pub data Peak { shift: Point, votes: Int }

// The plan's points on a grid whose squares are `scale` times as wide.
pub type Targets { scale: F64, squares: List<Square> } where not squares.is_empty()

fn coarse(point: Point, scale: F64) -> Square {
  Point { x: point.x / scale, y: point.y / scale }.square()
}

pub fn Targets.new(points: [Point], scale: F64) -> Targets {
  require not points.is_empty()

  Targets { scale, squares: Set.of(points.map(point => coarse(point, scale))).keys() }
}

// Returns up to `count` shifts that do better than those around them, the best first.
pub fn Targets.peaks(self, points: [Point], count: Size) -> List<Peak> {
  require 1 <= points.size <= most_voters

  voters = points.map(point => coarse(point, @scale))
  (from, to) = (clusters.bounds(voters), clusters.bounds(@squares))

  // The table has a row for each y of a shift, and an empty border that's two squares wide.
  origin = to.low.minus(from.high).minus(Square { x: 2, y: 2 })
  far_corner = to.high.minus(from.low).minus(origin)
  width = far_corner.x + 3
  var votes = List.filled(width * (far_corner.y + 3), u16(0))
  target_offsets = @squares.map(square => (square.y - origin.y) * width + square.x - origin.x)
  for voter in voters {
    voter_offset = voter.y * width + voter.x
    for offset in target_offsets { votes[offset - voter_offset] += 1 }
  }

  smooth(edit votes, 1)
  smooth(edit votes, width)
  var peaks = List<Peak>()
  for index in highest_summits(votes, width, count) {
    square = origin.plus(Square { x: index % width, y: index / width })
    shift = Point { x: F64(square.x) * @scale, y: F64(square.y) * @scale }
    peaks.push(Peak { shift, votes: votes[index] })
  }

  peaks
}

// Gathers the votes that rounding has split between neighbors.
fn smooth(edit votes: List<u16>, stride: Size) {
  before = copy votes
  for index in stride..votes.size - stride {
    votes[index] = before[index - stride] + 2 * before[index] + before[index + stride]
  }
}

fn highest_summits(votes: [u16], width: Size, count: Size) -> List<Int> {
  var best = List<Int>(), to_beat: u16 = 0
  steps = grid.around.map(step => step.y * width + step.x)
  for index in width + 1..votes.size - width - 1 {
    if votes[index] > to_beat and steps.all(step => votes[index + step] <= votes[index]) {
      best.insert(best.partition_point(other => votes[other] >= votes[index]), index)
      if best.size > count { to_beat = votes[best.remove(count)] }
    }
  }

  best
}
