// A slow, plain way to measure a trip, which shares no code with the search.
import ./grid { Square }
import ./survey { Survey }

// Whether `is_clear` holds of every square in a rectangle.
fn fits(x: Int, y: Int, width: Int, height: Int, is_clear: fn(Square) -> Bool) -> Bool {
  for down in 0..height {
    for across in 0..width {
      if not is_clear(Square { x: x + across, y: y + down }) { return false }
    }
  }

  true
}

// Improves every position from its neighbors until nothing changes.
pub fn shortest(width: Int, from: Square, to: Square, is_clear: fn(Square) -> Bool) -> Int? {
  var lengths = Map<(Int, Int), Int>(), has_changed = true
  for y in from.y - width + 1..=from.y {
    for x in from.x - width + 1..=from.x {
      if fits(x, y, width, width, is_clear) { lengths[(x, y)] = 0 }
    }
  }

  while has_changed {
    has_changed = false
    for (x, y), length in copy lengths {
      for down in -1..=1 {
        for across in -1..=1 {
          total = length + if across != 0 and down != 0 { 14 } else { 10 }
          if lengths.get((x + across, y + down)) is some(known) and known <= total { continue }
          (left, top) = (x + min(across, 0), y + min(down, 0))
          if fits(left, top, width + across.abs(), width + down.abs(), is_clear) {
            lengths[(x + across, y + down)] = total
            has_changed = true
          }
        }
      }
    }
  }

  lengths.filter(((x, y), _) => x <= to.x < x + width and y <= to.y < y + width).values().min()
}

// Whether a robot that's one square wide can get from one square to the other.
pub fn joins(from: Square, to: Square, is_clear: fn(Square) -> Bool) -> Bool {
  var reached = Set.of([from]), pending: List<Square> = [from]
  while pending.pop() is some(square) {
    for (x, y) in [(1, 0), (-1, 0), (0, 1), (0, -1)] {
      next = Square { x: square.x + x, y: square.y + y }
      if is_clear(next) and not reached.has(next) {
        reached.add(next)
        pending.push(next)
      }
    }
  }

  reached.has(to)
}

// Whether the square is clear now, or would be if some patches were cleared away.
pub fn is_clear_now(survey: Survey, square: Square, cleared: [Size]) -> Bool {
  cell = survey.overlay.cells.get(square) else return false
  owner = survey.owners.at(square) else return cell.tile is :floor
  match survey.patches[owner].kind {
    :object => cleared.has(owner)
    :removed_shelving | :opening => true
    :passing_object | :ghost | :speck | :rough_edge => cell.tile is :floor
  }
}
