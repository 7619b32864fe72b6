// Finds the shifts worth trying for a scan that's already turned.
//
// Racks repeat, and a few squares may be all that tells one aisle from another. So this scores
// every whole shift, on the plan's own squares. That's quick because a plan is mostly rectangles: a
// point is compared only with the corners where the plan's values change, and running sums fill in
// the rest.
import ./clusters { Bounds }
import ./grid { Grid, Square }

data Corner { x: Int, change: Int }

// What a point scores on each square, which is the sum of the corners above it and to its left.
// Off the grid that's 0.
pub type Target { rows: List<List<Corner>> }

pub fn Target.new(values: Grid<u8>) -> Target {
  rows = List.filled_by(values.height() + 1, y => {
    var corners = List<Corner>(), before = 0
    for x in 0..=values.width {
      rise = value_at(values, x, y) - value_at(values, x, y - 1)
      if rise != before { corners.push(Corner { x, change: rise - before }) }
      before = rise
    }

    corners
  })

  Target { rows }
}

fn value_at(values: Grid<u8>, x: Int, y: Int) -> Int { values.get(Square { x, y }) else 0 }

// The work of adding a point grows with this.
pub fn Target.corner_count(self) -> Int { @rows.sum(corners => corners.size) }

// The total of each shift in a rectangle, row by row. Like a target, it's kept as changes.
pub type Tally { low: Square, width: Size, height: Size, changes: List<i32> }

pub fn Tally.new(shifts: Bounds) -> Tally {
  (width, height) = (shifts.high.x - shifts.low.x + 1, shifts.high.y - shifts.low.y + 1)
  Tally { low: shifts.low, width, height, changes: List.filled(width * height, i32(0)) }
}

// Adds what each point would score after each shift, times a weight.
pub fn Tally.add(edit self, points: [Square], target: Target, weight: Int) {
  for y, corners in target.rows {
    for point in points {
      // A change that comes before the rectangle holds from its edge on.
      row = max(y - point.y - @low.y, 0)
      if row >= @height { continue }
      left = point.x + @low.x
      edit changes = @changes[row * @width..(row + 1) * @width]
      for corner in corners {
        column = max(corner.x - left, 0)
        if column >= changes.size { break }
        changes[column] += i32(corner.change * weight)
      }
    }
  }
}

pub data Rated { shift: Square, rating: F64 }

// The best few shifts so far, the best first. Of those that tie, the first to be added comes first.
type Shortlist { count: Size, best: List<Rated> = [], rating_to_beat: F64 = -F64.infinity() }

fn Shortlist.has_room_for(self, rating: F64) -> Bool { rating > @rating_to_beat }

fn Shortlist.add(edit self, rated: Rated) {
  @best.insert(@best.partition_point(other => other.rating >= rated.rating), rated)
  @best.truncate(@count)
  if @best.get(@count - 1) is some(last) { @rating_to_beat = last.rating }
}

// Returns up to `count` shifts that do as well as any around them, the best first. Each is rated by
// its total.
pub fn Tally.peaks(take self, count: Size) -> List<Rated> {
  Tally { low, width, height, changes } = take self
  totals = running_sums(changes, width)
  var shortlist = Shortlist { count }
  for y in 0..height {
    for x in 0..width {
      total = totals[y * width + x]
      if not shortlist.has_room_for(F64(total)) { continue }
      is_peak = grid.around.all(step => {
        (column, row) = (x + step.x, y + step.y)
        not (0 <= column < width and 0 <= row < height) or totals[row * width + column] <= total
      })

      if is_peak {
        shortlist.add(Rated { shift: low.plus(Square { x, y }), rating: F64(total) })
      }
    }
  }

  take shortlist.best
}

// Returns the `count` shifts that are rated best by their totals in two tallies, the best first.
// They needn't be peaks.
pub fn best_of_both(
  take first: Tally,
  take second: Tally,
  count: Size,
  rate: fn(Int, Int) -> F64,
) -> List<Rated> {
  Tally { low, width, changes, .. } = take first
  (firsts, seconds) = (running_sums(changes, width), running_sums(take second.changes, width))
  var shortlist = Shortlist { count }
  for index in 0..firsts.size {
    rating = rate(firsts[index], seconds[index])
    if not shortlist.has_room_for(rating) { continue }
    shortlist.add(Rated { shift: low.plus(Square { x: index % width, y: index / width }), rating })
  }

  take shortlist.best
}

fn running_sums(take changes: List<i32>, width: Size) -> List<i32> {
  var sums = changes
  for start in 0..sums.size by width {
    for index in start + 1..start + width { sums[index] += sums[index - 1] }
  }

  for index in width..sums.size { sums[index] += sums[index - width] }
  sums
}
