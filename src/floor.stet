// What the robot's footprint would cover at each position on the plan.
part proofs/floor

import ./grid { Square }
import ./kinds { Kind }
import ./overlay { Cell }
import ./route { Width, is_over }
import ./survey { Survey }

// A set of these bits. The search reads several for each step, so they're kept small.
pub type Covers = u8

const planned_solid: Covers = 1  // The plan has no floor here.
const solid: Covers = 2          // The same, less what the robot saw to have gone.
pub const object: Covers = 4
pub const doubt: Covers = 8  // The robot didn't see all of this free, or it's a planned wall.
const off_plan: Covers = planned_solid | solid | doubt

// The ways to see the building: as it's planned, as it most likely is now, the same with every
// object cleared away, and by only what the robot saw to be free.
pub table Outlook | forbidden: Covers {
  planned         | planned_solid
  likely          | (solid | object)
  cleared         | solid
  confirmed       | (solid | object | doubt)
}

// Whether a robot may be on a square.
pub spec fn is_clear(survey: Survey, outlook: Outlook, x: Int, y: Int) -> Bool {
  cells = survey.overlay.cells
  if not (0 <= y < cells.rows.size and 0 <= x < cells.width) { return false }
  Cell { tile, reading, is_partly_free, .. } = cells.rows[y][x]
  if outlook is :planned { return tile is :floor }
  if outlook is :confirmed
      and (reading is not :free or is_partly_free or tile is :wall | :outside) {
    return false
  }

  if reading is :unseen { return tile is :floor }
  match kind_at(survey, x, y) {
    some(:object) => outlook is :cleared
    some(:removed_shelving | :opening) => true
    some(:passing_object | :ghost | :speck | :rough_edge) | none => tile is :floor
  }
}

pub spec fn owner_at(survey: Survey, x: Int, y: Int) -> Size? {
  rows = survey.owners.rows
  if 0 <= y < rows.size and 0 <= x < rows[y].size { rows[y][x] } else { none }
}

pub spec fn kind_at(survey: Survey, x: Int, y: Int) -> Kind? {
  owner = try owner_at(survey, x, y)
  if owner < survey.patches.size { survey.patches[owner].kind } else { none }
}

// Whether the whole footprint is clear, if this is its top left square.
pub spec fn fits(survey: Survey, outlook: Outlook, width: Int, left: Int, top: Int) -> Bool {
  every y in top..top + width {
    every x in left..left + width { is_clear(survey, outlook, x, y) }
  }
}

pub spec fn allows(covers: Covers, outlook: Outlook) -> Bool { (covers & outlook.forbidden) == 0 }

// Passing objects, ghosts, specks and rough edges leave a square as it was planned, and so does not
// seeing it.
fn covers_at(survey: Survey, square: Square) -> Covers {
  claim if survey.overlay.cells.get(square) is some(unseen) and unseen.reading is :unseen {
    result == if unseen.tile is :floor { doubt } else { planned_solid | solid | doubt }
  }

  claim every outlook: Outlook {
    allows(result, outlook) == is_clear(survey, outlook, square.x, square.y)
  }

  cell = survey.overlay.cells.get(square) else return off_plan
  var covers: Covers = if cell.tile is :floor { 0 } else { planned_solid | solid }
  if cell.reading is not :free or cell.is_partly_free or cell.tile is :wall | :outside {
    covers |= doubt
  }

  owner = survey.owners.at(square) else return covers
  match survey.patches[owner].kind {
    :object => covers | object
    :removed_shelving | :opening => covers & ~solid
    :passing_object | :ghost | :speck | :rough_edge => covers
  }
}

// Positions are numbered row by row. A border of positions off the plan surrounds them, so that a
// search never has to test for the edge.
pub type Floor {
  pub readonly width: Width,
  pub readonly stride: Size,
  pub readonly covers: List<Covers>,
  pub readonly survey: ProofOnly<Survey>,
  pub readonly robot_width: ProofOnly<Width>,
}

pub spec fn Floor.position(self, x: Int, y: Int) -> Int { (y + 1) * @stride + x + 1 }

pub spec fn Floor.is_open(self, outlook: Outlook, position: Int) -> Bool {
  0 <= position < @covers.size and allows(@covers[position], outlook)
}

// Whether the open positions are just those where a robot of this width fits.
pub spec fn Floor.shows(self, survey: Survey, robot_width: Int) -> Bool {
  cells = survey.overlay.cells
  @stride == cells.width + 2
    and @covers.size == @stride * (cells.rows.size + 2)
    and @width == min(robot_width, cells.width + 1)
    and every outlook: Outlook { @shows_by(outlook, survey, robot_width) }
}

pub spec fn Floor.shows_by(self, outlook: Outlook, survey: Survey, robot_width: Int) -> Bool {
  every y in -1..survey.overlay.cells.rows.size + 1 {
    every x in -1..survey.overlay.cells.width + 1 {
      @is_open(outlook, @position(x, y)) == fits(survey, outlook, robot_width, x, y)
    }
  }
}

pub fn Floor.new(survey: Survey, robot_width: Width) -> Floor {
  claim result.shows(survey, robot_width)
  claim identical(result.survey, survey) and result.robot_width == robot_width

  cells = survey.overlay.cells
  stride = cells.width + 2

  // Any robot that's wider than the plan fits nowhere, like one that's just one square wider.
  width = min(robot_width, cells.width + 1)
  var floor = Floor {
    width,
    stride,
    covers: [],
    survey: proof_only(survey),
    robot_width: proof_only(robot_width),
  }

  var covers =
    List.filled_by(stride * (cells.height() + 2), index => covers_at(survey, floor.square(index)))
  spec squares = covers

  // A footprint that runs off the plan takes in the border on its way.
  stretch_covers(edit covers, width, 1)
  spec rows = covers
  stretch_covers(edit covers, width, stride)
  floor.covers = covers
  prove every outlook: Outlook { floor.shows_by(outlook, survey, robot_width) } by {
    footprints_fit(floor, survey, robot_width, outlook, squares, rows)
  }

  floor
}

pub fn Floor.square(self, position: Size) -> Square {
  claim @position(result.x, result.y) == position and -1 <= result.x < @stride - 1

  Square { x: position % @stride - 1, y: position / @stride - 1 }
}

fn either(first: Covers, second: Covers) -> Covers { first | second }

fn stretch_covers(edit covers: List<Covers>, width: Width, stride: Size) {
  claim every outlook: Outlook { is_stretched(old covers, covers, width, stride, outlook) }

  stretch(edit covers, width, stride, either)
  prove every outlook: Outlook {
    every index in 0..covers.size {
      allows(covers[index], outlook)
        == every step in 0..width { is_allowed_at(old covers, index + step * stride, outlook) }
    }
  } by {
    prove allows(covers[index], outlook)
      == is_within(old covers, index, width, stride, ~outlook.forbidden, either)
  }
}

// Whether merging a run of values into a bound leaves it as it was.
spec fn is_within<T: Exact>(
  values: [T],
  first: Int,
  count: Int,
  stride: Int,
  bound: T,
  merge: fn(T, T) -> T,
) -> Bool {
  every step in 0..count {
    if 0 <= first + step * stride < values.size {
      merge(values[first + step * stride], bound) == bound
    }
  }
}

// Merges each value with those that follow it, `width` in all. Each pass doubles the span that a
// value stands for.
fn stretch<T: Plain + Equal>(
  edit values: List<T>,
  width: Width,
  stride: Size,
  merge: fn(T, T) -> T,
) {
  claim values.size == old values.size
  claim every bound: T {
    every index in 0..values.size {
      (merge(values[index], bound) == bound)
        == is_within(old values, index, width, stride, bound, merge)
    }
  }

  var span = 1
  while span < width {
    invariant 1 <= span <= width and values.size == old values.size
    invariant every bound: T {
      every index in 0..values.size {
        (merge(values[index], bound) == bound)
          == is_within(old values, index, span, stride, bound, merge)
      }
    }

    growth = min(span, width - span)
    spec before = values
    for index in 0..values.size - growth * stride {
      invariant every at in 0..values.size {
        values[at]
          == if at < index { merge(before[at], before[at + growth * stride]) } else { before[at] }
      }

      values[index] = merge(values[index], values[index + growth * stride])
    }

    prove every bound: T {
      every index in 0..values.size {
        is_within(old values, index, span + growth, stride, bound, merge)
          == (is_within(old values, index, span, stride, bound, merge)
            and is_within(old values, index + growth * stride, span, stride, bound, merge))
      }
    }

    span += growth
  }
}

pub spec fn Floor.is_among(self, corner: Square, positions: [Size]) -> Bool {
  any position in positions { position == @position(corner.x, corner.y) }
}

// The robot is at a station when any part of its footprint is over it.
pub fn Floor.positions_over(self, square: Square) -> List<Size> {
  claim every corner: Square {
    if corner.x >= 0 and corner.y >= 0 and is_over(corner, @width, square) {
      @is_among(corner, result)
    }
  }

  claim every position in result {
    any corner: Square {
      corner.x >= 0
        and corner.y >= 0
        and is_over(corner, @width, square)
        and position == @position(corner.x, corner.y)
    }
  }

  var positions = List<Size>()
  for y in max(square.y - @width + 1, 0)..square.y + 1 {
    for x in max(square.x - @width + 1, 0)..square.x + 1 {
      invariant every corner: Square {
        is_done = corner.y < y or (corner.y == y and corner.x < x)
        if is_done and corner.x >= 0 and corner.y >= 0 and is_over(corner, @width, square) {
          @is_among(corner, positions)
        }
      }

      prove is_over(Square { x, y }, @width, square)
      positions.push((y + 1) * @stride + x + 1)
    }
  }

  positions
}

type Objects = nothing_there | only(Size) | several

fn together(first: Objects, second: Objects) -> Objects {
  if first is :nothing_there { return second }
  if second is :nothing_there or first == second { first } else { :several }
}

// Returns, for each object's patch, the positions where nothing else is in the way.
pub fn Floor.positions_lost_to(self, survey: Survey) -> Map<Size, List<Size>> {
  var objects = List.filled_by(@covers.size, position => {
    some(some(owner)) = survey.owners.get(@square(position)) else return Objects.nothing_there
    if survey.patches[owner].kind is :object { :only(owner) } else { :nothing_there }
  })

  for direction in [1, @stride] { stretch(edit objects, @width, direction, together) }
  var lost = Map<Size, List<Size>>()
  for position, found in objects {
    if found is :only(patch) and (@covers[position] & solid) == 0 {
      lost.get_or_insert(patch, []).push(position)
    }
  }

  lost
}
