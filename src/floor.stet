// What the robot's footprint would cover at each position on the plan.
import ./grid { Square }
import ./route { Width }
import ./survey { Survey }

// A set of these bits. The search reads several for each step, so they're kept small.
pub type Covers = u8

pub const planned_solid: Covers = 1  // The plan has no floor here.
pub const solid: Covers = 2          // The same, less what the robot saw to have gone.
pub const object: Covers = 4
pub const doubt: Covers = 8  // The robot didn't see this free, or it's a planned wall.
const off_plan: Covers = planned_solid | solid | doubt

// Ghosts and rough edges leave a square as it was planned, and so does not seeing it.
fn covers_at(survey: Survey, square: Square) -> Covers {
  claim if survey.overlay.cells.get(square) is some(unseen) and unseen.reading is :unseen {
    result == if unseen.tile is :floor { doubt } else { planned_solid | solid | doubt }
  }

  cell = survey.overlay.cells.get(square) else return off_plan
  var covers: Covers = if cell.tile is :floor { 0 } else { planned_solid | solid }
  if cell.reading is not :free or cell.tile is :wall | :outside { covers |= doubt }
  owner = survey.owners.at(square) else return covers
  match survey.patches[owner].kind {
    :object => covers | object
    :removed_shelving | :opening => covers & ~solid
    :ghost | :rough_edge => covers
  }
}

// Positions are numbered row by row. A border of positions off the plan surrounds them, so that a
// search never has to test for the edge.
pub type Floor {
  pub readonly width: Width,
  pub readonly stride: Size,
  pub readonly covers: List<Covers>,
}

pub fn Floor.new(survey: Survey, robot_width: Width) -> Floor {
  cells = survey.overlay.cells
  stride = cells.width + 2

  // Any robot that's wider than the plan fits nowhere, like one that's just one square wider.
  width = min(robot_width, cells.width + 1)
  var floor = Floor { width, stride, covers: [] }
  var covers =
    List.filled_by(stride * (cells.height() + 2), index => covers_at(survey, floor.square(index)))
  floor.spread(edit covers, (first, second) => first | second)
  floor.covers = covers
  floor
}

pub fn Floor.square(self, position: Size) -> Square {
  Square { x: position % @stride - 1, y: position / @stride - 1 }
}

// Turns a value for each square into one for the footprint at each position. Each pass doubles the
// span that a value stands for. A footprint that runs off the plan takes in the border on its way.
fn Floor.spread<T: Plain>(self, edit values: List<T>, merge: fn(T, T) -> T) {
  for direction in [1, @stride] {
    var span = 1
    while span < @width {
      growth = min(span, @width - span)
      for index in 0..values.size - growth * direction {
        values[index] = merge(values[index], values[index + growth * direction])
      }

      span += growth
    }
  }
}

// The robot is at a station when any part of its footprint is over it.
pub fn Floor.positions_over(self, square: Square) -> List<Size> {
  var positions = List<Size>()
  for y in max(square.y - @width + 1, 0)..=square.y {
    for x in max(square.x - @width + 1, 0)..=square.x { positions.push((y + 1) * @stride + x + 1) }
  }

  positions
}

type Objects = nothing_there | only(Size) | several

fn together(first: Objects, second: Objects) -> Objects {
  if first is :nothing_there { return second }
  if second is :nothing_there or first == second { first } else { :several }
}

// Returns, for each object's patch, the positions where nothing else is in the way.
pub fn Floor.positions_lost_to(self, survey: Survey) -> Map<Size, List<Size>> {
  var objects = List.filled_by(@covers.size, position => {
    some(some(owner)) = survey.owners.get(@square(position)) else return Objects.nothing_there
    if survey.patches[owner].kind is :object { :only(owner) } else { :nothing_there }
  })

  @spread(edit objects, together)
  var lost = Map<Size, List<Size>>()
  for position, found in objects {
    if found is :only(patch) and (@covers[position] & solid) == 0 {
      lost.get_or_insert(patch, []).push(position)
    }
  }

  lost
}
