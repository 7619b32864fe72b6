// How long a trip would be if some of the objects were cleared away.
//
// It's asked of many objects on each trip, so it searches by A*, from the goal back to the station.
// The estimate is the length with every object cleared, which keeps the search near the route.
import ./floor as floors { Floor, Outlook }
import ./grid { Square }
import ./search { Length, Rules, Search, diagonal_step, straight_step }
import ./survey { Survey }

// Between searches, every length is `unvisited`.
pub type Clearing { survey: read Survey, floor: read Floor, estimates: Search, lengths: List<i32> }

const unvisited: i32 = -1
const closed: i32 = -2  // The robot doesn't fit here.
const unreached = i32.max_value()

pub fn Clearing.new(survey: Survey, floor: Floor, station: Square) -> Clearing {
  estimates = Search(floor, Rules { outlook: :cleared }, station)
  Clearing { survey, floor, estimates, lengths: List.filled(floor.covers.size, unvisited) }
}

data Entry { least_total: Length, traveled: Length, position: Size }

// Of routes that look equally short, the one that has got furthest goes first.
fn is_more_promising(first: Entry, second: Entry) -> Bool {
  (first.least_total, second.traveled) < (second.least_total, first.traveled)
}

// Returns the shortest length to a goal with these patches cleared, or none if there's still no
// way.
pub fn Clearing.length_to(edit self, goal: Square, cleared: [Size]) -> Length? {
  var queue = Heap<Entry>(), visited = List<Size>(), found: Length? = none
  for position in @floor.positions_over(goal) {
    if @is_open(position, cleared, edit visited) { @reach(position, 0, edit queue) }
  }

  while found is none and queue.pop(is_more_promising) is some(entry) {
    Entry { least_total, traveled, position } = entry
    if traveled > @lengths[position] { continue }
    if traveled == least_total { found = traveled }
    for step in grid.around {
      (across, down) = (step.x, step.y * @floor.stride)

      // A diagonal step sweeps the two positions beside it too.
      if @is_open(position + across + down, cleared, edit visited)
          and @is_open(position + across, cleared, edit visited)
          and @is_open(position + down, cleared, edit visited) {
        length = if across != 0 and down != 0 { diagonal_step } else { straight_step }
        @reach(position + across + down, traveled + length, edit queue)
      }
    }
  }

  for position in visited { @lengths[position] = unvisited }
  found
}

inline fn Clearing.reach(edit self, position: Size, traveled: Length, edit queue: Heap<Entry>) {
  if traveled >= @lengths[position] { return }
  remaining = @estimates.length_at(position) else return
  @lengths[position] = i32(traveled)
  queue.push(Entry { least_total: traveled + remaining, traveled, position }, is_more_promising)
}

// A search looks under the footprint only on its first visit to a position.
inline fn Clearing.is_open(
  edit self,
  position: Size,
  cleared: [Size],
  edit visited: List<Size>,
) -> Bool {
  if @lengths[position] == unvisited {
    visited.push(position)
    @lengths[position] = if @has_room(position, cleared) { unreached } else { closed }
  }

  @lengths[position] != closed
}

fn Clearing.has_room(self, position: Size, cleared: [Size]) -> Bool {
  covers = @floor.covers[position]
  if (covers & Outlook.cleared.forbidden) != 0 { return false }
  if (covers & floors.object) == 0 { return true }
  corner = @floor.square(position)
  for y in corner.y..corner.y + @floor.width {
    for x in corner.x..corner.x + @floor.width {
      owner = @survey.owners.at(Square { x, y }) else continue
      if @survey.patches[owner].kind is :object and not cleared.has(owner) { return false }
    }
  }

  true
}
