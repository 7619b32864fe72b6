// Finds which of the plan's doorways the robot saw shut.
import ./clusters
import ./doorways { Doorway }
import ./grid { Square }
import ./overlay { Overlay }

// `squares` are the blocked ones that close the doorway.
pub data ShutDoor { doorway: Doorway, squares: List<Square> }

pub fn shut_in(overlay: Overlay, among: [Doorway]) -> List<ShutDoor> {
  among.filter_map(doorway => door_in(overlay, doorway))
}

// Returns the squares of every shut door.
pub fn shut_door_squares(overlay: Overlay) -> Set<Square> {
  Set.of(shut_in(overlay, doorways.find(overlay.tiles())).flat_map(door => door.squares))
}

// A door is a chain of blocked squares from one side to the other. It needn't keep to one row.
fn door_in(overlay: Overlay, doorway: Doorway) -> ShutDoor? {
  blocked =
    (doorway.squares() + strays(overlay, doorway)).filter(square => is_blocked(overlay, square))
  chains = clusters.split(blocked, reach: 1).filter(chain => doorway.is_spanned_by(chain))
  if chains.is_empty() { return none }
  ShutDoor { doorway, squares: chains.flat_map(chain => chain) }
}

fn is_blocked(overlay: Overlay, square: Square) -> Bool {
  overlay.cells.get(square) is some(cell) and cell.tile is :floor and cell.reading is :blocked
}

// Turning a scan can round a square of a door out of its doorway. So if most of the doorway's lanes
// are blocked, this returns the squares at both ends of each of the others.
fn strays(overlay: Overlay, doorway: Doorway) -> List<Square> {
  inside = doorway.squares()
  blocked = inside.filter(square => is_blocked(overlay, square))
  blocked_lanes = Set.of(blocked.map(square => doorway.lane_of(square)))
  count = doorway.lanes().count(lane => blocked_lanes.has(lane))

  // Two blocked lanes could be just the rough edges of an open doorway's sides.
  if count <= max(doorway.width() - count, 2) { return [] }
  clear = Set.of(inside.filter(square => not blocked_lanes.has(doorway.lane_of(square))))
  clear.keys()
    .flat_map(square => [square.minus(doorway.through()), square.plus(doorway.through())])
    .filter(square => not clear.has(square))
}
