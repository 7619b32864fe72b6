// The building plan: its walls, shelving and stations.
import ./grid { BadMap, Grid, Line, Square }

// The plan says nothing about a square that's outside, and the robot never drives there.
pub table Tile | is_solid: Bool {
  floor        | false
  wall         | true
  shelving     | true
  outside      | false
}

pub data Station { name: Text, square: Square }
pub data Plan { tiles: Grid<Tile>, stations: List<Station> }

pub fn is_solid(tiles: Grid<Tile>, square: Square) -> Bool {
  tiles.get(square) is some(tile) and tile.is_solid
}

// A face is a solid square with floor beside it, which is all that a robot can see of a solid.
pub fn is_face(tiles: Grid<Tile>, square: Square) -> Bool {
  is_solid(tiles, square) and grid.sides.any(side => tiles.get(square.plus(side)) == :floor)
}

fn is_station_mark(symbol: Char) -> Bool { symbol is 'A'..='Z' | 'a'..='z' | '0'..='9' }

fn tile_for(symbol: Char) -> Tile? {
  match symbol {
    '.' => :floor
    '#' => :wall
    '=' => :shelving
    '?' => :outside
    else => if is_station_mark(symbol) { :floor } else { none }
  }
}

fn is_station_line(line: Line) -> Bool { line.text.starts_with("station ") }

// Reads a line such as "station dock 3,14".
fn parse_station(line: Str) -> Station? {
  [_, name, place] = line.words().list() else return none
  if name.chars.any(symbol => symbol.is_unsafe_to_print()) { return none }
  (x, some(y)) = place.cut(',') else return none
  Station { name, square: Square { x: try x.to_int(), y: try y.to_int() } }
}

fn Plan.add_station(edit self, take station: Station, line: Line) {
  if @stations.any(other => other.name == station.name) {
    fail BadMap { line: line.number, message: "there's already a station {station.name}" }
  }

  if @tiles.get(station.square) != :floor {
    fail BadMap { line: line.number, message: "station {station.name} isn't on the plan's floor" }
  }

  @stations.push(station)
}

// The stations come out in order of their names.
pub fn parse(text: Str) -> Plan {
  lines = grid.lines_of(text)
  rows = lines.filter(line => not is_station_line(line))
  tiles = grid.parse(rows, "'.', '#', '=', '?', or a station's letter or digit", tile_for)
  var plan = Plan { tiles, stations: [] }
  for y, row in rows {
    for x, symbol in row.text.char_list() {
      if is_station_mark(symbol) {
        plan.add_station(Station { name: "{symbol}", square: Square { x, y } }, row)
      }
    }
  }

  for line in lines.filter(is_station_line) {
    station = parse_station(line.text)
      else fail BadMap { line: line.number, message: "expected station NAME X,Y" }
    plan.add_station(station, line)
  }

  plan.stations.sort_by(station => station.name[..])
  plan
}
