// The grid that the robot drew.
import ./grid { Grid }

pub type Reading = free | blocked | unseen

table reading_for(symbol: Char) -> Reading? {
  '.'  => :free
  '#'  => :blocked
  '?'  => :unseen
  else => none
}

pub fn parse(text: Str) -> Grid<Reading> {
  grid.parse(grid.lines_of(text), "'.', '#' or '?'", reading_for)
}
