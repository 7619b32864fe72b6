// Draws the plan as text, with the patches marked on it.
import ./kinds { Kind }
import ./overlay { Cell }
import ./plan { Station }
import ./survey { Survey }

fn legend(scan_count: Size, max_speck: Size) -> Text {
  passing = if scan_count > 1 { "   * passing object" } else { "" }
  speck = if max_speck > 0 { "   : speck" } else { "" }
  """
    + new object   - removed shelving   / opening   ~ likely ghost   , rough edge{passing}{speck}
    # wall   = shelving   . floor   ? unseen floor   @ station with a longer name

    """
}

table patch_mark(kind: Kind) -> Char {
  :object           => '+'
  :passing_object   => '*'
  :removed_shelving => '-'
  :opening          => '/'
  :ghost            => '~'
  :speck            => ':'
  :rough_edge       => ','
}

fn plain_mark(cell: Cell) -> Char {
  match cell.tile {
    :wall => '#'
    :shelving => '='
    :outside => ' '
    :floor => if cell.reading is :unseen { '?' } else { '.' }
  }
}

pub fn map_section(survey: Survey, stations: [Station], scan_count: Size, max_speck: Size) -> Text {
  var marks = survey.overlay.cells.map((_, cell) => plain_mark(cell))
  for station in stations {
    marks.set(station.square, if station.name.char_list() is [only] { only } else { '@' })
  }

  // A patch hides a station, so that every differing square shows.
  for patch in survey.patches {
    for square in patch.squares { marks.set(square, patch_mark(patch.kind)) }
  }

  var text = "Map\n"
  for row in marks.rows {
    for mark in row { text.push_char(mark) }
    text.add("\n")
  }

  text + legend(scan_count, max_speck)
}
