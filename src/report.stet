// Words the findings for a person.
import unicode
import ./align { Alignment }
import ./clusters
import ./survey { Kind, Survey }

// Below this fit, the report begins with a warning.
const good_percent = 70

table title(kind: Kind) -> Str {
  :object           => "new object"
  :removed_shelving => "removed shelving"
  :opening          => "opening in a wall"
  :ghost            => "likely ghost"
  :rough_edge       => "rough edge"
}

pub fn alignment_section(alignment: Alignment) -> Text {
  pose = alignment.pose
  var text = "Alignment\n"
  text.add("Turn the scan {pose.degrees} degrees clockwise, and put its top left square ")
  text.add("at {pose.shift.x},{pose.shift.y}. The fit is {alignment.percent}%.\n")
  if alignment.percent < good_percent {
    text.add("Warning: that's a poor fit, so what follows may be wrong.\n")
  }

  if alignment.rival is some(rival) {
    text.add("Warning: it fits about as well another way. To see that, add --pose={rival}\n")
  }

  text
}

pub fn patch_section(survey: Survey) -> Text {
  if survey.patches.is_empty() {
    return "Patches\nNothing that the robot saw differs from the plan.\n"
  }

  var rows: List<List<Text>> = [["patch", "kind", "squares", "where"]]
  for index, patch in survey.patches {
    bounds = clusters.bounds(patch.squares)
    place = if bounds.low == bounds.high { "{bounds.low}" } else { "{bounds.low} to {bounds.high}" }
    rows.push(["P{index + 1}", title(patch.kind), "{patch.squares.size}", place])
  }

  "Patches\n{unicode.format_table(rows, [:left, :left, :right])}"
}
