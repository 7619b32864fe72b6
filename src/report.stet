// Words the findings for a person.
import unicode
import ./align { Alignment }
import ./clusters
import ./grid { Square }
import ./kinds { Kind }
import ./patches { Patch }
import ./pose { GivenPose }
import ./ranking { Impact }
import ./search { Length, length_of }
import ./trips { Trip }

// Below this fit, the report begins with a warning.
const good_fit = 70

table title(kind: Kind) -> Str {
  :object           => "new object"
  :passing_object   => "passing object"
  :removed_shelving => "removed shelving"
  :opening          => "opening in a wall"
  :ghost            => "likely ghost"
  :speck            => "speck"
  :rough_edge       => "rough edge"
}

// A scan can have hundreds of these, so one is named only if it leaves a trip unconfirmed.
const minor_kinds: List<Kind> = [:speck, :rough_edge]

fn plural_title(minor_kind: Kind) -> Text { "{title(minor_kind)}s" }

// A scan is given its number only if there are several.
pub fn alignment_section(alignments: [Alignment]) -> Text {
  var text = "Alignment\n"
  for index, alignment in alignments {
    scan: Int? = if alignments.size > 1 { index + 1 } else { none }
    label: Text = if scan is some(number) { "Scan {number}: " } else { "" }
    pose = alignment.pose
    text.add("{label}Turn the scan {pose.degrees} degrees clockwise, and put its top left square ")
    text.add("at {pose.shift.x},{pose.shift.y}. The fit is {alignment.fit}%.\n")
    if alignment.fit < good_fit {
      text.add("{label}Warning: that's a poor fit, so what follows may be wrong.\n")
    }

    if alignment.rival is some(rival) {
      text.add("{label}Warning: it fits about as well another way. ")
      text.add("To see that, add --pose={GivenPose { scan, pose: rival }}\n")
    }
  }

  text
}

// Patches are numbered by their rank, so P1 is the one that matters most.
pub type Findings { patches: [Patch], trips: List<Trip>, impacts: List<Impact>, numbers: List<Int> }

pub fn Findings.new(patches: [Patch], take trips: List<Trip>) -> Findings {
  impacts = ranking.rank(patches, trips)
  var numbers = List.filled(patches.size, 0)
  for rank, impact in impacts { numbers[impact.patch] = rank + 1 }
  trips.sort_by(urgency)
  Findings { patches, trips, impacts, numbers }
}

fn urgency(trip: Trip) -> (Int, Length) {
  match trip.change() {
    :impossible => (0, 0)
    :longer(detour) => (1, -detour)
    :never_possible => (2, 0)
    :same | :shorter(_) | :newly_possible => (if trip.open is none { 3 } else { 4 }, 0)
  }
}

fn length_text(length: Length?) -> Text {
  tenths = length else return "-"
  "{tenths / 10}.{tenths % 10}"
}

// With one scan, the table of patches leaves this column out.
const seen_column = 4

fn seen_text(patch: Patch) -> Text {
  seen = patch.seen else return "-"
  "{seen.shows} of {seen.shows + seen.denies}"
}

// The patches of a minor kind that affect no trip share one line.
pub fn Findings.patch_section(self, scan_count: Size) -> Text {
  if @patches.is_empty() {
    return "Patches\nNothing that the robot saw differs from the plan.\n"
  }

  var rows: List<List<Text>> = [["patch", "kind", "squares", "where", "seen", "effect"]]
  var unlisted = List<Size>()
  for impact in @impacts {
    patch = @patches[impact.patch]
    if minor_kinds.has(patch.kind) and impact.unconfirmed == 0 {
      unlisted.push(impact.patch)
      continue
    }

    bounds = clusters.bounds(patch.squares)
    place = if bounds.low == bounds.high { "{bounds.low}" } else { "{bounds.low} to {bounds.high}" }
    rows.push([
      @name(impact.patch),
      title(patch.kind),
      "{patch.squares.size}",
      place,
      seen_text(patch),
      effect(impact),
    ])
  }

  if scan_count == 1 {
    for edit row in rows { _ = row.remove(seen_column) }
  }

  var text = "Patches\n"
  if rows.size > 1 { text.add(unicode.format_table(rows, [:left, :left, :right])) }
  for kind in minor_kinds {
    patches = unlisted.filter(patch => @patches[patch].kind == kind)
    if patches.is_empty() { continue }
    squares = patches.sum(patch => @patches[patch].squares.size)
    text.add("Not listed: {patches.size.with_noun(title(kind), plural_title(kind))} ")
    text.add("of {squares.with_noun("square", "squares")} in all.\n")
  }

  text
}

fn Findings.name(self, patch: Size) -> Text { "P{@numbers[patch]}" }

fn trips_text(count: Int) -> Text { count.with_noun("trip", "trips") }

fn effect(impact: Impact) -> Text {
  var parts = List<Text>()
  if impact.stopped > 0 { parts.push("stops {trips_text(impact.stopped)}") }
  if impact.lengthened > 0 {
    parts.push("lengthens {trips_text(impact.lengthened)} by {length_text(impact.delay)}")
  }

  if impact.helped > 0 { parts.push("helps {trips_text(impact.helped)}") }
  if impact.unconfirmed > 0 {
    parts.push("casts doubt on {trips_text(impact.unconfirmed)}")
  }

  if parts.is_empty() { "-" } else { parts.join(", ") }
}

pub fn Findings.trip_section(self, width: Int) -> Text {
  heading = "Trips for a robot {width.with_noun("square", "squares")} wide\n"
  if @trips.is_empty() { return heading + "The plan has fewer than two stations.\n" }
  var rows: List<List<Text>> = [["trip", "plan", "now", "change", "route", "why"]]
  for trip in @trips {
    rows.push([
      "{trip.from.name} to {trip.to.name}",
      length_text(trip.planned),
      length_text(trip.now?.length),
      change_text(trip),
      route_text(trip),
      @reasons(trip),
    ])
  }

  heading + unicode.format_table(rows, [:left, :right, :right])
}

fn change_text(trip: Trip) -> Text {
  match trip.change() {
    :same => "same"
    :longer(detour) => "longer by {length_text(detour)}"
    :shorter(saving) => "shorter by {length_text(saving)}"
    :impossible => "impossible"
    :newly_possible => "newly possible"
    :never_possible => "never possible"
  }
}

fn route_text(trip: Trip) -> Text {
  if trip.open is some(open) { return "open, {length_text(length_of(open.positions))}" }
  if trip.now is none { "none" } else { "unconfirmed" }
}

fn Findings.reasons(self, trip: Trip) -> Text {
  var parts = List<Text>()
  if not trip.cuts.is_empty() {
    parts.push("cut by {@names(trip.cuts.map(cut => cut.patch))}")
  }

  if trip.now is some(likely)
      and trip.open.map(open => length_of(open.positions)) != likely.length {
    var doubts = List<Text>()
    if likely.crosses_unseen { doubts.push("unseen floor") }
    if likely.crosses_partly_free { doubts.push("partly free floor") }
    var named = likely.patches.filter(patch => ranking.is_doubtful(@patches[patch].kind))
    for kind in minor_kinds {
      if trip.open is not none and named.any(patch => @patches[patch].kind == kind) {
        doubts.push(plural_title(kind))
        named.retain(patch => @patches[patch].kind != kind)
      }
    }

    if not named.is_empty() { doubts.push(@names(named)) }
    parts.push("shortest way crosses {doubts.join(", ")}")
  }

  if parts.is_empty() { "-" } else { parts.join("; ") }
}

fn Findings.names(self, patches: [Size]) -> Text {
  patches.sorted_by(patch => @numbers[patch]).map(patch => @name(patch)).join(", ")
}

// Lists every square of every patch, and every open route.
pub fn Findings.detail_section(self) -> Text {
  var text = "Squares of each patch\n"
  for impact in @impacts {
    patch = @patches[impact.patch]
    text.add("{@name(impact.patch)} {title(patch.kind)}: {squares_text(patch.squares)}\n")
  }

  text.add("\nOpen routes, by where the footprint's top left square starts, turns and stops\n")
  for trip in @trips {
    open = trip.open else continue
    text.add("{trip.from.name} to {trip.to.name}: {squares_text(open.waypoints())}\n")
  }

  text
}

fn squares_text(squares: [Square]) -> Text { squares.map(square => "{square}").join(" ") }
