// Words a timeline for a person to read.
import ./coverage { Extent }
import ./dates { Date }
import ./entries { Entry, Role }
import ./events
import ./narrowing { Contradiction, Finding }
import ./ranges
import ./sightings { Sighting }
import ./timeline { Showing, Stay, Timeline }

data Wording { label: Str, got: Str, gave: Str }

table wording(role: Role) -> Wording {
  :owner  => Wording { label: "Owner", got: "acquired it", gave: "parted with it" }
  :dealer => Wording { label: "Dealer, not owner", got: "took it in", gave: "passed it on" }
}

pub data Report { lines: List<Text>, has_contradiction: Bool }

pub fn of(timeline: Timeline) -> Report {
  var lines = history_lines(timeline), has_contradiction = not timeline.contradictions.is_empty()
  for index, found in sightings.sightings_of(timeline) {
    lines.append(showing_lines(timeline.showings[index], index))
    sighting = found else continue
    lines.push("   {explain_sighting(sighting)}")
    if sighting.is_contradiction() { has_contradiction = true }
  }

  for contradiction in timeline.contradictions {
    lines.append(contradiction_lines(timeline, contradiction))
  }

  Report { lines, has_contradiction }
}

fn history_lines(timeline: Timeline) -> List<Text> {
  var lines = List<Text>()
  gaps = Map.of(coverage.gaps_of(timeline.stays), gap => (gap.next, gap.extent))
  owners = coverage.previous_owners(timeline.stays)
  for index, stay in timeline.stays {
    lines.push(arrival_line(stay))
    if gaps.get(index) is some(extent) { lines.append(gap_lines(extent)) }
    lines.append(stay_lines(timeline, index))
    if stay.entry.role == :dealer { lines.push(ownership_line(timeline, owners[index])) }
  }

  lines.push("Nothing is recorded after this.")
  lines
}

// A phrase says how the work came, but not from whom, so it takes no warning away.
fn arrival_line(stay: Stay) -> Text {
  how = stay.entry.manner?.label
  exception = how.map(label => ", except that it came {label}") else ""
  match stay.arrival {
    :first => "Nothing is recorded before this{exception}."
    :direct => "| direct transfer" + (how.map(label => ", {label}") else "")
    :disputed => "? The line has a semicolon here, but the date is disputed, so there may be a gap."
      + (how.map(label => " It came {label}.") else "")
    :gap => ": GAP. Nothing records how it reached {stay.entry.name}{exception}."
  }
}

fn gap_lines(known: Extent?) -> List<Text> {
  extent = known else return [":   Its length is unknown, since a date beside it is disputed."]
  var lines = List<Text>()
  if extent.certain is some(days) {
    lines.push(":   certainly undocumented: {days.describe_stretch()}")
  }

  lines.push(":   possibly undocumented: {extent.possible.describe_stretch()}")
  lines
}

// Says who owned the work while a dealer held it.
fn ownership_line(timeline: Timeline, owner: Size?) -> Text {
  index = owner else return "   The line doesn't say who owned it then."
  "   By the line, {timeline.stays[index].entry.name} (entry {index + 1}) still owned it."
}

fn stay_lines(timeline: Timeline, index: Size) -> List<Text> {
  stay = timeline.stays[index]
  entry = stay.entry
  heading: List<Text> = [entry_heading(entry, index)]
  heading
    + date_lines(timeline, "from ", entry.span.start, stay.start)
    + date_lines(timeline, "until", entry.span.end, stay.end)
}

pub fn entry_heading(entry: Entry, index: Size) -> Text {
  place = if entry.place.is_empty() { "" } else { ", {entry.place}" }
  "{index + 1}. {wording(entry.role).label}: {entry.name}{place}"
}

// Gives a date as it's now known, how it was written, and the evidence for each end that moved.
fn date_lines(timeline: Timeline, label: Str, written: Date?, finding: Finding) -> List<Text> {
  range = finding.range
  known = range.describe()
  note = match written {
    none => if range == ranges.Range {} { "" } else { " (no date is written)" }
    some(date) => if date.describe() == known { "" } else { " (written: {date.describe()})" }
  }

  dispute = if finding.is_disputed { " DISPUTED" } else { "" }
  heading: List<Text> = ["   {label}  {known}{note}{dispute}"]
  heading + evidence_for(timeline, finding).map(line => "            {line}")
}

fn evidence_for(timeline: Timeline, finding: Finding) -> List<Text> {
  if finding.earliest_evidence is some(event) and finding.latest_evidence == event {
    return ["since {fact(timeline, event)}"]
  }

  var lines = List<Text>()
  if finding.earliest_evidence is some(event) and finding.range.earliest is some(day) {
    lines.push("not before {ranges.as_start(day)}, since {fact(timeline, event)}")
  }

  if finding.latest_evidence is some(event) and finding.range.latest is some(day) {
    lines.push("not after {ranges.as_end(day)}, since {fact(timeline, event)}")
  }

  lines
}

fn showing_lines(showing: Showing, index: Size) -> List<Text> {
  exhibition = showing.exhibition
  loan = if exhibition.lender is some(name) { "Lent by {name}" } else { "No lender is named" }
  use = match showing.lender {
    :entry(position) => " (entry {position + 1})."
    :absent => ", so it narrows nothing."
    :anonymous => ", who isn't identified, so it narrows nothing."
    :not_in_line => ", who isn't in the line, so it narrows nothing."
    :several(_) => ", who has more than one entry, so it narrows nothing."
  }

  dispute = if showing.opening.is_disputed or showing.closing.is_disputed {
    " DISPUTED"
  } else {
    ""
  }

  heading = "Exhibition {index + 1}: {exhibition.title}, {exhibition.span.describe()}{dispute}"
  [heading, "   {loan}{use}"]
}

fn explain_sighting(sighting: Sighting) -> Text {
  match sighting {
    :in_gap(next) => "It falls in the gap before entry {next + 1}, and doesn't close it."
    :lender_left_out(first, last) => {
      entries = if first == last {
        "entry {first + 1}"
      } else {
        "entries {first + 1} to {last + 1}"
      }

      "CONTRADICTION: the line accounts for that time without this lender ({entries})."
    }
    :outside_lender_entries => "CONTRADICTION: none of this lender's entries covers that time."
  }
}

fn contradiction_lines(timeline: Timeline, contradiction: Contradiction) -> List<Text> {
  var lines: List<Text> = [
    "CONTRADICTION: {fact(timeline, contradiction.first)},",
    "   but {fact(timeline, contradiction.second)}.",
    "   The first can't be later than the second, because:",
  ]

  // That an exhibition opens before it closes goes without saying, unless it's the whole reason.
  rules = contradiction.rules.filter(rule => rule != :exhibition or contradiction.rules.size == 1)
  for rule in rules { lines.push("   - {rule.reason}") }
  lines
}

// States the record behind an event, with its date as it's written.
fn fact(timeline: Timeline, event: Size) -> Text {
  index = events.span_of(event)
  if index >= timeline.stays.size { return exhibition_fact(timeline, event) }
  entry = timeline.stays[index].entry
  words = wording(entry.role)
  verb = if events.is_start(event) { words.got } else { words.gave }
  "{entry.name} {verb} {when(entry.span, event)} (entry {index + 1})"
}

fn exhibition_fact(timeline: Timeline, event: Size) -> Text {
  index = events.span_of(event) - timeline.stays.size
  exhibition = timeline.showings[index].exhibition
  loan = if exhibition.lender is some(name) { "{name} lent it to" } else { "it was shown at" }
  verb = if exhibition.span.end is none {
    ""
  } else if events.is_start(event) {
    ", which opened"
  } else {
    ", which closed"
  }

  "{loan} {exhibition.title}{verb} {when(exhibition.span, event)} (exhibition {index + 1})"
}

fn when(span: dates.Span, event: Size) -> Text {
  written = if events.is_start(event) { span.start } else { span.end }
  date = written else panic("only a written date is evidence")
  if date.qualifier != :exact { return date.describe() }
  if date.day is none { "in {date.describe()}" } else { "on {date.describe()}" }
}
