// Words an audit for a person to read.
import ./audit { Audit, Verdict }
import ./catalogue { Exhibition }
import ./entries { Entry }
import ./holes { Hole }
import ./report

pub fn lines_of(found: Audit, entries: [Entry], exhibitions: [Exhibition]) -> List<Text> {
  match found {
    :unchecked(obstacle) => [obstacle.message]
    :not_yet_made => []
    :checked(holders, holes) => holder_lines(holders, entries)
      + holes.flat_map(hole => hole_lines(hole, entries, exhibitions))
  }
}

fn holder_lines(holders: [Size], entries: [Entry]) -> List<Text> {
  if holders.is_empty() { return [] }
  heading: List<Text> = ["May have had it then:"]
  heading + holders.map(index => "  {report.entry_heading(entries[index], index)}")
}

fn hole_lines(hole: Hole, entries: [Entry], exhibitions: [Exhibition]) -> List<Text> {
  start = hole.previous.map(owner => cite(owner, entries)) else "its making"
  end = hole.next.map(owner => cite(owner, entries)) else "today"
  var lines: List<Text> = ["No named owner between {start} and {end}:"]
  if hole.certain is some(days) { lines.push("  certainly: {days.describe_stretch()}") }
  lines.push("  possibly: {hole.possible.describe_stretch()}")
  lines + hole.leads.map(index => lead_line(exhibitions[index], index))
}

fn lead_line(exhibition: Exhibition, index: Size) -> Text {
  lender = exhibition.lender else panic("a lead has a lender")
  when = exhibition.span.describe()
  "  lead: {lender} lent it to {exhibition.title}, {when} (exhibition {index + 1})"
}

fn cite(index: Size, entries: [Entry]) -> Text { "{entries[index].name} (entry {index + 1})" }

pub fn totals(verdicts: [Verdict]) -> Text {
  counts = Verdict.all.map(kind => {
    "{verdicts.count(verdict => verdict == kind)} {kind.label.lower_ascii()}"
  })

  "{counts.join(", ")}."
}
