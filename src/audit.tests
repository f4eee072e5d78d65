import ./catalogue
import ./dates
import ./reader

// Audits one work from 1933 to 1945.
fn audit_of(line: Str, rows: [Str] = [], held_by: Text? = none) -> Audit {
  work = catalogue.read("work: Pears\nline: {line}\n{rows.join("\n")}").remove(0)
  period = dates.read_period("1933 to 1945") else panic("bad period")
  of(timeline.build(reader.read_line(work.line), work.exhibitions), Question { period, held_by })
}

test "the current owner is matched as a lender is" {
  line = each("U.S. Trust, Boston, 1920.", "US Trust, 1900; Ada, 1910; U.S. Trust, 1920.")
  expect audit_of(line, held_by: each("us trust", "[U. S. Trust]")).verdict() == :documented
  expect audit_of(line, held_by: each("Trust", "US Trust, Boston", "Ada", "")).verdict()
    == :uncertain
}

test "an anonymous or doubted name is no current owner" {
  (name, held_by) = each(
    ("Unknown", "Unknown"),
    ("Probably Ben", "Probably Ben"),
    ("Probably Ben", "Ben"),
    ("Private collection Paris", "Private collection, Paris"),
  )

  line = "Ada, 1900; {name}, 1920."
  expect audit_of(line, held_by: held_by) == audit_of(line)
}

test "a current owner closes only the last hole, and only if no end is written" {
  line = each("Ada, 1900 to 1935. Ben, 1940.", "Ben, 1940.")
  expect audit_of(line, held_by: "Ben") is :checked(_, [hole]) and hole.next is not none
  expect audit_of("Ben, 1920 to after 1925.", held_by: "Ben").verdict() == :uncertain
}

test "a loan that's no lead doesn't keep the hole after the current owner" {
  loan = "exhibition: " + each("1932 | Salon | Cy", "1946 | Salon | Cy", "1940 | Salon | Unknown")
  expect audit_of("Ben, 1920.", [loan], held_by: "Ben").verdict() == :documented
}
