import ./dates
import ./samples { timeline_of, work_of }

// Audits one work from 1933 to 1945.
pub fn audit_of(line: Str, rows: [Text] = [], held_by: Text? = none) -> Audit {
  period = dates.read_period("1933 to 1945") else panic("bad period")
  of(timeline_of(line, rows), work_of(line, rows).made, Question { period, held_by })
}

test "a work is not yet made if the first day that it allows is after the period" {
  expect audit_of("Ada.", ["made: " + each("1946", "after 1945", "around 1951")]) == :not_yet_made
  expect audit_of("Ada.", ["made: " + each("31 December 1945", "around 1950", "before 1960")])
    is :checked(_, _)
}

test "days before the making are cut from the holes" {
  rows: List<Text> = ["made: after 1939", "exhibition: 1940 | Salon | Cy"]
  :checked(_, [hole]) = audit_of("Ada, 1950 to 1960.", rows) else panic("expected one hole")
  expect hole.possible.describe_stretch() == "1940 to 1945" and hole.certain == hole.possible
  expect hole.leads == [0]
}

test "a record is from before the making only if its written date is wholly before" {
  made = "made: 1960"
  early = each("1959", "before 1960", "around 1954", "until 31 December 1959", "1950 to 1970")
  expect audit_of(each("Ada, {early}.", "[Roux, {early}]."), [made]) == :unchecked(:before_made)
  expect audit_of("Ada.", [made, "exhibition: {early} | Salon"]) == :unchecked(:before_made)

  late = each("1 January 1960", "before 1961", "around 1955", "after 1900")
  expect audit_of("Ada, {late}.", [made, "exhibition: {late} | Salon"]) == :not_yet_made
}

test "a contradiction is the reason given, even if a record is also too early" {
  expect audit_of("Ada, 1950 to 1940.", ["made: 1960"]) == :unchecked(:contradiction)
}
