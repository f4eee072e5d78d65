import ./audit { audit_of }
import ./samples { loan }

// ---- The current owner

test "the current owner is matched as a lender is" {
  line = each("U.S. Trust, Boston, 1920.", "US Trust, 1900; Ada, 1910; U.S. Trust, 1920.")
  expect audit_of(line, held_by: each("us trust", "[U. S. Trust]")).verdict() == :documented
  expect audit_of(line, held_by: each("Trust", "US Trust, Boston", "Ada", "")).verdict()
    == :uncertain
}

test "an anonymous or doubted name is no current owner" {
  (name, held_by) = each(
    ("Unknown", "Unknown"),
    ("Probably Ben", "Probably Ben"),
    ("Probably Ben", "Ben"),
    ("Private collection Paris", "Private collection, Paris"),
  )

  line = "Ada, 1900; {name}, 1920."
  expect audit_of(line, held_by: held_by) == audit_of(line)
}

test "a current owner closes only the last hole, and only if no end is written" {
  line = each("Ada, 1900 to 1935. Ben, 1940.", "Ben, 1940.")
  expect audit_of(line, held_by: "Ben") is :checked(_, [hole]) and hole.next is not none
  expect audit_of("Ben, 1920 to after 1925.", held_by: "Ben").verdict() == :uncertain
}

test "a loan that's no lead doesn't keep the hole after the current owner" {
  row = "exhibition: " + each(
    "1940 | Salon | Unknown",
    "1946 | Salon | Unknown",
    "1946 | Salon",
    "1919 | Salon | Cy",
    "31 December 1920 | Salon | Cy",
    "around 1925 | Salon | Cy",
    "before 1930 | Salon | Cy",
  )

  expect audit_of("Ben, 1920.", [row], held_by: "Ben").verdict() == :documented
}

// ---- Late loans

// The leads of each hole, when Ben is the current owner and Cy lent the work at these times.
fn leads_of(line: Str, times: [Str], held_by: Text? = "Ben") -> List<List<Size>> {
  rows = times.map(when => loan(when, "Cy"))
  :checked(_, found) = audit_of(line, rows, held_by) else panic("unchecked")
  found.map(hole => hole.leads)
}

test "a loan after the current owner's start is a lead, even outside the period" {
  when = each("1 January 1921", "1932", "1946", "2999", "around 1926", "after 1950", "until 1950")
  expect leads_of("Ben, 1920.", [when]) == [[0]]
  expect leads_of("Ben, 1920.", ["1950", "1910", "1940", "1930"]) == [[0, 2, 3]]
}

test "a late loan is measured from the narrowed start, which needs a last day" {
  expect leads_of("Ada, 1900 to 1922; Ben, around 1925.", ["1923"]) == [[0]]
  expect leads_of("Ada, 1900; Ben, after 1920.", ["1950"]) == [[0]]
  expect leads_of("Ada, after 1900; Ben, after 1920.", ["1950"]) == [[]]
}

test "a loan is a lead if either of its dates shows that it ended after the start" {
  late = each("1910 to 1 January 1921", "before 1910 to after 1920", "1921 to before 1930")
  expect leads_of("Ben, 1920.", [late]) == [[0]]

  early = each("1910 to 31 December 1920", "1910 to around 1925", "1920 to before 1930")
  expect leads_of("Ben, 1920.", [early]) == []
}

test "an earlier owner's start counts if no gap or unnamed owner comes between" {
  joined = each("; ", "; Dee; ", "; [Roux]; ", "; [Unknown]; ")
  expect leads_of("Ada, 1900{joined}Ben, around 1925.", ["1928"]) == [[0]]

  broken = each(". ", ". [Roux]; ", "; [Roux]. ", "; Unknown; ", "; Probably Dee; ")
  expect leads_of("Ada, 1900{broken}Ben, around 1925.", ["1928"]) == []
  expect leads_of("[Roux, 1900]; Ben, around 1925.", ["1928"]) == []
}

test "a late loan is a lead for no other hole, and only with a current owner" {
  expect leads_of("Ada, 1900 to 1935. Ben, 1940.", ["1950"]) == [[], [0]]
  expect leads_of("Ben, 1920.", ["1950"], held_by: each(none, some("Ada"))) == [[]]
  expect leads_of(each("Ben, 1920 to 1940.", "Ben, 1900; [Ben, 1920]."), ["1950"]) == [[]]
}

test "a late loan doesn't keep a hole that has no possible day in the period" {
  expect leads_of("Ada, 1900; Ben, 1946.", ["1950"]) == []
  expect leads_of("Ada, 1900; Ben, 31 December 1945.", ["1950"]) == [[0]]
}
