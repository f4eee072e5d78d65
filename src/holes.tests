import ./samples { loan, timeline_of }

const period = dates.read_period("1933 to 1945") else panic("bad period")

fn holes_of(timeline: Timeline) -> List<Hole> {
  search = Search(timeline, period)
  var found = search.holes_before_runs()
  if search.last_hole() is some(hole) { found.push(hole) }
  found
}

// Gives the entries on each side of each hole, its certain days and its possible days.
fn holes_in(line: Str) -> List<Text> {
  holes_of(timeline_of(line)).map(hole => {
    sides = [hole.previous, hole.next].map(side => side.map(owner => "{owner + 1}") else "open")
    certain = hole.certain?.describe_stretch() else "none"
    "{sides.join("-")}: {certain} / {hole.possible.describe_stretch()}"
  })
}

test "there's a hole before the first named owner, and after the last" {
  expect holes_in("Ada, 1936 to 1940.")
    == ["open-1: 1933 to 1935 / 1933 to 1936", "1-open: 1941 to 1945 / 1940 to 1945"]
  expect holes_in("Ada.") == ["open-1: none / 1933 to 1945", "1-open: none / 1933 to 1945"]
}

test "a gap or an unnamed owner makes one hole between two named owners" {
  between = each(". [Roux]; ", "; [Roux]. ", "; Unknown; ", "; Possibly Cy; ", ". Unknown. ")
  expect holes_in("Ada, 1900 to 1935{between}Ben, 1940 to 1950.")
    == ["1-3: 1936 to 1939 / 1935 to 1940"]
}

test "direct transfers make no hole, even by way of an anonymous dealer" {
  expect holes_in("Ada, 1900; {each("Cy", "[Roux]", "[Unknown]")}; Ben, 1940 to 1950.") == []
}

test "with no named owner, all time is one hole" {
  expect holes_in(each("[Roux, 1930 to 1950].", "Unknown, 1900. Probably Ada, 1940."))
    == ["open-open: 1933 to 1945 / 1933 to 1945"]
}

test "a hole is kept if it has just one possible day in the period" {
  expect holes_in("Ada, 31 December 1932 to 1 January 1946.") == []
  expect holes_in("Ada, 1 January 1933 to 31 December 1945.")
    == ["open-1: none / 1 January 1933", "1-open: none / 31 December 1945"]
}

// The line's two holes have the possible days 1933 to 1935, and 1942 to 1945.
fn has_leads(when: Str, lender: Text? = "Cy") -> List<Bool> {
  built = timeline_of("[Roux]; Ada, 1935 to 1942; [Roux].", [loan(when, lender)])
  holes_of(built).map(hole => hole.leads == [0])
}

test "a lead's written dates overlap the hole's possible days in the period" {
  expect has_leads(each("1 January 1933", "until 1935", "before 1940", "around 1928"))
    == [true, false]
  expect has_leads(each("31 December 1945", "1940 to 1942", "after 1936")) == [false, true]
  expect has_leads(each("1920 to 1950", "around 1938", "before 1943")) == [true, true]
  expect has_leads(each("1932", "1946", "until 1950", "1936 to 1941", "1936 to before 1942"))
    == [false, false]
}

test "a lead's lender is identified, and isn't in the line" {
  lender: Text? = each(none, "Private collection, Lyon", "Roux")
  expect has_leads("1934", lender) == [false, false]
}
