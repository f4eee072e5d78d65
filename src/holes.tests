import ./dates { Date }
import ./reader

// Gives the entries on each side of each hole from 1933 to 1945, its certain days and its possible
// days.
fn holes_in(line: Str) -> List<Text> {
  period = Range {
    earliest: Date { year: 1933 }.range().earliest,
    latest: Date { year: 1945 }.range().latest,
  }

  holes_of(timeline.build(reader.read_line(line), []).stays, period).map(hole => {
    sides = [hole.previous, hole.next].map(side => side.map(owner => "{owner + 1}") else "open")
    certain = hole.certain?.describe_stretch() else "none"
    "{sides.join("-")}: {certain} / {hole.possible.describe_stretch()}"
  })
}

test "there's a hole before the first named owner, and after the last" {
  expect holes_in("Ada, 1936 to 1940.")
    == ["open-1: 1933 to 1935 / 1933 to 1936", "1-open: 1941 to 1945 / 1940 to 1945"]
  expect holes_in("Ada.") == ["open-1: none / 1933 to 1945", "1-open: none / 1933 to 1945"]
}

test "a gap or an unnamed owner makes one hole between two named owners" {
  between = each(". [Roux]; ", "; [Roux]. ", "; Unknown; ", "; Possibly Cy; ", ". Unknown. ")
  expect holes_in("Ada, 1900 to 1935{between}Ben, 1940 to 1950.")
    == ["1-3: 1936 to 1939 / 1935 to 1940"]
}

test "direct transfers make no hole, even by way of an anonymous dealer" {
  expect holes_in("Ada, 1900; {each("Cy", "[Roux]", "[Unknown]")}; Ben, 1940 to 1950.") == []
}

test "with no named owner, all time is one hole" {
  expect holes_in(each("[Roux, 1930 to 1950].", "Unknown, 1900. Probably Ada, 1940."))
    == ["open-open: 1933 to 1945 / 1933 to 1945"]
}

test "a hole is kept if it has just one possible day in the period" {
  expect holes_in("Ada, 31 December 1932 to 1 January 1946.") == []
  expect holes_in("Ada, 1 January 1933 to 31 December 1945.")
    == ["open-1: none / 1 January 1933", "1-open: none / 31 December 1945"]
}
