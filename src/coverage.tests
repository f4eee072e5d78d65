import ./samples { timeline_of }

// Gives each gap's certain days and its possible days.
fn gaps_in(line: Str) -> List<Text> {
  gaps_of(timeline_of(line).stays).map(gap => {
    extent = gap.extent else return "disputed"
    "{extent.certain?.describe_stretch() else "none"} / {extent.possible.describe_stretch()}"
  })
}

test "a gap is as long as the dates on each side allow" {
  expect gaps_in("Ada, until around 1930. Ben, around 1950.") == ["1936 to 1944 / 1925 to 1955"]
  expect gaps_in("Ada, until 1930. Ben, 1932. Cy.")
    == ["1931 / 1930 to 1932", "none / 1932 onwards"]
  expect gaps_in("Ada. Ben, 1932.") == ["none / up to 1932"]
  expect gaps_in("Ada. Ben.") == ["none / any time"]
  expect gaps_in("Ada, until 1930; Ben.").is_empty()
}

test "a gap may be only a day long, or less" {
  expect gaps_in("Ada, until 2 May 1930. Ben, 4 May 1930.")
    == ["3 May 1930 / 2 May 1930 to 4 May 1930"]
  expect gaps_in("Ada, until 2 May 1930. Ben, 3 May 1930.") == ["none / 2 May 1930 to 3 May 1930"]
}

test "a gap begins when the last owner's time ends, and not their dealer's" {
  expect gaps_in("Ada, until 1930; [Roux, until 1920]. Ben, 1940.")
    == ["1931 to 1939 / 1930 to 1940"]
  expect gaps_in("[Roe]; [Roux, until 1920]. Ben, 1940.") == ["1921 to 1939 / 1920 to 1940"]
}

test "a gap beside a disputed date has no length" {
  expect gaps_in("Ada, until 1950. Ben, 1940.") == ["disputed"]
}

test "a dealer's owner isn't looked for across a gap" {
  expect previous_owners(timeline_of("Ada; [Roux]; [Roe]. [Keel]; Ben").stays)
    == [none, 0, 0, none, none]
}
