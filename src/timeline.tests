import ./reader

fn timeline_of(line: Str) -> Timeline { build(reader.read_line(line)) }

// Gives each entry's start and end.
fn dates_in(timeline: Timeline) -> List<Text> {
  timeline.stays.map(stay => "{stay.start.range.describe()} / {stay.end.range.describe()}")
}

test "a direct transfer is one day, so each side narrows the other" {
  expect dates_in(timeline_of("Ada, 1900 to around 1920; Ben, after 1922 to 1950."))
    == ["1900 / between 1923 and 1925", "between 1923 and 1925 / 1950"]
}

test "a gap only says which came first" {
  expect dates_in(timeline_of("Ada, 1900 to around 1920. Ben, before 1923 to 1950."))
    == ["1900 / between 1915 and 1922", "between 1915 and 1922 / 1950"]
  expect dates_in(timeline_of("Ada, 1900 to 1910. Ben, before 1923 to 1950."))
    == ["1900 / 1910", "between 1910 and 1922 / 1950"]
}

test "a gap stays a gap when the dates on both sides are the same day" {
  expect timeline_of("Ada, until 2 May 1920. Ben, 2 May 1920.").stays[1].arrival is :gap
}

test "an owner goes on owning while dealers hold the work" {
  expect dates_in(timeline_of("Ada, 1900; [Roux, 1920]; [Roe, 1922]; Ben, 1925 to 1950."))
    == ["1900 / 1925", "1920 / 1922", "1922 / 1925", "1925 / 1950"]
  expect dates_in(timeline_of("Ada, 1900; [Roux, 1920 to 1922]. Ben, 1930 to 1950."))
    == ["1900 / between 1922 and 1930", "1920 / 1922", "1930 / 1950"]
}

test "a dealer can't fill the time between two owners" {
  timeline = timeline_of("Ada, until 1920; [Roux, 1920 to 1925]; Ben, 1925.")
  expect timeline.contradictions.any(found => found.rules.has(:consignment))
  expect timeline.stays[2].arrival is :disputed
}

test "a semicolon with years between its dates isn't shown as direct" {
  timeline = timeline_of("Ada, 1900 to 1920; Ben, 1925; Cy, 1950.")
  expect timeline.stays.map(stay => stay.arrival) == [:first, :disputed, :direct]
  expect timeline.contradictions == [Contradiction { first: 2, second: 1, rules: [:transfer] }]
}

test "a contradiction doesn't stop the rest of the line from being narrowed" {
  expect dates_in(timeline_of("Ada, 1930 to 1900. Ben, 1940; Cy, 1950 to 1960."))
    == ["1930 / 1900", "1940 / 1950", "1950 / 1960"]
}
