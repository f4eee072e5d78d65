import ./dates { Date, Qualifier, Span }
import ./entries { Link, Role }
import ./ranges
import ./samples { loan, timeline_of }

// Gives each entry's start and end.
fn dates_in(timeline: Timeline) -> List<Text> {
  timeline.stays.map(stay => "{stay.start.range.describe()} / {stay.end.range.describe()}")
}

test "a direct transfer is one day, so each side narrows the other" {
  expect dates_in(timeline_of("Ada, 1900 to around 1920; Ben, after 1922 to 1950."))
    == ["1900 / between 1923 and 1925", "between 1923 and 1925 / 1950"]
}

test "a gap only says which came first" {
  expect dates_in(timeline_of("Ada, 1900 to around 1920. Ben, before 1923 to 1950."))
    == ["1900 / between 1915 and 1922", "between 1915 and 1922 / 1950"]
  expect dates_in(timeline_of("Ada, 1900 to 1910. Ben, before 1923 to 1950."))
    == ["1900 / 1910", "between 1910 and 1922 / 1950"]
}

test "a gap stays a gap when the dates on both sides are the same day" {
  expect timeline_of("Ada, until 2 May 1920. Ben, 2 May 1920.").stays[1].arrival is :gap
}

test "an owner goes on owning while dealers hold the work" {
  expect dates_in(timeline_of("Ada, 1900; [Roux, 1920]; [Roe, 1922]; Ben, 1925 to 1950."))
    == ["1900 / 1925", "1920 / 1922", "1922 / 1925", "1925 / 1950"]
  expect dates_in(timeline_of("Ada, 1900; [Roux, 1920 to 1922]. Ben, 1930 to 1950."))
    == ["1900 / between 1922 and 1930", "1920 / 1922", "1930 / 1950"]
}

test "a dealer can't fill the time between two owners" {
  timeline = timeline_of("Ada, until 1920; [Roux, 1920 to 1925]; Ben, 1925.")
  expect timeline.contradictions.any(found => found.rules.has(:consignment))
  expect timeline.stays[2].arrival is :disputed
}

test "a semicolon with years between its dates isn't shown as direct" {
  timeline = timeline_of("Ada, 1900 to 1920; Ben, 1925; Cy, 1950.")
  expect timeline.stays.map(stay => stay.arrival) == [:first, :disputed, :direct]
  expect timeline.contradictions == [Contradiction { first: 2, second: 1, rules: [:transfer] }]
}

test "a contradiction doesn't stop the rest of the line from being narrowed" {
  expect dates_in(timeline_of("Ada, 1930 to 1900. Ben, 1940; Cy, 1950 to 1960."))
    == ["1930 / 1900", "1940 / 1950", "1950 / 1960"]
}

test "a lender had the work from the opening to the closing" {
  timeline = timeline_of("Ada, around 1900 to around 1904.", [loan("1898 to 1902", "Ada")])
  expect dates_in(timeline) == ["between 1895 and 1898 / between 1902 and 1909"]
}

test "a dealer who lends the work is still a dealer" {
  timeline = timeline_of("[Roux & Co., Paris].", [loan("1902", each("roux  & co", "[Roux & Co.]"))])
  expect timeline.stays[0].entry.role == :dealer
  expect dates_in(timeline) == ["1902 or earlier / 1902 or later"]
}

test "a lender who can't be tied to one entry narrows nothing" {
  timeline = timeline_of("Ada Vane; Ben; Ada Vane.", [loan("1902", each("Ada Vane", "Ada", "Cy"))])
  expect dates_in(timeline).all(text => text == "unknown / unknown")
}

test "a lender is found whatever its full stops, spacing and quotes" {
  (name, lender) = each(
    ("U.S. Trust", "US Trust"),
    ("Lt.-Col. Ben Roe", "Lt-Col Ben Roe"),
    ("Roe & Co.", "Roe&Co"),
    ("Ada O’Neil", "Ada O'Neil"),
    ("Ada Vane", "“Ada Vane”"),
  )

  timeline = timeline_of("{name}, Ghent.", [loan("1902", lender)])
  expect dates_in(timeline) == ["1902 or earlier / 1902 or later"]
}

test "a lender whose two entries are spelled differently narrows nothing" {
  timeline = timeline_of("U.S. Trust; Ben; US Trust.", [loan("1965", "U.S. Trust")])
  expect dates_in(timeline).all(text => text == "unknown / unknown")
}

// The tests below invent what really happened to a work, and then blur it into records.
type Years = Int where 0 <= it <= 4
data Blur { qualifier: Qualifier, distance: Years }

// One holder has the work for `kept` years. If there's a gap, it was lost for `lost` years first.
data Holder {
  role: Role,
  link: Link,
  lost: Years,
  kept: Years,
  start: Blur?,
  end: Blur?,
  loan: Blur?,
}

type Holders = List<Holder> where it.size <= 12

// Returns a date that's true of something that happened in this year.
fn blurred(year: Int, blur: Blur?) -> Date? {
  Blur { qualifier, distance } = try blur
  offset = match qualifier {
    :exact => 0
    :before => distance + 1
    :after => -distance - 1
    :around => 2 * distance - 4
  }

  Date { qualifier, year: year + offset }
}

// Returns the timeline for a true history, and the years when each entry really began and ended.
fn invent(holders: [Holder]) -> (Timeline, List<(Int, Int)>) {
  var years = List<(Int, Int)>(), now = 1900
  for holder in holders {
    if holder.link == :gap { now += holder.lost }
    years.push((now, now + holder.kept))
    now += holder.kept
  }

  var written = List<Entry>(), exhibitions = List<Exhibition>()
  for index, holder in holders {
    // An owner still owns the work while it's with dealers.
    for later in index + 1..holders.size {
      if holder.role == :dealer or holders[later].role == :owner or holders[later].link == :gap {
        break
      }

      years[index].1 = years[later].1
    }

    (start, end) = years[index]
    span = Span { start: blurred(start, holder.start), end: blurred(end, holder.end) }
    written.push(Entry { name: "{index}", role: holder.role, link: holder.link, span })
    if blurred((start + end) / 2, holder.loan) is some(date) {
      exhibitions.push(Exhibition { title: "Salon", span: Span { start: date }, lender: "{index}" })
    }
  }

  (build(written, exhibitions), years)
}

fn day_in(year: Int) -> ranges.Range { Date { year, month: 6, day: 15 }.range() }

test "true records never contradict each other, or rule out the truth" (holders: Holders) {
  (timeline, years) = invent(holders)
  expect timeline.contradictions.is_empty()
  for index, stay in timeline.stays {
    expect day_in(years[index].0).is_inside(stay.start.range)
    expect day_in(years[index].1).is_inside(stay.end.range)
  }
}
