fn days_of(text: Str) -> Text {
  span = read_span(text) else return "refused"
  range_of(span.start).describe()
}

test "a plain date allows its whole year, month or day" {
  expect days_of("1920") == "1920"
  expect days_of("February 1920") == "February 1920"
  expect days_of("January 1920") == "January 1920"
  expect days_of("29 February 1920") == "29 February 1920"
  expect days_of("1 January 1920") == "1 January 1920"
  expect Date { year: 1970 }.range() == Range { earliest: 0, latest: 364 }
}

test "before and after leave out the date itself" {
  expect days_of("before 1920") == "1919 or earlier"
  expect days_of("before March 1920") == "February 1920 or earlier"
  expect days_of("before 29 February 1920") == "28 February 1920 or earlier"
  expect days_of("after 1920") == "1921 or later"
  expect days_of("after November 1920") == "December 1920 or later"
  expect days_of("after 1 May 1920") == "2 May 1920 or later"
}

test "around reaches five of the smallest unit" {
  expect days_of(each("around 1920", "c. 1920")) == "between 1915 and 1925"
  expect days_of("around March 1920") == "between October 1919 and August 1920"
  expect days_of("around 2 March 1920") == "between 26 February 1920 and 7 March 1920"
  expect days_of("around 1000") == "between 995 and 1005"
  expect days_of("around 2999") == "between 2994 and 3004"
}

test "a span has a start, an end or both" {
  expect read_span("until after 1920") == Span { end: Date { qualifier: :after, year: 1920 } }
  expect read_span("1900  to May 1920")
    == Span { start: Date { year: 1900 }, end: Date { year: 1920, month: 5 } }
}

test "anything else is refused" {
  expect read_span(each("", "until", "before", "1920 to", "to 1920", "1900 to 1910 to 1920"))
    is none
  expect read_span(each("920", "3000", "+920", "1920s", "1910-12", "before after 1920")) is none
  expect read_span(each("29 February 1900", "0 May 1900", "5 1900", "Mai 1900")) is none
}

fn period_of(text: Str) -> Text { read_period(text)?.describe_stretch() else "refused" }

test "a period runs from the first day allowed to the last" {
  expect period_of("1933 to 1945") == "1933 to 1945"
  expect period_of(each("1940", "1940 to 1940")) == "1940"
  expect period_of(each("2 May 1940", "2 May 1940 to 2 May 1940")) == "2 May 1940"
  expect period_of("May 1940 to 1940") == "May 1940 to December 1940"
  expect period_of("1940 to May 1940") == "January 1940 to May 1940"
}

test "a period has a start and no qualifier, and isn't backward" {
  qualifier = each("before", "after", "around", "c.", "until")
  expect read_period(
    each("{qualifier} 1940", "{qualifier} 1933 to 1945", "1933 to {qualifier} 1945")
  ) is none
  expect read_period(each("", "1933-1945", "1945 to 1933", "3 May 1940 to 2 May 1940")) is none
}

test "a span reads back as it's written" (span: Span) {
  expect span == Span {} or read_span(span.describe()) == span
}

test "only before and after are open, and they leave out the date" (date: Date) {
  range = date.range()
  is_open = range.earliest is none or range.latest is none
  expect is_open == (date.qualifier is :before | :after)
  expect Date { ..date, qualifier: :exact }.range().is_inside(range) == not is_open
}
