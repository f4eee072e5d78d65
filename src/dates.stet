// Dates as a cataloguer writes them, such as "before May 1920", and the days that each allows.
import time
import unicode
import ./ranges { Range }

// How far "around" reaches on each side, in the date's smallest unit.
const around_reach = 5

pub type Year = Int where 1000 <= it <= 2999
pub type Qualifier = exact | before | after | around

pub data Date {
  qualifier: Qualifier = :exact,
  year: Year,
  month: time.Month? = none,
  day: time.Day? = none,
} where is_real(year, month, day)

// When someone had a work, or when an exhibition was open.
pub data Span { start: Date? = none, end: Date? = none }

fn is_real(year: Year, month: time.Month?, day: time.Day?) -> Bool {
  number = day else return true
  month is some(known) and number <= time.days_in_month(year, known)
}

// Reads "DATE", "DATE to DATE" or "until DATE".
pub fn read_span(text: Str) -> Span? {
  claim if result is not none { not text.has(';') }

  if text.has(';') { return none }  // The claim needs this, since `unicode.words` promises nothing.
  words = unicode.words(text)
  if words.first() == "until" { return Span { end: try read_date(words[1..]) } }
  to = words.find("to") else return Span { start: try read_date(words) }
  Span { start: try read_date(words[..to]), end: try read_date(words[to + 1..]) }
}

// Reads a date that stands alone.
pub fn read(text: Str) -> Date? { read_date(unicode.words(text)) }

// Reads "DATE" or "DATE to DATE", with no qualifiers, as the days from the first to the last.
pub fn read_period(text: Str) -> Range? {
  span = try read_span(text)
  start = try span.start
  end = span.end else start
  if start.qualifier != :exact or end.qualifier != :exact { return none }
  Range { earliest: start.range().earliest }.overlap(Range { latest: end.range().latest })
}

// Says whether the text begins with a word that only a date begins with.
pub fn begins_like_date(text: Str) -> Bool {
  unicode.words(text).first() is some(word) and (word == "until" or qualifier_for(word) != :exact)
}

// Says whether a word may be meant for the date after it, as in "circa, 1920" or "May, 1920". The
// writer in python/provenance.py has to know these too.
pub fn may_belong_to_date(word: Str) -> Bool {
  word is "circa" | "ca." or time.month_names.has(word)
}

table qualifier_for(word: Str) -> Qualifier {
  "before"         => :before
  "after"          => :after
  "around" or "c." => :around
  else             => :exact
}

fn read_date(words: [Str]) -> Date? {
  qualifier = qualifier_for(try words.first())
  match if qualifier == :exact { words } else { words[1..] } {
    [year] => Date { qualifier, year: try read_year(year) }
    [month, year] => Date { qualifier, year: try read_year(year), month: try read_month(month) }
    [day, month, year] => {
      date = try time.Date.of(try read_year(year), try read_month(month), try read_day(day))
      Date { qualifier, year: date.year, month: date.month, day: date.day }
    }
    else => none
  }
}

fn read_year(word: Str) -> Year? {
  if word.size == 4 { Year.of(try word.parse_digits(10)) } else { none }
}

fn read_month(word: Str) -> time.Month? { try time.month_names.find(word) + 1 }

fn read_day(word: Str) -> time.Day? {
  if word.size <= 2 { time.Day.of(try word.parse_digits(10)) } else { none }
}

fn Date.unit(self) -> ranges.Unit {
  if @day is not none { :day } else if @month is not none { :month } else { :year }
}

// The first day of the year, month or day that's `steps` of them after the one written.
fn Date.first_day(self, steps: Int) -> ranges.Day {
  start = time.Date { year: @year, month: @month else 1, day: @day else 1 }
  moved = match @unit() {
    :day => start.plus_days(steps)
    :month => start.plus_months(steps)
    :year => start.plus_months(12 * steps)
  }

  (moved else panic("a Year is far from the ends of the calendar")).day_number()
}

fn Date.last_day(self, steps: Int) -> ranges.Day { @first_day(steps + 1) - 1 }

pub fn Date.range(self) -> Range {
  claim never panics

  // **A date allows just the days that its words mean.**
  claim every day: time.Date { result.allows(day.day_number()) == @means(day) }

  match @qualifier {
    :exact => Range { earliest: @first_day(0), latest: @last_day(0) }
    :before => Range { latest: @last_day(-1) }
    :after => Range { earliest: @first_day(1) }
    :around => Range { earliest: @first_day(-around_reach), latest: @last_day(around_reach) }
  }
}

spec fn Date.means(self, day: time.Date) -> Bool {
  units_later = match (@month, @day) {
    (none, _) => day.year - @year
    (some(month), none) => 12 * (day.year - @year) + day.month - month
    (some(month), some(number)) =>
      day.day_number() - time.Date { year: @year, month, day: number }.day_number()
  }

  match @qualifier {
    :exact => units_later == 0
    :before => units_later < 0
    :after => units_later > 0
    :around => -5 <= units_later <= 5
  }
}

// A date that isn't written allows any day.
pub fn range_of(date: Date?) -> Range {
  if date is some(written) { written.range() } else { Range {} }
}

// Words the date as a line would.
pub fn Date.describe(self) -> Text {
  period = ranges.name_day(@first_day(0), @unit())
  if @qualifier == :exact { period } else { "{@qualifier.name} {period}" }
}

pub fn Span.describe(self) -> Text {
  match (@start, @end) {
    (none, none) => "undated"
    (some(start), none) => start.describe()
    (none, some(end)) => "until {end.describe()}"
    (some(start), some(end)) => "{start.describe()} to {end.describe()}"
  }
}
