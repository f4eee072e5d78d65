// The days on which something may have happened.
import time

// Days since 1 January 1970.
pub type Day = time.DayNumber

// Both ends are included. An end that's none is open, so `Range {}` says nothing at all.
pub data Range { earliest: Day? = none, latest: Day? = none } where not is_crossed(earliest, latest)

pub fn is_crossed(earliest: Day?, latest: Day?) -> Bool {
  earliest is some(first) and latest is some(last) and first > last
}

pub spec fn Range.allows(self, day: Int) -> Bool {
  (if @earliest is some(first) { first <= day }) and (if @latest is some(last) { day <= last })
}

pub fn Range.is_inside(self, outer: Range) -> Bool {
  claim if result {
    every day: Int {
      if @allows(day) { outer.allows(day) }
    }
  }

  if outer.earliest is some(limit) and not (@earliest is some(first) and limit <= first) {
    return false
  }

  outer.latest is none or (outer.latest is some(limit) and @latest is some(last) and last <= limit)
}

// The days that are in both, if there are any.
pub fn Range.overlap(self, other: Range) -> Range? {
  claim every day: Int {
    (result is some(shared) and shared.allows(day)) == (@allows(day) and other.allows(day))
  }

  earliest = if @earliest is some(day) { max(day, other.earliest else day) } else { other.earliest }
  latest = if @latest is some(day) { min(day, other.latest else day) } else { other.latest }
  if is_crossed(earliest, latest) { none } else { Range { earliest, latest } }
}

// Says when a single event happened, as in "between 1915 and 1925".
pub fn Range.describe(self) -> Text {
  match (@earliest, @latest) {
    (none, none) => "unknown"
    (some(first), none) => "{as_start(first)} or later"
    (none, some(last)) => "{as_end(last)} or earlier"
    (some(first), some(last)) => {
      (start, end) = name_ends(first, last)
      if start == end { start } else { "between {start} and {end}" }
    }
  }
}

// Says how long something lasted, as in "1915 to 1925".
pub fn Range.describe_stretch(self) -> Text {
  match (@earliest, @latest) {
    (none, none) => "any time"
    (some(first), none) => "{as_start(first)} onwards"
    (none, some(last)) => "up to {as_end(last)}"
    (some(first), some(last)) => {
      (start, end) = name_ends(first, last)
      if start == end { start } else { "{start} to {end}" }
    }
  }
}

pub fn as_start(day: Day) -> Text { name_day(day, unit_starting(day)) }

pub fn as_end(day: Day) -> Text { name_day(day, unit_ending(day)) }

// Names both ends in the largest unit that's exact for both.
fn name_ends(first: Day, last: Day) -> (Text, Text) {
  starting = unit_starting(first)
  ending = unit_ending(last)
  unit = if Int(starting) < Int(ending) { starting } else { ending }
  (name_day(first, unit), name_day(last, unit))
}

pub type Unit = day | month | year

// The largest unit that begins on this day.
fn unit_starting(day: Day) -> Unit {
  date = time.Date.from_day_number(day)
  if date.day > 1 { :day } else if date.month > 1 { :month } else { :year }
}

// The largest unit that ends on this day.
fn unit_ending(day: Day) -> Unit {
  date = time.Date.from_day_number(day)
  if date.day < time.days_in_month(date.year, date.month) { return :day }
  if date.month < 12 { :month } else { :year }
}

// Names the day, or the month or year that it's in.
pub fn name_day(day: Day, unit: Unit) -> Text {
  date = time.Date.from_day_number(day)
  month = time.month_names[date.month - 1]
  match unit {
    :day => "{date.day} {month} {date.year}"
    :month => "{month} {date.year}"
    :year => "{date.year}"
  }
}
