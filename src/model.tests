// A slow, plain version of the rules in README.md and NOTES.md. Of the program's code it uses only
// the range of a written date, which is proved. Keep it that way, or one slip would change both.
import ./dates { Date }
import ./drawn { Work, draw_work }
import ./entries { Entry }
import ./narrowing { Rule }
import ./sightings { Sighting }

// An open end is this many days away.
pub const far = 10_000_000

pub data Days { first: Int, last: Int }

pub fn Days.of(date: Date?) -> Days {
  range = dates.range_of(date)
  Days { first: range.earliest else -far, last: range.latest else far }
}

// Entry 0 has events 0 and 1, and so on. The exhibitions come after the entries.
pub data Event { date: Date?, written: Days, known: Days, is_disputed: Bool }

pub data Model {
  work: Work,
  events: List<Event>,

  // Says whether one event can't be later than another, by way of undisputed events alone.
  ties: List<List<Bool>>,
}

pub fn Model.of(work: Work) -> Model {
  spans = work.entries.map(entry => entry.span) + work.exhibitions.map(shown => shown.span)
  written_dates = spans.flat_map(span => [span.start, span.end])
  written = written_dates.map(date => Days.of(date))
  steps = steps_of(work)
  all_ties = ties_of(steps, written.size)
  disputed = List.filled_by(written.size, event => {
    days = days_left(event, written, all_ties)
    days.first > days.last
  })

  ties = ties_of(steps.filter(step => not disputed[step.0] and not disputed[step.1]), written.size)
  events = List.filled_by(written.size, event => Event {
    date: written_dates[event],
    written: written[event],
    known: days_left(event, written, ties),
    is_disputed: disputed[event],
  })

  Model { work, events, ties }
}

fn days_left(event: Size, written: [Days], ties: [List<Bool>]) -> Days {
  var days = written[event]
  for other, limits in written {
    if ties[other][event] { days.first = max(days.first, limits.first) }
    if ties[event][other] { days.last = min(days.last, limits.last) }
  }

  days
}

// By the rule, the first event can't be later than the second.
pub type Step = (Int, Int, Rule)

pub fn steps_of(work: Work) -> List<Step> {
  var steps = List<Step>()
  for index, entry in work.entries {
    (start, end) = (2 * index, 2 * index + 1)
    steps.push((start, end, :holding))
    if index == 0 { continue }
    if entry.link == :gap {
      steps.push((2 * last_before(work, index) + 1, start, :sequence))
      continue
    }

    if entry.role == :owner or work.entries[index - 1].role == :dealer {
      steps.extend([(start - 1, start, :sequence), (start, start - 1, :transfer)])
    }

    owner = owner_before(work, index) else continue
    if entry.role == :dealer {
      steps.extend([(2 * owner, start, :sequence), (end, 2 * owner + 1, :consignment)])
    } else if owner < index - 1 {
      steps.extend([(2 * owner + 1, start, :sequence), (start, 2 * owner + 1, :consignment)])
    }
  }

  for index in 0..work.exhibitions.size {
    opening = 2 * (work.entries.size + index)
    steps.push((opening, opening + 1, :exhibition))
    if lenders_of(work, index) is [position] {
      steps.extend([(2 * position, opening, :loan), (opening + 1, 2 * position + 1, :loan)])
    }
  }

  steps
}

// Follows every chain of steps.
pub fn ties_of(steps: [Step], event_count: Size) -> List<List<Bool>> {
  var ties = List.filled(event_count, List.filled(event_count, false))
  for step in steps { ties[step.0][step.1] = true }
  for middle in 0..event_count {
    for first in 0..event_count {
      if not ties[first][middle] { continue }
      for second in 0..event_count {
        if ties[middle][second] { ties[first][second] = true }
      }
    }
  }

  ties
}

pub fn owner_before(work: Work, index: Int) -> Int? {
  if work.entries[index].link == :gap { return none }
  if work.entries[index - 1].role == :owner { index - 1 } else { owner_before(work, index - 1) }
}

// The entry whose time ends last before this gap.
fn last_before(work: Work, next: Int) -> Int {
  if work.entries[next - 1].role == :owner { return next - 1 }
  owner_before(work, next - 1) else (next - 1)
}

// Of the drawn names, only "Unknown" is anonymous.
fn is_identified(work: Work, exhibition: Int) -> Bool {
  work.exhibitions[exhibition].lender is some(name) and name != "Unknown"
}

pub fn is_unnamed_owner(entry: Entry) -> Bool {
  entry.role == :owner and entry.name is "Unknown" | "Probably Eve"
}

pub fn lenders_of(work: Work, exhibition: Int) -> List<Int> {
  if not is_identified(work, exhibition) { return [] }
  List
    .filled_by(work.entries.size, index => index)
    .filter(index => work.entries[index].name == work.exhibitions[exhibition].lender)
}

// The dates on each side of the gap before this entry, unless one is disputed.
pub fn Model.gap_sides(self, next: Int) -> (Days, Days)? {
  before = @events[2 * last_before(@work, next) + 1]
  after = @events[2 * next]
  if before.is_disputed or after.is_disputed { none } else { (before.known, after.known) }
}

pub fn Model.is_direct(self, index: Int) -> Bool {
  @work.entries.get(index)?.link == :direct and not @events[2 * index].is_disputed
}

pub fn Model.sighting(self, exhibition: Int) -> Sighting? {
  opening = @events[2 * (@work.entries.size + exhibition)]
  closing = @events[2 * (@work.entries.size + exhibition) + 1]
  lenders = lenders_of(@work, exhibition)
  if opening.is_disputed or closing.is_disputed or lenders.size == 1 { return none }

  open = Days { first: opening.known.last, last: closing.known.first }
  if lenders.size > 1 {
    may_fit = lenders.any(first => {
      var end = first + 1
      while lenders.has(end) and @is_direct(end) { end += 1 }
      together = lenders.filter(position => first <= position < end)
      together.any(position => @events[2 * position].known.first <= open.first)
        and together.any(position => open.last <= @events[2 * position + 1].known.last)
    })

    return if may_fit { none } else { :outside_lender_entries }
  }

  if is_identified(@work, exhibition) {
    for first in 0..@work.entries.size {
      if @owners_during(open, first) is some(last) { return :lender_left_out(first, last) }
    }
  }

  for next in 1..@work.entries.size {
    if @work.entries[next].link == :direct { continue }
    (before, after) = @gap_sides(next) else continue
    if is_open_between(open, before.last, after.first) { return :in_gap(next) }
  }

  none
}

// Goes on from the named owner `first` by direct transfers, and stops before an unnamed one. If the
// exhibition was open while those owners had the work, this returns the last of them.
fn Model.owners_during(self, open: Days, first: Int) -> Int? {
  if @work.entries[first].role == :dealer or is_unnamed_owner(@work.entries[first]) { return none }
  var end = first + 1
  while @is_direct(end) and not is_unnamed_owner(@work.entries[end]) { end += 1 }
  last = try @work.entries[..end].find_last_where(entry => entry.role == :owner)

  trusted = @events[2 * first..2 * end].filter(event => not event.is_disputed)
  began_by = try (trusted + [@events[2 * first]]).map(event => event.known.last).min()
  lasted_until = try (trusted + [@events[2 * last + 1]]).map(event => event.known.first).max()
  if is_open_between(open, began_by, lasted_until) { last } else { none }
}

// The exhibition had opened by `open.first`, and didn't close before `open.last`.
fn is_open_between(open: Days, after: Int, before: Int) -> Bool {
  after + 1 < before and open.first < before and after < open.last
}

test "disputes and narrowed dates are the model's" {
  model = Model.of(draw_work(each(0..drawn.count)))
  timeline = model.work.timeline()
  findings = timeline.stays.flat_map(stay => [stay.start, stay.end])
    + timeline.showings.flat_map(showing => [showing.opening, showing.closing])

  expect findings.map(finding => finding.is_disputed)
    == model.events.map(event => event.is_disputed)
  expect findings.map(finding => Days {
    first: finding.range.earliest else -far,
    last: finding.range.latest else far,
  }) == model.events.map(event => event.known)
}

test "each exhibition is placed where the model places it" {
  model = Model.of(draw_work(each(0..drawn.count)))
  expect sightings.sightings_of(model.work.timeline())
    == List.filled_by(model.work.exhibitions.size, index => model.sighting(index))
}
