// Checks the audit of each drawn work against a plain version of its rules, which takes the
// narrowed dates from model.tests. Of the audit's code it uses only the wording of a range of days.
import random
import ./audit { Question }
import ./catalogue { Exhibition }
import ./dates { Date, Qualifier, Span }
import ./drawn { draw_work }
import ./model as plain { Days, Model, far, is_unnamed_owner, lenders_of }
import ./ranges { Range }

data Case { model: Model, made: Date?, period: Days, held_by: Text? }

fn draw_case(seed: Size) -> Case {
  var rng = random.new(u64(drawn.count + seed))
  work = draw_work(seed)
  year = 1896 + rng.below(30)
  start = Days.of(Date { year, month: [1, 2, 6, 12][rng.below(4)], day: 1 + rng.below(2) })
  period = Days { first: start.first, last: start.first + [0, 27, 364, 4000][rng.below(4)] }
  made = Date { qualifier: Qualifier.all[rng.below(4)], year: 1896 + rng.below(10) }
  holder = work.entries[max(work.entries.size - 1 - rng.below(4) / 3, 0)]
  Case {
    model: Model.of(work),
    made: if rng.below(3) == 0 { made } else { none },
    period,
    held_by: if rng.below(2) == 0 { holder.name } else { none },
  }
}

// The verdict, and then the lines under it.
fn Case.printed(self) -> List<Text> {
  work = @model.work
  period = Range { earliest: @period.first, latest: @period.last }
  found = audit.of(work.timeline(), @made, Question { period, held_by: @held_by })
  verdict: List<Text> = [found.verdict().label]
  verdict + lines_of(found, work.entries, work.exhibitions)
}

fn cut(first: Int, last: Int, period: Days) -> Days? {
  days = Days { first: max(first, period.first), last: min(last, period.last) }
  if days.first <= days.last { days } else { none }
}

fn worded(days: Days) -> Text {
  Range { earliest: days.first, latest: days.last }.describe_stretch()
}

fn Case.expected(self) -> List<Text> {
  model = @model
  is_left_out = List
    .filled_by(model.work.exhibitions.size, index => model.sighting(index))
    .any(found => found is some(:lender_left_out(_, _) | :outside_lender_entries))
  if is_left_out or model.events.any(event => event.is_disputed) {
    return ["UNCHECKED", "Its records contradict each other."]
  }

  first_day = Days.of(@made).first
  if model.events.any(event => event.written.last < first_day) {
    return ["UNCHECKED", "It has a record from before it was made."]
  }

  period = cut(first_day, far, @period) else return ["NOT YET MADE"]
  var holders = List<Text>(), named: List<Int> = [-1]
  for index, entry in model.work.entries {
    if entry.role == :owner and not is_unnamed_owner(entry) { named.push(index) }
    (start, end) = (model.events[2 * index].known, model.events[2 * index + 1].known)
    if cut(start.first, end.last, period) is none { continue }
    label = if entry.role == :owner { "Owner" } else { "Dealer, not owner" }
    place = if entry.place.is_empty() { "" } else { ", {entry.place}" }
    holders.push("  {index + 1}. {label}: {entry.name}{place}")
  }

  named.push(model.work.entries.size)
  var holes = List<Text>()
  for at in 1..named.size {
    holes.append(@expected_hole(named[at - 1], named[at], period))
  }

  var lines: List<Text> = ["DOCUMENTED"]
  if not holes.is_empty() { lines = ["UNCERTAIN"] }
  if holes.any(line => line.starts_with("  certainly: ")) { lines = ["UNDOCUMENTED"] }
  if not holders.is_empty() { lines.push("May have had it then:") }
  lines + holders + holes
}

// A position that's outside the line stands for an open end.
fn Case.expected_hole(self, previous: Int, next: Int, period: Days) -> List<Text> {
  entries = @model.work.entries
  var from = "its making", start = Days { first: -far, last: -far }
  var to = "today", end = Days { first: far, last: far }
  if previous >= 0 {
    from = "{entries[previous].name} (entry {previous + 1})"
    start = @model.events[2 * previous + 1].known
  }

  if next < entries.size {
    to = "{entries[next].name} (entry {next + 1})"
    end = @model.events[2 * next].known
    is_separated =
      entries[previous + 1..=next].any(entry => entry.link == :gap or is_unnamed_owner(entry))
    if previous >= 0 and not is_separated { return [] }
  }

  possible = cut(start.first, end.last, period) else return []
  is_current = previous == entries.size - 1
    and entries[previous].name == @held_by
    and entries[previous].span.end is none
  leads = @expected_leads(possible, if is_current { @unbroken_starts() } else { [] })
  if is_current and leads.is_empty() { return [] }

  var lines: List<Text> = ["No named owner between {from} and {to}:"]
  if cut(start.last + 1, end.first - 1, period) is some(certain) {
    lines.push("  certainly: {worded(certain)}")
  }

  lines.push("  possibly: {worded(possible)}")
  lines + leads
}

// The last day of the narrowed start of each named owner that no gap or unnamed owner comes after.
fn Case.unbroken_starts(self) -> List<Int> {
  entries = @model.work.entries
  var starts = List<Int>()
  for index, entry in entries {
    if entry.role == :dealer or is_unnamed_owner(entry) { continue }
    if entries[index + 1..].any(later => later.link == :gap or is_unnamed_owner(later)) { continue }
    starts.push(@model.events[2 * index].known.last)
  }

  starts
}

// A loan that must have ended after any of the `starts` is a lead too.
fn Case.expected_leads(self, possible: Days, starts: [Int]) -> List<Text> {
  var lines = List<Text>()
  for index, shown in @model.work.exhibitions {
    lender = shown.lender else continue
    if lender == "Unknown" or not lenders_of(@model.work, index).is_empty() { continue }
    written = [shown.span.start, shown.span.end].filter(date => date is not none)
    (first, last) = (Days.of(written[0]).first, Days.of(written[written.size - 1]).last)
    closing = @model.events[2 * (@model.work.entries.size + index) + 1].known
    is_late = starts.any(start => start < closing.first)
    if cut(first, last, possible) is none and not is_late { continue }
    when = shown.span.describe()
    lines.push("  lead: {lender} lent it to {shown.title}, {when} (exhibition {index + 1})")
  }

  lines
}

test "every line of the audit says what the model does" {
  case = draw_case(each(0..drawn.count))
  expect case.printed() == case.expected()
}

// Few of those have both a current owner and an outsider's loan, so each of these does. The period
// is later than the loan, and most starts are left out, so that the loan is seldom a contradiction.
fn draw_held_case(seed: Size) -> Case {
  var rng = random.new(u64(drawn.count + seed)), work = draw_work(seed)
  for edit entry in work.entries {
    entry.span.end = none
    if rng.below(2) == 0 { entry.span.start = none }
  }

  year = 1895 + rng.below(30)
  var span = Span {
    start: drawn.draw_date(edit rng, year),
    end: drawn.draw_date(edit rng, year + 2),
  }

  if span == Span {} { span.start = Date { year } }
  work.exhibitions = [Exhibition { title: "Salon", span, lender: "Zed" }]
  held_by = work.entries.last()?.name
  Case { model: Model.of(work), made: none, period: Days.of(Date { year: 2100 }), held_by }
}

test "an outsider's loan keeps the hole after the current owner just when the model says so" {
  case = draw_held_case(each(0..drawn.count))
  expect case.printed() == case.expected()
}

test "many of those loans are leads, and many leave the work documented" {
  pages = List.filled_by(drawn.count, seed => draw_held_case(seed).printed())
  expect pages.count(page => page[0] == "DOCUMENTED") >= 100
  expect pages.count(page => page.any(line => line.starts_with("  lead: "))) >= 100
}

test "the drawn audits have every kind of line" {
  cases = List.filled_by(drawn.count, seed => draw_case(seed))
  pages = cases.map(case => "\n" + case.printed().join("\n"))
  kinds = [
    "\nDOCUMENTED",
    "\nUNCERTAIN",
    "\nUNDOCUMENTED",
    "\nNOT YET MADE",
    "contradict each other",
    "before it was made",
    "Dealer, not owner",
    "its making and today",
    "(entry 1) and Ada (entry 3)",
    "lead: ",
  ]

  expect kinds.filter(kind => pages.count(page => page.contains(kind)) < 10) == []
  expect cases.count(case => case.printed() != Case { ..case, held_by: none }.printed()) >= 10
}
