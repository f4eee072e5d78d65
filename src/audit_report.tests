// Checks the audit of each drawn work against a plain version of its rules, which takes the
// narrowed dates from model.tests. Of the audit's code it uses only the wording of a range of days.
import random
import ./audit { Question }
import ./dates { Date, Qualifier }
import ./drawn { draw_work }
import ./model as plain { Days, Model, far, is_unnamed_owner, lenders_of }
import ./ranges { Range }

data Case { model: Model, made: Date?, period: Days, held_by: Text? }

fn draw_case(seed: Size) -> Case {
  var rng = random.new(u64(drawn.count + seed))
  work = draw_work(seed)
  year = 1896 + rng.below(30)
  start = Days.of(Date { year, month: [1, 2, 6, 12][rng.below(4)], day: 1 + rng.below(2) })
  period = Days { first: start.first, last: start.first + [0, 27, 364, 4000][rng.below(4)] }
  made = Date { qualifier: Qualifier.all[rng.below(4)], year: 1896 + rng.below(10) }
  holder = work.entries[max(work.entries.size - 1 - rng.below(4) / 3, 0)]
  Case {
    model: Model.of(work),
    made: if rng.below(3) == 0 { made } else { none },
    period,
    held_by: if rng.below(2) == 0 { holder.name } else { none },
  }
}

// The verdict, and then the lines under it.
fn Case.printed(self) -> List<Text> {
  work = @model.work
  period = Range { earliest: @period.first, latest: @period.last }
  found = audit.of(work.timeline(), @made, Question { period, held_by: @held_by })
  verdict: List<Text> = [found.verdict().label]
  verdict + lines_of(found, work.entries, work.exhibitions)
}

fn cut(first: Int, last: Int, period: Days) -> Days? {
  days = Days { first: max(first, period.first), last: min(last, period.last) }
  if days.first <= days.last { days } else { none }
}

fn worded(days: Days) -> Text {
  Range { earliest: days.first, latest: days.last }.describe_stretch()
}

fn Case.expected(self) -> List<Text> {
  model = @model
  is_left_out = List
    .filled_by(model.work.exhibitions.size, index => model.sighting(index))
    .any(found => found is some(:lender_left_out(_, _) | :outside_lender_entries))
  if is_left_out or model.events.any(event => event.is_disputed) {
    return ["UNCHECKED", "Its records contradict each other."]
  }

  first_day = Days.of(@made).first
  if model.events.any(event => event.written.last < first_day) {
    return ["UNCHECKED", "It has a record from before it was made."]
  }

  period = cut(first_day, far, @period) else return ["NOT YET MADE"]
  var holders = List<Text>(), named: List<Int> = [-1]
  for index, entry in model.work.entries {
    if entry.role == :owner and not is_unnamed_owner(entry) { named.push(index) }
    (start, end) = (model.events[2 * index].known, model.events[2 * index + 1].known)
    if cut(start.first, end.last, period) is none { continue }
    label = if entry.role == :owner { "Owner" } else { "Dealer, not owner" }
    place = if entry.place.is_empty() { "" } else { ", {entry.place}" }
    holders.push("  {index + 1}. {label}: {entry.name}{place}")
  }

  named.push(model.work.entries.size)
  var holes = List<Text>()
  for at in 1..named.size {
    holes.append(@expected_hole(named[at - 1], named[at], period))
  }

  var lines: List<Text> = ["DOCUMENTED"]
  if not holes.is_empty() { lines = ["UNCERTAIN"] }
  if holes.any(line => line.starts_with("  certainly: ")) { lines = ["UNDOCUMENTED"] }
  if not holders.is_empty() { lines.push("May have had it then:") }
  lines + holders + holes
}

// A position that's outside the line stands for an open end.
fn Case.expected_hole(self, previous: Int, next: Int, period: Days) -> List<Text> {
  entries = @model.work.entries
  var from = "its making", start = Days { first: -far, last: -far }
  var to = "today", end = Days { first: far, last: far }
  if previous >= 0 {
    from = "{entries[previous].name} (entry {previous + 1})"
    start = @model.events[2 * previous + 1].known
  }

  if next < entries.size {
    to = "{entries[next].name} (entry {next + 1})"
    end = @model.events[2 * next].known
    is_separated =
      entries[previous + 1..=next].any(entry => entry.link == :gap or is_unnamed_owner(entry))
    if previous >= 0 and not is_separated { return [] }
  }

  possible = cut(start.first, end.last, period) else return []
  is_current = previous == entries.size - 1
    and entries[previous].name == @held_by
    and entries[previous].span.end is none
  leads =
    @expected_leads(possible, if is_current { @model.events[2 * previous].known.last } else { far })
  if is_current and leads.is_empty() { return [] }

  var lines: List<Text> = ["No named owner between {from} and {to}:"]
  if cut(start.last + 1, end.first - 1, period) is some(certain) {
    lines.push("  certainly: {worded(certain)}")
  }

  lines.push("  possibly: {worded(possible)}")
  lines + leads
}

// A loan that's wholly after the day `since` is a lead too.
fn Case.expected_leads(self, possible: Days, since: Int) -> List<Text> {
  var lines = List<Text>()
  for index, shown in @model.work.exhibitions {
    lender = shown.lender else continue
    if lender == "Unknown" or not lenders_of(@model.work, index).is_empty() { continue }
    written = [shown.span.start, shown.span.end].filter(date => date is not none)
    (first, last) = (Days.of(written[0]).first, Days.of(written[written.size - 1]).last)
    if cut(first, last, possible) is none and first <= since { continue }
    when = shown.span.describe()
    lines.push("  lead: {lender} lent it to {shown.title}, {when} (exhibition {index + 1})")
  }

  lines
}

test "every line of the audit says what the model does" {
  case = draw_case(each(0..drawn.count))
  expect case.printed() == case.expected()
}

test "the drawn audits have every kind of line" {
  cases = List.filled_by(drawn.count, seed => draw_case(seed))
  pages = cases.map(case => "\n" + case.printed().join("\n"))
  kinds = [
    "\nDOCUMENTED",
    "\nUNCERTAIN",
    "\nUNDOCUMENTED",
    "\nNOT YET MADE",
    "contradict each other",
    "before it was made",
    "Dealer, not owner",
    "its making and today",
    "(entry 1) and Ada (entry 3)",
    "lead: ",
  ]

  expect kinds.filter(kind => pages.count(page => page.contains(kind)) < 10) == []
  expect cases.count(case => case.printed() != Case { ..case, held_by: none }.printed()) >= 10
}
