// Reads the printed page of each drawn work as a person would, and checks every line of it against
// the model. Where two records are equally good evidence, the page may cite either.
import ./dates
import ./drawn { draw_work }
import ./model as plain { Days, Model, far, lenders_of, owner_before, steps_of, ties_of }
import ./narrowing { Rule }
import ./phrases { Manner }
import ./report

type Page { lines: List<Text>, at: Size = 0 }

// Moves past the next line if it begins like this, and returns the rest of it.
fn Page.line_after(edit self, prefix: Str) -> Text? {
  rest: Text = try (try @lines.get(@at)).strip_prefix(prefix)
  @at += 1
  rest
}

fn Page.expect_prefix(edit self, prefix: Str) -> Text {
  expect @lines.get(@at).map(line => line.first_bytes(prefix.size)) == prefix
  @line_after(prefix) else panic("just checked")
}

fn Page.expect_line(edit self, line: Str) {
  expect @lines.get(@at) == line
  @at += 1
}

// Reads "1920", "May 1920" or "2 May 1920".
fn period(text: Str) -> Days {
  date = dates.read_span(text)?.start else panic("not a date")
  expect date.qualifier == :exact and date.describe() == text
  Days.of(date)
}

// Reads a range in any of the page's wordings.
fn days_in(text: Str) -> Days {
  if text is "unknown" | "any time" { return Days { first: -far, last: far } }
  if (text.strip_suffix(" or later") else text.strip_suffix(" onwards")) is some(start) {
    return Days { first: period(start).first, last: far }
  }

  if (text.strip_suffix(" or earlier") else text.strip_prefix("up to ")) is some(end) {
    return Days { first: -far, last: period(end).last }
  }

  (start, end) = if text.strip_prefix("between ") is some(both) {
    both.cut_text(" and ")
  } else {
    text.cut_text(" to ")
  }

  Days { first: period(start).first, last: period(end else start).last }
}

// What the page has to say when it cites this event's record.
fn citation(model: Model, event: Int) -> Text? {
  date = try model.events[event].date
  preposition = if date.qualifier != :exact { "" } else if date.day is none { "in " } else { "on " }
  when = preposition + date.describe()
  if model.work.entries.get(event / 2) is some(entry) {
    verbs = if entry.role == :owner {
      ["acquired it", "parted with it"]
    } else {
      ["took it in", "passed it on"]
    }

    return "{entry.name} {verbs[event % 2]} {when} (entry {event / 2 + 1})"
  }

  index = event / 2 - model.work.entries.size
  shown = model.work.exhibitions[index]
  loan = if shown.lender is some(name) { "{name} lent it to" } else { "it was shown at" }
  verb = if shown.span.end is none { "" } else { [", which opened", ", which closed"][event % 2] }
  "{loan} {shown.title}{verb} {when} (exhibition {index + 1})"
}

// Finds the event whose record this text states.
fn cited_event(model: Model, text: Str) -> Int {
  citations = List.filled_by(model.events.size, event => citation(model, event) else "")
  expect citations.has(text)
  citations.find(text) else panic("just checked")
}

fn Page.expect_date(edit self, model: Model, event: Int) {
  this = model.events[event]
  line = @expect_prefix(["   from   ", "   until  "][event % 2])
  expect line.ends_with(" DISPUTED") == this.is_disputed

  (range, note) = line.trim_suffix(" DISPUTED").cut_text(" (")
  expect days_in(range) == this.known
  expect note == match this.date {
    none => if this.known == this.written { none } else { "no date is written)" }
    some(date) => {
      is_as_written = date.qualifier == :exact and range == date.describe()
      if is_as_written { none } else { "written: {date.describe()})" }
    }
  }

  @expect_evidence(model, event)
}

// Each end that moved cites a record that has that very limit, and is tied to this date.
fn Page.expect_evidence(edit self, model: Model, event: Int) {
  this = model.events[event]
  both = @line_after("            since ")
  expect both is none
    or (this.known.first != this.written.first and this.known.last != this.written.last)

  if this.known.first != this.written.first {
    source = cited_event(
      model,
      both else @expect_reason("not before", days => days.first == this.known.first),
    )
    expect model.events[source].written.first == this.known.first
    expect model.ties[source][event]
  }

  if this.known.last != this.written.last {
    source = cited_event(
      model,
      both else @expect_reason("not after", days => days.last == this.known.last),
    )
    expect model.events[source].written.last == this.known.last
    expect model.ties[event][source]
  }
}

// Reads a line such as "not before 1920, since …", and returns the record that it cites.
fn Page.expect_reason(edit self, side: Str, is_right: fn(Days) -> Bool) -> Text {
  line = @expect_prefix("            {side} ")
  (limit, record) = line.cut_text(", since ")
  expect is_right(period(limit))
  record else ""
}

// What the line above an entry gains from its phrase, which goes in place of the star.
fn addition(manner: Manner?, pattern: Str) -> Text {
  known = manner else return ""
  pattern.replace("*", match known {
    :descent => "by descent"
    :sale => "by sale"
    :gift => "by gift"
    :bequest => "by bequest"
  })
}

fn Page.expect_gap(edit self, model: Model, next: Int) {
  entry = model.work.entries[next]
  how = addition(entry.manner, ", except that it came *")
  @expect_line(": GAP. Nothing records how it reached {entry.name}{how}.")
  (before, after) = model.gap_sides(next) else {
    @expect_line(":   Its length is unknown, since a date beside it is disputed.")
    return
  }

  certain = Days { first: before.last + 1, last: after.first - 1 }
  if certain.first <= certain.last {
    expect days_in(@expect_prefix(":   certainly undocumented: ")) == certain
  }

  expect days_in(@expect_prefix(":   possibly undocumented: "))
    == Days { first: before.first, last: after.last }
}

fn Page.expect_entry(edit self, model: Model, index: Int) {
  entry = model.work.entries[index]
  if index == 0 {
    how = addition(entry.manner, ", except that it came *")
    @expect_line("Nothing is recorded before this{how}.")
  } else if entry.link == :gap {
    @expect_gap(model, index)
  } else if model.is_direct(index) {
    @expect_line("| direct transfer" + addition(entry.manner, ", *"))
  } else {
    @expect_line(
      "? The line has a semicolon here, but the date is disputed, so there may be a gap."
        + addition(entry.manner, " It came *.")
    )
  }

  label = if entry.role == :owner { "Owner" } else { "Dealer, not owner" }
  place = if entry.place.is_empty() { "" } else { ", {entry.place}" }
  @expect_line("{index + 1}. {label}: {entry.name}{place}")
  @expect_date(model, 2 * index)
  @expect_date(model, 2 * index + 1)
  if entry.role == :owner { return }

  @expect_line(match owner_before(model.work, index) {
    none => "   The line doesn't say who owned it then."
    some(owner) =>
      "   By the line, {model.work.entries[owner].name} (entry {owner + 1}) still owned it."
  })
}

fn Page.expect_exhibition(edit self, model: Model, index: Int) {
  shown = model.work.exhibitions[index]
  opening = 2 * (model.work.entries.size + index)
  is_disputed = model.events[opening..opening + 2].any(event => event.is_disputed)
  mark = if is_disputed { " DISPUTED" } else { "" }
  @expect_line("Exhibition {index + 1}: {shown.title}, {shown.span.describe()}{mark}")

  lenders = lenders_of(model.work, index)
  @expect_line(match (shown.lender, lenders.size) {
    (none, _) => "   No lender is named, so it narrows nothing."
    (some("Unknown"), _) => "   Lent by Unknown, who isn't identified, so it narrows nothing."
    (some(name), 0) => "   Lent by {name}, who isn't in the line, so it narrows nothing."
    (some(name), 1) => "   Lent by {name} (entry {lenders[0] + 1})."
    (some(name), _) => "   Lent by {name}, who has more than one entry, so it narrows nothing."
  })

  sighting = model.sighting(index) else return
  @expect_line(match sighting {
    :in_gap(next) => "   It falls in the gap before entry {next + 1}, and doesn't close it."
    :lender_left_out(first, last) => {
      owners = if first == last { "entry {last + 1}" } else { "entries {first + 1} to {last + 1}" }
      "   CONTRADICTION: the line accounts for that time without this lender ({owners})."
    }
    :outside_lender_entries => "   CONTRADICTION: none of this lender's entries covers that time."
  })
}

// Returns the two events of each contradiction.
fn Page.expect_contradictions(edit self, model: Model) -> List<(Int, Int)> {
  var pairs = List<(Int, Int)>()
  while @line_after("CONTRADICTION: ") is some(record) {
    first = cited_event(model, record.trim_suffix(","))
    second = cited_event(model, @expect_prefix("   but ").trim_suffix("."))
    expect model.events[first].written.first > model.events[second].written.last
    expect not pairs.has((first, second))
    pairs.push((first, second))

    @expect_line("   The first can't be later than the second, because:")
    var reasons = List<Text>()
    while @line_after("   - ") is some(reason) { reasons.push(reason) }
    expect_reasons(model, first, second, reasons)
  }

  pairs
}

// The reasons are enough, along with the one that goes without saying, and each is on the way.
fn expect_reasons(model: Model, first: Int, second: Int, reasons: [Text]) {
  steps = steps_of(model.work).filter(step => step.2 == :exhibition or reasons.has(step.2.reason))
  ties = ties_of(steps, model.events.size)
  expect not reasons.is_empty() and ties[first][second]

  on_the_way = steps.filter(step => {
    (step.0 == first or ties[first][step.0]) and (step.1 == second or ties[step.1][second])
  })

  for reason in reasons { expect on_the_way.any(step => step.2.reason == reason) }
}

// Each date is reported against the one that contradicts it most, on either side.
fn expect_worst_reported(model: Model, pairs: [(Int, Int)]) {
  ties = ties_of(steps_of(model.work), model.events.size)
  written = model.events.map(event => event.written)
  for first, from in written {
    for second, to in written {
      if not ties[first][second] or from.first <= to.last { continue }
      expect pairs.any(pair => pair.1 == second and written[pair.0].first >= from.first)
      expect pairs.any(pair => pair.0 == first and written[pair.1].last <= to.last)
    }
  }
}

test "every line of the page says what the model does" {
  model = Model.of(draw_work(each(0..drawn.count)))
  printed = report.of(model.work.timeline())
  var page = Page { lines: printed.lines }
  for index in 0..model.work.entries.size { page.expect_entry(model, index) }
  page.expect_line("Nothing is recorded after this.")
  for index in 0..model.work.exhibitions.size { page.expect_exhibition(model, index) }
  expect_worst_reported(model, page.expect_contradictions(model))
  expect page.lines[page.at..] == []
  expect printed.has_contradiction == page.lines.any(line => line.contains("CONTRADICTION"))
}

test "the drawn works have every kind of line" {
  pages =
    List.filled_by(drawn.count, seed => report.of(draw_work(seed).timeline()).lines.join("\n"))
  kinds = [
    "  since ",
    "not before ",
    "not after ",
    ", which opened",
    ", which closed",
    "it was shown at",
    "certainly undocumented",
    "Its length is unknown",
    "may be a gap",
    "transfer, by ",
    "before this, except",
    "may be a gap. It came",
    "Ada, except that",
    "still owned it",
    "doesn't say who owned",
    "who isn't identified",
    "It falls in the gap",
    "without this lender (entry ",
    "without this lender (entries",
    "none of this lender's",
  ]

  expect kinds.filter(kind => pages.count(page => page.contains(kind)) < 10) == []
  for rule in Rule.all { expect pages.count(page => page.contains(rule.reason)) >= 10 }
  expect pages.count(page => not page.contains("CONTRADICTION")) >= drawn.count / 2
}
