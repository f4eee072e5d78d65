// Draws small works whose records overlap, tie and often contradict each other.
import random
import ./catalogue { Exhibition }
import ./dates { Date, Qualifier, Span }
import ./entries { Entry, Link }
import ./phrases { Manner }
import ./samples { loan, timeline_of }
import ./timeline { Timeline }

pub data Work { entries: List<Entry>, exhibitions: List<Exhibition> }

// Some names repeat, one is doubted, one is anonymous, and the last is never in the line.
const names: List<Text> = ["Ada", "Ben", "Cy", "Dee", "Probably Eve", "Unknown", "Flo", "Zed"]

// Tests draw this many, and page.tests checks that they have every kind of line.
pub const count = 5000

pub fn draw_work(seed: Size) -> Work {
  var rng = random.new(u64(seed)), work = Work { entries: [], exhibitions: [] }
  pace = 1 + rng.below(12)  // Each entry lasts about this many years.
  var starts = List<Int>(), now = 1900
  for index in 0..=rng.below(6) {
    link: Link = if index == 0 or rng.below(3) == 0 { :gap } else { :direct }
    if link == :gap { now += pace * rng.below(3) }
    starts.push(now)
    work.entries.push(Entry {
      name: names[rng.below(names.size - 1)],
      place: if rng.below(4) == 0 { "Ghent" } else { "" },
      role: if rng.below(3) == 0 { :dealer } else { :owner },
      link,
      span: Span { start: draw_date(edit rng, now), end: draw_date(edit rng, now + pace) },
    })

    now += pace
  }

  for index in 0..rng.below(4) {
    near = rng.below(starts.size)
    year = starts[near] + rng.below(pace + 1) - if rng.below(4) == 0 { pace } else { 0 }
    var span = Span { start: draw_date(edit rng, year), end: draw_date(edit rng, year) }
    if span == Span {} { span.start = Date { year } }

    var exhibition = Exhibition { title: "Salon {index}", span }
    match rng.below(5) {
      0 => {}
      1 | 2 => exhibition.lender = names[names.size - 1 - rng.below(3)]
      else => exhibition.lender = work.entries[near].name
    }

    work.exhibitions.push(exhibition)
  }

  for edit entry in work.entries {
    if entry.role == :owner and rng.below(3) == 0 { entry.manner = Manner.all[rng.below(4)] }
  }

  work
}

// A date that's true of this year, or now and then one that's far off. Half of them aren't written.
pub fn draw_date(edit rng: random.Rng, near: Int) -> Date? {
  if rng.below(2) == 0 { return none }
  qualifier = Qualifier.all[rng.below(4)]
  offset = match qualifier {
    :exact => 0
    :before => 1 + rng.below(3)
    :after => -1 - rng.below(3)
    :around => rng.below(5) - 2
  }

  year = near + offset + if rng.below(12) == 0 { rng.below(41) - 20 } else { 0 }
  month = [1, 2, 6, 12][rng.below(4)]
  match rng.below(6) {
    0 => Date { qualifier, year, month }
    1 => Date { qualifier, year, month, day: [1, 2, 27, 28][rng.below(4)] }
    else => Date { qualifier, year }
  }
}

// Writes the work as a catalogue, and has the program read that.
pub fn Work.timeline(self) -> Timeline {
  var line = ""
  for index, entry in @entries {
    if index > 0 {
      line.add(if entry.link == :direct { "; " } else { ". " })
    }

    var fields = copy entry.name
    if entry.manner is some(manner) { fields = "{manner.phrase} {fields}" }
    if not entry.place.is_empty() { fields.add(", {entry.place}") }
    if entry.span != Span {} { fields.add(", {entry.span.describe()}") }
    line.add(if entry.role == :dealer { "[{fields}]" } else { fields })
  }

  timeline_of(
    line,
    @exhibitions.map(shown => loan(shown.span.describe(), shown.lender, shown.title)),
  )
}
