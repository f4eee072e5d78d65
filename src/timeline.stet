// Puts together all that a work's records say.
import ./catalogue { Exhibition }
import ./dates
import ./entries { Entry }
import ./events
import ./history
import ./loans { Lender }
import ./narrowing { Contradiction, Finding }
import ./ranges { Range }

// How the work came to an entry. It's `disputed` if the line has a semicolon, but the day of the
// transfer is in a contradiction, so that there may be a gap after all.
pub type Arrival = first | direct | disputed | gap

// An entry, and what's known of its dates.
pub data Stay { entry: Entry, arrival: Arrival, start: Finding, end: Finding }

pub data Showing { exhibition: Exhibition, lender: Lender, opening: Finding, closing: Finding }

pub type Timeline {
  pub readonly stays: List<Stay>,
  pub readonly showings: List<Showing>,
  pub readonly contradictions: List<Contradiction>,
}
  // **Without a contradiction, every semicolon is a direct transfer.**
  claim if @contradictions.is_empty() {
    every at in 1..@stays.size {
      if @stays[at].entry.link == :direct { @stays[at].arrival is :direct }
    }
  }

pub fn build(entries: [Entry], exhibitions: [Exhibition]) -> Timeline {
  // **No dealer becomes an owner,** since every entry is kept as it was read.
  claim result.stays.size == entries.size
  claim every index, stay in result.stays { stay.entry == entries[index] }

  // **No gap becomes a transfer,** whatever the dates are.
  claim every index, stay in result.stays {
    if index > 0 { (stay.arrival is :gap) == (entries[index].link == :gap) }
  }

  claim every stay in result.stays {
    if stay.start.is_disputed { stay.arrival is not :direct }
  }

  claim every index, stay in result.stays {
    (stay.arrival is :first) == (index == 0)
      and (if stay.arrival is :disputed { stay.start.is_disputed })
  }

  // **Each entry's dates stay inside those that are written for it.**
  claim every stay in result.stays {
    stay.start.range.is_inside(dates.range_of(stay.entry.span.start))
      and stay.end.range.is_inside(dates.range_of(stay.entry.span.end))
  }

  // **Each exhibition is kept,** with the entry that lent it.
  claim result.showings.size == exhibitions.size
  claim every index, showing in result.showings {
    showing.exhibition == exhibitions[index]
      and loans.is_lender_of(showing.lender, exhibitions[index], entries)
  }

  // **Each end that moved names its evidence,** which is an undisputed date with that very limit.
  claim every event, finding in result.findings() {
    finding.range.is_inside(result.written()[event])
      and narrowing.names_evidence(finding, event, result.written())
      and narrowing.is_apart_from_disputes(event, result.findings(), result.written())
  }

  // **The line and the loans alone put that evidence on the right side of the date,** and put the
  // two dates of a contradiction in the order that it says.
  claim every days: [Int] {
    if result.is_in_order(days, entries) {
      (every event, finding in result.findings() {
        narrowing.is_evidence_in_order(finding, event, days)
      })
        and every found in result.contradictions {
          narrowing.is_no_later(found.first, found.second, days)
        }
    }
  }

  claim every found in result.contradictions { narrowing.is_backward(found, result.written()) }

  // **No history that the records allow is ruled out, or disputed.**
  claim every days: [Int] {
    if result.is_possible(days, entries) {
      result.contradictions.is_empty() and every event, finding in result.findings() {
        finding.range.allows(days[event]) and not finding.is_disputed
      }
    }
  }

  // So what coverage.stet and sightings.stet prove is true of each such history.
  claim every days: [Int] {
    if result.is_possible(days, entries) { fits_stays(days, result.stays) }
  }

  // **No contradiction is missed, and no range could be narrower.**
  claim if result.contradictions.is_empty() {
    result.is_possible(narrowing.first_days(result.findings()), entries)
      and result.is_possible(narrowing.last_days(result.findings()), entries)
  }

  spans = entries.map(entry => entry.span) + exhibitions.map(exhibition => exhibition.span)
  lenders = loans.find_lenders(entries, exhibitions)
  orders = events.line_orders(entries) + loans.orders(lenders, first_span: entries.size)
  written = events.written_ranges(spans)
  narrowed = narrowing.narrow(written, orders)
  stays = List.filled_by(entries.size, index => {
    start = narrowed.findings[events.start_of(index)]
    end = narrowed.findings[events.end_of(index)]
    Stay { entry: entries[index], arrival: arrival_of(index, entries[index], start), start, end }
  })

  showings = List.filled_by(exhibitions.size, index => Showing {
    exhibition: exhibitions[index],
    lender: lenders[index],
    opening: narrowed.findings[events.start_of(entries.size + index)],
    closing: narrowed.findings[events.end_of(entries.size + index)],
  })

  spec findings = narrowed.findings
  timeline = Timeline { stays, showings, contradictions: narrowed.contradictions }
  prove timeline.findings() == findings
  prove timeline.written() == written
  prove every days: [Int] {
    timeline.is_in_order(days, entries)
      == (days.size == written.size and narrowing.keeps_orders(days, orders))
  }

  timeline
}

fn arrival_of(index: Size, entry: Entry, start: Finding) -> Arrival {
  if index == 0 { return :first }
  if entry.link == :gap { :gap } else if start.is_disputed { :disputed } else { :direct }
}

// The terms below are for claims. They number the events as history.stet does.
pub spec fn Timeline.event_count(self) -> Int { 2 * (@stays.size + @showings.size) }

pub spec fn Timeline.findings(self) -> [Finding] {
  range_list(0, @event_count()).map(event => @finding(event))
}

spec fn Timeline.finding(self, event: Int) -> Finding {
  if @stays.get(event / 2) is some(stay) {
    return if event % 2 == 0 { stay.start } else { stay.end }
  }

  showing = @showings.get(event / 2 - @stays.size) else return Finding { range: Range {} }
  if event % 2 == 0 { showing.opening } else { showing.closing }
}

// The range that's written for each event.
pub spec fn Timeline.written(self) -> [Range] {
  range_list(0, @event_count()).map(event => dates.range_of(@date(event)))
}

spec fn Timeline.date(self, event: Int) -> dates.Date? {
  span = if @stays.get(event / 2) is some(stay) {
    stay.entry.span
  } else {
    (try @showings.get(event / 2 - @stays.size)).exhibition.span
  }

  if event % 2 == 0 { span.start } else { span.end }
}

spec fn Timeline.lenders(self) -> [Lender] { @showings.map(showing => showing.lender) }

// The days fit the line's punctuation and the loans, whatever dates are written.
pub spec fn Timeline.is_in_order(self, days: [Int], entries: [Entry]) -> Bool {
  days.size == @event_count()
    and history.fits_line(days, entries)
    and loans.fits_loans(days, @lenders(), entries.size)
}

// The days fit all that the records say.
pub spec fn Timeline.is_possible(self, days: [Int], entries: [Entry]) -> Bool {
  @is_in_order(days, entries) and every event, range in @written() { range.allows(days[event]) }
}

pub spec fn entries_of(stays: [Stay]) -> [Entry] { stays.map(stay => stay.entry) }

// The days fit the line's punctuation, and all that's shown for each entry.
pub spec fn fits_stays(days: [Int], stays: [Stay]) -> Bool {
  history.fits_line(days, entries_of(stays)) and every index, stay in stays {
    (if stay.arrival is :direct { stay.entry.link == :direct })
      and stay.start.range.allows(history.began(index, days))
      and stay.end.range.allows(history.ended(index, days))
  }
}
