// Puts together all that a work's records say.
import ./catalogue { Exhibition }
import ./dates
import ./entries { Entry }
import ./events
import ./loans { Lender }
import ./narrowing { Contradiction, Finding }

// How the work came to an entry. It's `disputed` if the line has a semicolon, but the day of the
// transfer is in a contradiction, so that there may be a gap after all.
pub type Arrival = first | direct | disputed | gap

// An entry, and what's known of its dates.
pub data Stay { entry: Entry, arrival: Arrival, start: Finding, end: Finding }

pub data Showing { exhibition: Exhibition, lender: Lender, opening: Finding, closing: Finding }

pub data Timeline {
  stays: List<Stay>,
  showings: List<Showing>,
  contradictions: List<Contradiction>,
}

pub fn build(entries: [Entry], exhibitions: [Exhibition]) -> Timeline {
  // **No dealer becomes an owner,** since every entry is kept as it was read.
  claim result.stays.size == entries.size
  claim every index, stay in result.stays { stay.entry == entries[index] }

  // **No gap becomes a transfer,** whatever the dates are.
  claim every index, stay in result.stays {
    if index > 0 { (stay.arrival is :gap) == (entries[index].link == :gap) }
  }

  claim every stay in result.stays {
    if stay.start.is_disputed { stay.arrival is not :direct }
  }

  // **Each entry's dates stay inside those that are written for it.**
  claim every stay in result.stays {
    stay.start.range.is_inside(dates.range_of(stay.entry.span.start))
      and stay.end.range.is_inside(dates.range_of(stay.entry.span.end))
  }

  spans = entries.map(entry => entry.span) + exhibitions.map(exhibition => exhibition.span)
  lenders = loans.find_lenders(entries, exhibitions)
  orders = events.line_orders(entries) + loans.orders(lenders, first_span: entries.size)
  narrowed = narrowing.narrow(events.written_ranges(spans), orders)
  stays = List.filled_by(entries.size, index => {
    start = narrowed.findings[events.start_of(index)]
    end = narrowed.findings[events.end_of(index)]
    Stay { entry: entries[index], arrival: arrival_of(index, entries[index], start), start, end }
  })

  showings = List.filled_by(exhibitions.size, index => Showing {
    exhibition: exhibitions[index],
    lender: lenders[index],
    opening: narrowed.findings[events.start_of(entries.size + index)],
    closing: narrowed.findings[events.end_of(entries.size + index)],
  })

  Timeline { stays, showings, contradictions: narrowed.contradictions }
}

fn arrival_of(index: Size, entry: Entry, start: Finding) -> Arrival {
  if index == 0 { return :first }
  if entry.link == :gap { :gap } else if start.is_disputed { :disputed } else { :direct }
}
