// Turns a work's records into events for narrowing.stet, and says what order they came in.
//
// Each span of time has two events, its start and its end. The entries' spans are numbered first,
// and then the exhibitions'.
import ./dates { Span }
import ./entries { Entry }
import ./history
import ./narrowing { Order, Rule, keeps_orders }
import ./ranges { Range }

pub fn start_of(span: Size) -> Size { 2 * span }

pub fn end_of(span: Size) -> Size { 2 * span + 1 }

pub fn span_of(event: Size) -> Size { event / 2 }

pub fn is_start(event: Size) -> Bool { event % 2 == 0 }

pub fn written_ranges(spans: [Span]) -> List<Range> {
  claim result.size == 2 * spans.size
  claim every index, span in spans {
    result[2 * index] == dates.range_of(span.start)
      and result[2 * index + 1] == dates.range_of(span.end)
  }

  List.filled_by(2 * spans.size, event => {
    span = spans[span_of(event)]
    dates.range_of(if is_start(event) { span.start } else { span.end })
  })
}

// What the punctuation and the brackets say about time. An owner's time covers that of the dealers
// who come directly after them.
pub fn line_orders(entries: [Entry]) -> List<Order> {
  // **The orders say all that the line says about time, and no more.**
  claim every days: [Int] {
    if days.size >= 2 * entries.size {
      keeps_orders(days, result) == history.fits_line(days, entries)
    }
  }

  var orders = List<Order>(), owner_since_gap: Size? = none
  for index, entry in entries {
    invariant if owner_since_gap is some(owner) {
      owner < index and entries[owner].role == :owner and every at in owner + 1..index {
        entries[at].role == :dealer and entries[at].link == :direct
      }
    } else {
      every at in 0..index {
        entries[at].role == :dealer or history.has_gap_between(at, index - 1, entries)
      }
    }

    // One entry ends last, so a single order is enough to put everything before a gap.
    invariant every days: [Int] {
      if days.size >= 2 * entries.size and keeps_orders(days, orders) {
        every done in 0..index {
          history.ended(done, days) <= history.ended(owner_since_gap else (index - 1), days)
        }
      }
    }

    invariant every days: [Int] {
      if days.size >= 2 * entries.size and keeps_orders(days, orders) {
        every done in 0..index { history.fits_entry(done, days, entries) }
      }
    }

    invariant every days: [Int] {
      if days.size >= 2 * entries.size and history.fits_line(days, entries) {
        keeps_orders(days, orders)
      }
    }

    start = start_of(index)
    if index > 0 and entry.link == :gap {
      last_to_end = owner_since_gap else (index - 1)
      orders.push(Order { first: end_of(last_to_end), second: start, rule: :sequence })
      owner_since_gap = none
    } else if index > 0 and entries[index - 1].role == :dealer {
      orders.extend(same_day(end_of(index - 1), start, :transfer))
    }

    own_span = Order { first: start, second: end_of(index), rule: :holding }
    orders.append(match (owner_since_gap, entry.role) {
      (none, _) => [own_span]
      (some(seller), :owner) => {
        rule: Rule = if seller == index - 1 { :transfer } else { :consignment }
        same_day(end_of(seller), start, rule) + [own_span]
      }
      (some(owner), :dealer) => [
        Order { first: start_of(owner), second: start, rule: :sequence },
        own_span,
        Order { first: end_of(index), second: end_of(owner), rule: :consignment },
      ]
    })

    if entry.role == :owner { owner_since_gap = index }
  }

  orders
}

// `rule` says why the next holder's start can't be later than the end.
fn same_day(end: Size, start: Size, rule: Rule) -> List<Order> {
  [Order { first: end, second: start, rule: :sequence }, Order { first: start, second: end, rule }]
}
