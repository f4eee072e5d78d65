// Ties each exhibition to the entry that lent the work, where that's certain.
import ./catalogue { Exhibition }
import ./entries { Entry }
import ./events
import ./history
import ./names { is_anonymous, name_key }
import ./narrowing { Order, keeps_orders }

// Only an exhibition with exactly one matching entry is evidence for a date. The lender is `absent`
// if the catalogue gives none.
pub type Lender = absent | anonymous | not_in_line | entry(Size) | several(Frozen<LenderEntries>)

// The positions of the entries that have one lender's name, in the line's order.
pub type LenderEntries = List<Size> where every at in 1..it.size { it[at - 1] < it[at] }

pub fn find_lenders(entries: [Entry], exhibitions: [Exhibition]) -> List<Lender> {
  // **A loan is tied to an entry exactly when that's the only one with the lender's name,** and
  // neither is anonymous. Anonymous entries aren't counted.
  claim result.size == exhibitions.size
  claim every index, lender in result { is_lender_of(lender, exhibitions[index], entries) }

  var by_name = Map<Text, List<Size>>()
  for index, entry in entries {
    invariant every done in 0..index {
      is_anonymous(entries[done].name) or by_name.has(name_key(entries[done].name))
    }

    invariant every key, positions in by_name {
      positions.size > 0 and lists_all_named(positions, key, entries, index)
    }

    if is_anonymous(entry.name) { continue }
    by_name.get_or_insert(name_key(entry.name), []).push(index)
  }

  lenders = Map.of(by_name.entry_list(), named => (named.key, lender_among(named.value)))
  prove every key, _ in by_name { lenders.has(key) }
  prove every key, lender in lenders { is_lender_named(lender, key, entries) }
  exhibitions.map(exhibition => {
    name = exhibition.lender else return Lender.absent
    if is_anonymous(name) { return Lender.anonymous }
    lenders.get(name_key(name)) else Lender.not_in_line
  })
}

pub spec fn is_lender_of(lender: Lender, exhibition: Exhibition, entries: [Entry]) -> Bool {
  name = exhibition.lender else return lender is :absent
  if is_anonymous(name) { return lender is :anonymous }
  is_lender_named(lender, name_key(name), entries)
}

spec fn is_lender_named(lender: Lender, key: Str, entries: [Entry]) -> Bool {
  match lender {
    :absent | :anonymous => false
    :not_in_line => every entry in entries { not answers_to(entry, key) }
    :entry(position) => position < entries.size
      and every at, entry in entries { answers_to(entry, key) == (at == position) }
    :several(positions) =>
      positions.size > 1 and lists_all_named(positions, key, entries, entries.size)
  }
}

spec fn answers_to(entry: Entry, key: Str) -> Bool {
  not is_anonymous(entry.name) and name_key(entry.name) == key
}

// Of the first `count` entries, `positions` lists those with this name, in order, and no other.
spec fn lists_all_named(positions: [Size], key: Str, entries: [Entry], count: Int) -> Bool {
  (every position in positions {
    position < count <= entries.size and answers_to(entries[position], key)
  })
    and (every at in 1..positions.size { positions[at - 1] < positions[at] })
    and every at, entry in entries {
      if at < count and answers_to(entry, key) { positions.has(at) }
    }
}

pub proof fn positions_rise(positions: LenderEntries, count: Size) {
  require count <= positions.size

  claim every later in 0..count, earlier in 0..later { positions[earlier] < positions[later] }

  if count > 0 { positions_rise(positions, count - 1) }
}

// The list is frozen so that all of one lender's exhibitions share it.
fn lender_among(matches: [Size]) -> Lender {
  if matches is [only] { :entry(only) } else { :several(Frozen.of(copy matches)) }
}

// The exhibitions' spans are numbered after the entries', from `first_span`.
pub fn orders(lenders: [Lender], first_span: Size) -> List<Order> {
  // **The orders say all that the loans say about time, and no more.**
  claim every days: [Int] {
    if days.size == 2 * (first_span + lenders.size) and are_in_line(lenders, first_span) {
      keeps_orders(days, result) == fits_loans(days, lenders, first_span)
    }
  }

  var orders = List<Order>()
  for index, lender in lenders {
    opening = events.start_of(first_span + index)
    closing = events.end_of(first_span + index)
    orders.push(Order { first: opening, second: closing, rule: :exhibition })
    if lender is :entry(position) {
      orders.push(Order { first: events.start_of(position), second: opening, rule: :loan })
      orders.push(Order { first: closing, second: events.end_of(position), rule: :loan })
    }
  }

  orders
}

pub spec fn are_in_line(lenders: [Lender], entry_count: Int) -> Bool {
  every lender in lenders {
    if lender is :entry(position) { position < entry_count }
  }
}

pub spec fn fits_loans(days: [Int], lenders: [Lender], first_span: Int) -> Bool {
  every index, lender in lenders { fits_loan(days, lender, first_span + index) }
}

// An exhibition opens before it closes, and its lender had the work for the whole of it.
pub spec fn fits_loan(days: [Int], lender: Lender, span: Int) -> Bool {
  opened = history.began(span, days)
  closed = history.ended(span, days)
  opened <= closed
    and if lender is :entry(position) {
      history.began(position, days) <= opened and closed <= history.ended(position, days)
    }
}
