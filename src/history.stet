// What a line says about time, as NOTES.md words it. Only claims use this, and it shares no code
// with the program that they check.
//
// A history gives a day to each event: entry 0 came on `days[0]` and went on `days[1]`, and so on.
import ./entries { Entry }

pub spec fn began(span: Int, days: [Int]) -> Int { days.get(2 * span) else 0 }

pub spec fn ended(span: Int, days: [Int]) -> Int { days.get(2 * span + 1) else 0 }

pub spec fn has_gap_between(earlier: Int, later: Int, entries: [Entry]) -> Bool {
  any at, entry in entries { earlier < at <= later and entry.link == :gap }
}

// The work came to `later` from this owner, directly or by way of dealers alone.
pub spec fn is_owner_before(owner: Int, later: Int, entries: [Entry]) -> Bool {
  0 <= owner < later < entries.size
    and entries[owner].role == :owner
    and not has_gap_between(owner, later, entries)
    and every at in owner + 1..later { entries[at].role == :dealer }
}

pub spec fn fits_line(days: [Int], entries: [Entry]) -> Bool {
  every index in 0..entries.size { fits_entry(index, days, entries) }
}

pub spec fn fits_entry(index: Int, days: [Int], entries: [Entry]) -> Bool {
  began(index, days) <= ended(index, days)
    and every earlier in 0..index { fits_pair(earlier, index, days, entries) }
}

pub spec fn fits_pair(earlier: Int, later: Int, days: [Int], entries: [Entry]) -> Bool {
  // Everything before a gap ends by the time that anything after it begins.
  if has_gap_between(earlier, later, entries) { return ended(earlier, days) <= began(later, days) }

  // An owner goes on owning while a directly following dealer holds the work.
  is_from_owner = is_owner_before(earlier, later, entries)
  if is_from_owner and entries[later].role == :dealer {
    return began(earlier, days) <= began(later, days) and ended(later, days) <= ended(earlier, days)
  }

  // A direct transfer happens on one day.
  if is_from_owner or later == earlier + 1 { return ended(earlier, days) == began(later, days) }
  true
}

// Whatever else these rules say, they never give a work two owners at once.
pub proof fn owners_never_overlap(days: [Int], entries: [Entry], earlier: Size, later: Size) {
  require fits_line(days, entries), earlier < later < entries.size
  require entries[earlier].role == :owner, entries[later].role == :owner

  claim ended(earlier, days) <= began(later, days)

  decreases later - earlier

  if entries[earlier + 1..later].find_where(entry => entry.role == :owner) is some(offset) {
    owners_never_overlap(days, entries, earlier, earlier + 1 + offset)
    owners_never_overlap(days, entries, earlier + 1 + offset, later)
  } else {
    prove has_gap_between(earlier, later, entries) or is_owner_before(earlier, later, entries)
    prove fits_pair(earlier, later, days, entries)
  }
}
