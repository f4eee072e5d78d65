// What a line says about time, as README.md and NOTES.md word it. Only claims use this, and it
// shares no code with the program that they check.
//
// A history gives a day to each event: entry 0 came on `days[0]` and went on `days[1]`, and so on.
import ./entries { Entry }

pub spec fn began(span: Int, days: [Int]) -> Int { days.get(2 * span) else 0 }

pub spec fn ended(span: Int, days: [Int]) -> Int { days.get(2 * span + 1) else 0 }

pub spec fn has_gap_between(earlier: Int, later: Int, entries: [Entry]) -> Bool {
  any at, entry in entries { earlier < at <= later and entry.link == :gap }
}

// The work came to `later` from this owner, directly or by way of dealers alone.
pub spec fn is_owner_before(owner: Int, later: Int, entries: [Entry]) -> Bool {
  0 <= owner < later < entries.size
    and entries[owner].role == :owner
    and not has_gap_between(owner, later, entries)
    and every at in owner + 1..later { entries[at].role == :dealer }
}

pub spec fn fits_line(days: [Int], entries: [Entry]) -> Bool {
  every index in 0..entries.size { fits_entry(index, days, entries) }
}

pub spec fn fits_entry(index: Int, days: [Int], entries: [Entry]) -> Bool {
  began(index, days) <= ended(index, days)
    and every earlier in 0..index { fits_pair(earlier, index, days, entries) }
}

pub spec fn fits_pair(earlier: Int, later: Int, days: [Int], entries: [Entry]) -> Bool {
  // Everything before a gap ends by the time that anything after it begins.
  if has_gap_between(earlier, later, entries) { return ended(earlier, days) <= began(later, days) }

  // An owner goes on owning while a directly following dealer holds the work.
  is_from_owner = is_owner_before(earlier, later, entries)
  if is_from_owner and entries[later].role == :dealer {
    return began(earlier, days) <= began(later, days) and ended(later, days) <= ended(earlier, days)
  }

  // A direct transfer happens on one day.
  if is_from_owner or later == earlier + 1 { return ended(earlier, days) == began(later, days) }
  true
}

// Of the entries before `next`, this one's time ends last. It's the last owner since the previous
// gap, or if there are only dealers, the last of those.
pub spec fn is_last_before(last: Int, next: Int, entries: [Entry]) -> Bool {
  if not (0 <= last < next <= entries.size) { return false }
  if entries[last].role == :owner {
    every at in last + 1..next { entries[at].role == :dealer and entries[at].link == :direct }
  } else {
    last == next - 1 and every earlier in 0..last { not is_owner_before(earlier, last, entries) }
  }
}

// All the entries before `next` had ended before this day, and none of the others had begun.
pub spec fn is_inside_gap(day: Int, next: Int, days: [Int], entry_count: Int) -> Bool {
  (every earlier in 0..next { ended(earlier, days) < day })
    and every later in next..entry_count { day < began(later, days) }
}

// The same, but the gap's first and last days count too.
pub spec fn touches_gap(day: Int, next: Int, days: [Int], entry_count: Int) -> Bool {
  (every earlier in 0..next { ended(earlier, days) <= day })
    and every later in next..entry_count { day <= began(later, days) }
}

// Whatever else these rules say, they never give a work two owners at once.
pub proof fn owners_never_overlap(days: [Int], entries: [Entry], earlier: Size, later: Size) {
  require fits_line(days, entries), earlier < later < entries.size
  require entries[earlier].role == :owner, entries[later].role == :owner

  claim ended(earlier, days) <= began(later, days)

  decreases later - earlier

  if entries[earlier + 1..later].find_where(entry => entry.role == :owner) is some(offset) {
    owners_never_overlap(days, entries, earlier, earlier + 1 + offset)
    owners_never_overlap(days, entries, earlier + 1 + offset, later)
  }
}

// The latest owner that the work came from, if there is one.
spec fn owner_before(later: Int, entries: [Entry]) -> Int? {
  claim if result is some(owner) { is_owner_before(owner, later, entries) }
  claim if result is none {
    every earlier in 0..later { not is_owner_before(earlier, later, entries) }
  }

  if not (0 < later < entries.size) or entries[later].link == :gap { return none }
  if entries[later - 1].role == :owner { later - 1 } else { owner_before(later - 1, entries) }
}

pub proof fn nobody_ends_later(days: [Int], entries: [Entry], last: Int, next: Int) {
  require fits_line(days, entries), is_last_before(last, next, entries)

  claim every earlier in 0..next { ended(earlier, days) <= ended(last, days) }

  decreases next

  if last > 0 and entries[last].link == :direct {
    nobody_ends_later(days, entries, owner_before(last, entries) else (last - 1), last)
  }
}

pub proof fn nobody_begins_sooner(days: [Int], entries: [Entry], next: Int, count: Int) {
  require fits_line(days, entries), 0 <= next < count <= entries.size
  require entries[next].link == :gap or entries[next].role == :owner

  claim every later in next..count { began(next, days) <= began(later, days) }

  decreases count

  if count > next + 1 { nobody_begins_sooner(days, entries, next, count - 1) }
}
