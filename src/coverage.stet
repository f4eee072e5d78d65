// Works out which days the line documents, and which it doesn't.
import ./entries { Entry }
import ./history
import ./narrowing { Finding, first_day, last_day }
import ./ranges { Day, Range }
import ./runs { Run, is_run }
import ./timeline { Stay, entries_of, fits_stays }

// The days on which, by the line, one of the run's owners certainly owned the work. A disputed date
// at either end counts as it's written.
pub fn owned_days(stays: [Stay], run: Run) -> Range? {
  claim every days: [Int] {
    if is_run(run, stays) and fits_stays(days, stays) and result is some(owned) {
      history.began(run.first_owner, days) < first_day(owned.earliest)
        and last_day(owned.latest) < history.ended(run.last_owner, days)
    }
  }

  prove every days: [Int] {
    if is_run(run, stays) and fits_stays(days, stays) { is_within_run(days, run) }
  } by {
    owners_span_their_run(days, stays, run)
  }

  var began_by = stays[run.first_owner].start.range.latest
  var lasted_until = stays[run.last_owner].end.range.earliest

  // A disputed end isn't narrowed, so the dates inside the run may say more.
  for stay in stays[run.first_owner..=run.last] {
    invariant every days: [Int] {
      if is_run(run, stays) and fits_stays(days, stays) {
        history.began(run.first_owner, days) <= last_day(began_by)
          and first_day(lasted_until) <= history.ended(run.last_owner, days)
      }
    }

    for finding in [stay.start, stay.end] {
      if finding.is_disputed { continue }
      if finding.range.latest is some(day) { began_by = min(day, began_by else day) }
      if finding.range.earliest is some(day) { lasted_until = max(day, lasted_until else day) }
    }
  }

  days_between(began_by, lasted_until)
}

spec fn is_within_run(days: [Int], run: Run) -> Bool {
  every at in run.first_owner..=run.last {
    history.began(run.first_owner, days) <= history.began(at, days) <= history.ended(at, days)
      and history.ended(at, days) <= history.ended(run.last_owner, days)
  }
}

proof fn owners_span_their_run(days: [Int], stays: [Stay], run: Run) {
  require is_run(run, stays), fits_stays(days, stays)

  claim is_within_run(days, run)

  // The first owner begins first, and the last owner ends last.
  history.nobody_begins_sooner(days, entries_of(stays), run.first_owner, run.last + 1)
  history.nobody_ends_later(days, entries_of(stays), run.last_owner, run.last + 1)
}

// The days between two events: those that are for certain, and all that may be.
pub data Extent { certain: Range?, possible: Range }

// This is none if either date is disputed, since nothing can be said then.
pub fn extent_between(start: Finding, end: Finding) -> Extent? {
  claim (result is none) == (start.is_disputed or end.is_disputed)

  // Whichever days the two events really fell on, the certain days are between them, and no day
  // between them is left out of the possible ones.
  claim if result is some(extent) {
    every began: Int, ended: Int, day: Int {
      if start.range.allows(began) and end.range.allows(ended) {
        (if extent.certain is some(certain) and certain.allows(day) { began < day < ended })
          and (if began <= day <= ended { extent.possible.allows(day) })
      }
    }
  }

  // Every day that has to be between them is called certain, and no other is called possible.
  claim if result is some(extent) {
    every day: Day {
      (if last_day(start.range.latest) < day < first_day(end.range.earliest) {
        extent.certain is some(certain) and certain.allows(day)
      })
        and (if extent.possible.allows(day) {
          first_day(start.range.earliest) <= day <= last_day(end.range.latest)
        })
    }
  }

  if start.is_disputed or end.is_disputed { return none }
  possible = Range { earliest: start.range.earliest, latest: end.range.latest }
  Extent { certain: days_between(start.range.latest, end.range.earliest), possible }
}

fn days_between(start: Day?, end: Day?) -> Range? {
  after = try start
  before = try end
  if before - after < 2 { none } else { Range { earliest: after + 1, latest: before - 1 } }
}

// The undocumented time that comes before the entry `next`.
pub data Gap { next: Size, extent: Extent? }

pub fn gaps_of(stays: [Stay]) -> List<Gap> {
  // **Each of the line's gaps is listed,** and measured between the right two dates.
  claim every next in 1..stays.size {
    if stays[next].entry.link == :gap {
      any gap in result { gap.next == next }
    }
  }

  claim every gap in result {
    0 < gap.next < stays.size and stays[gap.next].entry.link == :gap and any last in 0..gap.next {
      history.is_last_before(last, gap.next, entries_of(stays))
        and gap.extent == extent_between(stays[last].end, stays[gap.next].start)
    }
  }

  // **Nobody in the line had the work on a day that's called certainly undocumented,** and no day
  // of the gap is left out of the possible ones.
  claim every days: [Int] {
    if fits_stays(days, stays) {
      every gap in result { is_true_of(gap, days, stays) }
    }
  }

  owners = previous_owners(stays)
  var gaps = List<Gap>()
  for next in 1..stays.size {
    if stays[next].entry.link == :direct { continue }

    // An owner's time covers that of the dealers who follow, so it ends last.
    previous = next - 1
    last = if stays[previous].entry.role == :owner {
      previous
    } else {
      owners[previous] else previous
    }

    prove history.is_last_before(last, next, entries_of(stays))
    gap = Gap { next, extent: extent_between(stays[last].end, stays[next].start) }
    prove every days: [Int] {
      if fits_stays(days, stays) { is_true_of(gap, days, stays) }
    } by {
      history.nobody_ends_later(days, entries_of(stays), last, next)
      history.nobody_begins_sooner(days, entries_of(stays), next, stays.size)
    }

    gaps.push(gap)
  }

  gaps
}

spec fn is_true_of(gap: Gap, days: [Int], stays: [Stay]) -> Bool {
  extent = gap.extent else return true
  every day: Int {
    (if extent.certain is some(certain) and certain.allows(day) {
      history.is_inside_gap(day, gap.next, days, stays.size)
    }) and (if history.touches_gap(day, gap.next, days, stays.size) { extent.possible.allows(day) })
  }
}

// For each entry, the latest owner before it with no gap in between. For a dealer, that's whose
// work it was.
pub fn previous_owners(stays: [Stay]) -> List<Size?> {
  // **An owner is named exactly when the work came from that owner, by way of dealers alone.**
  claim result.size == stays.size
  claim every index, found in result { is_previous_owner(found, index, entries_of(stays)) }

  var owners = List<Size?>(), owner: Size? = none
  for index, stay in stays {
    invariant if owner is some(known) {
      known < index and stays[known].entry.role == :owner and every at in known + 1..index {
        stays[at].entry.role == :dealer and stays[at].entry.link == :direct
      }
    } else {
      every at in 0..index {
        stays[at].entry.role == :dealer or history.has_gap_between(at, index - 1, entries_of(stays))
      }
    }

    if stay.entry.link == :gap { owner = none }
    owners.push(owner)
    if stay.entry.role == :owner { owner = index }
  }

  owners
}

spec fn is_previous_owner(found: Size?, index: Int, entries: [Entry]) -> Bool {
  match found {
    some(owner) => history.is_owner_before(owner, index, entries)
    none => every earlier in 0..index { not history.is_owner_before(earlier, index, entries) }
  }
}
