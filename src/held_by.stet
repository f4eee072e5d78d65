// The whole rule for --held-by, which names the current owner. It only affects the last hole, the
// one that runs to today.
//
// If the line ends with that owner, they're trusted to have kept the work, so there's no last hole
// unless it has a lead. A *late loan* is a lead for it too, whatever the period is. That's an
// outsider's loan that must have ended after the last run of named owners began, so the line would
// leave no room for its lender.
import ./dates { Date, Span }
import ./history
import ./holes { Hole, Search }
import ./names
import ./ranges { Day }
import ./timeline { Showing, Stay, Timeline, fits_stays }

// The last hole, if there still is one when `name` has the work today.
pub fn last_hole(search: Search, name: Text?) -> Hole? {
  // **Only its leads can change,** and it's only dropped if the line ends with the current owner.
  claim if result is some(kept) {
    search.last_hole() is some(hole) and Hole { ..kept, leads: hole.leads } == hole
  }

  claim if not ends_with_current_owner(search.timeline.stays, name) { result == search.last_hole() }

  // **Dropping it hides no day after the last named owner's time,** if the current owner still has
  // the work. If there's a late loan, that isn't taken on trust.
  claim every days: [Int], day: Day {
    if fits_stays(days, search.timeline.stays)
        and search.period.allows(day)
        and search.is_after_last_run(day, days)
        and (is_still_held(day, days, search.timeline.stays, name)
          or has_late_loan(search.timeline)) {
      result is not none
    }
  }

  // **A late loan is never missed.**
  claim every at, showing in search.timeline.showings {
    if is_late_loan(showing, search.timeline.stays)
        and ends_with_current_owner(search.timeline.stays, name)
        and search.last_hole() is not none {
      result is some(kept) and kept.leads.has(at)
    }
  }

  hole = try search.last_hole()
  if not ends_with_current_owner(search.timeline.stays, name) { return hole }
  leads = leads_for(hole, search)
  if leads.is_empty() { none } else { Hole { ..hole, leads } }
}

// The usual leads for the last hole, and the late loans too.
fn leads_for(hole: Hole, search: Search) -> List<Size> {
  claim every at, showing in search.timeline.showings {
    if is_late_loan(showing, search.timeline.stays) { result.has(at) }
  }

  since = owned_since(search)
  showings = search.timeline.showings
  leads = search.loans.filter(loan => {
    loan.is_lead_for(hole.possible) or is_late(showings[loan.exhibition], since)
  })

  leads.map(loan => loan.exhibition)
}

pub fn ends_with_current_owner(stays: [Stay], held_by: Text?) -> Bool {
  name = held_by else return false
  last = stays.last()?.entry else return false
  last.is_named_owner()
    and last.span.end is none
    and not names.is_anonymous(name)
    and names.name_key(name) == names.name_key(last.name)
}

// The earliest day by which one of the last run's owners must have got the work, if there's such a
// day.
fn owned_since(search: Search) -> Day? {
  claim every index, stay in search.timeline.stays {
    if is_unbroken_from(index, search.timeline.stays) and stay.start.range.latest is some(day) {
      result is some(since) and since <= day
    }
  }

  prove every index in 0..search.timeline.stays.size {
    if is_unbroken_from(index, search.timeline.stays) {
      search.runs.last() is some(run) and run.first_owner <= index <= run.last_owner
    }
  } by {
    is_in_last_run(index, search)
  }

  run = try search.runs.last()
  var since: Day? = none
  for index in run.first_owner..=run.last_owner {
    stay = search.timeline.stays[index]
    if stay.entry.role == :owner and stay.start.range.latest is some(day) {
      since = min(day, since else day)
    }
  }

  since
}

// If either written date is wholly after that day, then the loan must have ended after it.
fn is_late(loan: Showing, owned_since: Day?) -> Bool {
  claim every day: Int {
    if owned_since is some(since) and since <= day and must_end_after(day, loan.exhibition.span) {
      result
    }
  }

  day = owned_since else return false
  span = loan.exhibition.span
  is_wholly_after(span.start, day) or is_wholly_after(span.end, day)
}

fn is_wholly_after(date: Date?, day: Day) -> Bool {
  dates.range_of(date).earliest is some(first) and day < first
}

// The rest is for claims.
//
// What --held-by adds to the records: if the last entry is a named owner with that name and no
// written end, then it hadn't parted with the work before this day.
pub spec fn is_still_held(day: Int, days: [Int], stays: [Stay], held_by: Text?) -> Bool {
  name = held_by else return true
  last = stays.last()?.entry else return true
  if last.is_named_owner()
      and last.span.end is none
      and not names.is_anonymous(name)
      and names.name_key(name) == names.name_key(last.name) {
    day <= history.ended(stays.size - 1, days)
  }
}

pub spec fn has_late_loan(timeline: Timeline) -> Bool {
  any showing in timeline.showings { is_late_loan(showing, timeline.stays) }
}

// An outsider's loan that must have ended after a day since which named owners have had the work,
// if the last entry still does.
pub spec fn is_late_loan(showing: Showing, stays: [Stay]) -> Bool {
  opaque

  showing.lender is :not_in_line and any index, stay in stays {
    is_unbroken_from(index, stays)
      and stay.start.range.latest is some(day)
      and must_end_after(day, showing.exhibition.span)
  }
}

spec fn must_end_after(day: Int, span: Span) -> Bool {
  opaque

  any date in [span.start, span.end] {
    dates.range_of(date).earliest is some(first) and day < first
  }
}

// This entry is a named owner, and no gap or unnamed owner comes after it.
spec fn is_unbroken_from(owner: Int, stays: [Stay]) -> Bool {
  opaque

  0 <= owner < stays.size
    and stays[owner].entry.is_named_owner()
    and every at in owner + 1..stays.size {
      stays[at].entry.link == :direct
        and (stays[at].entry.role == :dealer or stays[at].entry.is_named_owner())
    }
}

// A searched timeline has no disputed semicolon, so only a gap or an unnamed owner ends a run.
proof fn is_in_last_run(owner: Int, search: Search) {
  require is_unbroken_from(owner, search.timeline.stays)

  claim search.runs.last() is some(run) and run.first_owner <= owner <= run.last_owner
}
