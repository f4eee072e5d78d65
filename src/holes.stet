// Finds the times in a period for which the line has no named owner.
import ./coverage
import ./dates
import ./history
import ./narrowing { Finding }
import ./ranges { Day, Range }
import ./runs { are_successive, has_named_owner }
import ./timeline { Showing, Stay, entries_of, fits_stays }

// The time between two named owners, which are none for the work's making and for today.
pub data Hole {
  previous: Size?,
  next: Size?,
  certain: Range?,
  possible: Range,
  leads: List<Size> = [],  // The exhibitions whose lenders may have owned the work then.
}

// An open end is measured like an event at that end of the calendar, far outside any written date.
const long_ago = event_on(-719_528)    // 1 January of the year 0
const far_ahead = event_on(2_932_896)  // 31 December 9999

fn event_on(day: Day) -> Finding { Finding { range: Range { earliest: day, latest: day } } }

// None of the dates may be disputed.
pub fn holes_of(stays: [Stay], period: Range) -> List<Hole> {
  // **Each day of the period has a named owner, or is a possible day of a hole.**
  claim every days: [Int], day: Day {
    if fits_stays(days, stays) and period.allows(day) {
      has_named_owner(day, days, stays) or any hole in result { hole.explains(day, days, stays) }
    }
  }

  // **No named owner had the work on a certain day.**
  claim every days: [Int] {
    if fits_stays(days, stays) {
      every hole in result { is_unowned(hole.certain, days, stays) }
    }
  }

  owned = runs.runs_of(stays)
  var holes = List<Hole>(), previous: Size? = none
  for at, run in owned {
    invariant previous == runs.owner_before(at, owned)
    invariant every days: [Int], day: Day {
      if fits_stays(days, stays)
          and period.allows(day)
          and previous is some(owner)
          and day <= history.ended(owner, days) {
        has_named_owner(day, days, stays) or any hole in holes { hole.explains(day, days, stays) }
      }
    }

    prove every days: [Int], day: Day {
      if fits_stays(days, stays)
          and history.began(run.first_owner, days) <= day <= history.ended(run.last_owner, days) {
        has_named_owner(day, days, stays)
      }
    } by {
      runs.has_owner_on(day, days, stays, run.first_owner, run.last_owner)
    }

    if hole_between(previous, run.first_owner, stays, period) is some(hole) { holes.push(hole) }
    previous = run.last_owner
  }

  if hole_between(previous, none, stays, period) is some(hole) { holes.push(hole) }
  holes
}

pub spec fn is_unowned(certain: Range?, days: [Int], stays: [Stay]) -> Bool {
  every day: Int {
    if certain is some(range) and range.allows(day) { not has_named_owner(day, days, stays) }
  }
}

// The hole that runs to today only explains days on which every named owner had parted with it.
pub spec fn Hole.explains(self, day: Int, days: [Int], stays: [Stay]) -> Bool {
  @possible.allows(day)
    and if @next is none {
      every index, stay in stays {
        if stay.entry.is_named_owner() { history.ended(index, days) < day }
      }
    }
}

proof fn owners_are_in_order(days: [Int], stays: [Stay]) {
  require fits_stays(days, stays)

  claim every later in 0..stays.size, earlier in 0..later {
    if stays[earlier].entry.role == :owner and stays[later].entry.role == :owner {
      history.ended(earlier, days) <= history.began(later, days)
    }
  } by {
    if stays[earlier].entry.role == :owner and stays[later].entry.role == :owner {
      history.owners_never_overlap(days, entries_of(stays), earlier, later)
    }
  }
}

// This is none if the hole has no possible day in the period.
fn hole_between(previous: Size?, next: Size?, stays: [Stay], period: Range) -> Hole? {
  proved require are_successive(previous, next else stays.size, stays)
  proved require if next is some(owner) { owner < stays.size and stays[owner].entry.role == :owner }

  claim every days: [Int], day: Day {
    if fits_stays(days, stays)
        and period.allows(day)
        and (if previous is some(owner) { history.ended(owner, days) < day })
        and (if next is some(owner) { day < history.began(owner, days) }) {
      result is some(hole) and hole.explains(day, days, stays)
    }
  } by {
    owners_are_in_order(days, stays)
  }

  claim every days: [Int] {
    if fits_stays(days, stays) and result is some(hole) { is_unowned(hole.certain, days, stays) }
  } by {
    owners_are_in_order(days, stays)
  }

  start = if previous is some(owner) { stays[owner].end } else { long_ago }
  end = if next is some(owner) { stays[owner].start } else { far_ahead }
  whole = coverage.period_between(start, end) else panic("a disputed work isn't searched for holes")
  possible = try whole.possible.overlap(period)
  Hole { previous, next, certain: whole.certain?.overlap(period), possible }
}

// An exhibition whose lender is identified but isn't in the line, and the days of its written
// dates. It's late if it's a lead for the hole that runs to today, whatever the period is.
data OutsideLoan { exhibition: Size, days: Range, is_late: Bool }

// None of the exhibitions may be disputed. If the current owner still has the work, named owners
// have had it ever since the day `since`. A loan that must have ended after that day is a lead for
// the hole that runs to today.
pub fn with_leads(holes: [Hole], showings: [Showing], since: Day? = none) -> List<Hole> {
  claim result.size == holes.size
  claim every index, hole in result { Hole { ..hole, leads: holes[index].leads } == holes[index] }

  // **A late loan is never missed.**
  claim every at, showing in showings {
    if since is some(day) and is_outside_loan_past(showing, day) {
      every hole in result {
        if hole.next is none { hole.leads.has(at) }
      }
    }
  }

  var loans = List<OutsideLoan>()
  for index, showing in showings {
    invariant every done in 0..index {
      if since is some(day) and is_outside_loan_past(showings[done], day) {
        any loan in loans { loan.exhibition == done and loan.is_late }
      }
    }

    if showing.lender is not :not_in_line { continue }
    span = showing.exhibition.span
    earliest = dates.range_of(span.start else span.end).earliest
    latest = dates.range_of(span.end else span.start).latest
    is_late = ranges.is_crossed(earliest, since)
      or ranges.is_crossed(dates.range_of(span.end).earliest, since)
    loans.push(OutsideLoan { exhibition: index, days: Range { earliest, latest }, is_late })
  }

  holes.map(hole => {
    leads = loans.filter(loan => {
      loan.days.overlap(hole.possible) is not none or (hole.next is none and loan.is_late)
    })

    Hole { ..hole, leads: leads.map(loan => loan.exhibition) }
  })
}

// The lender is identified but isn't in the line, and one of the written dates is wholly after the
// day, so the loan must have ended after it.
pub spec fn is_outside_loan_past(showing: Showing, day: Int) -> Bool {
  span = showing.exhibition.span
  showing.lender is :not_in_line and any date in [span.start, span.end] {
    dates.range_of(date).earliest is some(first) and day < first
  }
}
