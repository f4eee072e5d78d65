// Finds the times in a period for which the line has no named owner.
import ./coverage
import ./dates
import ./history
import ./narrowing { Finding }
import ./ranges { Day, Range }
import ./runs { Run, are_successive, has_named_owner }
import ./timeline { Showing, Stay, Timeline, entries_of, fits_stays }

// The time between two named owners, which are none for the work's making and for today.
pub data Hole {
  previous: Size?,
  next: Size?,
  certain: Range?,
  possible: Range,
  leads: List<Size>,  // The exhibitions whose lenders may have owned the work then.
}

// An exhibition whose lender is identified but isn't in the line, and the days of its written
// dates.
pub data OutsideLoan { exhibition: Size, days: Range }

pub fn OutsideLoan.is_lead_for(self, possible: Range) -> Bool {
  @days.overlap(possible) is not none
}

// All that's needed to find one work's holes in one period.
pub type Search {
  pub readonly timeline: read Timeline,
  pub readonly period: Range,
  pub readonly runs: List<Run>,
  pub readonly loans: List<OutsideLoan>,
}
  claim @timeline.contradictions.is_empty()
  claim runs.are_runs_of(@runs, @timeline.stays)
  claim has_outside_loans(@loans, @timeline.showings)

pub fn Search.new(timeline: Timeline, period: Range) -> Search {
  proved require timeline.contradictions.is_empty()

  claim identical(result.timeline, timeline) and result.period == period

  loans = outside_loans(timeline.showings)
  Search { timeline, period, runs: runs.runs_of(timeline.stays), loans }
}

// The hole that ends at each run of named owners, if it has a possible day in the period.
pub fn Search.holes_before_runs(self) -> List<Hole> {
  // **Each day of the period has a named owner, or is a possible day of a hole,** until the last
  // named owner's time ends.
  claim every days: [Int], day: Day {
    if fits_stays(days, @timeline.stays)
        and @period.allows(day)
        and not @is_after_last_run(day, days) {
      has_named_owner(day, days, @timeline.stays)
        or any hole in result { hole.possible.allows(day) }
    }
  }

  // **No named owner had the work on a certain day.**
  claim every days: [Int] {
    if fits_stays(days, @timeline.stays) {
      every hole in result { is_unowned(hole.certain, days, @timeline.stays) }
    }
  }

  claim every hole in result { hole.next is not none }

  spec stays = @timeline.stays
  var holes = List<Hole>(), previous: Size? = none
  for at, run in @runs {
    invariant previous == runs.owner_before(at, @runs)
    invariant every days: [Int], day: Day {
      if fits_stays(days, stays)
          and @period.allows(day)
          and previous is some(owner)
          and day <= history.ended(owner, days) {
        has_named_owner(day, days, stays) or any hole in holes { hole.possible.allows(day) }
      }
    }

    prove every days: [Int], day: Day {
      if fits_stays(days, stays)
          and history.began(run.first_owner, days) <= day <= history.ended(run.last_owner, days) {
        has_named_owner(day, days, stays)
      }
    } by {
      runs.has_owner_on(day, days, stays, run.first_owner, run.last_owner)
    }

    if @hole_between(previous, run.first_owner) is some(hole) { holes.push(hole) }
    previous = run.last_owner
  }

  holes
}

// The hole that runs to today, by the records alone, if it has a possible day in the period.
pub fn Search.last_hole(self) -> Hole? {
  // **Each day of the period after the last named owner's time is one of its possible days.**
  claim every days: [Int], day: Day {
    if fits_stays(days, @timeline.stays) and @period.allows(day) and @is_after_last_run(day, days) {
      result is some(hole) and hole.explains(day, days, @timeline.stays)
    }
  }

  // **No named owner had the work on a certain day.**
  claim every days: [Int] {
    if fits_stays(days, @timeline.stays) and result is some(hole) {
      is_unowned(hole.certain, days, @timeline.stays)
    }
  }

  @hole_between(@runs.last()?.last_owner, none)
}

// With no named owner, that's every day.
pub spec fn Search.is_after_last_run(self, day: Int, days: [Int]) -> Bool {
  opaque

  if @runs.last() is some(run) { history.ended(run.last_owner, days) < day }
}

pub spec fn is_unowned(certain: Range?, days: [Int], stays: [Stay]) -> Bool {
  opaque

  every day: Int {
    if certain is some(range) and range.allows(day) { not has_named_owner(day, days, stays) }
  }
}

// The hole that runs to today only explains days on which every named owner had parted with it.
pub spec fn Hole.explains(self, day: Int, days: [Int], stays: [Stay]) -> Bool {
  @possible.allows(day)
    and if @next is none {
      every index, stay in stays {
        if stay.entry.is_named_owner() { history.ended(index, days) < day }
      }
    }
}

proof fn owners_are_in_order(days: [Int], stays: [Stay]) {
  require fits_stays(days, stays)

  claim every later in 0..stays.size, earlier in 0..later {
    if stays[earlier].entry.role == :owner and stays[later].entry.role == :owner {
      history.ended(earlier, days) <= history.began(later, days)
    }
  } by {
    if stays[earlier].entry.role == :owner and stays[later].entry.role == :owner {
      history.owners_never_overlap(days, entries_of(stays), earlier, later)
    }
  }
}

// An open end is measured like an event at that end of the calendar, far outside any written date.
const long_ago = event_on(-719_528)    // 1 January of the year 0
const far_ahead = event_on(2_932_896)  // 31 December 9999

fn event_on(day: Day) -> Finding { Finding { range: Range { earliest: day, latest: day } } }

// This is none if the hole has no possible day in the period.
fn Search.hole_between(self, previous: Size?, next: Size?) -> Hole? {
  proved require are_successive(previous, next else @timeline.stays.size, @timeline.stays)
  proved require if next is some(owner) {
    owner < @timeline.stays.size and @timeline.stays[owner].entry.role == :owner
  }

  claim every days: [Int], day: Day {
    if fits_stays(days, @timeline.stays)
        and @period.allows(day)
        and (if previous is some(owner) { history.ended(owner, days) < day })
        and (if next is some(owner) { day < history.began(owner, days) }) {
      result is some(hole) and hole.explains(day, days, @timeline.stays)
    }
  } by {
    owners_are_in_order(days, @timeline.stays)
  }

  claim every days: [Int] {
    if fits_stays(days, @timeline.stays) and result is some(hole) {
      is_unowned(hole.certain, days, @timeline.stays)
    }
  } by {
    owners_are_in_order(days, @timeline.stays)
  }

  start = if previous is some(owner) { @timeline.stays[owner].end } else { long_ago }
  end = if next is some(owner) { @timeline.stays[owner].start } else { far_ahead }
  whole = coverage.extent_between(start, end) else panic("a disputed work isn't searched for holes")
  possible = try whole.possible.overlap(@period)
  leads = @loans.filter(loan => loan.is_lead_for(possible)).map(loan => loan.exhibition)
  Hole { previous, next, certain: whole.certain?.overlap(@period), possible, leads }
}

// None of the exhibitions may be disputed.
fn outside_loans(showings: [Showing]) -> List<OutsideLoan> {
  claim has_outside_loans(result, showings)

  var loans = List<OutsideLoan>()
  for index, showing in showings {
    if showing.lender is not :not_in_line { continue }
    span = showing.exhibition.span
    earliest = dates.range_of(span.start else span.end).earliest
    latest = dates.range_of(span.end else span.start).latest
    loans.push(OutsideLoan { exhibition: index, days: Range { earliest, latest } })
  }

  loans
}

spec fn has_outside_loans(loans: [OutsideLoan], showings: [Showing]) -> Bool {
  every at, showing in showings {
    if showing.lender is :not_in_line {
      any loan in loans { loan.exhibition == at }
    }
  }
}
