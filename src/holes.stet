// Finds the times in a period for which the line has no named owner.
import ./coverage
import ./dates
import ./narrowing { Finding }
import ./ranges { Day, Range }
import ./timeline { Showing, Stay }

// The time between two named owners, which are none for the work's making and for today.
pub data Hole {
  previous: Size?,
  next: Size?,
  certain: Range?,
  possible: Range,
  leads: List<Size> = [],  // The exhibitions whose lenders may have owned the work then.
}

// An open end is measured like an event at that end of the calendar, far outside any written date.
const long_ago = event_on(-719_528)    // 1 January of the year 0
const far_ahead = event_on(2_932_896)  // 31 December 9999

fn event_on(day: Day) -> Finding { Finding { range: Range { earliest: day, latest: day } } }

// None of the dates may be disputed.
pub fn holes_of(stays: [Stay], period: Range) -> List<Hole> {
  var holes = List<Hole>(), previous: Size? = none, is_owned = false
  for index, stay in stays {
    if stay.entry.link == :gap { is_owned = false }
    if stay.entry.role == :dealer { continue }
    if not stay.entry.is_named_owner() {
      is_owned = false
      continue
    }

    if not is_owned and hole_between(previous, index, stays, period) is some(hole) {
      holes.push(hole)
    }

    previous = index
    is_owned = true
  }

  if hole_between(previous, none, stays, period) is some(hole) { holes.push(hole) }
  holes
}

// This is none if the hole has no possible day in the period.
fn hole_between(previous: Size?, next: Size?, stays: [Stay], period: Range) -> Hole? {
  start = if previous is some(owner) { stays[owner].end } else { long_ago }
  end = if next is some(owner) { stays[owner].start } else { far_ahead }
  whole = coverage.period_between(start, end) else panic("a disputed work isn't searched for holes")
  possible = try whole.possible.overlap(period)
  Hole { previous, next, certain: whole.certain?.overlap(period), possible }
}

// An exhibition whose lender is identified but isn't in the line, and the days of its written
// dates.
data OutsideLoan { exhibition: Size, days: Range }

// None of the exhibitions may be disputed.
pub fn with_leads(holes: [Hole], showings: [Showing]) -> List<Hole> {
  var loans = List<OutsideLoan>()
  for index, showing in showings {
    if showing.lender is not :not_in_line { continue }
    span = showing.exhibition.span
    earliest = dates.range_of(span.start else span.end).earliest
    latest = dates.range_of(span.end else span.start).latest
    loans.push(OutsideLoan { exhibition: index, days: Range { earliest, latest } })
  }

  holes.map(hole => {
    leads = loans.filter(loan => loan.days.overlap(hole.possible) is not none)
    Hole { ..hole, leads: leads.map(loan => loan.exhibition) }
  })
}
