// Decides whether a work had a named owner throughout a period.
import ./dates { Date }
import ./events
import ./held_by { ends_with_current_owner, has_late_loan, is_late_loan, is_still_held }
import ./history
import ./holes { Hole, Search }
import ./narrowing
import ./ranges { Day, Range }
import ./runs
import ./sightings
import ./timeline { Stay, Timeline, fits_stays }

// What the gallery wants to know of each work.
pub data Question { period: Range, held_by: Text? = none }

// The totals are printed in this order.
pub table Verdict | label: Str     | needs_look: Bool {
  documented      | "DOCUMENTED"   | false
  uncertain       | "UNCERTAIN"    | true
  undocumented    | "UNDOCUMENTED" | true
  unchecked       | "UNCHECKED"    | true
  not_yet_made    | "NOT YET MADE" | false
}

pub table Obstacle | message: Str {
  unreadable       | "Its line can't be read."
  contradiction    | "Its records contradict each other."
  before_made      | "It has a record from before it was made."
}

pub type Audit =
  | unchecked(Obstacle)
  | not_yet_made
  | checked(holders: List<Size>, holes: List<Hole>)  // The holders may have had the work then.

pub fn Audit.verdict(self) -> Verdict {
  match self {
    :unchecked(_) => :unchecked
    :not_yet_made => :not_yet_made
    :checked(_, []) => :documented
    :checked(_, found) => if found.any(hole => hole.certain is not none) {
      :undocumented
    } else {
      :uncertain
    }
  }
}

pub fn of(timeline: Timeline, made: Date?, question: Question) -> Audit {
  // **A documented work had a named owner on each audited day,** in every history in which its
  // current owner still has it.
  claim every days: [Int], day: Day {
    if result.verdict() == :documented
        and fits_stays(days, timeline.stays)
        and is_audited(day, question.period, made)
        and is_still_held(day, days, timeline.stays, question.held_by) {
      runs.has_named_owner(day, days, timeline.stays)
    }
  }

  // **--held-by isn't relied on if there's a late loan.** Such a work is only documented if its
  // records alone give it a named owner on each audited day.
  claim every days: [Int], day: Day {
    if result.verdict() == :documented
        and fits_stays(days, timeline.stays)
        and is_audited(day, question.period, made)
        and has_late_loan(timeline) {
      runs.has_named_owner(day, days, timeline.stays)
    }
  }

  // **A late loan keeps every hole that has a possible day in the period,** and is a lead for the
  // one after the current owner.
  claim every at, showing in timeline.showings {
    if result is :checked(_, found)
        and is_late_loan(showing, timeline.stays)
        and ends_with_current_owner(timeline.stays, question.held_by)
        and question.period.overlap(Range { earliest: dates.range_of(made).earliest })
          is some(period) {
      search = Search(timeline, period)
      (every hole in search.holes_before_runs() { found.has(hole) })
        and if search.last_hole() is some(hole) {
          any kept in found {
            Hole { ..kept, leads: hole.leads } == hole and kept.leads.has(at)
          }
        }
    }
  }

  // **No named owner had the work on a day that's called certain.**
  claim every days: [Int] {
    if fits_stays(days, timeline.stays) and result is :checked(_, found) {
      every hole in found { holes.is_unowned(hole.certain, days, timeline.stays) }
    }
  }

  // **Everyone who had the work on an audited day is listed.**
  claim every days: [Int], day: Day {
    if result is :checked(holders, _)
        and fits_stays(days, timeline.stays)
        and is_audited(day, question.period, made) {
      every index in 0..timeline.stays.size {
        if history.began(index, days) <= day <= history.ended(index, days) { holders.has(index) }
      }
    }
  }

  // **A work is called not yet made only if the whole period is before its making.**
  claim every day: Day {
    if result.verdict() == :not_yet_made and question.period.allows(day) {
      day < narrowing.first_day(dates.range_of(made).earliest)
    }
  }

  // A work that has no history would meet all of those, so it's never checked.
  claim if not timeline.contradictions.is_empty() { result is :unchecked(:contradiction) }

  if has_contradiction(timeline) { return :unchecked(:contradiction) }
  first_day = dates.range_of(made).earliest
  if has_record_before(timeline, first_day) { return :unchecked(:before_made) }
  period = question.period.overlap(Range { earliest: first_day }) else return :not_yet_made

  search = Search(timeline, period)
  var found = search.holes_before_runs()
  if held_by.last_hole(search, question.held_by) is some(hole) { found.push(hole) }
  :checked(holders_in(timeline.stays, period), found)
}

// A day of the period since the work could have been made.
spec fn is_audited(day: Int, period: Range, made: Date?) -> Bool {
  period.allows(day) and narrowing.first_day(dates.range_of(made).earliest) <= day
}

fn has_contradiction(timeline: Timeline) -> Bool {
  not timeline.contradictions.is_empty()
    or sightings.sightings_of(timeline).any(found => found?.is_contradiction() else false)
}

fn has_record_before(timeline: Timeline, first_day: Day?) -> Bool {
  spans = timeline.stays.map(stay => stay.entry.span)
    + timeline.showings.map(showing => showing.exhibition.span)
  events.written_ranges(spans).any(written => ranges.is_crossed(first_day, written.latest))
}

fn holders_in(stays: [Stay], period: Range) -> List<Size> {
  claim every index, stay in stays {
    if may_have_had_it(stay, period) { result.has(index) }
  }

  var holders = List<Size>()
  for index, stay in stays {
    if may_have_had_it(stay, period) { holders.push(index) }
  }

  holders
}

fn may_have_had_it(stay: Stay, period: Range) -> Bool {
  time = Range { earliest: stay.start.range.earliest, latest: stay.end.range.latest }
  time.overlap(period) is not none
}
