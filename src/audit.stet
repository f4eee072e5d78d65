// Decides whether a work had a named owner throughout a period.
import ./dates { Date }
import ./events
import ./history
import ./holes { Hole }
import ./names
import ./narrowing
import ./ranges { Day, Range }
import ./runs
import ./sightings
import ./timeline { Showing, Stay, Timeline, fits_stays }

// What the gallery wants to know of each work.
pub data Question { period: Range, held_by: Text? = none }

// The totals are printed in this order.
pub table Verdict | label: Str     | needs_look: Bool {
  documented      | "DOCUMENTED"   | false
  uncertain       | "UNCERTAIN"    | true
  undocumented    | "UNDOCUMENTED" | true
  unchecked       | "UNCHECKED"    | true
  not_yet_made    | "NOT YET MADE" | false
}

pub table Obstacle | message: Str {
  unreadable       | "Its line can't be read."
  contradiction    | "Its records contradict each other."
  before_made      | "It has a record from before it was made."
}

pub type Audit =
  | unchecked(Obstacle)
  | not_yet_made
  | checked(holders: List<Size>, holes: List<Hole>)  // The holders may have had the work then.

pub fn Audit.verdict(self) -> Verdict {
  match self {
    :unchecked(_) => :unchecked
    :not_yet_made => :not_yet_made
    :checked(_, []) => :documented
    :checked(_, found) => if found.any(hole => hole.certain is not none) {
      :undocumented
    } else {
      :uncertain
    }
  }
}

pub fn of(timeline: Timeline, made: Date?, question: Question) -> Audit {
  // **A documented work had a named owner on each day of the period** since it could have been
  // made, in every history in which its current owner still has it.
  claim every days: [Int], day: Day {
    if result.verdict() == :documented
        and fits_stays(days, timeline.stays)
        and question.period.allows(day)
        and narrowing.first_day(dates.range_of(made).earliest) <= day
        and is_still_held(day, days, timeline.stays, question.held_by) {
      runs.has_named_owner(day, days, timeline.stays)
    }
  }

  // **--held-by isn't relied on if the line would then leave no room for an outsider.** Such a
  // work is only documented if its records alone give it a named owner on each of those days.
  claim every days: [Int], day: Day {
    if result.verdict() == :documented
        and fits_stays(days, timeline.stays)
        and question.period.allows(day)
        and narrowing.first_day(dates.range_of(made).earliest) <= day
        and any showing in timeline.showings { is_crowded_out(showing, timeline.stays) } {
      runs.has_named_owner(day, days, timeline.stays)
    }
  }

  // **Such a loan keeps every hole that has a possible day in the period,** and is a lead for the
  // one after the current owner.
  claim every at, showing in timeline.showings {
    if result is :checked(_, found)
        and is_crowded_out(showing, timeline.stays)
        and ends_with_current_owner(timeline.stays, question.held_by)
        and question.period.overlap(Range { earliest: dates.range_of(made).earliest })
          is some(period) {
      every hole in holes.holes_of(timeline.stays, period) {
        any kept in found {
          Hole { ..kept, leads: hole.leads } == hole
            and (if hole.next is none { kept.leads.has(at) })
        }
      }
    }
  }

  // **No named owner had the work on a day that's called certain.**
  claim every days: [Int] {
    if fits_stays(days, timeline.stays) and result is :checked(_, found) {
      every hole in found { holes.is_unowned(hole.certain, days, timeline.stays) }
    }
  }

  // **Everyone who had the work on a day of that period is listed.**
  claim every days: [Int], day: Day {
    if result is :checked(holders, _)
        and fits_stays(days, timeline.stays)
        and question.period.allows(day)
        and narrowing.first_day(dates.range_of(made).earliest) <= day {
      every index in 0..timeline.stays.size {
        if history.began(index, days) <= day <= history.ended(index, days) { holders.has(index) }
      }
    }
  }

  // **A work is called not yet made only if the whole period is before its making.**
  claim every day: Day {
    if result.verdict() == :not_yet_made and question.period.allows(day) {
      day < narrowing.first_day(dates.range_of(made).earliest)
    }
  }

  // A work that has no history would meet all of those, so it's never checked.
  claim if not timeline.contradictions.is_empty() { result is :unchecked(:contradiction) }

  if has_contradiction(timeline) { return :unchecked(:contradiction) }
  first_day = dates.range_of(made).earliest
  if has_record_before(timeline, first_day) { return :unchecked(:before_made) }
  period = question.period.overlap(Range { earliest: first_day }) else return :not_yet_made

  stays = timeline.stays
  is_held = ends_with_current_owner(stays, question.held_by)
  since = if is_held { owned_since(timeline) } else { none }
  var found = holes.with_leads(holes.holes_of(stays, period), timeline.showings, since)
  if is_held {
    found.retain(hole => hole.next is not none or not hole.leads.is_empty())
  }

  :checked(holders_in(stays, period), found)
}

// What --held-by adds to the records: if the last entry is a named owner with that name and no
// written end, then it hadn't parted with the work before this day.
spec fn is_still_held(day: Int, days: [Int], stays: [Stay], held_by: Text?) -> Bool {
  name = held_by else return true
  last = stays.last()?.entry else return true
  if last.is_named_owner()
      and last.span.end is none
      and not names.is_anonymous(name)
      and names.name_key(name) == names.name_key(last.name) {
    day <= history.ended(stays.size - 1, days)
  }
}

// An outsider's loan that must have ended after a day since which named owners have had the work,
// if the last entry still does.
spec fn is_crowded_out(showing: Showing, stays: [Stay]) -> Bool {
  any index, stay in stays {
    is_unbroken_from(index, stays)
      and stay.start.range.latest is some(day)
      and holes.is_outside_loan_past(showing, day)
  }
}

// This entry is a named owner, and no gap or unnamed owner comes after it.
spec fn is_unbroken_from(owner: Int, stays: [Stay]) -> Bool {
  0 <= owner < stays.size
    and stays[owner].entry.is_named_owner()
    and every at in owner + 1..stays.size {
      stays[at].entry.link == :direct
        and (stays[at].entry.role == :dealer or stays[at].entry.is_named_owner())
    }
}

fn has_contradiction(timeline: Timeline) -> Bool {
  not timeline.contradictions.is_empty()
    or sightings.sightings_of(timeline).any(found => found?.is_contradiction() else false)
}

fn has_record_before(timeline: Timeline, first_day: Day?) -> Bool {
  spans = timeline.stays.map(stay => stay.entry.span)
    + timeline.showings.map(showing => showing.exhibition.span)
  events.written_ranges(spans).any(written => ranges.is_crossed(first_day, written.latest))
}

fn ends_with_current_owner(stays: [Stay], held_by: Text?) -> Bool {
  name = held_by else return false
  last = stays.last()?.entry else return false
  last.is_named_owner()
    and last.span.end is none
    and not names.is_anonymous(name)
    and names.name_key(name) == names.name_key(last.name)
}

// The earliest day by which one of the last run's owners must have got the work, if there's such a
// day.
fn owned_since(timeline: Timeline) -> Day? {
  claim every index, stay in timeline.stays {
    if timeline.contradictions.is_empty()
        and is_unbroken_from(index, timeline.stays)
        and stay.start.range.latest is some(day) {
      result is some(since) and since <= day
    }
  }

  run = try runs.runs_of(timeline.stays).last()
  timeline.stays[run.first_owner..=run.last_owner]
    .filter_map(stay => if stay.entry.role == :owner { stay.start.range.latest } else { none })
    .min()
}

fn holders_in(stays: [Stay], period: Range) -> List<Size> {
  claim every index, stay in stays {
    if may_have_had_it(stay, period) { result.has(index) }
  }

  var holders = List<Size>()
  for index, stay in stays {
    if may_have_had_it(stay, period) { holders.push(index) }
  }

  holders
}

fn may_have_had_it(stay: Stay, period: Range) -> Bool {
  time = Range { earliest: stay.start.range.earliest, latest: stay.end.range.latest }
  time.overlap(period) is not none
}
