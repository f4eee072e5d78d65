// Sets the exhibitions that can't be tied to one entry against the finished timeline. They narrow
// nothing, but one may be a lead for a gap, or may show that the line is wrong.
import ./coverage
import ./history
import ./loans { LenderEntries }
import ./ranges { Range }
import ./runs { Run }
import ./timeline { Showing, Stay, Timeline, fits_stays }

pub type Sighting =
  | in_gap(next_entry: Size)
  | lender_left_out(first_entry: Size, last_entry: Size)  // These entries account for that time.
  | outside_lender_entries

pub fn Sighting.is_contradiction(self) -> Bool { self is not :in_gap(_) }

// Returns what there is to say about each exhibition, if anything.
pub fn sightings_of(timeline: Timeline) -> List<Sighting?> {
  claim result.size == timeline.showings.size

  // **What's said fits the lender,** and never takes a gap, a disputed semicolon or an unnamed
  // owner's time for a named owner's.
  claim every index, found in result {
    if found is some(sighting) { sighting.suits(timeline.showings[index], timeline.stays) }
  }

  // **What's said is true in every history that fits the dates.**
  claim every days: [Int], opened: Int, closed: Int {
    if fits_stays(days, timeline.stays) {
      every index, found in result {
        showing = timeline.showings[index]
        if found is some(sighting) and could_be_open(showing, opened, closed) {
          sighting.is_true(showing, opened, closed, days, timeline.stays)
        }
      }
    }
  }

  stays = timeline.stays
  gaps = coverage.gaps_of(stays).filter_map(gap => certain_gap(gap))
  owned = runs.runs_of(stays).filter_map(run => certainly_owned(stays, run))

  prove every days: [Int] {
    if fits_stays(days, stays) {
      every stretch in gaps { stretch.is_true(days, stays.size) }
    }
  }

  prove every days: [Int] {
    if fits_stays(days, stays) {
      every stretch in owned { stretch.is_true(days, stays.size) }
    }
  }

  timeline.showings.map(showing => sighting_of(showing, stays, gaps, owned))
}

spec fn Sighting.suits(self, showing: Showing, stays: [Stay]) -> Bool {
  match self {
    :in_gap(next) =>
      showing.lender is :absent | :anonymous | :not_in_line and is_gap_before(next, stays)
    :lender_left_out(first, last) =>
      showing.lender is :not_in_line and runs.are_joined_owners(first, last, stays)
    :outside_lender_entries => showing.lender is :several(_)
  }
}

spec fn is_gap_before(next: Int, stays: [Stay]) -> Bool {
  0 < next < stays.size and stays[next].entry.link == :gap
}

spec fn could_be_open(showing: Showing, opened: Int, closed: Int) -> Bool {
  opened <= closed and showing.opening.range.allows(opened) and showing.closing.range.allows(closed)
}

spec fn Sighting.is_true(
  self,
  showing: Showing,
  opened: Int,
  closed: Int,
  days: [Int],
  stays: [Stay],
) -> Bool {
  if self is not :outside_lender_entries {
    return any day in opened..=closed { @is_true_on(day, days, stays.size) }
  }

  showing.lender is :several(positions) and every first in positions, last in positions {
    if count_together(first, last, positions, stays) {
      opened < history.began(first, days) or history.ended(last, days) < closed
    }
  }
}

// Both are the same entry, or only the lender's entries and undisputed semicolons are between them.
// They can be in either order, since an owner's time may outlast that of the dealer who follows.
spec fn count_together(one: Int, other: Int, positions: [Size], stays: [Stay]) -> Bool {
  every at in min(one, other) + 1..=max(one, other) {
    positions.has(at) and at < stays.size and stays[at].arrival is :direct
  }
}

spec fn Sighting.is_true_on(self, day: Int, days: [Int], entry_count: Int) -> Bool {
  match self {
    :in_gap(next) => history.is_inside_gap(day, next, days, entry_count)
    :lender_left_out(first, last) => history.began(first, days) < day < history.ended(last, days)
    :outside_lender_entries => false
  }
}

// Days that are known to be of one kind, and what an exhibition on one of them means.
data Stretch { days: Range, meaning: Sighting }

spec fn Stretch.is_true(self, days: [Int], entry_count: Int) -> Bool {
  every day: Int {
    if @days.allows(day) { @meaning.is_true_on(day, days, entry_count) }
  }
}

fn certain_gap(gap: coverage.Gap) -> Stretch? {
  Stretch { days: try (try gap.extent).certain, meaning: :in_gap(gap.next) }
}

fn certainly_owned(stays: [Stay], run: Run) -> Stretch? {
  days = try coverage.owned_days(stays, run)
  Stretch { days, meaning: :lender_left_out(run.first_owner, run.last_owner) }
}

fn sighting_of(showing: Showing, stays: [Stay], gaps: [Stretch], owned: [Stretch]) -> Sighting? {
  if showing.opening.is_disputed { return none }
  match showing.lender {
    :entry(_) => none
    :several(positions) => {
      if may_cover(positions, stays, showing) { return none }
      :outside_lender_entries
    }
    :not_in_line => meaning_among(owned, showing) else meaning_among(gaps, showing)
    :absent | :anonymous => meaning_among(gaps, showing)
  }
}

// Says whether the lender may have had the work throughout, in entries that count together.
fn may_cover(positions: LenderEntries, stays: [Stay], showing: Showing) -> Bool {
  // **A lender's joined entries count together, and no others do.**
  claim result == any first in positions, last in positions {
    may_cover_together(first, last, positions, stays, showing)
  }

  claim result or every position in positions { position < stays.size }

  var reaches_opening = false, reaches_closing = false
  for at, position in positions {
    invariant every done in positions[..at] { done < stays.size }
    invariant reaches_opening == any done in positions[..at] {
      count_together(done, positions[at - 1], positions, stays)
        and may_begin_in_time(stays[done], showing)
    }

    invariant reaches_closing == any done in positions[..at] {
      count_together(done, positions[at - 1], positions, stays)
        and may_last_long_enough(stays[done], showing)
    }

    invariant every first in positions[..at], last in positions[..at] {
      not may_cover_together(first, last, positions, stays, showing)
    }

    stay = stays[position]
    is_joined = at > 0 and positions[at - 1] == position - 1 and stay.arrival is :direct
    prove every done in positions[..at] {
      count_together(done, position, positions, stays)
        == (is_joined and count_together(done, positions[at - 1], positions, stays))
    } by {
      loans.positions_rise(positions, positions.size)
    }

    reaches_opening = (is_joined and reaches_opening) or may_begin_in_time(stay, showing)
    reaches_closing = (is_joined and reaches_closing) or may_last_long_enough(stay, showing)
    if reaches_opening and reaches_closing { return true }
  }

  false
}

spec fn may_cover_together(
  first: Size,
  last: Size,
  positions: [Size],
  stays: [Stay],
  showing: Showing,
) -> Bool {
  first < stays.size
    and last < stays.size
    and count_together(first, last, positions, stays)
    and may_begin_in_time(stays[first], showing)
    and may_last_long_enough(stays[last], showing)
}

fn may_begin_in_time(stay: Stay, showing: Showing) -> Bool {
  not ranges.is_crossed(stay.start.range.earliest, showing.opening.range.latest)
}

fn may_last_long_enough(stay: Stay, showing: Showing) -> Bool {
  not ranges.is_crossed(showing.closing.range.earliest, stay.end.range.latest)
}

// Finds a stretch that the exhibition was certainly open in.
fn meaning_among(stretches: [Stretch], showing: Showing) -> Sighting? {
  claim if result is some(meaning) {
    any stretch in stretches {
      stretch.meaning == meaning and every opened: Int, closed: Int {
        if could_be_open(showing, opened, closed) {
          day = max(opened, stretch.days.earliest else opened)
          day <= closed and stretch.days.allows(day)
        }
      }
    }
  }

  opened_by = try showing.opening.range.latest
  closed_from = try showing.closing.range.earliest
  stretches.first_where(stretch => {
    not ranges.is_crossed(opened_by, stretch.days.latest)
      and not ranges.is_crossed(stretch.days.earliest, closed_from)
  })?.meaning
}
