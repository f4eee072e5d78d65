// Sets the exhibitions that can't be tied to one entry against the finished timeline. They narrow
// nothing, but one may be a lead for a gap, or may show that the line is wrong.
import ./coverage
import ./ranges { Range }
import ./timeline { Showing, Stay, Timeline }

pub type Sighting =
  | in_gap(next_entry: Size)
  | lender_left_out(first_entry: Size, last_entry: Size)  // These entries account for that time.
  | outside_lender_entries

pub fn Sighting.is_contradiction(self) -> Bool { self is not :in_gap(_) }

// Returns what there is to say about each exhibition, if anything.
pub fn sightings_of(timeline: Timeline) -> List<Sighting?> {
  stays = timeline.stays
  gaps = coverage.gaps_of(stays).filter_map(gap => certain_gap(gap))
  owned = coverage.runs_of(stays).filter_map(run => certainly_owned(stays, run))
  timeline.showings.map(showing => sighting_of(showing, stays, gaps, owned))
}

// Days that are known to be of one kind, and what an exhibition on one of them means.
data Stretch { days: Range, meaning: Sighting }

fn certain_gap(gap: coverage.Gap) -> Stretch? {
  Stretch { days: try (try gap.period).certain, meaning: :in_gap(gap.next) }
}

fn certainly_owned(stays: [Stay], run: coverage.Run) -> Stretch? {
  days = try coverage.owned_days(stays, run)
  Stretch { days, meaning: :lender_left_out(run.first_owner, run.last_owner) }
}

fn sighting_of(showing: Showing, stays: [Stay], gaps: [Stretch], owned: [Stretch]) -> Sighting? {
  if showing.opening.is_disputed { return none }
  match showing.lender {
    :entry(_) => none
    :several(holders) => {
      if holders.any(holder => may_cover(stays[holder], showing)) { return none }
      :outside_lender_entries
    }
    :not_in_line => meaning_among(owned, showing) else meaning_among(gaps, showing)
    :unnamed => meaning_among(gaps, showing)
  }
}

fn may_cover(stay: Stay, showing: Showing) -> Bool {
  not ranges.is_crossed(stay.start.range.earliest, showing.opening.range.latest)
    and not ranges.is_crossed(showing.closing.range.earliest, stay.end.range.latest)
}

// Finds a stretch that the exhibition was certainly open in.
fn meaning_among(stretches: [Stretch], showing: Showing) -> Sighting? {
  opened_by = try showing.opening.range.latest
  closed_from = try showing.closing.range.earliest
  stretches.first_where(stretch => {
    not ranges.is_crossed(opened_by, stretch.days.latest)
      and not ranges.is_crossed(stretch.days.earliest, closed_from)
  })?.meaning
}
