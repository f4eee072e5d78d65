// Works out which periods the line documents, and which it doesn't.
import ./narrowing { Finding }
import ./ranges { Range }
import ./timeline { Stay }

// Entries that are joined by direct transfers. Gaps lie between one run and the next.
pub data Run {
  first: Size,
  first_owner: Size?,

  // The entry whose time ends last. That's the last owner if there is one, since an owner's time
  // covers the dealers who follow.
  closer: Size,
}

pub fn runs_of(stays: [Stay]) -> List<Run> {
  var runs = List<Run>()
  for index, stay in stays {
    if stay.arrival is :first | :gap {
      runs.push(Run { first: index, first_owner: none, closer: index })
    }

    edit run = runs[runs.size - 1]
    if stay.entry.role == :owner and run.first_owner is none { run.first_owner = index }
    if stay.entry.role == :owner or run.first_owner is none { run.closer = index }
  }

  runs
}

// The days between two events: those that are for certain, and all that may be.
pub data Period { certain: Range?, possible: Range }

// This is none if either date is disputed, since nothing can be said then.
pub fn period_between(start: Finding, end: Finding) -> Period? {
  claim (result is none) == (start.is_disputed or end.is_disputed)

  // Whichever days the two events really fell on, the certain days are between them, and no day
  // between them is left out of the possible ones.
  claim if result is some(period) {
    every began: Int, ended: Int, day: Int {
      if start.range.allows(began) and end.range.allows(ended) {
        (if period.certain is some(certain) and certain.allows(day) { began < day < ended })
          and (if began <= day <= ended { period.possible.allows(day) })
      }
    }
  }

  if start.is_disputed or end.is_disputed { return none }
  possible = Range { earliest: start.range.earliest, latest: end.range.latest }
  Period { certain: days_between(start.range, end.range), possible }
}

fn days_between(start: Range, end: Range) -> Range? {
  after = try start.latest
  before = try end.earliest
  if before - after < 2 { none } else { Range { earliest: after + 1, latest: before - 1 } }
}

// The undocumented time that comes before the entry `next`.
pub data Gap { next: Size, period: Period? }

pub fn gaps_of(stays: [Stay]) -> List<Gap> {
  runs = runs_of(stays)
  var gaps = List<Gap>()
  for index in 1..runs.size {
    next = runs[index].first
    gaps.push(Gap {
      next,
      period: period_between(stays[runs[index - 1].closer].end, stays[next].start),
    })
  }

  gaps
}

// For each entry, the latest owner before it with no gap in between. For a dealer, that's whose
// work it was.
pub fn previous_owners(stays: [Stay]) -> List<Size?> {
  var owners = List<Size?>(), owner: Size? = none
  for index, stay in stays {
    if stay.arrival is :gap { owner = none }
    owners.push(owner)
    if stay.entry.role == :owner { owner = index }
  }

  owners
}
