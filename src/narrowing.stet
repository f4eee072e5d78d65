// Narrows the dates of events, given which of them can't be later than which.
//
// An event is known by its position in `written`, which holds the range that the records give it.
import ./ranges { Day, Range }

// Why one event can't be later than another.
pub table Rule | reason: Str {
  holding      | "nobody parts with a work before getting it"
  sequence     | "the line lists its entries in order"
  transfer     | "a direct transfer leaves no time in between"
  consignment  | "a dealer doesn't own the work, so the owner's time has to cover the dealer's"
  loan         | "a lender has the work throughout the loan"
  exhibition   | "an exhibition opens before it closes"
}

// The event `first` happened no later than the event `second`.
pub data Order { first: Size, second: Size, rule: Rule }

// Says whether the events could have happened on these days.
pub spec fn is_possible(days: [Int], written: [Range], orders: [Order]) -> Bool {
  days.size == written.size
    and (every event in 0..written.size { written[event].allows(days[event]) })
    and every order in orders {
      order.first < days.size
        and order.second < days.size
        and days[order.first] <= days[order.second]
    }
}

type Side = earliest | latest

fn Side.end_of(self, range: Range) -> Day? {
  if self == :earliest { range.earliest } else { range.latest }
}

fn Side.is_tighter(self, day: Int, than: Int) -> Bool {
  if self == :earliest { day > than } else { day < than }
}

// A limit on one side of an event. It's the written limit of the event `source`, and `rules` are
// the ones that carried it here.
data Limit { day: Day, source: Size, rules: List<Rule> = [] }

// Carries each written limit along the orders, and returns the tightest that reaches each event.
fn spread(written: [Range], orders: [Order], side: Side) -> List<Limit?> {
  require every order in orders { order.first < written.size and order.second < written.size }

  claim result.size == written.size
  claim every event, limit in result { is_sourced(limit, event, written, side) }
  claim every days: [Int] {
    if is_possible(days, written, orders) {
      every event, limit in result { is_met(limit, days[event], side) }
    }
  }

  var limits = List.filled_by(written.size, event => own_limit(written[event], event, side))
  var has_changed = true
  while has_changed {
    has_changed = false

    // Most orders are listed oldest first, so going the way that limits travel takes few rounds.
    for step in 0..orders.size {
      order = orders[if side == :earliest { step } else { orders.size - 1 - step }]
      from = if side == :earliest { order.first } else { order.second }
      to = if side == :earliest { order.second } else { order.first }
      offered = limits[from] else continue
      if limits[to] is some(held) and not side.is_tighter(offered.day, held.day) { continue }

      var rules = copy offered.rules
      _ = rules.push_unique(order.rule)
      limits[to] = Limit { day: offered.day, source: offered.source, rules }
      has_changed = true
    }
  }

  limits
}

fn own_limit(range: Range, event: Size, side: Side) -> Limit? {
  Limit { day: try side.end_of(range), source: event }
}

// The limit is the event's own, or a tighter one that's written for another.
spec fn is_sourced(found: Limit?, event: Int, written: [Range], side: Side) -> Bool {
  own = side.end_of(written[event])
  limit = found else return own is none
  limit.source < written.size
    and side.end_of(written[limit.source]) == limit.day
    and if own is some(day) { limit.source == event or side.is_tighter(limit.day, day) }
}

spec fn is_met(found: Limit?, day: Int, side: Side) -> Bool {
  if found is some(limit) {
    if side == :earliest { limit.day <= day } else { day <= limit.day }
  }
}

// What's known of one event's date.
pub data Finding {
  range: Range,

  // The events whose written dates moved each end. An end that hasn't moved has none.
  earliest_evidence: Size? = none,
  latest_evidence: Size? = none,
}

pub fn narrow(written: [Range], orders: [Order]) -> List<Finding> {
  require every order in orders { order.first < written.size and order.second < written.size }

  claim result.size == written.size

  // **Every narrowed date stays inside its original range.**
  claim every event, finding in result { finding.range.is_inside(written[event]) }

  // **Every narrowed date names its evidence,** which is another event with that very limit.
  claim every event, finding in result { names_evidence(finding, event, written) }

  // **No day that the records allow is ruled out.**
  claim every days: [Int] {
    if is_possible(days, written, orders) {
      every event, finding in result { finding.range.allows(days[event]) }
    }
  }

  earliest = spread(written, orders, :earliest)
  latest = spread(written, orders, :latest)
  List.filled_by(written.size, event => finding_from(event, earliest[event], latest[event]))
}

fn finding_from(event: Size, earliest: Limit?, latest: Limit?) -> Finding {
  Finding {
    range: Range { earliest: earliest?.day, latest: latest?.day },
    earliest_evidence: evidence_in(earliest, event),
    latest_evidence: evidence_in(latest, event),
  }
}

fn evidence_in(limit: Limit?, event: Size) -> Size? {
  source = (try limit).source
  if source == event { none } else { source }
}

pub spec fn names_evidence(finding: Finding, event: Int, written: [Range]) -> Bool {
  range = finding.range
  has_earliest = match finding.earliest_evidence {
    none => range.earliest == written[event].earliest
    some(source) =>
      source < written.size and source != event and range.earliest == written[source].earliest
  }

  has_latest = match finding.latest_evidence {
    none => range.latest == written[event].latest
    some(source) =>
      source < written.size and source != event and range.latest == written[source].latest
  }

  has_earliest and has_latest
}
