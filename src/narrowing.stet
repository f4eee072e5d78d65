// Narrows the dates of events, given which of them can't be later than which.
//
// An event is known by its position in `written`, which holds the range that the records give it.
import ./ranges { Day, Range }

// Why one event can't be later than another.
pub table Rule | reason: Str {
  holding      | "nobody parts with a work before getting it"
  sequence     | "the line lists its entries in order"
  transfer     | "a direct transfer leaves no time in between"
  consignment  | "a dealer doesn't own the work, so the owner's time has to cover the dealer's"
  loan         | "a lender has the work throughout the loan"
  exhibition   | "an exhibition opens before it closes"
}

// The event `first` happened no later than the event `second`.
pub data Order { first: Size, second: Size, rule: Rule }

// Says whether the events could have happened on these days.
pub spec fn is_possible(days: [Int], written: [Range], orders: [Order]) -> Bool {
  days.size == written.size
    and (every event in 0..written.size { written[event].allows(days[event]) })
    and keeps_orders(days, orders)
}

pub spec fn keeps_orders(days: [Int], orders: [Order]) -> Bool {
  every order in orders { is_no_later(order.first, order.second, days) }
}

pub spec fn is_no_later(first: Int, second: Int, days: [Int]) -> Bool {
  0 <= first < days.size and 0 <= second < days.size and days[first] <= days[second]
}

type Side = earliest | latest

fn Side.end_of(self, range: Range) -> Day? {
  if self == :earliest { range.earliest } else { range.latest }
}

fn Side.is_tighter(self, day: Int, than: Int) -> Bool {
  if self == :earliest { day > than } else { day < than }
}

// A limit on one side of an event. It's the written limit of the event `source`, and `rules` are
// the ones that carried it here.
data Limit { day: Day, source: Size, rules: List<Rule> = [] }

// Carries each written limit along the orders, and returns the tightest that reaches each event.
fn spread(written: [Range], orders: [Order], side: Side) -> List<Limit?> {
  require every order in orders { order.first < written.size and order.second < written.size }

  claim result.size == written.size
  claim every event, limit in result { is_sourced(limit, event, written, side) }
  claim every event, limit in result {
    if limit is some(found) and found.source != event {
      is_ordered(event, orders) and is_ordered(found.source, orders)
    }
  }

  claim every days: [Int] {
    if is_possible(days, written, orders) {
      every event, limit in result { is_met(limit, days[event], side) }
    }
  }

  claim every days: [Int] {
    if days.size == written.size and keeps_orders(days, orders) {
      every event, limit in result { is_tied(limit, event, days, side) }
    }
  }

  claim every order in orders { is_carried(order, result, side) }

  var limits = List.filled_by(written.size, event => own_limit(written[event], event, side))
  var has_changed = true
  while has_changed {
    // A round that changes nothing has found every limit carried already.
    invariant has_changed or every order in orders { is_carried(order, limits, side) }

    has_changed = false

    // Most orders are listed oldest first, so going the way that limits travel takes few rounds.
    for step in 0..orders.size {
      invariant has_changed or every at, done in orders {
        if (if side == :earliest { at < step } else { at >= orders.size - step }) {
          is_carried(done, limits, side)
        }
      }

      order = orders[if side == :earliest { step } else { orders.size - 1 - step }]
      from = if side == :earliest { order.first } else { order.second }
      to = if side == :earliest { order.second } else { order.first }
      offered = limits[from] else continue
      if limits[to] is some(held) and not side.is_tighter(offered.day, held.day) { continue }

      var rules = copy offered.rules
      _ = rules.push_unique(order.rule)
      limits[to] = Limit { day: offered.day, source: offered.source, rules }
      has_changed = true
    }
  }

  limits
}

fn own_limit(range: Range, event: Size, side: Side) -> Limit? {
  Limit { day: try side.end_of(range), source: event }
}

// The limit is the event's own, or a tighter one that's written for another.
spec fn is_sourced(found: Limit?, event: Int, written: [Range], side: Side) -> Bool {
  own = side.end_of(written[event])
  limit = found else return own is none
  limit.source < written.size
    and side.end_of(written[limit.source]) == limit.day
    and if own is some(day) { limit.source == event or side.is_tighter(limit.day, day) }
}

spec fn is_ordered(event: Int, orders: [Order]) -> Bool {
  any order in orders { order.first == event or order.second == event }
}

spec fn is_met(found: Limit?, day: Int, side: Side) -> Bool {
  if found is some(limit) {
    if side == :earliest { limit.day <= day } else { day <= limit.day }
  }
}

// The limit's source is on that side of the event.
spec fn is_tied(found: Limit?, event: Int, days: [Int], side: Side) -> Bool {
  limit = found else return true
  if side == :earliest {
    is_no_later(limit.source, event, days)
  } else {
    is_no_later(event, limit.source, days)
  }
}

// The limit at the order's far end is at least as tight as the one at its near end.
spec fn is_carried(order: Order, limits: [Limit?], side: Side) -> Bool {
  if side == :earliest {
    first_day(limits[order.first]?.day) <= first_day(limits[order.second]?.day)
  } else {
    last_day(limits[order.first]?.day) <= last_day(limits[order.second]?.day)
  }
}

// An open end stands for a day that's beyond every date.
pub spec fn first_day(earliest: Day?) -> Int { earliest else Int.min_value() }

pub spec fn last_day(latest: Day?) -> Int { latest else Int.max_value() }

// What's known of one event's date.
pub data Finding {
  range: Range,

  // The events whose written dates moved each end. An end that hasn't moved has none.
  earliest_evidence: Size? = none,
  latest_evidence: Size? = none,

  // No day fits all that the records say about this event.
  is_disputed: Bool = false,
}

// By `rules`, the event `first` can't be later than `second`. But their written dates say it was.
pub data Contradiction { first: Size, second: Size, rules: List<Rule> }

pub data Narrowing { findings: List<Finding>, contradictions: List<Contradiction> }

// There's no telling which record in a contradiction is wrong. So this finds the disputed events
// first, and then narrows the others as if those weren't there.
pub fn narrow(written: [Range], orders: [Order]) -> Narrowing {
  require every order in orders { order.first < written.size and order.second < written.size }

  claim result.findings.size == written.size

  // **Every narrowed date stays inside its original range.**
  claim every event, finding in result.findings { finding.range.is_inside(written[event]) }

  // **Every narrowed date names its evidence,** which is another event with that very limit.
  claim every event, finding in result.findings { names_evidence(finding, event, written) }

  // **The orders tie the evidence to the date,** by way of undisputed events alone. These days
  // needn't fit the written dates, so an event that just happens to have the same limit won't do.
  claim every days: [Int] {
    if days.size == written.size and keeps_undisputed_orders(days, orders, result.findings) {
      every event, finding in result.findings { is_evidence_in_order(finding, event, days) }
    }
  }

  // **A disputed date is left as it's written, and narrows nothing.**
  claim every event in 0..written.size { is_apart_from_disputes(event, result.findings, written) }

  // **No day that the records allow is ruled out,** and records that can all be true aren't
  // disputed.
  claim every days: [Int] {
    if is_possible(days, written, orders) {
      result.contradictions.is_empty() and every event, finding in result.findings {
        finding.range.allows(days[event]) and not finding.is_disputed
      }
    }
  }

  // **No contradiction is missed, and no range could be narrower.** If none is reported, every
  // event can be on the first day of its range, and every event can be on the last.
  claim if result.contradictions.is_empty() {
    is_possible(first_days(result.findings), written, orders)
      and is_possible(last_days(result.findings), written, orders)
  }

  // **A contradiction doesn't stop the other dates from being narrowed.**
  claim keeps_undisputed_orders(first_days(result.findings), orders, result.findings)
  claim keeps_undisputed_orders(last_days(result.findings), orders, result.findings)

  // **A date is disputed only if a contradiction is reported,** and each one is real: the two
  // dates are the wrong way round, the orders tie them together, and both are marked.
  claim if result.contradictions.is_empty() {
    every finding in result.findings { not finding.is_disputed }
  }

  claim every found in result.contradictions {
    is_backward(found, written)
      and result.findings[found.first].is_disputed
      and result.findings[found.second].is_disputed
  }

  claim every days: [Int] {
    if days.size == written.size and keeps_orders(days, orders) {
      every found in result.contradictions { is_no_later(found.first, found.second, days) }
    }
  }

  all_earliest = spread(written, orders, :earliest)
  all_latest = spread(written, orders, :latest)
  disputed = List.filled_by(written.size, event => {
    ranges.is_crossed(all_earliest[event]?.day, all_latest[event]?.day)
  })

  // The limits keep the orders, so whatever the orders imply is true of them.
  spec lows = all_earliest.map(limit => first_day(limit?.day))
  spec highs = all_latest.map(limit => last_day(limit?.day))
  prove lows.size == written.size and keeps_orders(lows, orders)
  prove highs.size == written.size and keeps_orders(highs, orders)

  trusted = orders.filter(order => not disputed[order.first] and not disputed[order.second])
  earliest = spread(written, trusted, :earliest)
  latest = spread(written, trusted, :latest)
  findings = List.filled_by(written.size, event => Finding {
    range: Range { earliest: earliest[event]?.day, latest: latest[event]?.day },
    earliest_evidence: evidence_in(earliest[event], event),
    latest_evidence: evidence_in(latest[event], event),
    is_disputed: disputed[event],
  })

  Narrowing { findings, contradictions: contradictions_in(written, all_earliest, all_latest) }
}

// Pairs each written date with the one that contradicts it most on either side.
fn contradictions_in(
  written: [Range],
  earliest: [Limit?],
  latest: [Limit?],
) -> List<Contradiction> {
  claim every event, range in written {
    if ranges.is_crossed(earliest[event]?.day, range.latest) { not result.is_empty() }
  }

  claim every pair in result { is_clash(pair, written, earliest, latest) }

  var found = List<Contradiction>()
  for event, range in written {
    if earliest[event] is some(limit) and ranges.is_crossed(limit.day, range.latest) {
      found.push(Contradiction { first: limit.source, second: event, rules: limit.rules })
    }

    // If that source's own worst contradiction is this event, the pair is listed under the source.
    if latest[event] is some(limit)
        and ranges.is_crossed(range.earliest, limit.day)
        and earliest[limit.source]?.source != event {
      found.push(Contradiction {
        first: event,
        second: limit.source,
        rules: limit.rules.reversed(),
      })
    }
  }

  found
}

// One of the two has a limit from the other, which leaves no room for its own written date.
spec fn is_clash(
  pair: Contradiction,
  written: [Range],
  earliest: [Limit?],
  latest: [Limit?],
) -> Bool {
  (pair.second < written.size
      and earliest[pair.second] is some(limit)
      and limit.source == pair.first
      and ranges.is_crossed(limit.day, written[pair.second].latest))
    or (pair.first < written.size
      and latest[pair.first] is some(limit)
      and limit.source == pair.second
      and ranges.is_crossed(written[pair.first].earliest, limit.day))
}

fn evidence_in(limit: Limit?, event: Size) -> Size? {
  source = (try limit).source
  if source == event { none } else { source }
}

pub spec fn names_evidence(finding: Finding, event: Int, written: [Range]) -> Bool {
  range = finding.range
  has_earliest = match finding.earliest_evidence {
    none => range.earliest == written[event].earliest
    some(source) =>
      source < written.size and source != event and range.earliest == written[source].earliest
  }

  has_latest = match finding.latest_evidence {
    none => range.latest == written[event].latest
    some(source) =>
      source < written.size and source != event and range.latest == written[source].latest
  }

  has_earliest and has_latest
}

pub spec fn is_apart_from_disputes(event: Int, findings: [Finding], written: [Range]) -> Bool {
  finding = findings[event]
  (if finding.is_disputed { finding.range == written[event] })
    and (if finding.earliest_evidence is some(source) { not findings[source].is_disputed })
    and (if finding.latest_evidence is some(source) { not findings[source].is_disputed })
}

pub spec fn is_evidence_in_order(finding: Finding, event: Int, days: [Int]) -> Bool {
  (if finding.earliest_evidence is some(source) { is_no_later(source, event, days) })
    and (if finding.latest_evidence is some(source) { is_no_later(event, source, days) })
}

spec fn keeps_undisputed_orders(days: [Int], orders: [Order], findings: [Finding]) -> Bool {
  every order in orders {
    findings[order.first].is_disputed
      or findings[order.second].is_disputed
      or is_no_later(order.first, order.second, days)
  }
}

pub spec fn first_days(findings: [Finding]) -> [Int] {
  findings.map(finding => first_day(finding.range.earliest))
}

pub spec fn last_days(findings: [Finding]) -> [Int] {
  findings.map(finding => last_day(finding.range.latest))
}

pub spec fn is_backward(found: Contradiction, written: [Range]) -> Bool {
  found.first < written.size
    and found.second < written.size
    and first_day(written[found.first].earliest) > last_day(written[found.second].latest)
}
