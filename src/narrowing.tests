fn in_order(first: Size, second: Size) -> Order { Order { first, second, rule: :sequence } }

test "limits travel both ways along a chain, and keep their source" {
  written = [Range { earliest: 10, latest: 90 }, Range {}, Range { earliest: 5, latest: 20 }]
  range = Range { earliest: 10, latest: 20 }
  expect narrow(written, [in_order(1, 2), in_order(0, 1)]).findings == [
    Finding { range, latest_evidence: 2 },
    Finding { range, earliest_evidence: 0, latest_evidence: 2 },
    Finding { range, earliest_evidence: 0 },
  ]
}

test "a limit that's no tighter than an event's own isn't evidence" {
  range = Range { earliest: 1, latest: 2 }
  expect narrow([range, range], [in_order(0, 1), in_order(1, 0)]).findings
    == [Finding { range }, Finding { range }]
}

test "an event with the same limit isn't evidence unless an order ties it to the date" {
  written = [Range { earliest: 10 }, Range { earliest: 10 }, Range {}, Range { earliest: 10 }]
  expect narrow(written, [in_order(1, 2), in_order(2, 3)]).findings[2].earliest_evidence == 1
}

test "dates that contradict each other are reported once, and narrow nothing" {
  written = [Range {}, Range { earliest: 30, latest: 40 }, Range {}, Range { latest: 29 }]
  orders = [in_order(0, 1), Order { first: 1, second: 2, rule: :holding }, in_order(2, 3)]
  expect narrow(written, orders) == Narrowing {
    findings: List.filled_by(4, event => Finding { range: written[event], is_disputed: event > 0 }),
    contradictions: [Contradiction { first: 1, second: 3, rules: [:holding, :sequence] }],
  }
}

test "two events can be on the same day" {
  narrowing = narrow([Range { earliest: 7 }, Range { latest: 7 }], [in_order(0, 1)])
  expect narrowing.contradictions.is_empty()
  expect narrowing.findings.all(finding => finding.range == Range { earliest: 7, latest: 7 })
}

// A small world has four events. Its limits are on days 1 to 3, so days 0 and 4 stand for open
// ends.
type Event = Int where 0 <= it <= 3
type SmallDay = Int where 1 <= it <= 3
data SmallRange { low: SmallDay?, high: SmallDay? } where not ranges.is_crossed(low, high)
type Pairs = List<(Event, Event)> where it.size <= 6

// Tries every way of giving the events days, and keeps those that the records allow.
fn histories(written: [Range], orders: [Order]) -> List<List<Int>> {
  var found = List<List<Int>>()
  for code in 0..625 {
    days: List<Int> = [code % 5, code / 5 % 5, code / 25 % 5, code / 125]
    is_in_range = [0, 1, 2, 3].all(event => {
      (written[event].earliest else 0) <= days[event] <= (written[event].latest else 4)
    })

    if is_in_range and orders.all(order => days[order.first] <= days[order.second]) {
      found.push(days)
    }
  }

  found
}

test "it agrees with trying every history" (small: [SmallRange; 4], pairs: Pairs) {
  written = small.map(range => Range { earliest: range.low, latest: range.high })
  orders = pairs.map(pair => in_order(pair.0, pair.1))
  narrowing = narrow(written, orders)
  possible = histories(written, orders)
  expect narrowing.contradictions.is_empty() == not possible.is_empty()

  for found in narrowing.contradictions {
    expect narrowing.findings[found.first].is_disputed
    expect narrowing.findings[found.second].is_disputed
    expect narrowing.contradictions.count(c => c.first == found.first and c.second == found.second)
      == 1

    // Those two dates are impossible even with every other date left out.
    alone = List.filled_by(4, event => {
      if event == found.first or event == found.second { written[event] } else { Range {} }
    })

    expect histories(alone, orders).is_empty()
  }

  if possible.is_empty() { return }
  for event, finding in narrowing.findings {
    days = possible.map(history => history[event])
    expect days.min() == Int(finding.range.earliest else 0)
    expect days.max() == Int(finding.range.latest else 4)
  }
}
