fn in_order(first: Size, second: Size) -> Order { Order { first, second, rule: :sequence } }

test "limits travel both ways along a chain, and keep their source" {
  written = [Range { earliest: 10, latest: 90 }, Range {}, Range { earliest: 5, latest: 20 }]
  range = Range { earliest: 10, latest: 20 }
  expect narrow(written, [in_order(1, 2), in_order(0, 1)]) == [
    Finding { range, latest_evidence: 2 },
    Finding { range, earliest_evidence: 0, latest_evidence: 2 },
    Finding { range, earliest_evidence: 0 },
  ]
}

test "a limit that's no tighter than an event's own isn't evidence" {
  range = Range { earliest: 1, latest: 2 }
  expect narrow([range, range], [in_order(0, 1), in_order(1, 0)])
    == [Finding { range }, Finding { range }]
}
