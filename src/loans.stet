// Ties each exhibition to the entry that lent the work, where that's certain.
import unicode
import ./catalogue { Exhibition }
import ./entries { Entry }
import ./events
import ./narrowing { Order }

// Only an exhibition with exactly one matching entry is evidence for a date.
pub type Lender = unnamed | not_in_line | entry(Size) | several(Frozen<List<Size>>)

pub fn find_lenders(entries: [Entry], exhibitions: [Exhibition]) -> List<Lender> {
  var by_name = Map<Text, List<Size>>()
  for index, entry in entries { by_name.get_or_insert(name_key(entry.name), []).push(index) }

  lenders = Map.of(by_name.entry_list(), named => (named.key, lender_among(named.value)))
  exhibitions.map(exhibition => {
    name = exhibition.lender else return Lender.unnamed
    lenders.get(name_key(name)) else Lender.not_in_line
  })
}

// The list is frozen so that all of one lender's exhibitions share it.
fn lender_among(matches: [Size]) -> Lender {
  if matches is [only] { :entry(only) } else { :several(Frozen.of(copy matches)) }
}

// Ignores case, spacing, full stops and the marks that a line puts around a name.
fn name_key(name: Str) -> Text {
  words =
    unicode.split_where(name, char => char.is_space() or char is '.' | '"' | '[' | ']' | '(' | ')')
  unicode.name_key(words.filter(word => not word.is_empty()).join(" "))
}

// The exhibitions' spans are numbered after the entries', from `first_span`.
pub fn orders(lenders: [Lender], first_span: Size) -> List<Order> {
  var orders = List<Order>()
  for index, lender in lenders {
    opening = events.start_of(first_span + index)
    closing = events.end_of(first_span + index)
    orders.push(Order { first: opening, second: closing, rule: :exhibition })
    if lender is :entry(holder) {
      orders.push(Order { first: events.start_of(holder), second: opening, rule: :loan })
      orders.push(Order { first: closing, second: events.end_of(holder), rule: :loan })
    }
  }

  orders
}
