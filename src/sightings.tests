import ./catalogue { Exhibition }
import ./dates
import ./reader

fn sighting(line: Str, when: Str, lender: Text?) -> Sighting? {
  span = dates.read_span(when) else panic("bad dates")
  exhibition = Exhibition { title: "Salon", span, lender }
  sightings_of(timeline.build(reader.read_line(line), [exhibition]))[0]
}

const history = "Ada, 1900; Ben, until 1930. [Roux, 1950]; Ada, 1960 to 1970."

test "an exhibition is only placed in a gap if it certainly was" {
  lender: Text? = each(none, "Cy")
  expect sighting(history, each("1931", "1949", "around 1940"), lender) == :in_gap(2)
  expect sighting(history, each("1930", "1950", "around 1933", "after 1935"), lender) is none
}

test "a lender who isn't in the line contradicts the owners of that time" {
  expect sighting(history, each("1915", "1890 to 1940"), "Cy") == :lender_left_out(0, 1)
  expect sighting(history, "1965", "Cy") == :lender_left_out(3, 3)
  expect sighting(history, "1915", none) is none
}

test "an unknown lender may be the owner behind a dealer, or outside the line's years" {
  expect sighting(history, each("1955", "1890", "1980"), "Cy") is none
}

test "a lender with two entries has to fit one of them" {
  expect sighting(history, each("1915", "1965"), "Ada") is none
  expect sighting(history, each("1890", "1940", "1915 to 1965"), "Ada") == :outside_lender_entries
}

test "an exhibition that contradicts itself isn't placed" {
  expect sighting(history, "1945 to 1935", "Cy") is none
}
