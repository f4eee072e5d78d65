import ./catalogue { Exhibition }
import ./dates { Date, Span }
import ./drawn { draw_work }
import ./model as plain { Model }
import ./samples { loan, timeline_of }

fn sighting(line: Str, when: Str, lender: Text?) -> Sighting? {
  sightings_of(timeline_of(line, [loan(when, lender)]))[0]
}

const two_runs = "Ada, 1900; Ben, until 1930. [Roux, 1950]; Ada, 1960 to 1970."

test "an exhibition is only placed in a gap if it certainly was" {
  lender: Text? = each(none, "Cy")
  expect sighting(two_runs, each("1931", "1949", "around 1940"), lender) == :in_gap(2)
  expect sighting(two_runs, each("1930", "1950", "around 1933", "after 1935"), lender) is none
}

test "an exhibition that contradicts itself isn't placed" {
  expect sighting(two_runs, "1945 to 1935", "Cy") is none
}

test "a lender who isn't in the line contradicts the owners of that time" {
  expect sighting(two_runs, each("1915", "1890 to 1940"), "Cy") == :lender_left_out(0, 1)
  expect sighting(two_runs, "1965", "Cy") == :lender_left_out(3, 3)
  expect sighting(two_runs, "1915", none) is none
}

test "only named owners account for an exhibition's time" {
  unnamed = each("Private collection, Paris", "Unknown", "Possibly Dee", "probably Dee")
  line = "Ada, 1900; [Roux, 1905]; {unnamed}, 1920; [Roe, 1930]; Ben, 1940; Eve, 1950 to 1960."
  expect sighting(line, each("1920", "1925", "1935", "1940"), "Cy") is none
  expect sighting(line, each("1910", "1910 to 1955"), "Cy") == :lender_left_out(0, 0)
  expect sighting(line, each("1945", "1925 to 1955"), "Cy") == :lender_left_out(4, 5)
}

test "an unknown lender may be the owner behind a dealer, or outside the line's years" {
  expect sighting(two_runs, each("1955", "1890", "1980"), "Cy") is none
}

test "the line doesn't account for the time at a semicolon that may be a gap" {
  line = "Ada, 1900 to 1920; Ben, 1925 to 1950."
  expect sighting(line, "1922", "Cy") is none
  expect sighting(line, "1910", "Cy") == :lender_left_out(0, 0)
  expect sighting(line, "1940", "Cy") == :lender_left_out(1, 1)
  expect sighting("Ada, 1900 to 1920; [Roux, 1920 to 1925]; Ben, 1925 to 1950.", "1922", "Cy")
    is none
}

test "a dispute elsewhere doesn't hide that an owner had the work" {
  expect sighting("Ada, 1900; Ben, 1910; Dee, 1950 to 1940.", "1905", "Cy")
    == :lender_left_out(0, 1)
  expect sighting("Dee, 1900 to 1890; Ada; Ben, 1910 to 1920.", "1915", "Cy")
    == :lender_left_out(1, 2)
  expect sighting("Dee, 1900 to 1890; Ada, until 1910; Ben, until 1920.", "1915", "Cy")
    == :lender_left_out(1, 2)
}

test "a lender with two entries has to fit one of them" {
  expect sighting(two_runs, each("1915", "1965"), "Ada") is none
  expect sighting(two_runs, each("1890", "1940", "1915 to 1965"), "Ada") == :outside_lender_entries
}

test "a lender's entries count together if they follow each other directly" {
  line = each(
    "[Ada, 1900 to 1910]; Ada, 1910 to 1920.",
    "Ada, 1900; ADA, 1908; Ada, 1912 to 1920.",
    "[Ada, 1900]; Ada, 1910 to 1920; [Ada, 1911 to 1912].",
    "Ada, 1850 to 1860. [Ada, 1900]; Ada, 1910; [Ada, 1911]; [Roux, 1912]; Ben, 1920.",
  )

  expect sighting(line, each("1905 to 1915", "1900 to 1920"), "Ada") is none
  expect sighting(line, each("1899 to 1915", "1905 to 1921"), "Ada") == :outside_lender_entries
}

test "a gap, a disputed semicolon or anyone else's entry separates a lender's entries" {
  line = each(
    "Ada, 1900 to 1910. Ada, 1910 to 1920.",
    "Ada, 1900 to 1909; Ada, 1911 to 1920.",
    "Ada, 1900 to 1910; Ben; Ada, 1910 to 1920.",
    "Ada, 1900 to 1910; [Roux]; Ada, 1910 to 1920.",
  )

  expect sighting(line, "1905 to 1915", "Ada") == :outside_lender_entries
}

// Few names and long loans make many of these span several entries of their lender.
test "a loan that fits none of its lender's entries is found as the model finds it" {
  seed = each(0..drawn.count)
  var work = draw_work(seed)
  for edit entry in work.entries {
    if entry.name != "Ben" { entry.name = "Ada" }
  }

  work.exhibitions = List.filled_by(4, index => {
    year = 1898 + (seed + 9 * index) % 36
    span = Span { start: Date { year }, end: Date { year: year + 4 * index } }
    Exhibition { title: "Salon", span, lender: "Ada" }
  })

  model = Model.of(work)
  expect sightings_of(work.timeline()) == List.filled_by(4, index => model.sighting(index))
}

fn all_lent_by(work: drawn.Work, lender: Text?) -> Timeline {
  timeline.build(work.entries, work.exhibitions.map(shown => Exhibition { ..shown, lender }))
}

test "an anonymous lender tells no more than a missing one, whoever is in the line" {
  seed = each(0..1000)
  anonymous = each(
    "Private collection",
    "Private collector",
    "Anonymous",
    "Anonymous lender",
    "Unknown",
    "[PRIVATE\u{a0}collection.]",
    "“unknown” , Lyon, France",
  )

  var work = draw_work(seed)
  work.entries[seed % work.entries.size].name = anonymous
  lent = all_lent_by(work, anonymous)
  unlent = all_lent_by(work, none)
  expect lent.stays == unlent.stays
  expect lent.contradictions == unlent.contradictions
  expect sightings_of(lent) == sightings_of(unlent)
}
