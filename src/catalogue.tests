import ./dates { Date }

test "works have a line, and any number of exhibitions" {
  text = """
    # A comment.
    work: Harbour: Dusk
    line: Ada; Ben.
    exhibition: 1902 | Salon | Ada
    exhibition: 1902 | Winter Show

    work: Pears
    line: [Roux
    """

  span = Span { start: Date { year: 1902 } }
  expect read(each(text, "\u{feff}" + text.replace("\n", "\r\n"))) == [
    Work {
      title: "Harbour: Dusk",
      line: "Ada; Ben.",
      exhibitions: [
        Exhibition { title: "Salon", span, lender: "Ada" },
        Exhibition { title: "Winter Show", span },
      ],
    },
    Work { title: "Pears", line: "[Roux" },
  ]
}

expect read("").is_empty()

test "a comment ends at a carriage return" {
  expect read("# A comment.\rwork: Pears\rline: Ada\r") == [Work { title: "Pears", line: "Ada" }]
}

fn mistake_in(contents: [u8]) -> (Int, Problem)? {
  _ = read(contents) catch e { return (e.line_number, e.problem) }
  none
}

test "a mistake is reported with its line" {
  expect mistake_in(['\n', 0xff]) == (2, :not_utf8)
  expect mistake_in(each("Pears", "title: Pears")) == (1, :unknown_key)
  expect mistake_in("work:\nline: Ada") == (1, :no_title)
  expect mistake_in(each("work: Pears", "work: Pears\nwork: Figs\nline: Ada")) == (1, :no_line)
  expect mistake_in("line: Ada") == (1, :stray_line)
  expect mistake_in("exhibition: 1902 | Salon") == (1, :no_work)

  work = "work: Pears\nline: Ada\n"
  expect mistake_in(work + "line: Ben") == (3, :stray_line)
  expect mistake_in(work + "exhibition: 1902") == (3, :bad_exhibition)
  expect mistake_in(work + "exhibition: 1902 | Salon | Ada | Ben") == (3, :bad_exhibition)
  expect mistake_in(work + "exhibition: spring | Salon") == (3, :bad_dates)
  expect mistake_in(work + "exhibition: 1902 | | Ada") == (3, :no_title)
}

test "each work can say when it was made, anywhere after its line" {
  (made, shown) = ("made: c. May 1900\n", "exhibition: 1902 | Salon\n")
  pears = "work: Pears\nline: Ada\n" + each(made + shown, shown + made, shown + made + shown)
  works = read(pears + "work: Figs\nline: Ben\nwork: Haws\nline: Cy\nmade: 1910")
  expect works.map(work => work.made?.describe() else "") == ["around May 1900", "", "1910"]
}

test "a misplaced, repeated or unreadable made: is a mistake" {
  work = "work: Pears\nline: Ada\n"
  expect mistake_in("made: 1900\n" + work) == (1, :stray_made)
  expect mistake_in(work + "work: Figs\nmade: 1900\nline: Ben") == (3, :no_line)
  expect mistake_in(work + "made: 1900\nexhibition: 1902 | Salon\nmade: 1900") == (5, :second_made)
  expect mistake_in(work + "made: " + each("", "spring", "1900 to 1910", "until 1900", "999"))
    == (3, :bad_made)
}

// Each row is a different kind of thing that could swallow the next.
const rows: List<Text> = [
  "# A comment.",
  "work: Pears",
  "line: Ada",
  "exhibition: 1902 | Salon",
  "",
  "exhibition: 1903 | Expo | Ada",
]

test "whatever its rows end in, a catalogue has the same works and line numbers" {
  var text = ""
  for row in rows {
    // A lone CR and then an empty row's LF would be one ending.
    text.add(row + if row.is_empty() { each("\r", "\r\n") } else { each("\n", "\r", "\r\n") })
  }

  expect read(text) == read(rows.join("\n"))
  expect mistake_in(text + "Ben") == (rows.size + 1, :unknown_key)
}
