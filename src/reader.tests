import ./dates { Date }

test "a line has owners, dealers, transfers and gaps" {
  expect read_line("Ada Vane, Ghent, Belgium, 1888; [Galerie Roux, until c. 1900]. Ben Keel.") == [
    Entry { name: "Ada Vane", place: "Ghent, Belgium", span: Span { start: Date { year: 1888 } } },
    Entry {
      name: "Galerie Roux",
      role: :dealer,
      link: :direct,
      span: Span { end: Date { qualifier: :around, year: 1900 } },
    },
    Entry { name: "Ben Keel" },
  ]
}

test "round brackets mark a dealer too" {
  expect read_line("(Roux, Paris)") == [Entry { name: "Roux", place: "Paris", role: :dealer }]
}

test "quotes protect punctuation and digits" {
  expect read_line(`"Keel, Roe & Co. Ltd.", "12 Bond St.". Ben`)
    == [Entry { name: "Keel, Roe & Co. Ltd.", place: "12 Bond St." }, Entry { name: "Ben" }]
}

test "names can be in any script" {
  name = each("Zoë d’Arc", "Zoe\u{308} O'Neil", "松方 幸次郎", "Dr. É. Roux")
  expect read_line("{name}.") == [Entry { name }]
}

test "a bracket that doesn't enclose one entry is refused, so no dealer slips out of it" {
  line =
    each("[Roux; Keel; Roe]", "[Roux. Keel]", "[Roux], Paris", "Ada [Roux]", "[Roux)", "[[Roux]]")
  expect read_line(line) fails :stray_bracket(_)
  expect read_line(`"[Roux]"`) fails :stray_bracket(_)
}

test "a mistyped date isn't taken for a place" {
  expect read_line("Ada, Ghent, 1920s.") fails :bad_dates("1920s")
  expect read_line("Ada, until her death") fails :bad_dates("until her death")
  expect read_line(each("Ada 1920", "Ada, 1920, Ghent", "Ada. 1920")) fails :bad_words(_)
}

test "nothing can swallow a separator" {
  expect read_line("Madame X. Ben") fails :doubtful_stop("X")
  line =
    each(`Ada "Nan. Ben" Keel`, `"Ada. Ben`, `"Ada; Ben"`, `"Ada" "Ben"`, "Roe & c. Ben", "<Roux>")
  expect read_line(line) fails :bad_words(_)
}

test "an entry needs a name" {
  expect read_line(
    each("", ".", "Ada;", "Ada;; Ben", "Ada.; Ben", "[]", `""`, ", 1920", "Ada,, 1920")
  ) fails :blank_field
}

table Fragment | text: Str {
  name         | "Ada"
  initial      | "É"
  title        | "Dr"
  suffix       | " Co"
  circa        | " c"
  year         | " 1920"
  space        | " "
  comma        | ","
  semicolon    | ";"
  stop         | "."
  open         | "["
  close        | "]"
  quote        | "\""
}

test "in any jumble that's accepted, every semicolon and bracket counts" (parts: List<Fragment>) {
  line = parts.map(part => part.text).join("")
  found = read_line(line) catch _ { return }
  expect found.count(entry => entry.link == :direct) == line.count(";")
  expect found.count(entry => entry.role == :dealer) == line.count("[")
}
