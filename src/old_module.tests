// These tests call the real Python, in its sandbox.
import ./dates { Date, Span }
import ./entries { Link, Role }
import ./reader

// Has Python write the entries, and expects both readers to get them back.
pub fn expect_round_trip(written: [Entry]) {
  line = OldModule.write_line(written)
  expect reader.read_line(line) == written
  expect OldModule.split_line(line) == written
}

test "entries cross to Python and back" {
  line = "Ada, Ghent, 1888; [Roux, until around 2 May 1900]. Ben."
  found = OldModule.split_line(line)
  end = Date { qualifier: :around, year: 1900, month: 5, day: 2 }
  expect found == [
    Entry { name: "Ada", place: "Ghent", span: Span { start: Date { year: 1888 } } },
    Entry { name: "Roux", role: :dealer, link: :direct, span: Span { end } },
    Entry { name: "Ben" },
  ]

  expect OldModule.write_line(found) == line
}

test "Python's refusals come back as failures" {
  expect OldModule.split_line("Ada;") fails LineError { message: "an entry has no name" }
  expect OldModule.write_line([]) fails LineError { message: "a line needs an entry" }
}

// Names and places are built from these, to be as awkward as possible.
table Word   | text: Str {
  name       | "Ada"
  initial    | "É"
  title      | "Dr"
  suffix     | "Co"
  numeral    | "III"
  circa      | "c"
  until      | "until"
  phrase     | "sold to"
  month      | "March"
  year       | "1920"
  space      | " "
  hyphen     | "-"
  and_sign   | "&"
  apostrophe | "'"
  comma      | ","
  stop       | "."
}

type Words = List<Word> where it.size <= 5
data Draft { name: Words, place: Words, role: Role, link: Link, span: Span }

fn joined(words: [Word]) -> Text? {
  text = words.map(word => word.text).join("")
  if text.is_blank() { none } else { text }
}

test "both readers recover whatever Python writes" (drafts: List<Draft>) {
  var written = List<Entry>()
  for index, draft in drafts {
    written.push(Entry {
      name: joined(draft.name) else "Ben",
      place: joined(draft.place) else "",
      role: draft.role,
      link: if index == 0 { :gap } else { draft.link },
      span: draft.span,
    })
  }

  if written.is_empty() { return }
  expect_round_trip(written)
}

test "a gap after two letters that print as one is read back" {
  expect_round_trip([Entry { name: "A\u{e33}" }, Entry { name: "Ben" }])
}

// The two readers and the writer each have their own idea of a letter, a capital and a space.
test "both readers recover a name or a place with any character that Python writes" {
  var written = List<Entry>()
  first = 4096 * each(0..32)  // Past these, every letter is an ideograph.
  for code in first..first + 4096 {
    char = Char.of(u32(code)) else continue
    if char is ';' | '"' | '(' | ')' | '[' | ']' | '\r' | '\n' { continue }
    written.push(Entry { name: "{char}a", place: "a {char}" })
    written.push(Entry { name: "a-{char}" })
  }

  expect_round_trip(written)
}
