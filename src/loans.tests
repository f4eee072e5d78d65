import sim
import unicode
import ./dates { Span }

// A name's letters and digits are what tells it from another. The rest is only how it's typed.
table Letter    | forms: Str {
  a             | "a A"
  e             | "e E"
  e_with_accent | "é É e\u{301} E\u{301}"
  i             | "i I ı İ I\u{307}"
  i_with_accent | "î Î ı\u{302} İ\u{302}"
  z             | "z Z"
  z_with_dot    | "ż Ż z\u{307}"
  pine          | "松"
  four          | "4"
  five          | "5"
  hyphen        | "-"
  and_sign      | "&"
}

const apostrophes = "'‘’\u{2bc}\u{2bb}\u{2b9}\u{b4}\u{60}\u{2032}\u{ff07}"
const marks = " \t\u{a0}\u{3000}\u{200b}\u{ad}\u{200e}.,\"“”„«»「」[](){apostrophes}"

type Name = List<Letter> where 1 <= it.size <= 3

fn draw_marks() -> Text {
  var text = ""
  for _ in 0..Sim.below(3) { text.push_char(sim.one_of(marks.char_list())) }
  text
}

fn typed(name: Name) -> Text {
  var text = draw_marks()
  for letter in name {
    text.add(sim.one_of(letter.forms.words().map(form => "{form}")) + draw_marks())
  }

  text
}

fn positions_of(lender: Lender) -> List<Size> {
  match lender {
    :absent | :anonymous | :not_in_line => []
    :entry(position) => [position]
    :several(positions) => positions.map(position => position)
  }
}

test "a lender has just the entries with the same letters, however each is typed" (
  names: List<Name>,
  others: List<Name>,
) {
  line = names.map(name => Entry { name: typed(name) })
  lenders = names + others
  exhibitions =
    lenders.map(name => Exhibition { title: "Salon", span: Span {}, lender: typed(name) })
  for index, found in find_lenders(line, exhibitions) {
    expect positions_of(found)
      == List.filled_by(names.size, at => at).filter(at => names[at] == lenders[index])
  }
}

test "every letter, accent and digit counts in a lender's name, unless it's an apostrophe" {
  line = [Entry { name: "Studio" }]
  for code in 0..=0x1ffff {
    char = Char.of(u32(code)) else continue
    if unicode.category(char).label[0] is not ('L' | 'M' | 'N') { continue }
    if unicode.is_default_ignorable(char) or apostrophes.contains(unicode.nfd("{char}")) {
      continue
    }

    loan = Exhibition { title: "Salon", span: Span {}, lender: "Studio {char}" }
    expect (char, find_lenders(line, [loan])) == (char, [:not_in_line])
  }
}

test "no other wording is anonymous" {
  name = each("Vane private collection", "Private collection of Ada", "Ada, Anonymous", "Anon.")
  loan = Exhibition { title: "Salon", span: Span {}, lender: name }
  expect find_lenders([Entry { name }], [loan]) == [:entry(0)]
}

test "an anonymous entry matches no lender, however that's spelled" {
  (name, lender) = each(
    ("Private collection, Paris", "Private collection (Paris)"),
    ("Private collection", "Private, collection"),
    ("UNKNOWN, Jr.", "Unknown Jr"),
  )

  anonymous = Entry { name, role: each(:owner, :dealer) }
  loan = Exhibition { title: "Salon", span: Span {}, lender }
  expect find_lenders([anonymous], [loan]) == [:not_in_line]
  expect find_lenders([anonymous, Entry { name: lender }], [loan]) == [:entry(1)]
}
