import sim
import time
import ./dates { Date }
import ./old_module { expect_round_trip }

// ---- Entries, and their mistakes

test "a line has owners, dealers, transfers and gaps" {
  expect read_line("Ada Vane, Ghent, Belgium, 1888; [Galerie Roux, until c. 1900]. Ben Keel.") == [
    Entry { name: "Ada Vane", place: "Ghent, Belgium", span: Span { start: Date { year: 1888 } } },
    Entry {
      name: "Galerie Roux",
      role: :dealer,
      link: :direct,
      span: Span { end: Date { qualifier: :around, year: 1900 } },
    },
    Entry { name: "Ben Keel" },
  ]
}

test "round brackets mark a dealer too" {
  expect read_line("(Roux, Paris)") == [Entry { name: "Roux", place: "Paris", role: :dealer }]
}

test "quotes protect punctuation and digits" {
  expect read_line(`"Keel, Roe & Co. Ltd.", "12 Bond St.". Ben`)
    == [Entry { name: "Keel, Roe & Co. Ltd.", place: "12 Bond St." }, Entry { name: "Ben" }]
}

test "names can be in any script" {
  name = each("Zoë d’Arc", "Zoe\u{308} O'Neil", "松方 幸次郎", "Dr. É. Roux")
  expect read_line("{name}.") == [Entry { name }]
}

test "a bracket that doesn't enclose one entry is refused, so no dealer slips out of it" {
  line =
    each("[Roux; Keel; Roe]", "[Roux. Keel]", "[Roux], Paris", "Ada [Roux]", "[Roux)", "[[Roux]]")
  expect read_line(line) fails :stray_bracket(_)
  expect read_line(`"[Roux]"`) fails :stray_bracket(_)
}

test "a mistyped date isn't taken for a place" {
  expect read_line("Ada, Ghent, 1920s.") fails :bad_dates("1920s")
  expect read_line("Ada, until her death") fails :bad_dates("until her death")
  expect read_line(each("Ada 1920", "Ada, 1920, Ghent", "Ada. 1920")) fails :bad_words(_)
}

test "the words of a date can have any kind of space between them" {
  space = each("\u{a0}", "\u{202f}", "\u{3000}")
  line = "Ada, c. 2 May 1900 to before 1920; Ben, until 1930."
  expect read_line(line.replace(" ", space)) == read_line(line)
  expect read_line("Ada, until{space}her death") fails :bad_dates(_)
}

test "nothing can swallow a separator" {
  expect read_line("Madame X. Ben") fails :doubtful_stop("X")
  line =
    each(`Ada "Nan. Ben" Keel`, `"Ada. Ben`, `"Ada; Ben"`, `"Ada" "Ben"`, "Roe & c. Ben", "<Roux>")
  expect read_line(line) fails :bad_words(_)
}

test "an entry needs a name" {
  expect read_line(
    each("", ".", "Ada;", "Ada;; Ben", "Ada, 1900.; Ben", "[]", `""`, ", 1920", "Ada,, 1920")
  ) fails :blank_field
}

// Each line mends just the mistake that's reported for the line above it.
test "of an entry's several mistakes, the same one is always reported" {
  expect read_line("[sold to given to R2, bequeathed to, May, 1920s)") fails :stray_bracket(_)
  expect read_line("[sold to given to R2, bequeathed to, May, 1920s]") fails :blank_field
  expect read_line("[sold to R2, bequeathed to, May, 1920s]") fails :misplaced_phrase(:bequest)
  expect read_line("[sold to R2, May, 1920s]") fails :bad_dates("1920s")
  expect read_line("[sold to R2, May, 1920]") fails :bad_words("R2")
  expect read_line("[sold to Roux, May, 1920]") fails :doubtful_place("May")
  expect read_line("[sold to Roux, 1920]") fails :dealer_phrase(:sale)
}

table Fragment | text: Str {
  name         | "Ada"
  initial      | "É"
  title        | "Dr"
  suffix       | " Co"
  circa        | " c"
  year         | " 1920"
  space        | " "
  comma        | ","
  semicolon    | ";"
  stop         | "."
  open         | "["
  close        | "]"
  quote        | "\""
}

test "in any jumble that's accepted, every semicolon and bracket counts" (parts: List<Fragment>) {
  line = parts.map(part => part.text).join("")
  found = read_line(line) catch _ { return }
  expect found.count(entry => entry.link == :direct) == line.count(";")
  expect found.count(entry => entry.role == :dealer) == line.count("[")
}

// ---- Abbreviations

// The gallery's abbreviations, which are kept apart from the reader's own lists.
const like_dr =
  "Mr Mrs Ms Dr Mme Mlle Prof Rev Capt Col Gen Maj Lt Adm Hon Rt Messrs Wm Thos Geo Chas"

const like_st = "St Mt Ft"
const like_co = "Co Ltd Inc Jr Sr Bros Esq Bt Cie"

fn draw(words: Str) -> Text { sim.one_of(words.words().map(word => "{word}")) }

// Any word at all, which is seldom a listed one.
fn draw_word() -> Text {
  var word = ""
  for _ in 0..=Sim.below(3) { word.add(draw("Mass c X é e\u{301} 松 d’ 's &")) }
  word
}

fn draw_name() -> Text {
  var name = ""
  for _ in 0..Sim.below(4) {
    name.add(draw("{like_dr} {like_st} É") + sim.one_of([". ", ".-", "."]))
  }

  name + sim.one_of(["Ben Roe", "Roe & {draw(like_co)}.", "Roe {draw_word()}."])
}

fn draw_place() -> Text {
  sim.one_of(["", "Ghent", "{draw(like_st)}. Vernon", "Salem, North {draw_word()}."])
}

data Holder { role: Role, link: Link, is_dated: Bool }

test "abbreviations never make or hide an owner or a gap" (holders: List<Holder>) {
  var line = "Ada", meant: List<Entry> = [Entry { name: "Ada" }]
  for holder in holders {
    var entry = Entry {
      name: draw_name(),
      place: draw_place(),
      role: holder.role,
      link: holder.link,
    }

    var text = copy entry.name
    if not entry.place.is_empty() { text.add(", {entry.place}") }
    if holder.is_dated {
      entry.span.start = Date { year: 1900 }
      text.add(", 1900")
    }

    if holder.role == :dealer { text = sim.one_of(["[{text}]", "({text})"]) }
    line.add(if holder.link == :direct { "; {text}" } else { ". {text}" })
    meant.push(entry)
  }

  expect read_line("{line}.") == meant
}

// Says what was read or why not, with a star in place of the word.
fn reading_with(word: Str, pattern: Str) -> Text {
  reading = "{read_line(pattern.replace("*", word))}" catch e { e.explain() }
  reading.replace(word, "*")
}

test "each abbreviation is read like the others of its kind, wherever it stands" {
  (model, words) = each(("Dr", like_dr), ("St", like_st), ("Co", like_co))
  for before in ["", "Ada ", "Ada, ", "Ada, Bond ", "Ada; ", "Ada. ", "É. ", "É.-", "[", "\""] {
    for after in ["", " Ben", "Ben", " É. Ben", ", 1900", "; Ben", ". Ben", " Ben]", "]", "\""] {
      pattern = "{before}*.{after}."
      for word in words.words() {
        expect reading_with(word, pattern) == reading_with(model, pattern)
      }
    }
  }
}

test "only a letter or an accent can hide an abbreviation, so that its full stop is a gap" {
  start = each("", "Ada", "P.")
  word = each("Dr", "St", "Co", "É")
  for code in 0..=0xffff {
    char = Char.of(u32(code)) else continue
    if unicode.category(char).label[0] is 'L' | 'M' { continue }
    line = "{start}{char}{word}. Ben"
    found = read_line(line) catch _ { continue }
    expect (line, found.last()?.name) != (line, "Ben")
  }
}

test "the full stop after any other word is a gap" {
  name = each("Cmdr", "capt", "CAPT", "Colt", "Ada col", "Ada esq")
  expect read_line("{name}. Ben") == [Entry { name }, Entry { name: "Ben" }]
}

test "a full stop that can't be a gap belongs to its word, whatever the word is" {
  word = each("Mass", "Ada", "succ", "X", "c", "&c", "Jones'", "Zoe\u{308}", "松方")
  name = "Roe {word}."
  expect read_line("{name}, {name}, {name}; [{name}]; ({name}). {name}. {name}.") == [
    Entry { name, place: "{name}, {name}" },
    Entry { name, role: :dealer, link: :direct },
    Entry { name, role: :dealer, link: :direct },
    Entry { name },
    Entry { name },
  ]
}

test "a full stop that follows no word of a name or a place is still a gap" {
  before = each("Ada, 1900", "Ada, c. May 1900", "[Roux]", "(Roux)", `"Ada"`, "Ada ", "Roe & Co.")
  after = each("; Ben", ", Ghent", ". Ben", ".")
  expect read_line("{before}.{after}") fails :blank_field
}

test "a space after a full stop keeps it from its word" {
  expect read_line(each("Ada, Mass. ; Ben", "Ada, Mass. , 1900", "Ada. . Ben")) fails :blank_field
  expect read_line(each("Roe & c. , Paris", "[Roe & c. ]")) fails :bad_words("Roe & c.")
}

// ---- Fields that aren't places

const after_names = "{like_co} II III IV"

fn draw_suffix() -> Text { draw(after_names) + sim.one_of(["", "."]) }

// These only look like a suffix.
const near_suffixes = "jr JR. Junior I V. Co-op"

type Few = Int where 0 <= it <= 3

test "a name has the suffixes that follow it, and the rest is its place" (
  suffix_count: Few,
  place_count: Few,
  holder: Holder,
) {
  var entry = Entry { name: sim.one_of(["Ben Roe", "Co", "III"]), role: holder.role }
  var text = sim.one_of([copy entry.name, "\"{entry.name}\""])
  for _ in 0..suffix_count {
    suffix = draw_suffix()
    entry.name.add(", {suffix}")
    text.add(sim.one_of([",", ", ", ",\u{a0}"]) + suffix)
  }

  var places = List<Text>()
  for index in 0..place_count {
    is_suffix = Sim.below(2) == 0
    place = if is_suffix { draw_suffix() } else { draw("Ghent {near_suffixes}") }
    needs_quotes = is_suffix and index == 0
    text.add(if needs_quotes or Sim.below(3) == 0 { ", \"{place}\"" } else { ", {place}" })
    places.push(place)
  }

  entry.place = places.join(", ")
  if holder.is_dated {
    entry.span.start = Date { year: 1900 }
    text.add(", 1900")
  }

  if holder.role == :dealer { text = "[{text}]" }
  mark = if holder.link == :direct { ";" } else { "." }
  line = "{text}{mark} Ada."
  last_field = unicode.trim(text.cut_last(',').1 else text)
  if holder.link == :gap and (like_co.words().has(last_field) or last_field == "I") {
    expect read_line(line) fails :doubtful_stop(_)  // As in "Roe, Co. Ada" or "Roe, I. Ada".
  } else {
    expect read_line(line) == [entry, Entry { name: "Ada", link: holder.link }]
  }
}

test "every suffix joins a name, and Python writes it as a name or a place so that it stays one" {
  stop = each("", ".")
  for word in after_names.words() {
    suffix = "{word}{stop}"
    expect read_line("Ada, {suffix}, Ghent") == [Entry { name: "Ada, {suffix}", place: "Ghent" }]

    written = [Entry { name: "Ada, {suffix}" }, Entry { name: suffix, place: suffix }]
    expect_round_trip(written)
  }
}

const date_words = "circa ca. {time.month_names.join(" ")}"

// These only look like part of a date.
const near_date_words = "Circa ca CA. circa. may MAY May. Mar Mayfair"

test "a place is refused only if it's an unquoted word of a date, right before the dates" {
  before = each("Ben,", "Ben, Ghent, ", "Ben, Jr.,\u{a0}")
  when = each("1920", "until 1920", "c. 2 May 1920 to 1930")
  (open, close) = each(("", ""), ("[", "]"))
  for word in "{date_words} {near_date_words}".words() {
    for rest in ["\"{word}\", {when}", "{word}, Kent, {when}", "{word}"] {
      expect read_line("{open}{before}{rest}{close}; Ada")[0].place.contains(word)
    }

    line = "{open}{before}{word}, {when}{close}"
    if date_words.words().has(word) {
      expect ("{read_line(line)}" catch e { e.explain() }).starts_with("\"{word}\" may be a place")
    } else {
      expect read_line(line)[0].place.ends_with(word)
    }

    expect read_line("{open}{word}, {when}{close}")[0].name == word
  }
}

test "Python writes any word of a date as a name or a place so that it stays one" {
  date = Date { year: 1920 }
  span = each(Span {}, Span { start: date }, Span { end: date }, Span { start: date, end: date })
  for word in date_words.words() {
    written = [Entry { name: word, span }, Entry { name: "Ada", place: word, span }]
    expect_round_trip(written)
  }
}

// ---- Phrases

test "a phrase isn't part of the name, and may follow a dealer" {
  line = `By descent to Ada, Jr., Ghent; [Roux]; sold to Ben. Given to "Roe 2", Paris`
  expect read_line(line) == [
    Entry { name: "Ada, Jr.", place: "Ghent", manner: :descent },
    Entry { name: "Roux", role: :dealer, link: :direct },
    Entry { name: "Ben", link: :direct, manner: :sale },
    Entry { name: "Roe 2", place: "Paris", manner: :gift },
  ]
}

test "a phrase needs a name after it" {
  entry = each(
    "sold to",
    "sold to , Ghent",
    "sold to.",
    "sold to., 1930",
    `sold to ""`,
    "[sold to]",
    "[sold to.]",
    "sold to []",
    "sold to given to Ben",
    "sold to [sold to Roux]",
  )

  expect read_line("Ada; {entry}{each("; Ben", ". Ben", ".")}") fails :blank_field
}

test "words that are quoted are no phrase" {
  expect read_line(`"Sold to Order", "sold to Ben"; given to "given to"; "Ada sold to Ben"`) == [
    Entry { name: "Sold to Order", place: "sold to Ben" },
    Entry { name: "given to", link: :direct, manner: :gift },
    Entry { name: "Ada sold to Ben", link: :direct },
  ]
}

test "a phrase that doesn't begin its entry is the reason given" {
  entry = each(
    "Ada sold to Ben",
    "Ada,Sold\u{a0} to Ben",
    "Ada, Jr., Ghent, sold to, 1930",
    "Ada, sold to Ben in 1930",
    `"Given to Order", sold to Ben`,
    `possibly sold to "John D. Keel"`,
    "given to Dr. Roe and sold to Ben",
    "[Roux, sold to]",
  )

  expect read_line("{entry}{each("; Cy", ". Cy", ".")}") fails :misplaced_phrase(:sale)
}

fn draw_phrase(manner: Manner) -> Text {
  phrase = manner.phrase.replace(" ", sim.one_of([" ", "  ", "\u{a0}"]))
  sim.one_of([copy phrase, phrase[..1].upper_ascii() + phrase[1..]])
}

test "a dealer's phrase is refused, inside or before the brackets" (manner: Manner) {
  (open, close) = sim.one_of([("[", "]"), ("(", ")")])
  name = sim.one_of([draw_name(), "\"{draw_name()}\""])
  before = sim.one_of(["", "Ada; ", "Ada. "])
  after = sim.one_of([".", "; Cy", ". Cy"])
  start = sim.one_of(["{open}{draw_phrase(manner)} ", "{draw_phrase(manner)} {open}"])
  expect read_line("{before}{start}{name}{close}{after}") fails :dealer_phrase(found)
    and found == manner
}

test "abbreviations are read after a phrase just as they are without it" (manner: Manner) {
  name = sim.one_of([draw_name(), "\"{draw_name()}\""])
  before = sim.one_of(["", "Ada; ", "Ada. "])
  after = sim.one_of([".", "; Cy", ". Cy"])
  var expected = read_line("{before}{name}{after}")
  expected[if before.is_empty() { 0 } else { 1 }].manner = manner
  expect read_line("{before}{draw_phrase(manner)} {name}{after}") == expected
}

test "an owner's phrase changes nothing else in any short jumble, even one that's refused" {
  start = each(Fragment.all).text + each(Fragment.all).text
  for third in Fragment.all {
    for fourth in Fragment.all {
      rest = "{start}{third.text}{fourth.text}; Ben"
      var expected: List<Entry>? = read_line("Ada; {rest}") catch _ { none }
      if expected?.get(1)?.role == :dealer { expected = none }
      found: List<Entry>? = read_line("Ada; sold to {rest}") catch _ { none }
      expect found?.get(1)?.manner == if found is none { none } else { some(Manner.sale) }
      expect found?.map(entry => Entry { ..entry, manner: none }) == expected
    }
  }
}

test "Python writes a name or a place with any phrase in it so that it stays whole" {
  phrase = each(Manner.all).phrase.replace(" ", each(" ", "  ", "\u{a0}"))
  start = each(copy phrase, phrase[..1].upper_ascii() + phrase[1..])
  after = each("", " Ben", "-day", ". Ben", ", Ben")
  names = ["", "Ada ", "Ada\u{a0}", "Ada,", "re", "re-", "l'", "&"].map(
    before => "{before}{start}{after}"
  )
  written = names.flat_map(name => [Entry { name, place: name }, Entry { name, role: :dealer }])
  expect_round_trip(written)
}

// One word of a drawn name or place. Those that aren't phrases come close to one.
type Word = phrase(Manner) | near(Near)

table Near | text: Str {
  name     | "Zoë"
  doubt    | "possibly"
  half     | "by descent"
  prefixed | "resold to"
  accented | "ésold to"
  hyphen   | "re-sold to"
  elided   | "l'given to"
  longer   | "given to-day"
  capitals | "Sold To"
}

type Words = List<Word> where 1 <= it.size <= 3
data Field { words: Words, is_quoted: Bool }
type Fields = List<Field> where 1 <= it.size <= 3

fn Field.written(self) -> Text {
  words = @words.map(word => match word {
    :phrase(manner) => draw_phrase(manner)
    :near(near) => "{near.text}"
  })

  text = words.join(sim.one_of([" ", "  ", "\u{a0}"]))
  if @is_quoted { "\"{text}\"" } else { text }
}

test "a line is accepted exactly when each unquoted phrase begins an owner's name" (
  fields: Fields,
  holder: Holder,
) {
  var is_sound = true
  for column, field in fields {
    for at, word in field.words {
      if field.is_quoted or word is not :phrase(_) { continue }
      begins_name = column == 0 and at == 0 and field.words.size > 1
      if not begins_name or holder.role == :dealer { is_sound = false }
    }
  }

  var text = fields.map(field => field.written()).join(sim.one_of([",", ", "]))
  if holder.is_dated { text.add(", 1930 to 1960") }
  if holder.role == :dealer { text = sim.one_of(["[{text}]", "({text})"]) }
  before = sim.one_of(["", "Ada; ", "Ada. ", `"Ada";`])
  line = "{before}{text}{sim.one_of(["", ".", "; Cy", ". Cy"])}"
  is_accepted = (read_line(line).size > 0) catch _ { false }
  expect (line, is_accepted) == (line, is_sound)
}
