// Finds the semicolons and full stops that separate a line's entries.
//
// Taking a gap's full stop for an abbreviation's would join two entries and hide the gap. So a full
// stop stays in a name only where the entry can't have ended, and a doubtful one is refused.
import unicode
import ./phrases

// README.md lists these words, and the writer in python/provenance.py has to know them too.
const titles: List<Text> = [
  "Mr", "Mrs", "Ms", "Dr", "Mme", "Mlle", "Prof", "Rev", "Capt", "Col", "Gen", "Maj", "Lt", "Adm",
  "Hon", "Rt", "Messrs", "Wm", "Thos", "Geo", "Chas",
]

const place_titles: List<Text> = ["St", "Mt", "Ft"]  // These can begin a place as well as a name.
const suffixes: List<Text> = ["Co", "Ltd", "Inc", "Jr", "Sr", "Bros", "Esq", "Bt", "Cie"]

// These aren't abbreviations, so the full stop in "Henry IV. Ben" is a gap.
const numerals: List<Text> = ["II", "III", "IV"]

// The full stop after `word` may be a gap, or part of a name.
pub data DoubtfulStop { word: Text }

// Where a mark leaves the reader. `name_start` follows the initials and titles that begin a name.
type Position = entry_start | name_start | place_start | inside

// Returns where each entry ends: at its separator, or for the last one, at the end of the text. The
// text is a line without its final full stop.
pub fn entry_ends(text: Str) -> List<Size> {
  // **No separator is missed,** and none is made up.
  claim if succeeds { result == separators(text) + [text.size] }

  // **A full stop that may be a gap is refused,** and nothing else is.
  claim fails == any at in 0..text.size { is_doubtful(text, at) }

  var ends = List<Size>(), is_quoted = false

  var words_start: Size = 0, position = Position.entry_start
  for at, byte in text.bytes {
    invariant is_quoted == is_in_quotes(text, at)
    invariant words_start == after_last_mark(text, at)
    invariant (position is :entry_start | :name_start) == begins_name(text, words_start)
    invariant (position == :place_start) == (words_start > 0 and text[words_start - 1] == ',')
    invariant every done in 0..at { not is_doubtful(text, done) }
    invariant ends == range_list(0, at).filter(done => is_separator(text, done))

    if byte == '"' { is_quoted = not is_quoted }
    if is_quoted or byte is not (';' | ',' | '.') { continue }

    position = match byte {
      ';' => :entry_start
      ',' => :place_start
      else => after_stop(text[words_start..at], text[at + 1..], position)
    }

    if position == :entry_start { ends.push(at) }
    words_start = at + 1
  }

  ends.push(text.size)
  ends
}

// `before` is the text since the previous mark, which left the reader at `position`.
fn after_stop(before: Str, after: Str, position: Position) -> Position {
  claim if succeeds { (result == :entry_start) == not keeps_stop(before, after) }

  (others, word) = split_last_word(before)
  if word == "c" { return :inside }  // This is "circa", as in "c. 1920".

  // As in "Roe & Co., Cambridge, Mass.; Ada". If nothing is left, the final full stop came next.
  is_before_mark = after.is_empty() or after[0] is ',' | ';' | '.' | ']' | ')'
  if is_before_mark and is_name_word(word) { return :inside }

  part = last_part(word)
  if not is_prefix(part) and not suffixes.has(part) { return :entry_start }

  // As in "sold to Dr. J.-P. Keel, St. Ives". X stands for an anonymous owner, so it may end a
  // name. A phrase after the full stop may begin the next entry.
  if word != "X" and not phrases.begins(after) {
    is_in_name = position is :entry_start | :name_start
    if is_in_name and is_prefix(word) and has_no_name(others) { return :name_start }
    if position == :place_start and place_titles.has(word) and others.chars.all(is_word_break) {
      return :inside
    }
  }

  // As in "Washington D.C.; Ada".
  if is_initial(word) and is_initial(after.cut('.').0) { return :inside }
  fail DoubtfulStop { word }
}

// Says whether the start of an entry has no word in it, apart from a phrase.
fn has_no_name(text: Str) -> Bool {
  (_, words) = unicode.split_prefix_where(text, is_word_break)
  phrases.split(words).1.chars.all(is_word_break)
}

fn is_prefix(word: Str) -> Bool {
  is_initial(word) or titles.has(word) or place_titles.has(word)
}

// Says whether a field belongs to the name before it, as in "John Keel, Jr.".
pub fn is_name_suffix(field: Str) -> Bool {
  word = unicode.trim(field).trim_suffix(".")
  suffixes.has(word) or numerals.has(word)
}

// Says whether a field has a "c." that may hide a gap, since `entry_ends` never takes it for one.
// The field is untrimmed, so a full stop at its very end is right before a mark, and hides nothing.
pub fn has_circa(field: Str) -> Bool {
  parts = field.trim_suffix(".").split('.').list()
  parts[..parts.size - 1].any(part => split_last_word(part).1 == "c")
}

fn split_last_word(text: Str) -> (Str, Str) {
  unicode.split_suffix_where(text, char => not is_word_break(char))
}

fn is_word_break(char: Char) -> Bool { char.is_space() or char is '-' | '[' | '(' }

// An abbreviation can be joined to what's before it, as in "P.&D." or "l'Hon.".
fn last_part(word: Str) -> Str {
  (joined, part) = unicode.split_suffix_where(word, char => char is not ('&' | '\'' | '’'))
  is_possessive = part == "S" and not joined.ends_with("&") and joined.chars.any(unicode.is_letter)
  if is_possessive { word } else { part }
}

// A year isn't such a word, and nor is one that ends in a bracket or a quote.
fn is_name_word(word: Str) -> Bool {
  is_initial(word) or (not word.is_empty() and word.chars.all(is_plain_char))
}

// One capital, with any accents. In a few scripts a grapheme can have two letters.
fn is_initial(word: Str) -> Bool {
  unicode.grapheme_count(word) == 1
    and word.chars.any(unicode.is_upper)
    and word.char_list().count(unicode.is_letter) <= 1
}

// Says whether a name or a place can have this character without quotes.
pub fn is_plain_char(char: Char) -> Bool {
  unicode.is_letter(char)
    or unicode.category(char).label.starts_with("M")  // This is an accent typed by itself.
    or char.is_space()
    or char is '.' | '\'' | '’' | '-' | '&'
}

// The rest is for claims. It says what each mark means by the text around it, as README.md does.
pub spec fn separators(text: Str) -> [Int] {
  range_list(0, text.size).filter(at => is_separator(text, at))
}

// Outside quotes, that's every semicolon, and every full stop that doesn't belong to its word.
pub spec fn is_separator(text: Str, at: Int) -> Bool {
  if not is_mark(text, at) { return false }
  text[at] == ';'
    or (text[at] == '.' and not keeps_stop(text[after_last_mark(text, at)..at], text[at + 1..]))
}

spec fn keeps_stop(before: Str, after: Str) -> Bool {
  part = last_part(split_last_word(before).1)
  keeps_stop_anywhere(before, after) or is_title_or_initial(part) or suffixes.has(part)
}

// An abbreviation's full stop, in a place where the entry could also have ended.
pub spec fn is_doubtful(text: Str, at: Int) -> Bool {
  if not is_mark(text, at) or text[at] != '.' or is_separator(text, at) { return false }
  start = after_last_mark(text, at)
  before = text[start..at]
  after = text[at + 1..]
  word = split_last_word(before).1
  not (keeps_stop_anywhere(before, after)
    or (leads_name(before, after) and begins_name(text, start))
    or (leads_place(before, after) and start > 0 and text[start - 1] == ',')
    or (is_initial(word) and is_initial(after.cut('.').0)))
}

// Since the entry began, there have been only a phrase, titles and initials.
spec fn begins_name(text: Str, start: Int) -> Bool {
  decreases start

  at = start - 1
  if start <= 0 or is_separator(text, at) { return true }
  if not is_mark(text, at) or text[at] != '.' { return false }
  before = text[after_last_mark(text, at)..at]
  not keeps_stop_anywhere(before, text[start..])
    and leads_name(before, text[start..])
    and begins_name(text, after_last_mark(text, at))
}

// This is "c.", or a word whose full stop has a mark right after it.
spec fn keeps_stop_anywhere(before: Str, after: Str) -> Bool {
  word = split_last_word(before).1
  is_before_mark = after.is_empty() or after[0] is ',' | ';' | '.' | ']' | ')'
  word == "c" or (is_before_mark and is_name_word(word))
}

spec fn is_title_or_initial(word: Str) -> Bool {
  is_initial(word) or titles.has(word) or place_titles.has(word)
}

// A title or an initial, but not the anonymous X. It's the first word since the previous mark,
// apart from a phrase, and no phrase follows it.
spec fn leads_name(before: Str, after: Str) -> Bool {
  (others, word) = split_last_word(before)
  is_title_or_initial(word) and word != "X" and has_no_name(others) and not phrases.begins(after)
}

// St, Mt or Ft. It's the first word since the previous mark, and no phrase follows it.
spec fn leads_place(before: Str, after: Str) -> Bool {
  (others, word) = split_last_word(before)
  place_titles.has(word) and others.chars.all(is_word_break) and not phrases.begins(after)
}

spec fn is_mark(text: Str, at: Int) -> Bool {
  0 <= at < text.size and text[at] is ';' | ',' | '.' and not is_in_quotes(text, at)
}

spec fn is_in_quotes(text: Str, at: Int) -> Bool { text.bytes[..at].count_of('"') % 2 == 1 }

spec fn after_last_mark(text: Str, at: Int) -> Int {
  claim result == 0 or (0 < result <= at and is_mark(text, result - 1))

  if at <= 0 { 0 } else if is_mark(text, at - 1) { at } else { after_last_mark(text, at - 1) }
}
