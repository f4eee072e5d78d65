// Says when two names are the same, and when a name doesn't say who someone is.
import unicode

// Each of these may be anyone. README.md lists them too.
const anonymous_names: List<Text> = [
  "Private collection", "Private collector", "Anonymous", "Anonymous lender", "Unknown",
]

const anonymous_keys: List<Text> = anonymous_names.map(name => name_key(name))

// What follows a comma, as in "Private collection, Lyon", doesn't say who it is.
pub fn is_anonymous(name: Str) -> Bool { anonymous_keys.has(name_key(name.cut(',').0)) }

// Says whether the name's first word is "possibly" or "probably". README.md lists these too.
pub fn is_doubted(name: Str) -> Bool {
  words = unicode.split_where(name, char => char.is_space() or char == ',')
  first = words.first_where(word => not word.chars.all(is_ignored)) else return false
  name_key(first) is "possibly" | "probably"
}

// Two spellings of one name have the same key, as "U.S. Trust" and "us trust" do.
pub fn name_key(name: Str) -> Text {
  if name.is_ascii() { return without_ignored(name).lower_ascii() }  // This is only for speed.

  // Case is folded, and accents are split off, before any character is dropped. That's because both
  // can turn a character into one that's ignored: "ŉ" becomes an apostrophe and an n.
  folded = unicode.nfd(unicode.name_key(name))
  letters = without_ignored(folded)

  // Dropping a character may have brought two accents together, so they're put in order last.
  unicode.nfc(with_plain_i(letters))
}

// Turkish pairs I with ı and İ with i, so those four are one letter, and a dot on it is no accent.
// The text is in lower case, and each accent is a character of its own.
fn with_plain_i(text: Str) -> Text {
  var plain = "", is_on_i = false
  for char in text.chars {
    if is_on_i and char == dot_above { continue }
    if not unicode.category(char).label.starts_with("M") { is_on_i = char is 'i' | 'ı' }
    plain.push_char(if char == 'ı' { 'i' } else { char })
  }

  plain
}

const dot_above: Char = '\u{307}'

fn without_ignored(text: Str) -> Text { unicode.split_where(text, is_ignored).join("") }

fn is_ignored(char: Char) -> Bool {
  char.is_space()
    or unicode.is_default_ignorable(char)  // This can't be seen, like a soft hyphen.
    or char is '.' | ',' | '"'
    or is_apostrophe(char)
    or unicode.category(char).label is "Ps" | "Pe" | "Pi" | "Pf"  // Brackets and curly quotes.
}

// Each of these is typed for an apostrophe, though Unicode calls some letters, accents or primes.
fn is_apostrophe(char: Char) -> Bool {
  char is '\'' | '`' | '\u{b4}' | '\u{2b9}' | '\u{2bb}' | '\u{2bc}' | '\u{2032}' | '\u{ff07}'
}
