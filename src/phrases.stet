// The phrases that may come before a name, to say how the work was passed on.
import unicode

// README.md lists these, and the writer in python/provenance.py has to know them too.
pub table Manner | phrase: Str     | label: Str {
  descent        | "by descent to" | "by descent"
  sale           | "sold to"       | "by sale"
  gift           | "given to"      | "by gift"
  bequest        | "bequeathed to" | "by bequest"
}

// Takes off the phrase that the text begins with, if there's one, and returns the rest too.
pub fn split(text: Str) -> (Manner?, Str) {
  // **Nothing is taken off but a phrase,** and that never has a semicolon in it.
  claim if result.0 is none { result.1 == text }
  claim if text.has(';') { result.1.has(';') }

  initial = skip_spaces(text).get(0)?.lower_ascii()
  for manner in Manner.all {
    if initial != manner.phrase[0] { continue }  // This quickly rules out most names.
    if after_phrase(text, manner.phrase) is some(rest) { return (manner, rest) }
  }

  (none, text)
}

pub fn begins(text: Str) -> Bool { split(text).0 is not none }

// Finds the first phrase that's outside quotes, wherever it stands.
pub fn find_unquoted(text: Str) -> Manner? {
  claim (result is not none) == has_unquoted(text)

  var is_quoted = false
  for at, byte in text.bytes {
    invariant is_quoted == (text.bytes[..at].count_of('"') % 2 == 1)

    if byte == '"' { is_quoted = not is_quoted }
    if is_quoted or not starts_word(text, at) { continue }
    if split(text[at..]).0 is some(manner) { return manner }
  }

  none
}

pub spec fn has_unquoted(text: Str) -> Bool {
  any at in 0..text.size {
    text.bytes[..at].count_of('"') % 2 == 0 and starts_word(text, at) and begins(text[at..])
  }
}

// Only a word that starts with an ASCII letter counts, since every phrase does.
fn starts_word(text: Str, at: Size) -> Bool {
  if not text[at].is_letter() { return false }
  var before = text[..at]
  ends_word(before.next_back() else return true)
}

fn after_phrase(text: Str, phrase: Str) -> Str? {
  var rest = text
  for index, wanted in phrase.words().list() {
    (word, after) = split_first_word(rest)
    if word != wanted and not (index == 0 and is_capitalised(word, wanted)) { return none }
    rest = after
  }

  // A full stop that stayed with the last word, as in "sold to.,", is no name.
  rest.trim_prefix(".")
}

fn split_first_word(text: Str) -> (Str, Str) {
  unicode.split_prefix_where(skip_spaces(text), char => not ends_word(char))
}

fn skip_spaces(text: Str) -> Str { unicode.split_prefix_where(text, char => char.is_space()).1 }

fn ends_word(char: Char) -> Bool { char.is_space() or char is ',' | '.' | ';' | '"' | '[' | '(' }

fn is_capitalised(word: Str, wanted: Str) -> Bool {
  word.equals_no_case_ascii(wanted) and word.ends_with(wanted[1..])
}
