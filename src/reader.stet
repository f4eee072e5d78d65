// Reads a provenance line. Unlike the Python reader that it replaces, it refuses what it can't be
// sure of.
import unicode
import ./dates { Span }
import ./entries { Entry, Link, Role }
import ./phrases { Manner }
import ./punctuation

// Why a line was refused. Each text is the part of the line that's at fault.
pub type Refusal =
  | doubtful_stop(Text)
  | doubtful_place(Text)
  | blank_field
  | dealer_phrase(Manner)
  | misplaced_phrase(Manner)
  | stray_bracket(Text)
  | bad_dates(Text)
  | bad_words(Text)

pub fn Refusal.explain(self) -> Text {
  match self {
    :doubtful_stop(word) =>
      "the full stop in \"{word}.\" may or may not be a gap, so put that name or place in quotes"
    :doubtful_place(word) => "\"{word}\" may be a place or part of the date, so rewrite the date or put that place in quotes"
    :blank_field => "a name or a place is missing"
    :dealer_phrase(manner) =>
      "\"{manner.phrase}\" passes ownership, but brackets mark a dealer, so remove one or the other"
    :misplaced_phrase(manner) => "\"{manner.phrase}\" must begin its entry, or be inside quotes"
    :stray_bracket(text) => "brackets have to enclose one whole entry: {text}"
    :bad_dates(text) => "these aren't dates, and such a place would need quotes: {text}"
    :bad_words(text) =>
      "a name or a place with digits or punctuation needs quotes around it: {text}"
  }
}

pub fn read_line(line: Str) -> List<Entry> {
  // **Each separator in the line begins one entry.** That's direct if the separator is a semicolon,
  // and an owner if there's no bracket before the next separator.
  claim if succeeds {
    body = unicode.trim(line).trim_suffix(".")
    are_read_from(result, body.bytes, punctuation.separators(body) + [body.size])
  }

  // **No semicolon is swallowed,** even by quotes, and no doubtful full stop is let through.
  claim if succeeds {
    body = unicode.trim(line).trim_suffix(".")
    every at, byte in body.bytes {
      not punctuation.is_doubtful(body, at)
        and if byte == ';' { punctuation.is_separator(body, at) }
    }
  }

  text = unicode.trim(line).trim_suffix(".")
  ends = punctuation.entry_ends(text) catch e { fail Refusal.doubtful_stop(e.word) }
  read_entries(text, ends)
}

spec fn are_read_from(found: [Entry], text: [u8], ends: [Int]) -> Bool {
  found.size == ends.size and every index, entry in found {
    0 <= start_of(ends, index) <= ends[index] <= text.size
      and (entry.link == :direct) == (index > 0 and text[ends[index - 1]] == ';')
      and (entry.role == :owner) == not has_bracket(text[start_of(ends, index)..ends[index]])
  }
}

spec fn start_of(ends: [Int], index: Int) -> Int {
  if index == 0 { 0 } else { ends[index - 1] + 1 }
}

spec fn has_bracket(text: [u8]) -> Bool {
  any byte in text { byte is '[' | ']' | '(' | ')' }
}

// Reads one entry from each part of the text. `ends` says where the parts end.
fn read_entries(text: Str, ends: [Size]) -> List<Entry> {
  claim if succeeds { result.size == ends.size }

  // **No gap becomes a transfer.** An entry is direct exactly when a semicolon comes before it.
  claim if succeeds {
    every index, entry in result {
      (entry.link == :direct) == (index > 0 and text.bytes[ends[index - 1]] == ';')
    }
  }

  // **No dealer becomes an owner.** An entry is an owner exactly when it has no bracket in it.
  claim if succeeds {
    every index, entry in result {
      (entry.role == :owner) == not has_bracket(text.bytes[start_of(ends, index)..ends[index]])
    }
  }

  claim if succeeds {
    every at, byte in text.bytes {
      if byte == ';' and ends.size > 0 and at < ends[ends.size - 1] { ends.has(at) }
    }
  }

  var found = List<Entry>()
  for index, end in ends {
    start = if index == 0 { 0 } else { ends[index - 1] + 1 }
    link: Link = if index > 0 and text[start - 1] == ';' { :direct } else { :gap }
    found.push(read_entry(text[start..end], link))
  }

  found
}

// Only the first mistake is reported, so the order of these steps decides which one that is.
fn read_entry(text: Str, link: Link) -> Entry {
  claim if succeeds { result.link == link }
  claim if succeeds { (result.role == :owner) == not has_bracket(text.bytes) }
  claim if succeeds { not text.has(';') }

  // **No phrase is left in the name or the place,** unless it's inside quotes.
  claim before read_details(rest) { not phrases.begins(rest) and not phrases.has_unquoted(rest) }

  role: Role = if text.bytes.any(is_bracket) { :dealer } else { :owner }
  (manner, body) = unwrap(text, role)
  if phrases.begins(body) { fail Refusal.blank_field }  // The first phrase has no name after it.
  if phrases.find_unquoted(body) is some(found) { fail Refusal.misplaced_phrase(found) }

  Details { name, place, span } = read_details(body)
  if role == :dealer and manner is some(found) { fail Refusal.dealer_phrase(found) }
  Entry { name, place, role, link, manner, span }
}

// Takes off an entry's first phrase and a dealer's brackets. A dealer may have no phrase, but one
// is looked for both before the brackets and inside them, so that the refusal can name it.
fn unwrap(text: Str, role: Role) -> (Manner?, Str) {
  claim if succeeds and text.has(';') { result.1.has(';') }

  // **With no phrase, only the brackets are taken off.**
  claim if succeeds and result.0 is none {
    if role == :dealer {
      inside_brackets(text) returns inside and result.1 == inside
    } else {
      result.1 == text
    }
  }

  (manner, rest) = phrases.split(text)
  if role == :owner { return (manner, rest) }
  inside = inside_brackets(rest)
  if manner is none { phrases.split(inside) } else { (manner, inside) }
}

fn is_bracket(byte: u8) -> Bool { byte is '[' | ']' | '(' | ')' }

fn inside_brackets(text: Str) -> Str {
  claim if succeeds and text.has(';') { result.has(';') }

  entry = unicode.trim(text)
  is_enclosed = (entry.starts_with("[") and entry.ends_with("]"))
    or (entry.starts_with("(") and entry.ends_with(")"))
  if not is_enclosed or entry.bytes.count(is_bracket) != 2 { fail Refusal.stray_bracket(entry) }
  entry[1..entry.size - 1]
}

data Details { name: Text, place: Text, span: Span }

// Reads "NAME, PLACE, DATES", where only the name is needed.
fn read_details(text: Str) -> Details {
  claim if succeeds { not text.has(';') }

  all_fields = split_fields(text)
  (fields, span) = split_off_dates(all_fields)
  words = fields.map(field => read_words(field))
  name_size = count_name_fields(fields)
  if span != Span {} { check_place_before_dates(fields[name_size..]) }
  Details { name: words[..name_size].join(", "), place: words[name_size..].join(", "), span }
}

// The first field is always the name, so it's never taken for dates.
fn split_off_dates(fields: [Str]) -> ([Str], Span) {
  last = unicode.trim(fields[fields.size - 1])
  if fields.size == 1 or not looks_like_dates(last) { return (fields, Span {}) }
  (fields[..fields.size - 1], dates.read_span(last) else fail Refusal.bad_dates(last))
}

// The name is the first field and the suffixes right after it, as in "John Keel, Jr.".
fn count_name_fields(fields: [Str]) -> Size {
  var count: Size = 1
  while count < fields.size and punctuation.is_name_suffix(fields[count]) { count += 1 }
  count
}

fn check_place_before_dates(place: [Str]) {
  last = unicode.trim(place.last() else return)
  if dates.may_belong_to_date(last) { fail Refusal.doubtful_place(last) }
}

// Splits at the commas that are outside quotes.
fn split_fields(text: Str) -> List<Str> {
  claim result.size > 0
  claim if text.has(';') {
    any field in result { field.has(';') }
  }

  var fields = List<Str>(), start = 0, is_quoted = false
  for at, byte in text.bytes {
    if byte == '"' { is_quoted = not is_quoted }
    if byte == ',' and not is_quoted {
      fields.push(text[start..at])
      start = at + 1
    }
  }

  fields.push(text[start..])
  fields
}

fn looks_like_dates(field: Str) -> Bool {
  not field.has('"') and (dates.begins_like_date(field) or field.bytes.any(byte => byte.is_digit()))
}

// Reads a name or a place.
fn read_words(untrimmed: Str) -> Str {
  claim if succeeds { not untrimmed.has(';') }

  field = unicode.trim(untrimmed)
  quoted = between_quotes(field)
  words = quoted else field
  if unicode.trim(words).is_empty() { fail Refusal.blank_field }

  is_valid = if quoted is none {
    is_plain(words) and not punctuation.has_circa(untrimmed)
  } else {
    not words.has('"') and not words.has(';')
  }

  if not is_valid { fail Refusal.bad_words(field) }
  words
}

fn between_quotes(field: Str) -> Str? { (try field.strip_prefix("\"")).strip_suffix("\"") }

// Plain words can't be a misplaced date or a mistyped mark.
fn is_plain(words: Str) -> Bool {
  claim if result { not words.has(';') }

  proof semicolon_is_a_char(words)
  words.chars.all(punctuation.is_plain_char) and not dates.begins_like_date(words)
}

proof fn semicolon_is_a_char(text: Str) {
  claim if text.has(';') {
    any char in text.chars { char == ';' }
  }

  if text.bytes.find(';') is some(at) {
    utf8_chars_cut(text.bytes, at)
    prove utf8_chars(text.bytes[at..])[0] == ';'
    prove utf8_chars(text.bytes)[utf8_chars(text.bytes[..at]).size] == ';'
  }
}
