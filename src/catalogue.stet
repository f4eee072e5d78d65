// Reads the file that lists the works:
//
//   work: TITLE
//   line: PROVENANCE
//   made: DATE
//   exhibition: DATES | TITLE | LENDER
import unicode
import ./dates { Date, Span }

pub data Exhibition { title: Text, span: Span, lender: Text? = none }

// The line is kept as it was written, so that one which can't be read doesn't stop the other works.
pub data Work { title: Text, line: Text, exhibitions: List<Exhibition> = [], made: Date? = none }

pub table Problem | message: Str {
  not_utf8        | "this isn't UTF-8"
  unknown_key     | "expected work:, line:, made: or exhibition:"
  no_title        | "the title is missing"
  no_line         | "a work: needs a line: right after it"
  stray_line      | "a line: has to come right after its work:"
  no_work         | "an exhibition: has to come after its work"
  bad_exhibition  | "expected DATES | TITLE, or DATES | TITLE | LENDER"
  bad_dates       | "the exhibition's dates can't be read"
  stray_made      | "a made: has to come after its work's line:"
  second_made     | "a work can have only one made:"
  bad_made        | "a made: needs a single date"
}

pub data Mistake { line_number: Int, problem: Problem }

data Row { line_number: Int, key: Str, value: Str }

pub fn read(contents: [u8]) -> List<Work> {
  text = (contents.strip_prefix("\u{feff}") else contents).replace("\r\n", "\n")
  rows = read_rows(text)
  var works = List<Work>()
  for index, row in rows {
    match row.key {
      "work" => works.push(read_work(row, rows.get(index + 1)))
      "line" => if index == 0 or rows[index - 1].key != "work" { fail row.mistake(:stray_line) }
      "exhibition" => {
        if works.is_empty() { fail row.mistake(:no_work) }
        works[works.size - 1].exhibitions.push(read_exhibition(row))
      }
      "made" => {
        if works.is_empty() { fail row.mistake(:stray_made) }
        edit work = works[works.size - 1]
        if work.made is not none { fail row.mistake(:second_made) }
        work.made = dates.read(row.value) else fail row.mistake(:bad_made)
      }
      else => fail row.mistake(:unknown_key)
    }
  }

  works
}

// Leaves out blank lines and comments.
fn read_rows(contents: [u8]) -> List<Row> {
  var rows = List<Row>()
  for index, bytes in contents.split_where(byte => byte is '\n' | '\r') {
    line_number = index + 1
    text = unicode.trim(bytes.utf8() else fail Mistake { line_number, problem: :not_utf8 })
    if text.is_empty() or text.starts_with("#") { continue }
    (key, some(value)) = text.cut(':') else fail Mistake { line_number, problem: :unknown_key }
    rows.push(Row { line_number, key, value: unicode.trim(value) })
  }

  rows
}

fn Row.mistake(self, problem: Problem) -> Mistake { Mistake { line_number: @line_number, problem } }

fn read_work(row: Row, next: Row?) -> Work {
  if row.value.is_empty() { fail row.mistake(:no_title) }
  if next is some(line) and line.key == "line" {
    return Work { title: row.value, line: line.value }
  }

  fail row.mistake(:no_line)
}

fn read_exhibition(row: Row) -> Exhibition {
  fields = row.value.split('|').map(unicode.trim)
  if not (2 <= fields.size <= 3) { fail row.mistake(:bad_exhibition) }
  span = dates.read_span(fields[0]) else fail row.mistake(:bad_dates)
  if fields[1].is_empty() { fail row.mistake(:no_title) }

  var exhibition = Exhibition { title: fields[1], span }
  if fields.size == 3 and not fields[2].is_empty() { exhibition.lender = fields[2] }
  exhibition
}
