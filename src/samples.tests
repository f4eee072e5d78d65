// Builds a test's timeline in the way that the program does, from the text of a catalogue.
import ./catalogue { Work }
import ./reader
import ./timeline { Timeline }

// The rows are those that follow the line, such as "made: 1900" or a `loan`.
pub fn work_of(line: Str, rows: [Text] = []) -> Work {
  catalogue.read("work: Pears\nline: {line}\n{rows.join("\n")}").remove(0)
}

pub fn timeline_of(line: Str, rows: [Text] = []) -> Timeline {
  work = work_of(line, rows)
  timeline.build(reader.read_line(work.line), work.exhibitions)
}

// The row for an exhibition.
pub fn loan(when: Str, lender: Text?, title: Str = "Salon") -> Text {
  "exhibition: {when} | {title} | {lender else ""}"
}
