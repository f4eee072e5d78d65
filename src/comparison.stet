// Reads a line with both readers, and says where they differ.
import ./entries { Entry }
import ./old_module { OldModule }
import ./reader

// What to print about one work, and whether a person should look at it.
pub data Comparison { lines: List<Text>, is_same: Bool }

type Reading = read(List<Entry>) | refused(Text)

pub fn compare(line: Str) -> Comparison {
  // **A line is called the same only if both readers accept it, and find the same entries.**
  claim if result.is_same {
    any OldModule.split_line(asked) returned found {
      asked == line and reader.read_line(line) returns entries and entries == found
    }
  }

  old_reading = read_with_old(line)
  new_reading = read_with_new(line)
  (:read(old_entries), :read(new_entries)) = (old_reading, new_reading) else {
    lines = describe_reading("old", old_reading) + describe_reading("new", new_reading)
    return Comparison { lines, is_same: false }
  }

  positions = differing_positions(old_entries, new_entries)
  if positions.is_empty() {
    count = new_entries.size.with_noun("entry", "entries")
    return Comparison { lines: ["Both readers find the same {count}."], is_same: true }
  }

  var lines = List<Text>()
  for at in positions {
    lines.push("Entry {at + 1} differs.")
    lines.append(describe_difference(old_entries.get(at), new_entries.get(at)))
  }

  if rewrite(new_entries) is some(text) { lines.push("Both would agree on: {text}") }
  Comparison { lines, is_same: false }
}

fn read_with_old(line: Str) -> Reading {
  Reading.read(OldModule.split_line(line)) catch e { :refused(e.message) }
}

fn read_with_new(line: Str) -> Reading {
  Reading.read(reader.read_line(line)) catch e { :refused(e.explain()) }
}

fn differing_positions(old_entries: [Entry], new_entries: [Entry]) -> List<Int> {
  // **No difference is missed,** and none is made up.
  claim result.is_empty() == (old_entries == new_entries)
  claim every at: Int {
    result.has(at) == (old_entries.get(at) != new_entries.get(at))
  }

  var positions = List<Int>()
  for at in 0..max(old_entries.size, new_entries.size) {
    invariant if positions.is_empty() {
      every done in 0..at { old_entries.get(done) == new_entries.get(done) }
    }

    if old_entries.get(at) != new_entries.get(at) { positions.push(at) }
  }

  positions
}

// Has Python write the entries. Its line is only offered if both readers get them back from it.
// So there's none if an entry has a phrase, which Python neither writes nor reads.
fn rewrite(wanted: [Entry]) -> Text? {
  line = OldModule.write_line(wanted) catch _ { return none }
  expected = Reading.read(wanted)
  if read_with_old(line) == expected and read_with_new(line) == expected { line } else { none }
}

fn describe_reading(reader_name: Str, reading: Reading) -> List<Text> {
  match reading {
    :refused(reason) => ["The {reader_name} reader refuses the line: {reason}"]
    :read(found) => {
      var lines: List<Text> = ["The {reader_name} reader finds:"]
      for index, entry in found { lines.push("  {index + 1}. {describe_entry(entry)}") }
      lines
    }
  }
}

// A phrase shows in the old reader's name, so it's only mentioned if nothing else differs.
fn describe_difference(old_entry: Entry?, new_entry: Entry?) -> List<Text> {
  old_text = describe_entry(old_entry)
  var new_text = describe_entry(new_entry)
  if new_text == old_text and new_entry?.manner is some(manner) { new_text.add(", {manner.label}") }
  ["  old: {old_text}", "  new: {new_text}"]
}

fn describe_entry(found: Entry?) -> Text {
  entry = found else return "no such entry"
  place = if entry.place.is_empty() { "" } else { " of \"{entry.place}\"" }
  link = if entry.link == :direct { "by direct transfer" } else { "from an unknown source" }
  "{entry.role.name} \"{entry.name}\"{place}, {entry.span.describe()}, {link}"
}
