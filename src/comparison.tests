fn printed(line: Str) -> Text {
  comparison = compare(line)
  expect not comparison.is_same
  comparison.lines.join("\n")
}

test "the readers agree on an ordinary line" {
  expect compare("Dr. A. Vane, Ghent, c. 1888; [Roux & Co., Paris]. Ben, until May 1950.")
    == Comparison { lines: ["Both readers find the same 3 entries."], is_same: true }
}

test "the old reader takes a dealer in round brackets for an owner" {
  expect printed("Ada; (Roux).") == """
    Entry 2 differs.
      old: owner "(Roux)", undated, by direct transfer
      new: dealer "Roux", undated, by direct transfer
    Both would agree on: Ada; [Roux].
    """
}

test "the old reader misses a gap with no space after it" {
  expect printed("Ada, Ghent.Ben, 1920.") == """
    Entry 1 differs.
      old: owner "Ada" of "Ghent.Ben", 1920, from an unknown source
      new: owner "Ada" of "Ghent", undated, from an unknown source
    Entry 2 differs.
      old: no such entry
      new: owner "Ben", 1920, from an unknown source
    Both would agree on: Ada, Ghent. Ben, 1920.
    """
}

test "the new reader refuses where the old one guesses" {
  expect printed("Madame X. Ben.") == """
    The old reader finds:
      1. owner "Madame X. Ben", undated, from an unknown source
    The new reader refuses the line: the full stop in "X." may or may not be a gap, so put that name or place in quotes
    """
}

test "a line that both refuse still needs a look" {
  expect printed("Ada;") == """
    The old reader refuses the line: an entry has no name
    The new reader refuses the line: a name or a place is missing
    """
}

test "a phrase is shown if it's the only difference, as when the readers are out of step" {
  expect printed("Ada.Ben; sold to Cy; Cy").contains("""
    Entry 3 differs.
      old: owner "Cy", undated, by direct transfer
      new: owner "Cy", undated, by direct transfer, by sale
    """)
}

test "a rewritten line that changes the entries isn't offered" {
  OldModule.write_line.answer_next("Ada; Roux.")
  expect not printed("Ada. (Roux).").contains("would agree")
}

test "no rewritten line is offered if it would lose a phrase" {
  line = each("Sold to Ada; (Roux).", "(Roux); given to Ada.", `Ada.Ben; sold to "Cy".`)
  expect not printed(line).contains("would agree")
}

test "any text can be compared" (line: Text) { expect not compare(line).lines.is_empty() }

test "a difference in any one part of an entry is shown" {
  read = reader.read_line("Ada, Ghent, 1900 to 1910; Ben.")
  changed = reader.read_line(
    each(
      "Eda, Ghent, 1900 to 1910; Ben.",
      "Ada, 1900 to 1910; Ben.",
      "[Ada, Ghent, 1900 to 1910]; Ben.",
      "Ada, Ghent, 1900 to 1910. Ben.",
      "Ada, Ghent, around 1900 to 1910; Ben.",
      "Ada, Ghent, 1900 to May 1910; Ben.",
    )
  )

  OldModule.split_line.answer_next(changed)
  comparison = compare(OldModule.write_line(read))
  expect not comparison.is_same
  expect comparison.lines[1].trim_prefix("  old: ") != comparison.lines[2].trim_prefix("  new: ")
}
