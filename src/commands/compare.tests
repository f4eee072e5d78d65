// Runs the compare command on a simulated machine.
import server/scenarios { CommandResult, run_command }
import ../main { expect_printed, with_tool }

test "compare exits with 0 only if every line is read the same" with scenarios {
  with_tool(() => {
    expect run_command("compare works")
      == CommandResult { stdout: "Pears\n  Both readers find the same 2 entries.\n" }

    mixed = run_command("compare -", input: "work: Figs\nline: (Roux)\nwork: Pears\nline: Ada")
    expect mixed.exit_code == 1
    expect mixed.stdout.ends_with("[Roux].\n\nPears\n  Both readers find the same 1 entry.\n")
  })
}

test "compare shows round brackets, two refusals, and a phrase if nothing else differs"
    with scenarios {
  works = """
    work: Plums
    line: Ada; (Roux).
    work: Sloes
    line: Ada;
    work: Haws
    line: Ada.Ben; sold to Cy; Cy
    """

  printed = """
    Plums
      Entry 2 differs.
        old: owner "(Roux)", undated, by direct transfer
        new: dealer "Roux", undated, by direct transfer
      Both would agree on: Ada; [Roux].

    Sloes
      The old reader refuses the line: an entry has no name
      The new reader refuses the line: a name or a place is missing

    Haws
      Entry 1 differs.
        old: owner "Ada.Ben", undated, from an unknown source
        new: owner "Ada", undated, from an unknown source
      Entry 2 differs.
        old: owner "sold to Cy", undated, by direct transfer
        new: owner "Ben", undated, from an unknown source
      Entry 3 differs.
        old: owner "Cy", undated, by direct transfer
        new: owner "Cy", undated, by direct transfer, by sale
      Entry 4 differs.
        old: no such entry
        new: owner "Cy", undated, by direct transfer
    """

  expect_printed("compare -", works, printed, exit_code: 1)
}

test "compare shows where the old reader takes a title for an owner" with scenarios {
  works = """
    work: Pears
    line: Ada Vane, 1880; Capt. John Keel, London, 1900.
    work: Plums
    line: John Keel, Cambridge, Mass., 1900 to 1910.
    """

  printed = """
    Pears
      Entry 2 differs.
        old: owner "Capt", undated, by direct transfer
        new: owner "Capt. John Keel" of "London", 1900, by direct transfer
      Entry 3 differs.
        old: owner "John Keel" of "London", 1900, from an unknown source
        new: no such entry
      Both would agree on: Ada Vane, 1880; "Capt. John Keel", London, 1900.

    Plums
      Both readers find the same 1 entry.
    """

  expect_printed("compare -", works, printed, exit_code: 1)
}

test "compare shows where the old reader takes a suffix for a place" with scenarios {
  works = """
    work: Rosehips
    line: "John D. Keel", III, Esq., 1900; [Roux & Co., Ltd., London, 1910].
    work: Haws
    line: Ada Vane, Denver, Co., 1900; Ben Roe, "Jr.", 1910; Cy Frey, "March", 1920; Dee Orsk, March.
    """

  printed = """
    Rosehips
      Entry 1 differs.
        old: owner "John D. Keel" of "III, Esq.", 1900, from an unknown source
        new: owner "John D. Keel, III, Esq.", 1900, from an unknown source
      Entry 2 differs.
        old: dealer "Roux & Co." of "Ltd., London", 1910, by direct transfer
        new: dealer "Roux & Co., Ltd." of "London", 1910, by direct transfer
      Both would agree on: "John D. Keel, III, Esq.", 1900; ["Roux & Co., Ltd.", London, 1910].

    Haws
      Both readers find the same 4 entries.
    """

  expect_printed("compare -", works, printed, exit_code: 1)
}

test "compare shows where the old reader keeps a phrase in the name" with scenarios {
  works = """
    work: Pears
    line: Ada Vane, 1900; sold to Ben Keel, Ghent, 1930.
    work: Figs
    line: Ada Vane, 1900; "Sold to Order", 1910.
    """

  printed = """
    Pears
      Entry 2 differs.
        old: owner "sold to Ben Keel" of "Ghent", 1930, by direct transfer
        new: owner "Ben Keel" of "Ghent", 1930, by direct transfer

    Figs
      Both readers find the same 2 entries.
    """

  expect_printed("compare -", works, printed, exit_code: 1)
}

test "compare refuses a phrase in mid-entry, and offers a line that keeps one in quotes"
    with scenarios {
  works = """
    work: Limes
    line: Ada Vane, sold to Ben Keel, 1930.
    work: Lemons
    line: Capt. Ada Vane, "once sold to Order", 1900; "Goods given to Charity", 1910.
    """

  printed = """
    Limes
      The old reader finds:
        1. owner "Ada Vane" of "sold to Ben Keel", 1930, from an unknown source
      The new reader refuses the line: "sold to" must begin its entry, or be inside quotes

    Lemons
      Entry 1 differs.
        old: owner "Capt", undated, from an unknown source
        new: owner "Capt. Ada Vane" of "once sold to Order", 1900, from an unknown source
      Entry 2 differs.
        old: owner "Ada Vane" of "once sold to Order", 1900, from an unknown source
        new: owner "Goods given to Charity", 1910, by direct transfer
      Entry 3 differs.
        old: owner "Goods given to Charity", 1910, by direct transfer
        new: no such entry
      Both would agree on: "Capt. Ada Vane", "once sold to Order", 1900; "Goods given to Charity", 1910.
    """

  expect_printed("compare -", works, printed, exit_code: 1)
}
