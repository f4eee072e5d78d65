// These tests run the real main on a simulated machine.
import server/scenarios { CommandResult, run_command, start_command }

fn with_tool(scene: fn()) {
  works = "work: Pears\nline: Ada, 1900; Ben, 1920.\n"
  scenarios.run(main, autostart: false, files: [("works", works)], scene)
}

test "compare exits with 0 only if every line is read the same" with scenarios {
  with_tool(() => {
    expect run_command("compare works")
      == CommandResult { stdout: "Pears\n  Both readers find the same 2 entries.\n" }

    mixed = run_command("compare -", input: "work: Figs\nline: (Roux)\nwork: Pears\nline: Ada")
    expect mixed.exit_code == 1
    expect mixed.stdout.ends_with("[Roux].\n\nPears\n  Both readers find the same 1 entry.\n")
  })
}

test "timeline exits with 1 for a contradiction or a bad line, but not for a gap" with scenarios {
  with_tool(() => {
    expect run_command("timeline -", input: "work: Figs\nline: Ada. Ben.").exit_code == 0
    expect run_command("timeline -", input: "work: Figs\nline: Ada, 1920 to 1910").exit_code == 1

    mixed = run_command("timeline -", input: "work: Figs\nline: Ada;\nwork: Pears\nline: Ben")
    expect mixed.exit_code == 1
    expect mixed.stdout.starts_with("Figs\n  UNREADABLE: a name or a place is missing\n\nPears\n")
    expect mixed.stdout.contains("1. Owner: Ben")
  })
}

test "a catalogue that can't be read prints nothing, and exits with 2" with scenarios {
  with_tool(() => {
    expect run_command("compare x")
      == CommandResult { exit_code: 2, stderr: "provenance: \"x\": no such file or folder\n" }
    expect run_command("compare -", input: "work: Figs\nline: Ada\nBen") == CommandResult {
      exit_code: 2,
      stderr: "provenance: line 3: expected work:, line:, made: or exhibition:\n",
    }
  })
}

test "control characters aren't printed" with scenarios {
  with_tool(() => {
    result = run_command("compare -", input: "work: \x1b[2J\nline: Ada\x1b")
    expect result.exit_code == 1 and not result.stdout.has(0x1b)
  })
}

test "lost output exits with 3" with scenarios {
  with_tool(() => {
    process = start_command(each("compare works", "audit works 1910"))
    process.close_output()
    expect process.wait_for_exit(1m) == 3
  })
}

// Runs a command with these works as its standard input.
fn expect_printed(command: Str, works: Str, printed: Str, exit_code: u8 = 0) {
  with_tool(() => {
    expect run_command(command, input: works) == CommandResult { exit_code, stdout: "{printed}\n" }
  })
}

test "a title isn't an owner, so its bearer's loan is no contradiction" with scenarios {
  works = """
    work: Pears
    line: Ada Vane, 1880; Capt. John Keel, London, 1900; Ben Roe, 1920 to 1930.
    exhibition: 1910 | Winter Salon | Capt. John Keel
    """

  printed = """
    Pears
      Nothing is recorded before this.
      1. Owner: Ada Vane
         from   1880
         until  1900 (no date is written)
                  since Capt. John Keel acquired it in 1900 (entry 2)
      | direct transfer
      2. Owner: Capt. John Keel, London
         from   1900
         until  1920 (no date is written)
                  since Ben Roe acquired it in 1920 (entry 3)
      | direct transfer
      3. Owner: Ben Roe
         from   1920
         until  1930
      Nothing is recorded after this.
      Exhibition 1: Winter Salon, 1910
         Lent by Capt. John Keel (entry 2).
    """

  expect_printed("timeline -", works, printed)
}

test "titles can follow each other, and begin a dealer's name or a place" with scenarios {
  works = """
    work: Figs
    line: Rt. Hon. Wm. Keel, Mt. Vernon, 1900 to 1910. [Messrs. Roux, 1920 to 1921]; Lt.-Col. Ben Roe, 1921 to 1930.
    """

  printed = """
    Figs
      Nothing is recorded before this.
      1. Owner: Rt. Hon. Wm. Keel, Mt. Vernon
         from   1900
         until  1910
      : GAP. Nothing records how it reached Messrs. Roux.
      :   certainly undocumented: 1911 to 1919
      :   possibly undocumented: 1910 to 1920
      2. Dealer, not owner: Messrs. Roux
         from   1920
         until  1921
         The line doesn't say who owned it then.
      | direct transfer
      3. Owner: Lt.-Col. Ben Roe
         from   1921
         until  1930
      Nothing is recorded after this.
    """

  expect_printed("timeline -", works, printed)
}

test "a title or a suffix in mid-name is refused" with scenarios {
  works = """
    work: Limes
    line: Ada Hon. Ben Roe, 1950.
    work: Dates
    line: Ada Vane; John Keel Esq. Ben Roe, 1950.
    """

  printed = """
    Limes
      UNREADABLE: the full stop in "Hon." may or may not be a gap, so put that name or place in quotes

    Dates
      UNREADABLE: the full stop in "Esq." may or may not be a gap, so put that name or place in quotes
    """

  expect_printed("timeline -", works, printed, exit_code: 1)
}

test "a quoted title is a whole name" with scenarios {
  works = """
    work: Cherries
    line: "Col", 1900 to 1910; "Gen". Ben Roe, 1930 to 1940.
    """

  printed = """
    Cherries
      Nothing is recorded before this.
      1. Owner: Col
         from   1900
         until  1910
      | direct transfer
      2. Owner: Gen
         from   1910 (no date is written)
                  since Col parted with it in 1910 (entry 1)
         until  between 1910 and 1930 (no date is written)
                  not before 1910, since Col parted with it in 1910 (entry 1)
                  not after 1930, since Ben Roe acquired it in 1930 (entry 3)
      : GAP. Nothing records how it reached Ben Roe.
      :   possibly undocumented: 1910 to 1930
      3. Owner: Ben Roe
         from   1930
         until  1940
      Nothing is recorded after this.
    """

  expect_printed("timeline -", works, printed)
}

test "compare shows where the old reader takes a title for an owner" with scenarios {
  works = """
    work: Pears
    line: Ada Vane, 1880; Capt. John Keel, London, 1900.
    work: Plums
    line: John Keel, Cambridge, Mass., 1900 to 1910.
    """

  printed = """
    Pears
      Entry 2 differs.
        old: owner "Capt", undated, by direct transfer
        new: owner "Capt. John Keel" of "London", 1900, by direct transfer
      Entry 3 differs.
        old: owner "John Keel" of "London", 1900, from an unknown source
        new: no such entry
      Both would agree on: Ada Vane, 1880; "Capt. John Keel", London, 1900.

    Plums
      Both readers find the same 1 entry.
    """

  expect_printed("compare -", works, printed, exit_code: 1)
}

test "a full stop before a comma belongs to its word" with scenarios {
  works = """
    work: Plums
    line: John Keel Esq., Cambridge, Mass., 1900 to 1910.
    """

  printed = """
    Plums
      Nothing is recorded before this.
      1. Owner: John Keel Esq., Cambridge, Mass.
         from   1900
         until  1910
      Nothing is recorded after this.
    """

  expect_printed("timeline -", works, printed)
}

test "a full stop before a semicolon, a bracket or a gap belongs to its word" with scenarios {
  works = """
    work: Quinces
    line: Ada Vane, Hartford, Conn.; [Roux Succ.]; Ben Roe, Salem, Mass.. Cy Frey, Kent. Dee Orsk.
    """

  printed = """
    Quinces
      Nothing is recorded before this.
      1. Owner: Ada Vane, Hartford, Conn.
         from   unknown
         until  unknown
      | direct transfer
      2. Dealer, not owner: Roux Succ.
         from   unknown
         until  unknown
         By the line, Ada Vane (entry 1) still owned it.
      | direct transfer
      3. Owner: Ben Roe, Salem, Mass.
         from   unknown
         until  unknown
      : GAP. Nothing records how it reached Cy Frey.
      :   possibly undocumented: any time
      4. Owner: Cy Frey, Kent
         from   unknown
         until  unknown
      : GAP. Nothing records how it reached Dee Orsk.
      :   possibly undocumented: any time
      5. Owner: Dee Orsk
         from   unknown
         until  unknown
      Nothing is recorded after this.
    """

  expect_printed("timeline -", works, printed)
}

test "digits tell one lender from another" with scenarios {
  works = """
    work: Grapes
    line: "Studio 54", 1900. Ben Roe, 1950 to 1960.
    exhibition: 1942 | Winter Salon | Studio 45
    """

  printed = """
    Grapes
      Nothing is recorded before this.
      1. Owner: Studio 54
         from   1900
         until  between 1900 and 1950 (no date is written)
                  not before 1900, since Studio 54 acquired it in 1900 (entry 1)
                  not after 1950, since Ben Roe acquired it in 1950 (entry 2)
      : GAP. Nothing records how it reached Ben Roe.
      :   possibly undocumented: 1900 to 1950
      2. Owner: Ben Roe
         from   1950
         until  1960
      Nothing is recorded after this.
      Exhibition 1: Winter Salon, 1942
         Lent by Studio 45, who isn't in the line, so it narrows nothing.
    """

  expect_printed("timeline -", works, printed)
}

test "an S after an ampersand is an initial, and not a possessive" with scenarios {
  works = """
    work: Almonds
    line: Ada Vane; P.&S. Roux, 1920.
    """

  printed = """
    Almonds
      UNREADABLE: the full stop in "&S." may or may not be a gap, so put that name or place in quotes
    """

  expect_printed("timeline -", works, printed, exit_code: 1)
}

test "an anonymous loan doesn't shorten a gap" with scenarios {
  works = """
    work: Medlars
    line: Private collection, Paris, 1900. Ben Roe, 1950 to 1960.
    exhibition: 1942 | Winter Salon | Private collection
    """

  printed = """
    Medlars
      Nothing is recorded before this.
      1. Owner: Private collection, Paris
         from   1900
         until  between 1900 and 1950 (no date is written)
                  not before 1900, since Private collection acquired it in 1900 (entry 1)
                  not after 1950, since Ben Roe acquired it in 1950 (entry 2)
      : GAP. Nothing records how it reached Ben Roe.
      :   possibly undocumented: 1900 to 1950
      2. Owner: Ben Roe
         from   1950
         until  1960
      Nothing is recorded after this.
      Exhibition 1: Winter Salon, 1942
         Lent by Private collection, who isn't identified, so it narrows nothing.
    """

  expect_printed("timeline -", works, printed)
}

test "an anonymous loan is placed like one with no lender" with scenarios {
  works = """
    work: Sloes
    line: Anonymous, 1900 to 1920. Vane private collection, around 1950 to 1970.
    exhibition: 1930 | Winter Salon | ANONYMOUS
    exhibition: 1960 | Spring Salon | Private Collection, Lyon
    exhibition: 1948 | Autumn Salon | Vane private collection
    """

  printed = """
    Sloes
      Nothing is recorded before this.
      1. Owner: Anonymous
         from   1900
         until  1920
      : GAP. Nothing records how it reached Vane private collection.
      :   certainly undocumented: 1921 to 1944
      :   possibly undocumented: 1920 to 1948
      2. Owner: Vane private collection
         from   between 1945 and 1948 (written: around 1950)
                  not after 1948, since Vane private collection lent it to Autumn Salon in 1948 (exhibition 3)
         until  1970
      Nothing is recorded after this.
      Exhibition 1: Winter Salon, 1930
         Lent by ANONYMOUS, who isn't identified, so it narrows nothing.
         It falls in the gap before entry 2, and doesn't close it.
      Exhibition 2: Spring Salon, 1960
         Lent by Private Collection, Lyon, who isn't identified, so it narrows nothing.
      Exhibition 3: Autumn Salon, 1948
         Lent by Vane private collection (entry 2).
    """

  expect_printed("timeline -", works, printed)
}

test "a father's loan doesn't narrow the dates of his son" with scenarios {
  works = """
    work: Damsons
    line: John Keel, 1900; John Keel, Jr., London, around 1930 to 1960.
    exhibition: 1928 | Winter Salon | John Keel
    exhibition: 1933 | Spring Salon | John Keel Jr.
    """

  printed = """
    Damsons
      Nothing is recorded before this.
      1. Owner: John Keel
         from   1900
         until  between 1928 and 1933 (no date is written)
                  not before 1928, since John Keel lent it to Winter Salon in 1928 (exhibition 1)
                  not after 1933, since John Keel Jr. lent it to Spring Salon in 1933 (exhibition 2)
      | direct transfer
      2. Owner: John Keel, Jr., London
         from   between 1928 and 1933 (written: around 1930)
                  not before 1928, since John Keel lent it to Winter Salon in 1928 (exhibition 1)
                  not after 1933, since John Keel Jr. lent it to Spring Salon in 1933 (exhibition 2)
         until  1960
      Nothing is recorded after this.
      Exhibition 1: Winter Salon, 1928
         Lent by John Keel (entry 1).
      Exhibition 2: Spring Salon, 1933
         Lent by John Keel Jr. (entry 2).
    """

  expect_printed("timeline -", works, printed)
}

test "compare shows where the old reader takes a suffix for a place" with scenarios {
  works = """
    work: Rosehips
    line: "John D. Keel", III, Esq., 1900; [Roux & Co., Ltd., London, 1910].
    work: Haws
    line: Ada Vane, Denver, Co., 1900; Ben Roe, "Jr.", 1910; Cy Frey, "March", 1920; Dee Orsk, March.
    """

  printed = """
    Rosehips
      Entry 1 differs.
        old: owner "John D. Keel" of "III, Esq.", 1900, from an unknown source
        new: owner "John D. Keel, III, Esq.", 1900, from an unknown source
      Entry 2 differs.
        old: dealer "Roux & Co." of "Ltd., London", 1910, by direct transfer
        new: dealer "Roux & Co., Ltd." of "London", 1910, by direct transfer
      Both would agree on: "John D. Keel, III, Esq.", 1900; ["Roux & Co., Ltd.", London, 1910].

    Haws
      Both readers find the same 4 entries.
    """

  expect_printed("compare -", works, printed, exit_code: 1)
}

test "a place that may be part of the date is refused" with scenarios {
  works = """
    work: Olives
    line: Ada Vane, 1900; Ben Roe, circa, 1920.
    work: Capers
    line: Ada Vane, 1900; [Roux, Paris, May, 1920].
    """

  printed = """
    Olives
      UNREADABLE: "circa" may be a place or part of the date, so rewrite the date or put that place in quotes

    Capers
      UNREADABLE: "May" may be a place or part of the date, so rewrite the date or put that place in quotes
    """

  expect_printed("timeline -", works, printed, exit_code: 1)
}

test "a loan can span two entries of its lender, but not a gap" with scenarios {
  works = """
    work: Lemons
    line: [Roux, 1900 to 1910]; Roux, 1910 to 1920.
    exhibition: 1909 to 1911 | Winter Salon | Roux
    work: Melons
    line: [Roux, 1900 to 1910]. Roux, 1910 to 1920.
    exhibition: 1909 to 1911 | Winter Salon | Roux
    """

  printed = """
    Lemons
      Nothing is recorded before this.
      1. Dealer, not owner: Roux
         from   1900
         until  1910
         The line doesn't say who owned it then.
      | direct transfer
      2. Owner: Roux
         from   1910
         until  1920
      Nothing is recorded after this.
      Exhibition 1: Winter Salon, 1909 to 1911
         Lent by Roux, who has more than one entry, so it narrows nothing.

    Melons
      Nothing is recorded before this.
      1. Dealer, not owner: Roux
         from   1900
         until  1910
         The line doesn't say who owned it then.
      : GAP. Nothing records how it reached Roux.
      :   possibly undocumented: 1910
      2. Owner: Roux
         from   1910
         until  1920
      Nothing is recorded after this.
      Exhibition 1: Winter Salon, 1909 to 1911
         Lent by Roux, who has more than one entry, so it narrows nothing.
         CONTRADICTION: none of this lender's entries covers that time.
    """

  expect_printed("timeline -", works, printed, exit_code: 1)
}

test "an anonymous owner matches no lender, and accounts for no exhibition" with scenarios {
  works = """
    work: Rosehips
    line: Ada Vane, 1900 to 1930; "Private collection, Paris", 1930 to 1950; Ben Keel, 1950 to 1960.
    made: 1899
    exhibition: 1940 | Winter Salon | Otto Frey
    exhibition: 1942 | Spring Salon | Private collection (Paris)
    exhibition: 1955 | Autumn Salon | Otto Frey
    """

  printed = """
    Rosehips
      Nothing is recorded before this.
      1. Owner: Ada Vane
         from   1900
         until  1930
      | direct transfer
      2. Owner: Private collection, Paris
         from   1930
         until  1950
      | direct transfer
      3. Owner: Ben Keel
         from   1950
         until  1960
      Nothing is recorded after this.
      Exhibition 1: Winter Salon, 1940
         Lent by Otto Frey, who isn't in the line, so it narrows nothing.
      Exhibition 2: Spring Salon, 1942
         Lent by Private collection (Paris), who isn't in the line, so it narrows nothing.
      Exhibition 3: Autumn Salon, 1955
         Lent by Otto Frey, who isn't in the line, so it narrows nothing.
         CONTRADICTION: the line accounts for that time without this lender (entry 3).
    """

  expect_printed("timeline -", works, printed, exit_code: 1)
}

test "timeline and compare ignore when a work was made" with scenarios {
  with_tool(() => {
    command = each("timeline -", "compare -")
    works = "work: Pears\nline: Ada, around 1900; Ben, 1950.\n"
    expect run_command(command, input: works + each("made: 1902", "made: 1960"))
      == run_command(command, input: works)
  })
}

test "an audit measures holes by the narrowed dates" with scenarios {
  works = """
    work: Limes
    line: Ada Vane, around 1930 to 1960.
    work: Lemons
    line: Ada Vane, around 1930 to 1960.
    exhibition: 1932 | Winter Salon | Ada Vane
    work: Dates
    line: Ada Vane, 1900 to 2 May 1940. Ben Keel, 2 May 1940 to 1946.
    work: Haws
    line: Ada Vane, May 1935 to 1938. Ben Keel, 1939 to June 1944.
    """

  printed = """
    Limes: UNCERTAIN
      May have had it then:
        1. Owner: Ada Vane
      No named owner between its making and Ada Vane (entry 1):
        possibly: 1933 to 1935

    Lemons: DOCUMENTED
      May have had it then:
        1. Owner: Ada Vane

    Dates: UNCERTAIN
      May have had it then:
        1. Owner: Ada Vane
        2. Owner: Ben Keel
      No named owner between Ada Vane (entry 1) and Ben Keel (entry 2):
        possibly: 2 May 1940

    Haws: UNDOCUMENTED
      May have had it then:
        1. Owner: Ada Vane
        2. Owner: Ben Keel
      No named owner between its making and Ada Vane (entry 1):
        certainly: January 1933 to April 1935
        possibly: January 1933 to May 1935
      No named owner between Ada Vane (entry 1) and Ben Keel (entry 2):
        possibly: 1938 to 1939
      No named owner between Ben Keel (entry 2) and today:
        certainly: July 1944 to December 1945
        possibly: June 1944 to December 1945

    1 documented, 2 uncertain, 1 undocumented, 0 unchecked, 0 not yet made.
    """

  expect_printed("audit - '1933 to 1945'", works, printed, exit_code: 1)
}

test "an audit exits with 0 if nothing needs a look, even with no works" with scenarios {
  expect_printed(
    "audit - 1940",
    "",
    "0 documented, 0 uncertain, 0 undocumented, 0 unchecked, 0 not yet made.",
  )
  with_tool(() => {
    expect run_command("audit works 1910").exit_code == 0
    expect run_command("audit works 1930").exit_code == 1
    expect run_command("audit - 1910", input: "work: Figs\nline: Ada;").exit_code == 1
  })
}

test "a bad period prints nothing, and exits with 2" with scenarios {
  with_tool(() => {
    period = each("around 1940", "1945 to 1933", "until 1940", "-1940", "")
    result =
      run_command("audit - '{period}'", input: "work: Pears\nline: Ada Vane, 1900 to 1960.\n")
    expect result.exit_code == 2 and result.stdout == "" and result.stderr.contains("period")
  })
}

test "an audit prints no control characters" with scenarios {
  with_tool(() => {
    result = run_command("audit - 1940", input: "work: \x1b[2J\nline: \"Ada\x1b\"")
    expect result.stdout.contains("Owner: Ada") and not result.stdout.has(0x1b)
  })
}

test "a dealer after a gap doesn't cover a hole, and an outside lender is a lead" with scenarios {
  works = """
    work: Pears
    line: Ada Vane, Ghent, 1900 to 1934. [Roux, Paris, 1936 to 1950]; Ben Keel, 1950 to 1970.
    exhibition: 1942 | Winter Salon | Otto Frey
    exhibition: 1948 | Spring Salon | Cy Orsk
    exhibition: 1940 | Autumn Salon | Private collection
    exhibition: 1941 | Summer Salon | Roux
    work: Figs
    line: Ada Vane, 1900; [Roux, 1935 to 1936]; Ben Keel, around 1938 to 1960.
    work: Plums
    line: Ada Vane, 1900 to 1920. Ben Keel, 1950 to 1960.
    work: Sloes
    line: [Roux, 1930 to 1950].
    """

  printed = """
    Pears: UNDOCUMENTED
      May have had it then:
        1. Owner: Ada Vane, Ghent
        2. Dealer, not owner: Roux, Paris
      No named owner between Ada Vane (entry 1) and Ben Keel (entry 3):
        certainly: 1935 to 1945
        possibly: 1934 to 1945
        lead: Otto Frey lent it to Winter Salon, 1942 (exhibition 1)

    Figs: DOCUMENTED
      May have had it then:
        1. Owner: Ada Vane
        2. Dealer, not owner: Roux
        3. Owner: Ben Keel

    Plums: UNDOCUMENTED
      No named owner between Ada Vane (entry 1) and Ben Keel (entry 2):
        certainly: 1933 to 1945
        possibly: 1933 to 1945

    Sloes: UNDOCUMENTED
      May have had it then:
        1. Dealer, not owner: Roux
      No named owner between its making and today:
        certainly: 1933 to 1945
        possibly: 1933 to 1945

    1 documented, 0 uncertain, 3 undocumented, 0 unchecked, 0 not yet made.
    """

  expect_printed("audit - '1933 to 1945'", works, printed, exit_code: 1)
}

test "an anonymous or doubted owner leaves a hole" with scenarios {
  works = """
    work: Medlars
    line: Ada Vane, 1900 to 1935; Private collection, Paris; Ben Keel, 1950 to 1960.
    exhibition: 1944 to 1946 | Winter Salon | Otto Frey
    work: Quinces
    line: Ada Vane, 1900; Probably Cy Roe, 1936; Ben Keel, 1940 to 1960.
    exhibition: 1938 | Spring Salon | Cy Roe
    work: Olives
    line: Unknown, 1900; Vane private collection, 1920 to 1960.
    """

  printed = """
    Medlars: UNDOCUMENTED
      May have had it then:
        1. Owner: Ada Vane
        2. Owner: Private collection, Paris
      No named owner between Ada Vane (entry 1) and Ben Keel (entry 3):
        certainly: 1936 to 1945
        possibly: 1935 to 1945
        lead: Otto Frey lent it to Winter Salon, 1944 to 1946 (exhibition 1)

    Quinces: UNDOCUMENTED
      May have had it then:
        1. Owner: Ada Vane
        2. Owner: Probably Cy Roe
        3. Owner: Ben Keel
      No named owner between Ada Vane (entry 1) and Ben Keel (entry 3):
        certainly: 1937 to 1939
        possibly: 1936 to 1940
        lead: Cy Roe lent it to Spring Salon, 1938 (exhibition 1)

    Olives: DOCUMENTED
      May have had it then:
        2. Owner: Vane private collection

    1 documented, 0 uncertain, 2 undocumented, 0 unchecked, 0 not yet made.
    """

  expect_printed("audit - '1933 to 1945'", works, printed, exit_code: 1)
}

test "--held-by drops the hole after the current owner, unless it has a lead" with scenarios {
  works = """
    work: Grapes
    line: Ada Vane, 1900; Wexcombe Museum, 1920.
    work: Melons
    line: Ada Vane, 1900; Wexcombe Museum, 1920.
    exhibition: 1940 | Winter Salon | Otto Frey
    work: Capers
    line: Wexcombe Museum, 1920 to 1940.
    work: Almonds
    line: Ada Vane, 1900; [Wexcombe Museum, 1920].
    work: Damsons
    line: Wexcombe Museum, 1900; Ben Keel, 1920.
    """

  printed = """
    Grapes: DOCUMENTED
      May have had it then:
        2. Owner: Wexcombe Museum

    Melons: UNCERTAIN
      May have had it then:
        2. Owner: Wexcombe Museum
      No named owner between Wexcombe Museum (entry 2) and today:
        possibly: 1933 to 1945
        lead: Otto Frey lent it to Winter Salon, 1940 (exhibition 1)

    Capers: UNDOCUMENTED
      May have had it then:
        1. Owner: Wexcombe Museum
      No named owner between Wexcombe Museum (entry 1) and today:
        certainly: 1941 to 1945
        possibly: 1940 to 1945

    Almonds: UNCERTAIN
      May have had it then:
        1. Owner: Ada Vane
        2. Dealer, not owner: Wexcombe Museum
      No named owner between Ada Vane (entry 1) and today:
        possibly: 1933 to 1945

    Damsons: UNCERTAIN
      May have had it then:
        2. Owner: Ben Keel
      No named owner between Ben Keel (entry 2) and today:
        possibly: 1933 to 1945

    1 documented, 3 uncertain, 1 undocumented, 0 unchecked, 0 not yet made.
    """

  expect_printed("audit - '1933 to 1945' --held-by 'WEXCOMBE MUSEUM'", works, printed, exit_code: 1)
}

test "a work that's not yet made needs no look" with scenarios {
  works = """
    work: Kiwis
    line: Ben Keel, 1970 to 1980.
    made: around 1960
    work: Cherries
    line: Ada Vane, 1930 to 1950.
    exhibition: 1935 | Winter Salon | Ada Vane
    made: before 1930
    """

  printed = """
    Kiwis: NOT YET MADE

    Cherries: DOCUMENTED
      May have had it then:
        1. Owner: Ada Vane

    1 documented, 0 uncertain, 0 undocumented, 0 unchecked, 1 not yet made.
    """

  expect_printed("audit - 'May 1940'", works, printed)
}

test "an unchecked work is given the first reason that applies" with scenarios {
  works = """
    work: Peaches
    line: Ben Roe, circa, 1920.
    made: 1960
    work: Apricots
    line: Ada Vane, 1800 to 1819; Ben Keel, 1826 to 1960.
    work: Apples
    line: Ada Vane, 1900 to 1960.
    exhibition: 1940 | Winter Salon | Otto Frey
    work: Mangoes
    line: Ada Vane, 1940 to 1970.
    made: 1960
    work: Guavas
    line: Ben Keel, 1950 to 1960.
    made: 1941
    """

  printed = """
    Peaches: UNCHECKED
      Its line can't be read.

    Apricots: UNCHECKED
      Its records contradict each other.

    Apples: UNCHECKED
      Its records contradict each other.

    Mangoes: UNCHECKED
      It has a record from before it was made.

    Guavas: UNDOCUMENTED
      No named owner between its making and Ben Keel (entry 1):
        certainly: 1941 to 1945
        possibly: 1941 to 1945

    0 documented, 0 uncertain, 1 undocumented, 4 unchecked, 0 not yet made.
    """

  expect_printed("audit - '1933 to 1945'", works, printed, exit_code: 1)
}

test "quoted words and other wordings stay part of the name" with scenarios {
  works = """
    work: Figs
    line: Ada Vane, 1900; "Sold to Order", 1910; Given Tolley, 1920; by descent, 1930; purchased by Cy Roe, 1940 to 1950.
    """

  printed = """
    Figs
      Nothing is recorded before this.
      1. Owner: Ada Vane
         from   1900
         until  1910 (no date is written)
                  since Sold to Order acquired it in 1910 (entry 2)
      | direct transfer
      2. Owner: Sold to Order
         from   1910
         until  1920 (no date is written)
                  since Given Tolley acquired it in 1920 (entry 3)
      | direct transfer
      3. Owner: Given Tolley
         from   1920
         until  1930 (no date is written)
                  since by descent acquired it in 1930 (entry 4)
      | direct transfer
      4. Owner: by descent
         from   1930
         until  1940 (no date is written)
                  since purchased by Cy Roe acquired it in 1940 (entry 5)
      | direct transfer
      5. Owner: purchased by Cy Roe
         from   1940
         until  1950
      Nothing is recorded after this.
    """

  expect_printed("timeline -", works, printed)
}

test "a phrase with no name after it is refused" with scenarios {
  works = """
    work: Limes
    line: Ada Vane, 1900; sold to, 1930.
    """

  printed = """
    Limes
      UNREADABLE: a name or a place is missing
    """

  expect_printed("timeline -", works, printed, exit_code: 1)
}

test "a name is audited without its phrase" with scenarios {
  works = """
    work: Quinces
    line: Ada Vane, 1900; by descent to private collection, 1930; given to Wexcombe Museum, 1960.
    work: Medlars
    line: Ada Vane, 1900; by descent to Ben Vane, 1930; sold to Cy Roe, 1960.
    exhibition: 1935 | Winter Salon | Ben Vane
    work: Sloes
    line: Ada Vane, 1900; bequeathed to Wexcombe Museum, 1920.
    """

  printed = """
    Quinces: UNDOCUMENTED
      May have had it then:
        2. Owner: private collection
      No named owner between Ada Vane (entry 1) and Wexcombe Museum (entry 3):
        certainly: 1933 to 1945
        possibly: 1933 to 1945

    Medlars: DOCUMENTED
      May have had it then:
        2. Owner: Ben Vane

    Sloes: DOCUMENTED
      May have had it then:
        2. Owner: Wexcombe Museum

    2 documented, 0 uncertain, 1 undocumented, 0 unchecked, 0 not yet made.
    """

  expect_printed("audit - '1933 to 1945' --held-by 'Wexcombe Museum'", works, printed, exit_code: 1)
}

test "compare shows where the old reader keeps a phrase in the name" with scenarios {
  works = """
    work: Pears
    line: Ada Vane, 1900; sold to Ben Keel, Ghent, 1930.
    work: Figs
    line: Ada Vane, 1900; "Sold to Order", 1910.
    """

  printed = """
    Pears
      Entry 2 differs.
        old: owner "sold to Ben Keel" of "Ghent", 1930, by direct transfer
        new: owner "Ben Keel" of "Ghent", 1930, by direct transfer

    Figs
      Both readers find the same 2 entries.
    """

  expect_printed("compare -", works, printed, exit_code: 1)
}

test "an heir's loan is matched to the name without its phrase" with scenarios {
  works = """
    work: Pears
    line: Ada Vane, 1900; by descent to Ben Vane, Ghent, around 1930; Wexcombe Museum, 1960.
    exhibition: 1932 | Winter Salon | Ben Vane
    """

  printed = """
    Pears
      Nothing is recorded before this.
      1. Owner: Ada Vane
         from   1900
         until  between 1925 and 1932 (no date is written)
                  not before 1925, since Ben Vane acquired it around 1930 (entry 2)
                  not after 1932, since Ben Vane lent it to Winter Salon in 1932 (exhibition 1)
      | direct transfer, by descent
      2. Owner: Ben Vane, Ghent
         from   between 1925 and 1932 (written: around 1930)
                  not after 1932, since Ben Vane lent it to Winter Salon in 1932 (exhibition 1)
         until  1960 (no date is written)
                  since Wexcombe Museum acquired it in 1960 (entry 3)
      | direct transfer
      3. Owner: Wexcombe Museum
         from   1960
         until  1960 or later (no date is written)
                  not before 1960, since Wexcombe Museum acquired it in 1960 (entry 3)
      Nothing is recorded after this.
      Exhibition 1: Winter Salon, 1932
         Lent by Ben Vane (entry 2).
    """

  expect_printed("timeline -", works, printed)
}

test "each phrase is printed above its entry" with scenarios {
  works = """
    work: Plums
    line: Ada Vane, 1900; sold to Dr. T. Vell, Ghent, 1910; Given to "John D. Keel", 1920; bequeathed to Wexcombe Museum, 1930 to 1940.
    """

  printed = """
    Plums
      Nothing is recorded before this.
      1. Owner: Ada Vane
         from   1900
         until  1910 (no date is written)
                  since Dr. T. Vell acquired it in 1910 (entry 2)
      | direct transfer, by sale
      2. Owner: Dr. T. Vell, Ghent
         from   1910
         until  1920 (no date is written)
                  since John D. Keel acquired it in 1920 (entry 3)
      | direct transfer, by gift
      3. Owner: John D. Keel
         from   1920
         until  1930 (no date is written)
                  since Wexcombe Museum acquired it in 1930 (entry 4)
      | direct transfer, by bequest
      4. Owner: Wexcombe Museum
         from   1930
         until  1940
      Nothing is recorded after this.
    """

  expect_printed("timeline -", works, printed)
}

test "an outside loan after the current owner's start keeps the last hole" with scenarios {
  works = """
    work: Grapes
    line: Wexcombe Museum, 1920.
    exhibition: 1932 | Winter Salon | Otto Frey
    exhibition: 1946 | Spring Salon | Ida Roe
    work: Melons
    line: Wexcombe Museum, around 1925.
    exhibition: 1930 | Winter Salon | Otto Frey
    exhibition: 1950 | Spring Salon | Private collection
    work: Capers
    line: Ada Vane, 1900; Wexcombe Museum, 1950.
    exhibition: 1960 | Winter Salon | Otto Frey
    """

  printed = """
    Grapes: UNCERTAIN
      May have had it then:
        1. Owner: Wexcombe Museum
      No named owner between Wexcombe Museum (entry 1) and today:
        possibly: 1933 to 1945
        lead: Otto Frey lent it to Winter Salon, 1932 (exhibition 1)
        lead: Ida Roe lent it to Spring Salon, 1946 (exhibition 2)

    Melons: DOCUMENTED
      May have had it then:
        1. Owner: Wexcombe Museum

    Capers: DOCUMENTED
      May have had it then:
        1. Owner: Ada Vane

    2 documented, 1 uncertain, 0 undocumented, 0 unchecked, 0 not yet made.
    """

  expect_printed("audit - '1933 to 1945' --held-by 'Wexcombe Museum'", works, printed, exit_code: 1)
}

test "a dealer's entry with a phrase is refused, wherever it stands" with scenarios {
  works = """
    work: Pears
    line: Ada Vane, 1900; sold to [Roux, 1930]; Wexcombe Museum, 1960.
    work: Figs
    line: Ada Vane, 1900. (Given to Roux, Paris, 1930); Ben Keel, 1960.
    work: Plums
    line: [by  descent to Roux, 1930].
    """

  printed = """
    Pears
      UNREADABLE: "sold to" passes ownership, but brackets mark a dealer, so remove one or the other

    Figs
      UNREADABLE: "given to" passes ownership, but brackets mark a dealer, so remove one or the other

    Plums
      UNREADABLE: "by descent to" passes ownership, but brackets mark a dealer, so remove one or the other
    """

  expect_printed("timeline -", works, printed, exit_code: 1)
}

test "a sale to a dealer is unchecked, but an owner after a dealer may have a phrase"
    with scenarios {
  works = """
    work: Quinces
    line: "Goods sold to Order", 1900; resold to Cy Roe, 1934; ["Sold to Order", 1936]; sold to Ben Keel, 1940 to 1960.
    work: Medlars
    line: Ada Vane, 1900; sold to possibly Ben Keel, 1930 to 1960.
    work: Pears
    line: Ada Vane, 1900; [sold to Roux, 1930]; Wexcombe Museum, 1960.
    """

  printed = """
    Quinces: DOCUMENTED
      May have had it then:
        1. Owner: Goods sold to Order
        2. Owner: resold to Cy Roe
        3. Dealer, not owner: Sold to Order
        4. Owner: Ben Keel

    Medlars: UNDOCUMENTED
      May have had it then:
        2. Owner: possibly Ben Keel
      No named owner between Ada Vane (entry 1) and today:
        certainly: 1933 to 1945
        possibly: 1933 to 1945

    Pears: UNCHECKED
      Its line can't be read.

    1 documented, 0 uncertain, 1 undocumented, 1 unchecked, 0 not yet made.
    """

  expect_printed("audit - '1933 to 1945'", works, printed, exit_code: 1)
}

test "a phrase that doesn't begin its entry is refused" with scenarios {
  works = """
    work: Limes
    line: Ada Vane, sold to Ben Keel, 1930 to 1960.
    work: Sloes
    line: Ada Vane, 1900; then by descent to private collection, 1930 to 1960.
    work: Haws
    line: Ada Vane, 1900; possibly Bequeathed to Ben Keel, 1930.
    work: Dates
    line: Ada Vane, 1900; sold to Ben Keel and given to Cy Roe, 1930.
    work: Olives
    line: Ada Vane, 1900; sold to given to Ben Keel, 1930.
    """

  printed = """
    Limes
      UNREADABLE: "sold to" must begin its entry, or be inside quotes

    Sloes
      UNREADABLE: "by descent to" must begin its entry, or be inside quotes

    Haws
      UNREADABLE: "bequeathed to" must begin its entry, or be inside quotes

    Dates
      UNREADABLE: "given to" must begin its entry, or be inside quotes

    Olives
      UNREADABLE: a name or a place is missing
    """

  expect_printed("timeline -", works, printed, exit_code: 1)
}

test "compare refuses a phrase in mid-entry, and offers a line that keeps one in quotes"
    with scenarios {
  works = """
    work: Limes
    line: Ada Vane, sold to Ben Keel, 1930.
    work: Lemons
    line: Capt. Ada Vane, "once sold to Order", 1900; "Goods given to Charity", 1910.
    """

  printed = """
    Limes
      The old reader finds:
        1. owner "Ada Vane" of "sold to Ben Keel", 1930, from an unknown source
      The new reader refuses the line: "sold to" must begin its entry, or be inside quotes

    Lemons
      Entry 1 differs.
        old: owner "Capt", undated, from an unknown source
        new: owner "Capt. Ada Vane" of "once sold to Order", 1900, from an unknown source
      Entry 2 differs.
        old: owner "Ada Vane" of "once sold to Order", 1900, from an unknown source
        new: owner "Goods given to Charity", 1910, by direct transfer
      Entry 3 differs.
        old: owner "Goods given to Charity", 1910, by direct transfer
        new: no such entry
      Both would agree on: "Capt. Ada Vane", "once sold to Order", 1900; "Goods given to Charity", 1910.
    """

  expect_printed("compare -", works, printed, exit_code: 1)
}

test "an outside loan that the line leaves no room for keeps the last hole" with scenarios {
  works = """
    work: Grapes
    line: Ada, 1900; Museum.
    exhibition: 1932 | Salon | Otto
    work: Melons
    line: Ada, 1900; [Roux, 1905]; Museum, after 1920.
    exhibition: 1950 | Salon | Otto
    work: Capers
    line: Museum, 1920.
    exhibition: 1920 to 1932 | Salon | Otto
    """

  printed = """
    Grapes: UNCERTAIN
      May have had it then:
        1. Owner: Ada
        2. Owner: Museum
      No named owner between Museum (entry 2) and today:
        possibly: 1933 to 1945
        lead: Otto lent it to Salon, 1932 (exhibition 1)

    Melons: UNCERTAIN
      May have had it then:
        1. Owner: Ada
        2. Dealer, not owner: Roux
        3. Owner: Museum
      No named owner between Museum (entry 3) and today:
        possibly: 1933 to 1945
        lead: Otto lent it to Salon, 1950 (exhibition 1)

    Capers: UNCERTAIN
      May have had it then:
        1. Owner: Museum
      No named owner between Museum (entry 1) and today:
        possibly: 1933 to 1945
        lead: Otto lent it to Salon, 1920 to 1932 (exhibition 1)

    0 documented, 3 uncertain, 0 undocumented, 0 unchecked, 0 not yet made.
    """

  expect_printed("audit - '1933 to 1945' --held-by Museum", works, printed, exit_code: 1)
}

test "an outside loan is measured from the owners who passed the work on unbroken" with scenarios {
  works = """
    work: Almonds
    line: Ada, 1900; Museum.
    exhibition: 1900 | Salon | Otto
    exhibition: 1932 | Salon | Private collection
    work: Damsons
    line: Ada, 1900; Private collection, 1905; Museum, around 1925.
    exhibition: 1928 | Salon | Otto
    work: Kiwis
    line: Ada, 1900. Museum, around 1925.
    exhibition: 1928 | Salon | Otto
    work: Cherries
    line: Ada, 1900; Museum, around 1925.
    exhibition: 1928 | Salon | Otto
    """

  printed = """
    Almonds: DOCUMENTED
      May have had it then:
        1. Owner: Ada
        2. Owner: Museum

    Damsons: DOCUMENTED
      May have had it then:
        3. Owner: Museum

    Kiwis: DOCUMENTED
      May have had it then:
        2. Owner: Museum

    Cherries: UNCERTAIN
      May have had it then:
        2. Owner: Museum
      No named owner between Museum (entry 2) and today:
        possibly: 1933 to 1945
        lead: Otto lent it to Salon, 1928 (exhibition 1)

    3 documented, 1 uncertain, 0 undocumented, 0 unchecked, 0 not yet made.
    """

  expect_printed("audit - '1933 to 1945' --held-by Museum", works, printed, exit_code: 1)
}

test "an owner's loans are his own, whichever apostrophe his name has" with scenarios {
  works = """
    work: Peaches
    line: O\u{2bc}Neil, 1900 to 1950.
    exhibition: 1920 | Salon | O'Neil
    exhibition: 1921 | Salon | O\u{2019}Neil
    exhibition: 1922 | Salon | ONeil
    exhibition: 1923 | Salon | O\u{2bb}Neil
    exhibition: 1924 | Salon | O\u{2b9}Neil
    exhibition: 1925 | Salon | O\u{b4}Neil
    exhibition: 1926 | Salon | O\u{60}Neil
    exhibition: 1927 | Salon | O\u{2032}Neil
    exhibition: 1928 | Salon | O\u{ff07}Neil
    """

  printed = """
    Peaches: DOCUMENTED
      May have had it then:
        1. Owner: O\u{2bc}Neil

    1 documented, 0 uncertain, 0 undocumented, 0 unchecked, 0 not yet made.
    """

  expect_printed("audit - '1933 to 1945'", works, printed)
}

test "case is ignored in Turkish names, and accents still count" with scenarios {
  works = """
    work: Apricots
    line: Ali, 1900; Yılmaz, 1930.
    exhibition: 1920 | Salon | ALİ
    exhibition: 1940 | Salon | YILMAZ
    exhibition: 1950 | Salon | Yilmaz
    work: Apples
    line: Ali, 1900 to 1950.
    exhibition: 1920 | Salon | Alí
    """

  printed = """
    Apricots: DOCUMENTED
      May have had it then:
        2. Owner: Yılmaz

    Apples: UNCHECKED
      Its records contradict each other.

    1 documented, 0 uncertain, 0 undocumented, 1 unchecked, 0 not yet made.
    """

  expect_printed("audit - '1933 to 1945' --held-by YILMAZ", works, printed, exit_code: 1)
}

test "a phrase doesn't settle a disputed semicolon" with scenarios {
  works = """
    work: Pears
    line: Ada Vane, 1900 to 1920; sold to Ben Keel, 2 May 1925 to 1950.
    """

  printed = """
    Pears
      Nothing is recorded before this.
      1. Owner: Ada Vane
         from   1900
         until  1920 DISPUTED
      ? The line has a semicolon here, but the date is disputed, so there may be a gap. It came by sale.
      2. Owner: Ben Keel
         from   2 May 1925 DISPUTED
         until  1950
      Nothing is recorded after this.
      CONTRADICTION: Ben Keel acquired it on 2 May 1925 (entry 2),
         but Ada Vane parted with it in 1920 (entry 1).
         The first can't be later than the second, because:
         - a direct transfer leaves no time in between
    """

  expect_printed("timeline -", works, printed, exit_code: 1)
}

test "a phrase doesn't close a gap, in a file with a comment and CR LF" with scenarios {
  works = """
    # An invented work.
    work: Figs
    line: Given to Ada Vane, around June 1920 to before 1930. Sold to Ben Keel, after 1940 to 1950.
    exhibition: 1935 | Winter Salon
    """

  printed = """
    Figs
      Nothing is recorded before this, except that it came by gift.
      1. Owner: Ada Vane
         from   between January 1920 and November 1920 (written: around June 1920)
         until  between 1920 and 1929 (written: before 1930)
                  not before 1920, since Ada Vane acquired it around June 1920 (entry 1)
      : GAP. Nothing records how it reached Ben Keel, except that it came by sale.
      :   certainly undocumented: 1930 to 1940
      :   possibly undocumented: 1920 to 1950
      2. Owner: Ben Keel
         from   between 1941 and 1950 (written: after 1940)
                  not after 1950, since Ben Keel parted with it in 1950 (entry 2)
         until  1950
      Nothing is recorded after this.
      Exhibition 1: Winter Salon, 1935
         No lender is named, so it narrows nothing.
         It falls in the gap before entry 2, and doesn't close it.
    """

  with_tool(() => {
    scenarios.write_file("works.txt", "{works}\n".replace("\n", "\r\n"))
    expect run_command("timeline works.txt") == CommandResult { stdout: "{printed}\n" }
  })
}

test "compare shows round brackets, two refusals, and a phrase if nothing else differs"
    with scenarios {
  works = """
    work: Plums
    line: Ada; (Roux).
    work: Sloes
    line: Ada;
    work: Haws
    line: Ada.Ben; sold to Cy; Cy
    """

  printed = """
    Plums
      Entry 2 differs.
        old: owner "(Roux)", undated, by direct transfer
        new: dealer "Roux", undated, by direct transfer
      Both would agree on: Ada; [Roux].

    Sloes
      The old reader refuses the line: an entry has no name
      The new reader refuses the line: a name or a place is missing

    Haws
      Entry 1 differs.
        old: owner "Ada.Ben", undated, from an unknown source
        new: owner "Ada", undated, from an unknown source
      Entry 2 differs.
        old: owner "sold to Cy", undated, by direct transfer
        new: owner "Ben", undated, from an unknown source
      Entry 3 differs.
        old: owner "Cy", undated, by direct transfer
        new: owner "Cy", undated, by direct transfer, by sale
      Entry 4 differs.
        old: no such entry
        new: owner "Cy", undated, by direct transfer
    """

  expect_printed("compare -", works, printed, exit_code: 1)
}

test "a second made: stops the audit before anything is printed" with scenarios {
  works = "work: Limes\nline: Ada Vane, 1900 to 1950.\nmade: 1899\nmade: 1900\n"
  with_tool(() => {
    expect run_command("audit - '1933 to 1945'", input: works) == CommandResult {
      exit_code: 2,
      stderr: "provenance: line 4: a work can have only one made:\n",
    }
  })
}

test "an odd apostrophe needs quotes, and a dealer's phrase is the last mistake reported"
    with scenarios {
  works = """
    work: Olives
    line: O\u{b4}Neil, 1900.
    work: Capers
    line: [sold to Roux, 1920s].
    work: Dates
    line: [sold to Roux, May, 1920].
    work: Lemons
    line: [sold to Roux, given to Ben].
    work: Melons
    line: sold to [Roux], 1920.
    """

  printed = """
    Olives
      UNREADABLE: a name or a place with digits or punctuation needs quotes around it: O\u{b4}Neil

    Capers
      UNREADABLE: these aren't dates, and such a place would need quotes: 1920s

    Dates
      UNREADABLE: "May" may be a place or part of the date, so rewrite the date or put that place in quotes

    Lemons
      UNREADABLE: "given to" must begin its entry, or be inside quotes

    Melons
      UNREADABLE: brackets have to enclose one whole entry: [Roux], 1920
    """

  expect_printed("timeline -", works, printed, exit_code: 1)
}

test "the audit's known limits give the answers that README.md warns of" with scenarios {
  works = """
    work: Quinces
    line: Ada, 1900; probably Ben, 1950.
    work: Medlars
    line: Ada, 1944 to 1960.
    made: around 1940
    work: Grapes
    line: Ada, 1900; [Roux, 1910 to 1912]; Ada, 1912 to 1950.
    exhibition: 1905 to 1920 | Salon | Ada
    work: Kiwis
    line: Ada, 1900 to 1950.
    exhibition: 1920 | Salon | ?
    """

  printed = """
    Quinces: DOCUMENTED
      May have had it then:
        1. Owner: Ada

    Medlars: UNDOCUMENTED
      May have had it then:
        1. Owner: Ada
      No named owner between its making and Ada (entry 1):
        certainly: 1935 to 1943
        possibly: 1935 to 1944

    Grapes: UNCHECKED
      Its records contradict each other.

    Kiwis: UNCHECKED
      Its records contradict each other.

    1 documented, 0 uncertain, 1 undocumented, 2 unchecked, 0 not yet made.
    """

  expect_printed("audit - '1933 to 1945'", works, printed, exit_code: 1)
}

test "a late loan is a lead for the last hole alone, even past an anonymous dealer" with scenarios {
  works = """
    work: Almonds
    line: Ada, 1900 to 1935. [Roux, 1938]; Museum, 1940.
    exhibition: 1936 | Winter Salon | Cy
    exhibition: 1950 | Spring Salon | Otto
    work: Damsons
    line: Ada, 1900; [Unknown, 1905]; Museum, around 1925.
    exhibition: 1928 | Salon | Otto
    """

  printed = """
    Almonds: UNDOCUMENTED
      May have had it then:
        1. Owner: Ada
        2. Dealer, not owner: Roux
        3. Owner: Museum
      No named owner between Ada (entry 1) and Museum (entry 3):
        certainly: 1936 to 1939
        possibly: 1935 to 1940
        lead: Cy lent it to Winter Salon, 1936 (exhibition 1)
      No named owner between Museum (entry 3) and today:
        possibly: 1940 to 1945
        lead: Otto lent it to Spring Salon, 1950 (exhibition 2)

    Damsons: UNCERTAIN
      May have had it then:
        3. Owner: Museum
      No named owner between Museum (entry 3) and today:
        possibly: 1933 to 1945
        lead: Otto lent it to Salon, 1928 (exhibition 1)

    0 documented, 1 uncertain, 1 undocumented, 0 unchecked, 0 not yet made.
    """

  expect_printed("audit - '1933 to 1945' --held-by Museum", works, printed, exit_code: 1)
}
