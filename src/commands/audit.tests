// Runs the audit command on a simulated machine.
import server/scenarios { CommandResult, run_command }
import ../main { expect_printed, with_tool }

test "an audit exits with 0 if nothing needs a look, even with no works" with scenarios {
  expect_printed(
    "audit - 1940",
    "",
    "0 documented, 0 uncertain, 0 undocumented, 0 unchecked, 0 not yet made.",
  )
  with_tool(() => {
    expect run_command("audit works 1910").exit_code == 0
    expect run_command("audit works 1930").exit_code == 1
    expect run_command("audit - 1910", input: "work: Figs\nline: Ada;").exit_code == 1
  })
}

test "a bad period prints nothing, and exits with 2" with scenarios {
  with_tool(() => {
    period = each("around 1940", "1945 to 1933", "until 1940", "-1940", "")
    result =
      run_command("audit - '{period}'", input: "work: Pears\nline: Ada Vane, 1900 to 1960.\n")
    expect result.exit_code == 2 and result.stdout == "" and result.stderr.contains("period")
  })
}

test "an audit prints no control characters" with scenarios {
  with_tool(() => {
    result = run_command("audit - 1940", input: "work: \x1b[2J\nline: \"Ada\x1b\"")
    expect result.stdout.contains("Owner: Ada") and not result.stdout.has(0x1b)
  })
}

// ---- Holes and leads

test "an audit measures holes by the narrowed dates" with scenarios {
  works = """
    work: Limes
    line: Ada Vane, around 1930 to 1960.
    work: Lemons
    line: Ada Vane, around 1930 to 1960.
    exhibition: 1932 | Winter Salon | Ada Vane
    work: Dates
    line: Ada Vane, 1900 to 2 May 1940. Ben Keel, 2 May 1940 to 1946.
    work: Haws
    line: Ada Vane, May 1935 to 1938. Ben Keel, 1939 to June 1944.
    """

  printed = """
    Limes: UNCERTAIN
      May have had it then:
        1. Owner: Ada Vane
      No named owner between its making and Ada Vane (entry 1):
        possibly: 1933 to 1935

    Lemons: DOCUMENTED
      May have had it then:
        1. Owner: Ada Vane

    Dates: UNCERTAIN
      May have had it then:
        1. Owner: Ada Vane
        2. Owner: Ben Keel
      No named owner between Ada Vane (entry 1) and Ben Keel (entry 2):
        possibly: 2 May 1940

    Haws: UNDOCUMENTED
      May have had it then:
        1. Owner: Ada Vane
        2. Owner: Ben Keel
      No named owner between its making and Ada Vane (entry 1):
        certainly: January 1933 to April 1935
        possibly: January 1933 to May 1935
      No named owner between Ada Vane (entry 1) and Ben Keel (entry 2):
        possibly: 1938 to 1939
      No named owner between Ben Keel (entry 2) and today:
        certainly: July 1944 to December 1945
        possibly: June 1944 to December 1945

    1 documented, 2 uncertain, 1 undocumented, 0 unchecked, 0 not yet made.
    """

  expect_printed("audit - '1933 to 1945'", works, printed, exit_code: 1)
}

test "a dealer after a gap doesn't cover a hole, and an outside lender is a lead" with scenarios {
  works = """
    work: Pears
    line: Ada Vane, Ghent, 1900 to 1934. [Roux, Paris, 1936 to 1950]; Ben Keel, 1950 to 1970.
    exhibition: 1942 | Winter Salon | Otto Frey
    exhibition: 1948 | Spring Salon | Cy Orsk
    exhibition: 1940 | Autumn Salon | Private collection
    exhibition: 1941 | Summer Salon | Roux
    work: Figs
    line: Ada Vane, 1900; [Roux, 1935 to 1936]; Ben Keel, around 1938 to 1960.
    work: Plums
    line: Ada Vane, 1900 to 1920. Ben Keel, 1950 to 1960.
    work: Sloes
    line: [Roux, 1930 to 1950].
    """

  printed = """
    Pears: UNDOCUMENTED
      May have had it then:
        1. Owner: Ada Vane, Ghent
        2. Dealer, not owner: Roux, Paris
      No named owner between Ada Vane (entry 1) and Ben Keel (entry 3):
        certainly: 1935 to 1945
        possibly: 1934 to 1945
        lead: Otto Frey lent it to Winter Salon, 1942 (exhibition 1)

    Figs: DOCUMENTED
      May have had it then:
        1. Owner: Ada Vane
        2. Dealer, not owner: Roux
        3. Owner: Ben Keel

    Plums: UNDOCUMENTED
      No named owner between Ada Vane (entry 1) and Ben Keel (entry 2):
        certainly: 1933 to 1945
        possibly: 1933 to 1945

    Sloes: UNDOCUMENTED
      May have had it then:
        1. Dealer, not owner: Roux
      No named owner between its making and today:
        certainly: 1933 to 1945
        possibly: 1933 to 1945

    1 documented, 0 uncertain, 3 undocumented, 0 unchecked, 0 not yet made.
    """

  expect_printed("audit - '1933 to 1945'", works, printed, exit_code: 1)
}

test "an anonymous or doubted owner leaves a hole" with scenarios {
  works = """
    work: Medlars
    line: Ada Vane, 1900 to 1935; Private collection, Paris; Ben Keel, 1950 to 1960.
    exhibition: 1944 to 1946 | Winter Salon | Otto Frey
    work: Quinces
    line: Ada Vane, 1900; Probably Cy Roe, 1936; Ben Keel, 1940 to 1960.
    exhibition: 1938 | Spring Salon | Cy Roe
    work: Olives
    line: Unknown, 1900; Vane private collection, 1920 to 1960.
    """

  printed = """
    Medlars: UNDOCUMENTED
      May have had it then:
        1. Owner: Ada Vane
        2. Owner: Private collection, Paris
      No named owner between Ada Vane (entry 1) and Ben Keel (entry 3):
        certainly: 1936 to 1945
        possibly: 1935 to 1945
        lead: Otto Frey lent it to Winter Salon, 1944 to 1946 (exhibition 1)

    Quinces: UNDOCUMENTED
      May have had it then:
        1. Owner: Ada Vane
        2. Owner: Probably Cy Roe
        3. Owner: Ben Keel
      No named owner between Ada Vane (entry 1) and Ben Keel (entry 3):
        certainly: 1937 to 1939
        possibly: 1936 to 1940
        lead: Cy Roe lent it to Spring Salon, 1938 (exhibition 1)

    Olives: DOCUMENTED
      May have had it then:
        2. Owner: Vane private collection

    1 documented, 0 uncertain, 2 undocumented, 0 unchecked, 0 not yet made.
    """

  expect_printed("audit - '1933 to 1945'", works, printed, exit_code: 1)
}

test "the audit's known limits give the answers that README.md warns of" with scenarios {
  works = """
    work: Quinces
    line: Ada, 1900; probably Ben, 1950.
    work: Medlars
    line: Ada, 1944 to 1960.
    made: around 1940
    work: Grapes
    line: Ada, 1900; [Roux, 1910 to 1912]; Ada, 1912 to 1950.
    exhibition: 1905 to 1920 | Salon | Ada
    work: Kiwis
    line: Ada, 1900 to 1950.
    exhibition: 1920 | Salon | ?
    """

  printed = """
    Quinces: DOCUMENTED
      May have had it then:
        1. Owner: Ada

    Medlars: UNDOCUMENTED
      May have had it then:
        1. Owner: Ada
      No named owner between its making and Ada (entry 1):
        certainly: 1935 to 1943
        possibly: 1935 to 1944

    Grapes: UNCHECKED
      Its records contradict each other.

    Kiwis: UNCHECKED
      Its records contradict each other.

    1 documented, 0 uncertain, 1 undocumented, 2 unchecked, 0 not yet made.
    """

  expect_printed("audit - '1933 to 1945'", works, printed, exit_code: 1)
}

// ---- Works that are unchecked or not yet made

test "an unchecked work is given the first reason that applies" with scenarios {
  works = """
    work: Peaches
    line: Ben Roe, circa, 1920.
    made: 1960
    work: Apricots
    line: Ada Vane, 1800 to 1819; Ben Keel, 1826 to 1960.
    work: Apples
    line: Ada Vane, 1900 to 1960.
    exhibition: 1940 | Winter Salon | Otto Frey
    work: Mangoes
    line: Ada Vane, 1940 to 1970.
    made: 1960
    work: Guavas
    line: Ben Keel, 1950 to 1960.
    made: 1941
    """

  printed = """
    Peaches: UNCHECKED
      Its line can't be read.

    Apricots: UNCHECKED
      Its records contradict each other.

    Apples: UNCHECKED
      Its records contradict each other.

    Mangoes: UNCHECKED
      It has a record from before it was made.

    Guavas: UNDOCUMENTED
      No named owner between its making and Ben Keel (entry 1):
        certainly: 1941 to 1945
        possibly: 1941 to 1945

    0 documented, 0 uncertain, 1 undocumented, 4 unchecked, 0 not yet made.
    """

  expect_printed("audit - '1933 to 1945'", works, printed, exit_code: 1)
}

test "a work that's not yet made needs no look" with scenarios {
  works = """
    work: Kiwis
    line: Ben Keel, 1970 to 1980.
    made: around 1960
    work: Cherries
    line: Ada Vane, 1930 to 1950.
    exhibition: 1935 | Winter Salon | Ada Vane
    made: before 1930
    """

  printed = """
    Kiwis: NOT YET MADE

    Cherries: DOCUMENTED
      May have had it then:
        1. Owner: Ada Vane

    1 documented, 0 uncertain, 0 undocumented, 0 unchecked, 1 not yet made.
    """

  expect_printed("audit - 'May 1940'", works, printed)
}

test "a second made: stops the audit before anything is printed" with scenarios {
  works = "work: Limes\nline: Ada Vane, 1900 to 1950.\nmade: 1899\nmade: 1900\n"
  with_tool(() => {
    expect run_command("audit - '1933 to 1945'", input: works) == CommandResult {
      exit_code: 2,
      stderr: "provenance: line 4: a work can have only one made:\n",
    }
  })
}

// ---- Names and phrases

test "an owner's loans are his own, whichever apostrophe his name has" with scenarios {
  works = """
    work: Peaches
    line: O\u{2bc}Neil, 1900 to 1950.
    exhibition: 1920 | Salon | O'Neil
    exhibition: 1921 | Salon | O\u{2019}Neil
    exhibition: 1922 | Salon | ONeil
    exhibition: 1923 | Salon | O\u{2bb}Neil
    exhibition: 1924 | Salon | O\u{2b9}Neil
    exhibition: 1925 | Salon | O\u{b4}Neil
    exhibition: 1926 | Salon | O\u{60}Neil
    exhibition: 1927 | Salon | O\u{2032}Neil
    exhibition: 1928 | Salon | O\u{ff07}Neil
    """

  printed = """
    Peaches: DOCUMENTED
      May have had it then:
        1. Owner: O\u{2bc}Neil

    1 documented, 0 uncertain, 0 undocumented, 0 unchecked, 0 not yet made.
    """

  expect_printed("audit - '1933 to 1945'", works, printed)
}

test "case is ignored in Turkish names, and accents still count" with scenarios {
  works = """
    work: Apricots
    line: Ali, 1900; Yılmaz, 1930.
    exhibition: 1920 | Salon | ALİ
    exhibition: 1940 | Salon | YILMAZ
    exhibition: 1950 | Salon | Yilmaz
    work: Apples
    line: Ali, 1900 to 1950.
    exhibition: 1920 | Salon | Alí
    """

  printed = """
    Apricots: DOCUMENTED
      May have had it then:
        2. Owner: Yılmaz

    Apples: UNCHECKED
      Its records contradict each other.

    1 documented, 0 uncertain, 0 undocumented, 1 unchecked, 0 not yet made.
    """

  expect_printed("audit - '1933 to 1945' --held-by YILMAZ", works, printed, exit_code: 1)
}

test "a name is audited without its phrase" with scenarios {
  works = """
    work: Quinces
    line: Ada Vane, 1900; by descent to private collection, 1930; given to Wexcombe Museum, 1960.
    work: Medlars
    line: Ada Vane, 1900; by descent to Ben Vane, 1930; sold to Cy Roe, 1960.
    exhibition: 1935 | Winter Salon | Ben Vane
    work: Sloes
    line: Ada Vane, 1900; bequeathed to Wexcombe Museum, 1920.
    """

  printed = """
    Quinces: UNDOCUMENTED
      May have had it then:
        2. Owner: private collection
      No named owner between Ada Vane (entry 1) and Wexcombe Museum (entry 3):
        certainly: 1933 to 1945
        possibly: 1933 to 1945

    Medlars: DOCUMENTED
      May have had it then:
        2. Owner: Ben Vane

    Sloes: DOCUMENTED
      May have had it then:
        2. Owner: Wexcombe Museum

    2 documented, 0 uncertain, 1 undocumented, 0 unchecked, 0 not yet made.
    """

  expect_printed("audit - '1933 to 1945' --held-by 'Wexcombe Museum'", works, printed, exit_code: 1)
}

test "a sale to a dealer is unchecked, but an owner after a dealer may have a phrase"
    with scenarios {
  works = """
    work: Quinces
    line: "Goods sold to Order", 1900; resold to Cy Roe, 1934; ["Sold to Order", 1936]; sold to Ben Keel, 1940 to 1960.
    work: Medlars
    line: Ada Vane, 1900; sold to possibly Ben Keel, 1930 to 1960.
    work: Pears
    line: Ada Vane, 1900; [sold to Roux, 1930]; Wexcombe Museum, 1960.
    """

  printed = """
    Quinces: DOCUMENTED
      May have had it then:
        1. Owner: Goods sold to Order
        2. Owner: resold to Cy Roe
        3. Dealer, not owner: Sold to Order
        4. Owner: Ben Keel

    Medlars: UNDOCUMENTED
      May have had it then:
        2. Owner: possibly Ben Keel
      No named owner between Ada Vane (entry 1) and today:
        certainly: 1933 to 1945
        possibly: 1933 to 1945

    Pears: UNCHECKED
      Its line can't be read.

    1 documented, 0 uncertain, 1 undocumented, 1 unchecked, 0 not yet made.
    """

  expect_printed("audit - '1933 to 1945'", works, printed, exit_code: 1)
}

// ---- --held-by

test "--held-by drops the hole after the current owner, unless it has a lead" with scenarios {
  works = """
    work: Grapes
    line: Ada Vane, 1900; Wexcombe Museum, 1920.
    work: Melons
    line: Ada Vane, 1900; Wexcombe Museum, 1920.
    exhibition: 1940 | Winter Salon | Otto Frey
    work: Capers
    line: Wexcombe Museum, 1920 to 1940.
    work: Almonds
    line: Ada Vane, 1900; [Wexcombe Museum, 1920].
    work: Damsons
    line: Wexcombe Museum, 1900; Ben Keel, 1920.
    """

  printed = """
    Grapes: DOCUMENTED
      May have had it then:
        2. Owner: Wexcombe Museum

    Melons: UNCERTAIN
      May have had it then:
        2. Owner: Wexcombe Museum
      No named owner between Wexcombe Museum (entry 2) and today:
        possibly: 1933 to 1945
        lead: Otto Frey lent it to Winter Salon, 1940 (exhibition 1)

    Capers: UNDOCUMENTED
      May have had it then:
        1. Owner: Wexcombe Museum
      No named owner between Wexcombe Museum (entry 1) and today:
        certainly: 1941 to 1945
        possibly: 1940 to 1945

    Almonds: UNCERTAIN
      May have had it then:
        1. Owner: Ada Vane
        2. Dealer, not owner: Wexcombe Museum
      No named owner between Ada Vane (entry 1) and today:
        possibly: 1933 to 1945

    Damsons: UNCERTAIN
      May have had it then:
        2. Owner: Ben Keel
      No named owner between Ben Keel (entry 2) and today:
        possibly: 1933 to 1945

    1 documented, 3 uncertain, 1 undocumented, 0 unchecked, 0 not yet made.
    """

  expect_printed("audit - '1933 to 1945' --held-by 'WEXCOMBE MUSEUM'", works, printed, exit_code: 1)
}

test "a late loan keeps the last hole" with scenarios {
  works = """
    work: Grapes
    line: Wexcombe Museum, 1920.
    exhibition: 1932 | Winter Salon | Otto Frey
    exhibition: 1946 | Spring Salon | Ida Roe
    work: Melons
    line: Wexcombe Museum, around 1925.
    exhibition: 1930 | Winter Salon | Otto Frey
    exhibition: 1950 | Spring Salon | Private collection
    work: Capers
    line: Ada Vane, 1900; Wexcombe Museum, 1950.
    exhibition: 1960 | Winter Salon | Otto Frey
    """

  printed = """
    Grapes: UNCERTAIN
      May have had it then:
        1. Owner: Wexcombe Museum
      No named owner between Wexcombe Museum (entry 1) and today:
        possibly: 1933 to 1945
        lead: Otto Frey lent it to Winter Salon, 1932 (exhibition 1)
        lead: Ida Roe lent it to Spring Salon, 1946 (exhibition 2)

    Melons: DOCUMENTED
      May have had it then:
        1. Owner: Wexcombe Museum

    Capers: DOCUMENTED
      May have had it then:
        1. Owner: Ada Vane

    2 documented, 1 uncertain, 0 undocumented, 0 unchecked, 0 not yet made.
    """

  expect_printed("audit - '1933 to 1945' --held-by 'Wexcombe Museum'", works, printed, exit_code: 1)
}

test "a loan is late whenever the line leaves no room for its lender" with scenarios {
  works = """
    work: Grapes
    line: Ada, 1900; Museum.
    exhibition: 1932 | Salon | Otto
    work: Melons
    line: Ada, 1900; [Roux, 1905]; Museum, after 1920.
    exhibition: 1950 | Salon | Otto
    work: Capers
    line: Museum, 1920.
    exhibition: 1920 to 1932 | Salon | Otto
    """

  printed = """
    Grapes: UNCERTAIN
      May have had it then:
        1. Owner: Ada
        2. Owner: Museum
      No named owner between Museum (entry 2) and today:
        possibly: 1933 to 1945
        lead: Otto lent it to Salon, 1932 (exhibition 1)

    Melons: UNCERTAIN
      May have had it then:
        1. Owner: Ada
        2. Dealer, not owner: Roux
        3. Owner: Museum
      No named owner between Museum (entry 3) and today:
        possibly: 1933 to 1945
        lead: Otto lent it to Salon, 1950 (exhibition 1)

    Capers: UNCERTAIN
      May have had it then:
        1. Owner: Museum
      No named owner between Museum (entry 1) and today:
        possibly: 1933 to 1945
        lead: Otto lent it to Salon, 1920 to 1932 (exhibition 1)

    0 documented, 3 uncertain, 0 undocumented, 0 unchecked, 0 not yet made.
    """

  expect_printed("audit - '1933 to 1945' --held-by Museum", works, printed, exit_code: 1)
}

test "a late loan is measured from the owners who passed the work on unbroken" with scenarios {
  works = """
    work: Almonds
    line: Ada, 1900; Museum.
    exhibition: 1900 | Salon | Otto
    exhibition: 1932 | Salon | Private collection
    work: Damsons
    line: Ada, 1900; Private collection, 1905; Museum, around 1925.
    exhibition: 1928 | Salon | Otto
    work: Kiwis
    line: Ada, 1900. Museum, around 1925.
    exhibition: 1928 | Salon | Otto
    work: Cherries
    line: Ada, 1900; Museum, around 1925.
    exhibition: 1928 | Salon | Otto
    """

  printed = """
    Almonds: DOCUMENTED
      May have had it then:
        1. Owner: Ada
        2. Owner: Museum

    Damsons: DOCUMENTED
      May have had it then:
        3. Owner: Museum

    Kiwis: DOCUMENTED
      May have had it then:
        2. Owner: Museum

    Cherries: UNCERTAIN
      May have had it then:
        2. Owner: Museum
      No named owner between Museum (entry 2) and today:
        possibly: 1933 to 1945
        lead: Otto lent it to Salon, 1928 (exhibition 1)

    3 documented, 1 uncertain, 0 undocumented, 0 unchecked, 0 not yet made.
    """

  expect_printed("audit - '1933 to 1945' --held-by Museum", works, printed, exit_code: 1)
}

test "a late loan is a lead for the last hole alone, even past an anonymous dealer" with scenarios {
  works = """
    work: Almonds
    line: Ada, 1900 to 1935. [Roux, 1938]; Museum, 1940.
    exhibition: 1936 | Winter Salon | Cy
    exhibition: 1950 | Spring Salon | Otto
    work: Damsons
    line: Ada, 1900; [Unknown, 1905]; Museum, around 1925.
    exhibition: 1928 | Salon | Otto
    """

  printed = """
    Almonds: UNDOCUMENTED
      May have had it then:
        1. Owner: Ada
        2. Dealer, not owner: Roux
        3. Owner: Museum
      No named owner between Ada (entry 1) and Museum (entry 3):
        certainly: 1936 to 1939
        possibly: 1935 to 1940
        lead: Cy lent it to Winter Salon, 1936 (exhibition 1)
      No named owner between Museum (entry 3) and today:
        possibly: 1940 to 1945
        lead: Otto lent it to Spring Salon, 1950 (exhibition 2)

    Damsons: UNCERTAIN
      May have had it then:
        3. Owner: Museum
      No named owner between Museum (entry 3) and today:
        possibly: 1933 to 1945
        lead: Otto lent it to Salon, 1928 (exhibition 1)

    0 documented, 1 uncertain, 1 undocumented, 0 unchecked, 0 not yet made.
    """

  expect_printed("audit - '1933 to 1945' --held-by Museum", works, printed, exit_code: 1)
}
