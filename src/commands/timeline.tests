// Runs the timeline command on a simulated machine.
import server/scenarios { CommandResult, run_command }
import ../main { expect_printed, with_tool }

test "timeline exits with 1 for a contradiction or a bad line, but not for a gap" with scenarios {
  with_tool(() => {
    expect run_command("timeline -", input: "work: Figs\nline: Ada. Ben.").exit_code == 0
    expect run_command("timeline -", input: "work: Figs\nline: Ada, 1920 to 1910").exit_code == 1

    mixed = run_command("timeline -", input: "work: Figs\nline: Ada;\nwork: Pears\nline: Ben")
    expect mixed.exit_code == 1
    expect mixed.stdout.starts_with("Figs\n  UNREADABLE: a name or a place is missing\n\nPears\n")
    expect mixed.stdout.contains("1. Owner: Ben")
  })
}

// ---- Abbreviations

test "a title isn't an owner, so its bearer's loan is no contradiction" with scenarios {
  works = """
    work: Pears
    line: Ada Vane, 1880; Capt. John Keel, London, 1900; Ben Roe, 1920 to 1930.
    exhibition: 1910 | Winter Salon | Capt. John Keel
    """

  printed = """
    Pears
      Nothing is recorded before this.
      1. Owner: Ada Vane
         from   1880
         until  1900 (no date is written)
                  since Capt. John Keel acquired it in 1900 (entry 2)
      | direct transfer
      2. Owner: Capt. John Keel, London
         from   1900
         until  1920 (no date is written)
                  since Ben Roe acquired it in 1920 (entry 3)
      | direct transfer
      3. Owner: Ben Roe
         from   1920
         until  1930
      Nothing is recorded after this.
      Exhibition 1: Winter Salon, 1910
         Lent by Capt. John Keel (entry 2).
    """

  expect_printed("timeline -", works, printed)
}

test "titles can follow each other, and begin a dealer's name or a place" with scenarios {
  works = """
    work: Figs
    line: Rt. Hon. Wm. Keel, Mt. Vernon, 1900 to 1910. [Messrs. Roux, 1920 to 1921]; Lt.-Col. Ben Roe, 1921 to 1930.
    """

  printed = """
    Figs
      Nothing is recorded before this.
      1. Owner: Rt. Hon. Wm. Keel, Mt. Vernon
         from   1900
         until  1910
      : GAP. Nothing records how it reached Messrs. Roux.
      :   certainly undocumented: 1911 to 1919
      :   possibly undocumented: 1910 to 1920
      2. Dealer, not owner: Messrs. Roux
         from   1920
         until  1921
         The line doesn't say who owned it then.
      | direct transfer
      3. Owner: Lt.-Col. Ben Roe
         from   1921
         until  1930
      Nothing is recorded after this.
    """

  expect_printed("timeline -", works, printed)
}

test "a title or a suffix in mid-name is refused" with scenarios {
  works = """
    work: Limes
    line: Ada Hon. Ben Roe, 1950.
    work: Dates
    line: Ada Vane; John Keel Esq. Ben Roe, 1950.
    """

  printed = """
    Limes
      UNREADABLE: the full stop in "Hon." may or may not be a gap, so put that name or place in quotes

    Dates
      UNREADABLE: the full stop in "Esq." may or may not be a gap, so put that name or place in quotes
    """

  expect_printed("timeline -", works, printed, exit_code: 1)
}

test "a quoted title is a whole name" with scenarios {
  works = """
    work: Cherries
    line: "Col", 1900 to 1910; "Gen". Ben Roe, 1930 to 1940.
    """

  printed = """
    Cherries
      Nothing is recorded before this.
      1. Owner: Col
         from   1900
         until  1910
      | direct transfer
      2. Owner: Gen
         from   1910 (no date is written)
                  since Col parted with it in 1910 (entry 1)
         until  between 1910 and 1930 (no date is written)
                  not before 1910, since Col parted with it in 1910 (entry 1)
                  not after 1930, since Ben Roe acquired it in 1930 (entry 3)
      : GAP. Nothing records how it reached Ben Roe.
      :   possibly undocumented: 1910 to 1930
      3. Owner: Ben Roe
         from   1930
         until  1940
      Nothing is recorded after this.
    """

  expect_printed("timeline -", works, printed)
}

test "a full stop before a comma belongs to its word" with scenarios {
  works = """
    work: Plums
    line: John Keel Esq., Cambridge, Mass., 1900 to 1910.
    """

  printed = """
    Plums
      Nothing is recorded before this.
      1. Owner: John Keel Esq., Cambridge, Mass.
         from   1900
         until  1910
      Nothing is recorded after this.
    """

  expect_printed("timeline -", works, printed)
}

test "a full stop before a semicolon, a bracket or a gap belongs to its word" with scenarios {
  works = """
    work: Quinces
    line: Ada Vane, Hartford, Conn.; [Roux Succ.]; Ben Roe, Salem, Mass.. Cy Frey, Kent. Dee Orsk.
    """

  printed = """
    Quinces
      Nothing is recorded before this.
      1. Owner: Ada Vane, Hartford, Conn.
         from   unknown
         until  unknown
      | direct transfer
      2. Dealer, not owner: Roux Succ.
         from   unknown
         until  unknown
         By the line, Ada Vane (entry 1) still owned it.
      | direct transfer
      3. Owner: Ben Roe, Salem, Mass.
         from   unknown
         until  unknown
      : GAP. Nothing records how it reached Cy Frey.
      :   possibly undocumented: any time
      4. Owner: Cy Frey, Kent
         from   unknown
         until  unknown
      : GAP. Nothing records how it reached Dee Orsk.
      :   possibly undocumented: any time
      5. Owner: Dee Orsk
         from   unknown
         until  unknown
      Nothing is recorded after this.
    """

  expect_printed("timeline -", works, printed)
}

test "an S after an ampersand is an initial, and not a possessive" with scenarios {
  works = """
    work: Almonds
    line: Ada Vane; P.&S. Roux, 1920.
    """

  printed = """
    Almonds
      UNREADABLE: the full stop in "&S." may or may not be a gap, so put that name or place in quotes
    """

  expect_printed("timeline -", works, printed, exit_code: 1)
}

// ---- Fields that aren't places

test "a father's loan doesn't narrow the dates of his son" with scenarios {
  works = """
    work: Damsons
    line: John Keel, 1900; John Keel, Jr., London, around 1930 to 1960.
    exhibition: 1928 | Winter Salon | John Keel
    exhibition: 1933 | Spring Salon | John Keel Jr.
    """

  printed = """
    Damsons
      Nothing is recorded before this.
      1. Owner: John Keel
         from   1900
         until  between 1928 and 1933 (no date is written)
                  not before 1928, since John Keel lent it to Winter Salon in 1928 (exhibition 1)
                  not after 1933, since John Keel Jr. lent it to Spring Salon in 1933 (exhibition 2)
      | direct transfer
      2. Owner: John Keel, Jr., London
         from   between 1928 and 1933 (written: around 1930)
                  not before 1928, since John Keel lent it to Winter Salon in 1928 (exhibition 1)
                  not after 1933, since John Keel Jr. lent it to Spring Salon in 1933 (exhibition 2)
         until  1960
      Nothing is recorded after this.
      Exhibition 1: Winter Salon, 1928
         Lent by John Keel (entry 1).
      Exhibition 2: Spring Salon, 1933
         Lent by John Keel Jr. (entry 2).
    """

  expect_printed("timeline -", works, printed)
}

test "a place that may be part of the date is refused" with scenarios {
  works = """
    work: Olives
    line: Ada Vane, 1900; Ben Roe, circa, 1920.
    work: Capers
    line: Ada Vane, 1900; [Roux, Paris, May, 1920].
    """

  printed = """
    Olives
      UNREADABLE: "circa" may be a place or part of the date, so rewrite the date or put that place in quotes

    Capers
      UNREADABLE: "May" may be a place or part of the date, so rewrite the date or put that place in quotes
    """

  expect_printed("timeline -", works, printed, exit_code: 1)
}

// ---- Lenders

test "digits tell one lender from another" with scenarios {
  works = """
    work: Grapes
    line: "Studio 54", 1900. Ben Roe, 1950 to 1960.
    exhibition: 1942 | Winter Salon | Studio 45
    """

  printed = """
    Grapes
      Nothing is recorded before this.
      1. Owner: Studio 54
         from   1900
         until  between 1900 and 1950 (no date is written)
                  not before 1900, since Studio 54 acquired it in 1900 (entry 1)
                  not after 1950, since Ben Roe acquired it in 1950 (entry 2)
      : GAP. Nothing records how it reached Ben Roe.
      :   possibly undocumented: 1900 to 1950
      2. Owner: Ben Roe
         from   1950
         until  1960
      Nothing is recorded after this.
      Exhibition 1: Winter Salon, 1942
         Lent by Studio 45, who isn't in the line, so it narrows nothing.
    """

  expect_printed("timeline -", works, printed)
}

test "an anonymous loan doesn't shorten a gap" with scenarios {
  works = """
    work: Medlars
    line: Private collection, Paris, 1900. Ben Roe, 1950 to 1960.
    exhibition: 1942 | Winter Salon | Private collection
    """

  printed = """
    Medlars
      Nothing is recorded before this.
      1. Owner: Private collection, Paris
         from   1900
         until  between 1900 and 1950 (no date is written)
                  not before 1900, since Private collection acquired it in 1900 (entry 1)
                  not after 1950, since Ben Roe acquired it in 1950 (entry 2)
      : GAP. Nothing records how it reached Ben Roe.
      :   possibly undocumented: 1900 to 1950
      2. Owner: Ben Roe
         from   1950
         until  1960
      Nothing is recorded after this.
      Exhibition 1: Winter Salon, 1942
         Lent by Private collection, who isn't identified, so it narrows nothing.
    """

  expect_printed("timeline -", works, printed)
}

test "an anonymous loan is placed like one with no lender" with scenarios {
  works = """
    work: Sloes
    line: Anonymous, 1900 to 1920. Vane private collection, around 1950 to 1970.
    exhibition: 1930 | Winter Salon | ANONYMOUS
    exhibition: 1960 | Spring Salon | Private Collection, Lyon
    exhibition: 1948 | Autumn Salon | Vane private collection
    """

  printed = """
    Sloes
      Nothing is recorded before this.
      1. Owner: Anonymous
         from   1900
         until  1920
      : GAP. Nothing records how it reached Vane private collection.
      :   certainly undocumented: 1921 to 1944
      :   possibly undocumented: 1920 to 1948
      2. Owner: Vane private collection
         from   between 1945 and 1948 (written: around 1950)
                  not after 1948, since Vane private collection lent it to Autumn Salon in 1948 (exhibition 3)
         until  1970
      Nothing is recorded after this.
      Exhibition 1: Winter Salon, 1930
         Lent by ANONYMOUS, who isn't identified, so it narrows nothing.
         It falls in the gap before entry 2, and doesn't close it.
      Exhibition 2: Spring Salon, 1960
         Lent by Private Collection, Lyon, who isn't identified, so it narrows nothing.
      Exhibition 3: Autumn Salon, 1948
         Lent by Vane private collection (entry 2).
    """

  expect_printed("timeline -", works, printed)
}

test "an anonymous owner matches no lender, and accounts for no exhibition" with scenarios {
  works = """
    work: Rosehips
    line: Ada Vane, 1900 to 1930; "Private collection, Paris", 1930 to 1950; Ben Keel, 1950 to 1960.
    made: 1899
    exhibition: 1940 | Winter Salon | Otto Frey
    exhibition: 1942 | Spring Salon | Private collection (Paris)
    exhibition: 1955 | Autumn Salon | Otto Frey
    """

  printed = """
    Rosehips
      Nothing is recorded before this.
      1. Owner: Ada Vane
         from   1900
         until  1930
      | direct transfer
      2. Owner: Private collection, Paris
         from   1930
         until  1950
      | direct transfer
      3. Owner: Ben Keel
         from   1950
         until  1960
      Nothing is recorded after this.
      Exhibition 1: Winter Salon, 1940
         Lent by Otto Frey, who isn't in the line, so it narrows nothing.
      Exhibition 2: Spring Salon, 1942
         Lent by Private collection (Paris), who isn't in the line, so it narrows nothing.
      Exhibition 3: Autumn Salon, 1955
         Lent by Otto Frey, who isn't in the line, so it narrows nothing.
         CONTRADICTION: the line accounts for that time without this lender (entry 3).
    """

  expect_printed("timeline -", works, printed, exit_code: 1)
}

test "a loan can span two entries of its lender, but not a gap" with scenarios {
  works = """
    work: Lemons
    line: [Roux, 1900 to 1910]; Roux, 1910 to 1920.
    exhibition: 1909 to 1911 | Winter Salon | Roux
    work: Melons
    line: [Roux, 1900 to 1910]. Roux, 1910 to 1920.
    exhibition: 1909 to 1911 | Winter Salon | Roux
    """

  printed = """
    Lemons
      Nothing is recorded before this.
      1. Dealer, not owner: Roux
         from   1900
         until  1910
         The line doesn't say who owned it then.
      | direct transfer
      2. Owner: Roux
         from   1910
         until  1920
      Nothing is recorded after this.
      Exhibition 1: Winter Salon, 1909 to 1911
         Lent by Roux, who has more than one entry, so it narrows nothing.

    Melons
      Nothing is recorded before this.
      1. Dealer, not owner: Roux
         from   1900
         until  1910
         The line doesn't say who owned it then.
      : GAP. Nothing records how it reached Roux.
      :   possibly undocumented: 1910
      2. Owner: Roux
         from   1910
         until  1920
      Nothing is recorded after this.
      Exhibition 1: Winter Salon, 1909 to 1911
         Lent by Roux, who has more than one entry, so it narrows nothing.
         CONTRADICTION: none of this lender's entries covers that time.
    """

  expect_printed("timeline -", works, printed, exit_code: 1)
}

// ---- Phrases

test "each phrase is printed above its entry" with scenarios {
  works = """
    work: Plums
    line: Ada Vane, 1900; sold to Dr. T. Vell, Ghent, 1910; Given to "John D. Keel", 1920; bequeathed to Wexcombe Museum, 1930 to 1940.
    """

  printed = """
    Plums
      Nothing is recorded before this.
      1. Owner: Ada Vane
         from   1900
         until  1910 (no date is written)
                  since Dr. T. Vell acquired it in 1910 (entry 2)
      | direct transfer, by sale
      2. Owner: Dr. T. Vell, Ghent
         from   1910
         until  1920 (no date is written)
                  since John D. Keel acquired it in 1920 (entry 3)
      | direct transfer, by gift
      3. Owner: John D. Keel
         from   1920
         until  1930 (no date is written)
                  since Wexcombe Museum acquired it in 1930 (entry 4)
      | direct transfer, by bequest
      4. Owner: Wexcombe Museum
         from   1930
         until  1940
      Nothing is recorded after this.
    """

  expect_printed("timeline -", works, printed)
}

test "a phrase doesn't settle a disputed semicolon" with scenarios {
  works = """
    work: Pears
    line: Ada Vane, 1900 to 1920; sold to Ben Keel, 2 May 1925 to 1950.
    """

  printed = """
    Pears
      Nothing is recorded before this.
      1. Owner: Ada Vane
         from   1900
         until  1920 DISPUTED
      ? The line has a semicolon here, but the date is disputed, so there may be a gap. It came by sale.
      2. Owner: Ben Keel
         from   2 May 1925 DISPUTED
         until  1950
      Nothing is recorded after this.
      CONTRADICTION: Ben Keel acquired it on 2 May 1925 (entry 2),
         but Ada Vane parted with it in 1920 (entry 1).
         The first can't be later than the second, because:
         - a direct transfer leaves no time in between
    """

  expect_printed("timeline -", works, printed, exit_code: 1)
}

test "a phrase doesn't close a gap, in a file with a comment and CR LF" with scenarios {
  works = """
    # An invented work.
    work: Figs
    line: Given to Ada Vane, around June 1920 to before 1930. Sold to Ben Keel, after 1940 to 1950.
    exhibition: 1935 | Winter Salon
    """

  printed = """
    Figs
      Nothing is recorded before this, except that it came by gift.
      1. Owner: Ada Vane
         from   between January 1920 and November 1920 (written: around June 1920)
         until  between 1920 and 1929 (written: before 1930)
                  not before 1920, since Ada Vane acquired it around June 1920 (entry 1)
      : GAP. Nothing records how it reached Ben Keel, except that it came by sale.
      :   certainly undocumented: 1930 to 1940
      :   possibly undocumented: 1920 to 1950
      2. Owner: Ben Keel
         from   between 1941 and 1950 (written: after 1940)
                  not after 1950, since Ben Keel parted with it in 1950 (entry 2)
         until  1950
      Nothing is recorded after this.
      Exhibition 1: Winter Salon, 1935
         No lender is named, so it narrows nothing.
         It falls in the gap before entry 2, and doesn't close it.
    """

  with_tool(() => {
    scenarios.write_file("works.txt", "{works}\n".replace("\n", "\r\n"))
    expect run_command("timeline works.txt") == CommandResult { stdout: "{printed}\n" }
  })
}

test "an heir's loan is matched to the name without its phrase" with scenarios {
  works = """
    work: Pears
    line: Ada Vane, 1900; by descent to Ben Vane, Ghent, around 1930; Wexcombe Museum, 1960.
    exhibition: 1932 | Winter Salon | Ben Vane
    """

  printed = """
    Pears
      Nothing is recorded before this.
      1. Owner: Ada Vane
         from   1900
         until  between 1925 and 1932 (no date is written)
                  not before 1925, since Ben Vane acquired it around 1930 (entry 2)
                  not after 1932, since Ben Vane lent it to Winter Salon in 1932 (exhibition 1)
      | direct transfer, by descent
      2. Owner: Ben Vane, Ghent
         from   between 1925 and 1932 (written: around 1930)
                  not after 1932, since Ben Vane lent it to Winter Salon in 1932 (exhibition 1)
         until  1960 (no date is written)
                  since Wexcombe Museum acquired it in 1960 (entry 3)
      | direct transfer
      3. Owner: Wexcombe Museum
         from   1960
         until  1960 or later (no date is written)
                  not before 1960, since Wexcombe Museum acquired it in 1960 (entry 3)
      Nothing is recorded after this.
      Exhibition 1: Winter Salon, 1932
         Lent by Ben Vane (entry 2).
    """

  expect_printed("timeline -", works, printed)
}

test "quoted words and other wordings stay part of the name" with scenarios {
  works = """
    work: Figs
    line: Ada Vane, 1900; "Sold to Order", 1910; Given Tolley, 1920; by descent, 1930; purchased by Cy Roe, 1940 to 1950.
    """

  printed = """
    Figs
      Nothing is recorded before this.
      1. Owner: Ada Vane
         from   1900
         until  1910 (no date is written)
                  since Sold to Order acquired it in 1910 (entry 2)
      | direct transfer
      2. Owner: Sold to Order
         from   1910
         until  1920 (no date is written)
                  since Given Tolley acquired it in 1920 (entry 3)
      | direct transfer
      3. Owner: Given Tolley
         from   1920
         until  1930 (no date is written)
                  since by descent acquired it in 1930 (entry 4)
      | direct transfer
      4. Owner: by descent
         from   1930
         until  1940 (no date is written)
                  since purchased by Cy Roe acquired it in 1940 (entry 5)
      | direct transfer
      5. Owner: purchased by Cy Roe
         from   1940
         until  1950
      Nothing is recorded after this.
    """

  expect_printed("timeline -", works, printed)
}

// ---- Phrases that are refused

test "a phrase with no name after it is refused" with scenarios {
  works = """
    work: Limes
    line: Ada Vane, 1900; sold to, 1930.
    """

  printed = """
    Limes
      UNREADABLE: a name or a place is missing
    """

  expect_printed("timeline -", works, printed, exit_code: 1)
}

test "a dealer's entry with a phrase is refused, wherever it stands" with scenarios {
  works = """
    work: Pears
    line: Ada Vane, 1900; sold to [Roux, 1930]; Wexcombe Museum, 1960.
    work: Figs
    line: Ada Vane, 1900. (Given to Roux, Paris, 1930); Ben Keel, 1960.
    work: Plums
    line: [by  descent to Roux, 1930].
    """

  printed = """
    Pears
      UNREADABLE: "sold to" passes ownership, but brackets mark a dealer, so remove one or the other

    Figs
      UNREADABLE: "given to" passes ownership, but brackets mark a dealer, so remove one or the other

    Plums
      UNREADABLE: "by descent to" passes ownership, but brackets mark a dealer, so remove one or the other
    """

  expect_printed("timeline -", works, printed, exit_code: 1)
}

test "a phrase that doesn't begin its entry is refused" with scenarios {
  works = """
    work: Limes
    line: Ada Vane, sold to Ben Keel, 1930 to 1960.
    work: Sloes
    line: Ada Vane, 1900; then by descent to private collection, 1930 to 1960.
    work: Haws
    line: Ada Vane, 1900; possibly Bequeathed to Ben Keel, 1930.
    work: Dates
    line: Ada Vane, 1900; sold to Ben Keel and given to Cy Roe, 1930.
    work: Olives
    line: Ada Vane, 1900; sold to given to Ben Keel, 1930.
    """

  printed = """
    Limes
      UNREADABLE: "sold to" must begin its entry, or be inside quotes

    Sloes
      UNREADABLE: "by descent to" must begin its entry, or be inside quotes

    Haws
      UNREADABLE: "bequeathed to" must begin its entry, or be inside quotes

    Dates
      UNREADABLE: "given to" must begin its entry, or be inside quotes

    Olives
      UNREADABLE: a name or a place is missing
    """

  expect_printed("timeline -", works, printed, exit_code: 1)
}

test "an odd apostrophe needs quotes, and a dealer's phrase is the last mistake reported"
    with scenarios {
  works = """
    work: Olives
    line: O\u{b4}Neil, 1900.
    work: Capers
    line: [sold to Roux, 1920s].
    work: Dates
    line: [sold to Roux, May, 1920].
    work: Lemons
    line: [sold to Roux, given to Ben].
    work: Melons
    line: sold to [Roux], 1920.
    """

  printed = """
    Olives
      UNREADABLE: a name or a place with digits or punctuation needs quotes around it: O\u{b4}Neil

    Capers
      UNREADABLE: these aren't dates, and such a place would need quotes: 1920s

    Dates
      UNREADABLE: "May" may be a place or part of the date, so rewrite the date or put that place in quotes

    Lemons
      UNREADABLE: "given to" must begin its entry, or be inside quotes

    Melons
      UNREADABLE: brackets have to enclose one whole entry: [Roux], 1920
    """

  expect_printed("timeline -", works, printed, exit_code: 1)
}
