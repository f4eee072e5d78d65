import ./samples { timeline_of }

fn printed(line: Str, exhibitions: [Text] = []) -> Text {
  report = of(timeline_of(line, exhibitions.map(row => "exhibition: {row}")))
  page = report.lines.join("\n")
  expect report.has_contradiction == page.contains("CONTRADICTION")
  page
}

test "each narrowed date is shown with how it was written, and its evidence" {
  expect printed("Ada, Ghent, 1900 to around 1920; [Roux, after 1922]. Ben.") == """
    Nothing is recorded before this.
    1. Owner: Ada, Ghent
       from   1900
       until  between 1923 and 1925 (written: around 1920)
                not before 1923, since Roux took it in after 1922 (entry 2)
    | direct transfer
    2. Dealer, not owner: Roux
       from   between 1923 and 1925 (written: after 1922)
                not after 1925, since Ada parted with it around 1920 (entry 1)
       until  between 1923 and 1925 (no date is written)
                not before 1923, since Roux took it in after 1922 (entry 2)
                not after 1925, since Ada parted with it around 1920 (entry 1)
       By the line, Ada (entry 1) still owned it.
    : GAP. Nothing records how it reached Ben.
    :   possibly undocumented: 1923 onwards
    3. Owner: Ben
       from   1923 or later (no date is written)
                not before 1923, since Roux took it in after 1922 (entry 2)
       until  1923 or later (no date is written)
                not before 1923, since Roux took it in after 1922 (entry 2)
    Nothing is recorded after this.
    """
}

test "evidence that sets both ends is named once" {
  expect printed("Ada; Ben, 1920.").contains("""
       until  1920 (no date is written)
                since Ben acquired it in 1920 (entry 2)
    | direct transfer
    """)
}

test "undocumented periods are explained" {
  page = printed("Ada, until 1930. [Roux, around 1950]. Ben, 1970 to 1960.")
  expect page.contains(
    ":   certainly undocumented: 1931 to 1944\n:   possibly undocumented: 1930 to 1955"
  )
  expect page.contains("""
       The line doesn't say who owned it then.
    : GAP. Nothing records how it reached Ben.
    :   Its length is unknown, since a date beside it is disputed.
    """)
}

test "a contradiction is explained" {
  expect printed("Ada, until 1920; Ben, 2 May 1925.") == """
    Nothing is recorded before this.
    1. Owner: Ada
       from   unknown
       until  1920 DISPUTED
    ? The line has a semicolon here, but the date is disputed, so there may be a gap.
    2. Owner: Ben
       from   2 May 1925 DISPUTED
       until  unknown
    Nothing is recorded after this.
    CONTRADICTION: Ben acquired it on 2 May 1925 (entry 2),
       but Ada parted with it in 1920 (entry 1).
       The first can't be later than the second, because:
       - a direct transfer leaves no time in between
    """
}

test "a phrase is added to the line above its entry, and takes no warning away" {
  page = printed("Given to Ada. Sold to Roux, until 1900; bequeathed to Ben, 1920.")
  expect page.lines().filter(line => line.contains(" by ")) == [
    "Nothing is recorded before this, except that it came by gift.",
    ": GAP. Nothing records how it reached Roux, except that it came by sale.",
    "? The line has a semicolon here, but the date is disputed, so there may be a gap. It came by bequest.",
  ]

  expect page.contains("2. Owner: Roux\n") and not page.contains("| direct transfer")
}

test "an exhibition is named as evidence" {
  page = printed("Ada; Ben.", ["1902 | Salon | Ada", "May 1910 to June 1910 | Expo | Ben"])
  expect page.contains("not before 1902, since Ada lent it to Salon in 1902 (exhibition 1)")
  expect page.contains(
    "not after May 1910, since Ben lent it to Expo, which opened in May 1910 (exhibition 2)"
  )

  expect page.contains(
    "not before June 1910, since Ben lent it to Expo, which closed in June 1910 (exhibition 2)"
  )

  expect page.ends_with("Exhibition 2: Expo, May 1910 to June 1910\n   Lent by Ben (entry 2).")
}

test "an exhibition that isn't evidence says why" {
  page = printed("Ada. Ada.", ["1902 | Salon", "1903 | Expo | Ada", "1904 | Fair | Cy"])
  expect page.ends_with("""
    Exhibition 1: Salon, 1902
       No lender is named, so it narrows nothing.
    Exhibition 2: Expo, 1903
       Lent by Ada, who has more than one entry, so it narrows nothing.
    Exhibition 3: Fair, 1904
       Lent by Cy, who isn't in the line, so it narrows nothing.
    """)
}

test "an exhibition can contradict the line, or itself" {
  expect printed("Ada, until 1900.", ["1902 | Salon | Ada"]).contains("""
    CONTRADICTION: Ada lent it to Salon in 1902 (exhibition 1),
       but Ada parted with it in 1900 (entry 1).
       The first can't be later than the second, because:
       - a lender has the work throughout the loan
    """)

  backward = printed("Ada.", ["1903 to 1902 | Salon"])
  expect backward.contains("Exhibition 1: Salon, 1903 to 1902 DISPUTED")
  expect backward.contains(
    "CONTRADICTION: it was shown at Salon, which opened in 1903 (exhibition 1),"
  )
}

test "an exhibition with no entry of its own is set against the line" {
  line = "Ada, 1900; Ben, until 1930. Ada, 1950 to 1960."
  expect printed(line, ["1940 | Salon | Cy"])
    .ends_with("It falls in the gap before entry 3, and doesn't close it.")
  expect printed(line, ["1915 | Salon | Cy"]).ends_with(
    "CONTRADICTION: the line accounts for that time without this lender (entries 1 to 2)."
  )
  expect printed(line, ["1955 | Salon | Cy"]).ends_with("without this lender (entry 3).")
  expect printed(line, ["1940 | Salon | Ada"])
    .ends_with("CONTRADICTION: none of this lender's entries covers that time.")
}

data Draft { is_dealer: Bool, is_direct: Bool, span: dates.Span }

test "from line to page, each gap and each dealer is shown as one" (
  first: Draft,
  rest: List<Draft>,
) {
  drafts = [first] + rest
  var line = ""
  for index, draft in drafts {
    entry = if draft.span == dates.Span {} { "Ada" } else { "Ada, {draft.span.describe()}" }
    if index > 0 {
      line.add(if draft.is_direct { "; " } else { ". " })
    }

    line.add(if draft.is_dealer { "[{entry}]" } else { entry })
  }

  page = printed(line)
  for index, draft in drafts {
    label = if draft.is_dealer { "Dealer, not owner" } else { "Owner" }
    (before, some(_)) = page.cut_text("\n{index + 1}. {label}: Ada\n") else panic("no heading")
    mark = before.lines().last()?.get(0)
    if index > 0 { expect (mark == ':') == not draft.is_direct }
  }
}

// Close years and few names make these records overlap, repeat and contradict each other.
type CloseYear = Int where 1900 <= it <= 1912
type Name = ada | ben | cy
data Record { name: Name, is_dealer: Bool, is_direct: Bool, start: CloseYear?, end: CloseYear? }

fn Record.dates(self) -> Text {
  start = @start.map(year => Date { qualifier: :around, year })
  dates.Span { start, end: @end.map(year => Date { year }) }.describe().replace("undated", "1906")
}

test "any records make a page, and a date that has moved has evidence under it" (
  holders: List<Record>,
  loans: List<Record>,
) {
  var line = "Dee"
  for holder in holders {
    entry = "{holder.name.name}, {holder.dates()}"
    line.add(if holder.is_direct { "; " } else { ". " })
    line.add(if holder.is_dealer { "[{entry}]" } else { entry })
  }

  rows = loans.map(loan => "{loan.dates()} | Salon | {loan.name.name}")
  page = printed(line, rows)
  expect page.contains("DISPUTED") == page.contains("The first can't be later")

  lines = page.lines()
  for index, row in lines {
    (shown, some(written)) = row.cut_text(" (written: around ") else continue
    year = written[..4].to_int() else panic("no year")
    has_moved = not shown.ends_with("between {year - 5} and {year + 5}")
    expect has_moved == lines[index + 1].contains("since ")
  }
}
