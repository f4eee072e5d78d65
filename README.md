# Artwork History Line Reader

Reads the one-line histories that a gallery keeps of its works. It narrows their vague dates by the
neighbouring entries and by exhibitions, names the evidence for each, and explains contradictions
and undocumented periods. It audits who owned each work in a period. It replaces the reader in
python/provenance.py, and can compare the two.

Building needs Python 3.11 or later and a C compiler. Keep the whole out/ folder together.

    stet release -o out/provenance
    out/provenance timeline examples/gallery.txt   # each work's timeline
    out/provenance compare examples/gallery.txt    # where the old and new readers differ
    out/provenance audit examples/gallery.txt '1933 to 1945'   # who owned each work then

Each exits with 1 if something needs a look, as the invented works in that file do. For the first
two, that's a contradiction, an unreadable line or a difference, and a gap alone doesn't count. All
exit with 2 if the catalogue can't be read, and with 3 if output was lost. `-` reads standard input:

    out/provenance timeline - <<'END'
    work: Pears
    line: Ada Vane, Ghent, 1888 to around 1920. [Galerie Roux, 1931]; Ben Keel, 1933.
    exhibition: 1922 | Winter Salon | Ada Vane
    END

That prints, among the rest:

      1. Owner: Ada Vane, Ghent
         from   1888
         until  between 1922 and 1925 (written: around 1920)
                  not before 1922, since Ada Vane lent it to Winter Salon in 1922 (exhibition 1)
      : GAP. Nothing records how it reached Galerie Roux.
      :   certainly undocumented: 1926 to 1930
      :   possibly undocumented: 1922 to 1931
      2. Dealer, not owner: Galerie Roux

## The catalogue
Each `work:` has one `line:`, and then any number of `exhibition: DATES | TITLE | LENDER`. The lender
can be left out. A work may have one `made: DATE`, anywhere after its line. A row that begins with
`#` is a comment. A line's entries go from oldest to newest, and each is `NAME, PLACE, DATES`, where
only the name is needed.

| Write | For |
|-|-|
| `Ada; Ben` | a direct transfer |
| `Ada. Ben` | a gap |
| `[Roux, Paris, 1920]` or `(Roux, Paris, 1920)` | a dealer, who held the work without owning it |
| `1920`, `1920 to 1931`, `until 1931` | when the work came, when it came and went, or when it went |
| `1920`, `May 1920`, `2 May 1920` | a date, which may follow `before`, `after`, `around` or `c.` |
| `"John D. Keel"`, `"Studio 54"` | a name or a place with digits or punctuation in it |
| `Ada; sold to Ben` | how the work was passed on |

### Phrases
An owner's entry may begin with one of these phrases. They're whole words, and the first letter may
be a capital.

| Phrase | Printed as |
|-|-|
| `by descent to` | by descent |
| `sold to` | by sale |
| `given to` | by gift |
| `bequeathed to` | by bequest |

The phrase isn't part of the name, which is read, printed, matched to lenders and audited as if it
weren't there. `timeline` gives it in the line above the entry, as in `| direct transfer, by sale`.
A gap is still a gap. A phrase with no name after it is refused.

Each phrase passes ownership, so a dealer's entry with one is refused, as `[sold to Roux]` and
`sold to [Roux]` are. Remove the phrase or the brackets. The owner after a dealer may have a phrase.

A phrase anywhere else in a name or a place is refused, since it may hide an owner. So write
`Ada; sold to Ben` for `Ada, sold to Ben`, and `sold to possibly Ben` for `possibly sold to Ben`.

Words inside quotes are never a phrase, so write `"Sold to Order"` for a name or a place like that.
Other wordings stay part of the name, such as `purchased by`, just `by descent`, `Sold To` and
`resold to`. So `purchased by Cy Roe` doesn't match Cy Roe's loans, and
`purchased by private collection` counts as a named owner.

The old reader doesn't know the phrases, so `compare` shows the names as different. It offers no
rewritten line then, since that would lose the phrase.

### Abbreviations
These are all the abbreviations that are known, with capitals as shown.

| Where it needs no quotes | Abbreviation |
|-|-|
| at the start of a name, alone or in a row | Mr. Mrs. Ms. Dr. Mme. Mlle. Prof. Rev. Capt. Col. Gen. Maj. Lt. Adm. Hon. Rt. Messrs. Wm. Thos. Geo. Chas. and any initial but the anonymous X. |
| there, or at the start of a place | St. Mt. Ft. |
| at the end of a name or a place, right before a mark (see below) | Co. Ltd. Inc. Jr. Sr. Bros. Esq. Bt. Cie. |
| before a date | c. |

Any word of a name or a place, listed or not, keeps its full stop if the very next character is a
comma, a semicolon, a closing bracket or a second full stop. So `Cambridge, Mass., 1900` needs no
quotes, `Mass.; Ben` is a direct transfer, and `Mass.. Ben` is a gap.

Anywhere else, as in `Ada Hon. Ben Roe`, `John D. Keel` or `P.&D. Roux`, a known abbreviation's full
stop may or may not be a gap, so the line is refused until the name is in quotes. So it is if a
phrase comes next, as in `Mr. B. Sold to Ben`. There are two limits:

- Any other abbreviation in mid-name needs quotes, or its full stop is read as a gap. Write
  `"Cmdr. John Keel"`. Without them, that and `Ada Vane, Ph.D., Ghent` each gain an owner and a gap,
  and the timeline gives no warning.
- A name made only of titles and initials needs quotes, or a gap after it is read as part of a longer
  name. Write `"Col". Ben Roe` or `"Mr. B.". Ben Roe`. So does a place that's only St, Mt or Ft.
  Both readers take `Mr. B. Ben Roe` for one name, so `compare` doesn't warn of it either.

### Fields that aren't places
An unquoted field right after the name joins it if it's just Co, Ltd, Inc, Jr, Sr, Bros, Esq, Bt,
Cie, II, III or IV, with or without a full stop. Several can follow in a row, so
`"John D. Keel", III, Esq., London` is "John D. Keel, III, Esq." of London. A quoted field, or one
after a place, stays a place, as in `Ada Vane, Denver, Co.`.

A line is refused if an unquoted place right before the dates is just `circa`, `ca.` or a month's
full name, since that may be part of the date. Write `Ben, May 1920` for the month, and
`Ben, "March", 1920` for the town.

In both lists, capitals are as shown, and other wordings aren't recognised. So `John Keel, Junior`
is John Keel of "Junior", and `Ben, Circa, 1920` is Ben of "Circa", in just 1920. The old reader
takes all of these fields for places, and `compare` shows the difference.

### Lenders
A lender is matched to the entries by name, ignoring case, spacing, commas, full stops, quotes,
apostrophes and brackets. So `John Keel Jr.` is `John Keel, Jr.`, and `John Keel` is someone else.
U+02BC, U+02BB, U+02B9, U+00B4, U+0060, U+2032 and U+FF07 count as apostrophes too. In a line, a
name with one of the last four needs quotes. `I`, `İ`, `ı` and `i` are one letter, so `YILMAZ` is
`Yılmaz`. Other accents count, and names are printed as written.

A lender is anonymous if its text before any comma is `Private collection`, `Private collector`,
`Anonymous`, `Anonymous lender` or `Unknown`, compared in the same way. It matches no entry, and its
exhibition is treated like one with no lender. An entry whose name is anonymous by that rule matches
no lender, however the lender is spelled. Other wordings aren't recognised, so `Anon.` and
`Vane private collection` are names like any other.

A loan narrows dates only if its lender has exactly one entry. If there are more, it's a
contradiction unless they can cover it. Consecutive entries that are joined by undisputed semicolons
count together, so `[Roux, 1900 to 1910]; Roux, 1910 to 1920` covers a loan from 1909 to 1911. A
gap, a disputed semicolon or anyone else's entry separates them.

### Named owners
An owner is *named* unless the name is anonymous, or its first word is `possibly` or `probably`, in
any case. Other wordings of doubt aren't recognised, so `Perhaps Cy Roe`, `"Cy Roe?"` and
`Cy Roe, probably` are named owners. A dealer never counts.

**Only the wordings under Lenders are anonymous.** `a private collection`, `Whereabouts unknown` and
`Paris, private collection` all count as named owners, so a work with one can be DOCUMENTED. Write
`Private collection`, `Unknown` and `Private collection, Paris` instead.

Only named owners account for an exhibition's time. So a lender who isn't in the line is no
contradiction while an unnamed owner had the work.

## The audit
`audit CATALOGUE PERIOD [--held-by NAME]` says whether each work had a named owner throughout a
period. PERIOD is `DATE` or `DATE to DATE`, without qualifiers, and runs from the first day allowed
to the last. Anything else, or a backward period, exits with 2.

A period may run past today, since the audit doesn't know today's date. With `--held-by`, it then
takes the current owner to have the work on those future days too.

    out/provenance audit - '1933 to 1945' <<'END'
    work: Pears
    line: Ada Vane, Ghent, 1900 to 1934. [Roux, Paris, 1936 to 1950]; Ben Keel, 1950 to 1970.
    exhibition: 1942 | Winter Salon | Otto Frey
    END

That lists each entry that may have had the work in the period, then the holes, and then the totals:

    Pears: UNDOCUMENTED
      May have had it then:
        1. Owner: Ada Vane, Ghent
        2. Dealer, not owner: Roux, Paris
      No named owner between Ada Vane (entry 1) and Ben Keel (entry 3):
        certainly: 1935 to 1945
        possibly: 1934 to 1945
        lead: Otto Frey lent it to Winter Salon, 1942 (exhibition 1)

    0 documented, 0 uncertain, 1 undocumented, 0 unchecked, 0 not yet made.

- There's a *hole* before the first named owner, after the last, and between two if a gap or an
  unnamed owner separates them. With no named owner, all time is one hole. It's measured like a gap,
  by the narrowed dates, whose evidence `timeline` shows. It's then cut to the period, and dropped
  if no possible day is left.
- A *lead* is an exhibition whose lender is identified but isn't in the line, and whose written
  dates overlap what's left of the hole's possible days.
- `--held-by` names the current owner, who is matched as a lender is. If the last entry is a named
  owner with that name and no written end, the hole after it is dropped, unless it has a lead.
- That hole also gains leads from outside the period. Take the current owner, and each named owner
  from whom the work reached them with no gap or unnamed owner between. A loan by an identified
  lender who isn't in the line is a lead if, by its written dates, it must have ended after the last
  day of any of those owners' narrowed starts. The hole is still dropped if it has no possible day
  in the period. A last entry with a written end gains no such leads, since its hole isn't dropped.
- A work's `made:` date may have any qualifier. Days before the first that it allows are cut from
  that work's period. `timeline` and `compare` only check that the row can be read.

A work gets the first verdict that applies. The audit exits with 0 if every work is DOCUMENTED or
NOT YET MADE, and otherwise with 1.

| Verdict | When |
|-|-|
| UNCHECKED | its line can't be read, its timeline has a contradiction, or a written date lies wholly before it was made |
| NOT YET MADE | none of its period is left |
| UNDOCUMENTED | a hole has a certain day |
| UNCERTAIN | any hole remains |
| DOCUMENTED | no hole remains |

## What's proved
The proofs cover every input, in calls that return. Many speak of a *history*, which is one way that
things could have gone: a day for each start and end, which fits the written dates, the punctuation
and the loans. In a history there are never two owners at once, and an owner goes on owning while a
directly following dealer holds the work. The rules are in src/history.stet and src/loans.stet.

Two limits apply throughout:
- A history has to fit a loan only if its lender has exactly one entry. Any other loan is checked by
  itself, so two that can't both be true may go unreported, even in a DOCUMENTED work.
- Which spellings are the same name, and which names are anonymous or doubted, are only tested.

Reading a line:
- In an accepted line, every semicolon makes one direct transfer, and nothing else does. Every full
  stop outside quotes makes one gap, unless it's the final one or belongs to its word by the rules
  above. A line with a doubtful one is refused. Picking out the word before a full stop, and telling
  whether it's an abbreviation or a word of a name, are only tested. The two limits under
  Abbreviations still apply, so an unquoted name can hide a gap or make one.
- Once an entry's first phrase and its brackets are off, no phrase is left outside quotes, and a
  dealer's entry has none at all. Both are checked on every call. An entry with no phrase loses only
  a dealer's brackets. Recognising a phrase, and where a word starts, are only tested.
- An entry is an owner exactly when it has no bracket. A timeline keeps each entry's role, and each
  of its gaps, whatever the dates are.
- A date allows just the days that its qualifier, year, month and day mean. Reading those from its
  words is only tested.

Narrowing, from the entries and exhibitions to the finished timeline:
- Each narrowed date stays inside the range that was written. Each limit that moved names the
  written date that it came from, and that date really does set that limit.
- No day of any history is ruled out. If there's a history, no range could be narrower without
  ruling one out.
- A contradiction between two dates is reported exactly when there's no history, and those two
  really can't both be true.
- A date that's marked as disputed is left as written, and narrows nothing. A semicolon isn't called
  direct if the next entry's start is disputed. When records do contradict each other, just which
  dates get that mark is only tested, and so are the reasons that are given.
- A loan is tied to an entry exactly when the lender isn't anonymous, and that's the only entry with
  the lender's name, leaving out anonymous entries. So an anonymous lender never narrows a date or
  shortens a gap.

Gaps, dealers and other exhibitions (if the records contradict each other there's no history, so
what's said here of histories then promises nothing):
- Each gap runs from the end of the last owner since the previous gap, or of the last dealer if
  there's no such owner, to the start of the next entry. In no history does an entry have the work
  on a day called certainly undocumented, and the possibly undocumented days leave out none of the
  gap.
- A dealer is given an owner exactly when the work came from that owner by way of dealers alone.
- If an exhibition is placed in a gap or in the time of other owners, then in every history it was
  open on at least one day of that time. Those owners are all named, and their time never spans a
  gap or a disputed semicolon. If it's said to fit none of its lender's entries, then in no history
  does one entry cover all of it, and nor do consecutive ones that are joined by direct transfers.
  That every such exhibition is found is only tested, and so are the dates that are used for it when
  there's no history.

Auditing, from the timeline to the verdict:
- If a work is DOCUMENTED, then in every history a named owner had it on each day of its period.
  With `--held-by`, that takes it on trust that a matching last entry has never parted with it.
- `--held-by` isn't trusted if a loan by an identified lender who isn't in the line must have ended
  after the narrowed start of the current owner, or of a named owner from whom the work reached them
  with no gap or unnamed owner between. It then drops no hole, and that loan is a lead for the one
  after the current owner. No loan must have ended after a start such as "1921 or later".
- In no history does a named owner have the work on a day that's called certain.
- Every entry that has the work on a day of its period, in any history, is among those who may have
  had it, unless the work is UNCHECKED.
- A work is NOT YET MADE only if the whole period is before the first day that `made:` allows. One
  with a contradiction between two dates is UNCHECKED.

Comparing:
- A line is called the same only if both readers accept it and find the same entries. When both
  accept it, the comparison finds exactly the positions whose entries differ.

## What's only tested
- All printing, and the exit codes. For 5,000 drawn works, every line of the timeline's page is
  checked against a plain model of the rules: each range, each record cited, each gap, dealer,
  exhibition and contradiction.
- The rest of the audit: that it reports no more holes, possible days or entries than it should,
  that it finds every certain day and just the right leads, and its other reasons for UNCHECKED. For
  5,000 drawn works, every line of it is checked against a plain model too.
- That a well-formed line is accepted, with the right names, places and dates, and that a full stop
  right before a comma never makes a gap.
- Which words are a phrase, and that an owner's phrase changes nothing else in how a line is read.
- Which fields join the name, and which are refused as part of a date.
- That both readers recover whatever the Python module writes, the module itself, and the code that
  hands its entries to `compare`.
- Reading the catalogue and the period, and that no input makes the program panic or hang.

What Python returns is checked against its types on every call.
