# Artwork History Line Reader

A gallery records each artwork's past in one line, such as `Ada Vane, 1888; Ben Keel, around 1920.`
This program reads those lines and prints a timeline for each work. It narrows vague dates by the
neighbouring entries and by exhibitions, names its evidence, and points out contradictions and
undocumented years. It can also audit who owned each work in a period, and compare its reading of a
line with that of the older Python reader that it replaces.

It's proved that a timeline keeps every gap and every dealer that was read from the line, and that
each narrowed date stays inside the written one and has evidence. Printing, and recognising names,
dates and abbreviations, are only tested. [What's proved](#whats-proved) and
[What's only tested](#whats-only-tested) have the details. Read the [Limits](#limits) before you
rely on an audit.

## Getting started
You need Stet, Python 3.11 or later and a C compiler. This builds the program in the folder out/,
which has to be kept together:

```sh
stet release -o out/provenance
```

The program reads a *catalogue*, which is a text file that lists the works. If you give `-` in place
of the file's name, it reads standard input:

```sh
out/provenance timeline - <<'END'
work: Pears
line: Ada Vane, Ghent, 1888 to around 1920. [Galerie Roux, 1931]; Ben Keel, 1933 to 1960.
exhibition: 1922 | Winter Salon | Ada Vane
END
```

In that line, the full stop after 1920 is a gap in the record, the brackets mark a dealer, and the
semicolon is a direct transfer. The program prints:

```text
Pears
  Nothing is recorded before this.
  1. Owner: Ada Vane, Ghent
     from   1888
     until  between 1922 and 1925 (written: around 1920)
              not before 1922, since Ada Vane lent it to Winter Salon in 1922 (exhibition 1)
  : GAP. Nothing records how it reached Galerie Roux.
  :   certainly undocumented: 1926 to 1930
  :   possibly undocumented: 1922 to 1931
  2. Dealer, not owner: Galerie Roux
     from   1931
     until  1933 (no date is written)
              since Ben Keel acquired it in 1933 (entry 3)
     The line doesn't say who owned it then.
  | direct transfer
  3. Owner: Ben Keel
     from   1933
     until  1960
  Nothing is recorded after this.
  Exhibition 1: Winter Salon, 1922
     Lent by Ada Vane (entry 1).
```

There are three commands, which you can try on the invented works in examples/gallery.txt:

```sh
out/provenance timeline examples/gallery.txt               # each work's timeline
out/provenance audit examples/gallery.txt '1933 to 1945'   # who owned each work then
out/provenance compare examples/gallery.txt                # where the old and new readers differ
```

Each command exits with 1 if something needs a look, as some of those works do. For `timeline`,
that's a contradiction or an unreadable line, and a gap alone doesn't count. All three exit with 2
if the catalogue can't be read, and with 3 if output was lost.

## Limits
The audit calls a work DOCUMENTED if a named owner had it throughout the period. The sections after
this one explain the other terms, and give the lists of words that the program knows.

### Limits that can wrongly pass an audit
- **Only five wordings are anonymous,** and they're listed under [Lenders](#lenders).
  `a private collection`, `Whereabouts unknown`, `X` and `Paris, private collection` all count as
  named owners, so a work with one can be DOCUMENTED. Write `Private collection`, `Unknown` or
  `Private collection, Paris` instead.
- **Only `possibly` and `probably` show doubt,** and only as a name's first word. So
  `Perhaps Cy Roe`, `"Cy Roe?"` and `Cy Roe, probably` are named owners.
- **A doubted entry's dates narrow like any other.** So `Ada, 1900; probably Ben, 1950` is
  DOCUMENTED for 1933 to 1945, though only the doubted entry shows that Ada kept the work.
- **Only four phrases are known,** and they're listed under [Phrases](#phrases). Other wordings stay
  part of the name, such as `purchased by`, just `by descent`, `Sold To` and `resold to`. So
  `purchased by private collection` counts as a named owner, and `purchased by Cy Roe` doesn't match
  Cy Roe's loans.
- **A name made only of titles and initials can hide a gap.** Both readers take `Mr. B. Ben Roe` for
  one name, so `compare` doesn't warn of it either. Write `"Mr. B.". Ben Roe` or `"Col". Ben Roe`. A
  place that's only St, Mt or Ft needs quotes too.
- **A vague date can be read as an exact one.** `Ben, circa, 1920` is refused, but
  `Ben, Circa, 1920` is Ben of "Circa", in just 1920. Write `Ben, around 1920`.
- **`--held-by` is taken on trust,** unless an outsider's loan speaks against it. The audit doesn't
  know today's date, so if the period runs past today, it takes the current owner to have the work
  on those future days too.
- **A loan is checked by itself unless its lender has exactly one entry.** So two such loans that
  can't both be true may go unreported, even in a DOCUMENTED work.

### Other limits
- **An outsider's loan that covers an owner's whole time can go unreported.** A loan from 1920 to
  1950 isn't said to contradict `Ada, 1930 to 1931`, since no single day is certainly Ada's.
- **Days can be called certain before the work may have existed.** The audit starts from the first
  day that `made:` allows, so with `made: around 1940`, days from 1935 can be called certain.
- **An unlisted abbreviation in mid-name makes a gap.** `Cmdr. John Keel` and
  `Ada Vane, Ph.D., Ghent` each gain an owner and a gap, and the timeline gives no warning. Put such
  a name in quotes, as in `"Cmdr. John Keel"`.
- **An unlisted suffix is taken for a place.** So `John Keel, Junior` is John Keel of "Junior".
- **A dealer's entry splits an owner's time.** In `Ada; [Roux]; Ada`, a loan of Ada's that spans
  both her entries is called a contradiction.
- **A lender is taken as it's written.** The lenders `?`, `-`, `n/a` and `""` count as identified,
  so leave out a lender who isn't known. The lender `Ada, Ghent` doesn't match Ada of Ghent, so
  leave out the place. Either mistake can make sound records look like a contradiction.
- **The line that `compare` offers needs reading before it's pasted back.** A tab in a name becomes
  U+FFFD there, and `Ph.D.` keeps its false gap.

## The catalogue
Each `work:` has one `line:`, and then any number of `exhibition: DATES | TITLE | LENDER`. The
lender can be left out. A work may have one `made: DATE`, anywhere after its line. A row that begins
with `#` is a comment. A line's entries go from oldest to newest, and each is `NAME, PLACE, DATES`,
where only the name is needed.

| Write | For |
|-|-|
| `Ada; Ben` | a direct transfer |
| `Ada. Ben` | a gap |
| `[Roux, Paris, 1920]` or `(Roux, Paris, 1920)` | a dealer, who held the work without owning it |
| `1920`, `1920 to 1931`, `until 1931` | when the work came, when it came and went, or when it went |
| `1920`, `May 1920`, `2 May 1920` | a date, which may follow `before`, `after`, `around` or `c.` |
| `"John D. Keel"`, `"Studio 54"` | a name or a place with digits or punctuation in it |
| `Ada; sold to Ben` | how the work was passed on |

### Phrases
An owner's entry may begin with one of these phrases. They're whole words, and the first letter may
be a capital.

| Phrase | Printed as |
|-|-|
| `by descent to` | by descent |
| `sold to` | by sale |
| `given to` | by gift |
| `bequeathed to` | by bequest |

The phrase isn't part of the name, which is read, printed, matched to lenders and audited as if it
weren't there. `timeline` gives it in the line above the entry, as in `| direct transfer, by sale`.
A gap is still a gap. A phrase with no name after it is refused.

Each phrase passes ownership, so a dealer's entry with one is refused, as `[sold to Roux]` and
`sold to [Roux]` are. Remove the phrase or the brackets. The owner after a dealer may have a phrase.

A phrase anywhere else in a name or a place is refused, since it may hide an owner. So write
`Ada; sold to Ben` for `Ada, sold to Ben`, and `sold to possibly Ben` for `possibly sold to Ben`.

Words inside quotes are never a phrase, so write `"Sold to Order"` for a name or a place like that.

### Abbreviations
These are all the abbreviations that are known, with capitals as shown.

| Where it needs no quotes | Abbreviation |
|-|-|
| at the start of a name, alone or in a row | Mr. Mrs. Ms. Dr. Mme. Mlle. Prof. Rev. Capt. Col. Gen. Maj. Lt. Adm. Hon. Rt. Messrs. Wm. Thos. Geo. Chas. and any initial but the anonymous X. |
| there, or at the start of a place | St. Mt. Ft. |
| at the end of a name or a place, right before a mark (see below) | Co. Ltd. Inc. Jr. Sr. Bros. Esq. Bt. Cie. |
| before a date | c. |

Any word of a name or a place, listed or not, keeps its full stop if the very next character is a
comma, a semicolon, a closing bracket or a second full stop. So `Cambridge, Mass., 1900` needs no
quotes, `Mass.; Ben` is a direct transfer, and `Mass.. Ben` is a gap.

Anywhere else, as in `Ada Hon. Ben Roe`, `John D. Keel` or `P.&D. Roux`, a known abbreviation's full
stop may or may not be a gap, so the line is refused until the name is in quotes. So it is if a
phrase comes next, as in `Mr. B. Sold to Ben`.

### Fields that aren't places
An unquoted field right after the name joins it if it's just Co, Ltd, Inc, Jr, Sr, Bros, Esq, Bt,
Cie, II, III or IV, with or without a full stop. Several can follow in a row, so
`"John D. Keel", III, Esq., London` is "John D. Keel, III, Esq." of London. A quoted field, or one
after a place, stays a place, as in `Ada Vane, Denver, Co.`.

A line is refused if an unquoted place right before the dates is just `circa`, `ca.` or a month's
full name, since that may be part of the date. Write `Ben, May 1920` for the month, and
`Ben, "March", 1920` for the town.

In both lists, capitals are as shown, and other wordings aren't recognised.

### Lenders
A lender is matched to the entries by name, ignoring case, spacing, commas, full stops, quotes,
apostrophes and brackets. So `John Keel Jr.` is `John Keel, Jr.`, and `John Keel` is someone else.
U+02BC, U+02BB, U+02B9, U+00B4, U+0060, U+2032 and U+FF07 count as apostrophes too. In a line, a
name with one of the last four needs quotes. `I`, `İ`, `ı` and `i` are one letter, so `YILMAZ` is
`Yılmaz`. Other accents count, and names are printed as written.

A lender is anonymous if its text before any comma is `Private collection`, `Private collector`,
`Anonymous`, `Anonymous lender` or `Unknown`, compared in the same way. It matches no entry, and its
exhibition is treated like one with no lender. An entry whose name is anonymous by that rule matches
no lender, however the lender is spelled. Other wordings aren't recognised, so `Anon.` and
`Vane private collection` are names like any other. A lender who is given and isn't anonymous is
*identified*, and an *outsider* is an identified lender who isn't in the line.

A loan narrows dates only if its lender has exactly one entry. If there are more, it's a
contradiction unless they can cover it. Consecutive entries that are joined by undisputed semicolons
count together, so `[Roux, 1900 to 1910]; Roux, 1910 to 1920` covers a loan from 1909 to 1911. A
gap, a disputed semicolon or anyone else's entry separates them.

### Named owners
An owner is *named* unless the name is anonymous, or its first word is `possibly` or `probably`, in
any case. A dealer never counts.

Only named owners account for an exhibition's time. So an outsider's loan is no contradiction
while an unnamed owner had the work.

## The audit
`audit CATALOGUE PERIOD [--held-by NAME]` says whether each work had a named owner throughout a
period. PERIOD is `DATE` or `DATE to DATE`, without qualifiers, and runs from the first day allowed
to the last. Anything else, or a backward period, exits with 2. A period may run past today.

```sh
out/provenance audit - '1933 to 1945' <<'END'
work: Pears
line: Ada Vane, Ghent, 1900 to 1934. [Roux, Paris, 1936 to 1950]; Ben Keel, 1950 to 1970.
exhibition: 1942 | Winter Salon | Otto Frey
END
```

That lists each entry that may have had the work in the period, then the holes, and then the totals:

```text
Pears: UNDOCUMENTED
  May have had it then:
    1. Owner: Ada Vane, Ghent
    2. Dealer, not owner: Roux, Paris
  No named owner between Ada Vane (entry 1) and Ben Keel (entry 3):
    certainly: 1935 to 1945
    possibly: 1934 to 1945
    lead: Otto Frey lent it to Winter Salon, 1942 (exhibition 1)

0 documented, 0 uncertain, 1 undocumented, 0 unchecked, 0 not yet made.
```

- There's a *hole* before the first named owner, after the last, and between two if a gap or an
  unnamed owner separates them. With no named owner, all time is one hole. It's measured like a gap,
  by the narrowed dates, whose evidence `timeline` shows. It's then cut to the period, and dropped
  if no possible day is left.
- A *lead* is an outsider's loan whose written dates overlap the hole's remaining possible days.
- A work's `made:` date may have any qualifier. Days before the first that it allows are cut from
  that work's period. `timeline` and `compare` only check that the row can be read.

A work gets the first verdict that applies. The audit exits with 0 if every work is DOCUMENTED or
NOT YET MADE, and otherwise with 1.

| Verdict | When |
|-|-|
| UNCHECKED | its line can't be read, its timeline has a contradiction, or a written date lies wholly before it was made |
| NOT YET MADE | none of its period is left |
| UNDOCUMENTED | a hole has a certain day |
| UNCERTAIN | any hole remains |
| DOCUMENTED | no hole remains |

### The current owner
`--held-by` names the current owner, who is matched as a lender is. It only applies if the last
entry is a named owner with that name and no written end. The hole after that entry is then dropped,
unless it has a lead.

A *late loan* is a lead for that hole too, even if it's outside the period. Take the current owner,
and each named owner from whom the work reached them with no gap or unnamed owner between. An
outsider's loan is late if, by its written dates, it must have ended after the last day of any of
those owners' narrowed starts. A start such as "1921 or later" has no last day, so it makes no loan
late. The hole is still dropped if it has no possible day in the period.

## Comparing the readers
`compare CATALOGUE` reads each line with this program and with the old reader in
python/provenance.py, and shows the entries that differ. It exits with 1 if any do, or if either
reader refuses a line. Where it can, it offers a rewritten line that both would read the same.

The old reader takes a suffix, or a field that may be part of the date, for a place, and `compare`
shows the difference. It doesn't know the phrases either, so it has one as part of the name, and the
names differ. If nothing else about an entry differs, as when the readers are out of step, `compare`
names the phrase, as in `by direct transfer, by sale`. It offers no rewritten line if there's a
phrase, since that would be lost.

## What's proved
The proofs cover every input, in calls that return. Many speak of a *history*, which is one way that
things could have gone: a day for each start and end, which fits the written dates, the punctuation
and the loans. In a history there are never two owners at once, and an owner goes on owning while a
directly following dealer holds the work. The rules are in src/history.stet and src/loans.stet.

A history has to fit a loan only if its lender has exactly one entry. Which spellings are the same
name, and which names are anonymous or doubted, are only tested.

### Reading a line
- In an accepted line, every semicolon makes one direct transfer, and nothing else does. Every full
  stop outside quotes makes one gap, unless it's the final one or belongs to its word by the rules
  above. A line with a doubtful one is refused. Picking out the word before a full stop, and telling
  whether it's an abbreviation or a word of a name, are only tested. An unquoted name can still
  hide a gap or make one, in the ways given under [Limits](#limits).
- Once an entry's first phrase and its brackets are off, no phrase is left outside quotes, and a
  dealer's entry has none at all. Both are checked on every call. An entry with no phrase loses only
  a dealer's brackets. Recognising a phrase, and where a word starts, are only tested.
- An entry is an owner exactly when it has no bracket. A timeline keeps each entry's role, and each
  of its gaps, whatever the dates are.
- A date allows just the days that its qualifier, year, month and day mean. Reading those from its
  words is only tested.

### Narrowing
These hold from the entries and exhibitions to the finished timeline.

- Each narrowed date stays inside the range that was written. Each limit that moved names the
  written date that it came from, and that date really does set that limit.
- No day of any history is ruled out. If there's a history, no range could be narrower without
  ruling one out.
- A contradiction between two dates is reported exactly when there's no history, and those two
  really can't both be true.
- A date that's marked as disputed is left as written, and narrows nothing. A semicolon isn't called
  direct if the next entry's start is disputed. When records do contradict each other, just which
  dates get that mark is only tested, and so are the reasons that are given.
- A loan is tied to an entry exactly when the lender isn't anonymous, and that's the only entry with
  the lender's name, leaving out anonymous entries. So an anonymous lender never narrows a date or
  shortens a gap.

### Gaps, dealers and other exhibitions
If the records contradict each other there's no history, so what's said here of histories then
promises nothing.

- Each gap runs from the end of the last owner since the previous gap, or of the last dealer if
  there's no such owner, to the start of the next entry. In no history does an entry have the work
  on a day called certainly undocumented, and the possibly undocumented days leave out none of the
  gap.
- A dealer is given an owner exactly when the work came from that owner by way of dealers alone.
- If an exhibition is placed in a gap or in the time of other owners, then in every history it was
  open on at least one day of that time. Those owners are all named, and their time never spans a
  gap or a disputed semicolon. If it's said to fit none of its lender's entries, then in no history
  does one entry cover all of it, and nor do consecutive ones that are joined by direct transfers.
  That every such exhibition is found is only tested, and so are the dates that are used for it when
  there's no history.

### Auditing
These hold from the timeline to the verdict.

- If a work is DOCUMENTED, then in every history a named owner had it on each day of its period.
  With `--held-by`, that takes it on trust that a matching last entry has never parted with it.
- `--held-by` isn't trusted if there's a late loan. It then drops no hole, and that loan is a lead
  for the one after the current owner.
- In no history does a named owner have the work on a day that's called certain.
- Every entry that has the work on a day of its period, in any history, is among those who may have
  had it, unless the work is UNCHECKED.
- A work is NOT YET MADE only if the whole period is before the first day that `made:` allows. One
  with a contradiction between two dates is UNCHECKED.

### Comparing
- A line is called the same only if both readers accept it and find the same entries. When both
  accept it, the comparison finds exactly the positions whose entries differ.

## What's only tested
- All printing is only tested, and so are the exit codes. For 5,000 drawn works, every line of the
  timeline's page is checked against a plain model of the rules: each range, each record cited, each
  gap, dealer, exhibition and contradiction.
- Every line of the audit is checked against a plain model too, for 5,000 drawn works. That covers
  the rest of the audit: that it reports no more holes, possible days or entries than it should,
  that it finds every certain day and just the right leads, and its other reasons for UNCHECKED.
- Tests check that a well-formed line is accepted, with the right names, places and dates, and that
  a full stop right before a comma never makes a gap.
- They check which words are a phrase, and that an owner's phrase changes nothing else in how a line
  is read.
- They check which fields join the name, which are refused as part of a date, and which mistake is
  reported if an entry has several.
- They check the Python module, the code that hands its entries to `compare`, and that both readers
  recover whatever it writes.
- They check how the catalogue and the period are read, and look for input that makes the program
  panic or hang.

What Python returns is checked against its types on every call.

To run the proofs and the tests, use `stet prove --thorough` and `stet test --thorough --scripts`.
NOTES.md lists the rules that must always hold, and the finer ones that aren't given here.
