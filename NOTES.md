# Notes

## Rules that must always hold
1. A gap is never presented as a direct transfer.
2. A dealer holding a work is never promoted to owner.
3. Every narrowed date stays inside its original range, and names the evidence that narrowed it.
4. Narrowing never rules out a day that the records allow.
5. Dates that contradict each other are reported if they belong to entries, to one exhibition, or to
   loans that are tied to a single entry. Any other loan is only checked by itself, against the
   narrowed dates, so a contradiction that involves it can go unreported.
6. A disputed date never narrows another.
7. An anonymous lender never narrows a date or shortens a gap.
8. A loan is never said to fit none of its lender's entries if that lender may have had the work
   throughout, in consecutive entries joined by direct transfers.
9. A listed title at the start of a name, or a full stop just before a comma, never makes an owner
   or a gap.
10. In an accepted line, a listed phrase outside quotes, such as `sold to`, always begins an owner's
    entry, and is never printed or matched as part of the name.
11. Whenever the old reader and the new one read a line differently, the comparison says so.
12. Whatever the gallery's writer writes is read back as the same entries by both readers, even a
    place called "March" or "III", or a name or a place with a phrase in it.
13. A work is never called DOCUMENTED if its records, with `--held-by`, allow a day of its period
    without a named owner.
14. No named owner can have owned the work on a day listed under `certainly:`.
15. `--held-by` never drops a hole with a possible day in the period if it has a lead. That includes
    a late loan, which is an outsider's that must have ended after the narrowed start of the current
    owner, or of a named owner from whom the work reached them with no gap or unnamed owner between.

## Other rules
These are the ones that neither SPEC.md nor README.md gives.

### Reading a catalogue
- A catalogue's rows can end in LF, CR LF or CR. Its control characters are printed as U+FFFD.
- A line that can't be read is reported, and the other works are still printed. A mistake in the
  catalogue's own layout stops the run before anything is printed.

### Reading a line
- A line's final full stop is optional, and says nothing.
- An abbreviation right after an ampersand or an apostrophe is doubtful, as in `V&A. Ben`. But the S
  of a possessive is no initial, so `ROUX'S. Ben` has a gap.
- II, III and IV aren't abbreviations, so `John Keel, III. Ben` has a gap.
- A date, a closing bracket and a closing quote aren't words of a name or a place, and keep no full
  stop. So `Ada, 1900.; Ben`, `[Roux].; Ben` and `"Ada".; Ben` are refused.
- An unquoted name or place can end in "c.", as in `Roe & c., Paris`. Anywhere else it's for dates.
- No name or place can hold a semicolon, a bracket or a double quote, even inside quotes.
- Any spaces may separate a phrase's words. A hyphen or an apostrophe doesn't end a word, so
  `Sold to-day` and `re-sold to Ben` are names.
- A phrase that's followed by another, or by a full stop, has no name after it. So
  `sold to given to Ben` and `sold to., 1930` are refused.

### Dates
- A plain date allows any day of its year or month. Years run from 1000 to 2999, and months are
  English names in full.
- "Around" is five of the date's smallest unit on each side, so around 1920 is 1915 to 1925, and
  around June 1920 is January to November.
- "Before 1920" and "after 1920" both leave 1920 out.
- A direct transfer happens on one day. Everything before a gap ends by the time that anything after
  it begins.
- A dealer can't fill the time between two owners. So
  `Ada, until 1920; [Roux, 1920 to 1925]; Ben, 1925` is a contradiction, since it leaves five years
  with no owner. A dealer after a gap, or at the start of a line, held the work for an owner who
  isn't recorded.
- A date is disputed if no day fits all that the records say about it. The program doesn't guess
  which record is wrong, and still narrows the work's other dates. No limit is carried past a
  disputed date, so in `Ada, until 1910. Ben, 1950 to 1940. Cy`, Cy's dates stay unknown.
- A semicolon whose date is disputed is shown as a possible gap. A phrase doesn't settle it, since
  that says how the work came and not from whom. The line above the entry keeps its warning, and
  adds the way.
- Each date is reported against the date that contradicts it most on either side, so mending one
  contradiction can reveal a smaller one.

### Names
- Invisible characters are ignored when names are compared. Digits and hyphens count, and so does a
  suffix, so `Roux & Co.` isn't `Roux & Co., Ltd.`.
- A dot above an i never counts, even if it's typed as a character of its own or beside another
  accent. So `ı` with a circumflex is `î`. On any other letter, as in `ż`, it's an accent.
- A name's first word ends at a space or a comma, and is compared as lenders are. So the owner
  `"Probably, Cy Roe"` is unnamed, and `Probably-Roe` is named.
- Phrases belong to the line. A lender and the `--held-by` NAME are taken as they're written.

### Exhibitions
- A lender had the work for the whole exhibition.
- An exhibition whose lender has no entry is said to fall in a gap if it was certainly open on at
  least one day of it, and never closes that gap.
- It's a contradiction if a lender is identified but isn't in the line, and the line has a named
  owner for that time. Neither that nor a loan that fits none of its lender's entries marks any date
  as disputed.
- The line has a named owner for an exhibition's time if the exhibition was certainly open on a day
  that one certainly owned the work. A disputed date counts as it's written there. A semicolon that
  may be a gap accounts for no time, so `Ada, 1900 to 1920; Ben, 1925` has no owner for 1922. Nor
  does a dealer who holds the work for an unnamed owner, and the entries cited include neither that
  dealer nor that owner.
- An anonymous lender is printed as written, even in a contradiction of its exhibition's own dates.

### The audit
- A period is backward only if it has no day, so `May 1940 to 1940` is May to December. It's checked
  before the catalogue is read.
- `made: before 1930` has no first day, so it cuts nothing, and no record is from before it. A
  `made:` date narrows no other date.
- As a lead, an exhibition runs from the first day of its first written date to the last day of its
  last. So `1950` and `until 1950` are both just that year, and `before 1950` is any earlier day.
- A loan must have ended after a day if either of its written dates is wholly after that day. So
  `1921 to before 1930` ended after 1920, and `1910 to around 1925` may not have.
- `--held-by` matches the last entry even if earlier entries have that name too. An anonymous NAME
  matches nothing.

### The comparison and the Python writer
- The comparison goes by position. It only offers a rewritten line if both readers accept the
  original, and that line is the new reader's entries as Python would write them.
- The old reader knows fewer abbreviations, so the comparison shows where it takes a title such as
  `Capt.` for an owner.
- The writer quotes a name or a place that ends in an abbreviation that either reader knows, or has
  a phrase anywhere in it. It also quotes a place that would join the name, or be refused as part of
  the date.
- The writer refuses a date that wouldn't be read back, such as the year 999 or a day with no month.
