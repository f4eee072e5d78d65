# Notes

## Open questions
1. Should a name with the apostrophe U+00B4, U+0060, U+2032 or U+FF07 be accepted in a line without
   quotes? They're ignored when names are compared, but an unquoted `O´Neil` is refused for its
   punctuation, as rule 15 requires.

## Rules that must always hold
1. A gap is never presented as a direct transfer.
2. A dealer holding a work is never promoted to owner.
3. Every narrowed date stays inside its original range.
4. Every narrowed date names the evidence that narrowed it.
5. Narrowing never rules out a day that the records allow.
6. Dates that contradict each other are reported, and a disputed date never narrows another.
7. Whenever the old reader and the new one read a line differently, the comparison says so.
8. Whatever the gallery's writer writes is read back as the same entries by both readers, even a
   place called "March" or "III", or a name or a place with a phrase in it.
9. A listed title at the start of a name, or a full stop just before a comma, never makes an owner
   or a gap.
10. An anonymous lender never narrows a date or shortens a gap.
11. A loan is never said to fit none of its lender's entries if that lender may have had the work
    throughout, in consecutive entries joined by direct transfers.
12. A work is never called DOCUMENTED if its records, with `--held-by`, allow a day of its period
    without a named owner.
13. No named owner can have owned the work on a day listed under `certainly:`.
14. A listed phrase before a name, such as `sold to`, is never printed or matched as part of that name.
15. A line with no listed phrase outside quotes is read just as it was before there were phrases.
16. In an accepted line, a listed phrase outside quotes always begins an owner's entry.
17. `--held-by` never drops a hole with a possible day in the period if it has a lead. That includes
    an outsider's loan that must have ended after the narrowed start of the current owner, or of a
    named owner from whom the work reached them with no gap or unnamed owner between.

## Other rules
- A plain date allows any day of its year or month. Years run from 1000 to 2999, and months are
  English names in full.
- "Around" is five of the date's smallest unit on each side, so around 1920 is 1915 to 1925, and
  around June 1920 is January to November.
- "Before 1920" and "after 1920" both leave 1920 out.
- An owner goes on owning while a directly following dealer holds the work. So
  `Ada, until 1920; [Roux, 1920 to 1925]; Ben, 1925` is a contradiction: it leaves five years with no
  owner, and the dealer can't fill them.
- A doubtful full stop is refused. The one in `Madame X. Ben Keel` can't be told from the one in
  `John D. Keel`, so both names need quotes.
- An abbreviation right after an ampersand or an apostrophe is doubtful too, as in `V&A. Ben`. But
  the S of a possessive is no initial, so `ROUX'S. Ben` has a gap.
- A phrase says how the work came, and not from whom. So it never closes a gap or settles a disputed
  semicolon. The line above the entry keeps its warning, and adds the way.
- Any spaces may separate a phrase's words. A hyphen or an apostrophe doesn't end a word, so
  `Sold to-day` and `re-sold to Ben` are names.
- A phrase that's followed by another, or by a full stop, has no name after it. So
  `sold to given to Ben` and `sold to., 1930` are refused.
- A title's or an initial's full stop is doubtful if a phrase comes next, as in `Mr. B. Sold to Ben`.
- Phrases belong to the line. A lender and the `--held-by` NAME are taken as they're written.
- A direct transfer happens on one day. Everything before a gap ends by the time that anything after
  it begins. A line's final full stop is optional, and says nothing.
- A dealer after a gap, or at the start of a line, held the work for an owner who isn't recorded.
- A date is disputed if no day fits all that the records say about it. The program doesn't guess
  which record is wrong, and still narrows the work's other dates. No limit is carried past a
  disputed date, so in `Ada, until 1910. Ben, 1950 to 1940. Cy`, Cy's dates stay unknown.
- A semicolon whose date is disputed is shown as a possible gap, and not as a direct transfer.
- Each date is reported against the date that contradicts it most on either side, so mending one
  contradiction can reveal a smaller one.
- A lender had the work for the whole exhibition. Lenders are matched to entries by name, ignoring
  case, spacing, commas, full stops, quotes, apostrophes, brackets and invisible characters. So
  `US Trust` is `U.S. Trust`, and `Al Keel` is `A. L. Keel`. Accents, digits and hyphens count, and
  so does a suffix, so `Roux & Co.` isn't `Roux & Co., Ltd.`.
- A dot above an i never counts, even if it's typed as a character of its own or beside another
  accent. So `ı` with a circumflex is `î`. On any other letter, as in `ż`, it's an accent.
- An entry with an anonymous name matches no lender, even if it's a dealer's. So the lender
  `Private collection (Paris)` isn't in a line that has `"Private collection, Paris"`.
- A name's first word ends at a space or a comma, and is compared as lenders are. So the owner
  `"Probably, Cy Roe"` is unnamed, and `Probably-Roe` is named.
- An exhibition narrows dates only if its lender has exactly one entry. Any other is said to fall in
  a gap if it was certainly open on at least one day of it, and never closes that gap. It's a
  contradiction if its lender is identified but isn't in the line, and the line has a named owner
  for that time, or if it fits none of its lender's entries. Such a contradiction marks no date as
  disputed.
- An anonymous lender is printed as written, even in a contradiction of its exhibition's own dates.
- The line has a named owner for an exhibition's time if the exhibition was certainly open on a day
  that one certainly owned the work. A disputed date counts as it's written there. A semicolon that
  may be a gap accounts for no time, so `Ada, 1900 to 1920; Ben, 1925` has no owner for 1922. Nor
  does an unnamed owner, or a dealer who holds the work for one, and the entries cited include
  neither.
- As a lead, an exhibition runs from the first day of its first written date to the last day of its
  last. So `1950` and `until 1950` are both just that year, and `before 1950` is any earlier day.
- A loan must have ended after a day if either of its written dates is wholly after that day. So
  `1921 to before 1930` ended after 1920, and `1910 to around 1925` may not have. No loan must have
  ended after a start that has no last day.
- `--held-by` matches the last entry even if earlier entries have that name too. An anonymous NAME
  matches nothing.
- A period is backward only if it has no day, so `May 1940 to 1940` is May to December. It's checked
  before the catalogue is read.
- `made: before 1930` has no first day, so it cuts nothing, and no record is from before it. A
  `made:` date narrows no other date.
- A line that can't be read is reported, and the other works are still printed. A mistake in the
  catalogue's own layout stops the run before anything is printed.
- II, III and IV aren't abbreviations, so `John Keel, III. Ben` has a gap.
- A date, a closing bracket and a closing quote aren't words of a name or a place, and keep no full
  stop. So `Ada, 1900.; Ben`, `[Roux].; Ben` and `"Ada".; Ben` are refused.
- An unquoted name or place can end in "c.", as in `Roe & c., Paris`. Anywhere else it's for dates.
- No name or place can hold a semicolon, a bracket or a double quote, even inside quotes.
- The old reader doesn't learn new abbreviations, so the comparison shows where it takes a title for
  an owner. The writer quotes a name or a place that ends in any that either reader knows.
- The writer also quotes a place that would join the name, or be refused as part of the date, and a
  name or a place with a phrase anywhere in it.
- The writer refuses a date that wouldn't be read back, such as the year 999 or a day with no month.
- The comparison goes by position. Where the readers differ and both accept the line, it offers the
  line as Python would write the new reader's entries, if both then read that the same. So it
  offers none for a line with a phrase, which the writer would lose.
- A catalogue's rows can end in LF, CR LF or CR.
- Control characters in a catalogue are printed as U+FFFD.
