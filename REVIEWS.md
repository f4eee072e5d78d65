# Reviews

## 9 January 2027, at f78292b
**No bug was found.**

Tried on the built program:
- By hand: phrases beside brackets, quotes, titles and odd spaces; `--held-by` with vague starts and
  outside loans; repeated lenders; `made:`; and the edges of a period and of the calendar.
- A catalogue that's empty, doubled, behind a link or piped from the program itself, and a full disk.
- 200,000 lines of random words, marks and control characters, in all three commands. None panicked.
- 40,000 random works, with and without phrases. The phrases changed no audit, and nothing in a
  timeline but the line above an entry.
- 50,000 awkward lines from the Python writer. Both readers got back what it wrote.
- Lines of 100,000 entries, titles or suffixes. No command took much over 3 seconds.

### For the owner to decide
Each of these follows a rule in README.md or NOTES.md, but could mislead a user. The worst come
first. Each verdict is from `audit - '1933 to 1945'`.

1. **Common wordings for an unknown owner pass as named.** This is DOCUMENTED:
   `Ada, 1900; sold to a private collection, 1930; given to the Museum, 1960.`
   So it is with `X`, `-` or `Whereabouts unknown` as the second entry's name, though README.md
   calls X anonymous among the abbreviations. `Private collection Paris` and `Perhaps Cy Roe` are
   named owners too. A phrase invites an "a" or a "the". Should those be ignored, and the list grow?
2. **`--held-by` can pass a work that an outsider lent.** With `--held-by Museum`, each of these is
   DOCUMENTED, and Otto isn't mentioned. His loan isn't wholly after Museum's narrowed start, so
   it's no lead. Yet if Museum still has the work, each line leaves no room for him. Should a loan
   be a lead whenever that's so?

   | Line | Exhibition |
   |-|-|
   | `Ada, 1900; Museum.` | `1932 \| Salon \| Otto` |
   | `Ada, 1900; Museum, after 1920.` | `1950 \| Salon \| Otto` |
   | `Museum, 1920.` | `1920 to 1932 \| Salon \| Otto` |

3. **A sale to a dealer leaves the seller as the owner.** `Ada, 1900; sold to [Roux, 1930]; Museum,
   1960.` is DOCUMENTED, on Ada's ownership. Its timeline says both "direct transfer, by sale" and
   "Ada (entry 1) still owned it", with no warning. Should a phrase on a dealer be flagged?
4. **Two loans that can't both be true pass, if each lender has several entries.** Take
   `Ada, 1900; Ben; Cy, 1950; Ada, 1960; Ben, 1970 to 1980.`, with `1920 | Salon | Ben` and
   `1940 | Salon | Ada`. Ben had it by 1920, so Ada didn't in 1940. But each loan is checked alone,
   so `timeline` exits with 0, and the work is DOCUMENTED. Rule 6 in NOTES.md promises more than that.
5. **A phrase in mid-entry merges two owners** (question 3 in NOTES.md). `Ada, sold to Ben, 1930 to
   1960` is DOCUMENTED, with Ben's years as Ada's. So is
   `Ada, 1900; then by descent to private collection, 1930 to 1960.`
6. **Initials can hide a gap** (question 1). `Ada, 1900; Mr. B. Ben Roe, 1950 to 1960.` is DOCUMENTED,
   and `compare` finds no difference. If a gap after Mr. B. was meant, it's UNCERTAIN.
7. **An unlisted abbreviation invents an owner and a gap** (question 2), as `Ben, n.d.; Cy` does. For
   `Ada Vane, Ph.D., Ghent, 1900.` the old reader is right, but `compare` offers a line that would
   make the mistake permanent: `Ada Vane, Ph. "D.", Ghent, 1900.`
8. **An owner's own loan can be called a contradiction.** That happens to the lender `Ben Vane` with
   `by descent to her son, Ben Vane, 1930 to 1960`, which is "her son" of "Ben Vane". It also happens
   to the lender `Ada, Ghent` with `Ada, Ghent, 1900 to 1950`.

## 9 January 2027, at 3a2c70e
**Two small bugs were found, both in matching a lender's name.** Each calls sound records a
contradiction. Each verdict below is from `audit - '1933 to 1945'`.

### Bugs
1. **Case isn't ignored in a Turkish name.**

       work: Pears
       line: Yılmaz, 1900 to 1950.
       exhibition: 1920 | Salon | YILMAZ

   README.md says that lenders are matched ignoring case, and YILMAZ is Yılmaz in capitals. So the
   loan is entry 1's, and the work is DOCUMENTED. But `timeline` says that YILMAZ "isn't in the
   line" and reports a CONTRADICTION, and the work is UNCHECKED. So it is with `Ali` and `ALİ`.
   `--held-by YILMAZ` doesn't match `Yılmaz, 1900.` either, which stays UNCERTAIN.
2. **The apostrophe `ʼ` (U+02BC) isn't ignored.** It looks like `’`, and is accepted without quotes.

       work: Pears
       line: OʼNeil, 1900 to 1950.
       exhibition: 1920 | Salon | O'Neil

   NOTES.md says that lenders are matched ignoring apostrophes, so this too is entry 1's loan, and
   DOCUMENTED, as it is with `O’Neil` in the line. But it's a CONTRADICTION, and UNCHECKED. So it is
   with the lenders `O’Neil` and `ONeil`.

### What was tried
This review looked where the last one didn't, and found nothing else wrong.
- The release that README.md describes: moved, behind a link, with an empty or a hostile Python
  environment, and without its Python folder. Odd arguments and file names, UTF-16, closed streams,
  a pipe that stalls for 70 seconds, and the example catalogue cut short at every byte.
- 60,000 works, dated to the day, month or year around leap days and the calendar's ends, against
  a solver written for this review. It agreed on which works have contradicting dates, on every
  range printed for the others, and on every certain day, and found no possible day left out.
- 200,000 lines with no phrase outside quotes, but many near misses. Each has the same timeline as
  it had before there were phrases, at ae091e1.
- 608,000 lines from the Python writer, trying each character up to U+31FFF in a name and a place.
  Both readers got back what it wrote.
- Lenders spelled with other cases, accents, ligatures, quotes, apostrophes and hyphens.
- A catalogue of 200,000 works. `compare` took 20 seconds, the others under 3, and each 214 MB.

### For the owner to decide
These follow the written rules, and aren't among the eight above. The worst come first.

1. **A doubted entry can document the owner before it.** `Ada, 1900; probably Ben, 1950.` is
   DOCUMENTED, and the audit lists only Ada. The only evidence that she kept it past 1900 is the
   entry that's doubted, and without it the work is UNCERTAIN. Should such an entry narrow dates?
2. **An anonymous owner passes as named if the city comes first.** `Ada, 1900; Paris, private
   collection, 1930 to 1960.` is DOCUMENTED, with "Paris" as the owner. Should an anonymous wording
   in a place be refused?
3. **An outsider's loan can cover an owner's whole time, unreported.** With `Ada, 1930 to 1931.` and
   `1920 to 1950 | Salon | Otto`, both can't be true. But no single day is certainly Ada's, so
   `timeline` exits with 0. Rule 6 in NOTES.md promises more than that.
4. **A work can be UNDOCUMENTED for years in which it may not have existed.** `Ada, 1944 to 1960.`
   with `made: around 1940` gives `certainly: 1935 to 1943`, though Ada may have had it new. Should
   certain days begin only after the last day that `made:` allows?
5. **A work that comes back from a dealer splits its owner's time.** With `Ada, 1900; [Roux, 1910 to
   1912]; Ada, 1912 to 1950.`, her loan from `1905 to 1920` is a contradiction. Yet the same page has
   her owning it throughout.
6. **A placeholder is an identified lender.** With `Ada, 1900 to 1950.`, a loan in 1920 by `?`, `-`,
   `n/a` or `""` makes the work UNCHECKED. Should a lender with no letter or digit count as left out?
7. **The line that `compare` offers can change a name.** If a tab separates the words of `Ada Vane`,
   the offered line has U+FFFD there. Once that's pasted back, her own loan is a contradiction.
