# Reviews

## 9 January 2027, at f78292b
**No bug was found.**

Tried on the built program:
- By hand: phrases beside brackets, quotes, titles and odd spaces; `--held-by` with vague starts and
  outside loans; repeated lenders; `made:`; and the edges of a period and of the calendar.
- A catalogue that's empty, doubled, behind a link or piped from the program itself, and a full disk.
- 200,000 lines of random words, marks and control characters, in all three commands. None panicked.
- 40,000 random works, with and without phrases. The phrases changed no audit, and nothing in a
  timeline but the line above an entry.
- 50,000 awkward lines from the Python writer. Both readers got back what it wrote.
- Lines of 100,000 entries, titles or suffixes. No command took much over 3 seconds.

### For the owner to decide
Each of these follows a rule in README.md or NOTES.md, but could mislead a user. The worst come
first. Each verdict is from `audit - '1933 to 1945'`.

1. **Common wordings for an unknown owner pass as named.** This is DOCUMENTED:
   `Ada, 1900; sold to a private collection, 1930; given to the Museum, 1960.`
   So it is with `X`, `-` or `Whereabouts unknown` as the second entry's name, though README.md
   calls X anonymous among the abbreviations. `Private collection Paris` and `Perhaps Cy Roe` are
   named owners too. A phrase invites an "a" or a "the". Should those be ignored, and the list grow?
2. **`--held-by` can pass a work that an outsider lent.** With `--held-by Museum`, each of these is
   DOCUMENTED, and Otto isn't mentioned. His loan isn't wholly after Museum's narrowed start, so
   it's no lead. Yet if Museum still has the work, each line leaves no room for him. Should a loan
   be a lead whenever that's so?

   | Line | Exhibition |
   |-|-|
   | `Ada, 1900; Museum.` | `1932 \| Salon \| Otto` |
   | `Ada, 1900; Museum, after 1920.` | `1950 \| Salon \| Otto` |
   | `Museum, 1920.` | `1920 to 1932 \| Salon \| Otto` |

3. **A sale to a dealer leaves the seller as the owner.** `Ada, 1900; sold to [Roux, 1930]; Museum,
   1960.` is DOCUMENTED, on Ada's ownership. Its timeline says both "direct transfer, by sale" and
   "Ada (entry 1) still owned it", with no warning. Should a phrase on a dealer be flagged?
4. **Two loans that can't both be true pass, if each lender has several entries.** Take
   `Ada, 1900; Ben; Cy, 1950; Ada, 1960; Ben, 1970 to 1980.`, with `1920 | Salon | Ben` and
   `1940 | Salon | Ada`. Ben had it by 1920, so Ada didn't in 1940. But each loan is checked alone,
   so `timeline` exits with 0, and the work is DOCUMENTED. Rule 6 in NOTES.md promises more than that.
5. **A phrase in mid-entry merges two owners** (question 3 in NOTES.md). `Ada, sold to Ben, 1930 to
   1960` is DOCUMENTED, with Ben's years as Ada's. So is
   `Ada, 1900; then by descent to private collection, 1930 to 1960.`
6. **Initials can hide a gap** (question 1). `Ada, 1900; Mr. B. Ben Roe, 1950 to 1960.` is DOCUMENTED,
   and `compare` finds no difference. If a gap after Mr. B. was meant, it's UNCERTAIN.
7. **An unlisted abbreviation invents an owner and a gap** (question 2), as `Ben, n.d.; Cy` does. For
   `Ada Vane, Ph.D., Ghent, 1900.` the old reader is right, but `compare` offers a line that would
   make the mistake permanent: `Ada Vane, Ph. "D.", Ghent, 1900.`
8. **An owner's own loan can be called a contradiction.** That happens to the lender `Ben Vane` with
   `by descent to her son, Ben Vane, 1930 to 1960`, which is "her son" of "Ben Vane". It also happens
   to the lender `Ada, Ghent` with `Ada, Ghent, 1900 to 1950`.
