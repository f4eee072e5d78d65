# Artwork History Line Reader

Reads the one-line histories that a gallery keeps of its works. It narrows their vague dates by the
neighbouring entries and by exhibitions, names the evidence for each, and explains contradictions
and undocumented periods. It replaces the reader in python/provenance.py, and can compare the two.

Building needs Python 3.11 or later and a C compiler. Keep the whole out/ folder together.

    stet release -o out/provenance
    out/provenance timeline examples/gallery.txt   # each work's timeline
    out/provenance compare examples/gallery.txt    # where the old and new readers differ

Both exit with 1 if something needs a look (a contradiction, an unreadable line or a difference), as
the invented works in that file do. A gap alone doesn't count. They exit with 2 if the catalogue
can't be read, and with 3 if output was lost. `-` reads standard input:

    out/provenance timeline - <<'END'
    work: Pears
    line: Ada Vane, Ghent, 1888 to around 1920. [Galerie Roux, 1931]; Ben Keel, 1933.
    exhibition: 1922 | Winter Salon | Ada Vane
    END

That prints, among the rest:

      1. Owner: Ada Vane, Ghent
         from   1888
         until  between 1922 and 1925 (written: around 1920)
                  not before 1922, since Ada Vane lent it to Winter Salon in 1922 (exhibition 1)
      : GAP. Nothing records how it reached Galerie Roux.
      :   certainly undocumented: 1926 to 1930
      :   possibly undocumented: 1922 to 1931
      2. Dealer, not owner: Galerie Roux

## The catalogue
Each `work:` has one `line:`, and then any number of `exhibition: DATES | TITLE | LENDER`. The lender
can be left out. A row that begins with `#` is a comment. A line's entries go from oldest to newest,
and each is `NAME, PLACE, DATES`, where only the name is needed.

| Write | For |
|-|-|
| `Ada; Ben` | a direct transfer |
| `Ada. Ben` | a gap |
| `[Roux, Paris, 1920]` or `(Roux, Paris, 1920)` | a dealer, who held the work without owning it |
| `1920`, `1920 to 1931`, `until 1931` | when the work came, when it came and went, or when it went |
| `1920`, `May 1920`, `2 May 1920` | a date, which may follow `before`, `after`, `around` or `c.` |
| `"John D. Keel"`, `"Studio 54"` | a name or a place with digits or punctuation in it |

### Abbreviations
These are all the abbreviations that are known, with capitals as shown.

| Where it needs no quotes | Abbreviation |
|-|-|
| at the start of a name, alone or in a row | Mr. Mrs. Ms. Dr. Mme. Mlle. Prof. Rev. Capt. Col. Gen. Maj. Lt. Adm. Hon. Rt. Messrs. Wm. Thos. Geo. Chas. and any initial but the anonymous X. |
| there, or at the start of a place | St. Mt. Ft. |
| at the end of a name or a place, right before a mark (see below) | Co. Ltd. Inc. Jr. Sr. Bros. Esq. Bt. Cie. |
| before a date | c. |

Any word of a name or a place, listed or not, keeps its full stop if the very next character is a
comma, a semicolon, a closing bracket or a second full stop. So `Cambridge, Mass., 1900` needs no
quotes, `Mass.; Ben` is a direct transfer, and `Mass.. Ben` is a gap.

Anywhere else, as in `Ada Hon. Ben Roe` or `John D. Keel`, a known abbreviation's full stop may or
may not be a gap, so the line is refused until the name is in quotes. There are two limits:

- Any other abbreviation in mid-name needs quotes, or its full stop is read as a gap. Write
  `"Cmdr. John Keel"`.
- A name made only of titles and initials needs quotes, or a gap after it is read as part of a longer
  name. Write `"Col". Ben Roe` or `"Mr. B.". Ben Roe`. So does a place that's only St, Mt or Ft.

## What's proved
- An entry is read as direct exactly when a semicolon comes before it, and as an owner exactly when
  it has no bracket. A timeline keeps each entry's role, and each of its gaps, whatever the dates
  are. Telling a gap's full stop from an abbreviation's is only tested.
- Each narrowed date stays inside the range of the date that was written. Each end that moved is
  tied to another date that has that very limit. Turning words into a range is only tested.
- Given which events can't be later than which, narrowing rules out no day that the records allow,
  and finds no contradiction in dates that can all be true. A date that it marks as disputed is left
  as written, and narrows nothing. Working out that order from the line and the loans is only tested.
- Given the dates on each side of a gap, the days called certainly undocumented lie between them,
  and the possibly undocumented ones leave none out. Picking those two dates is only tested.
- When both readers accept a line, the comparison finds exactly the positions whose entries differ.

## What's only tested
- That narrowing is as tight as the records allow, and finds every contradiction between dates. It's
  compared with trying every history of a few events, and run on invented true histories.
- That known abbreviations, and full stops right before a mark, make no owner and no gap.
- That the new reader recovers whatever the Python module writes, and the module itself. What Python
  returns is checked against its types on every call.
- Reading the catalogue, placing exhibitions that have no entry of their own, and all printing.
