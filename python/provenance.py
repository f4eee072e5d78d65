"""Writes and splits the gallery's provenance lines. This is the older reader.

    Ada Vane, Ghent, 1888; [Galerie Roux, Paris, around 1900]. Ben Keel, before 1931 to May 1950.

A semicolon is a direct transfer, a full stop is a gap, and square brackets mark a dealer. Double
quotes protect a name or a place that has punctuation or digits in it.

The reader is forgiving. It takes the full stop after an initial or an abbreviation to be part of a
name, and whatever it can't read as a date to be part of the place.
"""

import datetime
import re
from dataclasses import dataclass

MONTHS = (
    "January February March April May June July August September October November December"
).split()
ABBREVIATIONS = set("c Mr Mrs Ms Dr St Mme Mlle Prof Rev Co Ltd Inc Jr Sr Bros".split())
# The writer also protects the words that only the new reader knows, in src/punctuation.stet.
QUOTED_ENDINGS = ABBREVIATIONS | set(
    "Capt Col Gen Maj Lt Adm Hon Rt Messrs Wm Thos Geo Chas Mt Ft Esq Bt Cie".split()
)
# The new reader joins these to the name before them, as it does "Jr" and the other suffixes above.
NUMERALS = ("II", "III", "IV")
# The new reader never leaves one of these in an unquoted name or place. See src/phrases.stet.
PHRASE = re.compile(r"(^| )([Bb]y +descent|[Ss]old|[Gg]iven|[Bb]equeathed) +to( |$)")

DATE = re.compile(
    r"(?:(before|after|around|c\.) )?(?:(?:([0-9]{1,2}) )?(%s) )?([12][0-9]{3})" % "|".join(MONTHS)
)
DATE_WORDS = ("before", "after", "around", "until")


class LineError(ValueError):
    """A line that can't be split, or an entry that can't be written."""


@dataclass(frozen=True)
class Date:
    year: int
    month: int | None = None
    day: int | None = None
    qualifier: str | None = None  # "before", "after" or "around"


@dataclass(frozen=True)
class Entry:
    name: str
    place: str = ""
    is_dealer: bool = False
    is_direct: bool = False  # whether it came straight from the entry before
    start: Date | None = None
    end: Date | None = None


def write_line(entries):
    """Returns the line that records these entries."""
    if not entries:
        raise LineError("a line needs an entry")
    if entries[0].is_direct:
        raise LineError("the first entry has nobody to come from")

    parts = [_write_entry(entries[0])]
    for entry in entries[1:]:
        parts += ["; " if entry.is_direct else ". ", _write_entry(entry)]
    return "".join(parts) + "."


def _write_entry(entry):
    fields = [_write_words(entry.name)]
    if entry.place:
        fields.append(_write_place(entry))
    if entry.start and entry.end:
        fields.append(f"{_write_date(entry.start)} to {_write_date(entry.end)}")
    elif entry.start:
        fields.append(_write_date(entry.start))
    elif entry.end:
        fields.append(f"until {_write_date(entry.end)}")

    text = ", ".join(fields)
    return f"[{text}]" if entry.is_dealer else text


def _write_place(entry):
    # The new reader refuses a place that may be part of the date after it.
    may_belong_to_date = (entry.start or entry.end) and entry.place in ["circa", "ca.", *MONTHS]
    if entry.place in NUMERALS or may_belong_to_date:
        return f'"{entry.place}"'
    return _write_words(entry.place)


def _write_words(words):
    if not words.strip() or re.search(r'[;"()\[\]\r\n]', words):
        raise LineError(f"can't write {words!r} in a line")

    is_plain = (
        all(char.isalpha() or char in " '&-" for char in words)
        and words == words.strip()
        and words.split()[0] not in DATE_WORDS
        and not PHRASE.search(words)
        # A gap's full stop may come next, and mustn't look like the end of an abbreviation.
        # The new reader finds one after an ampersand or an apostrophe too.
        and not _ends_in_abbreviation(re.split("[&']", words)[-1], QUOTED_ENDINGS)
    )
    return words if is_plain else f'"{words}"'


def _write_date(date):
    month = MONTHS[date.month - 1] if date.month in range(1, 13) else None
    text = " ".join(str(part) for part in [date.qualifier, date.day, month, date.year] if part)
    if _read_date(text) != date:
        raise LineError(f"can't write {date!r} in a line")
    return text


def split_line(line):
    """Returns the entries that a line records."""
    line = line.strip().removesuffix(".")
    entries, start, is_direct = [], 0, False
    for mark in re.finditer(r'"[^"]*"|;|\.(?= )', line):
        text = line[start : mark.start()]
        if mark[0] == ";" or (mark[0] == "." and not _ends_in_abbreviation(text, ABBREVIATIONS)):
            entries.append(_split_entry(text, is_direct))
            start, is_direct = mark.end(), mark[0] == ";"
    return entries + [_split_entry(line[start:], is_direct)]


def _ends_in_abbreviation(text, abbreviations):
    word = re.split(r"[ .,\[-]", text[-8:])[-1]
    return word in abbreviations or (len(word) == 1 and word.isupper())


def _split_entry(text, is_direct):
    text = text.strip()
    is_dealer = text.startswith("[") and text.endswith("]")
    if is_dealer:
        text = text[1:-1]

    fields = [field.strip() for field in re.findall(r'(?:"[^"]*"|[^,])+', text)]
    if not fields or not fields[0]:
        raise LineError("an entry has no name")

    start, end = _split_dates(fields[-1]) if len(fields) > 1 else (None, None)
    if start or end:
        fields.pop()
    name, *places = [field.strip('"') for field in fields]
    return Entry(name, ", ".join(places), is_dealer, is_direct, start, end)


def _split_dates(field):
    field = " ".join(field.split())
    if field.startswith("until "):
        return None, _read_date(field.removeprefix("until "))

    first, to, last = field.partition(" to ")
    start, end = _read_date(first), _read_date(last)
    return (start, end) if start and (end or not to) else (None, None)


def _read_date(text):
    match = DATE.fullmatch(text)
    if not match:
        return None

    qualifier, day, month, year = match.groups()
    date = Date(
        int(year),
        MONTHS.index(month) + 1 if month else None,
        int(day) if day else None,
        "around" if qualifier == "c." else qualifier,
    )
    if day:
        try:
            datetime.date(date.year, date.month, date.day)
        except ValueError:
            raise LineError(f"there's no such day as {text}") from None
    return date
