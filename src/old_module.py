"""Answers old_module.stet, by converting between its records and the Python module's."""

import provenance
from stet import Date, Entry, LineError, Link, Qualifier, Role, Span


def split_line(line):
    try:
        return [to_stet_entry(entry) for entry in provenance.split_line(line)]
    except provenance.LineError as error:
        raise LineError(str(error)) from None


def write_line(entries):
    try:
        return provenance.write_line([to_old_entry(entry) for entry in entries])
    except provenance.LineError as error:
        raise LineError(str(error)) from None


def to_stet_entry(entry):
    return Entry(
        name=entry.name,
        place=entry.place,
        role=Role.dealer if entry.is_dealer else Role.owner,
        link=Link.direct if entry.is_direct else Link.gap,
        span=Span(to_stet_date(entry.start), to_stet_date(entry.end)),
    )


def to_stet_date(date):
    if date is None:
        return None
    return Date(Qualifier(date.qualifier or "exact"), date.year, date.month, date.day)


def to_old_entry(entry):
    return provenance.Entry(
        name=entry.name,
        place=entry.place,
        is_dealer=entry.role == Role.dealer,
        is_direct=entry.link == Link.direct,
        start=to_old_date(entry.span.start),
        end=to_old_date(entry.span.end),
    )


def to_old_date(date):
    if date is None:
        return None
    qualifier = None if date.qualifier == Qualifier.exact else date.qualifier.value
    return provenance.Date(date.year, date.month, date.day, qualifier)
