#!/usr/bin/env python3
"""Checks that the built server soon loads a long run of issues, however its covers are written."""
import datetime
import itertools

from harness import receive, running_server, send
from inputs import write_catalog

SECONDS_TO_START = 10
FIRST_DAY = datetime.date(1900, 1, 1)


def expect_quick_start(issues):
    sources = [{"name": "S", "holdings": [{"journal": "Daily"}]}]
    write_catalog([{"titles": ["Daily"], "issues": issues}], sources)
    with running_server(SECONDS_TO_START):
        reply = receive(send([{"journal": "Daily", "date": "1901"}]))
        assert reply == {"answers": [{"status": "available", "source": "S"}]}, reply


def days(years):
    return [FIRST_DAY + datetime.timedelta(day) for day in range(years * 365)]


def unnumbered_daily_with_an_index():
    issues = [{"date": str(day), "volume": day.year} for day in days(50)]
    expect_quick_start(issues + [{"date": "1900/1949", "volume": "Index"}])


# Each list holds the ways to write one part of a day's cover. None leaves it out.
DATES = [str, lambda day: str(day)[:7], lambda day: day.year]
VOLUMES = [lambda day: None, lambda day: day.year]
NUMBERS = [lambda day: None, lambda day: day.timetuple().tm_yday, lambda day: day.toordinal()]
YEARS_TO_AN_INDEX = [1, 10, 100]


def every_kind_of_daily_with_indexes():
    century = days(100)
    for date, volume, number, years in itertools.product(DATES, VOLUMES, NUMBERS, YEARS_TO_AN_INDEX):
        if number(FIRST_DAY) is None and (date is not str or volume(FIRST_DAY) is None):
            continue  # Its issues couldn't be told from each other, or from an index.

        issues = []
        for first, covered in itertools.groupby(century, lambda day: day.year - day.year % years):
            issues += [{"date": date(d), "volume": volume(d), "issue": number(d)} for d in covered]
            name = "volume" if number(FIRST_DAY) is None else "issue"
            issues.append({"date": f"{first}/{first + years - 1}", name: "Index"})

        print(issues[0], issues[-1], flush=True)
        expect_quick_start(issues)


if __name__ == "__main__":
    unnumbered_daily_with_an_index()
    every_kind_of_daily_with_indexes()
