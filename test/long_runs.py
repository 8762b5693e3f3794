#!/usr/bin/env python3
"""Checks that the built server soon loads a long run of issues."""
import datetime

from harness import receive, running_server, send, write_catalog

SECONDS_TO_START = 10
FIRST_DAY = datetime.date(1900, 1, 1)


def expect_quick_start(issues):
    sources = [{"name": "S", "holdings": [{"journal": "Daily"}]}]
    write_catalog([{"titles": ["Daily"], "issues": issues}], sources)
    with running_server(SECONDS_TO_START):
        reply = receive(send([{"journal": "Daily", "date": "1901"}]))
        assert reply == {"answers": [{"status": "available", "source": "S"}]}, reply


def days(years):
    return [FIRST_DAY + datetime.timedelta(day) for day in range(years * 365)]


def unnumbered_daily_with_an_index():
    issues = [{"date": str(day), "volume": day.year} for day in days(50)]
    expect_quick_start(issues + [{"date": "1900/1949", "volume": "Index"}])


if __name__ == "__main__":
    unnumbered_daily_with_an_index()
