#!/usr/bin/env python3
"""Checks and serves a large KBART file with the built program, and replaces it on a real disk.

An optional argument is the number of journals, each of which has 100 issues and 20 rows.
"""
import subprocess
import sys
import time

from harness import await_reload, next_line, receive, run_check, running_server, send, timed
from inputs import journals_of, run_of, write_catalog, write_kbart

JOURNALS = int(sys.argv[1]) if len(sys.argv) > 1 else 2000
COUNTS = f"v.txt: {10 * JOURNALS} used, {10 * JOURNALS} skipped"


def link(journal, year):
    return f"https://v.example/{journal}/{year}/".ljust(100, "x")


def rows_from(first_year):
    """Each row covers a year. Half of them are for journals that aren't listed."""
    for n in range(2 * JOURNALS):
        for year in range(first_year, first_year + 10):
            ends = [f"{year}-01-01", year - 1989, 1, f"{year}-10-01", "", ""]
            yield [f"Journal {n}", "", "", *ends, "R900Y;P1Y", "fulltext", link(n, year)]


def check_reports_every_skipped_row():
    ended = run_check()
    assert ended.returncode == 0, ended.stderr
    *skipped, counts = ended.stdout.splitlines()
    lines = [int(line.split(":")[1]) for line in skipped]
    assert lines == list(range(2 + 10 * JOURNALS, 2 + 20 * JOURNALS))
    assert counts == COUNTS, counts


def statuses():
    citations = [{"journal": f"Journal {n}", "date": 1990} for n in [0, JOURNALS - 1]]
    return [answer["status"] for answer in receive(send(citations))["answers"]]


def has_new_file():
    seen = statuses()
    assert seen in (["available"] * 2, ["not_held"] * 2), seen
    return seen == ["not_held"] * 2


def server_takes_up_a_replaced_file():
    with running_server(arguments=["--kbart", "kbart"], stderr=subprocess.PIPE) as server:
        assert next_line(server.stderr, 10) == f"loaded {COUNTS}\n"
        assert statuses() == ["available"] * 2
        answers = receive(send([{"journal": f"Journal {JOURNALS - 1}", "date": 1995}]))["answers"]
        assert answers[0]["url"] == link(JOURNALS - 1, 1995), answers
        write_kbart("v.txt", rows_from(2000))
        await_reload(has_new_file, seconds=90)


if __name__ == "__main__":
    quarterlies = journals_of(JOURNALS, run_of(1990, volumes=25, per_volume=4))
    write_catalog(quarterlies, [{"name": "Vendor", "kbart": "v.txt"}])
    write_kbart("v.txt", rows_from(1990))
    timed(check_reports_every_skipped_row)
    timed(server_takes_up_a_replaced_file)
