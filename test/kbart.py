#!/usr/bin/env python3
"""Checks and serves a large KBART file with the built program, and replaces it on a real disk.

An optional argument is the number of journals, each of which has 100 issues and 20 rows.
"""
import os
import subprocess
import sys
import time

from harness import next_line, receive, running_server, send, write_catalog

JOURNALS = int(sys.argv[1]) if len(sys.argv) > 1 else 2000
COUNTS = f"v.txt: {10 * JOURNALS} used, {10 * JOURNALS} skipped"
COLUMNS = """publication_title print_identifier online_identifier
    date_first_issue_online num_first_vol_online num_first_issue_online
    date_last_issue_online num_last_vol_online num_last_issue_online
    embargo_info coverage_depth title_url""".split()


def write_quarterlies():
    issues = [
        {"date": f"{1990 + at // 4}-{1 + at % 4 * 3:02}", "volume": 1 + at // 4, "issue": 1 + at % 4}
        for at in range(100)
    ]
    journals = [{"titles": [f"Journal {n}"], "issues": issues} for n in range(JOURNALS)]
    write_catalog(journals, [{"name": "Vendor", "kbart": "v.txt"}])


def link(journal, year):
    return f"https://v.example/{journal}/{year}/".ljust(100, "x")


def write_rows(first_year):
    """Each row covers a year. Half of them are for journals that aren't listed."""
    with open("new.txt", "w") as file:
        print(*COLUMNS, sep="\t", file=file)
        for n in range(2 * JOURNALS):
            for year in range(first_year, first_year + 10):
                ends = [f"{year}-01-01", year - 1989, 1, f"{year}-10-01", "", ""]
                print(f"Journal {n}", "", "", *ends, "R900Y;P1Y", "fulltext", link(n, year), sep="\t", file=file)
    os.rename("new.txt", "kbart/v.txt")


def check_reports_every_skipped_row():
    command = [os.environ["PROGRAM"], "--check", "--catalog", "catalog.json", "--kbart", "kbart"]
    *skipped, counts = subprocess.check_output(command, text=True, timeout=60).splitlines()
    lines = [int(line.split(":")[1]) for line in skipped]
    assert lines == list(range(2 + 10 * JOURNALS, 2 + 20 * JOURNALS))
    assert counts == COUNTS, counts


def statuses():
    citations = [{"journal": f"Journal {n}", "date": 1990} for n in [0, JOURNALS - 1]]
    return [answer["status"] for answer in receive(send(citations))["answers"]]


def server_takes_up_a_replaced_file():
    with running_server(arguments=["--kbart", "kbart"], stderr=subprocess.PIPE) as server:
        assert next_line(server.stderr, 10) == f"loaded {COUNTS}\n"
        assert statuses() == ["available"] * 2
        answers = receive(send([{"journal": f"Journal {JOURNALS - 1}", "date": 1995}]))["answers"]
        assert answers[0]["url"] == link(JOURNALS - 1, 1995), answers
        write_rows(2000)
        deadline = time.monotonic() + 90
        while (seen := statuses()) != ["not_held"] * 2:
            assert seen == ["available"] * 2, seen
            assert time.monotonic() < deadline, "the new file wasn't taken up"
            time.sleep(0.05)


if __name__ == "__main__":
    os.makedirs("kbart", exist_ok=True)
    write_quarterlies()
    write_rows(1990)
    for step in [check_reports_every_skipped_row, server_takes_up_a_replaced_file]:
        start = time.monotonic()
        step()
        print(f"{step.__name__}: {time.monotonic() - start:.1f} s")
