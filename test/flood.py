#!/usr/bin/env python3
"""Checks that the built server answers ordinary requests while it has too many vague ones."""
import time

from harness import MAX_CITATIONS, connect, receive, request_for, running_server, send, write_catalog

LOOKUP_SECONDS = 10


def write_weekly():
    """It has run for 200 years, and each of its sources lacks an issue of each."""
    issues = [
        {"date": f"{1820 + volume}-{1 + issue * 12 // 52:02}", "volume": volume + 1, "issue": issue + 1}
        for volume in range(200)
        for issue in range(52)
    ]
    held = {"journal": "Weekly", "missing": [{"volume": volume + 1, "issue": 7} for volume in range(200)]}
    write_catalog([{"titles": ["Weekly"], "issues": issues}], [{"name": n, "holdings": [held]} for n in "ABC"])


def expect_ordinary_answer():
    client = send([{"journal": "Weekly", "date": "1900", "issue": 1}] * MAX_CITATIONS)
    client.settimeout(5)
    assert receive(client) == {"answers": [{"status": "available", "source": "A"}] * MAX_CITATIONS}


def keep_asking(seconds):
    end = time.monotonic() + seconds
    while time.monotonic() < end:
        expect_ordinary_answer()
        time.sleep(0.05)


def thirty_vague_requests():
    with running_server(), connect() as vague:
        for _ in range(30):
            vague.send(request_for([{"journal": "Weekly"}] * MAX_CITATIONS))
        keep_asking(LOOKUP_SECONDS)


if __name__ == "__main__":
    write_weekly()
    thirty_vague_requests()
