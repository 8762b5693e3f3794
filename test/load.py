#!/usr/bin/env python3
"""Runs the built server on real sockets, with a large catalog and the largest requests.

An optional argument is the number of ordinary journals, each of which has 100 issues.
"""
import select
import sys
import time

from harness import MAX_CITATIONS, MAX_DATAGRAM, receive, running_server, send, timed
from inputs import journals_of, run_of, write_catalog

JOURNALS = int(sys.argv[1]) if len(sys.argv) > 1 else 2000
SOURCES = [f"Source {number} ".ljust(100, "x") for number in range(20)]


def write_large_catalog():
    """Each ordinary journal has one source. All sources have the Weekly, with the same gaps."""
    journals = journals_of(JOURNALS, run_of(1990, volumes=25, per_volume=4))
    journals.append({"titles": ["Weekly"], "issues": run_of(1820, volumes=200, per_volume=52)})
    missing = [{"volume": volume, "issue": 7} for volume in range(10, 200, 10)]
    weekly = {"journal": "Weekly", "missing": missing, "embargo": "P365D"}
    held = [{"journal": f"Journal {n}"} for n in range(JOURNALS)]
    sources = [
        {"name": name, "holdings": [weekly] + held[at :: len(SOURCES)]}
        for at, name in enumerate(SOURCES)
    ]
    write_catalog(journals, sources)


def ask_about(journals, size=0):
    reply = receive(send([{"journal": f"Journal {n}", "date": "2000"} for n in journals], size))
    answers = [{"status": "available", "source": SOURCES[n % len(SOURCES)]} for n in journals]
    assert reply == {"answers": answers}, reply


def largest_datagram():
    ask_about(range(MAX_CITATIONS), MAX_DATAGRAM)


def thousand_ordinary_requests():
    for first in range(1000):
        ask_about([(first + n) % JOURNALS for n in range(10)])


def vaguest_request():
    reply = receive(send([{"journal": "Weekly"}] * MAX_CITATIONS))
    assert reply == {"answers": [{"status": "needs_detail", "detail": "date"}] * MAX_CITATIONS}, reply


def ordinary_request_passes_slow_ones():
    slow = [send([{"journal": "Weekly"}] * MAX_CITATIONS) for _ in range(8)]
    timed(largest_datagram)
    answered, _, _ = select.select(slow, [], [], 0)
    assert len(answered) < len(slow) / 2, "it waited its turn behind the slow requests"


def main():
    write_large_catalog()
    start = time.monotonic()
    with running_server():
        print(f"start: {time.monotonic() - start:.3f} s")
        for step in [largest_datagram, thousand_ordinary_requests, vaguest_request]:
            timed(step)
        ordinary_request_passes_slow_ones()


if __name__ == "__main__":
    main()
