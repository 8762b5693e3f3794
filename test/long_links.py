#!/usr/bin/env python3
"""Checks that every answer gets through a real socket, however long the links are."""
import json

from harness import MAX_CITATIONS, MAX_DATAGRAM, receive, running_server, send
from inputs import write_catalog

BARE = {"status": "available", "source": "S"}
ROOM = MAX_DATAGRAM - len(json.dumps({"answers": [BARE] * MAX_CITATIONS}, separators=",:"))
LONGEST = ROOM - len(',"url":""')

# Each size of link, with how many of them a reply has room for.
CASES = {100: MAX_CITATIONS, 1526: 41, LONGEST: 1, LONGEST + 1: 0, 20_000_000: 0}


def link(size):
    return "https://".ljust(size, "a")


def expect_links(size, count):
    citations = [{"journal": f"J{size}"}] * MAX_CITATIONS
    reply = receive(send(citations))
    if "pad_to" in reply:
        reply = receive(send(citations, reply["pad_to"]))
    answers = [{**BARE, "url": link(size)}] * count + [BARE] * (MAX_CITATIONS - count)
    assert reply == {"answers": answers}, size


if __name__ == "__main__":
    journals = [{"titles": [f"J{size}"], "issues": [{"date": 2000}]} for size in CASES]
    holdings = [{"journal": f"J{size}", "url": link(size)} for size in CASES]
    write_catalog(journals, [{"name": "S", "holdings": holdings}])
    with running_server():
        for size, count in CASES.items():
            expect_links(size, count)
