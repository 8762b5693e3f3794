#!/usr/bin/env python3
"""Checks that the built server answers ordinary requests while it has too many vague ones."""
import json
import os
import select
import subprocess
import time

from harness import MAX_CITATIONS, MAX_DATAGRAM
from harness import connect, receive, request_for, running_server, send
from inputs import run_of, write_catalog

LOOKUP_SECONDS = 10
NEEDS_ISSUE = {"status": "needs_detail", "detail": "issue"}


def write_weekly():
    """It has run for 200 years, and each of its sources lacks every number 7."""
    issues = run_of(1820, volumes=200, per_volume=52)
    held = {"journal": "Weekly", "missing": [{"volume": volume + 1, "issue": 7} for volume in range(200)]}
    write_catalog([{"titles": ["Weekly"], "issues": issues}], [{"name": n, "holdings": [held]} for n in "ABC"])


def expect_ordinary_answer():
    client = send([{"journal": "Weekly", "date": "1900", "issue": 1}] * MAX_CITATIONS)
    client.settimeout(5)
    assert receive(client) == {"answers": [{"status": "available", "source": "A"}] * MAX_CITATIONS}


def keep_asking(seconds):
    end = time.monotonic() + seconds
    while time.monotonic() < end:
        expect_ordinary_answer()
        time.sleep(0.05)


def thirty_vague_requests():
    with running_server(), connect() as vague:
        for _ in range(30):
            vague.send(request_for([{"journal": "Weekly"}] * MAX_CITATIONS))
        keep_asking(LOOKUP_SECONDS)


def replies_waiting(client):
    replies = []
    while select.select([client], [], [], 0)[0]:
        replies.append(json.loads(client.recv(MAX_DATAGRAM)))
    return replies


def flood_of_every_kind():
    """Its requests would take many minutes and gigabytes, if they were all worked on."""
    kinds = [{}, {"date": "1820/2019"}, {"volume": "1-200"}, {"issue": "1-52"}, {"date": "1900/1949"}]
    env = {**os.environ, "STET_MEMORY": "128M"}
    with running_server(env=env, stderr=subprocess.DEVNULL), connect() as vague:
        for sent in range(2000):
            citation = {"journal": "Weekly", **kinds[sent % len(kinds)]}
            vague.send(request_for([citation] * (1 + sent % MAX_CITATIONS), 1000))
            if sent % 10 == 0:
                expect_ordinary_answer()  # This also keeps the socket's buffer from overflowing.

        # Some are answered, and the rest are dropped when their time is up.
        keep_asking(LOOKUP_SECONDS + 1)
        replies = replies_waiting(vague)
        assert replies and all(answer == NEEDS_ISSUE for reply in replies for answer in reply["answers"])
        assert receive(send([{"journal": "Weekly"}])) == {"answers": [NEEDS_ISSUE]}
        keep_asking(2)
        assert not replies_waiting(vague)


if __name__ == "__main__":
    write_weekly()
    thirty_vague_requests()
    flood_of_every_kind()
