#!/usr/bin/env python3
"""Checks that the built server finishes its reloads while a KBART file keeps being replaced.

An optional argument is the number of journals, each of which has 100 issues.
"""
import os
import signal
import sys
import time

from harness import receive, running_server, send, write_catalog
from kbart import COLUMNS

JOURNALS = int(sys.argv[1]) if len(sys.argv) > 1 else 30_000


def write_slow_catalog(source):
    issues = [{"date": 1900 + year, "volume": year} for year in range(100)]
    journals = [{"titles": [f"Journal {n}"], "issues": issues} for n in range(JOURNALS)]
    sources = [{"name": name, "kbart": f"{name}.txt"} for name in ["Vendor", "Other"]]
    write_catalog(journals, sources, held=[source])


def replace_file(source, version):
    """Returns the answer that the new file gives."""
    link = f"https://v.example/{version}"
    with open("new.txt", "w") as file:
        print(*COLUMNS, sep="\t", file=file)
        print("Journal 0", *[""] * 10, link, sep="\t", file=file)
    os.rename("new.txt", f"kbart/{source}.txt")
    return {"status": "available", "source": source, "url": link}


def answer():
    return receive(send([{"journal": "Journal 0"}]))["answers"][0]


def new_catalog_is_served_during_a_batch():
    os.makedirs("kbart", exist_ok=True)
    replace_file("Vendor", 0)
    newest = replace_file("Other", 0)
    write_slow_catalog("Other")
    os.rename("catalog.json", "next.json")
    write_slow_catalog("Vendor")
    with open("log", "w") as log, running_server(arguments=["--kbart", "kbart"], stderr=log) as server:
        os.rename("next.json", "catalog.json")
        server.send_signal(signal.SIGHUP)
        version = 0
        while answer()["source"] != "Other":
            version += 1
            assert version <= 30, "the batch held up the new catalog"
            newest = replace_file("Other", version)
            time.sleep(2)

        deadline = time.monotonic() + 120
        while answer() != newest:
            assert time.monotonic() < deadline, "the last file wasn't taken up"
            time.sleep(0.05)

        with open("log") as logged:
            assert {line for line in logged if not line.startswith("loaded ")} == {"reload: done\n"}


if __name__ == "__main__":
    new_catalog_is_served_during_a_batch()
