#!/usr/bin/env python3
"""Checks that the built server finishes its reloads while a KBART file keeps being replaced.

An optional argument is the number of journals, each of which has 100 issues.
"""
import os
import signal
import sys
import time

from harness import await_reload, receive, running_server, send
from inputs import annuals, write_catalog, write_kbart

JOURNALS = int(sys.argv[1]) if len(sys.argv) > 1 else 30_000
SOURCES = [{"name": name, "kbart": f"{name}.txt"} for name in ["Vendor", "Other"]]


def replace_file(source, version):
    """Returns the answer that the new file gives."""
    link = f"https://v.example/{version}"
    write_kbart(f"{source}.txt", [["Journal 0", *[""] * 10, link]])
    return {"status": "available", "source": source, "url": link}


def answer():
    return receive(send([{"journal": "Journal 0"}]))["answers"][0]


def new_catalog_is_served_during_a_batch():
    replace_file("Vendor", 0)
    newest = replace_file("Other", 0)
    write_catalog(annuals(JOURNALS), SOURCES, held=["Other"])
    os.rename("catalog.json", "next.json")
    write_catalog(annuals(JOURNALS), SOURCES, held=["Vendor"])
    with open("log", "w") as log, running_server(arguments=["--kbart", "kbart"], stderr=log) as server:
        os.rename("next.json", "catalog.json")
        server.send_signal(signal.SIGHUP)
        version = 0
        while answer()["source"] != "Other":
            version += 1
            assert version <= 30, "the batch held up the new catalog"
            newest = replace_file("Other", version)
            time.sleep(2)

        await_reload(lambda: answer() == newest, seconds=120)
        with open("log") as logged:
            assert {line for line in logged if not line.startswith("loaded ")} == {"reload: done\n"}


if __name__ == "__main__":
    new_catalog_is_served_during_a_batch()
