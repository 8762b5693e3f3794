#!/usr/bin/env python3
"""Checks that the built server outlives a new catalog that doesn't fit in its memory."""
import os
import signal
import subprocess

from harness import next_line, receive, running_server, send, write_catalog

ISSUES = [{"date": 1900 + year, "volume": year} for year in range(100)]


def write_journals(count):
    """The source's name says which catalog an answer came from."""
    journals = [{"titles": [f"Journal {n}"], "issues": ISSUES} for n in range(count)]
    write_catalog(journals, [{"name": f"{count}", "holdings": [{"journal": "Journal 0"}]}])


def journals_in_use():
    return int(receive(send([{"journal": "Journal 0"}]))["answers"][0]["source"])


def reload_with(count):
    """Returns whether a server with one journal took up a catalog of `count` journals."""
    write_journals(count)
    os.rename("catalog.json", "next.json")
    write_journals(1)
    with running_server(stderr=subprocess.PIPE, env={**os.environ, "STET_MEMORY": "64M"}) as server:
        os.rename("next.json", "catalog.json")
        server.send_signal(signal.SIGHUP)
        line = ""
        while not line.startswith("reload: "):
            line = next_line(server.stderr, 30)
            assert line, f"a catalog of {count} journals ended the server"

        is_taken_up = line == "reload: done\n"
        assert journals_in_use() == (count if is_taken_up else 1), line
        return is_taken_up


def catalog_that_is_too_large():
    assert not reload_with(5000)


def catalogs_of_every_size():
    """Memory runs out while the file is read, decoded or checked, depending on its size."""
    outcomes = [reload_with(round(100 * 1.5**step)) for step in range(15)]
    assert outcomes[0] and not outcomes[-1], outcomes


if __name__ == "__main__":
    catalog_that_is_too_large()
    catalogs_of_every_size()
