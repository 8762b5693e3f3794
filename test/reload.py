#!/usr/bin/env python3
"""Checks that the built server outlives a new catalog that doesn't fit in its memory."""
import os
import signal
import subprocess

from harness import journals_in_use, next_line, running_server
from inputs import write_journals


def reload_with(count):
    """Returns whether a server with one journal took up a catalog of `count` journals."""
    write_journals(count)
    os.rename("catalog.json", "next.json")
    write_journals(1)
    with running_server(stderr=subprocess.PIPE, env={**os.environ, "STET_MEMORY": "64M"}) as server:
        os.rename("next.json", "catalog.json")
        server.send_signal(signal.SIGHUP)
        line = ""
        while not line.startswith("reload: "):
            line = next_line(server.stderr, 30)
            assert line, f"a catalog of {count} journals ended the server"

        is_taken_up = line == "reload: done\n"
        assert journals_in_use() == (count if is_taken_up else 1), line
        return is_taken_up


def catalog_that_is_too_large():
    assert not reload_with(5000)


def catalogs_of_every_size():
    """Memory runs out while the file is read, decoded or checked, depending on its size."""
    outcomes = [reload_with(round(100 * 1.5**step)) for step in range(15)]
    assert outcomes[0] and not outcomes[-1], outcomes


if __name__ == "__main__":
    catalog_that_is_too_large()
    catalogs_of_every_size()
