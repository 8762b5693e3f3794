#!/usr/bin/env python3
"""Checks that the built server outlives a SIGHUP during its first load, and serves the newest file."""
import select
import signal
import time

from harness import journals_in_use, running_server, write_journals


def replace_and_signal(server, count):
    write_journals(count)
    server.send_signal(signal.SIGHUP)


def expect_to_serve(count):
    deadline = time.monotonic() + 30
    while journals_in_use() != count:
        assert time.monotonic() < deadline, "the newest catalog wasn't taken up"
        time.sleep(0.05)


def signal_during_a_long_load():
    def interrupt(server):
        assert not select.select([server.stdout], [], [], 0.5)[0], "the load was already over"
        replace_and_signal(server, 1)

    write_journals(30_000)
    with running_server(while_starting=interrupt):
        expect_to_serve(1)


if __name__ == "__main__":
    signal_during_a_long_load()
