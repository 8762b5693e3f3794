#!/usr/bin/env python3
"""Checks that the built server outlives a SIGHUP during its first load, and serves the newest file."""
import select
import signal
import time

from harness import await_reload, journals_in_use, running_server, start_server
from inputs import write_journals


def replace_and_signal(server, count):
    write_journals(count)
    server.send_signal(signal.SIGHUP)


def expect_to_serve(count):
    await_reload(lambda: journals_in_use() == count, seconds=30)


def wait_until_loading(server):
    assert not select.select([server.stdout], [], [], 0.5)[0], "the load was already over"


def interrupt_once(server):
    wait_until_loading(server)
    replace_and_signal(server, 1)


def signal_during_a_long_load():
    write_journals(30_000)
    with running_server(while_starting=interrupt_once):
        expect_to_serve(1)


def signals_at_every_stage_of_the_start():
    def interrupt(server):
        wait_until_loading(server)
        deadline = time.monotonic() + 60
        while not select.select([server.stdout], [], [], 0.005)[0]:
            assert time.monotonic() < deadline, "the signals kept it from starting"
            replace_and_signal(server, 1)
        replace_and_signal(server, 2)

    write_journals(30_000)
    with running_server(while_starting=interrupt):
        expect_to_serve(2)


def signal_for_a_catalog_that_replaces_a_bad_one():
    write_journals(30_000, held="Unlisted")  # That's only found once every journal has been read.
    with running_server(while_starting=interrupt_once):
        expect_to_serve(1)


def signal_for_a_catalog_that_is_still_bad():
    write_journals(30_000, held="Unlisted")
    with start_server() as server:
        try:
            wait_until_loading(server)
            server.send_signal(signal.SIGHUP)
            assert server.wait(120) == 2
        finally:
            server.kill()


if __name__ == "__main__":
    signal_during_a_long_load()
    signals_at_every_stage_of_the_start()
    signal_for_a_catalog_that_replaces_a_bad_one()
    signal_for_a_catalog_that_is_still_bad()
