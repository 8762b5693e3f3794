#!/usr/bin/env python3
"""Checks that the built program follows a symbolic link only inside the KBART folder."""
import os

from harness import run_check
from inputs import REQUIRED_COLUMNS, write_catalog, write_kbart


def check_through_link(target):
    write_kbart(target, [["", "1234-5679", *[""] * 9]], REQUIRED_COLUMNS)
    os.symlink(target, "kbart/v.txt")
    ended = run_check()
    os.remove("kbart/v.txt")
    return ended


def link_inside_the_folder_is_followed():
    ended = check_through_link("w.txt")
    assert (ended.returncode, ended.stdout) == (0, "v.txt: 1 used, 0 skipped\n"), ended


def link_out_of_the_folder_is_refused():
    ended = check_through_link("../w.txt")
    assert (ended.returncode, ended.stdout) == (2, "") and "v.txt" in ended.stderr, ended


if __name__ == "__main__":
    write_catalog([{"titles": ["Pond Life"], "issns": ["1234-5679"]}], [{"name": "Vendor", "kbart": "v.txt"}])
    link_inside_the_folder_is_followed()
    link_out_of_the_folder_is_refused()
