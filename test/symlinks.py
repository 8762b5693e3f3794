#!/usr/bin/env python3
"""Checks that the built program follows a symbolic link only inside the KBART folder."""
import os
import subprocess

from harness import write_catalog
from kbart import COLUMNS


def check_through_link(target):
    with open(f"kbart/{target}", "w") as file:
        print(*COLUMNS[:11], sep="\t", file=file)
        print("", "1234-5679", *[""] * 9, sep="\t", file=file)
    os.symlink(target, "kbart/v.txt")
    command = [os.environ["PROGRAM"], "--check", "--catalog", "catalog.json", "--kbart", "kbart"]
    ended = subprocess.run(command, capture_output=True, text=True, timeout=60)
    os.remove("kbart/v.txt")
    return ended


def link_inside_the_folder_is_followed():
    ended = check_through_link("w.txt")
    assert (ended.returncode, ended.stdout) == (0, "v.txt: 1 used, 0 skipped\n"), ended


def link_out_of_the_folder_is_refused():
    ended = check_through_link("../w.txt")
    assert (ended.returncode, ended.stdout) == (2, "") and "v.txt" in ended.stderr, ended


if __name__ == "__main__":
    os.makedirs("kbart", exist_ok=True)
    write_catalog([{"titles": ["Pond Life"], "issns": ["1234-5679"]}], [{"name": "Vendor", "kbart": "v.txt"}])
    link_inside_the_folder_is_followed()
    link_out_of_the_folder_is_refused()
