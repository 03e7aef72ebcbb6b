#!/usr/bin/env python3
"""Puts back old pages in a store that's large enough for its ledger to have three levels.
Then it removes the comments that made it so large.

Run it in an empty folder, with the built program's path in $PROGRAM. It takes about 1 GB of disk
and 2 GB of memory.
"""
import json
import os
import sys
from pathlib import Path

sys.path.insert(0, str(Path(__file__).resolve().parent.parent / "test"))
from program import run

PAGE = 4096
ARRAY_PAGES = 131_072


def last_pages():
    """The array's last page and the sheets after it, by their offsets."""
    with open("db/array", "rb") as file:
        offsets = range((ARRAY_PAGES - 1) * PAGE, os.path.getsize("db/array"), PAGE)
        return {offset: os.pread(file.fileno(), PAGE, offset) for offset in offsets}


def put_page(offset, page):
    with open("db/array", "r+b") as file:
        os.pwrite(file.fileno(), page, offset)


run("db", "init")
for _ in range(2):
    run("db", "load", "-", input=json.dumps({"author": "desk", "text": "x" * 100_000_000}))
assert f"{ARRAY_PAGES:,} pages" in run("db", "map")
assert run("db", "post", "desk", "Budget") == "3\n"

before = last_pages()
run("db", "reply", "3", "ann", "Too high")
after = last_pages()
assert run("db", "show", "3").endswith("2 comments, 5 pages read (3 of the array, 2 of the index)\n")

changed = [offset for offset in after if after[offset] != before[offset]]
assert len(changed) == 3
for offset in changed:
    put_page(offset, before[offset])
    assert run("db", "show", "3", exit_code=3) == ""
    put_page(offset, after[offset])
run("db", "check")

# Each removal halves the array at least once, which moves the ledger's sheets or drops them.
for id, array_pages in [("2", 65_536), ("1", 1)]:
    assert run("db", "remove", id) == "removed 1 comment\n"
    assert os.path.getsize("db/array") == (array_pages + (array_pages - 1) // 512) * PAGE
    assert run("db", "check").startswith("ok: 4 comments")
