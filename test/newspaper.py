#!/usr/bin/env python3
"""Runs the built program, $PROGRAM, on large stores, and compares what it prints with a model.

It runs in an empty folder. Set COMMENTS for a larger run.
"""
import json
import os
import random
import re
import subprocess
import time

COUNT = int(os.environ.get("COMMENTS", 100_000))

# A larger run's ledger is deeper: a thread may read one sheet for its link, and two for its pages.
SHEETS = 3 if COUNT > 100_000 else 0


def run(*arguments, input=None):
    command = [os.environ["PROGRAM"], *map(str, arguments)]
    return subprocess.run(command, input=input, stdout=subprocess.PIPE, check=True, text=True).stdout


def newspaper(rng):
    """Twenty discussions are live at a time, and most replies answer a recent comment."""
    live = {}
    for id in range(1, COUNT + 1):
        slot = min(rng.randrange(20), rng.randrange(20))
        if slot not in live or rng.randrange(2000) == 0:
            live[slot] = [id]
            yield None
        else:
            yield live[slot][0] if rng.random() < 0.3 else rng.choice(live[slot][-50:])
            live[slot].append(id)


def scattered(rng):
    return (rng.randrange(id) or None for id in range(1, COUNT + 1))


def one_spot(rng):
    """Half of the comments answer the same one, in the middle of the array."""
    return (None if id <= COUNT // 2 else COUNT // 4 for id in range(1, COUNT + 1))


def one_chain(rng):
    return (id - 1 or None for id in range(1, COUNT + 1))


def expected_thread(root, parents, replies, texts):
    out = []
    stack = [(root, 0)] if root else [(id, 0) for id in reversed(replies[None])]
    while stack:
        id, depth = stack.pop()
        indent = "  " * min(depth, 20)
        answers = f"(reply to #{parents[id]}) " if parents[id] else ""
        out.append(f"{indent}#{id} {answers}ann\n{indent}| {texts[id]}\n")
        stack.extend((reply, depth + 1) for reply in reversed(replies.get(id, [])))
    return out


def try_traffic(traffic):
    store, rng = traffic.__name__, random.Random(1)
    parents = dict(enumerate(traffic(rng), 1))
    texts = {id: f"{id} " + "x" * int(rng.expovariate(1 / 200)) for id in parents}
    texts[COUNT // 3] = "long " * 200_000
    replies = {}
    for id, parent in parents.items():
        replies.setdefault(parent, []).append(id)

    run(store, "init")
    lines = [json.dumps({"author": "ann", "text": texts[id], "reply_to": parents[id]}) for id in parents]
    began = time.monotonic()
    for first in range(0, COUNT, COUNT // 4):
        run(store, "load", "-", input="\n".join(lines[first : first + COUNT // 4]))
    print(f"{store}: {COUNT} comments loaded in {time.monotonic() - began:.1f} s")

    assert run(store, "check").startswith(f"ok: {COUNT:,} comments")
    for root in [None, 1, COUNT // 4, *rng.sample(range(1, COUNT + 1), 3), COUNT]:
        *shown, footer = run(store, "show", *([root] if root else [])).splitlines(keepends=True)
        expected = expected_thread(root, parents, replies, texts)
        assert "".join(shown) == "".join(expected), f"{store}: thread {root} is wrong"

        # A page is at least a quarter full, and a comment wastes less than two cells.
        count, _, array_pages, index_pages = map(int, re.findall(r"\d+", footer.replace(",", "")))
        size = sum(len(comment.rsplit("| ", 1)[1]) + 128 for comment in expected)
        assert count == len(expected) and index_pages <= 2 and array_pages <= size // 1000 + 3 + SHEETS, footer


for traffic in newspaper, scattered, one_spot, one_chain:
    try_traffic(traffic)
