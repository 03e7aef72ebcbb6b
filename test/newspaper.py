#!/usr/bin/env python3
"""Runs the built program, $PROGRAM, on large stores, and compares what it prints with a model.

It runs in an empty folder. Set COMMENTS for a larger run.
"""
import json
import os
import random
import re
import time

from program import run

COUNT = int(os.environ.get("COMMENTS", 100_000))

# A larger run's ledger is deeper: a thread may read one sheet for its link, and two for its pages.
SHEETS = 3 if COUNT > 100_000 else 0


def newspaper(rng):
    """Twenty discussions are live at a time, and most replies answer a recent comment."""
    live = {}
    for id in range(1, COUNT + 1):
        slot = min(rng.randrange(20), rng.randrange(20))
        if slot not in live or rng.randrange(2000) == 0:
            live[slot] = [id]
            yield None
        else:
            yield live[slot][0] if rng.random() < 0.3 else rng.choice(live[slot][-50:])
            live[slot].append(id)


def scattered(rng):
    return (rng.randrange(id) or None for id in range(1, COUNT + 1))


def one_spot(rng):
    """Half of the comments answer the same one, in the middle of the array."""
    return (None if id <= COUNT // 2 else COUNT // 4 for id in range(1, COUNT + 1))


def one_chain(rng):
    return (id - 1 or None for id in range(1, COUNT + 1))


def quotes(id, parents):
    return id % 3 == 0 and parents[id] is not None


def quotation(id, parents, texts, edited, indent):
    line = quotes(id, parents) and texts[parents[id]]
    mark = f"{indent}(quoted comment was edited)\n" if parents[id] in edited else ""
    return f"{indent}> {line[:60]}{'...' * (len(line) > 60)}\n{mark}" if line else ""


def expected_thread(root, parents, replies, texts, edited=()):
    """A removed comment's text is None."""
    survives = {}
    for id in reversed(parents):
        survives[id] = texts[id] is not None or any(survives[reply] for reply in replies.get(id, []))

    out = []
    stack = [(root, 0)] if root else [(id, 0) for id in reversed(replies[None])]
    while stack:
        id, depth = stack.pop()
        indent = "  " * min(depth, 20)
        heading = f"{indent}#{id}" + (f" (reply to #{parents[id]})" if parents[id] else "")
        if texts[id] is not None:
            body = quotation(id, parents, texts, edited, indent) + f"{indent}| {texts[id]}\n"
            out.append(f"{heading} ann\n{body}" + (f"{indent}(edited)\n" if id in edited else ""))
        elif id == root or survives[id]:
            out.append(f"{heading}\n{indent}(removed)\n")
        stack.extend((reply, depth + 1) for reply in reversed(replies.get(id, [])))
    return out


def try_traffic(traffic):
    store, rng = traffic.__name__, random.Random(1)
    parents = dict(enumerate(traffic(rng), 1))
    texts = {id: f"{id} " + "x" * int(rng.expovariate(1 / 200)) for id in parents}
    texts[COUNT // 3] = "long " * 200_000
    replies = {}
    for id, parent in parents.items():
        replies.setdefault(parent, []).append(id)

    run(store, "init")
    lines = [
        json.dumps({"author": "ann", "text": texts[id], "reply_to": parents[id], "quote": quotes(id, parents)})
        for id in parents
    ]
    began = time.monotonic()
    for first in range(0, COUNT, COUNT // 4):
        run(store, "load", "-", input="\n".join(lines[first : first + COUNT // 4]))
    print(f"{store}: {COUNT} comments loaded in {time.monotonic() - began:.1f} s")

    assert run(store, "check").startswith(f"ok: {COUNT:,} comments")
    for root in [None, 1, COUNT // 4, *rng.sample(range(1, COUNT + 1), 3), COUNT, COUNT - COUNT % 3]:
        *shown, footer = run(store, "show", *([root] if root else [])).splitlines(keepends=True)
        expected = expected_thread(root, parents, replies, texts)
        assert "".join(shown) == "".join(expected), f"{store}: thread {root} is wrong"

        # A page is at least a quarter full, and a comment wastes less than two cells.
        count, _, array_pages, index_pages = map(int, re.findall(r"\d+", footer.replace(",", "")))
        size = sum(len(comment.rsplit("| ", 1)[1]) + 128 for comment in expected)
        max_index_pages, max_array_pages = 2, size // 1000 + 3 + SHEETS
        if root and quotes(root, parents):  # The comment that it quotes is read too.
            max_index_pages += 1
            max_array_pages += (len(texts[parents[root]]) + 128) // 1000 + 2 + SHEETS
        assert count == len(expected) and index_pages <= max_index_pages and array_pages <= max_array_pages, footer

    moderate(store, rng, parents, replies, texts)


def beneath(roots, replies):
    found, stack = set(), list(roots)
    while stack:
        id = stack.pop()
        if id not in found:
            found.add(id)
            stack.extend(replies.get(id, []))
    return found


def moderate(store, rng, parents, replies, texts):
    """Edits some comments, and then removes more and more of them."""
    edited = {COUNT // 3, *rng.sample(range(1, COUNT + 1), 30)}
    for id in edited:
        texts[id] = "y" * rng.choice([1, 300, 100_000])
        assert run(store, "edit", id, texts[id]) == f"edited #{id}\n"

    def remove(options, named, reached):
        count = sum(texts[id] is not None for id in reached)
        began = time.monotonic()
        assert run(store, "remove", *options, *named) == f"removed {count:,} comment{'s' * (count != 1)}\n"
        print(f"{store}: {count} comments removed in {time.monotonic() - began:.1f} s")
        texts.update(dict.fromkeys(reached))
        assert run(store, "check").startswith(f"ok: {COUNT:,} comments")
        for root in [None, named[0]]:
            *shown, footer = run(store, "show", *([root] if root else [])).splitlines(keepends=True)
            expected = expected_thread(root, parents, replies, texts, edited)
            assert "".join(shown) == "".join(expected), f"{store}: thread {root} is wrong"
            assert footer.startswith(f"{len(expected):,} comment")

    size_before = os.path.getsize(f"{store}/array")
    scattered_ids = rng.sample(range(1, COUNT + 1), 20_000)
    remove([], scattered_ids, scattered_ids)
    nested = [COUNT // 4, *scattered_ids]
    remove(["--thread"], nested, beneath(nested, replies))
    remove(["--thread"], replies[None][:50_000], beneath(replies[None][:50_000], replies))

    assert os.path.getsize(f"{store}/array") < size_before * 0.6
    if not any(texts.values()):
        # An author of three bytes is saved after the byte "C". A bare "ann" could turn up in a checksum.
        with open(f"{store}/array", "rb") as file:
            assert not re.search(rb"x{8}|y{8}|long long|Cann", file.read())


for traffic in newspaper, scattered, one_spot, one_chain:
    try_traffic(traffic)
