#!/usr/bin/env python3
"""Has several copies of the built program, $PROGRAM, post and read at once, and kills some of them.
Then it kills edits and removals.

It runs in an empty folder.
"""
import random
import re
import subprocess
import time
from concurrent.futures import ThreadPoolExecutor
from pathlib import Path

from program import command, run


def write(writer):
    """Returns the parent and the text of each reply whose id was printed, by that id."""
    rng, receipts, lifetime = random.Random(writer), {}, 0.01
    for number in range(100):
        parent = rng.choice([1, *receipts])
        text = f"{writer}-{number} " + "x" * rng.choice([10, 500, 5000])
        began = time.monotonic()
        child = subprocess.Popen(command("db", "reply", parent, "ann", text), stdout=subprocess.PIPE)
        is_killed = number % 2 == 1
        if is_killed:
            time.sleep(rng.random() * lifetime)
            child.kill()
        printed = child.communicate()[0]
        assert child.returncode == 0 or (is_killed and child.returncode == -9)
        if not is_killed:
            lifetime = time.monotonic() - began
        if printed:
            receipts[int(printed)] = (parent, text)
    return receipts


def read_while(writers):
    """Whatever has been shown once is shown again, and in the same order."""
    before = []
    while not all(writer.done() for writer in writers):
        now = re.findall(r"^ *#(\d+)", run("db", "show"), re.MULTILINE)
        known = set(before)
        assert [id for id in now if id in known] == before
        before = now
        run("db", "check")


run("db", "init")
run("db", "post", "desk", "Budget")
with ThreadPoolExecutor(5) as pool:
    writers = [pool.submit(write, writer) for writer in range(3)]
    for reader in [pool.submit(read_while, writers) for _ in range(2)]:
        reader.result()

run("db", "check")
for writer in writers:
    for id, (parent, text) in writer.result().items():
        assert run("db", "show", str(id)).startswith(f"#{id} (reply to #{parent}) ann\n| {text}\n")


def is_on_disk(word):
    return any(word.encode() in path.read_bytes() for path in Path("db").iterdir())


# Each comment is long enough that erasing it leaves pages short.
rng = random.Random(0)
for number in range(60):
    word = f"<libel {number}>"
    began = time.monotonic()
    id = run("db", "post", "ann", word * 10_000).strip()
    lifetime = time.monotonic() - began
    before = run("db", "show", id).splitlines()[:-1]
    erasure, after = rng.choice([
        (["edit", id, "sorry"], [f"#{id} ann", "| sorry", "(edited)"]),
        (["remove", id], [f"#{id}", "(removed)"]),
    ])

    child = subprocess.Popen(command("db", *erasure), stdout=subprocess.PIPE)
    time.sleep(rng.random() * lifetime)
    child.kill()
    printed = child.communicate()[0]
    assert run("db", "show", id).splitlines()[:-1] in ([after] if printed else [before, after])
    run("db", "check")
    run("db", *erasure)
    assert not is_on_disk(word)
