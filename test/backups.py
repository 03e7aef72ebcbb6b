#!/usr/bin/env python3
"""Copies a store in the way that README.md gives, while the built program, $PROGRAM, changes it.

It runs in an empty folder.
"""
import random
import re
import shutil
import subprocess
import threading
import time
from concurrent.futures import ThreadPoolExecutor
from pathlib import Path

from program import command, run

README = (Path(__file__).parent.parent / "README.md").read_text(encoding="utf-8")
RECIPE = re.search(r"^    \$ (.* cp .* backup)$", README, re.MULTILINE)
assert RECIPE, "README.md gives no command that copies the store talk to backup"

# A line that `show` prints for each change that has been confirmed.
confirmed = []
is_over = threading.Event()


def write(seed):
    rng = random.Random(seed)
    while not is_over.is_set():
        parent, text = str(rng.randint(1, 100_000)), "x" * rng.choice([10, 5000])
        id = run("talk", "reply", parent, "bo", text).strip()
        confirmed.append(f"#{id} (reply to #{parent}) bo")
        run("talk", "edit", id, f"edit of {id}")
        confirmed.append(f"| edit of {id}")

        # This may leave a journal, which the copy then needs.
        child = subprocess.Popen(command("talk", "reply", parent, "cy", text), stdout=subprocess.DEVNULL)
        time.sleep(rng.random() * 0.01)
        child.kill()
        child.wait()


run("talk", "init")
run("talk", "load", "-", input='{"author": "ann", "text": "Hear, hear"}\n' * 100_000)
with ThreadPoolExecutor(2) as pool:
    writers = [pool.submit(write, seed) for seed in range(2)]
    try:
        for _ in range(40):
            expected = set(confirmed)
            subprocess.run(RECIPE[1], shell=True, check=True)
            run("backup", "check")
            assert expected <= {line.strip() for line in run("backup", "show").splitlines()}
            shutil.rmtree("backup")
    finally:
        is_over.set()

for writer in writers:
    writer.result()
assert expected
