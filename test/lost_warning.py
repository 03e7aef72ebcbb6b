#!/usr/bin/env python3
"""Runs the built program, $PROGRAM, where it can't write the end of the array, or its warning.

It runs in an empty folder.
"""
import os
import resource
import subprocess
from pathlib import Path

from program import command, run

MAX_FILE_SIZE = 65_536


def run_with_size_limit(arguments, stderr):
    def limit():
        resource.setrlimit(resource.RLIMIT_FSIZE, (MAX_FILE_SIZE, MAX_FILE_SIZE))

    return subprocess.run(command("db", *arguments), stdout=subprocess.PIPE, stderr=stderr, preexec_fn=limit, text=True)


def log_of(size):
    Path("log").write_bytes(bytes(size))
    return open("log", "ab")


def pipe_with_no_reader():
    reader, writer = os.pipe()
    os.close(reader)
    return open(writer, "wb")


def is_on_disk():
    return any(b"555-0199" in path.read_bytes() for path in Path("db").iterdir())


run("db", "init")
run("db", "load", "-", input='{"author": "a", "text": "b"}\n' * 2000)
for open_stderr, exit_code in [
    (lambda: log_of(0), 0),
    (lambda: log_of(70_000), 4),
    (lambda: log_of(MAX_FILE_SIZE - 10), 4),
    (pipe_with_no_reader, 4),
]:
    for erasure, text, mark in [("remove", [], "(removed)"), ("edit", ["sorry"], "(edited)")]:
        id = run("db", "post", "ann", "Ring 555-0199").strip()
        with open_stderr() as stderr:
            done = run_with_size_limit([erasure, id, *text], stderr)
        assert done.returncode == exit_code, f"{erasure} exited with {done.returncode}"
        assert done.stdout == ("removed 1 comment\n" if erasure == "remove" else f"edited #{id}\n")
        assert exit_code == 4 or b"the old words are still on disk" in Path("log").read_bytes()
        assert is_on_disk() and mark in run("db", "show", id)
        run("db", "load", "-")
        assert not is_on_disk()

# Nothing rests on a post's warning, and an erasure that's in place has none.
with log_of(70_000) as stderr:
    assert run_with_size_limit(["remove", "1"], stderr).returncode == 0
    assert run_with_size_limit(["post", "ann", "hello"], stderr).returncode == 0
