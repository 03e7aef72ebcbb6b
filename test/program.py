"""Runs the built program, $PROGRAM, for the scripts in this folder and in slow/."""
import os
import subprocess


def command(*arguments):
    return [os.environ["PROGRAM"], *map(str, arguments)]


def run(*arguments, input="", exit_code=0):
    """Returns what it prints. It has to exit with this code."""
    done = subprocess.run(command(*arguments), input=input, capture_output=True, text=True)
    assert done.returncode == exit_code, f"{arguments[:2]} exited with {done.returncode}: {done.stderr}"
    return done.stdout
