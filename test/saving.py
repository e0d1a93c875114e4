#!/usr/bin/env python3
"""Saves a transcript while the built program is partway through it, as if its report were in a pager."""
import os
import subprocess
from pathlib import Path

FILE = Path("t.txt")
SOUND, SLIP = b"2x = 8\nx = 4\n\n", b"2x = 8\nx = 5\n\n"
CHANGED = (2, b'stepcheck: "t.txt": it changed during the run, so check it again\n', False)


def run(contents, save):
    """Returns the exit code, standard error, and whether there's a tally."""
    FILE.write_bytes(contents)
    pipe = subprocess.PIPE
    with subprocess.Popen([os.environ["PROGRAM"], FILE], stdout=pipe, stderr=pipe, bufsize=0) as program:
        # The report is longer than a pipe holds, so the program can't finish yet.
        first = program.stdout.read(1)
        save()
        rest, errors = program.communicate(timeout=60)
    return program.returncode, errors, b" unexplained, " in first + rest


# Every version has a slip.
old = SOUND * 2000 + SLIP
for new in [b"3x = 9\nx = 3\n\n" + old, SLIP + SOUND * 2000]:
    ended = run(old, lambda: FILE.write_bytes(new))
    assert ended == CHANGED, ended
