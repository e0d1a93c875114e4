#!/usr/bin/env python3
"""Saves a transcript while the built program is partway through it, as if its report were in a pager."""
import os
import subprocess
import time
from pathlib import Path

FILE, OTHER = Path("t.txt"), Path("other.txt")
SOUND, SLIP = b"2x = 8\nx = 4\n\n", b"2x = 8\nx = 5\n\n"

# Every version has a slip.
OLD = SOUND * 2000 + SLIP
LONGER, SAME_SIZE = b"3x = 9\nx = 3\n\n" + OLD, SLIP + SOUND * 2000


def run(arguments, meanwhile):
    """Returns the exit code, standard error and the report."""
    FILE.write_bytes(OLD)
    time.sleep(0.05)  # This lets the disk's clock tick.
    command, pipe = [os.environ["PROGRAM"], *arguments], subprocess.PIPE
    with FILE.open("rb") as file, subprocess.Popen(command, stdin=file, stdout=pipe, stderr=pipe, bufsize=0) as program:
        # The report is longer than a pipe holds, so the program can't finish yet.
        first = program.stdout.read(1)
        meanwhile()
        rest, errors = program.communicate(timeout=60)
    return program.returncode, errors.decode(), (first + rest).decode()


def write(mode, contents):
    with FILE.open(mode) as file:
        file.write(contents)


def save_and_put_the_time_back():
    before = FILE.stat()
    write("r+b", SAME_SIZE)
    os.utime(FILE, ns=(before.st_atime_ns, before.st_mtime_ns))


def save_by_renaming():
    OTHER.write_bytes(LONGER)
    OTHER.replace(FILE)


SAVES_IN_PLACE = [
    lambda: write("wb", LONGER),
    lambda: write("wb", SLIP),
    lambda: write("r+b", SAME_SIZE),
    lambda: write("ab", SLIP),
    save_and_put_the_time_back,
]

# These leave the text that's being read as it was.
HARMLESS = [save_by_renaming, FILE.unlink, lambda: FILE.replace(OTHER), lambda: FILE.chmod(0o600)]

whole = run([FILE], lambda: None)
assert whole[:2] == (1, "") and whole[2].endswith(" 2,000 scalings, 1 unexplained, 0 not checked\n")
for arguments, name in [([FILE], FILE), ([], "standard input")]:
    for at, save in enumerate(SAVES_IN_PLACE):
        code, errors, report = run(arguments, save)
        assert code == 2 and " unexplained, " not in report, (name, at, code)
        assert errors == f'stepcheck: "{name}": it changed during the run, so check it again\n', (at, errors)
    for at, change in enumerate(HARMLESS):
        assert run(arguments, change) == whole, (name, at)

# Writing to a named pipe changes its times, and isn't a save.
os.mkfifo("pipe")
with subprocess.Popen([os.environ["PROGRAM"], "pipe"], stdout=subprocess.PIPE, text=True) as program:
    with open("pipe", "wb") as pipe:
        time.sleep(0.05)
        pipe.write(OLD)
    assert program.communicate(timeout=60)[0] == whole[2] and program.returncode == 1
