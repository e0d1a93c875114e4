#!/usr/bin/env python3
"""Resets the built program's input partway through a transcript whose steps are all explained."""
import os
import socket
import subprocess
import threading

problems = 20_000
ours, theirs = socket.socketpair()
theirs.send(b"Closing a socket with unread bytes makes the other end's read fail.")


def send_and_reset():
    ours.sendall(b"2x = 2\nx = 1\n\n" * problems + b"2x = 2\nx = 1")
    ours.close()


threading.Thread(target=send_and_reset, daemon=True).start()
ran = subprocess.run([os.environ["PROGRAM"]], stdin=theirs, capture_output=True, text=True, timeout=60)
assert ran.returncode == 2 and ran.stderr.startswith("stepcheck: "), (ran.returncode, ran.stderr)

# The last batch is lost with the read, so the report may stop at the end of any problem.
reported = ran.stdout.count("\n\n")
assert 0 < reported <= problems, reported
assert ran.stdout == "".join(
    f"line {n}: 2x = 2\nline {n + 1}: x = 1\n  scaling of line {n} by 1/2\n\n"
    for n in range(1, 3 * reported, 3)
), ran.stdout[-200:]
