#!/usr/bin/env python3
"""Puts lines with very many terms in the middle of a transcript, whose report has to survive them."""
import os
import resource
import subprocess

TOO_MANY = "  not checked: it has too many terms to expand"
A = "(a+b+c+d+e+f+g+h+i+j)"


def seconds_used():
    usage = resource.getrusage(resource.RUSAGE_CHILDREN)
    return usage.ru_utime + usage.ru_stime


def expect_verdict(line, verdict, cores=4, seconds=30):
    """The line is either refused or equivalent to 2a = 8. The seconds are the processor's."""
    start = seconds_used()
    ran = subprocess.run(
        [os.environ["PROGRAM"]],
        input=f"2a = 8\n{line}\na = 4\n\n2x = 8\nx = 4\n",
        env={**os.environ, "STET_CORES": str(cores)},
        capture_output=True,
        text=True,
        timeout=2 * seconds,
    )
    is_refused = verdict == TOO_MANY
    assert ran.stdout.replace(line, "LINE") == (
        f"line 1: 2a = 8\nline 2: LINE\n{verdict}\n"
        f"line 3: a = 4\n  scaling of line {1 if is_refused else 2} by 1/2\n\n"
        "line 5: 2x = 8\nline 6: x = 4\n  scaling of line 5 by 1/2\n\n"
        f"{'0 rearrangements' if is_refused else '1 rearrangement'}, 2 scalings, 0 unexplained, "
        f"{int(is_refused)} not checked\n"
    ), (line[:200], ran.stdout.replace(line, "LINE")[:500], ran.stderr)
    assert ran.returncode == (2 if is_refused else 0), (line[:200], ran.returncode)
    assert seconds_used() - start < seconds, (line[:200], seconds_used() - start)


for side in [f"{A}^10 {A}^10/a", f"({A}^5)^6", f"{A}^12 {A}^12", f"({A} + ab)^51"]:
    for cores in [1, 4]:
        expect_verdict(f"{side} = 1", TOO_MANY, cores, seconds=5)
