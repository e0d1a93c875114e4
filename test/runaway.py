#!/usr/bin/env python3
"""Puts lines with very many terms in a transcript, whose report has to survive them: runaway.py [SEED]"""
import os
import random
import resource
import subprocess
import sys

TOO_MANY = "  not checked: it has too many terms to expand"
CHECKED = "  rearrangement of line 1"
A = "(a+b+c+d+e+f+g+h+i+j)"


def seconds_used():
    usage = resource.getrusage(resource.RUSAGE_CHILDREN)
    return usage.ru_utime + usage.ru_stime


def expect_verdict(line, verdict, cores=4, seconds=30):
    """The line is either refused or equivalent to 2a = 8. The seconds are the processor's."""
    start = seconds_used()
    ran = subprocess.run(
        [os.environ["PROGRAM"]],
        input=f"2a = 8\n{line}\na = 4\n\n2x = 8\nx = 4\n",
        env={**os.environ, "STET_CORES": str(cores)},
        capture_output=True,
        text=True,
        timeout=2 * seconds,
    )
    is_refused = verdict == TOO_MANY
    assert ran.stdout.replace(line, "LINE") == (
        f"line 1: 2a = 8\nline 2: LINE\n{verdict}\n"
        f"line 3: a = 4\n  scaling of line {1 if is_refused else 2} by 1/2\n\n"
        "line 5: 2x = 8\nline 6: x = 4\n  scaling of line 5 by 1/2\n\n"
        f"{'0 rearrangements' if is_refused else '1 rearrangement'}, 2 scalings, 0 unexplained, "
        f"{int(is_refused)} not checked\n"
    ), (line[:200], ran.stdout.replace(line, "LINE")[:500], ran.stderr)
    assert ran.returncode == (2 if is_refused else 0), (line[:200], ran.returncode)
    assert seconds_used() - start < seconds, (line[:200], seconds_used() - start)


for side in [f"{A}^10 {A}^10/a", f"({A}^5)^6", f"{A}^12 {A}^12", f"({A} + ab)^51"]:
    for cores in [1, 4]:
        expect_verdict(f"{side} = 1", TOO_MANY, cores, seconds=5)


rng = random.Random(int(sys.argv[1]) if len(sys.argv) > 1 else 1)


def row(unknown, size):
    return "(" + " + ".join(f"{unknown}^{power}" for power in range(size)) + ")"


def grid(size):
    """Has about this many terms, each with a coefficient of 1."""
    width = rng.randint(500, 2000)
    return f"({row('x', width)}{row('y', size // width)})"


def nested(part, joiner, count):
    return f"{part}{joiner}(" * count + "1" + ")" * count


# Every operation can run away, by doing much at once or a little very often. All the numbers fit.
for side in [
    grid(rng.randint(20, 90) * 10**6),
    "".join(f"(1 + x^{2**bit})" for bit in range(rng.randint(28, 31))),
    f"({' + '.join(f'x^{rng.getrandbits(28)}' for _ in range(60))})^{rng.randint(7, 10)}",
    row("x", rng.randint(100_000, 200_000)) * 2,
    " + ".join(f"0({row('x', 3000)}^2)" for _ in range(100)),
    " + ".join(f"z^{power}{grid(10**6)}" for power in range(60)),
    nested(grid(10**6), " + ", 40),
    nested(grid(10**6), "^1 * ", 40).replace("(1)", "(0)"),
    grid(10**4) + rng.choice(["*1", "/1"]) * 10**6,
    "-" * 10**6 + grid(10**5),
    "(" * 10**6 + grid(10**4) + ")^1" * 10**6,
]:
    expect_verdict(f"{side} = 1", TOO_MANY, cores=rng.randint(1, 4))

# However many terms these would have if none were alike, they collect into few.
for factor in ["(x + 1)", "(x^100 - y^7)", "(b c d e f + 1)", f"({A} + a - 1 - {A})"]:
    count = rng.randint(40, 60)
    expect_verdict(f"2a + {factor * count} = 8 + {factor}^{count}", CHECKED)

# Terms that have canceled cost nothing more.
part = grid(10**6)
expect_verdict(f"2a + {'-' * 10**5}({part} - {part}) = 8", CHECKED)

# The limits are exactly README.md's. The numbers that cancel are too large for any shortcut, and
# make four terms.
for start, made in [("", 0), ("2^62 - 2^62 + ", 4)]:
    held = f"({row('x', 2000)}{row('y', 1500)})^0"
    expect_verdict(f"{start}{held}*2a = 8", CHECKED)
    expect_verdict(f"{start}2a{held} = 8", TOO_MANY)

    # These are each row's powers from 1 up and its sums, their product, and the rest of the line.
    made += 2 * (9996 + 9996) + 9997**2 + 4
    for more, verdict in [(0, CHECKED), (1, TOO_MANY)]:
        ones = "*1" * (100_000_000 - made + more)
        expect_verdict(f"{start}({row('x', 9997) * 2})^0{ones}*2a = 8", verdict)

# This never outgrows a short line's table.
expect_verdict(f"2a + (x + y + 1)^7{'*1' * 3_000_000}*0 = 8", TOO_MANY)
