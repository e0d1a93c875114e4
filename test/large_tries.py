#!/usr/bin/env python3
"""Has --explain try divisions that are just within the limit on terms, and just past it."""
import os
import subprocess

A = "(a+b+c+d+e+f+g+h+i+j)"


def row(unknown, size):
    return "(" + " + ".join(f"{unknown}^{power}" for power in range(size)) + ")"


def last_step(*lines):
    """Returns the end of what --explain says about the last line."""
    command = [os.environ["PROGRAM"], "--explain"]
    ran = subprocess.run(command, input="\n".join(lines), capture_output=True, text=True, timeout=120)
    assert ran.returncode in (0, 1), (ran.returncode, ran.stderr)
    return ran.stdout.split("\n")[-4][-80:]


TOO_LARGE, DIVIDED = "  too large to try dividing", "), which may lose a solution"

# This try holds its polynomial, and the -1 that's still left.
assert last_step("x^2999999 = 1", "x = 1").endswith(" + x^2 + x + 1" + DIVIDED)
assert last_step("x^3000000 = 1", "x = 1") == TOO_LARGE
assert last_step("x = 1", "x^3000000 = 1") == TOO_LARGE

# The line that divides has 10,000 terms, and the polynomial has as many, or one more.
divisor = row("x", 10_000)
dividend = f"(x^10000 - 1){row('(x^2)', 5000)}"
assert last_step(f"{dividend} = 0", f"{divisor} = 0").endswith(" - x^2 + x - 1" + DIVIDED)
assert last_step(f"{dividend} + x^10000{divisor} = 0", f"{divisor} = 0") == TOO_LARGE

# A try that runs away uses up none of the next one's terms.
assert last_step("x^2 = 1", "x = -1", "x^4000000000 = 1", "x = 1").endswith("line 1 by (x + 1" + DIVIDED)

# The line that's divided has 1.3 million terms.
assert last_step(f"{A}^15 = 0", f"{A}^14 = 0").endswith(" + h + i + j" + DIVIDED)
