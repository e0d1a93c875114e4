#!/usr/bin/env python3
"""Checks the built program's labels by another method: evaluating each line at random points.

Python reads the formulas and does the exact arithmetic, so this shares neither the parser nor the
expansion. Two different polynomials this small are all but certain to differ at such a point.
"""
import os
import random
import re
import subprocess
from fractions import Fraction

rng = random.Random(1)
points = [{name: Fraction(rng.getrandbits(60)) for name in "xyz"} for _ in range(3)]


def factor(depth):
    base = f"({side(depth - 1)})" if depth and rng.random() < 0.4 else rng.choice("xyzxyz0123")
    sign = rng.choice(["", "", "", "-"])
    return sign + base + rng.choice(["", "", "", "^2", "^0", "/2", "/3", "/-0.5"])


def side(depth):
    text = factor(depth)
    for _ in range(rng.randrange(3)):
        text += rng.choice([" + ", " - ", "*"]) + factor(depth)
    return text


def values(line):
    left, right = re.sub(r"[\d.]+", r"Fraction('\g<0>')", line).replace("^", "**").split("=")
    return [eval(f"{left} - ({right})", {"Fraction": Fraction, **point}) for point in points]


def expected_label(first, second, number):
    before, after = values(first), values(second)
    if before == after:
        return f"  rearrangement of line {number}"
    ratios = {b / a for a, b in zip(before, after)} if all(before) else {0}
    if len(ratios) > 1 or ratios == {0}:
        return f"  unexplained: not a rearrangement or scaling of line {number}, though it may be sound"
    if ratios == {-1}:
        return f"  rearrangement of line {number}, with the sides exchanged"
    return f"  scaling of line {number} by {ratios.pop()}"


def random_step():
    left, right, other = side(2), side(1), side(1)
    second = rng.choice([
        f"{left} + {other} = {other} + {right}",
        f"{right} = {left}",
        f"({left})*2/3 = ({right})/1.5",
        f"({left})*({other}) = ({other})*({right})",
        f"{left.replace('2', '1', 1)} = {right}",
    ])
    return f"{left} = {right}", second


steps = [random_step() for _ in range(3000)]
transcript = "".join(f"{first}\n{second}\n\n" for first, second in steps)
ran = subprocess.run([os.environ["PROGRAM"]], input=transcript, capture_output=True, text=True)
reports = ran.stdout.split("\n\n")[:-1]
assert ran.returncode == 1 and len(reports) == len(steps), (ran.returncode, ran.stderr)
for at, (step, report) in enumerate(zip(steps, reports)):
    expected = expected_label(*step, 3 * at + 1)
    assert report.split("\n")[2] == expected, f"expected '{expected}', but got:\n{report}"
