"""Writes the transcripts that stepcheck is timed on: python3 bench/loads.py FOLDER

corpus.txt and large.txt are the usual work. The rest miss the shortcuts that those two take.
"""
import random
import sys
from fractions import Fraction
from pathlib import Path

rng = random.Random(1)


def coefficient():
    whole = rng.choice([-1, 1, 1]) * rng.randint(1, 12)
    return Fraction(whole, rng.choice([2, 3, 4, 5]) if rng.random() < 0.2 else 1)


def term(amount, name):
    above, below = abs(amount.numerator), amount.denominator
    if not name:
        return str(abs(amount))
    if below == 1:
        return f"{above if above > 1 else ''}{name}"
    return rng.choice([f"{above}/{below} {name}", f"{above if above > 1 else ''}{name}/{below}"])


def side(terms):
    text = "".join(f" {'-' if amount < 0 else '+'} {term(amount, name)}" for amount, name in terms)
    return "0" if not text else text[3:] if text[1] == "+" else "-" + text[3:]


def equation(amounts, unknown):
    """Writes the terms in some order, perhaps with a square or a product taken out of them."""
    rest, taken, k = dict(amounts), "", rng.randint(1, 6)
    shape = rng.random()
    if shape < 0.15 and rest.get(f"{unknown}^2") == 1:
        taken, parts = f"({unknown} + {k})^2", {f"{unknown}^2": 1, unknown: 2 * k, "": k * k}
    elif shape < 0.25:
        taken, parts = f"3({unknown} - {k})", {unknown: 3, "": -3 * k}
    if taken:
        for name, amount in parts.items():
            rest[name] = rest.get(name, Fraction(0)) - amount
    terms = [(amount, name) for name, amount in rest.items() if amount]
    rng.shuffle(terms)
    cut = rng.randint(0 if taken else 1, max(1, len(terms) - 1))
    left = side(terms[:cut])
    if taken:
        left = f"{left} + {taken}" if terms[:cut] else taken
    return f"{left} = {side([(-amount, name) for amount, name in terms[cut:]])}"


def problem(number):
    unknowns = rng.choice(["x", "x", "x", "xy", "ab", "xyz"])
    amounts = {name: coefficient() for name in ["", *unknowns]}
    if len(unknowns) < 3 and rng.random() < 0.6:
        amounts[f"{unknowns[0]}^2"] = rng.choice([Fraction(1), coefficient()])
    lines = [f"# Problem {number}", equation(amounts, unknowns[0])]
    for _ in range(rng.randint(2, 4)):
        kind = rng.random()
        if kind < 1 / 6:
            amounts[rng.choice(list(amounts))] += rng.choice([-2, -1, 1, 2, 9])
        elif kind < 0.45:
            factor = Fraction(rng.choice(["2", "3", "4", "1/2", "1/3", "-1"]))
            amounts = {name: amount * factor for name, amount in amounts.items()}
        lines.append(equation(amounts, unknowns[0]))
    return "\n".join(lines) + "\n\n"


def steps(*counted):
    return "".join(f"{first}\n{second}\n\n" * count for count, first, second in counted)


dense, thirds = "(1 + x + y + z + t)", "(x/2 + y/3 + z + t + 1)"
six, signed = "(a + b + c + d + e + f)", "(a + b + c - d - e - f)"
ten, other = "(a + b + c + d + e + f + g + h + i + j)", "(1 + x - y + z + t^2)"
corpus = [problem(number) for number in range(1, 500_001)]
loads = {
    "corpus": "".join(corpus),
    "large": steps(
        (20, f"{dense}^14 ({dense}^14 + 1) = 0", f"{dense}^28 = -{dense}^14"),
        (40, f"{thirds}^10 ({thirds}^10 + 1) = 0", f"{thirds}^20 = -{thirds}^10"),
        (40, f"{six}^9 {signed}^9 = 0", "((a + b + c)^2 - (d + e + f)^2)^9 = 0"),
        (1, f"{ten}^15 = 1", f"{ten}^14 {ten}/3 = 1/3"),
    ),
    "tiny": corpus[0],
    "arabic": "".join(corpus[:50_000]).replace("x", "ش").replace("a", "م_1"),
    "unrelated": steps(
        (10, f"{dense}^14 ({other}^12 + 1) = 0", f"{other}^12 {dense}^14 = -{dense}^14"),
        (10, f"{six}^9 ({signed}^8 + a) = 0", f"{signed}^8 {six}^9 = -a{six}^9"),
    ),
    "slip": steps((1, f"{ten}^15 = 1", f"{ten}^15 = 2")),
    "limits": steps((10, f"(1 + x + y + z + xy)^29 = 0", f"{dense}^16 ({dense}^16 + 1) = 0")),
}
Path(sys.argv[1]).mkdir(parents=True, exist_ok=True)
for name, text in loads.items():
    Path(sys.argv[1], f"{name}.txt").write_text(text, encoding="utf-8")
