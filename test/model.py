#!/usr/bin/env python3
"""Compares the built program's whole report with a model's: model.py [SEED]

The model is written from README.md and NOTES.md, and shares no code with the program. It reads a
line by recursive descent, and expands it in dicts of fractions that have no limit.
"""
import math
import os
import random
import re
import subprocess
import sys
from collections import Counter
from fractions import Fraction

LARGEST = 2**63 - 1
EXPONENT, FRACTION = "an exponent is too large", "a numerator or denominator is too large"
MOST_MADE, TOO_MANY = 100_000_000, "it has too many terms to expand"


# Reading

class Refused(Exception):
    """Its arguments are the ways in which the reason may begin."""


TOKEN = re.compile(r"\d+(?:\.\d+|;\d+(?:,\d+)*)?|[^\W\d_²³](?:_\d+)?|\^ *\d+|\S")


def read(line):
    """Returns the tree of the left side minus the right side."""
    if re.search("sqrt|cbrt|root|جذر|sin|cos|tan|cot|crd|chord|log|جيب|وتر", line, re.IGNORECASE):
        raise Refused("column ")
    if re.search(r"^\s*\(\d+\)\s+(?![²³])[\w(]|[\w)]\s+\(\d+\)\s*$", line):
        raise Refused("column ")
    tokens = TOKEN.findall(line) + ["end of line"]

    def accept(*signs):
        return tokens.pop(0) if tokens[0] in signs else None

    def is_unknown(token):
        return token[0].isalpha() and token != "end of line"

    def sum_before(end):
        tree = product()
        while sign := accept("+", "-"):
            tree = ("+", tree, product() if sign == "+" else ("-", product()))
        if not accept(end):
            raise Refused("column ")
        return tree

    def product():
        tree = factor()
        while tokens[0] in ("*", "/", "(") or is_unknown(tokens[0]):
            tree = (accept("*", "/") or "*", tree, factor())
        return tree

    def factor():
        if accept("-"):
            return ("-", factor())
        tree = sum_before(")") if accept("(") else atom(tokens.pop(0))
        if raised := accept("²", "³"):
            return ("^", tree, "²³".index(raised) + 2)
        if re.fullmatch(r"\^ *\d+", tokens[0]) and int(tokens[0][1:]) < 2**64:
            if int(tokens[0][1:]) == 1 and tokens[1] == "/":
                raise Refused("column ")
            return ("^", tree, int(tokens.pop(0)[1:]))
        return tree

    def atom(token):
        if is_unknown(token):
            return ("unknown", (token[0], int(token[2:] or -1)))
        if re.match(r"\d+;", token):
            whole, *places = re.split("[;,]", token)
            value = int(whole) + sum(Fraction(int(place), 60**at) for at, place in enumerate(places, 1))
            if any(len(place) > 2 or int(place) > 59 for place in places) or not fits(value):
                raise Refused("column ")
            return ("number", value)
        whole, _, places = token.partition(".")
        places = places.rstrip("0")
        if not whole.isdecimal() or len(places) > 18 or int(whole + places) > LARGEST:
            raise Refused("column ")
        return ("number", Fraction(token))

    return ("+", sum_before("="), ("-", sum_before("end of line")))


def unknowns_in(tree):
    if tree[0] in ("unknown", "number"):
        return {tree[1]} if tree[0] == "unknown" else set()
    return set().union(*(unknowns_in(part) for part in tree[1:] if isinstance(part, tuple)))


# Expanding. A polynomial is a dict from a tuple of exponents to a fraction that isn't zero.

def fits(number):
    return abs(number.numerator) <= LARGEST and number.denominator <= LARGEST


class Expansion:
    """Some sums of like terms fit in one order and not in another. The program may refuse a line
    that has one, and only then is `may_overflow` set. Every other line has just one verdict.

    The limit on the terms that are held at once is out of this model's reach: see runaway.py."""

    def __init__(self, unknowns):
        self.unknowns, self.may_overflow, self.made = unknowns, False, 0
        self.constant = (0,) * len(unknowns)
        self.highest = 2 ** (64 // max(len(unknowns), 1)) - 1

    def make(self, count):
        self.made += count
        if self.made > MOST_MADE:
            raise Refused(TOO_MANY)

    def collect(self, terms):
        groups = {}
        for powers, amount in terms:
            groups.setdefault(powers, []).append(amount)
        for amounts in groups.values():
            below = math.lcm(*(amount.denominator for amount in amounts))
            if len(amounts) > 2 and max(below, sum(map(abs, amounts)) * below) > LARGEST:
                self.may_overflow = True

        reasons = [EXPONENT] if any(max(powers, default=0) > self.highest for powers in groups) else []
        if not all(fits(number) for amounts in groups.values() for number in [*amounts, sum(amounts)]):
            reasons.append(FRACTION)
        if reasons:
            raise Refused(*reasons)
        return {powers: sum(amounts) for powers, amounts in groups.items() if sum(amounts)}

    def product(self, a, b):
        self.make(len(a) * len(b))
        return self.collect((tuple(map(sum, zip(p, q))), a[p] * b[q]) for p in a for q in b)

    def power(self, base, exponent):
        is_too_high = any(max(powers, default=0) * exponent > self.highest for powers in base)
        try:
            if len(base) <= 1 and exponent > 1:
                made, half = self.made, self.power(base, exponent // 2)
                raised = self.product(self.product(half, half), self.power(base, exponent % 2))
                self.made = made + len(base)
                return raised
            raised = {self.constant: Fraction(1)}
            for _ in range(exponent):
                raised = self.product(raised, base)
            return raised
        except Refused as refused:
            raise Refused(*refused.args, *[EXPONENT] * is_too_high)

    def of(self, tree):
        match tree:
            case ("number", number):
                return self.collect([(self.constant, number)])
            case ("unknown", unknown):
                return {tuple(int(each == unknown) for each in self.unknowns): Fraction(1)}
            case ("-", a):
                return self.product(self.of(a), {self.constant: Fraction(-1)})
            case ("+", a, b):
                left, right = self.of(a), self.of(b)
                self.make(min(len(left), len(right)))
                return self.collect([*left.items(), *right.items()])
            case ("*", a, b):
                return self.product(self.of(a), self.of(b))
            case ("^", a, exponent):
                return self.power(self.of(a), exponent)
            case ("/", a, b):
                dividend, divisor = self.of(a), self.of(b)
                if list(divisor) != [self.constant]:
                    raise Refused("it divides by an unknown" if divisor else "it divides by zero")
                return self.product(dividend, {self.constant: 1 / divisor[self.constant]})


def divide(whole, part, unknowns):
    """Returns the quotient if it's exact and has an unknown. See large_tries.py for the limit on terms."""
    limits, top = Expansion(unknowns), max(part)
    rest, quotient = dict(whole), {}
    while rest:
        highest = max(rest)
        powers = tuple(p - q for p, q in zip(highest, top))
        if min(powers) < 0 or not (quotient or any(powers)):
            return None
        quotient |= limits.collect([(powers, rest[highest] / part[top])])
        for p, amount in limits.product({powers: -quotient[powers]}, part).items():
            rest |= limits.collect([(p, rest.pop(p, 0) + amount)])
    return quotient


# Reporting

def name(powers, unknowns):
    return " ".join(
        letter + (f"_{subscript}" if subscript >= 0 else "") + (f"^{power}" if power > 1 else "")
        for (letter, subscript), power in zip(unknowns, powers) if power
    ) or "constant"


def in_sixtieths(number):
    """Writes the fewest places that are exact. No denominator that fits needs as many as 63."""
    count = next((count for count in range(63) if 60**count % number.denominator == 0), 0)
    if count == 0:
        return str(number)
    units = int(abs(number) * 60**count)
    places = ",".join(str(units // 60**at % 60) for at in reversed(range(count)))
    return f"{'-' * (number < 0)}{units // 60**count};{places}"


def step(before, after, source, number, unknowns, show):
    """Returns the step's kind, and the lines that report it."""
    rows = [(p, before.get(p, 0), after.get(p, 0)) for p in sorted({*before, *after}, reverse=True)]
    votes = Counter(now / was for _, was, now in rows if was and now)
    if before == after:
        return "rearrangement", [f"  rearrangement of line {source}"]
    if votes[-1] == len(rows):
        return "rearrangement", [f"  rearrangement of line {source}, with the sides exchanged"]
    if list(votes.values()) == [len(rows)]:
        [factor] = votes
        if fits(factor):
            return "scaling", [f"  scaling of line {source} by {show(factor)}"]
        return "not checked", [f"  not checked: the factor from line {source} is too large to hold"]

    candidates = [1, -1] + [factor for factor in votes if votes[factor] >= 2 and fits(factor)]
    factor = max(candidates, key=lambda each: votes[each])
    table = [["term", f"line {source}", f"times {show(factor)}", f"line {number}"]] + [
        [name(p, unknowns), show(was), show(was * factor) if fits(was * factor) else "too large", show(now)]
        for p, was, now in rows if was * factor != now
    ]
    widths = [max(map(len, column)) for column in zip(*table)]
    columns = [1, 3] if factor == 1 else [1, 2, 3]
    return "unexplained", [
        f"  unexplained: not a rearrangement or scaling of line {source}, though it may be sound",
        f"  terms of left - right that differ ({votes[factor]} in agreement):",
    ] + [
        "    " + row[0].ljust(widths[0]) + "".join(row[at].rjust(widths[at] + 2) for at in columns)
        for row in table
    ]


def written(terms, unknowns, show):
    def term(powers, amount):
        if not any(powers):
            return show(amount)
        return {1: "", -1: "-"}.get(amount, f"{show(amount)} ") + name(powers, unknowns)

    return " + ".join(term(*each) for each in sorted(terms.items(), reverse=True)).replace("+ -", "- ")


def explain(previous, terms, divided, unknowns, show):
    """Returns the kind and the source of the first try that works, if any, and the lines to add."""
    note = []
    for kind, source in [("division", previous), ("multiplication", previous), ("division", divided)]:
        if not source or 1 in (len(source[1]), len(terms)):
            continue
        whole, part, effect = (source[1], terms, "lose") if kind == "division" else (terms, source[1], "add")
        try:
            if quotient := divide(whole, part, unknowns):
                by = written(quotient, unknowns, show)
                return kind, source, [f"  {kind} of line {source[0]} by ({by}), which may {effect} a solution"]
        except Refused:
            note = ["  too large to try dividing"]
    return None, None, note


def terms_unless_refused(line, entry, unknowns):
    expansion, reasons = Expansion(unknowns), ()
    try:
        terms = expansion.of(read(line))
    except Refused as refused:
        reasons = refused.args

    allowed = reasons + (FRACTION,) * expansion.may_overflow
    if len(entry) == 2 and entry[1].startswith(tuple(f"  not checked: {each}" for each in allowed)):
        return None
    assert not reasons, f"this should be refused for {reasons}: {entry}"
    return terms


def check_problem(lines, first_number, report, tally, is_explaining):
    trees = []
    for line in lines:
        try:
            trees.append(read(line))
        except Refused:
            trees.append(None)
    unknowns = sorted(set().union(*(unknowns_in(tree) for tree in trees if tree)))
    show = in_sixtieths if any(tree and ";" in line for tree, line in zip(trees, lines)) else str

    def is_side_computation(terms):
        return is_explaining and terms is not None and not any(map(any, terms))

    entries = [entry.split("\n") for entry in re.split(r"\n(?=line )", report)]
    assert len(entries) == len(lines), report
    expanded = [terms_unless_refused(line, entry, unknowns) for line, entry in zip(lines, entries)]
    is_alone = sum(not is_side_computation(terms) for terms in expanded) == 1
    previous = divided = None
    for number, (line, entry, terms) in enumerate(zip(lines, entries, expanded), first_number):
        assert entry[0] == f"line {number}: {line.strip()}", report
        if terms is None:
            kind, expected = "not checked", entry[1:]
        elif is_side_computation(terms):
            kind = "unexplained" if terms else "identity"
            expected = [f"  {kind}" + "".join(f": left - right comes to {show(each)}" for each in terms.values())]
        elif is_alone:
            kind, expected = "not checked", ["  not checked: it's the only equation in its problem"]
        else:
            kind, expected = step(previous[1], terms, previous[0], number, unknowns, show) if previous else (None, [])
            if is_explaining and kind == "unexplained":
                found, source, more = explain(previous, terms, divided, unknowns, show)
                kind, expected = (found, more) if found else (kind, expected + more)
                divided = source if found == "division" else divided
            previous = (number, terms)

        assert entry[1:] == expected, "\n".join([f"expected for line {number}:", *expected, "in:", report])
        tally[kind] += 1


# Making up problems

rng = random.Random(int(sys.argv[1]) if len(sys.argv) > 1 else 1)
pick = rng.choice

# Each style has its atoms, its exponents and its divisors.
EVERYDAY = ("x x y z B 0 1 2 3 12 2.5".split(), ["^2", "^2", "^3", " ^1", "²"], "2 3 -4 0.5 (-2/3)".split())
SCRIPTS = ("ش م_1 x_2 x_10 x X 1 2 7".split(), ["^2", "³", "^0"], "2 3 (3-1)".split())
EXTREME = (
    "x x y r t 0 1 46341 2147483648 3037000500 4611686018427387904 9223372036854775807 0.000000001".split(),
    ["^0", "^2", "^2", "^7"],
    "2 0 65537 2147483647 4611686018427387904 x (x-x)".split(),
)
SIXTIETHS = ("x x y 1 3 2.5 0;30 2;05 75;0,36 1;24,51,10 7;0".split(), ["^2", "²"], "2 3 7 -0;45 1;10".split())


def formula(style, depth):
    atoms, exponents, divisors = style
    text = ""
    for joiner in [""] + rng.choices([" + ", " + ", " - ", "-", "*", "*"], k=rng.randrange(4)):
        base = f"({formula(style, depth - 1)})" if depth and rng.random() < 0.3 else pick(atoms)
        text += joiner + pick(["", "", "", "-"]) + base + pick(["", "", "", pick(exponents)])
        text += pick(["", "", "", "", f"/{pick(divisors)}", pick(["x", " y", "z^2", "(x - 1)"])])
    return text


def powers_of_sums(sums, exponents):
    usual = pick(sums)
    a, b, c = (f"({pick([usual, usual, pick(sums)])})^{pick(exponents)}" for _ in range(3))
    other = pick(["1", "-3", "0", "1/2", "y", usual])
    return pick([f"{a}({b} + {other})", f"{a}{b}/7 - {c}({other})", f"({a} + {other})^2 - {b}", f"{a} - {c}"])


def near_exponent_limit():
    """With eight unknowns an exponent can reach 255, and the short path's can reach 127."""
    sums = [f"x^{pick([15, 16, 17, 31, 32])} + {other}" for other in ["y", "1", "y^21 + z", "x^14"]]
    return pick([powers_of_sums(sums, [2, 3, 4, 7, 8, 9]), f"((x^{pick('789')})^{pick('789')} y)^{pick('1234')}"])


def many_terms():
    """These have enough terms to be cut into bands, or to crowd a small table."""
    a, b = (" + ".join(f"{pick([1, 1, -1, 2])}{part}" for part in ["x", "y", "z", pick(["t", "x y"]), ""]) for _ in "ab")
    return pick([f"({a})^5 (({b})^4 + x)", f"({a})^3 - ({b})^3", f"({a})^2 ({b})"])


def too_many_terms():
    """Each of the two factors has 11^4 terms."""
    factor = "".join(f"({' + '.join(f'{unknown}^{power}' for power in range(11))})" for unknown in "xyzt")
    return pick([f"({factor})^2", f"({factor})({factor})"])


def miscopied(line):
    at = rng.randrange(len(line))
    return line[:at] + pick(["", pick("01x .^()+-*/=_")]) + line[at + rng.randrange(2):]


def problem(side, style, slips=0.0):
    left, right, lines = side(), formula(style, 0), []
    for _ in range(rng.randint(2, 4)):
        line = f"{left} = {right}"
        lines.append(miscopied(line) if rng.random() < slips else line)
        other, by = formula(style, 0), pick(style[2])
        left, right = pick([
            (right, left),
            (f"{left} + {other}", f"{other} + {right}"),
            (f"{by}({left})", f"{by}({right})"),
            (f"({left})/{by}", f"({right})/{by} + {other}"),
            (f"{left} - ({right})", "0"),
            (left.replace("2", "3", 1), right),
        ])
    return lines


def tied_factors():
    names = rng.sample(["z", "b^2", "B", "z b", "", "b", "z^3", pick(["x", "ش"])], 7)
    scales = pick([["", ""], ["/2", "/3"], ["/2^62", "*4"]])
    return [" + ".join(f"{rng.randint(-3, 3)}{each}{scale}" for each in names) + " = 0" for scale in scales]


def words():
    """Some of these are the names of functions or roots, and the rest are a letter away from one."""
    word = pick("sqrt cbrt root جذر sin Cos TAN cot crd chord loG جيب وتر".split())
    at = rng.randrange(len(word) + 1)
    word = word[:at] + pick(["", *"ost "]) + word[at + rng.randrange(2):]
    return [f"{word}(x + 1) = 2", f"{word}(x) + {word}(1) = 2"]


def numbered():
    """Each line has a number in parentheses at one end, which may be damaged or joined by a sign."""
    lines = []
    for at, line in enumerate(problem(lambda: formula(EVERYDAY, 0), EVERYDAY), 9):
        number, joint = pick([f"({at})", miscopied(f"({at})")]), pick(["", " ", "   ", " * "])
        lines.append(pick([number + joint + line, line + joint + number]))
    return lines


def long_sexagesimals():
    """These are near the limit on fractions, on either side of it, or else are malformed."""
    most_of_each = pick([{2: 66}, {3: 42}, {5: 30}, {2: 25, 3: 17, 5: 12}])
    below = math.prod(prime ** rng.randrange(most) for prime, most in most_of_each.items())
    number = Fraction(rng.randrange(2 ** pick([4, 40, 64])), below)
    text = in_sixtieths(number)
    at = rng.randrange(len(text) + 1)
    damaged = text[:at] + pick(["", *";,. 069"]) + text[at + rng.randrange(2):]
    return [f"x = {text}", f"x = {number}", f"x = {damaged}", "x = 0"]


def products_of_factors(style):
    """Most of these lines divide one another, and the rest are side computations or slips."""
    factors, lines = [f"({formula(style, 0)})" for _ in range(3)], []
    for _ in range(rng.randint(1, 7)):
        product = "".join(rng.choices(factors, k=rng.randint(1, 3)))
        lines.append(f"{product} = {pick(['0'] * 7 + ['1', product, f'{product} + 1/2'])}")
    return lines


SUMS = ["x + 1", "2 - 2x", "x/2 + y/3", "3y + 2x", "x - y", "x/2 + 1/3"]
KINDS = [
    (1200, lambda: problem(lambda: formula(EVERYDAY, 1), EVERYDAY, slips=0.1)),
    (200, lambda: problem(lambda: formula(SCRIPTS, 1), SCRIPTS)),
    (500, lambda: problem(lambda: formula(EXTREME, 1), EXTREME)),
    (400, tied_factors),
    (200, words),
    (200, numbered),
    (400, lambda: problem(lambda: formula(SIXTIETHS, 1), SIXTIETHS, slips=0.2)),
    (200, lambda: products_of_factors(SIXTIETHS)),
    (400, long_sexagesimals),
    (500, lambda: products_of_factors(pick([EVERYDAY, EVERYDAY, SCRIPTS, EXTREME]))),
    (100, lambda: problem(lambda: formula(pick([EVERYDAY, EXTREME]), 1), EVERYDAY, slips=0.1)[:1]),
    (100, lambda: problem(lambda: powers_of_sums(SUMS, range(6)), EVERYDAY)),
    (40, lambda: problem(lambda: powers_of_sums(SUMS, range(10, 34)), EVERYDAY)),
    (100, lambda: problem(near_exponent_limit, EVERYDAY) + ["a + b + c + d + B + x + y + z = 0"]),
    (12, lambda: problem(many_terms, EVERYDAY)),
    (2, lambda: ["x = 1", f"{too_many_terms()} = 1", "2x = 2"]),
]

problems = [make() for count, make in KINDS for _ in range(count)]
rng.shuffle(problems)
transcript = "".join("\n".join(lines) + "\n\n" for lines in problems)


def run(options, cores):
    settings = {**os.environ, "STET_CORES": str(cores)}
    command = [os.environ["PROGRAM"], *options]
    return subprocess.run(command, input=transcript, env=settings, capture_output=True, encoding="utf-8")


for options in [[], ["--explain"]]:
    ran = run(options, 4)
    assert run(options, 1).stdout == ran.stdout, "the report depends on the number of cores"
    *reports, last_line = ran.stdout.split("\n\n")
    assert ran.returncode == 2 and len(reports) == len(problems), (ran.returncode, ran.stderr)

    tally, first_number = Counter(), 1
    for lines, report in zip(problems, reports):
        check_problem(lines, first_number, report, tally, is_explaining=bool(options))
        first_number += len(lines) + 1

    further = (
        f"{tally['division']:,} divisions, {tally['multiplication']:,} multiplications, "
        f"{tally['identity']:,} identities, "
    )
    assert last_line == (
        f"{tally['rearrangement']:,} rearrangements, {tally['scaling']:,} scalings, {further if options else ''}"
        f"{tally['unexplained']:,} unexplained, {tally['not checked']:,} not checked\n"
    ), (last_line, tally)
