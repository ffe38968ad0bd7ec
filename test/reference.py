#!/usr/bin/env python3
# Checks the built program, $PROGRAM, against Python's own parser and exact fractions. The formulas
# have few parentheses, so this also checks how operators group.
import os
import random
import re
import subprocess
from fractions import Fraction
from pathlib import Path

from exact import exact_value

rng = random.Random(1)
easy_prime = 2**127 - 1


def operand(depth):
    if depth > 0 and rng.random() < 0.4:
        base = f"({expression(depth - 1)})"
    else:
        long_number = str(rng.getrandbits(200))
        base = rng.choice(["x", "x", "y", "0", "1", "3", "0.25", "1.5e-3", long_number])
    sign = rng.choice(["", "", "", "-", "+"])
    return sign + base + rng.choice(["", "", "", "^2", "^-1", "^-2^0"])


def expression(depth):
    text = operand(depth)
    for _ in range(rng.randrange(4)):
        text += f" {rng.choice('+-*/')} {operand(depth)}"
    return text


def first_easy_point(formulas):
    names = dict.fromkeys(re.findall("[xy]", " ".join(formulas)))
    for start in range(2, 12):
        point = {name: Fraction(value) for value, name in enumerate(names, start)}
        first, second = [exact_value(formula, point) for formula in formulas]
        if None not in (first, second) and (first - second).numerator % easy_prime != 0:
            return list(point.items())
    return None


def check_witness(report, formulas):
    prime = int(re.search(r"prime (\d+)", report)[1])
    assert prime.bit_length() == 127 and pow(3, prime - 1, prime) == 1, report
    point = {name: Fraction(value) for name, value in re.findall(r"(\w) = (\d+)", report)}
    printed = [int(value) for value in re.search(r"formula: (\d+) != (\d+)", report).groups()]
    exact = [exact_value(formula, point) for formula in formulas]
    reduced = [value.numerator * pow(value.denominator, -1, prime) % prime for value in exact]
    assert printed == reduced and exact[0] != exact[1], (formulas, report)

    is_easy = prime == easy_prime
    assert first_easy_point(formulas) == (list(point.items()) if is_easy else None), report
    return is_easy


codes_seen, kinds_seen = set(), set()
for _ in range(600):
    first, other = expression(2), expression(1)
    hidden = f"{first} + {easy_prime} * ({other})"  # No easy point shows this difference.
    second = rng.choice([other, f"({other}) * ({first}) / ({other})", hidden])
    Path("first").write_text(first)
    Path("second").write_text(second)
    command = [os.environ["PROGRAM"], "compare", "first", "second"]
    done = subprocess.run(command, capture_output=True, text=True)

    point = {name: Fraction(rng.getrandbits(100)) for name in "xy"}
    values = [exact_value(first, point), exact_value(second, point)]
    expected_code = 3 if None in values else int(values[0] != values[1])
    assert done.returncode == expected_code, (first, second, done)
    codes_seen.add(expected_code)
    if expected_code == 1:
        kinds_seen.add(check_witness(done.stdout, [first, second]))

assert codes_seen == {0, 1, 3} and kinds_seen == {False, True}
