#!/usr/bin/env python3
# Checks --for in the built program, $PROGRAM, against Python's exact fractions, and then runs a
# large range through it. An argument changes that range's number of combinations.
import itertools
import os
import random
import re
import subprocess
import sys
import time
from pathlib import Path

from exact import exact_value

rng = random.Random(1)


def run(*arguments):
    return subprocess.run([os.environ["PROGRAM"], *arguments], capture_output=True, text=True)


def compare(first, second, *ranges):
    Path("first").write_text(first)
    Path("second").write_text(second)
    return run("compare", "first", "second", *(f"--for={text}" for text in ranges))


def expression(depth):
    if depth == 0:
        return rng.choice(["x", "m", "n", "1", "2", "(n - 1)", "(m + n)"])
    power = rng.choice(["", "", "^n", "^-m", "^(m*n)", "^(n*(n + 1)/2)"])
    return f"({expression(depth - 1)} {rng.choice('+-*/')} {expression(depth - 1)}){power}"


def exact_verdict(formulas, point):
    values = [exact_value(formula, point) for formula in formulas]
    return "undecided" if None in values else "equal" if values[0] == values[1] else "different"


def check_witness(report, formulas, place):
    (prime,) = map(int, re.findall(r"prime (\d+)", report))
    assert ", ".join(re.findall(r"^  for (.*)", report, re.M)) == place, report
    point = dict(re.findall(r"^  (?:for )?(\w) = (.*)", report, re.M))
    exact = [exact_value(formula, point) for formula in formulas]
    first, second = [v.numerator * pow(v.denominator, -1, prime) % prime for v in exact]
    assert report.endswith(f"  formula: {first} != {second}\n"), (formulas, report)
    Path("report").write_text(report)
    assert run("replay", "first", "second", "report").stdout == "Witness 1 reproduces exactly.\n"


codes_seen = set()
for _ in range(200):
    first = expression(2) + " + 0*m*n"
    second = first + rng.choice(["", "", f" + 0^(({expression(0).replace('x', 'm')})^2)"])
    ranges = {name: sorted(rng.randint(-2, 3) for _ in range(2)) for name in rng.sample("mn", 2)}
    done = compare(first, second, *(f"{k}={low}..{high}" for k, (low, high) in ranges.items()))

    places = {"equal": [], "different": [], "undecided": []}
    for values in itertools.product(*(range(low, high + 1) for low, high in ranges.values())):
        point = dict(zip(ranges, values))
        verdict = exact_verdict([first, second], point | {"x": rng.getrandbits(100)})
        places[verdict].append(", ".join(f"{name} = {value}" for name, value in point.items()))

    if places["different"]:
        code, headline = 1, f"Different, first at {places['different'][0]}."
        check_witness(done.stdout, [first, second], places["different"][0])
    elif places["undecided"]:
        code, headline = 3, f"Undecided, first at {places['undecided'][0]} (divides by zero)."
    else:
        listed = ", ".join(f"{name} = {low}..{high}" for name, (low, high) in ranges.items())
        chance = "the chance of error is at most 2^-128"
        code, headline = 0, f"Probably equal for {listed}, but not proven: {chance}."
    counts = "{} probably equal, {} different, {} undecided".format(*map(len, places.values()))
    assert done.stdout.startswith(f"{headline}\nCombinations: {counts}\n"), (first, second, done)
    assert done.returncode == code, (first, second, done)
    codes_seen.add(code)

assert codes_seen == {0, 1, 3}

# The only slip is at the very last term.
size = int(sys.argv[1]) if len(sys.argv) > 1 else 5_000
start = time.monotonic()
second = f"growth = (1 + r)^n; P*r*growth/(growth - 1) + 0^({size} - n)"
done = compare("g = (1 + r)^n; P*r/(1 - 1/g)", second, f"n=1..{size}")
print(f"{size} combinations in {time.monotonic() - start:.1f} s")
assert done.stdout.startswith(
    f"Different, first at n = {size}.\n"
    f"Combinations: {size - 1} probably equal, 1 different, 0 undecided\n\n"
    "Named parts:\n  g and growth: probably equal"
), done
Path("report").write_text(done.stdout)
assert run("replay", "first", "second", "report").returncode == 0
