#!/usr/bin/env python3
# Runs huge formulas of each shape through the built program, $PROGRAM. Each pair has to be probably
# equal, and then different, with a witness that replays, once a tiny term is added to one side.
# One such term gives an easy witness, and the other a random one.
# An argument changes the size, which is the number of terms.
import os
import subprocess
import sys
import time
from pathlib import Path

size = int(sys.argv[1]) if len(sys.argv) > 1 else 200_000
terms = range(1, size + 1)
easy_prime = 2**127 - 1


def recurrence(name, step):
    lines = (f"{name}{i} = {step.replace('@', f'{name}{i - 1}')}\n" for i in terms)
    return f"{name}0 = x\n" + "".join(lines)


def cases():
    yield "polynomial", " + ".join(f"3*x^{i}*y" for i in terms), f"3*y*x*(x^{size} - 1)/(x - 1)"
    yield (
        "fractions",
        " + ".join(f"1/((x + {i})*(x + {i + 1}))" for i in terms),
        f"1/(x + 1) - 1/(x + {size + 1})",
    )
    yield "decimals", " + ".join(f"{i}.5*x^-2" for i in terms), f"{size}*({size} + 2)/(2*x^2)"
    yield "variables", " + ".join(f"v{i}" for i in terms), " + ".join(f"v{i}" for i in terms[::-1])
    yield "nesting", "(1 + x*" * size + "0" + ")" * size, f"(x^{size} - 1)/(x - 1)"
    yield "parts", recurrence("a", "@ + @*r/12"), recurrence("a", "@*(12 + r)/12")
    yield "renamed parts", recurrence("a", "@ + @*r/12"), recurrence("b", "@*(12 + r)/12")
    yield "constant", "9" * (20 * size), f"10^{20 * size} - 1"


def run(expected_code, *arguments):
    done = subprocess.run([os.environ["PROGRAM"], *arguments], capture_output=True)
    assert done.returncode == expected_code, (done.returncode, done.stdout[:300], done.stderr)
    return done.stdout


for name, first, second in cases():
    print(f"{name}: {(len(first) + len(second)) / 1e6:.0f} MB", end="", flush=True)
    Path("first").write_text(first)
    Path("second").write_text(second)
    start = time.monotonic()
    run(0, "compare", "first", "second")
    print(f" in {time.monotonic() - start:.2f} s")

    for term, is_easy in [("1e-999", True), (f"{easy_prime}e-999", False)]:
        Path("second").write_text(f"{second} + {term}")
        report = run(1, "compare", "first", "second")
        assert (f"prime {easy_prime}\n".encode() in report) == is_easy, report[:300]
        Path("report").write_bytes(report)
        run(0, "replay", "first", "second", "report")
