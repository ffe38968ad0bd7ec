# Notes

## Open questions
- SPEC.md gives no notation. README.md has the one that was chosen.
- Is `0^0` defined? Here it is 1, as in a polynomial, so `0^0` and `0` are different.
- What should be said of formulas that are never both defined, or are too large for 127-bit primes
  to give any bound? Here there is a third answer, "undecided".

## Rules that must always hold
1. Formulas that are equal wherever both are defined are never reported as different.
2. Every witness reproduces its mismatch exactly.
3. A trial that divides by zero is discarded, and never counts as agreement.
4. Equality is never claimed as proven.
5. The chance of error is never understated, and is at most what I asked for.
