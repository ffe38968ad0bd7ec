# Notes

## Open questions
- SPEC.md gives no notation. README.md has the one that was chosen.
- Is `0^0` defined? Here it is 1, as in a polynomial, so `0^0` and `0` are different.
- What should be said of formulas that are never both defined, or are too large for 127-bit primes
  to give any bound? Here there is a third answer, "undecided".
- Must long recurrences that divide by their own results be decided? Here their bounds can double
  with each step, so from about 120 steps equal ones are "undecided", though differences are still
  found. Examples are `z2 = (r*z1 + 1)/z1`, a resistor ladder, and the sum of a loan's monthly
  ratios of interest to balance. Deciding them needs bounds that follow each factor, and cancel it.
- Should names that only look alike, or look like powers, be refused? Here `xⁿ` is one name, since
  ⁿ is a letter, and the micro sign isn't Greek mu. So `xⁿ` and `x^n` are "different", and the only
  hint is the report's list of variables that one formula lacks.
- Should a file be refused if its layout suggests another formula? Here a last line `-u` with no
  name or `;` continues the line above. And if both files end with `n = 3`, that's the formula, so
  the exit code is 0 even if an earlier `f` is reported as different.

## Rules that must always hold
1. Formulas that are equal wherever both are defined are never reported as different.
2. Every witness reproduces its mismatch exactly.
3. A trial that divides by zero is discarded, and never counts as agreement.
4. Equality is never claimed as proven.
5. The chance of error is never understated, and is at most what I asked for.

## Other rules
- The exit code follows the whole formulas alone, whatever their parts do.
- A division by zero discards the trial only for the formula or parts that depend on it.
- A part is compared with its namesake. If it has none, it's compared with the other formula's
  earliest part that had the same value in an extra trial, which doesn't count toward any bound.
- Each chance of error is for its own line of the report, and not for all of them together.
- A name that's a part in one formula and a variable in the other is refused. The formulas' own
  names needn't match.
- Names are compared, and printed, in Unicode's form NFC, so it doesn't matter how an accent is
  stored. A name can't start with a mark, or have an invisible character. The report lists variables
  that only one formula has.
- An exponent may be written out at any length, but one whose arithmetic needs numbers of more than
  about a million bits is refused, since a tower of powers would use up all memory.
- `replay` refuses a report that has no witness, or whose witness lacks one of the variables.
