# Notes

## Open questions
None.

## Rules that must always hold
1. Formulas that are equal wherever both are defined are never reported as different.
2. Every witness reproduces its mismatch exactly, from the report and the two formulas alone,
   whether it's easy or random, and with or without counters. So every report with a witness that
   `compare` prints replays with exit code 0.
3. A trial that divides by zero is discarded, and never counts as agreement.
4. Equality is never claimed as proven.
5. The chance of error is never understated, and is at most the one that was asked for. With
   `--for`, "probably equal" is said only if every combination passed enough trials for that chance.
   None is skipped, sampled or assumed.
6. The same files and options give the same easy witnesses on every run.
7. `replay` exits with 0 only if it checked every result line in the report, and every difference
   that the report names has one.
8. A name that both files define is never said to be in only one of them.

## Other rules
These are the ones that neither SPEC.md nor README.md gives.

### Formulas
- `0^0` is 1, as in a polynomial, so `0^0` and `0` are different.
- An exponent may be written out at any length, but one whose arithmetic needs numbers of more than
  about a million bits is refused, since a tower of powers would use up all memory.
- Names are compared, and printed, in Unicode's form NFC, so it doesn't matter how an accent is
  stored. A name can't start with a mark, or have an invisible character.
- A character that's refused is reported with its place and its code.
- A name that's a part in one formula and a variable in the other is refused.
- The formulas' own names needn't match. An own name isn't a part, unless the other file has a part
  with that name. Then its file is read as if it ended with `;` and that name.

### Comparing
- A division by zero discards the trial only for the formula or parts that depend on it.
- A part is compared with its namesake. If it has none, it's compared with the other formula's
  earliest part that had the same value in an extra trial, which doesn't count toward any bound.
  With `--for`, the two have to match at every combination, by having the same value or by both
  dividing by zero. A part that never has a value isn't paired that way.
- Each chance of error is for its own line of the report, and not for all of them together.
- A difference that an easy point shows is reported as "0 agreed, 1 differed, 0 discarded".
  Differences with the same point share a witness.

### `--for`
- The easy points are tried at each combination.
- The chance of error that's shown is the one that `--bits` asked for.
- The lines on variables that only one formula has include counters, in order of first use.
- A range's ends have no plus sign or space.
- These are refused, with no report: a malformed or backward range, and a counter that's given
  twice, is a named part or is in neither formula. A formula's own name doesn't count as a use of a
  counter.
- An exponent is refused even if the formulas differ at an earlier combination. The message gives
  its place, and the first combination at which it's refused.

### `replay`
- It refuses a report that has no witness, or whose witness lacks one of the variables, or a counter
  that an exponent needs. It ignores a counter that neither formula has.
- The message about a damaged report gives the line that's at fault.
- A line names a difference if, whatever its indentation, it starts with `Different.` or
  `Different, first at`, or is like `u: different`, with no word right after that. In the last case,
  it has to be listed under "Named parts:", or else name parts that the formulas have.
