# Notes

## Open questions
None.

## Rules that must always hold
1. Formulas that are equal wherever both are defined are never reported as different.
2. Every witness reproduces its mismatch exactly.
3. A trial that divides by zero is discarded, and never counts as agreement.
4. Equality is never claimed as proven.
5. The chance of error is never understated, and is at most what I asked for.
6. "Probably equal" is said only if every combination in my ranges passed enough trials for the
   chance that I asked for. None is skipped, sampled or assumed.
7. A witness found with counters replays exactly from the report and the two formulas alone.
8. The same files and options give the same easy witnesses on every run.
9. `replay` accepts an easy witness like any other.
10. `replay` exits with 0 only if it checked every result line in the report, and every difference
    that the report names has one.
11. Every report with a witness that `compare` prints replays with exit code 0.
12. A name that both files define is never said to be in only one of them.

## Other rules
- The notation is the one in README.md.
- `0^0` is 1, as in a polynomial, so `0^0` and `0` are different.
- Formulas that are never both defined, or are too large for 127-bit primes to give any bound, are
  "undecided".
- So are equal recurrences that divide by their own results, from about 120 steps, since their
  bounds can double with each step. Differences between them are still found.
- Names that only look alike, or look like powers, are accepted as different names. But the caret's
  look-alike U+02C6 is refused anywhere outside a comment, with its place and code.
- A file's layout never decides what its formula is, and is no reason to refuse it.
- The exit code follows the whole formulas alone, whatever their parts do.
- A division by zero discards the trial only for the formula or parts that depend on it.
- A part is compared with its namesake. If it has none, it's compared with the other formula's
  earliest part that had the same value in an extra trial, which doesn't count toward any bound.
  With `--for`, the two have to match at every combination, by having the same value or by both
  dividing by zero. A part that never has a value isn't paired that way.
- Each chance of error is for its own line of the report, and not for all of them together.
- A name that's a part in one formula and a variable in the other is refused. The formulas' own
  names needn't match.
- If a formula's own name is a named part in the other file, it's read as if it ended with `;` and
  that name. Otherwise its own name isn't a part.
- Names are compared, and printed, in Unicode's form NFC, so it doesn't matter how an accent is
  stored. A name can't start with a mark, or have an invisible character. The report lists variables
  that only one formula has.
- An exponent may be written out at any length, but one whose arithmetic needs numbers of more than
  about a million bits is refused, since a tower of powers would use up all memory.
- `replay` refuses a report that has no witness, or whose witness lacks one of the variables, or a
  counter that an exponent needs. It reads the counters from each witness, and ignores one that
  neither formula has.
- `replay` also refuses a report if a line with ` != ` isn't a result in a witness, or if a line
  names a difference that no witness has a result for. The message gives that line. A file counts as
  one report, so in two that were joined, either's witness will do.
- A line names a difference if, whatever its indentation, it starts with `Different.` or
  `Different, first at`, or is like `u: different`, with no word right after that. In the last case,
  it has to be listed under "Named parts:", or else name parts that the formulas have.

## Rules for easy points
- There are ten, all modulo the prime 2^127 - 1. The first gives the variables 2, 3, 4 and so on, in
  the order in which a witness lists them. The next starts at 3, and the tenth at 11. Counters take
  no place in this numbering.
- If any of them shows a difference, the first that does is that difference's one witness.
  Differences with the same point share a witness.
- They're tried before the random trials, so a difference that one shows is reported as "0 agreed,
  1 differed, 0 discarded". One that agrees or divides by zero counts for nothing.
- A difference that none of them shows has a random witness. Easy witnesses are printed in the order
  of their points, and random ones after them.
- With `--for`, they're tried at each combination. Witnesses are ordered by combination, and then as
  above.

## Rules for `--for`
- The formulas are compared at every combination of the counters' values, as if each were written in
  place, in parentheses. Values ascend, and the first option's counter changes slowest.
- The formulas, or a pair of parts, are different if they differ at any combination, and otherwise
  undecided if any is. Their line names the first such combination. A difference has a witness
  there, and at no other.
- The chance of error that's shown is the one that `--bits` asked for.
- The lines on variables that only one formula has include counters, in order of first use.
- A range's ends have up to 18 digits, and may have a minus sign, but no plus sign or space.
- These are refused, with no report: a malformed or backward range, more than 100,000 combinations,
  and a counter that's given twice, is a named part or is in neither formula. A formula's own name
  isn't a named part, and doesn't count as a use of a counter.
- So is an exponent that's refused at any combination, even if an earlier one differs. The message
  gives its place and the first such combination.
