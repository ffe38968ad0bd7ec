# formeq

formeq is a command that tells you whether two algebraic formulas are equal. Use it when you've
simplified a long formula by hand, and want to know whether it still means the same thing.

It doesn't expand the formulas, so they can be huge. It evaluates both at random points, modulo
random 127-bit primes. Then it either shows you a point where they differ, or says that they're
probably equal, with a bound on the chance of error. It also says which of their named parts agree,
which helps you to find a slip.

## Comparing two formulas

Build the command in the project's top folder, and run the examples below from there.

    stet build -o tmp/formeq

Put each formula in a text file, and give the two files to `compare`. The folder demo/ has a
formula, and a right and a wrong simplification of it. This compares it with the right one.

    $ cat demo/original.txt
    # The value of n payments, at the rate of two combined loans.
    n = 10^12
    rate = 1 / (1/a + 1/b)
    growth = (1 + rate)^n
    value = 0.25 * payment * (growth - 1)
            / (rate * growth)

    $ tmp/formeq compare demo/original.txt demo/simplified.txt
    Probably equal, but not proven: the chance of error is at most 2^-156.
    Trials: 2 agreed, 0 differed, 0 discarded for dividing by zero
    Bounds on the difference: degree 7000000000006, coefficient bits 7000000000019

    Named parts:
      n: probably equal (chance of error at most 2^-232)
      rate: probably equal (chance of error at most 2^-238)
      growth and factor: probably equal (chance of error at most 2^-158)

"Equal" means equal wherever both are defined, so `x/x` equals `1`. The chance of error is the
chance that formulas which differ would be called probably equal. It's at most 2^-128, or 2^-N with
`--bits N`, for N from 1 to 4294967295. The bounds are on the numerator of the two formulas'
difference.

The wrong simplification is reported as different, with a *witness*: a prime, a value for each
variable, and the two results modulo that prime. The formulas differ at those values in ordinary
arithmetic too.

    $ tmp/formeq compare demo/original.txt demo/mistaken.txt | tee tmp/report.txt
    Different.
    Trials: 0 agreed, 1 differed, 0 discarded for dividing by zero
    Bounds on the difference: degree 7000000000006, coefficient bits 5000000000020

    Named parts:
      n: probably equal (chance of error at most 2^-232)
      rate: probably equal (chance of error at most 2^-238)
      growth: different

    Witness modulo the prime 170141183460469231731687303715884105727
      a = 2
      b = 3
      payment = 4
      formula: 54973056077226689199014384314707963949 != 98968566057945161336274685801622243051
      part growth: 148036852098672416882797179505587951205 != 13233068298469123446980295933456882672

The exit code of `compare` follows the whole formulas alone, whatever their parts do.

| Exit code | `compare` | `replay` |
|-|-|-|
| 0 | The formulas are probably equal. | Every witness reproduces. |
| 1 | They're different. | A witness doesn't reproduce. |
| 2 | The input is bad, or output was lost. | The input is bad, or output was lost. |
| 3 | It's undecided. | |

A comparison is undecided if eight trials in a row divide by zero. It's also undecided if no
difference is found and the bounds reach about 2^122, beyond which these primes say nothing about
the chance of error.

The bounds don't see factors cancel, so a recurrence that divides by its own results can get there
quickly. One as simple as `z2 = (r*z1 + 1)/z1` takes about 120 steps. But the variance of a Kalman
filter, `z2 = z1 - z1*z1/(z1+R) + Q` against `z2 = z1*R/(z1+R) + Q`, is undecided from 61 steps. A
filter with two states, in its usual form against Joseph's, is undecided from 27. Differences
between longer recurrences are still found.

## Checking a saved report

`replay` works out the witnesses in a saved report again. This checks the one that was saved above.

    $ tmp/formeq replay demo/original.txt demo/mistaken.txt tmp/report.txt
    Witness 1 reproduces exactly.

It passes over your notes around the witnesses, but refuses a damaged report: one that has a line
with ` != ` outside a witness, or names a difference that no witness has a result for.

Two reports that are joined in one file count as one. So a report that was cut off still passes if
the other has results for its differences.

## Witnesses that you can check by hand

Before its random trials, `compare` tries ten easy points, modulo the prime 2^127 - 1. The first
gives the variables the values 2, 3, 4 and so on, in order of first use. The second starts at 3, and
the tenth at 11. A difference's witness is the first of them that shows it, so it's the same on
every run. For `(x+y)^2` against `x^2+y^2`, that's:

    Witness modulo the prime 170141183460469231731687303715884105727
      x = 2
      y = 3
      formula: 25 != 13

The two results are remainders modulo the prime, so a negative number or a fraction looks huge: -1
is the prime less 1.

An easy point that agrees, or divides by zero, counts toward neither the trials nor the chance of
error. A difference that none of them shows gets a random witness, which changes from run to run.
Easy witnesses are printed in the order of their points, and random ones after them.

## Comparing for every term

`--for n=1..360` makes the variable `n` a counter, which takes each whole value in that range, ends
included. The formulas are compared at each value, as if it were written in place, in parentheses.
So a counter may stand in an exponent.

    $ cat demo/payment.txt
    P*r/(1-(1+r)^-n)

    $ tmp/formeq compare demo/payment.txt demo/payment_rewritten.txt --for n=1..360
    Probably equal for n = 1..360, but not proven: the chance of error is at most 2^-128.
    Combinations: 360 probably equal, 0 different, 0 undecided

    Named parts:
      g: only in the second formula

    $ tmp/formeq compare demo/payment.txt demo/payment_rewritten.txt --for n=0..360
    Undecided, first at n = 0 (divides by zero).
    Combinations: 360 probably equal, 0 different, 1 undecided

    Named parts:
      g: only in the second formula

Repeat the option for more counters, up to 100,000 combinations of their values. The first option's
counter changes slowest. A range's ends have up to 18 digits, and may be negative.

The formulas are different if they differ at any combination, and otherwise undecided if any is. The
same goes for each pair of named parts. Each difference has one witness, at its first combination.
That lists the counters, as in `for n = -2`, so `replay` needs no option. Counters keep their own
values at an easy point, and only the other variables are numbered. Witnesses are ordered by
combination, and then by point.

## Notation

- A file holds one expression, or a series of `name = expression`. The last is the formula, and the
  earlier ones are its named parts. Define a part before you use it. After a `;`, the formula needs
  no name. If its name is a part in the other file, it's compared with that part too.
- Line breaks are ordinary space, and `#` starts a comment. Only CR and LF break a line. A vertical
  tab, a form feed, U+0085, U+2028 and U+2029 are refused, even in a comment, which may hold any
  other character.
- The operators are `+ - * /`, `^` or `**`, and parentheses. A product needs its `*`. `-x^2` is
  `-(x^2)`, and `x^2^3` is `x^8`.
- Numbers may have any length, and decimals such as `0.1` and `6.02e23` are exact.
- An exponent is a constant with a whole value, as in `x^-3` or `x^(10^30 + 1)`. It may use named
  parts and counters, but not other variables. One that's refused at any combination stops the whole
  comparison.
- A name is made of letters in any alphabet, with their marks and accents, the digits 0 to 9 and
  `_`. Any name that isn't defined is a variable, even `pi`, `e` or `i`. There are no functions.
  The caret's look-alike `ˆ` (U+02C6) isn't taken for a letter, and is refused.

Three kinds of slip are accepted without a word, so watch for them:
- **Names that look alike are different names.** The micro sign µ isn't the Greek μ, and `xⁿ` is one
  name, not a power, so `xⁿ` and `x^n` are "different". The only hint is the report's list of
  variables that one formula lacks.
- **Layout doesn't choose the formula.** A last line `-u`, with no name or `;` before it, continues
  the line above. And if both files end with `n = 3`, that's the formula, so the exit code is 0 even
  if an earlier `f` is reported as different.
- **A second `=` starts a new definition.** `y = 2x = 4*z` is read as two definitions, the part
  `y = 2` and the formula `x = 4*z`, so it's "probably equal" to `4*z`. The only hint is the line
  `y: only in the first formula`.

## What's proved, and what's tested

- **The verdict "different" is proved right** of the formulas as they were read, provided that the
  modulus is prime. Equal formulas never get it, and every difference has a true witness.
- **The chance of error is only partly proved.** It's proved that the bounds are true, unless
  they're "too large", and that "probably equal" comes only after enough trials have agreed. The
  step from there to a probability is argued by hand.
- **Reading and printing are only tested.** That covers reading the formulas, the options and a
  saved report, as well as choosing which parts to pair, the report's wording and the exit codes.

`stet prove` checks the proofs, and `stet test --scripts` runs the tests. The rest of this section
has the fine points.

### What's proved

The proofs cover the work between reading the formulas and printing the report. They measure the
code against exact fractions, which src/meaning.stet defines. They don't show that a run finishes.

These are proved of the formulas, and of each pair of named parts, **provided that the modulus is
prime**:
- Each side is evaluated exactly, modulo the prime.
- Two sides that are equal wherever both are defined are never called different.
- Every difference that's reported has a witness, and every witness is true: both sides are defined
  there, they differ in ordinary arithmetic, and its two results are their remainders.
- Once `replay` has read a witness, it accepts it if it's true, and not otherwise.
- A difference that an easy point shows is always found, whatever the random numbers are. Its
  witness is the first easy point that shows it.
- Each trial is recorded as what it was: an agreement, a difference, or a discard if a side divides
  by zero. That no trial is left out of the record is only tested.
- Each agreement needs a newly drawn prime and point of its own, where both sides are defined and
  agree. The easy points don't count, nor does the trial that pairs renamed parts.
- The verdict is "undecided" only after eight discarded trials, or if the bounds reach about 2^122.

These are proved too:
- The easy points have the modulus and the values that are described above, given the variables'
  order.
- Once the files are read, a name that both define is a named part of both, or of neither. That the
  report then compares the two, with their right values, is only tested.
- Sums, products and powers modulo a 127-bit number are exact. Each inverse is checked on every
  call, by multiplying it back, and a wrong one stops the program.

With `--for`, what's proved of a comparison holds at each combination, and these are proved as well:
- The formulas, or a pair of parts, are "probably equal" only if they were at every combination in
  the ranges, each with enough agreements for the chance that you asked for.
- Any other verdict is the one that was reached at the combination that it names.
- A difference has a witness at that combination. If the modulus is prime, the witness is true
  there, and is the first easy point that shows the difference there, if any does.

### How far the chance of error is proved

These steps toward it are proved:
- With a prime modulus, a trial agrees only at a root of one polynomial, the numerator of the two
  sides' difference. That polynomial isn't zero if they differ at any point whose values are whole
  numbers from 0 to 2^127 - 1.
- The bounds on its degree and coefficients are true, unless they're "too large".
  src/polynomial.stet defines what they measure.
- Each random modulus has passed enough rounds of the prime test, each with a newly drawn base.
- "Probably equal" is said only after enough agreements for the chance that you asked for, if the
  formula for one trial's chance of error is right.

That formula, and how the trials' chances combine, are argued by hand in the comments of
src/tally.stet, src/primes.stet and src/sweep.stet. The argument rests on the Schwartz-Zippel lemma,
the number of 127-bit primes, the 1-in-4 bound on a Miller-Rabin round, and the system's random
numbers being uniform and independent.

### What's only tested

- Reading the formulas and working out their exponents are tested against exact fractions, both the
  tests' own and Python's.
- Tests check that a round of the prime test is Miller-Rabin's, and how random bits become a number
  or a prime. They also check that 2^127 - 1 is prime, as is well known.
- Which parts are paired is only tested. Renamed parts are paired at a random point, so there's a
  tiny chance that two unrelated ones are paired on one run, and get a witness that other runs lack.
- Tests check the order of the variables and of the witnesses, that a difference has no second
  witness, and that differences at the same easy point share one.
- With `--for`, tests cover reading the ranges, putting the counters' values in place, the refusals
  and the counts. They also check that a difference outranks "undecided", that the combination named
  is the first, and that no other has a witness.
- Tests check that the bounds are small enough to be useful, and that parts which the formula
  doesn't use leave its bounds alone.
- The exit codes are only tested, as are the report's numbers and wording, such as "not proven". So
  is reading a report back, which includes finding every result line and refusing a damaged report.

## Speed

A page takes a few milliseconds. A sum of a million fractions (32 MB) takes about two seconds, and
two formulas with a million named parts each take about five. test/large.py has these cases.
Whatever is equal is evaluated at all ten easy points, which at that size is often most of the time.

With `--for`, each combination draws its own primes, which takes about half a millisecond, and each
one parses the formulas again. So 360 terms of a short formula take a fifth of a second, and 100,000
take about a minute, or half as long again if parts have to be paired by value.
slow/most_combinations.sh has that case.
