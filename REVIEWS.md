# Reviews

## 2027-01-08, at 5e5008e: no bug found

### What I tried
- About 100,000 random pairs of small formulas, against a separate model in Python. They had named,
  renamed and unused parts, up to two counters, divisions by zero, multiples of the easy prime, odd
  layout, and names such as `for` and `and`. The exit codes, counts, pairs of parts, refusals and
  easy witnesses all matched, and each of the 10,000 reports with a witness replayed.
- The edges of numbers, exponents, ranges and `--bits`. Empty, linked, piped and non-UTF-8 files, a
  folder, and a full disk for the output.
- `replay` on reports that were piped, doubled, cut short, altered or saved with Windows line ends.
- A million-digit exponent, 300,000 differing parts, 1,000 witnesses, and 100,000 combinations.

### For the owner to decide
I saw each of these. None is clearly against the rules, but each could hurt a user.

1. **Some recurrences are undecided from 61 steps, where NOTES.md says about 120.** Start a Kalman
   filter's variance at `z0 = x`, and compare `z1 = z0 - z0*z0/(z0+R) + Q` with
   `z1 = z0*R/(z0+R) + Q`, and so on. At 60 steps they're probably equal, and at 61 "too large"
   (exit 3), though the true degree is only about 120. Long recurrences were settled on the figure
   of 120 steps. Is half of that still acceptable?
2. **All ten easy points can miss an everyday slip.** Neighboring variables differ by 1 at each of
   them. So an upside-down slope, `(y2-y1)/(x2-x1)` against `(x2-x1)/(y2-y1)`, is rightly
   "Different", but has a 39-digit witness that changes on every run. These are the points that the
   ticket asked for. Should a few unevenly spaced ones follow them?
3. **`replay` passes over a witness whose heading is damaged.** In a report with two witnesses, I
   put a space before the first heading, and falsified that witness's result. It printed "Witness 1
   reproduces exactly.", meaning the second, and exited with 0. A report that's cut off after its
   first witness passes too. Should it refuse a report that names a difference with no witness?
4. **A Unicode line separator doesn't end a comment.** `x # note`, U+2028, `+y` is "probably equal"
   to `x`, with no warning, though an editor may show `+y` on a line of its own. Outside a comment,
   that character is refused. Should it be refused in one too?
5. **The largest `--for` takes minutes on a page-long formula.** A sum of 60 loan payments (2 and
   3 KB), with `--for m=1..365 --for t=1..273`, took 3 min 24 s, and printed nothing meanwhile. A
   short formula took 56 s, as README.md says. Is that fast enough?

The owner has already settled one more, which is still the likeliest way to a misleading exit code:
if both files end with `n = 3`, it's 0, even when an earlier `f` is reported as different.

## 2027-01-08, at 09bded2: a second review, and no bug found

### What I tried
- 20,000 random exponents, built from fractions and decimals of up to thousands of bits, against
  Python. Every result and refusal matched. The 18,000 random witnesses all replayed, and their
  moduli passed a separate prime test. No prime or value came twice, and their bits looked even.
- Textbook identities at size: a 59 by 59 determinant by elimination, Welford's variance of 50,000
  values, Neville against Lagrange at 300 points, loan schedules and a 600-step binomial tree.
- 1,500 random pairs against the build from before easy points (4ae5f52), half of them with `--for`.
  The exit codes and the lines above the witnesses were the same, and the old reports all replayed.
- Signals during a long run, pipes that stall for 70 s in either direction, closed and non-blocking
  output, one core, file names that aren't UTF-8, and odd options. Memory stays flat under `--for`.
- Number formats from other programs, stray control characters, 3,000 counters, and the order of
  the lists of variables that one formula lacks, with 200,000 names and more.

### For the owner to decide
I saw each of these. None is clearly against the rules. The five points above are still open.

6. **The caret's look-alike `ˆ` (U+02C6) can make different formulas "probably equal".** It can come
   from a PDF or from a keyboard's accent key, and it counts as a letter. `aˆ-1 + bˆ-2` against
   `aˆ-2 + bˆ-1` exits with 0, since each is read as the variables `aˆ` and `bˆ`, less 3. And
   `xˆ2*xˆ3` against `xˆ5` is "Different". NOTES.md accepts names that look like powers, but the one
   hint that README.md offers, the list of variables that a formula lacks, doesn't appear in the
   first case. Should this character be refused?
7. **Point 1 is worse with two states: undecided from 27 steps, in a 3 KB file.** Start at `a = A`,
   `b = B` and `c = C`. Number the names at each step, which has `u = a+2*h*b+h^2*c+Q`, `v = b+h*c`,
   `w = c+Q`, `K = u/(u+R)` and `L = v/(u+R)`. One file goes on with `a = (1-K)*u`, `b = (1-K)*v`
   and `c = w-L*v`. The other has Joseph's form: `a = (1-K)^2*u+K^2*R`, `b = (1-K)*(v-L*u)+K*L*R`
   and `c = w-2*L*v+L^2*(u+R)`. They're probably equal at 26 steps, and "too large" (exit 3) at 27.
   Should the figure of 120 steps in NOTES.md be lowered, or the bounds be tightened?
8. **A part is called "only in the second formula" when the first file ends with its namesake.**
   `rate = r/12; value = P*rate` against `rate = r/12; value = P/rate; net = value - fee` prints
   "value: only in the second formula". Both files define `value`, and that's where the slip is, but
   the two are never compared, since a formula's own name isn't a part. Should they be?
9. **A missing `*` just before a second `=` is accepted.** `y = 2x = 4*z` is read as the part
   `y = 2` and a formula named `x`, so it's "probably equal" to `4*z`. The only hint is "y: only in
   the first formula". It follows from layout not counting, and is refused if `x` is also used in
   an expression up to there. Should README.md list it with the other silent slips?
