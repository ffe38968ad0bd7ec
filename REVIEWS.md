# Reviews

## 2027-01-08, at 5e5008e: no bug found

### What I tried
- About 100,000 random pairs of small formulas, against a separate model in Python. They had named,
  renamed and unused parts, up to two counters, divisions by zero, multiples of the easy prime, odd
  layout, and names such as `for` and `and`. The exit codes, counts, pairs of parts, refusals and
  easy witnesses all matched, and each of the 10,000 reports with a witness replayed.
- The edges of numbers, exponents, ranges and `--bits`. Empty, linked, piped and non-UTF-8 files, a
  folder, and a full disk for the output.
- `replay` on reports that were piped, doubled, cut short, altered or saved with Windows line ends.
- A million-digit exponent, 300,000 differing parts, 1,000 witnesses, and 100,000 combinations.

### For the owner to decide
I saw each of these. None is clearly against the rules, but each could hurt a user.

1. **Some recurrences are undecided from 61 steps, where NOTES.md says about 120.** Start a Kalman
   filter's variance at `z0 = x`, and compare `z1 = z0 - z0*z0/(z0+R) + Q` with
   `z1 = z0*R/(z0+R) + Q`, and so on. At 60 steps they're probably equal, and at 61 "too large"
   (exit 3), though the true degree is only about 120. Long recurrences were settled on the figure
   of 120 steps. Is half of that still acceptable?
2. **All ten easy points can miss an everyday slip.** Neighboring variables differ by 1 at each of
   them. So an upside-down slope, `(y2-y1)/(x2-x1)` against `(x2-x1)/(y2-y1)`, is rightly
   "Different", but has a 39-digit witness that changes on every run. These are the points that the
   ticket asked for. Should a few unevenly spaced ones follow them?
3. **`replay` passes over a witness whose heading is damaged.** In a report with two witnesses, I
   put a space before the first heading, and falsified that witness's result. It printed "Witness 1
   reproduces exactly.", meaning the second, and exited with 0. A report that's cut off after its
   first witness passes too. Should it refuse a report that names a difference with no witness?
4. **A Unicode line separator doesn't end a comment.** `x # note`, U+2028, `+y` is "probably equal"
   to `x`, with no warning, though an editor may show `+y` on a line of its own. Outside a comment,
   that character is refused. Should it be refused in one too?
5. **The largest `--for` takes minutes on a page-long formula.** A sum of 60 loan payments (2 and
   3 KB), with `--for m=1..365 --for t=1..273`, took 3 min 24 s, and printed nothing meanwhile. A
   short formula took 56 s, as README.md says. Is that fast enough?

The owner has already settled one more, which is still the likeliest way to a misleading exit code:
if both files end with `n = 3`, it's 0, even when an earlier `f` is reported as different.
