part of pair

proof fn values_are_exact(trial: Trial, pair: Pair, point: Point, subject: Subject) {
  spec exact = pair.exact_values(subject, point.variables)

  require trial.is_exact(pair, point)
  require if subject is :parts(i, j) { i < trial.first.parts.size and j < trial.second.parts.size }

  claim represents(trial.field, trial.values(subject).0, exact.0)
  claim represents(trial.field, trial.values(subject).1, exact.1)
}

pub proof fn outcome_is_exact(
  trial: Trial,
  pair: Pair,
  point: Point,
  subject: Subject,
  outcome: Outcome,
) {
  require is_prime(point.prime), trial.is_exact(pair, point), trial.outcome(subject) == outcome
  claim outcome == pair.exact_outcome(subject, point)

  (x, y) = pair.exact_values(subject, point.variables)
  values_are_exact(trial, pair, point, subject)
  if trial.values(subject) is (some(a), some(b)) { equals_is_exact(trial.field, a, x, b, y) }
}

proof fn same_remainder(p: Int, x: Fraction, a: Natural, y: Fraction, b: Natural) {
  require is_prime(p), x.has_remainder(a, p), y.has_remainder(b, p)
  claim (a == b) == divides(p, x.gap(y))

  substitute_ratio(p, a, 1, x.top, x.bottom, b, 1)
  substitute_ratio(p, b, 1, y.top, y.bottom, x.top, x.bottom)
  small_multiple(p, a - b)
}

// A trial finds the true mismatch if there is one, and no other.
pub proof fn mismatch_is_exact(
  trial: Trial,
  pair: Pair,
  point: Point,
  mismatch: Mismatch,
  found: Mismatch?,
) {
  require is_prime(point.prime), trial.is_exact(pair, point)
  require trial.mismatch(mismatch.subject) == found
  claim mismatch.is_true(pair, point) == (found == mismatch)

  p = point.prime
  (x, y) = pair.exact_values(mismatch.subject, point.variables)
  values_are_exact(trial, pair, point, mismatch.subject)
  if trial.values(mismatch.subject) is (some(a), some(b)) {
    equals_is_exact(trial.field, a, x, b, y)
    small_multiple(p, 0)
    if mismatch.is_true(pair, point) { same_remainder(p, x, mismatch.first, y, mismatch.second) }
    if found is some(numbers) {
      number_is_exact(trial.field, a, x, numbers.first)
      number_is_exact(trial.field, b, y, numbers.second)
      same_remainder(p, x, numbers.first, y, numbers.second)
      if mismatch.is_true(pair, point) {
        same_remainder(p, x, numbers.first, x, mismatch.first)
        same_remainder(p, y, numbers.second, y, mismatch.second)
      }
    }
  }
}
