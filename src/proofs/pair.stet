part of pair

proof fn values_are_exact(trial: Trial, pair: Pair, point: Point, subject: Subject) {
  spec exact = pair.exact_values(subject, point.variables)

  require trial.is_exact(pair, point)
  require if subject is :parts(i, j) { i < trial.first.parts.size and j < trial.second.parts.size }

  claim represents(trial.field, trial.values(subject).0, exact.0)
  claim represents(trial.field, trial.values(subject).1, exact.1)
}

pub proof fn outcome_is_exact(
  trial: Trial,
  pair: Pair,
  point: Point,
  subject: Subject,
  outcome: Outcome,
) {
  require is_prime(point.prime), trial.is_exact(pair, point), trial.outcome(subject) == outcome
  claim outcome == pair.exact_outcome(subject, point)

  (x, y) = pair.exact_values(subject, point.variables)
  values_are_exact(trial, pair, point, subject)
  if trial.values(subject) is (some(a), some(b)) { equals_is_exact(trial.field, a, x, b, y) }
}

proof fn same_remainder(p: Int, x: Fraction, a: Natural, y: Fraction, b: Natural) {
  require is_prime(p), x.has_remainder(a, p), y.has_remainder(b, p)
  claim (a == b) == divides(p, x.gap(y))

  substitute_ratio(p, a, 1, x.top, x.bottom, b, 1)
  substitute_ratio(p, b, 1, y.top, y.bottom, x.top, x.bottom)
}

// A trial finds the true mismatch if there is one, and no other.
pub proof fn mismatch_is_exact(
  trial: Trial,
  pair: Pair,
  point: Point,
  mismatch: Mismatch,
  found: Mismatch?,
) {
  require is_prime(point.prime), trial.is_exact(pair, point)
  require trial.mismatch(mismatch.subject) == found
  claim mismatch.is_true(pair, point) == (found == mismatch)

  p = point.prime
  (x, y) = pair.exact_values(mismatch.subject, point.variables)
  values_are_exact(trial, pair, point, mismatch.subject)
  if trial.values(mismatch.subject) is (some(a), some(b)) {
    equals_is_exact(trial.field, a, x, b, y)
    if found is some(numbers) {
      number_is_exact(trial.field, a, x, numbers.first)
      same_remainder(p, x, numbers.first, y, numbers.second)
    }
  }
}

spec fn has_bottom(p: Int, x: Fraction) -> Bool {
  divides(p, x.divisors) or not divides(p, x.bottom)
}

proof fn bottoms_are_nonzero(p: Int, formula: Formula, at: Map<Text, Natural>, count: Int) {
  require is_prime(p), 0 <= count <= formula.steps.size
  decreases count
  claim every x in stack_after(formula, at, count) { has_bottom(p, x) }

  if count > 0 {
    (stack, step) = (stack_after(formula, at, count - 1), formula.steps[count - 1])
    (x, y) = (fraction_at(stack, stack.size - 1), fraction_at(stack, stack.size - 2))
    bottoms_are_nonzero(p, formula, at, count - 1)
    prove has_bottom(p, step_value(formula, at, step, stack)) by {
      prime_divides_product(p, x.divisors, y.divisors)
      prime_divides_product(p, x.divisors, x.top)
      prime_divides_product(p, x.bottom, y.bottom)
      if not divides(p, x.bottom) {
        ratio_power(p, 0, x.bottom, 0, 1, constant_of(formula, step))
      }
    }
  }
}

proof fn sides_are_ratios(pair: Pair, subject: Subject, point: Point) {
  spec (p, at) = (point.prime, point.variables)
  spec (ratios, exact) = (pair.ratios(subject), pair.exact_values(subject, at))
  claim has_value(ratios.0, at, exact.0) and has_value(ratios.1, at, exact.1)
  claim if is_prime(p) { has_bottom(p, exact.0) and has_bottom(p, exact.1) }

  ratios_are_exact(pair.first, at, if subject is :parts(i, _) { i } else { 0 })
  ratios_are_exact(pair.second, at, if subject is :parts(_, j) { j } else { 0 })
  if is_prime(p) {
    bottoms_are_nonzero(p, pair.first, at, pair.first.steps.size)
    bottoms_are_nonzero(p, pair.second, at, pair.second.steps.size)
  }
}

proof fn gap_of_ratios(a: Ratio, x: Fraction, b: Ratio, y: Fraction, point: Point) {
  spec (p, at) = (point.prime, point.variables)
  spec value = a.gap(b).value(at)
  spec agrees = not divides(p, x.divisors) and not divides(p, y.divisors) and divides(p, x.gap(y))

  require has_value(a, at, x), has_value(b, at, y)

  claim if x.differs_from(y) { value != 0 }
  claim if is_prime(p) and has_bottom(p, x) and has_bottom(p, y) and agrees { divides(p, value) }

  if x.is_defined() and y.is_defined() {
    (d, e) = (a.denominator.value(at), b.denominator.value(at))
    prove value * (x.bottom * y.bottom) == x.gap(y) * (d * e)
    if is_prime(p) and agrees { prime_divides_product(p, value, x.bottom * y.bottom) }
  }
}
