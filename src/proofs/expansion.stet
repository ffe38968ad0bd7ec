part of expansion

spec fn Quotient.matches(
  self,
  divisors: [Polynomial],
  at: Map<Text, Natural>,
  exact: Fraction,
) -> Bool {
  opaque
  @powers.size <= divisors.size
    and is_fraction(@numerator.value(at), denominator(divisors, @powers).value(at), exact)
}

spec fn Expansion.matches(self, at: Map<Text, Natural>, exact: [Fraction]) -> Bool {
  @stack.size == exact.size and every i, item in @stack { item.matches(@divisors, at, exact[i]) }
}

pub spec fn add_up(a: [Int], b: [Int], total: [Int], count: Int) -> Bool {
  every i in 0..count { power_at(a, i) + power_at(b, i) == power_at(total, i) }
}

pub proof fn common_powers(a: [Int], b: [Int], count: Int) {
  claim add_up(a, b, joined(a, b), count)
  claim add_up(a, lacking(a, b), joined(a, lacking(a, b)), count)
  claim add_up(b, lacking(b, a), joined(a, lacking(a, b)), count)
  claim add_up(lacking(a, b), lacking(lacking(a, b), b), b, count)
}

proof fn adding_powers(
  divisors: [Polynomial],
  at: Map<Text, Natural>,
  a: [Int],
  b: [Int],
  c: [Int],
  n: Int,
) {
  require 0 <= n <= divisors.size, add_up(a, b, c, n)
  decreases n
  claim product_up_to(divisors, c, n).value(at)
    == product_up_to(divisors, a, n).value(at) * product_up_to(divisors, b, n).value(at)

  if n > 0 {
    adding_powers(divisors, at, a, b, c, n - 1)
    power_of_sum(divisors[n - 1].value(at), power_at(a, n - 1), power_at(b, n - 1))
    last_factor(divisors, at, a, n)
  }
}

proof fn last_factor(divisors: [Polynomial], at: Map<Text, Natural>, powers: [Int], n: Int) {
  require 0 < n <= divisors.size
  claim product_up_to(divisors, powers, n).value(at)
    == product_up_to(divisors, powers, n - 1).value(at)
      * divisors[n - 1].value(at).power(power_at(powers, n - 1))
}

proof fn one_to_a_power(exponent: Int) { claim Int(1).power(exponent) == 1 }

proof fn repeating_powers(
  divisors: [Polynomial],
  at: Map<Text, Natural>,
  a: [Int],
  exponent: Int,
  n: Int,
) {
  require 0 <= n <= divisors.size, exponent >= 0
  decreases n
  claim product_up_to(divisors, repeated(a, exponent), n).value(at)
    == product_up_to(divisors, a, n).value(at).power(exponent)

  one_to_a_power(exponent)
  if n > 0 {
    (base, count) = (divisors[n - 1].value(at), power_at(a, n - 1))
    repeating_powers(divisors, at, a, exponent, n - 1)
    prove power_at(repeated(a, exponent), n - 1) == count * exponent
    power_of_power(base, count, exponent)
    power_of_product(product_up_to(divisors, a, n - 1).value(at), base.power(count), exponent)
  }
}

proof fn no_powers(divisors: [Polynomial], at: Map<Text, Natural>, powers: [Int], n: Int) {
  require 0 <= n <= divisors.size, every i in 0..n { power_at(powers, i) == 0 }
  decreases n
  claim product_up_to(divisors, powers, n).value(at) == 1

  if n > 0 { no_powers(divisors, at, powers, n - 1) }
}

proof fn still_matches(
  divisors: [Polynomial],
  next: Polynomial,
  at: Map<Text, Natural>,
  a: Quotient,
  x: Fraction,
) {
  require a.matches(divisors, at, x)
  claim a.matches(divisors + [next], at, x)

  last_factor(divisors + [next], at, a.powers, divisors.size + 1)
}

proof fn whole_matches(divisors: [Polynomial], at: Map<Text, Natural>, numerator: Polynomial) {
  claim Quotient { numerator }.matches(divisors, at, Fraction { top: numerator.value(at) })

  no_powers(divisors, at, [], divisors.size)
}

proof fn flipped_matches(divisors: [Polynomial], at: Map<Text, Natural>, a: Quotient, x: Fraction) {
  spec more = divisors + [a.numerator]

  require a.matches(divisors, at, x)

  claim a.flipped(divisors).matches(more, at, x.flipped())

  no_powers(more, at, only(divisors.size), divisors.size)
  prove denominator(more, only(divisors.size)).value(at) == a.numerator.value(at)
  flipped_fraction(a.numerator.value(at), denominator(divisors, a.powers).value(at), x)
}

proof fn flipped_fraction(n: Int, d: Int, x: Fraction) {
  require is_fraction(n, d, x)
  claim is_fraction(d, n, x.flipped())
}

proof fn product_of_fractions(n: Int, d: Int, x: Fraction, m: Int, e: Int, y: Fraction) {
  require is_fraction(n, d, x), is_fraction(m, e, y)
  claim is_fraction(n * m, d * e, x.times(y))
}

proof fn widened_fraction(n: Int, d: Int, x: Fraction, factor: Int) {
  require is_fraction(n, d, x), factor != 0
  claim is_fraction(n * factor, d * factor, x)
}

proof fn sum_of_fractions(n: Int, x: Fraction, m: Int, y: Fraction, d: Int) {
  require is_fraction(n, d, x), is_fraction(m, d, y)
  claim is_fraction(n + m, d, x.plus(y))
}

proof fn nonzero_power(base: Int, exponent: Int) {
  require base != 0
  claim base.power(exponent) != 0
}

proof fn power_of_fraction(n: Int, d: Int, x: Fraction, exponent: Int) {
  require is_fraction(n, d, x)
  claim is_fraction(n.power(exponent), d.power(exponent), x.raised(exponent))

  if x.is_defined() {
    nonzero_power(d, exponent)
    power_of_product(n, x.bottom, exponent)
    power_of_product(x.top, d, exponent)
  }
}

proof fn plus_matches(
  divisors: [Polynomial],
  at: Map<Text, Natural>,
  a: Quotient,
  x: Fraction,
  b: Quotient,
  y: Fraction,
) {
  spec sum = a.plus(b, divisors)

  require a.matches(divisors, at, x), b.matches(divisors, at, y)

  claim sum.matches(divisors, at, x.plus(y))

  unfold a.matches(divisors, at, x)
  unfold b.matches(divisors, at, y)
  if x.plus(y).is_defined() {
    (a_lacks, b_lacks) = (lacking(a.powers, b.powers), lacking(b.powers, a.powers))
    (n, d) = (a.numerator.value(at), denominator(divisors, a.powers).value(at))
    (m, e) = (b.numerator.value(at), denominator(divisors, b.powers).value(at))
    (f, g) = (denominator(divisors, a_lacks).value(at), denominator(divisors, b_lacks).value(at))
    common_powers(a.powers, b.powers, divisors.size)
    adding_powers(divisors, at, a.powers, a_lacks, sum.powers, divisors.size)
    adding_powers(divisors, at, b.powers, b_lacks, sum.powers, divisors.size)
    adding_powers(divisors, at, a_lacks, lacking(a_lacks, b.powers), b.powers, divisors.size)
    prove d != 0 and e != 0
    prove f != 0 and g != 0
    widened_fraction(n, d, x, f)
    widened_fraction(m, e, y, g)
    sum_of_fractions(n * f, x, m * g, y, denominator(divisors, sum.powers).value(at))
  }
}

proof fn times_matches(
  divisors: [Polynomial],
  at: Map<Text, Natural>,
  a: Quotient,
  x: Fraction,
  b: Quotient,
  y: Fraction,
) {
  require a.matches(divisors, at, x), b.matches(divisors, at, y)
  claim a.times(b).matches(divisors, at, x.times(y))

  (d, e) = (denominator(divisors, a.powers).value(at), denominator(divisors, b.powers).value(at))
  adding_powers(divisors, at, a.powers, b.powers, joined(a.powers, b.powers), divisors.size)
  product_of_fractions(a.numerator.value(at), d, x, b.numerator.value(at), e, y)
}

proof fn raised_matches(
  divisors: [Polynomial],
  at: Map<Text, Natural>,
  a: Quotient,
  x: Fraction,
  exponent: Int,
) {
  require a.matches(divisors, at, x), exponent >= 0
  claim a.raised(exponent).matches(divisors, at, x.raised(exponent))

  repeating_powers(divisors, at, a.powers, exponent, divisors.size)
  power_of_fraction(a.numerator.value(at), denominator(divisors, a.powers).value(at), x, exponent)
}

proof fn item_matches(
  expansion: Expansion,
  at: Map<Text, Natural>,
  exact: [Fraction],
  position: Int,
) {
  require expansion.matches(at, exact)
  claim expansion.item(position).matches(expansion.divisors, at, fraction_at(exact, position))

  whole_matches(expansion.divisors, at, :constant(0))
}

proof fn step_matches(
  formula: Formula,
  step: Step,
  expansion: Expansion,
  at: Map<Text, Natural>,
  exact: [Fraction],
) {
  spec quotient = expansion.step_quotient(formula, step)

  require expansion.matches(at, exact)

  claim quotient.matches(expansion.divisors_after(step), at, step_value(formula, at, step, exact))

  divisors = expansion.divisors
  (a, x) = (expansion.item(exact.size - 1), fraction_at(exact, exact.size - 1))
  (b, y) = (expansion.item(exact.size - 2), fraction_at(exact, exact.size - 2))
  item_matches(expansion, at, exact, exact.size - 1)
  if step is :number(_) | :long_number(_) | :variable(_) {
    whole_matches(divisors, at, quotient.numerator)
  }

  if step is :reciprocal { flipped_matches(divisors, at, a, x) }
  if step is :add { plus_matches(divisors, at, a, x, b, y) }
  if step is :multiply { times_matches(divisors, at, a, x, b, y) }
  if step is :power(_) | :long_power(_) {
    raised_matches(divisors, at, a, x, constant_of(formula, step))
  }
}

proof fn steps_match(formula: Formula, at: Map<Text, Natural>, count: Int) {
  require 0 <= count <= formula.steps.size
  decreases count
  claim expansion_after(formula, count).matches(at, stack_after(formula, at, count))

  if count > 0 {
    (earlier, exact) = (expansion_after(formula, count - 1), stack_after(formula, at, count - 1))
    step = formula.steps[count - 1]
    steps_match(formula, at, count - 1)
    step_matches(formula, step, earlier, at, exact)
    prove every i, item in earlier.stack {
      item.matches(earlier.divisors_after(step), at, exact[i])
    } by {
      still_matches(earlier.divisors, earlier.item(exact.size - 1).numerator, at, item, exact[i])
    }
  }
}
