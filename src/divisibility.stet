// The number theory that the proofs use. None of this is in the built program.

pub spec fn divides(factor: Int, number: Int) -> Bool {
  opaque
  factor > 0 and number % factor == 0
}

pub proof fn exact_multiple(m: Int, number: Int, count: Int) {
  require m > 0, number == count * m
  claim divides(m, number)
}

// Most congruences follow from others by adding up multiples of them.
pub proof fn sum_of_multiples(m: Int, total: Int, a: Int, x: Int, b: Int, y: Int) {
  require divides(m, a), divides(m, b), total == a * x + b * y
  claim divides(m, total)
}

pub proof fn scaled_multiple(m: Int, total: Int, a: Int, x: Int) {
  require divides(m, a), total == a * x
  claim divides(m, total)
}

pub proof fn transitive(m: Int, a: Int, b: Int, c: Int) {
  require divides(m, a - b), divides(m, b - c)
  claim divides(m, a - c)
}

pub proof fn congruent_products(m: Int, a: Int, x: Int, b: Int, y: Int) {
  require divides(m, a - x), divides(m, b - y)
  claim divides(m, a * b - x * y)
}

pub proof fn small_multiple(m: Int, number: Int) {
  require -m < number < m
  claim divides(m, number) == (number == 0)
}

pub spec fn is_prime(number: Int) -> Bool {
  opaque

  claim if result { number > 1 }

  number > 1 and every factor in 2..number { number % factor != 0 }
}

// Euclid's lemma.
pub proof fn prime_divides_product(p: Int, a: Int, b: Int) {
  require is_prime(p)
  claim divides(p, a * b) == (divides(p, a) or divides(p, b))

  if divides(p, a * b) and not divides(p, a) {
    cancel_small_factor(p, if a % p > 0 { a % p } else { -(a % p) }, b)
  }
}

proof fn cancel_small_factor(p: Int, a: Int, b: Int) {
  require is_prime(p), 0 < a < p, divides(p, a * b)
  decreases a
  claim divides(p, b)

  if a > 1 { cancel_small_factor(p, p % a, b) }
}

// Whether a/b and c/d are both defined modulo p, and are the same there.
pub spec fn same_ratio(p: Int, a: Int, b: Int, c: Int, d: Int) -> Bool {
  not divides(p, b) and not divides(p, d) and divides(p, a * d - c * b)
}

// A fraction can be replaced by the same ratio when it's compared with x/y.
pub proof fn substitute_ratio(p: Int, a: Int, b: Int, c: Int, d: Int, x: Int, y: Int) {
  require is_prime(p), same_ratio(p, a, b, c, d)
  claim divides(p, a * y - x * b) == divides(p, c * y - x * d)
  claim divides(p, x * b - a * y) == divides(p, x * d - c * y)

  (first, second) = (a * y - x * b, c * y - x * d)
  prime_divides_product(p, first, d)
  prime_divides_product(p, second, b)
  if divides(p, first) { sum_of_multiples(p, second * b, first, d, a * d - c * b, -y) }
  if divides(p, second) { sum_of_multiples(p, first * d, second, b, a * d - c * b, y) }
  symmetric(p, a * y, x * b)
}

pub proof fn symmetric(m: Int, a: Int, b: Int) { claim divides(m, a - b) == divides(m, b - a) }

pub proof fn congruent_ratio(p: Int, a: Int, b: Int, c: Int, d: Int) {
  require divides(p, a - c), divides(p, b - d), not divides(p, d)
  claim same_ratio(p, a, b, c, d)
}

pub proof fn ratio_power(p: Int, a: Int, b: Int, c: Int, d: Int, n: Int) {
  require is_prime(p), same_ratio(p, a, b, c, d), n >= 0
  decreases n
  claim same_ratio(p, a.power(n), b.power(n), c.power(n), d.power(n))

  if n > 0 {
    ratio_power(p, a, b, c, d, n - 1)
    prime_divides_product(p, b, b.power(n - 1))
    prime_divides_product(p, d, d.power(n - 1))

    // The cross products for n are those for 1, times those for n - 1.
    congruent_products(
      p,
      a * d,
      c * b,
      a.power(n - 1) * d.power(n - 1),
      c.power(n - 1) * b.power(n - 1),
    )
  }
}

pub proof fn power_of_one(m: Int, a: Int, n: Int) {
  require m > 0, divides(m, a - 1), n >= 0
  decreases n
  claim divides(m, a - a.power(n))

  if n > 0 { power_of_one(m, a, n - 1) }
}
