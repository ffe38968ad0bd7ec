// The number theory that the proofs use. None of this is in the built program.

pub spec fn divides(factor: Int, number: Int) -> Bool {
  opaque
  factor > 0 and number % factor == 0
}

pub proof fn exact_multiple(m: Int, number: Int, count: Int) {
  require m > 0, number == count * m
  claim divides(m, number)

  unfold divides(m, number)
}

// Most congruences follow from others by adding up multiples of them.
pub proof fn combination(m: Int, total: Int, a: Int, x: Int, b: Int, y: Int) {
  require divides(m, a), divides(m, b), total == a * x + b * y
  claim divides(m, total)

  unfold divides(m, a)
  unfold divides(m, b)
  prove a == a / m * m and b == b / m * m
  exact_multiple(m, total, a / m * x + b / m * y)
}

pub proof fn scaled_multiple(m: Int, total: Int, a: Int, x: Int) {
  require divides(m, a), total == a * x
  claim divides(m, total)

  combination(m, total, a, x, a, 0)
}

pub proof fn transitive(m: Int, a: Int, b: Int, c: Int) {
  require divides(m, a - b), divides(m, b - c)
  claim divides(m, a - c)

  combination(m, a - c, a - b, 1, b - c, 1)
}

pub proof fn congruent_products(m: Int, a: Int, x: Int, b: Int, y: Int) {
  require divides(m, a - x), divides(m, b - y)
  claim divides(m, a * b - x * y)

  combination(m, a * b - x * y, a - x, b, b - y, x)
}

pub proof fn small_multiple(m: Int, number: Int) {
  require -m < number < m
  claim divides(m, number) == (number == 0)

  unfold divides(m, number)
}
