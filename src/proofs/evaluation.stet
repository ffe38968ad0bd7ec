part of evaluation

spec fn Value.top(self, field: Field) -> Int { field.value(@numerator) }

spec fn Value.bottom(self, field: Field) -> Int { field.value(@denominator) }

proof fn by_ratio(field: Field, value: Value, top: Int, bottom: Int, exact: Fraction) {
  require is_prime(field.modulus), not divides(field.modulus, exact.divisors)
  require field.stands_for(value.numerator, top), field.stands_for(value.denominator, bottom)
  require same_ratio(field.modulus, top, bottom, exact.top, exact.bottom)
  claim represents(field, value, exact)

  (n, d) = (value.top(field), value.bottom(field))
  congruent_ratio(field.modulus, n, d, top, bottom)
  substitute_ratio(field.modulus, top, bottom, exact.top, exact.bottom, n, d)
}

pub proof fn whole_is_exact(field: Field, a: Residue, number: Int) {
  require is_prime(field.modulus), field.stands_for(a, number)
  claim represents(field, over_one(field, a), Fraction { top: number })

  constants(field)
  by_ratio(field, over_one(field, a), number, 1, Fraction { top: number })
}

pub proof fn negate_is_exact(field: Field, operand: Value?, x: Fraction) {
  require is_prime(field.modulus), represents(field, operand, x)
  claim represents(field, negate(field, operand), x.negated())
}

pub proof fn reciprocal_is_exact(field: Field, operand: Value?, x: Fraction) {
  require is_prime(field.modulus), represents(field, operand, x)
  claim represents(field, reciprocal(operand), x.flipped())

  unfold represents(field, reciprocal(operand), x.flipped())
  prime_divides_product(field.modulus, x.divisors, x.top)
  if operand is some(a) {
    (n, d) = (a.top(field), a.bottom(field))
    own_value(field, a.numerator)
    equal_residues(field, a.numerator, n, zero, 0)
    substitute_ratio(field.modulus, n, d, x.top, x.bottom, 0, 1)
    scaled_multiple(field.modulus, d * x.top - x.bottom * n, n * x.bottom - x.top * d, -1)
  }
}

proof fn scale_is_exact(field: Field, a: Residue, b: Residue) {
  require field.holds(a), field.holds(b)
  claim field.stands_for(scale(field, a, b), field.value(a) * field.value(b))

  constants(field)
}

pub proof fn add_is_exact(field: Field, left: Value?, x: Fraction, right: Value?, y: Fraction) {
  require is_prime(field.modulus), represents(field, left, x), represents(field, right, y)
  claim represents(field, add(field, left, right), x.plus(y))

  (p, z) = (field.modulus, x.plus(y))
  prime_divides_product(p, x.divisors, y.divisors)
  prime_divides_product(p, x.bottom, y.bottom)
  if left is some(a) and right is some(b) and add(field, left, right) is some(sum) {
    (n, d, m, e) = (a.top(field), a.bottom(field), b.top(field), b.bottom(field))
    (x_gap, y_gap) = (n * x.bottom - x.top * d, m * y.bottom - y.top * e)
    if a.denominator == b.denominator {
      own_value(field, a.denominator)
      sum_of_multiples(p, (n + m) * z.bottom - z.top * d, x_gap, y.bottom, y_gap, x.bottom)
      by_ratio(field, sum, n + m, d, z)
    } else {
      scale_is_exact(field, a.numerator, b.denominator)
      scale_is_exact(field, b.numerator, a.denominator)
      scale_is_exact(field, a.denominator, b.denominator)
      first = scale(field, a.numerator, b.denominator)
      sum_of(field, first, n * e, scale(field, b.numerator, a.denominator), m * d)
      prime_divides_product(p, d, e)
      gap = (n * e + m * d) * z.bottom - z.top * (d * e)
      sum_of_multiples(p, gap, x_gap, e * y.bottom, y_gap, d * x.bottom)
      by_ratio(field, sum, n * e + m * d, d * e, z)
    }
  }
}

pub proof fn multiply_is_exact(
  field: Field,
  left: Value?,
  x: Fraction,
  right: Value?,
  y: Fraction,
) {
  require is_prime(field.modulus), represents(field, left, x), represents(field, right, y)
  claim represents(field, multiply(field, left, right), x.times(y))

  (p, z) = (field.modulus, x.times(y))
  prime_divides_product(p, x.divisors, y.divisors)
  prime_divides_product(p, x.bottom, y.bottom)
  if left is some(a) and right is some(b) and multiply(field, left, right) is some(product) {
    (n, d, m, e) = (a.top(field), a.bottom(field), b.top(field), b.bottom(field))
    (x_gap, y_gap) = (n * x.bottom - x.top * d, m * y.bottom - y.top * e)
    scale_is_exact(field, a.denominator, b.denominator)
    prime_divides_product(p, d, e)
    sum_of_multiples(p, n * m * z.bottom - z.top * (d * e), x_gap, m * y.bottom, y_gap, x.top * d)
    by_ratio(field, product, n * m, d * e, z)
  }
}

pub proof fn power_is_exact(
  field: Field,
  operand: Value?,
  x: Fraction,
  exponent: Int,
  raised: Value?,
) {
  require is_prime(field.modulus), represents(field, operand, x), exponent >= 0
  require (raised is none) == (operand is none)
  require if operand is some(a) and raised is some(b) {
    field.stands_for(b.numerator, a.top(field).power(exponent))
      and if a.denominator == field.one {
        b.denominator == field.one
      } else {
        field.stands_for(b.denominator, a.bottom(field).power(exponent))
      }
  }

  claim represents(field, raised, x.raised(exponent))

  if operand is some(a) and raised is some(b) {
    (n, d) = (a.top(field), a.bottom(field))
    constants(field)
    power_of_one(field.modulus, field.value(field.one), exponent)
    ratio_power(field.modulus, n, d, x.top, x.bottom, exponent)
    by_ratio(field, b, n.power(exponent), d.power(exponent), x.raised(exponent))
  }
}

pub proof fn equals_is_exact(field: Field, a: Value, x: Fraction, b: Value, y: Fraction) {
  require is_prime(field.modulus), represents(field, a, x), represents(field, b, y)
  claim a.equals(b, field) == divides(field.modulus, x.gap(y))

  (n, d, m, e) = (a.top(field), a.bottom(field), b.top(field), b.bottom(field))
  first = field.multiply(a.numerator, b.denominator)
  equal_residues(field, first, n * e, field.multiply(b.numerator, a.denominator), m * d)
  substitute_ratio(field.modulus, n, d, x.top, x.bottom, m, e)
  substitute_ratio(field.modulus, m, e, y.top, y.bottom, x.top, x.bottom)
}

proof fn dividing_by_one(field: Field, a: Value, number: Natural) {
  require a.denominator == field.one
  claim if number < field.modulus and field.stands_for(a.numerator, number) {
    a.has_number(field, number)
  }

  constants(field)
}

pub proof fn number_is_exact(field: Field, a: Value, x: Fraction, number: Natural) {
  require is_prime(field.modulus), represents(field, a, x), a.has_number(field, number)
  claim x.has_remainder(number, field.modulus)

  substitute_ratio(field.modulus, a.top(field), a.bottom(field), x.top, x.bottom, number, 1)
}

spec fn all_represent(field: Field, stack: [Value?], exact: [Fraction]) -> Bool {
  stack.size == exact.size and every i, value in stack { represents(field, value, exact[i]) }
}

proof fn operations_are_exact(field: Field, stack: [Value?], exact: [Fraction]) {
  spec last = stack.size - 1

  require is_prime(field.modulus), all_represent(field, stack, exact)

  claim if last >= 0 {
    represents(field, negate(field, stack[last]), exact[last].negated())
      and represents(field, reciprocal(stack[last]), exact[last].flipped())
  }

  claim if last >= 1 {
    (a, x, b, y) = (stack[last], exact[last], stack[last - 1], exact[last - 1])
    represents(field, add(field, a, b), x.plus(y))
      and represents(field, multiply(field, a, b), x.times(y))
  }

  if last >= 0 {
    negate_is_exact(field, stack[last], exact[last])
    reciprocal_is_exact(field, stack[last], exact[last])
  }

  if last >= 1 {
    add_is_exact(field, stack[last], exact[last], stack[last - 1], exact[last - 1])
    multiply_is_exact(field, stack[last], exact[last], stack[last - 1], exact[last - 1])
  }
}

proof fn joined_digits(front: [u8], back: [u8]) {
  decreases back.size
  claim value_of_digits(front + back, 10)
    == value_of_digits(front, 10) * pow10(back.size) + value_of_digits(back, 10)

  if back.size > 0 { joined_digits(front, back[..back.size - 1]) }
}

proof fn next_chunk(field: Field, total: Residue, front: [u8], chunk: Residue, back: [u8]) {
  require field.stands_for(total, value_of_digits(front, 10))
  require field.stands_for(chunk, value_of_digits(back, 10)), back.size == chunk_digits
  claim field.stands_for(
    field.add(field.multiply(total, field.residue(chunk_base)), chunk),
    value_of_digits(front + back, 10),
  )

  joined_digits(front, back)
}
