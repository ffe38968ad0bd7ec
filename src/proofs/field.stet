part of field

// The inverse of 2^count, modulo an odd number.
spec fn halved(modulus: Int, count: Int) -> Int {
  opaque

  decreases max(count, 0)

  if count <= 0 { 1 } else { halved(modulus, count - 1) * ((modulus + 1) / 2) }
}

proof fn halving_undoes_doubling(m: Int, count: Int) {
  require m > 0, m % 2 == 1, count >= 0
  decreases count
  claim divides(m, halved(m, count) * pow2(count) - 1)

  if count > 0 {
    halving_undoes_doubling(m, count - 1)
    half = (m + 1) / 2
    exact_multiple(m, 2 * half - 1, 1)
  }
}

// Relates `value` to the Montgomery form.
proof fn scaled_form(field: Field, a: Residue, number: Int) {
  claim divides(field.modulus, field.value(a) - number)
    == divides(field.modulus, a.scaled - number * (1 << 128))

  m = field.modulus
  unscale = halved(m, 128)
  halving_undoes_doubling(m, 128)
  plain = field.value(a) - number
  stored = a.scaled - number * (1 << 128)
  if divides(m, plain) {
    sum_of_multiples(m, stored, plain, 1 << 128, unscale * (1 << 128) - 1, -a.scaled)
  }
}

proof fn montgomery_product(field: Field, a: Residue, b: Residue, product: Residue) {
  require divides(field.modulus, product.scaled * (1 << 128) - a.scaled * b.scaled)
  claim divides(field.modulus, field.value(product) - field.value(a) * field.value(b))

  m = field.modulus
  halving_undoes_doubling(m, 128)
  pow2_is_shift(128)
  unfold field.value(a)
  unfold field.value(b)
  unfold field.value(product)
}

pub proof fn equal_residues(field: Field, a: Residue, x: Int, b: Residue, y: Int) {
  require field.stands_for(a, x), field.stands_for(b, y)
  claim (a == b) == divides(field.modulus, x - y)

  m = field.modulus

  if divides(m, x - y) {
    transitive(m, field.value(a), x, y)
    scaled_form(field, a, y)
    scaled_form(field, b, y)
    sum_of_multiples(
      m,
      a.scaled - b.scaled,
      a.scaled - y * (1 << 128),
      1,
      b.scaled - y * (1 << 128),
      -1,
    )
  }
}

pub proof fn constants(field: Field) {
  claim field.stands_for(zero, 0) and field.stands_for(field.one, 1)

  scaled_form(field, field.one, 1)
}

proof fn clears_low_word(low: Int, factor: Int, modulus: Int, count: Int) {
  require low >= 0, factor >= 0, modulus >= 0
  require (modulus * factor + 1) % (1 << 64) == 0, count == low * factor % (1 << 64)
  claim (count * modulus + low) % (1 << 64) == 0
}

proof fn row_fits(m: Int, total: Int, word: u64, factor: Int, count: u64, sum: Int) {
  require 0 <= total < 2 * m, 0 <= factor < m, sum * (1 << 64) == total + word * factor + count * m
  claim sum < 2 * m and divides(m, sum * (1 << 64) - total - word * factor)
}

proof fn two_rows(m: Int, a: U128, b: Int, row: Int, total: Int, product: Int) {
  require divides(m, row * (1 << 64) - a.low * b), divides(m, total * (1 << 64) - row - a.high * b)
  require m > 0, product == total or product == total - m
  claim divides(m, product * (1 << 128) - a.value() * b)

  unreduced = total * (1 << 128) - a.value() * b
  sum_of_multiples(m, product * (1 << 128) - a.value() * b, unreduced, 1, product - total, 1 << 128)
}

proof fn scaled_sum(field: Field, a: Residue, b: Residue, sum: Residue) {
  require divides(field.modulus, sum.scaled - a.scaled - b.scaled)
  claim divides(field.modulus, field.value(sum) - (field.value(a) + field.value(b)))
}

proof fn scaled_negation(field: Field, a: Residue, negation: Residue) {
  require negation.scaled + a.scaled == 0 or negation.scaled + a.scaled == field.modulus
  claim divides(field.modulus, field.value(negation) + field.value(a))
}

proof fn entering(field: Field, number: Natural, a: Residue) {
  require field.stands_for(a, field.value(Residue { scaled: number }) * field.value(field.scale))
  claim field.stands_for(a, number)

  constants(field)
  scaled_form(field, field.scale, field.one.scaled)
}

proof fn leaving(field: Field, a: Residue, number: i128) {
  require field.stands_for(
    Residue { scaled: number },
    field.value(a) * field.value(Residue { scaled: 1 }),
  )
  claim divides(field.modulus, field.value(a) - number)

  unscale = field.value(Residue { scaled: 1 })
  scaled_form(field, Residue { scaled: 1 }, unscale)
  scaled_form(field, Residue { scaled: number }, field.value(a) * unscale)
}

pub proof fn own_value(field: Field, a: Residue) {
  claim field.stands_for(a, field.value(a)) == field.holds(a)
}

pub proof fn product_of(field: Field, a: Residue, x: Int, b: Residue, y: Int) {
  require field.stands_for(a, x), field.stands_for(b, y)
  claim field.stands_for(field.multiply(a, b), x * y)
}

spec fn Field.is_power(self, a: Residue, base: Residue, exponent: Int) -> Bool {
  @stands_for(a, @value(base).power(exponent))
}

proof fn first_powers(field: Field, base: Residue) {
  claim field.is_power(field.one, base, 0)
  claim if field.holds(base) { field.is_power(base, base, 1) }

  constants(field)
}

proof fn square_and_multiply(field: Field, a: Residue, base: Residue, n: Int) {
  require n >= 0, field.holds(base), field.is_power(a, base, n)
  claim field.is_power(field.multiply(a, a), base, 2 * n)
  claim field.is_power(field.multiply(field.multiply(a, a), base), base, 2 * n + 1)

  x = field.value(base)
  own_value(field, base)
  power_of_sum(x, n, n)
  product_of(field, a, x.power(n), a, x.power(n))
}

proof fn top_bit(number: Natural) {
  require number > 0
  claim 1 <= u128.wrap(number).bit_width() <= 127
  claim number >> (u128.wrap(number).bit_width() - 1) == 1
}

proof fn next_bit(number: Natural, bit: Int) {
  require 0 <= bit < 127
  claim number >> bit == 2 * (number >> (bit + 1)) + ((number >> bit) & 1)
}

spec fn Field.running_product(self, numbers: [Residue], count: Int) -> Residue {
  decreases max(count, 0)

  if 0 < count <= numbers.size {
    @multiply(@running_product(numbers, count - 1), numbers[count - 1])
  } else {
    @one
  }
}

proof fn inverse_by_product(field: Field, inverse: Residue, a: Residue) {
  require field.holds(a), field.holds(inverse), field.multiply(a, inverse) == field.one
  claim field.is_inverse(inverse, a)

  constants(field)
}

proof fn inverse_of_product(field: Field, inverse: Residue, a: Residue, b: Residue) {
  require field.holds(a), field.holds(b), field.is_inverse(inverse, field.multiply(a, b))
  claim field.is_inverse(field.multiply(a, inverse), b)
  claim field.is_inverse(field.multiply(inverse, b), a)
}

pub proof fn sum_of(field: Field, a: Residue, x: Int, b: Residue, y: Int) {
  require field.stands_for(a, x), field.stands_for(b, y)
  claim field.stands_for(field.add(a, b), x + y)
}
