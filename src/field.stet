// Arithmetic modulo an odd 127-bit number, in Montgomery form, so that a product needs no division.
import big { limbs_value }
import u128 { U128, mul_wide }
import big/limbs
import ./divisibility {
  sum_of_multiples, congruent_products, divides, exact_multiple, scaled_multiple, small_multiple,
  transitive,
}

part proofs/field

pub const modulus_floor: i128 = 1 << 126

pub type Natural = i128 where it >= 0
pub type Modulus = i128 where it > modulus_floor and it % 2 == 1

// A number x, kept as x * 2^128 modulo the modulus of the Field that made it. It's always fully
// reduced, so `==` compares the numbers.
pub type Residue { scaled: i128 }

pub const zero = Residue { scaled: 0 }

// Only `inverse` needs the modulus to be prime, so the prime test can use the rest.
pub type Field {
  pub readonly modulus: Modulus,
  pub readonly one: Residue,
  scale: Residue,        // The number 2^128.
  clearing_factor: u64,  // -1 / modulus, modulo 2^64.
}
  claim 0 <= @one.scaled < @modulus and divides(@modulus, @one.scaled - (1 << 128))
  claim 0 <= @scale.scaled < @modulus
    and divides(@modulus, @scale.scaled - @one.scaled * (1 << 128))
  claim ((@modulus % (1 << 64)) * @clearing_factor + 1) % (1 << 64) == 0

// Whether the residue is reduced for this field.
pub spec fn Field.holds(self, a: Residue) -> Bool { 0 <= a.scaled < @modulus }

// One of the whole numbers that a residue stands for.
pub spec fn Field.value(self, a: Residue) -> Int {
  opaque
  a.scaled * halved(@modulus, 128)
}

pub spec fn Field.stands_for(self, a: Residue, number: Int) -> Bool {
  @holds(a) and divides(@modulus, @value(a) - number)
}

pub spec fn Field.is_inverse(self, inverse: Residue, a: Residue) -> Bool {
  @holds(inverse) and divides(@modulus, @value(a) * @value(inverse) - 1)
}

pub fn Field.new(modulus: Modulus) -> Field {
  claim result.modulus == modulus

  one = times_scale(1, modulus)
  Field {
    modulus,
    one: Residue { scaled: one },
    scale: Residue { scaled: times_scale(one, modulus) },
    clearing_factor: limbs.montgomery_inverse(u64.wrap(modulus)),
  }
}

fn times_scale(number: i128, modulus: Modulus) -> i128 {
  proved require 0 <= number < modulus
  claim 0 <= result < modulus and divides(modulus, result - number * (1 << 128))

  var doubled = number
  for count in 0..128 {
    invariant 0 <= doubled < modulus and divides(modulus, doubled - number * pow2(count))

    doubled = add_modulo(doubled, doubled, modulus)
  }

  doubled
}

// Adds the modulus to a negative number. A branch here would be mispredicted half of the time.
fn lift(number: i128, modulus: Modulus) -> i128 {
  claim result == if number < 0 { number + modulus } else { number }

  number +% (modulus & (number >> 127))
}

// The sum may need all 128 bits, but it fits again once the modulus is subtracted.
fn add_modulo(a: i128, b: i128, modulus: Modulus) -> i128 {
  claim if 0 <= a < modulus and 0 <= b < modulus {
    0 <= result < modulus and divides(modulus, result - a - b)
  }

  lift(a +% b -% modulus, modulus)
}

pub fn Field.residue(self, number: Natural) -> Residue {
  claim @stands_for(result, number) by { entering(self, number, result) }

  @multiply(Residue { scaled: number }, @scale)
}

// Returns the number from 0 to modulus - 1 that a residue stands for.
pub fn Field.number(self, a: Residue) -> Natural {
  claim if @holds(a) { result < @modulus and @stands_for(a, result) } by {
    leaving(self, a, result)
  }

  @multiply(a, Residue { scaled: 1 }).scaled
}

pub fn Field.add(self, a: Residue, b: Residue) -> Residue {
  claim if @holds(a) and @holds(b) { @stands_for(result, @value(a) + @value(b)) } by {
    scaled_sum(self, a, b, result)
  }

  Residue { scaled: add_modulo(a.scaled, b.scaled, @modulus) }
}

pub fn Field.negate(self, a: Residue) -> Residue {
  claim if @holds(a) { @stands_for(result, -@value(a)) } by { scaled_negation(self, a, result) }

  Residue { scaled: lift(-a.scaled, @modulus) }
}

// Only b has to be reduced, which `residue` relies on.
pub inline fn Field.multiply(self, a: Residue, b: Residue) -> Residue {
  claim if a.scaled >= 0 and @holds(b) { @stands_for(result, @value(a) * @value(b)) }

  words = u128.wrap(a.scaled)
  factor = u128.wrap(b.scaled)
  row = @add_row(u128.zero, words.low, factor)
  total = @add_row(row, words.high, factor)
  product = Residue { scaled: lift(total.wrap_to_i128() -% @modulus, @modulus) }
  proof if a.scaled >= 0 and @holds(b) {
    prove factor.value() == b.scaled and words.value() == a.scaled
    two_rows(@modulus, words, b.scaled, row.value(), total.value(), product.scaled)
    montgomery_product(self, a, b, product)
  }

  product
}

// Returns (total + word * factor) / 2^64, after adding the multiple of the modulus that makes the
// division exact. The total stays below twice the modulus, so with 127 bits it needs no third word.
inline fn Field.add_row(self, total: U128, word: u64, factor: U128) -> U128 {
  claim if total.value() < 2 * @modulus and factor.value() < @modulus {
    result.value() < 2 * @modulus
      and divides(@modulus, result.value() * (1 << 64) - total.value() - word * factor.value())
  }

  modulus = u128.wrap(@modulus)
  low = multiply_add(word, factor.low, total.low)
  high = multiply_add(word, factor.high, total.high).wrapping_add(U128 { low: low.high })
  multiple = low.low *% @clearing_factor
  carry = multiply_add(multiple, modulus.low, low.low).high
  sum = high.wrapping_add(multiply_add(multiple, modulus.high, carry))
  proof if total.value() < 2 * @modulus and factor.value() < @modulus {
    clears_low_word(low.low, @clearing_factor, modulus.low, multiple)
    prove high.value() == word * factor.high + total.high + low.high
    exact = high.value() + multiple * modulus.high + carry
    row_fits(@modulus, total.value(), word, factor.value(), multiple, exact)
  }

  sum
}

fn multiply_add(a: u64, b: u64, c: u64) -> U128 {
  claim result.value() == a * b + c

  mul_wide(a, b).wrapping_add(U128 { low: c })
}

pub fn Field.power(self, base: Residue, exponent: Natural) -> Residue {
  claim if @holds(base) { @stands_for(result, @value(base).power(exponent)) }

  proof first_powers(self, base)
  if exponent == 0 { return @one }

  var product = base
  proof top_bit(exponent)
  for bit in reverse 0..u128.wrap(exponent).bit_width() - 1 {
    // The product is the power for the bits that have been read.
    invariant if @holds(base) { @is_power(product, base, exponent >> bit) }

    proof next_bit(exponent, bit)
    proof if @holds(base) {
      square_and_multiply(self, product, base, exponent >> (bit + 1))
    }

    product = @multiply(product, product)
    if ((exponent >> bit) & 1) == 1 { product = @multiply(product, base) }
  }

  product
}

// The exponent is in base 2^64, with its lowest word first.
pub fn Field.long_power(self, base: Residue, exponent: [u64]) -> Residue {
  claim if @holds(base) {
    @stands_for(result, @value(base).power(limbs_value(exponent)))
  }

  var product = @one
  spec var done = 0
  proof first_powers(self, base)
  for at, word in reverse exponent {
    invariant done == limbs_value(exponent[at..])

    spec higher = done
    for bit in reverse 0..64 {
      invariant done >= 0 and done == higher * pow2(64 - bit) + (i128(word) >> bit)

      proof if @holds(base) { square_and_multiply(self, product, base, done) }
      spec done = 2 * done + ((word >> bit) & 1)
      product = @multiply(product, product)
      if ((word >> bit) & 1) == 1 { product = @multiply(product, base) }
    }
  }

  product
}

pub fn Field.inverse(self, a: Residue) -> Residue {
  require a != zero
  claim if @holds(a) { @is_inverse(result, a) }

  inverse = @power(a, @modulus - 2)

  // The prime test is only probable, and a wrong inverse could make equal formulas look different.
  if @multiply(a, inverse) != @one { panic("the modulus isn't prime") }

  proof if @holds(a) { inverse_by_product(self, inverse, a) }
  inverse
}

// Inverts the product of all the numbers, and recovers each one's inverse with three products.
pub fn Field.inverses(self, numbers: [Residue]) -> List<Residue> {
  spec are_held = every number in numbers { @holds(number) }
  claim result.size == numbers.size
  claim if are_held {
    every i, number in numbers { @is_inverse(result[i], number) }
  }

  var inverses = List<Residue>(), product = @one
  for at, number in numbers {
    invariant inverses.size == at and product == @running_product(numbers, at)
    invariant if are_held {
      @holds(product) and every earlier in inverses { @holds(earlier) }
    }

    inverses.push(product)
    product = @multiply(product, number)
  }

  var inverse = @inverse(product)
  for index, number in reverse numbers {
    invariant every i in 0..index { inverses[i] == @running_product(numbers, i) }
    invariant if are_held {
      @is_inverse(inverse, @running_product(numbers, index))
        and (every i in 0..index { @holds(inverses[i]) })
        and (every i in index..numbers.size { @is_inverse(inverses[i], numbers[i]) })
    }

    proof if are_held { inverse_of_product(self, inverse, inverses[index], number) }
    inverses[index] = @multiply(inverses[index], inverse)
    inverse = @multiply(inverse, number)
  }

  inverses
}
