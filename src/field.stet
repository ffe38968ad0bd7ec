// Arithmetic modulo an odd 127-bit number, in Montgomery form, so that a product needs no division.
import u128 { U128, mul_wide }
import big/limbs

pub const modulus_floor: i128 = 1 << 126

pub type Natural = i128 where it >= 0
pub type Modulus = i128 where it > modulus_floor and it % 2 == 1

// A number x, kept as x * 2^128 modulo the modulus of the Field that made it. It's always fully
// reduced, so `==` compares the numbers.
pub type Residue { scaled: i128 }

pub const zero = Residue { scaled: 0 }

// Only `inverse` needs the modulus to be prime, so the prime test can use the rest.
pub type Field {
  pub readonly modulus: Modulus,
  pub readonly one: Residue,
  scale: Residue,        // The number 2^128.
  clearing_factor: u64,  // -1 / modulus, modulo 2^64.
}

pub fn Field.new(modulus: Modulus) -> Field {
  one = times_scale(1, modulus)
  Field {
    modulus,
    one: Residue { scaled: one },
    scale: Residue { scaled: times_scale(one, modulus) },
    clearing_factor: limbs.montgomery_inverse(u64.wrap(modulus)),
  }
}

fn times_scale(number: i128, modulus: Modulus) -> i128 {
  var doubled = number
  for _ in 0..128 { doubled = add_modulo(doubled, doubled, modulus) }
  doubled
}

// Adds the modulus to a negative number. A branch here would be mispredicted half of the time.
fn lift(number: i128, modulus: Modulus) -> i128 { number +% (modulus & (number >> 127)) }

// The sum may need all 128 bits, but it fits again once the modulus is subtracted.
fn add_modulo(a: i128, b: i128, modulus: Modulus) -> i128 { lift(a +% b -% modulus, modulus) }

pub fn Field.residue(self, number: Natural) -> Residue {
  @multiply(Residue { scaled: number }, @scale)
}

// Returns the number from 0 to modulus - 1 that a residue stands for.
pub fn Field.number(self, a: Residue) -> Natural { @multiply(a, Residue { scaled: 1 }).scaled }

pub fn Field.add(self, a: Residue, b: Residue) -> Residue {
  Residue { scaled: add_modulo(a.scaled, b.scaled, @modulus) }
}

pub fn Field.negate(self, a: Residue) -> Residue { Residue { scaled: lift(-a.scaled, @modulus) } }

// Only b has to be reduced, which `residue` relies on.
pub inline fn Field.multiply(self, a: Residue, b: Residue) -> Residue {
  words = u128.wrap(a.scaled)
  factor = u128.wrap(b.scaled)
  total = @add_row(@add_row(u128.zero, words.low, factor), words.high, factor)
  Residue { scaled: lift(total.wrap_to_i128() -% @modulus, @modulus) }
}

// Returns (total + word * factor) / 2^64, after adding the multiple of the modulus that makes the
// division exact. The total stays below twice the modulus, so with 127 bits it needs no third word.
inline fn Field.add_row(self, total: U128, word: u64, factor: U128) -> U128 {
  modulus = u128.wrap(@modulus)
  low = multiply_add(word, factor.low, total.low)
  high = multiply_add(word, factor.high, total.high).wrapping_add(U128 { low: low.high })
  multiple = low.low *% @clearing_factor
  carry = multiply_add(multiple, modulus.low, low.low).high
  high.wrapping_add(multiply_add(multiple, modulus.high, carry))
}

fn multiply_add(a: u64, b: u64, c: u64) -> U128 { mul_wide(a, b).wrapping_add(U128 { low: c }) }

pub fn Field.power(self, base: Residue, exponent: Natural) -> Residue {
  if exponent == 0 { return @one }

  var product = base
  for bit in reverse 0..u128.wrap(exponent).bit_width() - 1 {
    product = @multiply(product, product)
    if ((exponent >> bit) & 1) == 1 { product = @multiply(product, base) }
  }

  product
}

// The exponent is in base 2^64, with its lowest word first.
pub fn Field.long_power(self, base: Residue, exponent: [u64]) -> Residue {
  var product = @one
  for word in reverse exponent {
    for bit in reverse 0..64 {
      product = @multiply(product, product)
      if ((word >> bit) & 1) == 1 { product = @multiply(product, base) }
    }
  }

  product
}

pub fn Field.inverse(self, a: Residue) -> Residue {
  require a != zero

  inverse = @power(a, @modulus - 2)

  // The prime test is only probable, and a wrong inverse could make equal formulas look different.
  if @multiply(a, inverse) != @one { panic("the modulus isn't prime") }

  inverse
}

// Inverts the product of all the numbers, and recovers each one's inverse with three products.
pub fn Field.inverses(self, numbers: [Residue]) -> List<Residue> {
  var inverses = List<Residue>(), product = @one
  for number in numbers {
    inverses.push(product)
    product = @multiply(product, number)
  }

  var inverse = @inverse(product)
  for index, number in reverse numbers {
    inverses[index] = @multiply(inverses[index], inverse)
    inverse = @multiply(inverse, number)
  }

  inverses
}
