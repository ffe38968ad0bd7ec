// Random 127-bit primes, and random numbers below them.
import u128
import ./field { Field, Modulus, Natural, modulus_floor }

// Bounds the chance, in units of 2^-126, that `random_prime` returns a composite number.
pub const composite_risk = 1

const miller_rabin_rounds = 66

const small_primes_product: u64 = 3 * 5 * 7 * 11 * 13 * 17 * 19 * 23 * 29 * 31 * 37 * 41 * 43 * 47

// These come from the system and not from a seed, which couldn't support a bound such as 2^-128.
fn random_127_bits() -> Natural {
  high = i128(Random.below(1 << 43))
  middle = i128(Random.below(1 << 42))
  (high << 84) | (middle << 42) | i128(Random.below(1 << 42))
}

// Every number below the modulus is equally likely.
pub fn random_below(modulus: Modulus) -> Natural {
  claim result < modulus
  claim last random_127_bits returned drawn and drawn == result

  loop {
    number = random_127_bits()
    if number < modulus { return number }
  }
}

// Every 127-bit prime is equally likely, so no formula can be written to suit the primes.
pub fn random_prime() -> Modulus {
  claim last is_probable_prime(result) returned true

  loop {
    candidate = random_127_bits() | modulus_floor | 1
    if is_probable_prime(candidate) { return candidate }
  }
}

pub fn is_probable_prime(candidate: Modulus) -> Bool {
  // A composite number passes a round with a chance of at most 1/4, and on average fewer than 64
  // are drawn for each prime. So a number has to pass this many rounds for `composite_risk` to
  // hold.
  claim if result {
    64 << 126 <= composite_risk << (2 * shows_composite.calls.size)
  }

  claim if result { shows_composite never returned true }

  // A base is drawn for each round.
  claim before shows_composite(_, _) { random_base.calls.size == shows_composite.calls.size + 1 }
  claim before shows_composite(tested, base) {
    tested.modulus == candidate and last random_base(candidate) returned drawn and drawn == base
  }

  if small_primes_product.gcd(u64(candidate % small_primes_product)) != 1 { return false }

  field = Field(candidate)
  for _ in 0..miller_rabin_rounds {
    if shows_composite(field, random_base(candidate)) { return false }
  }

  true
}

fn random_base(modulus: Modulus) -> Natural {
  claim last random_below(modulus) returned drawn and drawn == result

  loop {
    base = random_below(modulus)
    if base != 0 { return base }
  }
}

// One round of the Miller-Rabin test.
fn shows_composite(field: Field, base: Natural) -> Bool {
  twos = u128.wrap(field.modulus - 1).trailing_zeros()
  var power = field.power(field.residue(base), (field.modulus - 1) >> twos)
  if power == field.one { return false }

  for _ in 0..twos {
    if power == field.negate(field.one) { return false }
    power = field.multiply(power, power)
  }

  true
}
