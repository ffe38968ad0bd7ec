// The plain version of each operation is the library's, on integers of any size.
import big { Nat }
import random
import sim
import tasks
import ./helpers { nat }

fn reduced(number: Nat, modulus: Modulus) -> Nat? { number.div_rem(nat(modulus))?.remainder }

fn natural(high: u64, low: u64) -> Natural { U128 { high: high >> 1, low }.wrap_to_i128() }

fn check_operations(modulus: Modulus, a: Natural, b: Natural) {
  field = Field(modulus)
  (x, y) = (field.residue(a), field.residue(b))
  expect nat(field.number(field.add(x, y))) == reduced(nat(a).add(nat(b)), modulus)
  expect nat(field.number(field.multiply(x, y))) == reduced(nat(a).mul(nat(b)), modulus)
  expect field.number(field.negate(x)) == (-a).floor_mod(modulus)
  expect field.add(x, field.negate(x)) == zero
  expect nat(field.number(field.power(x, b))) == big.pow_mod(nat(a), nat(b), nat(modulus))

  long = nat(a).mul(nat(b))
  expect nat(field.number(field.long_power(x, long.limbs)))
    == big.pow_mod(nat(a), long, nat(modulus))
}

test "modular operations match big integers at the edges of words and of the modulus" {
  for modulus in [modulus_floor + 1, modulus_floor + (1 << 64) - 1, i128.max_value()] {
    edges = [0, 1, 2, (1 << 64) - 1, 1 << 64, modulus / 2, modulus - 1, modulus, i128.max_value()]
    for a in edges {
      for b in edges { check_operations(modulus, a, b) }
    }
  }
}

test "modular operations match big integers on random numbers" (seed: u64) {
  var rng = random.new(seed)
  modulus = natural(rng.next(), rng.next()) | modulus_floor | 1
  check_operations(modulus, natural(rng.next(), rng.next()), natural(rng.next(), rng.next()))
}

test "the inverse of 2 is half of one more than the prime" {
  field = Field(i128.max_value())
  expect field.number(field.inverse(field.residue(2))) == 1 << 126
}

test "a composite modulus stops the program, and never gives a wrong inverse" {
  field = Field(modulus_floor + 3)
  sim.allow_panics(1)
  expect tasks.isolated(() => field.inverse(field.residue(2))) fails tasks.StopReport { .. }
}

test "inverting numbers together is the same as one at a time" (numbers: List<u64>) {
  field = Field(modulus_floor + 7)
  residues = numbers.map(number => field.residue(i128(number) + 1))
  expect field.inverses(residues) == residues.map(residue => field.inverse(residue))
}
