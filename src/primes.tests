import big { Nat }
import ./helpers { nat }

test "the prime test finds exactly the primes just above 2^126" {
  var offsets = List<Int>()
  for offset in 1..400 by 2 {
    if is_probable_prime(modulus_floor + offset) { offsets.push(offset) }
  }

  expect offsets == [7, 99, 109, 187, 217, 337, 369, 393, 397]
}

test "the prime test accepts the largest prime, and one that follows a high power of 2" {
  expect is_probable_prime(i128.max_value())
  expect is_probable_prime((i128(1075) << 116) + 1)
}

test "the prime test refuses a Carmichael number, which fools Fermat's test" {
  k: i128 = 403_389_711_881
  expect not is_probable_prime((6 * k + 1) * (12 * k + 1) * (18 * k + 1))
}

test "random primes differ, and pass Fermat's test on big integers" {
  var seen = Set<i128>()
  for _ in 0..20 {
    prime = random_prime()
    wide = nat(prime)
    expect big.pow_mod(Nat.from_u64(3), wide, wide) == Nat.from_u64(3)
    seen.add(prime)
  }

  expect seen.size == 20
}

test "each bit of a random number is set about half of the time" {
  numbers = List.filled_by(1000, _ => random_below(i128.max_value()))
  for bit in 0..127 {
    expect 400 < numbers.count(number => ((number >> bit) & 1) == 1) < 600
  }
}

test "each bit of a random number is a different bit of the system's" {
  for draw in [0x555_5555_5555, 0x333_3333_3333, 0x0f0_f0f0_f0f0] { Random.below.answer_next(draw) }
  expect random_127_bits()
    == (i128(0x555_5555_5555) << 84) + (i128(0x333_3333_3333) << 42) + 0x0f0_f0f0_f0f0
  expect Random.below.calls.map(call => call.args.n) == [1 << 43, 1 << 42, 1 << 42]
}

test "every bit of a random prime varies, except the first and the last" {
  drawn = List.filled_by(30, _ => random_prime())
  for bit in 1..126 {
    expect 0 < drawn.count(prime => ((prime >> bit) & 1) == 1) < drawn.size
  }
}

// The textbook definition, which at most a quarter of a composite number's bases meet.
fn is_strong_probable_prime(modulus: Modulus, base: Natural) -> Bool {
  var exponent = modulus - 1
  while exponent % 2 == 0 {
    exponent /= 2
    if big.pow_mod(nat(base), nat(exponent), nat(modulus)) == nat(modulus - 1) { return true }
  }

  big.pow_mod(nat(base), nat(exponent), nat(modulus)) == nat(1)
}

test "a round is Miller-Rabin's, on composite numbers that many bases mislead about" {
  (p, k) = (i128(7_000_000_000_000_002_487), i128(403_389_711_881))
  modulus = each(p * (2 * p - 1), (6 * k + 1) * (12 * k + 1) * (18 * k + 1))
  var misleading = 0
  for base in 2..200 {
    passes = not shows_composite(Field(modulus), base)
    expect passes == is_strong_probable_prime(modulus, base)
    misleading += Int(passes)
  }

  expect 0 < misleading < 70
}

// Makes each random number 1, a base that any modulus passes, until it switches to 2. A number
// takes three draws, and the last has its lowest bits.
type MisleadingBases { count: Int, draws: Int = 0 }

MisleadingBases is Random {
  fn below(edit self, _n: Int) -> Int {
    @draws += 1
    if @draws % 3 != 0 { 0 } else if @draws <= 3 * @count { 1 } else { 2 }
  }

  forward bytes
}

test "a composite number is accepted only if 66 bases in a row mislead" {
  composite: Modulus = i128((1 << 61) - 1) * ((1 << 65) + 131)
  with Random = MisleadingBases { count: each(0, 6, 65) } {
    expect not is_probable_prime(composite)
  }

  with Random = MisleadingBases { count: 66 } { expect is_probable_prime(composite) }
}
