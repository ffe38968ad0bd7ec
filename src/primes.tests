import big { Nat }

test "it finds exactly the primes just above 2^126" {
  var offsets = List<Int>()
  for offset in 1..400 by 2 {
    if is_probable_prime(modulus_floor + offset) { offsets.push(offset) }
  }

  expect offsets == [7, 99, 109, 187, 217, 337, 369, 393, 397]
}

test "it accepts the largest prime, and one that follows a high power of 2" {
  expect is_probable_prime(i128.max_value())
  expect is_probable_prime((i128(1075) << 116) + 1)
}

test "it refuses a Carmichael number, which fools Fermat's test" {
  k: i128 = 403_389_711_881
  expect not is_probable_prime((6 * k + 1) * (12 * k + 1) * (18 * k + 1))
}

test "random primes differ, and pass Fermat's test on big integers" {
  var seen = Set<i128>()
  for _ in 0..20 {
    prime = random_prime()
    wide = big.Integer.from_i128(prime).magnitude
    expect big.pow_mod(Nat.from_u64(3), wide, wide) == Nat.from_u64(3)
    seen.add(prime)
  }

  expect seen.size == 20
}

test "each bit of a random number is set about half of the time" {
  numbers = List.filled_by(1000, _ => random_below(i128.max_value()))
  for bit in 0..127 {
    expect 400 < numbers.count(number => ((number >> bit) & 1) == 1) < 600
  }
}

// Makes each random number 1, a base that any modulus passes, until it switches to 2. A number
// takes three draws, and the last has its lowest bits.
type MisleadingBases { count: Int, draws: Int = 0 }

MisleadingBases is Random {
  fn below(edit self, _n: Int) -> Int {
    @draws += 1
    if @draws % 3 != 0 { 0 } else if @draws <= 3 * @count { 1 } else { 2 }
  }

  forward bytes
}

test "a composite number is accepted only if 66 bases in a row mislead" {
  composite: Modulus = i128((1 << 61) - 1) * ((1 << 65) + 131)
  with Random = MisleadingBases { count: each(0, 6, 65) } {
    expect not is_probable_prime(composite)
  }

  with Random = MisleadingBases { count: 66 } { expect is_probable_prime(composite) }
}
