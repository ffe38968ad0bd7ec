import ./bounds { huge }

// Returns how many trials are needed if they all agree, and the verdict after them.
fn agree_until_settled(extent: Extent, wanted_bits: ErrorBits = 128) -> (Int, Verdict) {
  var tally = Tally(extent, wanted_bits)
  loop {
    if tally.verdict() is some(verdict) { return (tally.agreed, verdict) }
    tally.record(:agreed)
  }
}

test "higher degrees and longer coefficients need more trials" {
  expect agree_until_settled(Extent { degree: 7 }, 1) == (1, :probably_equal(120))
  expect agree_until_settled(Extent { degree: 7 }) == (2, :probably_equal(240))
  expect agree_until_settled(Extent { degree: 1 << 100 }) == (6, :probably_equal(132))
  expect agree_until_settled(Extent { bits: 1 << 100 }) == (7, :probably_equal(147))
  expect agree_until_settled(Extent { degree: (1 << 122) - 1 }) == (128, :probably_equal(128))
}

test "beyond the primes' reach, agreement shows nothing" {
  expect agree_until_settled(Extent { degree: 1 << 122 }) == (8, :too_large)
  expect agree_until_settled(Extent { degree: huge, bits: huge }) == (8, :too_large)
}

test "discarded trials don't count, and only eight in a row end the search" {
  var tally = Tally(Extent { degree: 7 }, 128)
  for _ in 0..7 { tally.record(:discarded) }
  tally.record(:agreed)
  for _ in 0..7 { tally.record(:discarded) }
  expect tally.verdict() is none
  tally.record(:discarded)
  expect tally.verdict() == :undefined and tally.discarded == 15
}
