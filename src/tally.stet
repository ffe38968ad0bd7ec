// Chooses the number of trials for a pair of expressions, and turns their outcomes into a verdict.
import ./bounds { Extent, huge }
import ./primes { composite_risk }

// The user asks for a chance of error of at most 2^-bits.
pub type ErrorBits = Int where 1 <= it <= 4_294_967_295, "must be from 1 to 4294967295"

// After this many trials in a row have been discarded, the pair is given up as undefined.
pub const max_discards_in_a_row = 8

// A pair that's too large for any bound still gets these trials, which may find a difference.
const trials_without_a_bound = 8

pub type Outcome = discarded | agreed | mismatched

// There's deliberately no case for equality that's certain.
pub type Verdict = different | probably_equal(error_bits: Int) | undefined | too_large

// Bounds the chance, in units of 2^-126, that the next trial that counts agrees although the
// expressions differ. Their difference's numerator isn't zero, so a trial agrees only if:
// - the prime divides all of its coefficients. One of them has at most bits / 126 factors among the
//   more than 2^119 primes, so that chance is at most 2 * bits / 2^126.
// - the point is a root. By the Schwartz-Zippel lemma, that chance is at most degree / 2^126.
// - the modulus isn't prime after all, for which the chance is at most composite_risk / 2^126.
//
// With discards, there are up to 8 tries for each trial that counts.
fn risk(extent: Extent) -> i128 {
  max_discards_in_a_row * (2 * extent.bits + extent.degree + composite_risk)
}

// Returns the largest b for which that chance is at most 2^-b, or 0 if there's none.
fn bits_per_trial(extent: Extent) -> Int {
  claim result == 0 or (result > 0 and risk(extent) * pow2(result) <= 1 << 126)
  claim risk(extent) * pow2(result + 1) > 1 << 126

  // An amount that was capped never leads to a bound.
  claim if extent.degree == huge or extent.bits == huge { result == 0 }

  var doubled = risk(extent), bits = 0
  while doubled <= 1 << 125 {
    invariant doubled == risk(extent) * pow2(bits) and (bits == 0 or doubled <= 1 << 126)

    doubled *= 2
    bits += 1
  }

  bits
}

pub type Tally {
  pub readonly extent: Extent,
  pub readonly wanted_bits: ErrorBits,
  trial_bits: Int,
  pub readonly agreed: Int = 0,
  pub readonly discarded: Int = 0,
  discards_in_a_row: Int = 0,
  pub readonly has_mismatch: Bool = false,
}
  claim @agreed >= 0 and 0 <= @discards_in_a_row <= @discarded
  claim @trial_bits == 0 or (@trial_bits > 0 and risk(@extent) * pow2(@trial_bits) <= 1 << 126)
  claim risk(@extent) * pow2(@trial_bits + 1) > 1 << 126

pub fn Tally.new(extent: Extent, wanted_bits: ErrorBits) -> Tally {
  claim result.agreed == 0 and result.discarded == 0 and not result.has_mismatch
  claim result.extent == extent and result.wanted_bits == wanted_bits

  Tally { extent, wanted_bits, trial_bits: bits_per_trial(extent) }
}

pub spec fn Tally.has_counted(self, outcome: Outcome, earlier: Tally) -> Bool {
  @agreed == earlier.agreed + Int(outcome is :agreed)
    and @discarded == earlier.discarded + Int(outcome is :discarded)
    and @has_mismatch == (earlier.has_mismatch or outcome is :mismatched)
}

pub fn Tally.record(edit self, outcome: Outcome) {
  proved require @verdict() is none
  claim @has_counted(outcome, old self)
  claim if outcome is :discarded { @discards_in_a_row == old @discards_in_a_row + 1 }
  claim @extent == old @extent and @wanted_bits == old @wanted_bits

  match outcome {
    :discarded => {
      @discarded += 1
      @discards_in_a_row += 1
    }
    :agreed => {
      @agreed += 1
      @discards_in_a_row = 0
    }
    :mismatched => @has_mismatch = true
  }
}

// Returns none while more trials are needed.
pub fn Tally.verdict(self) -> Verdict? {
  claim (result is some(:different)) == @has_mismatch
  claim if result is some(:probably_equal(bits)) {
    @agreed >= 1 and bits >= @wanted_bits and bits == @agreed * @trial_bits
  }

  claim if not @has_mismatch and @agreed * @trial_bits >= @wanted_bits {
    result is some(:probably_equal(_))
  }

  // There are no more tries than `risk` allows for.
  claim if result is none { @discards_in_a_row < max_discards_in_a_row }

  // It's undecided only for the reasons that README.md gives.
  claim if result is some(:undefined) { @discards_in_a_row >= 8 }
  claim if result is some(:too_large) { @extent.degree + 2 * @extent.bits >= 1 << 122 }

  if @has_mismatch { return :different }

  error_bits = @agreed * @trial_bits
  if error_bits >= @wanted_bits { return :probably_equal(error_bits) }
  if error_bits == 0 and @agreed >= trials_without_a_bound { return :too_large }
  if @discards_in_a_row >= max_discards_in_a_row { return :undefined }

  none
}
