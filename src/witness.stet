// A point where the formulas, or some of their named parts, are defined and differ.
import ./counters { Combination }
import ./divisibility { is_prime }
import ./evaluation { Point }
import ./pair { Mismatch, Pair, Subject, mismatch_is_exact }

pub const heading = "Witness modulo the prime "

// Any line of a report that has this is a result, and has to be checked.
pub const result_sign = " != "

// A witness is about the formulas as they're parsed at its combination.
pub data Witness { combination: Combination = [], point: Point, mismatches: List<Mismatch> }

pub spec fn Witness.is_true(self, pair: Pair) -> Bool {
  every mismatch in @mismatches { mismatch.is_true(pair, @point) }
}

pub fn Witness.reproduces(self, pair: Pair) -> Bool {
  claim if is_prime(@point.prime) { result == @is_true(pair) }

  trial = pair.trial(@point)
  for mismatch in @mismatches {
    found = trial.mismatch(mismatch.subject)
    proof if is_prime(@point.prime) { mismatch_is_exact(trial, pair, @point, mismatch, found) }
    if found != mismatch { return false }
  }

  true
}

pub fn Witness.describe(self, pair: Pair) -> Text {
  var text = "{heading}{@point.prime}\n"
  for counter in @combination { text.add("  for {counter.name} = {counter.value}\n") }
  for name, value in @point.variables { text.add("  {name} = {value}\n") }
  for mismatch in @mismatches {
    text.add("  {label(pair, mismatch.subject)}: {mismatch.first} != {mismatch.second}\n")
  }

  text
}

fn label(pair: Pair, subject: Subject) -> Text {
  match subject {
    :whole => "formula"
    :parts(first, second) => "part {pair.parts_label(first, second)}"
  }
}
