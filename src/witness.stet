// A point where the formulas, or some of their named parts, are defined and differ.
import ./counters { Combination }
import ./divisibility { is_prime }
import ./evaluation { Point }
import ./pair { Mismatch, Pair, Subject, mismatch_is_exact }
import ./wording { after_label, counter_prefix, indent, result_sign, value_sign }

// A witness is about the formulas as they're parsed at its combination.
pub data Witness { combination: Combination = [], point: Point, mismatches: List<Mismatch> }

pub spec fn Witness.is_true(self, pair: Pair) -> Bool {
  every mismatch in @mismatches { mismatch.is_true(pair, @point) }
}

pub fn Witness.reproduces(self, pair: Pair) -> Bool {
  claim if is_prime(@point.prime) { result == @is_true(pair) }

  trial = pair.trial(@point)
  for mismatch in @mismatches {
    found = trial.mismatch(mismatch.subject)
    proof if is_prime(@point.prime) { mismatch_is_exact(trial, pair, @point, mismatch, found) }
    if found != mismatch { return false }
  }

  true
}

// saved_report.stet reads this back.
pub fn Witness.describe(self, pair: Pair) -> Text {
  var text = "{wording.witness_heading}{@point.prime}\n"
  for counter in @combination {
    text.add("{indent}{counter_prefix}{counter.name}{value_sign}{counter.value}\n")
  }

  for name, value in @point.variables { text.add("{indent}{name}{value_sign}{value}\n") }
  for mismatch in @mismatches {
    (subject, first, second) = (label(pair, mismatch.subject), mismatch.first, mismatch.second)
    text.add("{indent}{subject}{after_label}{first}{result_sign}{second}\n")
  }

  text
}

fn label(pair: Pair, subject: Subject) -> Text {
  match subject {
    :whole => wording.whole_label
    :parts(first, second) => "{wording.part_prefix}{pair.parts_label(first, second)}"
  }
}
