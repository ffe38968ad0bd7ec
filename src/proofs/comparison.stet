// The terms that comparison.stet's claims use. None of this is in the built program.
part of comparison

// README.md promises ten easy points. This is deliberately not the code's `easy_point_count`, so
// that the proof fails if that's lowered. A test in comparison.tests fails if it's raised.
const promised_easy_points = 10

// Of a finished comparison.

// The first check is of the formulas, and each has the wanted target and its own subject's bounds.
pub spec fn Comparison.is_planned(self, pair: Pair, wanted_bits: ErrorBits) -> Bool {
  @checks.size > 0 and @checks[0].subject is :whole and every check in @checks {
    check.tally.wanted_bits == wanted_bits
      and check.tally.extent.bounds(pair.difference(check.subject))
  }
}

pub spec fn Comparison.has_subjects(self, parts: [Subject]) -> Bool {
  @checks.size == parts.size + 1 and every i, subject in parts { @checks[i + 1].subject == subject }
}

pub spec fn Comparison.has_each_witness(self) -> Bool {
  every check in @checks {
    if check.tally.has_mismatch {
      any witness in @witnesses { is_about(witness.mismatches, check.subject) }
    }
  }
}

pub spec fn is_about(mismatches: [Mismatch], subject: Subject) -> Bool {
  any mismatch in mismatches { mismatch.subject == subject }
}

pub spec fn Comparison.has_true_witnesses(self, pair: Pair) -> Bool {
  every witness in @witnesses {
    if is_prime(witness.point.prime) { witness.is_true(pair) }
  }
}

pub spec fn Comparison.has_easy_witnesses(self, pair: Pair) -> Bool {
  has_easy_differences(@checks, pair, promised_easy_points)
    and every witness in @witnesses { prefers_easy_points(witness, pair) }
}

// Each difference that's shown by one of the first `count` easy points has been found.
pub spec fn has_easy_differences(checks: [Check], pair: Pair, count: Size) -> Bool {
  every check in checks {
    every index in 0..count {
      if shows_difference(pair, check.subject, index) { check.tally.has_mismatch }
    }
  }
}

// If an easy point shows one of the witness's differences, the witness is at that easy point or an
// earlier one. So a true witness is at the first that shows it.
pub spec fn prefers_easy_points(witness: Witness, pair: Pair) -> Bool {
  every mismatch in witness.mismatches {
    every index in 0..promised_easy_points {
      if shows_difference(pair, mismatch.subject, index) {
        any earlier in 0..=index { identical(witness.point, pair.easy_point(earlier)) }
      }
    }
  }
}

spec fn shows_difference(pair: Pair, subject: Subject, index: Size) -> Bool {
  is_prime(easy_prime) and pair.exact_outcome(subject, pair.easy_point(index)) is :mismatched
}

// No check counts more agreements or discards than the random points that were drawn could show.
pub spec fn has_earned_counts(checks: [Check], pair: Pair) -> Bool {
  every check in checks {
    check.tally.agreed <= times_shown(pair, check.subject, :agreed)
      and check.tally.discarded <= times_shown(pair, check.subject, :discarded)
  }
}

spec fn times_shown(pair: Pair, subject: Subject, outcome: Outcome) -> Int {
  Pair.random_point.calls.count(call => may_show(pair, subject, call.result, outcome))
}

// A composite modulus may show anything, which the bound on a trial allows for.
spec fn may_show(pair: Pair, subject: Subject, point: Point?, outcome: Outcome) -> Bool {
  point is some(drawn)
    and (pair.exact_outcome(subject, drawn) == outcome or not is_prime(drawn.prime))
}

// Of one step of a comparison.

// No trial has counted, so a check only has a verdict if it has a mismatch.
spec fn Comparison.has_no_trials(self) -> Bool {
  every check in @checks { check.tally.agreed == 0 and check.tally.discarded == 0 }
}

spec fn Comparison.keeps_plan(self, earlier: Comparison) -> Bool {
  @checks.size == earlier.checks.size and every i, check in @checks {
    check.subject == earlier.checks[i].subject
      and check.tally.extent == earlier.checks[i].tally.extent
      and check.tally.wanted_bits == earlier.checks[i].tally.wanted_bits
  }
}

// Any new witness is at this point, and is about checks that hadn't differed before.
spec fn Comparison.adds_witness_at(self, earlier: Comparison, point: Point) -> Bool {
  every witness in @witnesses {
    any kept in earlier.witnesses { identical(kept, witness) }
      or (identical(witness.point, point) and every mismatch in witness.mismatches {
        has_check_without_mismatch(earlier.checks, mismatch.subject)
      })
  }
}

spec fn has_check_without_mismatch(checks: [Check], subject: Subject) -> Bool {
  any check in checks { check.subject == subject and not check.tally.has_mismatch }
}

// One trial keeps a check's target, and adds at most one agreement or discard.
spec fn Check.follows(self, earlier: Check, pair: Pair, point: Point) -> Bool {
  @subject == earlier.subject
    and @tally.extent == earlier.tally.extent
    and @tally.wanted_bits == earlier.tally.wanted_bits
    and @tally.agreed <= earlier.tally.agreed + Int(may_show(pair, @subject, point, :agreed))
    and @tally.discarded
      <= earlier.tally.discarded + Int(may_show(pair, @subject, point, :discarded))
}

// An open check counts the trial's true outcome, so it never passes over a mismatch and tries
// again.
spec fn Check.has_counted(self, earlier: Check, pair: Pair, point: Point) -> Bool {
  if earlier.tally.verdict() is not none { return self == earlier }
  if is_prime(point.prime) {
    @tally.has_counted(pair.exact_outcome(@subject, point), earlier.tally)
  }
}

// An open check counts the trial if it's a mismatch, which is then its true outcome. Any other
// check is left as it was.
spec fn Check.has_counted_only_mismatch(
  self,
  earlier: Check,
  pair: Pair,
  trial: Trial,
  point: Point,
) -> Bool {
  if earlier.tally.verdict() is not none { return self == earlier }
  outcome = trial.outcome(@subject)
  (outcome == pair.exact_outcome(@subject, point) or not is_prime(point.prime))
    and if outcome is :mismatched {
      @tally.has_counted(outcome, earlier.tally)
    } else {
      self == earlier
    }
}
