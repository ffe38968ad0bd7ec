// Runs trials until the formulas, and each pair of named parts, have a verdict.
import parallel
import ./bounds
import ./divisibility { is_prime }
import ./evaluation { Point }
import ./matching { match_parts }
import ./pair {
  Mismatch, Pair, Subject, easy_point_count, easy_prime, mismatch_is_exact, outcome_is_exact,
}
import ./tally { ErrorBits, Outcome, Tally, Verdict }
import ./witness { Witness }

pub data Check { subject: Subject, tally: Tally }

// The first check is of the whole formulas. All of the checks share each trial.
pub data Comparison { checks: List<Check>, witnesses: List<Witness> = [] }

pub spec fn Comparison.has_each_witness(self) -> Bool {
  every check in @checks {
    if check.tally.has_mismatch {
      any witness in @witnesses { is_about(witness.mismatches, check.subject) }
    }
  }
}

pub spec fn is_about(mismatches: [Mismatch], subject: Subject) -> Bool {
  any mismatch in mismatches { mismatch.subject == subject }
}

pub spec fn Comparison.has_true_witnesses(self, pair: Pair) -> Bool {
  every witness in @witnesses {
    if is_prime(witness.point.prime) { witness.is_true(pair) }
  }
}

spec fn shows_difference(pair: Pair, subject: Subject, index: Size) -> Bool {
  is_prime(easy_prime) and pair.exact_outcome(subject, pair.easy_point(index)) is :mismatched
}

// Each difference that's shown by one of the first `count` easy points has been found.
pub spec fn has_easy_differences(checks: [Check], pair: Pair, count: Size) -> Bool {
  every check in checks {
    every index in 0..count {
      if shows_difference(pair, check.subject, index) { check.tally.has_mismatch }
    }
  }
}

// If an easy point shows one of the witness's differences, the witness is at that easy point or an
// earlier one. So a true witness is at the first that shows it.
pub spec fn prefers_easy_points(witness: Witness, pair: Pair) -> Bool {
  every mismatch in witness.mismatches {
    every index in 0..10 {
      if shows_difference(pair, mismatch.subject, index) {
        any earlier in 0..=index { identical(witness.point, pair.easy_point(earlier)) }
      }
    }
  }
}

pub spec fn Comparison.has_easy_witnesses(self, pair: Pair) -> Bool {
  has_easy_differences(@checks, pair, 10)
    and every witness in @witnesses { prefers_easy_points(witness, pair) }
}

// A composite modulus may show anything, which the bound on a trial allows for.
spec fn may_show(pair: Pair, subject: Subject, point: Point?, outcome: Outcome) -> Bool {
  point is some(drawn)
    and (pair.exact_outcome(subject, drawn) == outcome or not is_prime(drawn.prime))
}

spec fn times_shown(pair: Pair, subject: Subject, outcome: Outcome) -> Int {
  Pair.random_point.calls.count(call => may_show(pair, subject, call.result, outcome))
}

pub spec fn has_earned_counts(checks: [Check], pair: Pair) -> Bool {
  every check in checks {
    check.tally.agreed <= times_shown(pair, check.subject, :agreed)
      and check.tally.discarded <= times_shown(pair, check.subject, :discarded)
  }
}

// The first check is of the formulas, and each has the wanted target and its own subject's bounds.
pub spec fn Comparison.is_planned(self, pair: Pair, wanted_bits: ErrorBits) -> Bool {
  @checks.size > 0 and @checks[0].subject is :whole and every check in @checks {
    check.tally.wanted_bits == wanted_bits
      and check.tally.extent.bounds(pair.difference(check.subject))
  }
}

pub spec fn Comparison.has_subjects(self, parts: [Subject]) -> Bool {
  @checks.size == parts.size + 1 and every i, subject in parts { @checks[i + 1].subject == subject }
}

pub fn compare(pair: Pair, wanted_bits: ErrorBits) -> Comparison {
  claim result.is_planned(pair, wanted_bits)
  claim every check in result.checks { check.tally.verdict() is not none }

  // Each difference has a witness. Every witness is true, and so it reproduces.
  claim result.has_each_witness() and result.has_true_witnesses(pair)

  // A difference that an easy point shows is always found, and is witnessed at the first such
  // point.
  claim result.has_easy_witnesses(pair)

  // What's equal wherever both sides are defined is never called different.
  claim every check in result.checks {
    if check.tally.verdict() is some(:different) {
      any witness in result.witnesses {
        (first, second) = pair.exact_values(check.subject, witness.point.variables)
        first.differs_from(second) or not is_prime(witness.point.prime)
      }
    }
  }

  // Each agreement is at a point of its own, which was drawn after the parts were matched, and
  // where neither side divides by zero. Each discard is at one where a side does.
  claim after match_parts returned _ { has_earned_counts(result.checks, pair) }

  compare_parts(pair, match_parts(pair), wanted_bits)
}

// Compares the formulas, and these pairs of their parts.
pub fn compare_parts(pair: Pair, parts: [Subject], wanted_bits: ErrorBits) -> Comparison {
  claim result.is_planned(pair, wanted_bits) and result.has_subjects(parts)
  claim every check in result.checks { check.tally.verdict() is not none }
  claim result.has_each_witness() and result.has_true_witnesses(pair)
  claim result.has_easy_witnesses(pair)
  claim has_earned_counts(result.checks, pair)

  var comparison = plan(pair, parts, wanted_bits)
  comparison.try_easy_points(pair)
  while not comparison.is_settled() {
    // Each trial keeps what's claimed of the result.
    invariant comparison.is_planned(pair, wanted_bits) and comparison.has_subjects(parts)
    invariant comparison.has_each_witness() and comparison.has_true_witnesses(pair)
    invariant comparison.has_easy_witnesses(pair)
    invariant has_earned_counts(comparison.checks, pair)

    comparison.run_trial(pair, pair.random_point())
  }

  comparison
}

pub fn Check.verdict(self) -> Verdict { @tally.verdict() else panic("compare settles every check") }

pub fn Comparison.whole(self) -> read Check { @checks[0] }

fn Comparison.is_settled(self) -> Bool { @checks.all(check => check.tally.verdict() is not none) }

fn plan(pair: Pair, parts: [Subject], wanted_bits: ErrorBits) -> Comparison {
  claim result.is_planned(pair, wanted_bits) and result.has_subjects(parts)
  claim result.witnesses.is_empty() and result.has_each_witness()
  claim every check in result.checks { check.tally.agreed == 0 and check.tally.discarded == 0 }

  (first, second) =
    parallel.both_complete(() => bounds.measure(pair.first), () => bounds.measure(pair.second))
  checks = ([Subject.whole] + parts).map(subject => {
    (a, b) = match subject {
      :whole => (first.whole, second.whole)
      :parts(i, j) => (first.parts[i], second.parts[j])
    }

    proof bounds.difference_is_a_bound(a, pair.ratios(subject).0, b, pair.ratios(subject).1)
    Check { subject, tally: Tally(bounds.difference(a, b), wanted_bits) }
  })

  Comparison { checks }
}

// No trial has counted, so a check only has a verdict if it has a mismatch.
spec fn Comparison.has_no_trials(self) -> Bool {
  every check in @checks { check.tally.agreed == 0 and check.tally.discarded == 0 }
}

spec fn Comparison.keeps_plan(self, earlier: Comparison) -> Bool {
  @checks.size == earlier.checks.size and every i, check in @checks {
    check.subject == earlier.checks[i].subject
      and check.tally.extent == earlier.checks[i].tally.extent
      and check.tally.wanted_bits == earlier.checks[i].tally.wanted_bits
  }
}

fn Comparison.try_easy_points(edit self, pair: Pair) {
  proved require @has_no_trials() and @has_each_witness() and @witnesses.is_empty()
  claim @has_no_trials() and @keeps_plan(old self)
  claim @has_each_witness() and @has_true_witnesses(pair) and @has_easy_witnesses(pair)

  for index in 0..easy_point_count {
    invariant has_easy_differences(@checks, pair, index)
    invariant every witness in @witnesses { prefers_easy_points(witness, pair) }

    if @is_settled() { break }
    @try_easy_point(pair, pair.easy_point(index))
  }
}

// Any new witness is at this point, and is about checks that hadn't differed before.
spec fn Comparison.adds_witness_at(self, earlier: Comparison, point: Point) -> Bool {
  every witness in @witnesses {
    any kept in earlier.witnesses { identical(kept, witness) }
      or (identical(witness.point, point)
        and every mismatch in witness.mismatches { is_open(earlier.checks, mismatch.subject) })
  }
}

spec fn is_open(checks: [Check], subject: Subject) -> Bool {
  any check in checks { check.subject == subject and not check.tally.has_mismatch }
}

// Only a mismatch counts here. A formula can be written to agree or to divide by zero at a point
// that's known in advance, so neither says anything about the chance of error.
fn Comparison.try_easy_point(edit self, pair: Pair, take point: Point) {
  proved require @has_no_trials()
  claim @has_no_trials() and @keeps_plan(old self) and @adds_witness_at(old self, point)
  claim if (old self).has_each_witness() { @has_each_witness() }
  claim if (old self).has_true_witnesses(pair) { @has_true_witnesses(pair) }
  claim every i, check in @checks {
    if (old @checks)[i].tally.has_mismatch
        or (is_prime(point.prime) and pair.exact_outcome(check.subject, point) is :mismatched) {
      check.tally.has_mismatch
    }
  }

  trial = pair.trial(point)
  var mismatches = List<Mismatch>()
  for at, edit check in @checks {
    invariant every i in at..@checks.size { @checks[i] == (old @checks)[i] }

    if check.tally.has_mismatch { continue }
    proof if is_prime(point.prime) {
      outcome_is_exact(trial, pair, point, check.subject, trial.outcome(check.subject))
    }

    mismatch = trial.mismatch(check.subject) else continue
    proof if is_prime(point.prime) { mismatch_is_exact(trial, pair, point, mismatch, mismatch) }
    check.tally.record(:mismatched)
    mismatches.push(mismatch)
  }

  if not mismatches.is_empty() { @witnesses.push(Witness { point, mismatches }) }
}

// One trial keeps a check's target, and adds at most one agreement or discard.
spec fn Check.follows(self, earlier: Check, pair: Pair, point: Point) -> Bool {
  @subject == earlier.subject
    and @tally.extent == earlier.tally.extent
    and @tally.wanted_bits == earlier.tally.wanted_bits
    and @tally.agreed <= earlier.tally.agreed + Int(may_show(pair, @subject, point, :agreed))
    and @tally.discarded
      <= earlier.tally.discarded + Int(may_show(pair, @subject, point, :discarded))
}

// An open check counts the trial's true outcome, so it never passes over a mismatch and tries
// again.
spec fn Check.has_counted(self, earlier: Check, pair: Pair, point: Point) -> Bool {
  if earlier.tally.verdict() is not none { return self == earlier }
  if is_prime(point.prime) {
    @tally.has_counted(pair.exact_outcome(@subject, point), earlier.tally)
  }
}

fn Comparison.run_trial(edit self, pair: Pair, take point: Point) {
  claim if (old self).has_each_witness() { @has_each_witness() }
  claim if (old self).has_true_witnesses(pair) { @has_true_witnesses(pair) }
  claim @checks.size == old @checks.size and @adds_witness_at(old self, point)
  claim every i, check in @checks { check.follows((old @checks)[i], pair, point) }
  claim every i, check in @checks { check.has_counted((old @checks)[i], pair, point) }

  trial = pair.trial(point)
  var mismatches = List<Mismatch>()
  for at, edit check in @checks {
    invariant every i in at..@checks.size { @checks[i] == (old @checks)[i] }
    invariant every i in 0..at {
      @checks[i] == (old @checks)[i]
        or not @checks[i].tally.has_mismatch
        or is_about(mismatches, @checks[i].subject)
    }

    invariant every mismatch in mismatches { is_open(old @checks, mismatch.subject) }

    if check.tally.verdict() is not none { continue }
    outcome = trial.outcome(check.subject)
    proof if is_prime(point.prime) { outcome_is_exact(trial, pair, point, check.subject, outcome) }
    check.tally.record(outcome)
    if trial.mismatch(check.subject) is some(mismatch) {
      proof if is_prime(point.prime) { mismatch_is_exact(trial, pair, point, mismatch, mismatch) }
      mismatches.push(mismatch)
    }
  }

  if not mismatches.is_empty() { @witnesses.push(Witness { point, mismatches }) }
}
