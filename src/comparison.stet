// Runs trials until the formulas, and each pair of named parts, have a verdict.
import parallel
import ./bounds
import ./divisibility { is_prime }
import ./evaluation { Point }
import ./matching { match_parts }
import ./pair {
  Mismatch, Pair, Subject, Trial, easy_point_count, easy_prime, mismatch_is_exact, outcome_is_exact,
}
import ./tally { ErrorBits, Outcome, Tally, Verdict }
import ./witness { Witness }

part proofs/comparison

pub data Check { subject: Subject, tally: Tally }

// The first check is of the whole formulas. All of the checks share each trial.
pub data Comparison { checks: List<Check>, witnesses: List<Witness> = [] }

pub fn compare(pair: Pair, wanted_bits: ErrorBits) -> Comparison {
  claim result.is_planned(pair, wanted_bits)
  claim every check in result.checks { check.tally.verdict() is not none }

  // Each difference has a witness. Every witness is true, and so it reproduces.
  claim result.has_each_witness() and result.has_true_witnesses(pair)

  // A difference that an easy point shows is always found, and is witnessed at the first such
  // point.
  claim result.has_easy_witnesses(pair)

  // What's equal wherever both sides are defined is never called different.
  claim every check in result.checks {
    if check.tally.verdict() is some(:different) {
      any witness in result.witnesses {
        (first, second) = pair.exact_values(check.subject, witness.point.variables)
        first.differs_from(second) or not is_prime(witness.point.prime)
      }
    }
  }

  // Each agreement is at a point of its own, which was drawn after the parts were matched, and
  // where neither side divides by zero. Each discard is at one where a side does.
  claim after match_parts returned _ { has_earned_counts(result.checks, pair) }

  compare_parts(pair, match_parts(pair), wanted_bits)
}

// Compares the formulas, and these pairs of their parts.
pub fn compare_parts(pair: Pair, parts: [Subject], wanted_bits: ErrorBits) -> Comparison {
  claim result.is_planned(pair, wanted_bits) and result.has_subjects(parts)
  claim every check in result.checks { check.tally.verdict() is not none }
  claim result.has_each_witness() and result.has_true_witnesses(pair)
  claim result.has_easy_witnesses(pair)
  claim has_earned_counts(result.checks, pair)

  var comparison = plan(pair, parts, wanted_bits)
  comparison.try_easy_points(pair)
  while not comparison.is_settled() {
    // Each trial keeps what's claimed of the result.
    invariant comparison.is_planned(pair, wanted_bits) and comparison.has_subjects(parts)
    invariant comparison.has_each_witness() and comparison.has_true_witnesses(pair)
    invariant comparison.has_easy_witnesses(pair)
    invariant has_earned_counts(comparison.checks, pair)

    comparison.run_trial(pair, pair.random_point())
  }

  comparison
}

pub fn Check.verdict(self) -> Verdict { @tally.verdict() else panic("compare settles every check") }

pub fn Comparison.whole(self) -> read Check { @checks[0] }

fn Comparison.is_settled(self) -> Bool { @checks.all(check => check.tally.verdict() is not none) }

fn plan(pair: Pair, parts: [Subject], wanted_bits: ErrorBits) -> Comparison {
  claim result.is_planned(pair, wanted_bits) and result.has_subjects(parts)
  claim result.witnesses.is_empty() and result.has_each_witness()
  claim result.has_no_trials()

  (first, second) =
    parallel.both_complete(() => bounds.measure(pair.first), () => bounds.measure(pair.second))
  checks = ([Subject.whole] + parts).map(subject => {
    (a, b) = match subject {
      :whole => (first.whole, second.whole)
      :parts(i, j) => (first.parts[i], second.parts[j])
    }

    proof bounds.difference_is_a_bound(a, pair.ratios(subject).0, b, pair.ratios(subject).1)
    Check { subject, tally: Tally(bounds.difference(a, b), wanted_bits) }
  })

  Comparison { checks }
}

fn Comparison.try_easy_points(edit self, pair: Pair) {
  proved require @has_no_trials() and @has_each_witness() and @witnesses.is_empty()
  claim @has_no_trials() and @keeps_plan(old self)
  claim @has_each_witness() and @has_true_witnesses(pair) and @has_easy_witnesses(pair)

  for index in 0..easy_point_count {
    invariant has_easy_differences(@checks, pair, index)
    invariant every witness in @witnesses { prefers_easy_points(witness, pair) }

    if @is_settled() { break }
    @try_easy_point(pair, pair.easy_point(index))
  }
}

// Only a mismatch counts here. A formula can be written to agree or to divide by zero at a point
// that's known in advance, so neither says anything about the chance of error.
fn Comparison.try_easy_point(edit self, pair: Pair, take point: Point) {
  proved require @has_no_trials()
  claim @has_no_trials() and @keeps_plan(old self) and @adds_witness_at(old self, point)
  claim if (old self).has_each_witness() { @has_each_witness() }
  claim if (old self).has_true_witnesses(pair) { @has_true_witnesses(pair) }
  claim every i, check in @checks {
    if (old @checks)[i].tally.has_mismatch
        or (is_prime(point.prime) and pair.exact_outcome(check.subject, point) is :mismatched) {
      check.tally.has_mismatch
    }
  }

  @record_mismatches(pair, pair.trial(point), point)
}

fn Comparison.run_trial(edit self, pair: Pair, take point: Point) {
  claim if (old self).has_each_witness() { @has_each_witness() }
  claim if (old self).has_true_witnesses(pair) { @has_true_witnesses(pair) }
  claim @checks.size == old @checks.size and @adds_witness_at(old self, point)
  claim every i, check in @checks { check.follows((old @checks)[i], pair, point) }
  claim every i, check in @checks { check.has_counted((old @checks)[i], pair, point) }

  spec drawn = point
  trial = pair.trial(point)
  @record_mismatches(pair, trial, point)

  // Each check that's still open has agreed, or divided by zero.
  spec before = @checks
  for at, edit check in @checks {
    invariant every i in at..@checks.size { @checks[i] == before[i] }
    invariant every i in 0..at {
      @checks[i].tally.has_mismatch == before[i].tally.has_mismatch
    }

    if check.tally.verdict() is not none { continue }
    outcome = trial.outcome(check.subject)
    proof if is_prime(drawn.prime) { outcome_is_exact(trial, pair, drawn, check.subject, outcome) }
    check.tally.record(outcome)
  }
}

// Settles each open check whose sides differ in this trial, and gives them one witness to share.
fn Comparison.record_mismatches(edit self, pair: Pair, trial: Trial, take point: Point) {
  proved require if is_prime(point.prime) { trial.is_exact(pair, point) }
  claim @keeps_plan(old self) and @adds_witness_at(old self, point)
  claim if (old self).has_each_witness() { @has_each_witness() }
  claim if (old self).has_true_witnesses(pair) { @has_true_witnesses(pair) }
  claim every i, check in @checks {
    check.has_counted_only_mismatch((old @checks)[i], pair, trial, point)
  }

  var mismatches = List<Mismatch>()
  for at, edit check in @checks {
    invariant every i in at..@checks.size { @checks[i] == (old @checks)[i] }
    invariant every i in 0..at {
      @checks[i] == (old @checks)[i] or is_about(mismatches, @checks[i].subject)
    }

    invariant every mismatch in mismatches {
      has_check_without_mismatch(old @checks, mismatch.subject)
    }

    if check.tally.verdict() is not none { continue }
    proof if is_prime(point.prime) {
      outcome_is_exact(trial, pair, point, check.subject, trial.outcome(check.subject))
    }

    mismatch = trial.mismatch(check.subject) else continue
    proof if is_prime(point.prime) { mismatch_is_exact(trial, pair, point, mismatch, mismatch) }
    check.tally.record(:mismatched)
    mismatches.push(mismatch)
  }

  if not mismatches.is_empty() { @witnesses.push(Witness { point, mismatches }) }
}
