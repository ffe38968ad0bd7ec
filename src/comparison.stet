// Runs trials until the formulas, and each pair of named parts, have a verdict.
import parallel
import ./bounds
import ./divisibility { is_prime }
import ./evaluation { Point }
import ./matching { match_parts }
import ./pair { Mismatch, Pair, Subject, mismatch_is_exact }
import ./tally { ErrorBits, Tally, Verdict }
import ./witness { Witness }

pub data Check { subject: Subject, tally: Tally }

// The first check is of the whole formulas. All of the checks share each trial.
pub data Comparison { checks: List<Check>, witnesses: List<Witness> = [] }

spec fn Comparison.has_each_witness(self) -> Bool {
  every check in @checks {
    if check.tally.has_mismatch {
      any witness in @witnesses { is_about(witness.mismatches, check.subject) }
    }
  }
}

spec fn is_about(mismatches: [Mismatch], subject: Subject) -> Bool {
  any mismatch in mismatches { mismatch.subject == subject }
}

spec fn Comparison.has_true_witnesses(self, pair: Pair) -> Bool {
  every witness in @witnesses {
    if is_prime(witness.point.prime) { witness.is_true(pair) }
  }
}

pub fn compare(pair: Pair, wanted_bits: ErrorBits) -> Comparison {
  // Each difference has a witness. Every witness is true, and so it reproduces.
  claim result.has_each_witness() and result.has_true_witnesses(pair)

  // What's equal wherever both sides are defined is never called different.
  claim every check in result.checks {
    if check.tally.verdict() is some(:different) {
      any witness in result.witnesses {
        (first, second) = pair.exact_values(check.subject, witness.point.variables)
        first.differs_from(second) or not is_prime(witness.point.prime)
      }
    }
  }

  var comparison = plan(pair, match_parts(pair), wanted_bits)
  while comparison.checks.any(check => check.tally.verdict() is none) {
    invariant comparison.has_each_witness() and comparison.has_true_witnesses(pair)

    comparison.run_trial(pair, pair.random_point())
  }

  comparison
}

pub fn Check.verdict(self) -> Verdict { @tally.verdict() else panic("compare settles every check") }

pub fn Comparison.whole(self) -> read Check { @checks[0] }

pub fn Comparison.parts(self) -> [Check] { @checks[1..] }

fn plan(pair: Pair, parts: [Subject], wanted_bits: ErrorBits) -> Comparison {
  claim result.witnesses.is_empty() and result.has_each_witness()

  (first, second) =
    parallel.both_complete(() => bounds.measure(pair.first), () => bounds.measure(pair.second))
  checks = ([Subject.whole] + parts).map(subject => {
    extent = match subject {
      :whole => bounds.difference(first.whole, second.whole)
      :parts(i, j) => bounds.difference(first.parts[i], second.parts[j])
    }

    Check { subject, tally: Tally(extent, wanted_bits) }
  })

  Comparison { checks }
}

fn Comparison.run_trial(edit self, pair: Pair, take point: Point) {
  claim if (old self).has_each_witness() { @has_each_witness() }
  claim if (old self).has_true_witnesses(pair) { @has_true_witnesses(pair) }

  trial = pair.trial(point)
  var mismatches = List<Mismatch>()
  for at, edit check in @checks {
    invariant if is_prime(point.prime) {
      every mismatch in mismatches { mismatch.is_true(pair, point) }
    }

    invariant every i in at..@checks.size { @checks[i] == (old @checks)[i] }
    invariant every i in 0..at {
      @checks[i] == (old @checks)[i]
        or not @checks[i].tally.has_mismatch
        or is_about(mismatches, @checks[i].subject)
    }

    if check.tally.verdict() is not none { continue }
    check.tally.record(trial.outcome(check.subject))
    if trial.mismatch(check.subject) is some(mismatch) {
      proof if is_prime(point.prime) { mismatch_is_exact(trial, pair, point, mismatch, mismatch) }
      mismatches.push(mismatch)
    }
  }

  if not mismatches.is_empty() { @witnesses.push(Witness { point, mismatches }) }
}
