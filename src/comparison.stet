// Runs trials until the formulas, and each pair of named parts, have a verdict.
import parallel
import ./bounds
import ./evaluation { Point }
import ./matching { match_parts }
import ./pair { Mismatch, Pair, Subject }
import ./tally { ErrorBits, Tally, Verdict }
import ./witness { Witness }

pub data Check { subject: Subject, tally: Tally }

// The first check is of the whole formulas. All of the checks share each trial.
pub data Comparison { checks: List<Check>, witnesses: List<Witness> = [] }

pub fn compare(pair: Pair, wanted_bits: ErrorBits) -> Comparison {
  var comparison = plan(pair, match_parts(pair), wanted_bits)
  while comparison.checks.any(check => check.tally.verdict() is none) {
    comparison.run_trial(pair, pair.random_point())
  }

  comparison
}

pub fn Check.verdict(self) -> Verdict { @tally.verdict() else panic("compare settles every check") }

pub fn Comparison.whole(self) -> read Check { @checks[0] }

pub fn Comparison.parts(self) -> [Check] { @checks[1..] }

fn plan(pair: Pair, parts: [Subject], wanted_bits: ErrorBits) -> Comparison {
  (first, second) =
    parallel.both_complete(() => bounds.measure(pair.first), () => bounds.measure(pair.second))
  checks = ([Subject.whole] + parts).map(subject => {
    extent = match subject {
      :whole => bounds.difference(first.whole, second.whole)
      :parts(i, j) => bounds.difference(first.parts[i], second.parts[j])
    }

    Check { subject, tally: Tally(extent, wanted_bits) }
  })

  Comparison { checks }
}

fn Comparison.run_trial(edit self, pair: Pair, take point: Point) {
  trial = pair.trial(point)
  var mismatches = List<Mismatch>()
  for edit check in @checks {
    if check.tally.verdict() is not none { continue }
    check.tally.record(trial.outcome(check.subject))
    if trial.mismatch(check.subject) is some(mismatch) { mismatches.push(mismatch) }
  }

  if not mismatches.is_empty() { @witnesses.push(Witness { point, mismatches }) }
}
