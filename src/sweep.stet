// Compares the formulas at every combination of the counters' values, and sums up the verdicts.
//
// Formulas that differ do so at some one combination, and are only called probably equal if they
// pass there. So the chance of error is at most that combination's, however many others there are.
import ./comparison { Check, Comparison, compare_parts }
import ./counters { Combination, Counter, Ranges }
import ./matching { match_parts_throughout }
import ./pair { Subject }
import ./sources { Sources }
import ./tally { ErrorBits, Verdict }
import ./witness { Witness }

// A subject's most serious verdict, and the first combination that had one as serious.
pub data Finding { verdict: Verdict, combination: Combination }

// How many combinations gave the whole formulas each verdict.
pub data Counts { equal: Int = 0, different: Int = 0, undecided: Int = 0 }

pub data Sweep {
  wanted_bits: ErrorBits,
  parts: List<Subject>,
  findings: Map<Subject, Finding> = Map(),  // What's probably equal throughout has none.
  counts: Counts = Counts {},
  witnesses: List<Witness> = [],
}

pub fn sweep(sources: Sources, ranges: Ranges, wanted_bits: ErrorBits) -> Sweep {
  // A refused exponent is reported now, and not after a minute of trials.
  for position in 0..ranges.combination_count { _ = sources.pair(ranges.combination(position)) }

  var summary = Sweep { wanted_bits, parts: match_parts_throughout(sources, ranges) }
  for position in 0..ranges.combination_count {
    combination = ranges.combination(position)
    summary.record(combination, compare_at(sources, combination, summary.parts, wanted_bits))
  }

  summary
}

pub fn Sweep.verdict(self, subject: Subject) -> Verdict {
  @findings.get(subject)?.verdict else :probably_equal(@wanted_bits)
}

fn compare_at(
  sources: Sources,
  combination: [Counter],
  parts: [Subject],
  wanted_bits: ErrorBits,
) -> Comparison {
  compare_parts(sources.pair(combination), parts, wanted_bits)
}

fn Sweep.record(edit self, combination: Combination, comparison: Comparison) {
  // The witnesses go first, while the findings still say what has differed before.
  for witness in comparison.witnesses {
    mismatches = witness.mismatches.filter(mismatch => @verdict(mismatch.subject) is not :different)
    if not mismatches.is_empty() {
      @witnesses.push(Witness { combination, point: witness.point, mismatches })
    }
  }

  for check in comparison.checks {
    if seriousness(check.verdict()) > seriousness(@verdict(check.subject)) {
      @findings[check.subject] = Finding { verdict: check.verdict(), combination }
    }
  }

  @counts.add(comparison.whole().verdict())
}

table seriousness(verdict: Verdict) -> Int {
  :probably_equal(_)       => 0
  :undefined or :too_large => 1
  :different               => 2
}

fn Counts.add(edit self, verdict: Verdict) {
  match verdict {
    :probably_equal(_) => @equal += 1
    :different => @different += 1
    :undefined | :too_large => @undecided += 1
  }
}
