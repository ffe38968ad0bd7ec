// Compares the formulas at every combination of the counters' values, and sums up the verdicts.
//
// Formulas that differ do so at some one combination, and are only called probably equal if they
// pass there. So the chance of error is at most that combination's, however many others there are.
import ./comparison {
  Check, Comparison, compare_parts, has_earned_counts, is_about, prefers_easy_points,
}
import ./counters { Combination, Counter, Ranges }
import ./divisibility { is_prime }
import ./matching { match_parts_throughout }
import ./pair { Subject }
import ./sources { Sources }
import ./tally { ErrorBits, Verdict }
import ./witness { Witness }

part proofs/sweep

// A subject's most serious verdict, and the first combination that had one as serious.
pub data Finding { verdict: Verdict, combination: Combination }

// How many combinations gave the whole formulas each verdict.
pub data Counts { equal: Int = 0, different: Int = 0, undecided: Int = 0 }

pub data Sweep {
  wanted_bits: ErrorBits,
  parts: List<Subject>,
  findings: Map<Subject, Finding> = Map(),  // What's probably equal throughout has none.
  counts: Counts = Counts {},
  witnesses: List<Witness> = [],
}

pub fn sweep(sources: Sources, ranges: Ranges, wanted_bits: ErrorBits) -> Sweep {
  // What's called probably equal has passed at every combination, with the chance that was wanted.
  claim if succeeds {
    result.wanted_bits == wanted_bits and every subject: Subject {
      every combination: Combination {
        if result.calls_equal(subject) and ranges.has(combination) {
          has_passed(subject, combination, wanted_bits)
        }
      }
    }
  }

  // Any other verdict is the one that was reached at the combination that it names.
  claim if succeeds { result.findings_match_comparisons(ranges) }

  // Each difference has a witness at the combination that it names. Every witness is true of the
  // formulas as they're parsed at its own combination, and so it reproduces. If an easy point
  // shows one of its differences there, it's at the first such point.
  claim if succeeds {
    result.has_each_witness() and every witness in result.witnesses {
      ranges.has(witness.combination) and is_right_at_its_combination(witness)
    }
  }

  // A refused exponent is reported now, and not after a minute of trials.
  for position in 0..ranges.combination_count { _ = sources.pair(ranges.combination(position)) }

  var summary = Sweep { wanted_bits, parts: match_parts_throughout(sources, ranges) }
  for position in 0..ranges.combination_count {
    invariant every subject: Subject {
      every earlier: Combination {
        if summary.calls_equal(subject)
            and ranges.has(earlier)
            and ranges.position_of(earlier) < position {
          has_passed(subject, earlier, wanted_bits)
        }
      }
    }

    invariant every witness in summary.witnesses {
      ranges.has(witness.combination) and is_right_at_its_combination(witness)
    }

    combination = ranges.combination(position)
    summary.record(combination, compare_at(sources, combination, summary.parts, wanted_bits))
  }

  summary
}

pub fn Sweep.verdict(self, subject: Subject) -> Verdict {
  @findings.get(subject)?.verdict else :probably_equal(@wanted_bits)
}

fn compare_at(
  sources: Sources,
  combination: [Counter],
  parts: [Subject],
  wanted_bits: ErrorBits,
) -> Comparison {
  claim if succeeds {
    result.has_subjects(parts)
      and result.has_each_witness()
      and last Sources.pair(_, parsed_at) returned pair
      and parsed_at == combination
      and result.is_planned(pair, wanted_bits)
      and result.has_true_witnesses(pair)
      and result.has_easy_witnesses(pair)
      and has_earned_counts(result.checks, pair)
  }

  compare_parts(sources.pair(combination), parts, wanted_bits)
}

fn Sweep.record(edit self, combination: Combination, comparison: Comparison) {
  claim @wanted_bits == old @wanted_bits and @parts == old @parts
  claim @follows(old self, combination, comparison.checks) and @covers(comparison.checks)
  claim if (old self).has_each_witness() and comparison.has_each_witness() { @has_each_witness() }
  claim every witness in @witnesses {
    any earlier in old @witnesses { identical(earlier, witness) }
      or (witness.combination == combination
        and any found in comparison.witnesses { is_trimmed_from(witness, found) })
  }

  // The witnesses go first, while the findings still say what has differed before.
  @witnesses.append(@new_witnesses(combination, comparison.witnesses))
  @record_findings(combination, comparison.checks)
  @counts.add(comparison.whole().verdict())
}

// Keeps just the mismatches of subjects that haven't differed before.
fn Sweep.new_witnesses(self, combination: Combination, witnesses: [Witness]) -> List<Witness> {
  claim every witness in result {
    witness.combination == combination
      and any found in witnesses { is_trimmed_from(witness, found) }
  }

  claim every found in witnesses {
    every mismatch in found.mismatches {
      @verdict(mismatch.subject) is :different
        or any witness in result { is_about(witness.mismatches, mismatch.subject) }
    }
  }

  var kept = List<Witness>()
  for witness in witnesses {
    mismatches = witness.mismatches.filter(mismatch => @verdict(mismatch.subject) is not :different)
    if not mismatches.is_empty() {
      kept.push(Witness { combination, point: witness.point, mismatches })
    }
  }

  kept
}

fn Sweep.record_findings(edit self, combination: Combination, checks: [Check]) {
  claim @follows(old self, combination, checks) and @covers(checks)

  for at, check in checks {
    invariant @follows(old self, combination, checks) and @covers(checks[..at])

    if seriousness(check.verdict()) > seriousness(@verdict(check.subject)) {
      @findings[check.subject] = Finding { verdict: check.verdict(), combination }
    }
  }
}

table seriousness(verdict: Verdict) -> Int {
  :probably_equal(_)       => 0
  :undefined or :too_large => 1
  :different               => 2
}

fn Counts.add(edit self, verdict: Verdict) {
  match verdict {
    :probably_equal(_) => @equal += 1
    :different => @different += 1
    :undefined | :too_large => @undecided += 1
  }
}
