// The terms that sweep.stet's claims use. None of this is in the built program.
part of sweep

// Of a finished sweep.

spec fn Sweep.calls_equal(self, subject: Subject) -> Bool {
  (subject is :whole or @parts.has(subject)) and @verdict(subject) is :probably_equal(_)
}

// The subject was compared at this combination, and was probably equal with the wanted chance.
spec fn has_passed(subject: Subject, combination: Combination, wanted_bits: ErrorBits) -> Bool {
  any compare_at(combination: compared) returned comparison {
    compared == combination and has_probably_equal_check(comparison.checks, subject, wanted_bits)
  }
}

spec fn has_probably_equal_check(
  checks: [Check],
  subject: Subject,
  wanted_bits: ErrorBits,
) -> Bool {
  any check in checks {
    check.subject == subject
      and check.tally.verdict() is some(:probably_equal(bits))
      and bits >= wanted_bits
  }
}

// Each finding is the verdict that a comparison reached at the combination that the finding names.
spec fn Sweep.findings_match_comparisons(self, ranges: Ranges) -> Bool {
  every subject, finding in @findings {
    ranges.has(finding.combination) and any compare_at(combination: compared) returned comparison {
      compared == finding.combination
        and has_check_with_verdict(comparison.checks, subject, finding.verdict)
    }
  }
}

spec fn has_check_with_verdict(checks: [Check], subject: Subject, verdict: Verdict) -> Bool {
  any check in checks {
    check.subject == subject and check.tally.verdict() == verdict
  }
}

spec fn Sweep.has_each_witness(self) -> Bool {
  every subject, finding in @findings {
    if finding.verdict is :different {
      any witness in @witnesses {
        witness.combination == finding.combination and is_about(witness.mismatches, subject)
      }
    }
  }
}

spec fn is_right_at_its_combination(witness: Witness) -> Bool {
  any Sources.pair(_, parsed_at) returned pair {
    parsed_at == witness.combination
      and (not is_prime(witness.point.prime) or witness.is_true(pair))
      and prefers_easy_points(witness, pair)
  }
}

// Of recording one combination.

// The witness is the one that was found, though perhaps with fewer of its mismatches.
spec fn is_trimmed_from(witness: Witness, found: Witness) -> Bool {
  identical(witness.point, found.point)
    and every mismatch in witness.mismatches { found.mismatches.has(mismatch) }
}

// A finding is only ever replaced by a more serious one, which is one of the checks' verdicts.
spec fn Sweep.follows(self, earlier: Sweep, combination: Combination, checks: [Check]) -> Bool {
  every subject: Subject {
    @findings.get(subject) == earlier.findings.get(subject)
      or (@findings.get(subject) is some(finding)
        and finding.combination == combination
        and seriousness(finding.verdict) > seriousness(earlier.verdict(subject))
        and has_check_with_verdict(checks, subject, finding.verdict))
  }
}

// No check's verdict is more serious than its subject's finding.
spec fn Sweep.covers(self, checks: [Check]) -> Bool {
  every check in checks {
    check.tally.verdict() is some(verdict)
      and seriousness(verdict) <= seriousness(@verdict(check.subject))
  }
}
