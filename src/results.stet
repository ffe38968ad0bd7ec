// Compares two files' formulas, with or without counters, and gathers all that a report says.
import ./comparison { compare }
import ./counters { Combination, Ranges }
import ./pair { Pair, Subject }
import ./sources { Sources }
import ./sweep { Counts, sweep }
import ./tally { ErrorBits, Tally, Verdict }
import ./witness { Witness }

pub data Conclusion {
  subject: Subject,
  verdict: Verdict,
  first_at: Combination = [],  // This is empty without counters, or if it's probably equal.
}

// What the verdict on the whole formulas rests on.
pub type Evidence = trials(Tally) | combinations(Ranges, Counts)

pub data Results {
  pair: Pair,                     // With counters, only its names hold for every combination.
  conclusions: List<Conclusion>,  // The first is about the whole formulas.
  evidence: Evidence,
  witnesses: List<Witness>,
}

pub fn Results.whole(self) -> read Conclusion { @conclusions[0] }

pub fn compare_sources(take sources: Sources, ranges: Ranges, wanted_bits: ErrorBits) -> Results {
  if ranges.items.is_empty() {
    compare_once(parse_and_free(sources), wanted_bits)
  } else {
    compare_throughout(sources, ranges, wanted_bits)
  }
}

// The text may be huge, and one comparison has no more use for it.
fn parse_and_free(take sources: Sources) -> Pair { sources.pair() }

fn compare_once(take pair: Pair, wanted_bits: ErrorBits) -> Results {
  comparison = compare(pair, wanted_bits)
  conclusions =
    comparison.checks.map(check => Conclusion { subject: check.subject, verdict: check.verdict() })
  evidence = Evidence.trials(comparison.whole().tally)
  Results { pair, conclusions, evidence, witnesses: comparison.witnesses }
}

fn compare_throughout(sources: Sources, ranges: Ranges, wanted_bits: ErrorBits) -> Results {
  sources.check_counters(ranges.combination(0))
  summary = sweep(sources, ranges, wanted_bits)
  conclusions = ([Subject.whole] + summary.parts).map(subject => Conclusion {
    subject,
    verdict: summary.verdict(subject),
    first_at: summary.findings.get(subject)?.combination else [],
  })

  Results {
    pair: sources.pair(ranges.combination(0)),
    conclusions,
    evidence: :combinations(ranges, summary.counts),
    witnesses: summary.witnesses,
  }
}
