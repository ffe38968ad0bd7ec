// Words a comparison for the user.
import ./bounds { Amount, huge }
import ./comparison { Check, Comparison }
import ./counters { Ranges }
import ./formula { Formula }
import ./pair { Pair, Subject }
import ./sweep { Sweep }
import ./tally { Verdict, max_discards_in_a_row }

pub fn report(pair: Pair, comparison: Comparison) -> Text {
  var text = summary(comparison.whole())
  text.add(lone_variables("first", pair, pair.first, pair.second))
  text.add(lone_variables("second", pair, pair.second, pair.first))

  checks = comparison.parts()
  subjects = checks.map(check => check.subject)
  text.add(parts(pair, subjects, index => part_verdict(checks[index].verdict())))
  for witness in comparison.witnesses { text.add("\n{witness.describe(pair)}") }
  text
}

// The pair may be from any combination, since only its names are used.
pub fn sweep_report(pair: Pair, ranges: Ranges, sweep: Sweep) -> Text {
  var text = sweep_summary(ranges, sweep)
  text.add(lone_variables("first", pair, pair.first, pair.second))
  text.add(lone_variables("second", pair, pair.second, pair.first))
  text.add(parts(pair, sweep.parts, index => {
    subject = sweep.parts[index]
    part_verdict(sweep.verdict(subject), first_at(sweep, subject))
  }))

  for witness in sweep.witnesses { text.add("\n{witness.describe(pair)}") }
  text
}

fn summary(check: Check) -> Text {
  (agreed, discarded) = (check.tally.agreed, check.tally.discarded)
  differed = Int(check.verdict() is :different)
  extent = check.tally.extent
  """
    {headline(check.verdict())}
    Trials: {agreed} agreed, {differed} differed, {discarded} discarded for dividing by zero
    Bounds on the difference: degree {amount(extent.degree)}, coefficient bits {amount(extent.bits)}

    """
}

fn headline(verdict: Verdict) -> Text {
  match verdict {
    :different => "Different."
    :probably_equal(bits) =>
      "Probably equal, but not proven: the chance of error is at most 2^-{bits}."
    :undefined => "Undecided: {max_discards_in_a_row} trials in a row divided by zero."
    :too_large => "Undecided: the formulas are too large to bound the chance of error."
  }
}

fn sweep_summary(ranges: Ranges, sweep: Sweep) -> Text {
  (equal, different, undecided) =
    (sweep.counts.equal, sweep.counts.different, sweep.counts.undecided)
  """
    {sweep_headline(sweep.verdict(:whole), ranges, first_at(sweep, :whole))}
    Combinations: {equal} probably equal, {different} different, {undecided} undecided

    """
}

fn sweep_headline(verdict: Verdict, ranges: Ranges, place: Str) -> Text {
  match verdict {
    :different => "Different{place}."
    :probably_equal(bits) => "Probably equal for {ranges.describe()}, but not proven: "
      + "the chance of error is at most 2^-{bits}."
    :undefined => "Undecided{place} (divides by zero)."
    :too_large => "Undecided{place} (too large)."
  }
}

fn first_at(sweep: Sweep, subject: Subject) -> Text {
  finding = sweep.findings.get(subject) else return ""
  ", first at {counters.describe(finding.combination)}"
}

fn amount(bound: Amount) -> Text {
  if bound == huge { "too large" } else { "{bound}" }
}

// Lists the variables and counters that the other formula lacks, since they're often misspelled.
fn lone_variables(side: Str, pair: Pair, formula: Formula, other: Formula) -> Text {
  // It usually lacks none, and this shows that without looking each variable up.
  if other.variables.size == pair.variables.size
      and formula.counters.all(counter => other.has_counter(counter.name)) {
    return ""
  }

  var known = Set.of(other.variables)
  for counter in other.counters { known.add(counter.name) }
  var names = formula.variables_and_counters()
  names.retain(name => not known.has(name))
  "Variables only in the {side} formula: {names.join(", ")}\n"
}

// `verdict_at` words the verdict on the subject that has an index.
fn parts(pair: Pair, subjects: [Subject], verdict_at: fn(Size) -> Text) -> Text {
  if pair.first.parts.is_empty() and pair.second.parts.is_empty() { return "" }

  var text = "\nNamed parts:\n"
  var checked_first = Set<Size>(), checked_second = Set<Size>()
  for index, subject in subjects {
    :parts(first, second) = subject else panic("only the first check is of the formulas")
    checked_first.add(first)
    checked_second.add(second)
    text.add("  {pair.parts_label(first, second)}: {verdict_at(index)}\n")
  }

  text
    + lone_parts("first", pair.first, checked_first)
    + lone_parts("second", pair.second, checked_second)
}

fn part_verdict(verdict: Verdict, place: Str = "") -> Text {
  match verdict {
    :different => "different{place}"
    :probably_equal(bits) => "probably equal (chance of error at most 2^-{bits})"
    :undefined => "undecided{place} (divides by zero)"
    :too_large => "undecided{place} (too large)"
  }
}

fn lone_parts(side: Str, formula: Formula, checked: Set<Size>) -> Text {
  var text = ""
  for position, name in formula.parts {
    if not checked.has(position) { text.add("  {name}: only in the {side} formula\n") }
  }

  text
}
