// Words a comparison for the user.
import ./bounds { Amount, huge }
import ./comparison { Check, Comparison }
import ./formula { Formula }
import ./pair { Pair }
import ./tally { Verdict, max_discards_in_a_row }

pub fn report(pair: Pair, comparison: Comparison) -> Text {
  var text = summary(comparison.whole())
  text.add(lone_variables("first", pair, pair.second))
  text.add(lone_variables("second", pair, pair.first))
  text.add(parts(pair, comparison.parts()))
  for witness in comparison.witnesses { text.add("\n{witness.describe(pair)}") }
  text
}

fn summary(check: Check) -> Text {
  (agreed, discarded) = (check.tally.agreed, check.tally.discarded)
  differed = Int(check.verdict() is :different)
  extent = check.tally.extent
  """
    {headline(check.verdict())}
    Trials: {agreed} agreed, {differed} differed, {discarded} discarded for dividing by zero
    Bounds on the difference: degree {amount(extent.degree)}, coefficient bits {amount(extent.bits)}

    """
}

fn headline(verdict: Verdict) -> Text {
  match verdict {
    :different => "Different."
    :probably_equal(bits) =>
      "Probably equal, but not proven: the chance of error is at most 2^-{bits}."
    :undefined => "Undecided: {max_discards_in_a_row} trials in a row divided by zero."
    :too_large => "Undecided: the formulas are too large to bound the chance of error."
  }
}

fn amount(bound: Amount) -> Text {
  if bound == huge { "too large" } else { "{bound}" }
}

// Lists the variables that the other formula lacks, since they're often misspelled ones.
fn lone_variables(side: Str, pair: Pair, other: Formula) -> Text {
  if other.variables.size == pair.variables.size { return "" }

  names = pair.variables.difference(Set.of(other.variables)).keys().join(", ")
  "Variables only in the {side} formula: {names}\n"
}

fn parts(pair: Pair, checks: [Check]) -> Text {
  if pair.first.parts.is_empty() and pair.second.parts.is_empty() { return "" }

  var text = "\nNamed parts:\n"
  var checked_first = Set<Size>(), checked_second = Set<Size>()
  for check in checks {
    :parts(first, second) = check.subject else panic("only the first check is of the formulas")
    checked_first.add(first)
    checked_second.add(second)
    text.add("  {pair.parts_label(first, second)}: {part_verdict(check.verdict())}\n")
  }

  text
    + lone_parts("first", pair.first, checked_first)
    + lone_parts("second", pair.second, checked_second)
}

fn part_verdict(verdict: Verdict) -> Text {
  match verdict {
    :different => "different"
    :probably_equal(bits) => "probably equal (chance of error at most 2^-{bits})"
    :undefined => "undecided (divides by zero)"
    :too_large => "undecided (too large)"
  }
}

fn lone_parts(side: Str, formula: Formula, checked: Set<Size>) -> Text {
  var text = ""
  for position, name in formula.parts {
    if not checked.has(position) { text.add("  {name}: only in the {side} formula\n") }
  }

  text
}
