// Words the results of a comparison for the user.
import ./bounds { Amount, huge }
import ./counters
import ./formula { Formula }
import ./pair { Pair }
import ./results { Conclusion, Evidence, Results }
import ./tally { max_discards_in_a_row }
import ./wording { after_label, capitalized, indent }

pub fn report(results: Results) -> Text {
  pair = results.pair
  var text = "{headline(results.whole(), results.evidence)}\n{statistics(results.evidence)}"
  text.add(lone_variables("first", pair, pair.first, pair.second))
  text.add(lone_variables("second", pair, pair.second, pair.first))
  text.add(named_parts(pair, results.conclusions))
  for witness in results.witnesses { text.add("\n{witness.describe(pair)}") }
  text
}

// This is how a part's line words a conclusion.
fn phrase(conclusion: Conclusion) -> Text {
  at = conclusion.first_at
  place = if at.is_empty() { "" } else { "{wording.first_at}{counters.describe(at)}" }
  match conclusion.verdict {
    :different => "{wording.different}{place}"
    :probably_equal(bits) => "probably equal (chance of error at most 2^-{bits})"
    :undefined => "undecided{place} (divides by zero)"
    :too_large => "undecided{place} (too large)"
  }
}

// The first line is that phrase as a sentence, unless there's more to say of the whole formulas.
fn headline(whole: Conclusion, evidence: Evidence) -> Text {
  match whole.verdict {
    :probably_equal(bits) => {
      scope = if evidence is :combinations(ranges, _) { " for {ranges.describe()}" } else { "" }
      "Probably equal{scope}, but not proven: the chance of error is at most 2^-{bits}."
    }
    :undefined if evidence is :trials(_) =>
      "Undecided: {max_discards_in_a_row} trials in a row divided by zero."
    :too_large if evidence is :trials(_) =>
      "Undecided: the formulas are too large to bound the chance of error."
    :different | :undefined | :too_large => "{capitalized(phrase(whole))}."
  }
}

fn statistics(evidence: Evidence) -> Text {
  match evidence {
    :trials(tally) => {
      (agreed, differed, discarded) = (tally.agreed, Int(tally.has_mismatch), tally.discarded)
      (degree, bits) = (amount(tally.extent.degree), amount(tally.extent.bits))
      "Trials: {agreed} agreed, {differed} differed, {discarded} discarded for dividing by zero\n"
        + "Bounds on the difference: degree {degree}, coefficient bits {bits}\n"
    }
    :combinations(_, counts) => {
      (equal, different, undecided) = (counts.equal, counts.different, counts.undecided)
      "Combinations: {equal} probably equal, {different} different, {undecided} undecided\n"
    }
  }
}

fn amount(bound: Amount) -> Text {
  if bound == huge { "too large" } else { "{bound}" }
}

// Lists the variables and counters that the other formula lacks, since they're often misspelled.
fn lone_variables(side: Str, pair: Pair, formula: Formula, other: Formula) -> Text {
  // It usually lacks none, and this shows that without looking each variable up.
  if other.variables.size == pair.variables.size
      and formula.counters.all(counter => other.has_counter(counter.name)) {
    return ""
  }

  known = Set.of(other.variables_and_counters())
  names = formula.variables_and_counters().filter(name => not known.has(name))
  "Variables only in the {side} formula: {names.join(", ")}\n"
}

// Lists the conclusions that are about parts, and then the parts that weren't compared.
fn named_parts(pair: Pair, conclusions: [Conclusion]) -> Text {
  if pair.first.parts.is_empty() and pair.second.parts.is_empty() { return "" }

  var text = "\n{wording.parts_heading}\n"
  var checked_first = Set<Size>(), checked_second = Set<Size>()
  for conclusion in conclusions {
    if conclusion.subject is :parts(first, second) {
      checked_first.add(first)
      checked_second.add(second)
      text.add("{indent}{pair.parts_label(first, second)}{after_label}{phrase(conclusion)}\n")
    }
  }

  text
    + lone_parts("first", pair.first, checked_first)
    + lone_parts("second", pair.second, checked_second)
}

fn lone_parts(side: Str, formula: Formula, checked: Set<Size>) -> Text {
  var text = ""
  for position, name in formula.parts {
    if not checked.has(position) {
      text.add("{indent}{name}{after_label}only in the {side} formula\n")
    }
  }

  text
}
