// Chooses which named parts to compare: by name where that's shared, and otherwise by value.
import ./counters { Ranges }
import ./field { Natural }
import ./formula { Formula }
import ./pair { Pair, Subject }
import ./sources { Sources }

// A number for each part of each formula. Parts with the same number match, and one with no number
// matches nothing.
type Labels = (List<Natural?>, List<Natural?>)

// The values here only suggest pairs. Among many parts, some could agree by luck, so each pair then
// has to pass trials of its own.
pub fn match_parts(pair: Pair) -> List<Subject> { match_by(pair, () => random_values(pair)) }

// Here two parts match if, at every combination, they have the same value or both divide by zero.
pub fn match_parts_throughout(sources: Sources, ranges: Ranges) -> List<Subject> {
  pair = sources.pair(ranges.combination(0))
  match_by(pair, () => {
    var labels = random_values(pair)
    for position in 1..ranges.combination_count {
      labels = refine(labels, random_values(sources.pair(ranges.combination(position))))
    }

    labels
  })
}

fn random_values(pair: Pair) -> Labels { pair.trial(pair.random_point()).part_numbers() }

// Gives two parts the same new label just if they had the same label and have the same value. A
// part gets its first label when it first has a value.
fn refine(labels: Labels, values: Labels) -> Labels {
  var groups = Map<(Natural?, Natural?), Natural>()
  (relabel(labels.0, values.0, edit groups), relabel(labels.1, values.1, edit groups))
}

fn relabel(
  labels: [Natural?],
  values: [Natural?],
  edit groups: Map<(Natural?, Natural?), Natural>,
) -> List<Natural?> {
  List.filled_by(labels.size, index => {
    if labels[index] is none and values[index] is none { return none }
    some(groups.get_or_insert((labels[index], values[index]), groups.size))
  })
}

// The labels are only worked out if a part has no namesake.
fn match_by<E>(pair: Pair, labels: fn() -> Labels fails E) -> List<Subject> {
  var forward = namesakes(pair.first, pair.second), backward = namesakes(pair.second, pair.first)
  if forward.is_empty() or backward.is_empty() { return [] }

  if forward.has(none) or backward.has(none) {
    (first, second) = labels()
    match_by_value(edit forward, first, second)
    match_by_value(edit backward, second, first)
  }

  var subjects = List<Subject>()
  for i, partner in forward {
    if partner is some(j) { subjects.push(:parts(i, j)) }
  }

  for j, partner in backward {
    if partner is some(i) and forward[i] != j { subjects.push(:parts(i, j)) }
  }

  subjects
}

// Returns, for each part of a formula, the position of the other's part with the same name.
fn namesakes(formula: Formula, other: Formula) -> List<Size?> {
  positions = other.part_positions()
  formula.parts.map(name => positions.get(name))
}

// Gives each part that has no partner the earliest of the others that has its value.
fn match_by_value(edit partners: [Size?], values: [Natural?], others: [Natural?]) {
  var positions = Map<Natural, Size>()
  for position, other in reverse others {
    if other is some(value) { positions[value] = position }
  }

  for position, edit partner in partners {
    if partner is none and values[position] is some(value) { partner = positions.get(value) }
  }
}
