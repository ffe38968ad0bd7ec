// Chooses which named parts to compare: by name where that's shared, and otherwise by value.
import ./field { Natural }
import ./formula { Formula }
import ./pair { Pair, Subject }

// The values here only suggest pairs. Among many parts, some could agree by luck, so each pair then
// has to pass trials of its own.
pub fn match_parts(pair: Pair) -> List<Subject> {
  var forward = namesakes(pair.first, pair.second), backward = namesakes(pair.second, pair.first)
  if forward.is_empty() or backward.is_empty() { return [] }

  if forward.has(none) or backward.has(none) {
    (first, second) = pair.trial(pair.random_point()).part_numbers()
    match_by_value(edit forward, first, second)
    match_by_value(edit backward, second, first)
  }

  var subjects = List<Subject>()
  for i, partner in forward {
    if partner is some(j) { subjects.push(:parts(i, j)) }
  }

  for j, partner in backward {
    if partner is some(i) and forward[i] != j { subjects.push(:parts(i, j)) }
  }

  subjects
}

// Returns, for each part of a formula, the position of the other's part with the same name.
fn namesakes(formula: Formula, other: Formula) -> List<Size?> {
  positions = other.part_positions()
  formula.parts.map(name => positions.get(name))
}

// Gives each part that has no partner the earliest of the others that has its value.
fn match_by_value(edit partners: [Size?], values: [Natural?], others: [Natural?]) {
  var positions = Map<Natural, Size>()
  for position, other in reverse others {
    if other is some(value) { positions[value] = position }
  }

  for position, edit partner in partners {
    if partner is none and values[position] is some(value) { partner = positions.get(value) }
  }
}
