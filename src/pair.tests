import clock { FakeRandom }
import random
import ./helpers { read_all, report_on }
import ./saved_report { Damage }
import ./sources { sources_of }

// Returns the names that a file defines, the last of which is its formula's, and its text.
fn random_definitions(edit rng: random.Rng) -> (List<Text>, Text) {
  var names: List<Text> = ["u", "v", "w", "\u{e9}"]
  rng.shuffle(edit names)
  names.truncate(rng.between(1, 3))

  var definitions = List<Text>()
  for index, name in names {
    operand = if index == 0 { "x" } else { names[rng.below(index)] }
    definitions.push("{name} = {operand} {["+ n", "* n", "/ (n - 1)", "+ n/2"][rng.below(4)]}")
  }

  (names, definitions.join("\n"))
}

test "a name that both files define is compared, as if a `;` and that name ended its file" (
  seed: u64,
) {
  var rng = random.new(seed)
  (first_names, first) = random_definitions(edit rng)
  (second_names, second) = random_definitions(edit rng)
  range: Str? = each(none, some("n=1..2"))
  texts = sources_of(first + ["", ";", " # note"][rng.below(3)], second)
  text = with Random = FakeRandom { seed } { report_on(texts, range) }

  for name in first_names {
    if second_names.has(name) { expect not text.contains("  {name}: only in") }
  }

  // With no name, a formula can't be taken for a part.
  spelled_out = sources_of(
    spell_out(first, first_names, second_names),
    spell_out(second, second_names, first_names),
  )

  with Random = FakeRandom { seed } { expect text == report_on(spelled_out, range) }
  if text.contains("Witness") {
    expect read_all(text, texts).all(witness => witness.reproduces(texts.pair(witness.combination)))
  } else {
    expect read_all(text, texts) fails Damage { line: none, problem: :no_witness }
  }
}

fn spell_out(source: Str, names: [Text], other_names: [Text]) -> Text {
  name = names[names.size - 1]
  if other_names[..other_names.size - 1].has(name) { return "{source}; {name}" }
  source.replace("\n", ";").replace("{name} = ", "")
}
