import random
import ./comparison { compare }
import ./model
import ./report { report }
import ./sources { sources_of }

pub fn read_all(report: Str, sources: Sources) -> List<Witness> {
  var witnesses = List<Witness>()
  read_each(report, sources, (witness, _) => witnesses.push(witness))
  witnesses
}

test "a report's witnesses read back as they were" (seed: u64) {
  var rng = random.new(seed)
  trees = List.filled_by(4, _ => model.random_tree(edit rng, 2).source())
  texts = sources_of("formula = {trees[0]}; {trees[1]}", "formula = {trees[2]}; {trees[3]}")
  pair = texts.pair()
  comparison = compare(pair, 128)
  expect read_all(report(pair, comparison), texts) == comparison.witnesses
}

test "a mismatch between parts with different names reads back" {
  texts = sources_of("u = 1; v = 2; 0", "v = 3; w = 4; 0")
  pair = texts.pair()
  mismatch = Mismatch { subject: :parts(0, 1), first: 1, second: 4 }
  witness = Witness {
    point: Point { prime: i128.max_value(), variables: Map() },
    mismatches: [mismatch],
  }

  expect witness.reproduces(pair)
  expect read_all(witness.describe(pair), texts) == [witness]
}

test "a witness's names may be in another encoding" {
  texts = sources_of("\u{e9} = \u{3a9}; 0", "\u{e9} = 0; 0")
  entries = "  \u{2126} = 5\n  part e\u{301}: 5 != 0"
  expect read_all("{heading}{i128.max_value()}\n{entries}", texts)[0].reproduces(texts.pair())
}

fn read_lines(lines: Str, prime: i128 = i128.max_value()) -> List<Witness> {
  read_all("{heading}{prime}\n{lines}", sources_of("1/x", "x"))
}

test "a damaged witness is refused" {
  expect read_lines("", each(7, -7, 1 << 126, (1 << 126) + 3)) fails Damage {
    line: 1,
    problem: :bad_prime,
  }

  expect read_lines(
    each("  x = -1", "  x = {i128.max_value()}", "  formula: 1 != two")
  ) fails Damage { line: 2, problem: :bad_number }
  expect read_lines(each("  x", "  formula: 1", "  what: 1 != 2")) fails Damage {
    line: 2,
    problem: :bad_line,
  }

  expect read_lines("  part u: 1 != 2") fails Damage { line: 2, problem: :unknown_part }
  expect read_all("{heading}many", sources_of("x", "x")) fails Damage {
    line: 1,
    problem: :bad_prime,
  }

  expect read_lines("  x = 1\n  x = 2") fails Damage { line: 3, problem: :repeated_variable }
  expect read_lines("  formula: 1 != 2") fails Damage { line: 1, problem: :missing_variable }
  expect read_lines("  x = 1") fails Damage { line: 1, problem: :no_mismatch }
}

test "only the exact values of a real mismatch reproduce" {
  pair = sources_of("1/x", "x").pair()
  half: i128 = 1 << 126
  expect read_lines("  x = 2\n  formula: {half} != 2")[0].reproduces(pair)
  expect not read_lines("  x = 2\n  formula: {half} != 3")[0].reproduces(pair)
  expect not read_lines("  x = 1\n  formula: 1 != 1")[0].reproduces(pair)
  expect not read_lines("  x = 0\n  formula: 1 != 0")[0].reproduces(pair)
}

test "counters come first, with their true values, and read back even if one is named `for`" {
  (name, other) = each(("for", "x"), ("n", "for"))
  texts = sources_of("{name} + \u{e9}", other)
  witness = Witness {
    combination: [Counter { name: "\u{e9}", value: 9 }, Counter { name, value: -2 }],
    point: Point { prime: i128.max_value(), variables: Map.of_pairs([(other, 5)]) },
    mismatches: [Mismatch { subject: :whole, first: 7, second: 5 }],
  }

  text = witness.describe(texts.pair(witness.combination))
  expect text.ends_with(
    "7\n  for \u{e9} = 9\n  for {name} = -2\n  {other} = 5\n  formula: 7 != 5\n"
  )
  expect read_all(each(text, unicode.nfd(text)), texts) == [witness]
}

test "a damaged counter is refused" {
  expect read_lines("  for x = " + each("", "1.5", "two", "1".repeat(19))) fails Damage {
    line: 2,
    problem: :bad_counter,
  }

  expect read_lines("  for x = 1\n" + each("  for x = 1", "  x = 1")) fails Damage {
    line: 3,
    problem: :repeated_variable,
  }
}
