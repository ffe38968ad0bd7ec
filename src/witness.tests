import random
import ./comparison { compare }
import ./model
import ./parser { parse }
import ./report { report }

test "a report's witnesses read back as they were" (seed: u64) {
  var rng = random.new(seed)
  sources = List.filled_by(4, _ => model.random_tree(edit rng, 2).source())
  pair = Pair(
    parse("formula = {sources[0]}; {sources[1]}"),
    parse("formula = {sources[2]}; {sources[3]}"),
  )
  comparison = compare(pair, 128)
  expect read_all(report(pair, comparison), pair) == comparison.witnesses
}

test "a mismatch between parts with different names reads back" {
  pair = Pair(parse("u = 1; v = 2; 0"), parse("v = 3; w = 4; 0"))
  mismatch = Mismatch { subject: :parts(0, 1), first: 1, second: 4 }
  witness = Witness {
    point: Point { prime: i128.max_value(), variables: Map() },
    mismatches: [mismatch],
  }

  expect witness.reproduces(pair)
  expect read_all(witness.describe(pair), pair) == [witness]
}

test "a witness's names may be in another encoding" {
  pair = Pair(parse("\u{e9} = \u{3a9}; 0"), parse("\u{e9} = 0; 0"))
  entries = "  \u{2126} = 5\n  part e\u{301}: 5 != 0"
  expect read_all("{heading}{i128.max_value()}\n{entries}", pair)[0].reproduces(pair)
}

fn read_lines(lines: Str, prime: i128 = i128.max_value()) -> List<Witness> {
  read_all("{heading}{prime}\n{lines}", Pair(parse("1/x"), parse("x")))
}

test "a damaged witness is refused" {
  expect read_lines("", each(7, -7, 1 << 126, (1 << 126) + 3)) fails Damage {
    line: 1,
    problem: :bad_prime,
  }

  expect read_lines(
    each("  x = -1", "  x = {i128.max_value()}", "  formula: 1 != two")
  ) fails Damage { line: 2, problem: :bad_number }
  expect read_lines(each("  x", "  formula: 1", "  what: 1 != 2")) fails Damage {
    line: 2,
    problem: :bad_line,
  }

  expect read_lines("  part u: 1 != 2") fails Damage { line: 2, problem: :unknown_part }
  expect read_all("{heading}many", Pair(parse("x"), parse("x"))) fails Damage {
    line: 1,
    problem: :bad_prime,
  }

  expect read_lines("  x = 1\n  x = 2") fails Damage { line: 3, problem: :repeated_variable }
  expect read_lines("  formula: 1 != 2") fails Damage { line: 1, problem: :missing_variable }
  expect read_lines("  x = 1") fails Damage { line: 1, problem: :no_mismatch }
}

test "only the exact values of a real mismatch reproduce" {
  pair = Pair(parse("1/x"), parse("x"))
  half: i128 = 1 << 126
  expect read_lines("  x = 2\n  formula: {half} != 2")[0].reproduces(pair)
  expect not read_lines("  x = 2\n  formula: {half} != 3")[0].reproduces(pair)
  expect not read_lines("  x = 1\n  formula: 1 != 1")[0].reproduces(pair)
  expect not read_lines("  x = 0\n  formula: 1 != 0")[0].reproduces(pair)
}
