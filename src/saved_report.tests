import random
import ./counters { Ranges }
import ./helpers { read_all, report_on }
import ./model
import ./report { report }
import ./results { compare_sources }
import ./sources { sources_of }

// The wording is spelled out here, since reports that were saved earlier have to replay.
const heading = "Witness modulo the prime "

test "a report's witnesses read back as they were" (seed: u64) {
  var rng = random.new(seed)
  trees = List.filled_by(4, _ => model.random_tree(edit rng, 2).source())
  texts = sources_of("formula = {trees[0]}; {trees[1]}", "formula = {trees[2]}; {trees[3]}")
  results = compare_sources(texts, Ranges(), 128)
  if results.witnesses.is_empty() {
    expect read_all(report(results), texts) fails Damage { line: none, problem: :no_witness }
  } else {
    expect read_all(report(results), texts) == results.witnesses
  }
}

test "a mismatch between parts with different names reads back" {
  texts = sources_of("u = 1; v = 2; 0", "v = 3; w = 4; 0")
  pair = texts.pair()
  mismatch = Mismatch { subject: :parts(0, 1), first: 1, second: 4 }
  witness = Witness {
    point: Point { prime: i128.max_value(), variables: Map() },
    mismatches: [mismatch],
  }

  expect witness.reproduces(pair)
  expect read_all(witness.describe(pair), texts) == [witness]
}

test "a witness's names may be in another encoding" {
  texts = sources_of("\u{e9} = \u{3a9}; 0", "\u{e9} = 0; 0")
  entries = "  \u{2126} = 5\n  part e\u{301}: 5 != 0"
  expect read_all("{heading}{i128.max_value()}\n{entries}", texts)[0].reproduces(texts.pair())
}

fn read_lines(lines: Str, prime: i128 = i128.max_value()) -> List<Witness> {
  read_all("{heading}{prime}\n{lines}", sources_of("1/x", "x"))
}

test "a damaged witness is refused" {
  expect read_lines("", each(7, -7, 1 << 126, (1 << 126) + 3)) fails Damage {
    line: 1,
    problem: :bad_prime,
  }

  expect read_lines(
    each("  x = -1", "  x = {i128.max_value()}", "  formula: 1 != two")
  ) fails Damage { line: 2, problem: :bad_number }
  expect read_lines(each("  x", "  formula: 1", "  what: 1 != 2")) fails Damage {
    line: 2,
    problem: :bad_line,
  }

  expect read_lines("  part u: 1 != 2") fails Damage { line: 2, problem: :unknown_part }
  expect read_all("{heading}many", sources_of("x", "x")) fails Damage {
    line: 1,
    problem: :bad_prime,
  }

  expect read_lines("  x = 1\n  x = 2") fails Damage { line: 3, problem: :repeated_variable }
  expect read_lines("  formula: 1 != 2") fails Damage { line: 1, problem: :missing_variable }
  expect read_lines("  x = 1") fails Damage { line: 1, problem: :no_mismatch }
}

test "only the exact values of a real mismatch reproduce" {
  pair = sources_of("1/x", "x").pair()
  half: i128 = 1 << 126
  expect read_lines("  x = 2\n  formula: {half} != 2")[0].reproduces(pair)
  expect not read_lines("  x = 2\n  formula: {half} != 3")[0].reproduces(pair)
  expect not read_lines("  x = 1\n  formula: 1 != 1")[0].reproduces(pair)
  expect not read_lines("  x = 0\n  formula: 1 != 0")[0].reproduces(pair)
}

test "counters come first, with their true values, and read back even if one is named `for`" {
  (name, other) = each(("for", "x"), ("n", "for"))
  texts = sources_of("{name} + \u{e9}", other)
  witness = Witness {
    combination: [Counter { name: "\u{e9}", value: 9 }, Counter { name, value: -2 }],
    point: Point { prime: i128.max_value(), variables: Map.of_pairs([(other, 5)]) },
    mismatches: [Mismatch { subject: :whole, first: 7, second: 5 }],
  }

  text = witness.describe(texts.pair(witness.combination))
  expect text.ends_with(
    "7\n  for \u{e9} = 9\n  for {name} = -2\n  {other} = 5\n  formula: 7 != 5\n"
  )
  expect read_all(each(text, unicode.nfd(text)), texts) == [witness]
}

test "a damaged counter is refused" {
  expect read_lines("  for x = " + each("", "1.5", "two", "1".repeat(19))) fails Damage {
    line: 2,
    problem: :bad_counter,
  }

  expect read_lines("  for x = 1\n" + each("  for x = 1", "  x = 1")) fails Damage {
    line: 3,
    problem: :repeated_variable,
  }
}

// Returns two formulas, and a report on them that has at least one witness. Their names are the
// report's own words, and their parts first differ at various points, if they differ at all.
fn random_report(edit rng: random.Rng) -> (Sources, Text) {
  var names = ["formula", "part", "and", "for", "different", "Different", "Witness", "\u{e9}"]
  rng.shuffle(edit names)
  (x, n, has_counter) = (names[0], names[1], rng.chance(0.5))
  slips = ["1", "({x} - 2)", "({x} - 2)*({x} - 3)", "({n} - 1)", "0"]
  var first = "", second = ""
  for index, name in names[2..6] {
    value = if has_counter { "{x}^{n} + {index}" } else { "{x} + {index}" }
    first.add("{name} = {value}; ")
    second.add("{name} = {value} + {slips[rng.below(if index == 0 { 4 } else { 5 })]}; ")
  }

  last = names[rng.between(2, 5)]
  texts = sources_of("{first}{last} + 0*{names[6]}", "{second}{last}")
  (texts, if has_counter { report_on(texts, "{n}=1..2") } else { report_on(texts, none) })
}

// For a line of an undamaged report that names a difference, returns how its result's line starts.
fn result_start(line: Str) -> Text? {
  if line.starts_with("Different") { return "\n  formula: " }

  (names, verdict) = (try line.strip_prefix("  ")).cut_text(": ")
  if (try verdict).starts_with("different") { "\n  part {names}: " } else { none }
}

// Returns none for a line that's deleted.
fn damaged(line: Str, edit rng: random.Rng) -> Text? {
  match rng.below(9) {
    0 => " {line}"
    1 => "\t{line.trim()}"
    2 => "{line.trim()}"
    3 => "\u{feff}{line}"
    4 => "{line} "
    5 => "\n{line}"
    6 => "{line} = 1"
    7 => "  for {line.trim()} = 1"
    else => none
  }
}

test "a damaged report is refused, or else has every result read and one for each difference" (
  seed: u64,
) {
  var rng = random.new(seed)
  (texts, original) = random_report(edit rng)
  lines = original.lines()
  for _ in 0..40 {
    var text = "", wanted = List<Text>()
    for line in lines[..if rng.chance(0.5) { lines.size } else { rng.below(lines.size) }] {
      kept = if rng.chance(0.1) { damaged(line, edit rng) else continue } else { "{line}" }
      text.add("{kept}\n")
      if not kept.ends_with(" = 1") and result_start(line) is some(start) { wanted.push(start) }
    }

    // The formulas are sound, so a refusal has to be of one of the report's lines, unless it has no
    // witness left.
    witnesses = read_all(text, texts) catch Damage(damage) {
      match damage.line {
        some(line) => expect 1 <= line <= text.lines().size
        none => expect not text.lines().any(line => line.starts_with(heading))
      }

      continue
    }

    read_back = witnesses.map(witness => witness.describe(texts.pair(witness.combination))).join("")
    expect read_back.count(" != ") == text.count(" != ")
    expect wanted.all(start => read_back.contains(start))
  }
}

test "a report replays among other text, twice over, or with nothing above its witnesses" (
  seed: u64,
) {
  var rng = random.new(seed)
  (texts, original) = random_report(edit rng)
  witnesses = read_all(original, texts)
  expect witnesses.size == original.count(heading)
  expect witnesses.all(witness => witness.reproduces(texts.pair(witness.combination)))

  notes =
    "Different people saw this.\nResult: different\n  note: different\nformula: differently?\n"
  for text in [
    notes + original.replace("\n\n", "\n{notes}\n") + notes,
    unicode.nfd(original).replace("\n", "\r\n"),
    heading + (original.cut_text(heading).1 else ""),
  ] {
    expect read_all(text, texts) == witnesses
  }

  expect read_all(original + original, texts) == witnesses + witnesses
}

test "a result can't pass for the value of a variable or a counter that the formulas lack" {
  result = each("formula: 7 != 9 = 1", "for formula: 7 != 9 = 1")
  expect read_lines("  x = 2\n  formula: 1 != 2\n  {result}") fails Damage { line: 4, .. }
}

test "a difference needs a result for just its own subject" {
  texts = sources_of("formula = 1; v = 2; 0", "formula = 3; v = 4; 1")
  witness = "\n{heading}{i128.max_value()}\n  formula: 0 != 1\n  part formula and v: 1 != 4\n"
  expect read_all("Named parts:\n  formula and v: different{witness}", texts).size == 1

  for line in [
    "  formula: different",
    "  v and formula: different",
    "  gone: different",
    "v: different, first at n = 2",
    "  v: different  <- look here",
  ] {
    expect read_all("Named parts:\n{line}{witness}", texts) fails Damage {
      line: 2,
      problem: :missing_result,
    }
  }
}
