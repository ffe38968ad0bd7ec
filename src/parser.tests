import random
import unicode
import ./model

fn problem(source: Str, combination: [Counter] = []) -> Text {
  _ = parse(source, combination) catch mistake { return mistake.describe() }
  "none"
}

test "a formula becomes steps" {
  expect parse("u = x - 2\nf = u / 12345678901 + x") == Formula {
    steps: [
      :variable(0),
      :number(2),
      :negate,
      :add,
      :part(0),
      :long_number(0),
      :reciprocal,
      :multiply,
      :variable(0),
      :add,
    ],
    variables: ["x"],
    parts: ["u"],
    name: "f",
    long_numbers: ["12345678901"],
  }
}

test "operators group as they do in algebra" {
  expect parse("a + b * c") == parse("a + (b * c)")
  expect parse("a - b - c") == parse("(a - b) - c")
  expect parse("a / b * c") == parse("(a / b) * c")
  expect parse("a / -b / +c") == parse("(a / (-b)) / c")
  expect parse("-a + b") == parse("(-a) + b")
  expect parse("-a^2") == parse("-(a^2)")
  expect parse("a^2^3") == parse("a**8")
  expect parse("b / a^-2 * c") == parse("(b / (a^(-2))) * c")
}

test "an expression runs on across lines" {
  expect parse("u = a\n - b *\n c\nf = u;") == Formula { ..parse("u = a - b * c; u"), name: "f" }
}

test "nesting has no limit" {
  expect parse("(".repeat(200_000) + "x" + ")".repeat(200_000)) == parse("x")
}

test "a mistake is reported with its place" {
  expect problem("") == "1:1: expected a number, a name or ("
  expect problem("x +\n* y") == "2:1: expected a number, a name or ("
  expect problem("x * (y + (1)") == "1:5: this ( is never closed"
  expect problem("(x))") == "1:4: this ) has no ( before it"
  expect problem("x; y") == "1:1: only the last expression can go without a name"
  expect problem("u = 1; u = 2; u") == "1:8: u is defined twice"
  expect problem("u = u + 1; u") == "1:1: u is used before it's defined"
  expect problem(each("123x", "sin(x)"))
    == "1:4: expected an operator (a product needs *, and there are no functions)"
}

test "the formula's own name is checked too, so one that comes first isn't taken for a part" {
  expect problem("f = u * u\nu = x + 1") == "2:1: u is used before it's defined"
}

test "a counter is its value in parentheses, wherever it stands" (seed: u64) {
  var rng = random.new(seed)
  tree = model.random_tree(edit rng, 3).source()
  source = "k = y*(y + 1)/2; u = y^2 - -y^3 + x^-y; {tree} / u^k + 12345678901^y"
  for value in [0, 1, -2, 999_999_999, -1_000_000_000, 999_999_999_999_999_999] {
    expect parse(source, [Counter { name: "y", value }]) == Formula {
      ..parse(source.replace("y", "({value})")),
      counters: [CounterUse { name: "y", earlier_variables: 0 }],
    }
  }
}

test "a counter can't be a named part, but may share a name with the formula itself" {
  at = [Counter { name: "n", value: 2 }]
  expect problem("u = 1; n = 3; x^n", at) == "1:8: n is a named part, so it can't be a counter"
  expect problem("n = n + 1", at) == "1:1: n is used before it's defined"
  expect parse("n = x", at) == Formula { ..parse("x"), name: "n" }
}

test "a refused exponent comes with the counters' values, and other mistakes don't" {
  at = [Counter { name: "n", value: 3 }, Counter { name: "m", value: -1 }]
  expect problem("x^(n/2)", at) == "1:2: an exponent has to be a whole number (at n = 3, m = -1)"
  expect problem("x^n +", at) == "1:6: expected a number, a name or ("
}

test "counters are listed among the variables, even if they're only in an exponent" {
  at = ["m", "n", "absent"].map(name => Counter { name, value: 2 })
  expect parse("u = x^n; m = y", at).variables_and_counters() == ["x", "n", "y"]
  expect parse("n*m*x*n*y*absent", at).variables_and_counters() == ["n", "m", "x", "y", "absent"]
}

fn characters(property: Str) -> List<Char> {
  ranges = unicode.property_ranges(property) else panic("no such property")
  var found = List<Char>()
  for range in ranges.chunks(2) {
    for code in range[0]..=range[1] { found.push(Char.of(u32(code)) else continue) }
  }

  found
}

test "every letter and mark can be in a name, which is the same name however it's encoded" {
  for char in characters(each("Letter", "Mark")) {
    if unicode.is_default_ignorable(char) or char == '\u{2c6}' { continue }
    name = "x{char}"
    (composed, decomposed) = (unicode.nfc(name), unicode.nfd(name))
    expect parse("{name} + {composed} + {decomposed}").variables == [composed]
    expect parse("{decomposed} = 1; {name} + {composed}").variables == []
  }
}

test "no invisible character can make two names differ" {
  for char in characters("Default_Ignorable_Code_Point") {
    expect problem("x{char}").starts_with("1:2: unexpected character")
  }
}

// Modifier letters and symbols that a font, a keyboard or a PDF may give for ^.
const false_carets = "\u{2c4}\u{2c6}\u{2f0}\u{2038}\u{2191}\u{2227}\u{2303}\u{ff3e}"

test "a false caret is refused at its place, wherever it stands outside a comment" (seed: u64) {
  var rng = random.new(seed)
  source = "rate = 1.5*Δt; " + model.random_tree(edit rng, 2).source()
  for char in false_carets.chars {
    message = "unexpected character {char} (U+{Int(char).hex(4).upper_ascii()})"
    expect parse("# {char}\n{source} #{char}") == parse(source)
    for (at, _) in unicode.char_indices(source) {
      (front, back) = (source[..at], source[at..])
      expect problem("{front}{char}{back}") == "1:{front.char_count() + 1}: {message}"
    }
  }
}

// Besides CR and LF, Unicode says that a line has to end at these (UAX 14's classes BK and NL).
const other_line_ends = "\u{b}\u{c}\u{85}\u{2028}\u{2029}"

test "a comment hides no line end, and may hold any other character" {
  var others = ""
  for char in characters("Any") {
    if char is '\r' | '\n' {
      expect parse("x # é{char}+y") == parse("x + y")
    } else if other_line_ends.chars.has(char) {
      for (front, back) in [("", "\nx"), ("u ", "\n= x"), ("x # one\n ", "+y\n"), ("x ", "")] {
        outside = problem("{front}   {char}{back}")
        expect outside.contains("unexpected character")
        expect problem("{front}# é{char}{back}") == outside
      }
    } else {
      others.push_char(char)
    }
  }

  expect parse("x #{others}+y") == parse("x")
}
