import random
import ./model
import ./parser { parse }

fn expect_problem(source: Str, problem: Problem) {
  _ = parse(source) catch mistake {
    expect mistake.reason == :exponent(problem, [])
    expect mistake.describe().ends_with(": {problem.message}")
    return
  }

  panic("{source} was accepted")
}

test "an exponent is any constant whose value is whole" {
  expect parse("x^10^30") == parse("x^1" + "0".repeat(30))
  expect parse("x^(3/2 + 1/2)") == parse("x^2")
  expect parse("x^(6/-2)") == parse("x^-3")
  expect parse("x^((-2)^3 + (-1/2)^-2)") == parse("x^-4")
  expect parse("x^1.5e3") == parse("x^1500")
  expect parse("x^(0^0 + 0^9^99 + (-1)^2^99)") == parse("x^2")
}

test "an exponent may use named parts" {
  parts = "n = 7; u = x + n; m = n / 2 * (n + 1); "
  expect parse(parts + "u^m * x^(m - n)") == parse(parts + "u^28 * x^21")
}

test "an exponent has its exact value, or is refused for the right reason" (seed: u64) {
  var rng = random.new(seed)
  tree = model.random_tree(edit rng, 3)
  at: Map<Text, Integer> = Map.of_pairs([("x", Integer.from_int(6)), ("y", Integer.from_int(-2))])

  // The long constants on either side have to outlast those that the exponent uses up.
  (front, back) = ("x = 6; y = -2; 12345678901 * z^9876543210 * z^", " + 23456789012^8765432109")
  source = "{front}({tree.source()} * 1^7654321098){back}"
  exact = tree.exact_value(at) else return expect_problem(source, :undefined)
  division = try exact.top.div_rem_floor(exact.bottom)
  if not division.remainder.is_zero() { return expect_problem(source, :not_whole) }
  expect parse(source) == parse(front + division.quotient.decimal() + back)
  expect parse(source).long_numbers == ["12345678901", "23456789012"]
}

test "a long chain of named parts is followed once, with no recursion" {
  var parts = "n0 = 0\n"
  for i in 0..20_000 { parts.add("n{i + 1} = 2*n{i} - n{i} + 1\n") }
  expect parse(parts + "f = x^n20000").steps.last() == :power(20_000)
}

test "an exponent that's variable, fractional, undefined or too large is refused" {
  expect_problem("2^x", :not_constant)
  expect_problem("n = x + 1; 2^n", :not_constant)
  expect_problem("x^(1/2)", :not_whole)
  expect_problem("x^0.5", :not_whole)
  expect_problem("x^(1/0)", :undefined)
  expect_problem("x^9^9^9^9", :too_large)
  expect_problem("x^(2^600000 * 2^600000)", :too_large)
  expect_problem("x^2^2^64", :too_large)
}
