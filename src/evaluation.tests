import big { Integer }
import random
import ./model
import ./parser { parse }

const prime: Modulus = (1 << 126) + 7

fn value_at(source: Str, x: Natural, y: Natural = 0) -> Natural? {
  point = Point { prime, variables: Map.of_pairs([("x", x), ("y", y)]) }
  evaluate(parse(source), point).whole.map(value => value.number(Field(prime)))
}

test "values match exact fractions, and are missing just where those are" (seed: u64) {
  var rng = random.new(seed)
  for _ in 0..10 {
    tree = model.random_tree(edit rng, 4)
    (x, y) = (rng.below(4), rng.below(1 << 62))
    value = value_at(tree.source(), x, y)
    match tree.exact_value(Map.of_pairs([("x", Integer.from_int(x)), ("y", Integer.from_int(y))])) {
      some(exact) => expect value is some(number) and exact.is_congruent(number, prime)
      none => expect value is none
    }
  }
}

test "the values of parts that divide by earlier parts match exact fractions" (seed: u64) {
  var rng = random.new(seed)
  chain = model.random_chain(edit rng, 6)
  (x, y) = (rng.below(4), rng.below(1 << 62))
  point = Point { prime, variables: Map.of_pairs([("x", x), ("y", y)]) }
  numbers = evaluate(parse(model.chain_source(chain)), point).part_numbers(Field(prime))
  at: Map<Text, Integer> = Map.of_pairs([("x", Integer.from_int(x)), ("y", Integer.from_int(y))])
  for index, part in model.exact_parts(chain, at) {
    match part {
      some(exact) => expect numbers[index] is some(number) and exact.is_congruent(number, prime)
      none => expect numbers[index] is none
    }
  }
}

test "constants of every length are read exactly" {
  for length in 1..80 {
    expect value_at("9".repeat(length) + " + 1", 0) == value_at("1" + " * 10".repeat(length), 0)
  }
}

test "nothing hides a division by zero" {
  expect value_at(each("1/x", "x/x", "0 * (1/x)", "1/(1/x)", "1/x - 1/x", "u = 1/x; 0*u"), 0)
    is none
  expect value_at(each("1/{prime}", "x^-1", "(1/x)^0"), 0) is none
}

test "a division by zero only affects what uses it" {
  expect value_at("u = 1/x; v = x + 3; v * v", 0) == 9
}

test "large powers follow Fermat's little theorem" {
  expect value_at("x^{prime}", 5) == 5
  expect value_at("x^(({prime} - 1)^3 + 2)", 5) == 25
  expect value_at("(1/x)^-{prime}", 5) == 5
  expect value_at("x^4294967296 / x^4294967295", 5) == 5
  expect value_at("x^0", 0) == 1
}

test "decimals are exact" {
  expect value_at("0.1 + .2 - 0.30", 0) == 0
  expect value_at("1.25e-3 * 8E+3 + 2.", 0) == 12
  expect value_at("1 / 0.5^2", 0) == 4
  expect value_at("1e99999999999999999999 / 1e99999999999999999997", 0) == 100
}
