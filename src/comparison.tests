import big { Integer }
import clock { FakeRandom }
import random { Rng }
import ./field { Natural }
import ./model { Tree }
import ./pair { NameClash, easy_prime }
import ./parser { parse }

fn pair_of(first: Str, second: Str) -> Pair { Pair.with_shared_names(parse(first), parse(second)) }

fn summary(verdict: Verdict) -> Str {
  match verdict {
    :different => "different"
    :probably_equal(_) => "equal"
    :undefined => "undefined"
    :too_large => "too large"
  }
}

fn verdicts(first: Str, second: Str) -> Text {
  compare(pair_of(first, second), 128).checks.map(check => summary(check.verdict())).join(", ")
}

expect verdicts("(x^2 - 1) / (x - 1)", "x + 1") == "equal"
expect verdicts("(x^2 - y^2)^10^30", "(x - y)^10^30 * (x + y)^10^30") == "equal"
expect verdicts("x", "x + 1e-1000000") == "different"
expect verdicts("x", "y") == "different"

// These would fool a test that always used the prime 2^127 - 1.
expect verdicts("x^(2^127 - 1)", "x") == "different"
expect verdicts("2^127", "1") == "different"

expect verdicts("1 / (x - x)", "1 / (x - x)") == "undefined"
expect verdicts("0 / 0", "x") == "undefined"
expect verdicts("x^10^50", "x * x^(10^50 - 1)") == "too large"
expect verdicts("x^10^50", "x * x^10^50") == "different"

expect verdicts("u = 2*x; v = y; u + v", "v = -y; u = x + x; u - v") == "equal, equal, different"
expect verdicts("u = 1/0; x", "u = 1; x") == "equal, undefined"
expect verdicts("u = x; u/0", "u = x; u") == "undefined, equal"
expect verdicts("u = x + 1; u^2", "u * u") fails NameClash { name: "u" }

test "a trial at a pole is discarded, and a later one decides" {
  pair = pair_of("u = x; x / x", "u = x + 1; 2 * x / x")
  var comparison = plan(pair, [:parts(0, 0)], 1)
  comparison.run_trial(pair, Point { prime: i128.max_value(), variables: Map.of_pairs([("x", 0)]) })
  tally = comparison.whole().tally
  expect tally.verdict() is none and tally.agreed == 0 and tally.discarded == 1

  comparison.run_trial(pair, Point { prime: i128.max_value(), variables: Map.of_pairs([("x", 5)]) })
  expect comparison.witnesses.map(witness => witness.mismatches) == [
    [Mismatch { subject: :parts(0, 0), first: 0, second: 1 }],
    [Mismatch { subject: :whole, first: 1, second: 2 }],
  ]
}

test "a pair of parts is bounded by the larger one, on whichever side that is" {
  (small, large) = ("v = y; u = x; 0", "u = x + 0 * (2*x)^1000; v = y; 0")
  pair = if each(false, true) { pair_of(small, large) } else { pair_of(large, small) }
  extents =
    compare(pair, 128).checks.map(check => (check.tally.extent.degree, check.tally.extent.bits))
  expect extents[1 + pair.first.part_positions()["u"]] == (1000, 1002)
  expect extents[1 + pair.first.part_positions()["v"]] == (1, 1)
  expect extents[0] == (0, 1)
}

test "each agreement takes a new prime and point, and so does matching the parts" {
  pair = pair_of("u = x + y; u", "v = y + x; v")
  var after_five_points = 0
  with Random = FakeRandom {} {
    for _ in 0..5 { _ = pair.random_point() }
    after_five_points = Random.below(1 << 62)
  }

  with Random = FakeRandom {} {
    expect compare(pair, 400).checks.map(check => check.tally.agreed) == [4, 4]
    expect Random.below(1 << 62) == after_five_points
  }
}

// Returns a formula that equals this one wherever both are defined.
fn disguise(tree: Tree, edit rng: Rng) -> Tree {
  rewritten: Tree = match tree {
    :sum(a, b) => :difference(disguise(b, edit rng), :negation(disguise(a, edit rng)))
    :difference(a, b) => :negation(:difference(disguise(b, edit rng), a))
    :product(a, :sum(b, c)) => :sum(:product(disguise(a, edit rng), b), :product(c, a))
    :quotient(a, b) => :power(:quotient(b, disguise(a, edit rng)), -1)
    :power(a, exponent) => :product(disguise(a, edit rng), :power(a, exponent - 1))
    else => tree
  }

  other = model.random_tree(edit rng, 1)
  match rng.below(4) {
    0 => :quotient(:product(rewritten, other), other)
    1 => :difference(:sum(other, rewritten), other)
    else => rewritten
  }
}

test "equal formulas are never different, and are probably equal if both are defined" (seed: u64) {
  var rng = random.new(seed)
  first = model.random_tree(edit rng, 4)
  second = disguise(first, edit rng)
  at = Map.of(["x", "y"], name => ("{name}", Integer.from_int(rng.below(1 << 62))))
  is_defined = first.exact_value(at) is not none and second.exact_value(at) is not none
  expect verdicts(first.source(), second.source()) == if is_defined { "equal" } else { "undefined" }
}

test "every witness reproduces, also in exact fractions" (seed: u64) {
  var rng = random.new(seed)
  (first, second) = (model.random_tree(edit rng, 3), model.random_tree(edit rng, 3))

  // Adding this to both sides rules out the easy points, so that the witness is a random one.
  pole = each("", " + 0/{easy_prime}")
  pair = pair_of(first.source() + pole, second.source() + pole)
  comparison = compare(pair, 128)
  expect comparison.witnesses.size == Int(comparison.whole().verdict() is :different)
  for witness in comparison.witnesses {
    expect witness.reproduces(pair)

    at = Map.of_pairs(
      witness.point.variables.map((name, value) => (name, Integer.from_i128(value)))
    )
    prime = witness.point.prime
    mismatch = witness.mismatches[0]
    expect mismatch.first != mismatch.second
    expect first.exact_value(at) is some(exact) and exact.is_congruent(mismatch.first, prime)
    expect second.exact_value(at) is some(other) and other.is_congruent(mismatch.second, prime)
  }
}

test "the witnesses of named parts reproduce, and each part's verdict is right" (seed: u64) {
  var rng = random.new(seed)
  first = model.random_chain(edit rng, 4)
  var second = Map.of_pairs(first.map((name, tree) => (name, disguise(tree, edit rng))))
  second["u{rng.below(4)}"] = model.random_tree(edit rng, 1)
  pair = pair_of(model.chain_source(first), model.chain_source(second))
  at = Map.of(["x", "y"], name => ("{name}", Integer.from_int(rng.below(1 << 62))))
  (left, right) = (model.exact_parts(first, at), model.exact_parts(second, at))
  truths = List.filled_by(4, index => model.truth(left[index], right[index]).name)

  // Generated random numbers favor roots and poles, which can hide a difference but not invent one.
  unlucky = compare(pair, 1)
  expect unlucky.witnesses.all(witness => witness.reproduces(pair))
  for index, check in unlucky.checks[1..] {
    expect check.verdict() is not :different or truths[index] == "different"
  }

  with Random = FakeRandom { seed: rng.next() } {
    expect compare(pair, 1).checks[1..].map(check => summary(check.verdict())) == truths
  }
}

test "a root of the difference counts as one agreement, and the next trial finds it out" {
  pair = pair_of("-6 * y", "-x")
  var comparison = plan(pair, [], 128)
  for x in 0..2 {
    expect comparison.whole().tally.verdict() is none
    comparison.run_trial(pair, Point {
      prime: i128.max_value(),
      variables: Map.of_pairs([("x", x), ("y", 0)]),
    })
  }

  expect comparison.whole().verdict() is :different and comparison.whole().tally.agreed == 1
}

test "any run of tokens is either refused, or isn't different from itself" (seed: u64) {
  var rng = random.new(seed)
  tokens = "x x u β 0 1 2 .5 1e 12345678901 + - * / ^ ( ) u= ; = # \n ² .".split(' ').list()
  for _ in 0..30 {
    source = List.filled_by(rng.below(9), _ => tokens[rng.below(tokens.size)]).join("")
    formula = parse(source) catch _ { continue }
    expect compare(Pair.with_shared_names(formula, formula), 1).witnesses.is_empty()
  }
}

test "a loan's table is equal to its closed form, even with a column that it doesn't use" {
  var rows = "balance0 = loan\n"
  for month in 1..=360 {
    rows.add("interest{month} = balance{month - 1} * rate / 12\n")
    rows.add("balance{month} = balance{month - 1} + interest{month} - payment\n")
    rows.add("share{month} = interest{month} / balance{month}\n")
  }

  closed_form = "loan * (1 + rate/12)^360 - payment * ((1 + rate/12)^360 - 1) / (rate/12)"
  expect verdicts(rows + "owed = balance360", closed_form) == "equal"
}

// Gives x's value at each easy witness, or none at a random one, and what the witness is about.
fn witnessed(first: Str, second: Str) -> List<(i128?, List<Subject>)> {
  compare(pair_of(first, second), 128).witnesses.map(witness => {
    x: i128? = if witness.point.prime == easy_prime { witness.point.variables["x"] } else { none }
    (x, witness.mismatches.map(mismatch => mismatch.subject))
  })
}

// This is 0 wherever x is from 2 to `last`.
fn with_roots(last: Int) -> Text {
  "x" + List.filled_by(last - 1, i => "*(x - {i + 2})").join("")
}

test "easy points that agree or divide by zero are passed over, and aren't counted" {
  last = each(1..=12)
  first = each("{with_roots(last)}", "1/({with_roots(last)})")
  expect witnessed(first, "0") == [(if last < 11 { last + 1 } else { none }, [:whole])]

  tally = compare(pair_of(first, "0"), 128).whole().tally
  expect tally.has_mismatch and tally.agreed == 0 and tally.discarded == 0
}

test "formulas that divide by zero at every easy point can still be probably equal" {
  expect verdicts("x + 0/({with_roots(11)})", "x") == "equal"
}

test "easy witnesses come in the order of their points, and then the random one" {
  first = "u = x*{easy_prime}; v = {with_roots(10)}; w = x; z = x - 2; x - 2"
  expect witnessed(first, "u = 0; v = 0; w = 0; z = 0; 0") == [
    (2, [:parts(2, 2)]),
    (3, [:whole, :parts(3, 3)]),
    (11, [:parts(1, 1)]),
    (none, [:parts(0, 0)]),
  ]
}

test "each difference's one witness is its first easy point in exact fractions" (seed: u64) {
  var rng = random.new(seed)
  first = model.random_chain(edit rng, 4)
  second = Map.of_pairs(first.map((name, tree) => {
    root = Tree.difference(:variable("x"), :number(Integer.from_int(2 + rng.below(3))))
    (
      name,
      match rng.below(3) {
        0 => Tree.sum(tree, root)
        1 => :quotient(tree, root)
        else => tree
      },
    )
  }))

  // The first formula's own part, which is never paired, has y come before x.
  pair = pair_of("y_first = y + x; " + model.chain_source(first), model.chain_source(second))
  subjects: List<Subject> = [:parts(1, 0), :parts(2, 1), :parts(3, 2), :whole]
  var expected = Map<Subject, List<Natural>>()
  for y in 2..=11 {
    at: Map<Text, Integer> =
      Map.of_pairs([("y", Integer.from_int(y)), ("x", Integer.from_int(y + 1))])
    (left, right) = (model.exact_parts(first, at), model.exact_parts(second, at))
    for index, subject in subjects {
      if model.truth(left[index], right[index]) is :different and not expected.has(subject) {
        expected[subject] = [y, y + 1]
      }
    }
  }

  // The random numbers are generated too, and make no difference to this.
  witnesses = compare_parts(pair, subjects[..3], 1).witnesses
  for subject, values in expected {
    points = witnesses
      .filter(witness => witness.mismatches.any(mismatch => mismatch.subject == subject))
      .map(witness => (witness.point.prime, witness.point.variables.values()))
    expect points == [(i128.max_value(), values)]
  }
}
