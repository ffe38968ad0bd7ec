import big { Integer }
import random
import ./model { Chain, Tree }
import ./parser { parse }

fn extent_of(first: Str, second: Str = "0") -> Extent {
  difference(measure(parse(first)).whole, measure(parse(second)).whole)
}

expect extent_of("(x + y)^10") == Extent { degree: 10, bits: 11 }
expect extent_of("1/x + 1/y", "8") == Extent { degree: 2, bits: 4 }
expect extent_of("(-1)^10^100") == Extent { degree: 0, bits: 1 }
expect extent_of("x^10^100") == Extent { degree: huge, bits: 1 }
expect extent_of("((2*x)^2^100)^2^100") == Extent { degree: huge, bits: huge }

test "a recurrence with fractions doesn't double the bound on each line" {
  var source = "a0 = x\n"
  for i in 0..360 { source.add("a{i + 1} = a{i} + a{i} * rate / 12 - payment\n") }
  extent = extent_of(source)
  expect extent.degree == 361 and extent.bits < 1_000_000
}

// The plain version expands everything. A polynomial maps the powers of x and y to a coefficient.
type Terms = Map<(Int, Int), Integer>

// The denominator maps a position in the list of divisors to its power.
data Expanded { numerator: Terms, denominator: Map<Int, Int> = Map() }

fn term(coefficient: Int, x: Int = 0, y: Int = 0) -> Terms {
  Map.of_pairs([((x, y), Integer.from_int(coefficient))])
}

fn add_term(edit total: Terms, powers: (Int, Int), coefficient: Integer) {
  total[powers] = coefficient.add(total.get(powers) else Integer.from_int(0))
}

fn product(a: Terms, b: Terms) -> Terms {
  var total: Terms = Map()
  for (x1, y1), c1 in a {
    for (x2, y2), c2 in b { add_term(edit total, (x1 + x2, y1 + y2), c1.mul(c2)) }
  }

  total
}

fn Expanded.numerator_over(self, common: Map<Int, Int>, divisors: [Terms]) -> Terms {
  var numerator = @numerator
  for index, power in common {
    for _ in (@denominator.get(index) else 0)..power {
      numerator = product(numerator, divisors[index])
    }
  }

  numerator
}

fn Expanded.plus(self, other: Expanded, divisors: [Terms]) -> Expanded {
  var common = @denominator
  for index, power in other.denominator { common[index] = max(power, common.get(index) else 0) }
  var numerator = @numerator_over(common, divisors)
  for powers, c in other.numerator_over(common, divisors) { add_term(edit numerator, powers, c) }
  Expanded { numerator, denominator: common }
}

fn Expanded.times(self, other: Expanded) -> Expanded {
  var denominator = @denominator
  for index, power in other.denominator { denominator.get_or_insert(index, 0) += power }
  Expanded { numerator: product(@numerator, other.numerator), denominator }
}

fn Expanded.flipped(self, edit divisors: List<Terms>) -> Expanded {
  numerator = Expanded { numerator: term(1) }.numerator_over(@denominator, divisors)
  divisors.push(@numerator)
  Expanded { numerator, denominator: Map.of_pairs([(divisors.size - 1, 1)]) }
}

fn expand(tree: Tree, edit divisors: List<Terms>, parts: Map<Text, Expanded> = Map()) -> Expanded {
  match tree {
    :number(number) => Expanded { numerator: Map.of_pairs([((0, 0), number)]) }
    :variable(name) if parts.has(name) => parts[name]
    :variable(name) => Expanded {
      numerator: if name == "x" { term(1, x: 1) } else { term(1, y: 1) },
    }
    :negation(a) => expand(a, edit divisors, parts).times(Expanded { numerator: term(-1) })
    :sum(a, b) => {
      (left, right) = (expand(a, edit divisors, parts), expand(b, edit divisors, parts))
      left.plus(right, divisors)
    }
    :difference(a, b) => expand(:sum(a, :negation(b)), edit divisors, parts)
    :product(a, b) => expand(a, edit divisors, parts).times(expand(b, edit divisors, parts))
    :quotient(a, b) => expand(:product(a, :power(b, -1)), edit divisors, parts)
    :power(a, exponent) => {
      var base = expand(a, edit divisors, parts), total = Expanded { numerator: term(1) }
      if exponent < 0 { base = base.flipped(edit divisors) }
      for _ in 0..exponent.abs() { total = total.times(base) }
      total
    }
  }
}

fn expect_within(polynomial: Terms, extent: Extent) {
  var total = Nat.zero()
  for (x, y), coefficient in polynomial {
    expect x + y <= extent.degree
    total = total.add(coefficient.magnitude)
  }

  expect total.compare(Nat.from_u64(1).shl(Size(extent.bits))) <= 0
}

test "the expanded difference is within its bounds" (seed: u64) {
  var rng = random.new(seed), divisors = List<Terms>()
  (first, second) = (model.random_tree(edit rng, 4), model.random_tree(edit rng, 2))
  expanded = expand(:difference(first, second), edit divisors)
  expect_within(expanded.numerator, extent_of(first.source(), second.source()))
}

test "a formula whose terms share the divisors of named parts is within its bounds" (seed: u64) {
  var rng = random.new(seed), divisors = List<Terms>()
  (a, b) = (model.random_tree(edit rng, 2), model.random_tree(edit rng, 2))
  u = expand(:quotient(a, b), edit divisors)
  v = expand(:power(a, -1), edit divisors)
  expanded = u.times(u).plus(u.times(v), divisors).plus(u, divisors).plus(v, divisors)
  source = "u = {a.source()} / {b.source()}; v = 1 / {a.source()}; u^2 + u*v + u + v"
  expect_within(expanded.numerator, extent_of(source))
}

fn expand_chain(chain: Chain, edit divisors: List<Terms>) -> List<Expanded> {
  var parts = Map<Text, Expanded>()
  for name, tree in chain { parts[name] = expand(tree, edit divisors, parts) }
  parts.values()
}

test "each pair of parts is within its bounds, in chains that divide by earlier parts" (seed: u64) {
  var rng = random.new(seed), divisors = List<Terms>()
  chains = [model.random_chain(edit rng, 5), model.random_chain(edit rng, 2)]
  measured = chains.map(chain => measure(parse(model.chain_source(chain))).parts)
  expanded = chains.map(chain => expand_chain(chain, edit divisors))
  for i, first in expanded[0] {
    for j, second in expanded[1] {
      gap = first.plus(second.times(Expanded { numerator: term(-1) }), divisors)
      expect_within(gap.numerator, difference(measured[0][i], measured[1][j]))
    }
  }
}

test "each step of Newton's method doubles the degree" {
  var source = "a0 = x\n"
  for i in 0..60 {
    source.add("a{i + 1} = (a{i} + 3/a{i}) / 2\n")
    expect extent_of(source).degree >= 2 << i
  }
}

test "parts that the formula doesn't use leave its bounds alone, and its other parts'" (seed: u64) {
  var rng = random.new(seed)
  chain = model.random_chain(edit rng, 12)
  var plain = "", padded = "", names = List<Text>()
  for name, tree in chain {
    plain.add("{name} = {tree.source()}; ")
    padded.add("{name} = {tree.source()}; ")
    names.push(name)

    // An unused part may be of any size, and may use any earlier part.
    (a, b) = (names[rng.below(names.size)], names[rng.below(names.size)])
    other = model.random_tree(edit rng, 2).source()
    padded.add("unused_{name} = {other} + {a} / {b}^2^{rng.below(130)}; ")
    names.push("unused_{name}")
  }

  whole = chain.keys().join(" + ")
  (alone, among) = (measure(parse(plain + whole)), measure(parse(padded + whole)))
  expect difference(among.whole, among.whole) == difference(alone.whole, alone.whole)
  for i, part in alone.parts {
    expect difference(among.parts[2 * i], among.parts[2 * i]) == difference(part, part)
  }
}
