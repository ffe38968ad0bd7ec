import big { Integer }
import clock { FakeRandom }
import random
import ./counters { ranges_of }
import ./model { Tree, Truth }
import ./sources { BadSource, sources_of }

fn finding(first: Str, second: Str, ranges: Str) -> (Verdict, Text)? {
  found = sweep(sources_of(first, second), ranges_of(ranges), 128).findings.get(:whole)
  found.map(first_found => (first_found.verdict, counters.describe(first_found.combination)))
}

test "a difference at any one combination is found" {
  (m, n) = (each(1..=2), each(-1..=1))
  expect finding("x^n + 0^((m - {m})^2 + (n - {n})^2)", "x^n", "m=1..2;n=-1..1")
    == (:different, "m = {m}, n = {n}")
}

test "a difference outranks an earlier undecided, and undecided keeps its first reason" {
  expect finding("x^n / n", "x / n", "n=0..3") == (:different, "n = 2")

  vast = "x^(10^(20*n))"
  expect finding("{vast} / (n - 3)", "{vast} / (n - 3)", "n=0..3") == (:too_large, "n = 2")
  expect finding("{vast} / (n - 1)", "{vast} / (n - 1)", "n=0..3") == (:undefined, "n = 1")
}

test "the first bad exponent in either formula is refused before any trial"
    with Random = FakeRandom {} {
  _ = finding("x^(1/(4 - n)*12)", "1 + x^(2/n)", "n=1..4") catch BadSource(bad) {
    expect bad.describe() == "b:1:6: an exponent has to be a whole number (at n = 3)"
    expect Random.below never called
    return
  }

  panic("the formulas were accepted")
}

table verdict_for(truth: Truth) -> Verdict {
  :equal     => :probably_equal(1)
  :different => :different
  :undefined => :undefined
}

// Adds a term that's 0 at most combinations, but may be 1 or divide by zero at some.
fn spoiled(tree: Tree, edit rng: random.Rng) -> Tree {
  counter = Tree.variable(if rng.below(2) == 0 { "y" } else { "n" })
  gap = Tree.difference(counter, :number(Integer.from_int(rng.below(3))))
  match rng.below(4) {
    0 => :sum(tree, :product(gap, :variable("y")))
    1 => :product(tree, :quotient(gap, gap))
    else => tree
  }
}

test "verdicts, counts and witnesses match exact fractions at each combination" (seed: u64) {
  var rng = random.new(seed)
  first = model.random_chain(edit rng, 3)
  second = Map.of_pairs(first.map((name, tree) => (name, spoiled(tree, edit rng))))
  x = Integer.from_int(rng.below(1 << 62))
  var combinations = List<Text>(), truths = List.filled(3, List<Verdict>())
  for y in 0..=2 {
    for n in -1..=1 {
      at: Map<Text, Integer> =
        Map.of_pairs([("x", x), ("y", Integer.from_int(y)), ("n", Integer.from_int(n))])
      (left, right) = (model.exact_parts(first, at), model.exact_parts(second, at))
      combinations.push("y = {y}, n = {n}")
      for index in 0..3 {
        truths[index].push(verdict_for(model.truth(left[index], right[index])))
      }
    }
  }

  texts = sources_of(model.chain_source(first), model.chain_source(second))
  with Random = FakeRandom { seed: rng.next() } {
    summary = sweep(texts, ranges_of("y=0..2;n=-1..1"), 1)
    expect summary.counts == Counts {
      equal: truths[2].count(truth => truth is :probably_equal(_)),
      different: truths[2].count(truth => truth is :different),
      undecided: truths[2].count(truth => truth is :undefined),
    }

    expect summary.witnesses.all(witness => witness.reproduces(texts.pair(witness.combination)))
    for (subject, index) in [(Subject.whole, 2), (:parts(0, 0), 0), (:parts(1, 1), 1)] {
      differs = truths[index].find(:different)
      expected = differs else truths[index].find(:undefined)
      expect summary.verdict(subject) == truths[index][expected else 0]
      expect summary.findings.get(subject).map(found => counters.describe(found.combination))
        == expected.map(position => combinations[position])

      witnessed = summary.witnesses
        .filter(witness => witness.mismatches.any(mismatch => mismatch.subject == subject))
        .map(witness => counters.describe(witness.combination))
      expect witnessed == if differs is some(position) { [combinations[position]] } else { [] }
    }
  }
}

test "a witness stays at its first combination, even if only a later one has an easy point" {
  hidden = "x * ({i128.max_value()} + n)"
  texts = sources_of("u = {hidden}; v = x - 2; w = x; z = n*x; 0", "u = 0; v = 0; w = 0; z = 0; 0")
  witnesses = sweep(texts, ranges_of("n=0..2"), 128).witnesses
  expect witnesses.all(witness => witness.reproduces(texts.pair(witness.combination)))

  places = witnesses.map(witness => {
    x = if witness.point.prime == i128.max_value() { "{witness.point.variables["x"]}" } else { "?" }
    "{counters.describe(witness.combination)}, x = {x}"
  })

  expect places == ["n = 0, x = 2", "n = 0, x = 3", "n = 0, x = ?", "n = 1, x = 2"]
  expect witnesses.map(witness => witness.mismatches.map(mismatch => mismatch.subject))
    == [[:parts(2, 2)], [:parts(1, 1)], [:parts(0, 0)], [:parts(3, 3)]]
}
