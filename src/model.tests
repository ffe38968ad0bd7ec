// Random formulas as trees, and their exact values as fractions. This calls none of the real code.
import big { Integer }
import random { Rng }

pub type Tree =
  | number(Integer)
  | variable(Text)
  | negation(Tree)
  | sum(Tree, Tree)
  | difference(Tree, Tree)
  | product(Tree, Tree)
  | quotient(Tree, Tree)
  | power(Tree, Int)

// Most numbers are tiny, so that terms often cancel and divisors are often zero.
pub fn random_tree(edit rng: Rng, depth: Int) -> Tree {
  if depth == 0 or rng.below(6) == 0 {
    return match rng.below(6) {
      0 => :number(big.Nat.from_bytes(rng.bytes(rng.below(30))).to_integer())
      1 | 2 => :number(Integer.from_int(rng.below(4)))
      3 => :variable("y")
      else => :variable("x")
    }
  }

  a = random_tree(edit rng, depth - 1)
  b = random_tree(edit rng, depth - 1)
  match rng.below(6) {
    0 => :negation(a)
    1 => :sum(a, b)
    2 => :difference(a, b)
    3 => :product(a, b)
    4 => :power(a, rng.between(-2, 3))
    else => :quotient(a, b)
  }
}

pub fn Tree.source(self) -> Text {
  match self {
    :number(number) => number.decimal()
    :variable(name) => name
    :negation(a) => "(-{a.source()})"
    :sum(a, b) => "({a.source()} + {b.source()})"
    :difference(a, b) => "({a.source()} - {b.source()})"
    :product(a, b) => "({a.source()} * {b.source()})"
    :quotient(a, b) => "({a.source()} / {b.source()})"
    :power(a, exponent) => "({a.source()}^{exponent})"
  }
}

pub data ExactValue { top: Integer, bottom: Integer = Integer.from_int(1) }

fn ExactValue.negated(self) -> ExactValue { ExactValue { top: @top.neg(), bottom: @bottom } }

fn ExactValue.plus(self, other: ExactValue) -> ExactValue {
  ExactValue {
    top: @top.mul(other.bottom).add(other.top.mul(@bottom)),
    bottom: @bottom.mul(other.bottom),
  }
}

fn ExactValue.times(self, other: ExactValue) -> ExactValue {
  ExactValue { top: @top.mul(other.top), bottom: @bottom.mul(other.bottom) }
}

fn ExactValue.flipped(self) -> ExactValue? {
  if @top.is_zero() { none } else { ExactValue { top: @bottom, bottom: @top } }
}

pub fn ExactValue.is_congruent(self, number: i128, prime: i128) -> Bool {
  gap = @bottom.mul(Integer.from_i128(number)).sub(@top)
  gap.div_rem_floor(Integer.from_i128(prime)) is some(division) and division.remainder.is_zero()
}

pub type Truth = equal | different | undefined

// Compares two exact values, where none stands for a division by zero.
pub fn truth(first: ExactValue?, second: ExactValue?) -> Truth {
  (some(a), some(b)) = (first, second) else return :undefined
  if a.top.mul(b.bottom) == b.top.mul(a.bottom) { :equal } else { :different }
}

// Returns none after a division by zero.
pub fn Tree.exact_value(self, at: Map<Text, Integer>) -> ExactValue? {
  @value_given(as_exact_values(at))
}

fn as_exact_values(at: Map<Text, Integer>) -> Map<Text, ExactValue?> {
  Map.of_pairs(at.map((name, top) => (name, some(ExactValue { top }))))
}

fn Tree.value_given(self, known: Map<Text, ExactValue?>) -> ExactValue? {
  match self {
    :number(number) => ExactValue { top: number }
    :variable(name) => known[name]
    :negation(a) => (try a.value_given(known)).negated()
    :sum(a, b) => (try a.value_given(known)).plus(try b.value_given(known))
    :difference(a, b) => (try a.value_given(known)).plus((try b.value_given(known)).negated())
    :product(a, b) => (try a.value_given(known)).times(try b.value_given(known))
    :quotient(a, b) => (try a.value_given(known)).times(try (try b.value_given(known)).flipped())
    :power(a, exponent) => {
      base = try a.value_given(known)
      var product = ExactValue { top: Integer.from_int(1) }
      for _ in 0..exponent.abs() { product = product.times(base) }
      if exponent < 0 { product.flipped() } else { product }
    }
  }
}

// A series of named parts, each of which may use the earlier ones as if they were variables.
pub type Chain = Map<Text, Tree>

// Each part uses the one before it, and most divide by an earlier one.
pub fn random_chain(edit rng: Rng, length: Int) -> Chain {
  var chain: Chain = Map.of_pairs([("u0", random_tree(edit rng, 2))])
  for index in 1..length {
    previous = Tree.variable("u{index - 1}")
    earlier = Tree.variable("u{rng.below(index)}")
    other = random_tree(edit rng, rng.below(2))
    chain["u{index}"] = match rng.below(7) {
      0 => :sum(previous, earlier)
      1 => :product(previous, earlier)
      2 => :sum(previous, :quotient(other, earlier))
      3 => :difference(earlier, :quotient(other, previous))
      4 => :quotient(earlier, :sum(previous, other))
      5 => :sum(previous, :quotient(previous, other))
      else => :sum(previous, :power(earlier, rng.between(-2, 3)))
    }
  }

  chain
}

// The formula itself is the last part.
pub fn chain_source(chain: Chain) -> Text {
  chain.map((name, tree) => "{name} = {tree.source()}; ").join("") + "u{chain.size - 1}"
}

pub fn exact_parts(chain: Chain, at: Map<Text, Integer>) -> List<ExactValue?> {
  var known = as_exact_values(at)
  for name, tree in chain { known[name] = tree.value_given(known) }
  chain.map((name, _) => known[name])
}
