// Random formulas as trees, and their exact values as fractions. This calls none of the real code.
import big { Integer }
import random { Rng }

pub type Tree =
  | number(Integer)
  | variable(Text)
  | negation(Tree)
  | sum(Tree, Tree)
  | difference(Tree, Tree)
  | product(Tree, Tree)
  | quotient(Tree, Tree)
  | power(Tree, Int)

// Most numbers are tiny, so that terms often cancel and divisors are often zero.
pub fn random_tree(edit rng: Rng, depth: Int) -> Tree {
  if depth == 0 or rng.below(6) == 0 {
    return match rng.below(6) {
      0 => :number(big.Nat.from_bytes(rng.bytes(rng.below(30))).to_integer())
      1 | 2 => :number(Integer.from_int(rng.below(4)))
      3 => :variable("y")
      else => :variable("x")
    }
  }

  a = random_tree(edit rng, depth - 1)
  b = random_tree(edit rng, depth - 1)
  match rng.below(6) {
    0 => :negation(a)
    1 => :sum(a, b)
    2 => :difference(a, b)
    3 => :product(a, b)
    4 => :power(a, rng.between(-2, 3))
    else => :quotient(a, b)
  }
}

pub fn Tree.source(self) -> Text {
  match self {
    :number(number) => number.decimal()
    :variable(name) => name
    :negation(a) => "(-{a.source()})"
    :sum(a, b) => "({a.source()} + {b.source()})"
    :difference(a, b) => "({a.source()} - {b.source()})"
    :product(a, b) => "({a.source()} * {b.source()})"
    :quotient(a, b) => "({a.source()} / {b.source()})"
    :power(a, exponent) => "({a.source()}^{exponent})"
  }
}

pub data Ratio { top: Integer, bottom: Integer = Integer.from_int(1) }

fn Ratio.negated(self) -> Ratio { Ratio { top: @top.neg(), bottom: @bottom } }

fn Ratio.plus(self, other: Ratio) -> Ratio {
  Ratio {
    top: @top.mul(other.bottom).add(other.top.mul(@bottom)),
    bottom: @bottom.mul(other.bottom),
  }
}

fn Ratio.times(self, other: Ratio) -> Ratio {
  Ratio { top: @top.mul(other.top), bottom: @bottom.mul(other.bottom) }
}

fn Ratio.flipped(self) -> Ratio? {
  if @top.is_zero() { none } else { Ratio { top: @bottom, bottom: @top } }
}

pub fn Ratio.is_congruent(self, number: i128, prime: i128) -> Bool {
  gap = @bottom.mul(Integer.from_i128(number)).sub(@top)
  gap.div_rem_floor(Integer.from_i128(prime)) is some(division) and division.remainder.is_zero()
}

// Returns none after a division by zero.
pub fn Tree.exact_value(self, at: Map<Text, Integer>) -> Ratio? {
  match self {
    :number(number) => Ratio { top: number }
    :variable(name) => Ratio { top: at[name] }
    :negation(a) => (try a.exact_value(at)).negated()
    :sum(a, b) => (try a.exact_value(at)).plus(try b.exact_value(at))
    :difference(a, b) => (try a.exact_value(at)).plus((try b.exact_value(at)).negated())
    :product(a, b) => (try a.exact_value(at)).times(try b.exact_value(at))
    :quotient(a, b) => (try a.exact_value(at)).times(try (try b.exact_value(at)).flipped())
    :power(a, exponent) => {
      base = try a.exact_value(at)
      var product = Ratio { top: Integer.from_int(1) }
      for _ in 0..exponent.abs() { product = product.times(base) }
      if exponent < 0 { product.flipped() } else { product }
    }
  }
}
