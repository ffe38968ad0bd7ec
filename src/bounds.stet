// Bounds the degree and the coefficients that a formula would have if it were expanded.
//
// Each subexpression is a fraction N / D of polynomials with whole coefficients, where D is a
// product of powers of *divisors*: the numerators of whatever has been divided by. A sum is put
// over the least common multiple of those products. Wherever no division by zero occurs, even
// modulo a prime, no divisor in D is zero and the value is N / D.
import big { Nat }
import ./expansion {
  Expansion, Quotient, add_up, common_powers, denominator, expansion_after, lacking, part_ratio,
  power_at, product_up_to, repeated, whole_ratio,
}
import ./formula { Formula, pop_operand }
import ./meaning { constant_of, is_decimal, kept_by }
import ./polynomial { Polynomial, Ratio }

part proofs/bounds

// An amount this large gives no bound on the chance of error, so it stands for any larger one.
pub const huge: i128 = 1 << 122

pub type Amount = i128 where 0 <= it <= huge

// A polynomial has at most this total degree, and the absolute values of its coefficients add up to
// at most 2^bits. Both add when polynomials are multiplied.
pub data Extent { degree: Amount = 0, bits: Amount = 0 }

pub spec fn Extent.bounds(self, polynomial: Polynomial) -> Bool {
  (@degree == huge or polynomial.degree() <= @degree)
    and (@bits == huge or polynomial.weight() <= pow2(@bits))
}

type Shape {
  denominator: Extent = Extent {},   // Bounds the total of the extents of D's divisors.
  excess: Extent = Extent {},        // Bounds how far N's extent is above that total.
  multiplicity: Amount = 0,          // Bounds the power of any one divisor in D.
  has_unused_divisor: Bool = false,  // Whether D may have one that the formula itself doesn't use.
}

// The total extent of a formula's divisors. It's also kept for just those that the formula itself
// depends on, so that a part which it doesn't use can't loosen its bounds.
type Totals { all: Extent = Extent {}, used: Extent = Extent {} }

// A Shape, with the total extent of the divisors that its D may have.
pub type Bound { shape: Shape, divisors: Extent }

pub data Bounds { whole: Bound, parts: List<Bound> }

pub spec fn Bound.covers(self, ratio: Ratio) -> Bool {
  opaque
  @covers_on(ratio, :degree) and @covers_on(ratio, :bits)
}

pub fn measure(formula: Formula) -> Bounds {
  claim result.whole.covers(whole_ratio(formula))
  claim every i, part in result.parts { part.covers(part_ratio(formula, i)) } by {
    ratio_is_covered(formula, formula.used_steps(), i)
  }

  used = formula.used_steps()
  var stack = List<Shape>(), totals = Totals {}
  for done, step in formula.steps {
    spec progress = progress_after(formula, used, done)

    invariant stack == progress.stack and totals == progress.totals

    shape = match step {
      :number(number) => Shape { excess: Extent { bits: ceil_log2(number) } }
      :long_number(index) => {
        // Three digits need fewer than ten bits.
        Shape { excess: Extent { bits: (formula.long_numbers[index].size * 10).ceil_div(3) } }
      }
      :variable(_) => Shape { excess: Extent { degree: 1 } }
      :part(index) => stack[index]
      :negate => pop_operand(edit stack)
      :reciprocal => pop_operand(edit stack).reciprocal(used[done], edit totals)
      :add => pop_operand(edit stack).add(pop_operand(edit stack), totals)
      :multiply => pop_operand(edit stack).multiply(pop_operand(edit stack))
      :power(exponent) => pop_operand(edit stack).power(exponent)
      :long_power(index) => pop_operand(edit stack).power(amount(formula.long_exponents[index]))
    }

    stack.push(shape)
  }

  proof steps_are_covered(formula, used, :degree, formula.steps.size)
  proof ratio_is_covered(formula, used, stack.size - 1)
  whole = pop_operand(edit stack).bound(totals)
  Bounds { whole, parts: stack.map(shape => shape.bound(totals)) }
}

// Bounds the numerator of first - second, which is the zero polynomial just if the two are equal.
pub fn difference(first: Bound, second: Bound) -> Extent {
  divisors = first.divisors.plus(second.divisors)
  first.shape.add(second.shape, Totals { all: divisors, used: divisors }).numerator()
}

pub proof fn difference_is_a_bound(first: Bound, a: Ratio, second: Bound, b: Ratio) {
  require first.covers(a), second.covers(b)
  claim difference(first, second).bounds(a.gap(b))

  gap_fits(first, a, second, b, :degree)
  gap_fits(first, a, second, b, :bits)  // The same argument bounds the coefficients.
}

fn Totals.total(self, with_unused: Bool) -> Extent {
  if with_unused { @all } else { @used }
}

fn Totals.with_divisor(self, extent: Extent, is_used: Bool) -> Totals {
  Totals { all: @all.plus(extent), used: if is_used { @used.plus(extent) } else { @used } }
}

fn Shape.bound(self, totals: Totals) -> Bound {
  Bound { shape: self, divisors: totals.total(@has_unused_divisor) }
}

fn Shape.numerator(self) -> Extent { @denominator.plus(@excess) }

// N becomes a new divisor. The old D is no larger than N's bound, so there's no excess.
fn Shape.reciprocal(self, is_used: Bool, edit totals: Totals) -> Shape {
  totals = totals.with_divisor(@numerator(), is_used)
  Shape { denominator: @numerator(), multiplicity: 1, has_unused_divisor: not is_used }
}

// The common denominator divides both the product of the two and a power of all the divisors. With
// only the first of those, each line of a recurrence such as b = a + a/20 would double the bound.
fn Shape.add(self, other: Shape, totals: Totals) -> Shape {
  multiplicity = max(@multiplicity, other.multiplicity)
  has_unused_divisor = @has_unused_divisor or other.has_unused_divisor
  divisors = totals.total(has_unused_divisor)
  Shape {
    denominator: @denominator.plus(other.denominator).least(divisors.times(multiplicity)),
    excess: @excess.greatest(other.excess).plus(Extent { bits: 1 }),
    multiplicity,
    has_unused_divisor,
  }
}

fn Shape.multiply(self, other: Shape) -> Shape {
  Shape {
    denominator: @denominator.plus(other.denominator),
    excess: @excess.plus(other.excess),
    multiplicity: capped_sum(@multiplicity, other.multiplicity),
    has_unused_divisor: @has_unused_divisor or other.has_unused_divisor,
  }
}

fn Shape.power(self, exponent: Amount) -> Shape {
  Shape {
    denominator: @denominator.times(exponent),
    excess: @excess.times(exponent),
    multiplicity: capped_product(@multiplicity, exponent),
    has_unused_divisor: @has_unused_divisor,
  }
}

fn Extent.plus(self, other: Extent) -> Extent {
  Extent { degree: capped_sum(@degree, other.degree), bits: capped_sum(@bits, other.bits) }
}

fn Extent.times(self, factor: Amount) -> Extent {
  Extent { degree: capped_product(@degree, factor), bits: capped_product(@bits, factor) }
}

fn Extent.least(self, other: Extent) -> Extent {
  Extent { degree: min(@degree, other.degree), bits: min(@bits, other.bits) }
}

fn Extent.greatest(self, other: Extent) -> Extent {
  Extent { degree: max(@degree, other.degree), bits: max(@bits, other.bits) }
}

fn capped_sum(a: Amount, b: Amount) -> Amount { min(a + b, huge) }

fn capped_product(a: Amount, b: Amount) -> Amount {
  claim result == min(a * b, huge)

  min(a.checked_mul(b) else huge, huge)
}

fn amount(number: Nat) -> Amount {
  claim result == min(number.value(), huge)

  min(number.to_integer().to_i128() else huge, huge)
}

fn ceil_log2(number: u32) -> Amount {
  claim result <= 32 and number <= 1 << result

  if number == 0 { 0 } else { (number - 1).bit_width() }
}
