// Writes a formula as a ratio of polynomials, in the way that src/bounds.stet describes, and proves
// that this has the formula's value. None of it is in the built program.
import ./field { Natural }
import ./formula { Formula, Step }
import ./meaning {
  Fraction, constant_of, fraction_at, kept_by, part_value, stack_after, step_value, whole_value,
}
import ./polynomial { Polynomial, Ratio }

part proofs/expansion

// The denominator is a product of the divisors, each to its power.
pub spec data Quotient { numerator: Polynomial, powers: List<Int> = [] }

pub spec data Expansion { stack: List<Quotient> = [], divisors: List<Polynomial> = [] }

pub spec fn power_at(powers: [Int], index: Int) -> Int {
  if 0 <= index < powers.size { max(powers[index], 0) } else { 0 }
}

// Multiplies the first `count` divisors, each to its power.
pub spec fn product_up_to(divisors: [Polynomial], powers: [Int], count: Int) -> Polynomial {
  decreases max(count, 0)

  if not 0 < count <= divisors.size { return :constant(1) }
  last = count - 1
  :product(product_up_to(divisors, powers, last), :power(divisors[last], power_at(powers, last)))
}

pub spec fn denominator(divisors: [Polynomial], powers: [Int]) -> Polynomial {
  product_up_to(divisors, powers, divisors.size)
}

// The powers that the first denominator lacks, to be a multiple of the second.
pub spec fn lacking(a: [Int], b: [Int]) -> [Int] {
  range_list(0, b.size).map(i => max(power_at(b, i) - power_at(a, i), 0))
}

pub spec fn joined(a: [Int], b: [Int]) -> [Int] {
  range_list(0, max(a.size, b.size)).map(i => power_at(a, i) + power_at(b, i))
}

pub spec fn repeated(powers: [Int], count: Int) -> [Int] {
  range_list(0, powers.size).map(i => power_at(powers, i) * count)
}

pub spec fn only(index: Int) -> [Int] { range_list(0, index + 1).map(i => Int(i == index)) }

pub spec fn Quotient.negated(self) -> Quotient {
  Quotient { ..self, numerator: :product(:constant(-1), @numerator) }
}

// The numerator is about to be added to the divisors.
pub spec fn Quotient.flipped(self, divisors: [Polynomial]) -> Quotient {
  Quotient { numerator: denominator(divisors, @powers), powers: only(divisors.size) }
}

pub spec fn Quotient.plus(self, other: Quotient, divisors: [Polynomial]) -> Quotient {
  Quotient {
    numerator: :sum(
      :product(@numerator, denominator(divisors, lacking(@powers, other.powers))),
      :product(other.numerator, denominator(divisors, lacking(other.powers, @powers))),
    ),
    powers: joined(@powers, lacking(@powers, other.powers)),
  }
}

pub spec fn Quotient.times(self, other: Quotient) -> Quotient {
  Quotient {
    numerator: :product(@numerator, other.numerator),
    powers: joined(@powers, other.powers),
  }
}

pub spec fn Quotient.raised(self, exponent: Int) -> Quotient {
  Quotient { numerator: :power(@numerator, exponent), powers: repeated(@powers, exponent) }
}

pub spec fn Expansion.item(self, position: Int) -> Quotient {
  if 0 <= position < @stack.size { @stack[position] } else { Quotient { numerator: :constant(0) } }
}

pub spec fn Expansion.step_quotient(self, formula: Formula, step: Step) -> Quotient {
  last = @item(@stack.size - 1)
  match step {
    :number(_) | :long_number(_) => Quotient { numerator: :constant(constant_of(formula, step)) }
    :variable(index) => Quotient {
      numerator: if formula.variables.get(index) is some(name) {
        :variable(name)
      } else {
        :constant(0)
      },
    }
    :part(index) => @item(index)
    :negate => last.negated()
    :reciprocal => last.flipped(@divisors)
    :add => last.plus(@item(@stack.size - 2), @divisors)
    :multiply => last.times(@item(@stack.size - 2))
    :power(_) | :long_power(_) => last.raised(constant_of(formula, step))
  }
}

pub spec fn Expansion.divisors_after(self, step: Step) -> [Polynomial] {
  if step is :reciprocal { @divisors + [@item(@stack.size - 1).numerator] } else { @divisors }
}

pub spec fn expansion_after(formula: Formula, count: Int) -> Expansion {
  decreases max(count, 0)

  if not 0 < count <= formula.steps.size { return Expansion {} }
  earlier = expansion_after(formula, count - 1)
  step = formula.steps[count - 1]
  kept = earlier.stack[..kept_by(step, earlier.stack.size)]
  Expansion {
    stack: kept + [earlier.step_quotient(formula, step)],
    divisors: earlier.divisors_after(step),
  }
}

pub spec fn part_ratio(formula: Formula, index: Int) -> Ratio {
  expansion = expansion_after(formula, formula.steps.size)
  item = expansion.item(index)
  Ratio { numerator: item.numerator, denominator: denominator(expansion.divisors, item.powers) }
}

pub spec fn whole_ratio(formula: Formula) -> Ratio {
  part_ratio(formula, expansion_after(formula, formula.steps.size).stack.size - 1)
}

// Whether top / bottom is this fraction, if that's defined.
spec fn is_fraction(top: Int, bottom: Int, exact: Fraction) -> Bool {
  if exact.is_defined() {
    bottom != 0 and exact.bottom != 0 and top * exact.bottom == exact.top * bottom
  }
}

pub spec fn has_value(ratio: Ratio, at: Map<Text, Natural>, exact: Fraction) -> Bool {
  is_fraction(ratio.numerator.value(at), ratio.denominator.value(at), exact)
}

pub proof fn ratios_are_exact(formula: Formula, at: Map<Text, Natural>, index: Int) {
  claim has_value(part_ratio(formula, index), at, part_value(formula, at, index))
  claim has_value(whole_ratio(formula), at, whole_value(formula, at))

  steps_match(formula, at, formula.steps.size)
}
