// What a formula's steps mean in ordinary arithmetic, with no modulus and no limit on size. The
// claims are stated in these terms, and none of this is in the built program.
import ./divisibility { divides, same_ratio }
import ./field { Natural }
import ./formula { Formula, Step }

// The number top / bottom. `divisors` is the product of the tops of all that was divided by on the
// way to it, so it's 0 after a division by zero, and a multiple of a prime after one modulo that.
pub spec data Fraction { top: Int, bottom: Int = 1, divisors: Int = 1 }

pub spec fn Fraction.is_defined(self) -> Bool { @divisors != 0 }

// This is 0 just if the two are equal.
pub spec fn Fraction.gap(self, other: Fraction) -> Int { @top * other.bottom - other.top * @bottom }

pub spec fn Fraction.differs_from(self, other: Fraction) -> Bool {
  @is_defined() and other.is_defined() and @gap(other) != 0
}

pub spec fn Fraction.has_remainder(self, remainder: Int, prime: Int) -> Bool {
  not divides(prime, @divisors)
    and 0 <= remainder < prime
    and same_ratio(prime, remainder, 1, @top, @bottom)
}

pub spec fn Fraction.negated(self) -> Fraction { Fraction { ..self, top: -@top } }

pub spec fn Fraction.flipped(self) -> Fraction {
  Fraction { top: @bottom, bottom: @top, divisors: @divisors * @top }
}

pub spec fn Fraction.plus(self, other: Fraction) -> Fraction {
  Fraction {
    top: @top * other.bottom + other.top * @bottom,
    bottom: @bottom * other.bottom,
    divisors: @divisors * other.divisors,
  }
}

pub spec fn Fraction.times(self, other: Fraction) -> Fraction {
  Fraction {
    top: @top * other.top,
    bottom: @bottom * other.bottom,
    divisors: @divisors * other.divisors,
  }
}

pub spec fn Fraction.raised(self, exponent: Int) -> Fraction {
  Fraction { ..self, top: @top.power(exponent), bottom: @bottom.power(exponent) }
}

pub spec fn is_decimal(digits: [u8]) -> Bool {
  every digit in digits { '0' <= digit <= '9' }
}

// The number that a step pushes, or the exponent that it raises to.
pub spec fn constant_of(formula: Formula, step: Step) -> Int {
  claim result >= 0

  match step {
    :number(number) | :power(number) => number
    :long_number(index) if formula.long_numbers.get(index) is some(digits) and is_decimal(digits) =>
      value_of_digits(digits, 10)
    :long_power(index) if index < formula.long_exponents.size =>
      formula.long_exponents[index].value()
    else => 0
  }
}

// The code panics if a step refers to something that's missing, so this default is never relied on.
pub spec fn fraction_at(stack: [Fraction], position: Int) -> Fraction {
  if 0 <= position < stack.size { stack[position] } else { Fraction { top: 0 } }
}

pub spec fn step_value(
  formula: Formula,
  at: Map<Text, Natural>,
  step: Step,
  stack: [Fraction],
) -> Fraction {
  last = fraction_at(stack, stack.size - 1)
  match step {
    :number(_) | :long_number(_) => Fraction { top: constant_of(formula, step) }
    :variable(index) => Fraction {
      top: if formula.variables.get(index) is some(name) { at.get(name) else 0 } else { 0 },
    }
    :part(index) => fraction_at(stack, index)
    :negate => last.negated()
    :reciprocal => last.flipped()
    :add => last.plus(fraction_at(stack, stack.size - 2))
    :multiply => last.times(fraction_at(stack, stack.size - 2))
    :power(_) | :long_power(_) => last.raised(constant_of(formula, step))
  }
}

// How many of a stack's items are left once a step has taken its operands.
pub spec fn kept_by(step: Step, size: Int) -> Int {
  match step {
    :number(_) | :long_number(_) | :variable(_) | :part(_) => size
    :negate | :reciprocal | :power(_) | :long_power(_) => max(size - 1, 0)
    :add | :multiply => max(size - 2, 0)
  }
}

pub spec fn stack_after(formula: Formula, at: Map<Text, Natural>, count: Int) -> [Fraction] {
  decreases max(count, 0)

  if not 0 < count <= formula.steps.size { return [] }
  stack = stack_after(formula, at, count - 1)
  step = formula.steps[count - 1]
  stack[..kept_by(step, stack.size)] + [step_value(formula, at, step, stack)]
}

pub spec fn part_value(formula: Formula, at: Map<Text, Natural>, index: Int) -> Fraction {
  fraction_at(stack_after(formula, at, formula.steps.size), index)
}

pub spec fn whole_value(formula: Formula, at: Map<Text, Natural>) -> Fraction {
  part_value(formula, at, stack_after(formula, at, formula.steps.size).size - 1)
}
