// Works out exponents such as 10^30 or n + 1 exactly, since they can't be reduced modulo the prime.
import big { Integer, Nat }
import ./formula { Formula, Step, pop_operand }

// Without a limit, a tower such as x^9^9^9^9 would use up all memory.
const max_bits = 1_000_000

pub table Problem | message: Str {
  not_constant    | "an exponent can't depend on a variable, unless --for gives it a range"
  not_whole       | "an exponent has to be a whole number"
  undefined       | "this exponent divides by zero"
  too_large       | "working out this exponent takes numbers of over a million bits"
}

// A fraction in its lowest terms.
type Rational { numerator: Integer, denominator: Nat = Nat.from_u64(1) }

// A named part is only worked out if an exponent uses it, and then only once.
pub type Calculator { part_starts: List<Size>, known_parts: Map<u32, Rational> }

pub fn Calculator.new() -> Calculator { Calculator { part_starts: [0], known_parts: Map() } }

// Call this when a named part's last step has been added.
pub fn Calculator.end_part(edit self, formula: Formula) { @part_starts.push(formula.steps.size) }

// Returns the value of the formula's steps from `start` on.
pub fn Calculator.exponent(edit self, formula: Formula, start: Size) -> Integer {
  steps = formula.steps[start..]
  for index in @unknown_parts(formula, steps) {
    @known_parts[index] = @calculate(formula, @part_steps(formula, index))
  }

  value = @calculate(formula, steps)
  if value.denominator.to_u64() != 1 { fail Problem.not_whole }
  value.numerator
}

fn Calculator.part_steps(self, formula: Formula, index: u32) -> [Step] {
  formula.steps[@part_starts[index]..@part_starts[index + 1]]
}

// Returns the parts that have to be worked out before these steps, each after those that it uses.
fn Calculator.unknown_parts(self, formula: Formula, steps: [Step]) -> List<u32> {
  var found = Set<u32>(), pending = parts_in(steps)
  while pending.pop() is some(index) {
    if @known_parts.has(index) or found.has(index) { continue }
    found.add(index)
    pending.append(parts_in(@part_steps(formula, index)))
  }

  found.keys().sorted()
}

fn parts_in(steps: [Step]) -> List<u32> {
  steps.filter_map(step => if step is :part(index) { some(index) } else { none })
}

fn Calculator.calculate(self, formula: Formula, steps: [Step]) -> Rational {
  var stack = List<Rational>()
  for step in steps {
    value = match step {
      :number(number) => Rational { numerator: Integer.from_int(number) }
      :long_number(index) => Rational { numerator: read_integer(formula.long_numbers[index]) }
      :variable(_) => fail Problem.not_constant
      :part(index) => @known_parts[index]
      :negate => negate(pop_operand(edit stack))
      :reciprocal => reciprocal(pop_operand(edit stack))
      :add => add(pop_operand(edit stack), pop_operand(edit stack))
      :multiply => multiply(pop_operand(edit stack), pop_operand(edit stack))
      :power(exponent) => power(pop_operand(edit stack), Nat.from_u64(exponent))
      :long_power(index) => power(pop_operand(edit stack), formula.long_exponents[index])
    }

    stack.push(value)
  }

  pop_operand(edit stack)
}

pub fn read_integer(digits: Str) -> Integer {
  Integer.parse_decimal(digits, digits.size) else panic("the lexer found digits")
}

fn negate(a: Rational) -> Rational { Rational { ..a, numerator: a.numerator.neg() } }

fn reciprocal(a: Rational) -> Rational {
  if a.numerator.is_zero() { fail Problem.undefined }
  Rational {
    numerator: Integer.from_sign_and_magnitude(a.numerator.negative, a.denominator),
    denominator: a.numerator.magnitude,
  }
}

fn add(a: Rational, b: Rational) -> Rational {
  left = a.numerator.mul(b.denominator.to_integer())
  right = b.numerator.mul(a.denominator.to_integer())
  lowest_terms(left.add(right), a.denominator.mul(b.denominator))
}

fn multiply(a: Rational, b: Rational) -> Rational {
  lowest_terms(a.numerator.mul(b.numerator), a.denominator.mul(b.denominator))
}

fn lowest_terms(numerator: Integer, denominator: Nat) -> Rational {
  if max(numerator.magnitude.bit_length(), denominator.bit_length()) > max_bits {
    fail Problem.too_large
  }

  common = numerator.magnitude.gcd(denominator)
  Rational {
    numerator: Integer.from_sign_and_magnitude(
      numerator.negative,
      quotient(numerator.magnitude, common),
    ),
    denominator: quotient(denominator, common),
  }
}

fn quotient(number: Nat, factor: Nat) -> Nat {
  number.div_rem(factor)?.quotient else panic("a denominator's factor isn't zero")
}

fn power(base: Rational, exponent: Nat) -> Rational {
  is_negative = base.numerator.negative and exponent.is_odd()
  magnitude = natural_power(base.numerator.magnitude, exponent)
  Rational {
    numerator: Integer.from_sign_and_magnitude(is_negative, magnitude),
    denominator: natural_power(base.denominator, exponent),
  }
}

fn natural_power(base: Nat, exponent: Nat) -> Nat {
  if base.bit_length() <= 1 and not exponent.is_zero() { return base }

  count = exponent.to_u64() else fail Problem.too_large
  if i128(count) * (base.bit_length() - 1) >= max_bits { fail Problem.too_large }
  base.pow(Size(count))
}
