// Evaluates a formula at one point, modulo a prime.
import ./divisibility {
  sum_of_multiples, congruent_ratio, divides, is_prime, power_of_one, prime_divides_product,
  ratio_power, same_ratio, scaled_multiple, small_multiple, substitute_ratio,
}
import ./field {
  Field, Modulus, Natural, Residue, constants, equal_residues, own_value, product_of, sum_of, zero,
}
import ./formula { Formula, pop_operand }
import ./meaning {
  Fraction, constant_of, fraction_at, is_decimal, kept_by, part_value, stack_after, step_value,
  whole_value,
}

part proofs/evaluation

pub data Point { prime: Modulus, variables: Map<Text, Natural> }

// Denominators are carried along, since an inverse costs as much as 200 products. A denominator is
// never zero: whatever depends on a division by zero has no Value at all.
pub type Value { numerator: Residue, denominator: Residue }

// The values of a formula and its named parts at one point.
pub data Values { whole: Value?, parts: List<Value?> }

const chunk_digits = 18
const chunk_base = 10.pow(chunk_digits)

// Whether the value is this fraction modulo the prime, and is none just if that divided by zero
// there.
pub spec fn represents(field: Field, value: Value?, exact: Fraction) -> Bool {
  opaque

  claim if result { (value is none) == divides(field.modulus, exact.divisors) }

  a = value else return divides(field.modulus, exact.divisors)
  (top, bottom) = (field.value(a.numerator), field.value(a.denominator))
  not divides(field.modulus, exact.divisors)
    and field.holds(a.numerator)
    and field.holds(a.denominator)
    and same_ratio(field.modulus, top, bottom, exact.top, exact.bottom)
}

pub spec fn Values.are_exact(self, field: Field, formula: Formula, at: Map<Text, Natural>) -> Bool {
  represents(field, @whole, whole_value(formula, at))
    and every i, part in @parts { represents(field, part, part_value(formula, at, i)) }
}

pub fn Value.equals(self, other: Value, field: Field) -> Bool {
  field.multiply(@numerator, other.denominator) == field.multiply(other.numerator, @denominator)
}

pub spec fn Value.has_number(self, field: Field, number: Int) -> Bool {
  if field.holds(@numerator) and field.holds(@denominator) {
    number < field.modulus and divides(field.modulus, number * @bottom(field) - @top(field))
  }
}

pub fn Value.number(self, field: Field) -> Natural {
  claim @has_number(field, result)

  if @denominator == field.one {
    proof dividing_by_one(field, self, field.number(@numerator))
    return field.number(@numerator)
  }

  field.number(field.multiply(@numerator, field.inverse(@denominator)))
}

// Returns each part's `number`, with just one inverse for all of them.
pub fn Values.part_numbers(self, field: Field) -> List<Natural?> {
  inverses = field.inverses(@parts.map(part => part?.denominator else field.one))
  List.filled_by(@parts.size, index => {
    @parts[index].map(part => field.number(field.multiply(part.numerator, inverses[index])))
  })
}

// The point needs a value for each of the formula's variables.
pub fn evaluate(formula: Formula, point: Point) -> Values {
  claim if is_prime(point.prime) {
    result.are_exact(Field(point.prime), formula, point.variables)
  }

  field = Field(point.prime)
  variables = formula.variables.map(name => field.residue(point.variables[name]))
  var stack = List<Value?>()
  for done, step in formula.steps {
    spec exact = stack_after(formula, point.variables, done)

    invariant if is_prime(field.modulus) { all_represent(field, stack, exact) }

    spec operands = stack
    value: Value? = match step {
      :number(number) => over_one(field, field.residue(number))
      :long_number(index) => over_one(field, reduce_digits(field, formula.long_numbers[index]))
      :variable(index) => over_one(field, variables[index])
      :part(index) => stack[index]
      :negate => negate(field, pop_operand(edit stack))
      :reciprocal => reciprocal(pop_operand(edit stack))
      :add => add(field, pop_operand(edit stack), pop_operand(edit stack))
      :multiply => multiply(field, pop_operand(edit stack), pop_operand(edit stack))
      :power(exponent) => power(field, pop_operand(edit stack), base => field.power(base, exponent))
      :long_power(index) => {
        exponent = formula.long_exponents[index].limbs
        power(field, pop_operand(edit stack), base => field.long_power(base, exponent))
      }
    }

    prove if is_prime(field.modulus) {
      represents(field, value, step_value(formula, point.variables, step, exact))
    } by {
      operations_are_exact(field, operands, exact)
      if step is :number(_) | :long_number(_) | :variable(_) and value is some(whole) {
        whole_is_exact(
          field,
          whole.numerator,
          step_value(formula, point.variables, step, exact).top,
        )
      } else if step is :power(_) | :long_power(_) {
        last = exact.size - 1
        power_is_exact(field, operands[last], exact[last], constant_of(formula, step), value)
      }
    }

    stack.push(value)
  }

  whole = pop_operand(edit stack)
  Values { whole, parts: stack }
}

fn over_one(field: Field, numerator: Residue) -> Value {
  Value { numerator, denominator: field.one }
}

// Horner's rule takes linear time, where converting the digits to a big integer wouldn't.
fn reduce_digits(field: Field, digits: [u8]) -> Residue {
  claim is_decimal(digits) and field.stands_for(result, value_of_digits(digits, 10))

  base = field.residue(chunk_base)
  head = (digits.size - 1) % chunk_digits + 1
  var total = reduce_chunk(field, digits[..head])
  spec var end = head
  for chunk in digits[head..].chunks(chunk_digits) {
    invariant 0 <= end <= digits.size and (digits.size - end) % chunk_digits == 0
    invariant _rest == digits[end..].chunks(chunk_digits)
    invariant is_decimal(digits[..end])
    invariant field.stands_for(total, value_of_digits(digits[..end], 10))

    proof next_chunk(field, total, digits[..end], reduce_chunk(field, chunk), chunk)
    spec end += chunk_digits
    total = field.add(field.multiply(total, base), reduce_chunk(field, chunk))
  }

  total
}

fn reduce_chunk(field: Field, digits: [u8]) -> Residue {
  claim is_decimal(digits) and field.stands_for(result, value_of_digits(digits, 10))

  field.residue(digits.parse_digits(10) else panic("a long number has only digits"))
}

fn negate(field: Field, operand: Value?) -> Value? {
  claim (result is none) == (operand is none)

  a = try operand
  Value { ..a, numerator: field.negate(a.numerator) }
}

fn reciprocal(operand: Value?) -> Value? {
  claim (result is not none) == (operand is some(divisor) and divisor.numerator != zero)

  a = try operand
  if a.numerator == zero { return none }
  Value { numerator: a.denominator, denominator: a.numerator }
}

fn add(field: Field, left: Value?, right: Value?) -> Value? {
  claim (result is none) == (left is none or right is none)

  (a, b) = (try left, try right)
  if a.denominator == b.denominator {
    return Value { ..a, numerator: field.add(a.numerator, b.numerator) }
  }

  Value {
    numerator: field.add(
      scale(field, a.numerator, b.denominator),
      scale(field, b.numerator, a.denominator),
    ),
    denominator: scale(field, a.denominator, b.denominator),
  }
}

fn multiply(field: Field, left: Value?, right: Value?) -> Value? {
  claim (result is none) == (left is none or right is none)

  (a, b) = (try left, try right)
  Value {
    numerator: field.multiply(a.numerator, b.numerator),
    denominator: scale(field, a.denominator, b.denominator),
  }
}

fn power(field: Field, operand: Value?, raise: fn(Residue) -> Residue) -> Value? {
  claim (result is none) == (operand is none)

  a = try operand
  denominator = if a.denominator == field.one { field.one } else { raise(a.denominator) }
  Value { numerator: raise(a.numerator), denominator }
}

// Most denominators are 1.
inline fn scale(field: Field, a: Residue, denominator: Residue) -> Residue {
  if denominator == field.one { a } else { field.multiply(a, denominator) }
}
