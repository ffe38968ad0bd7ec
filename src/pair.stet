// Two formulas over the same variables, and what evaluating both at one point shows.
import parallel
import ./divisibility {
  divides, is_prime, prime_divides_product, ratio_power, scaled_multiple, small_multiple,
  substitute_ratio,
}
import ./evaluation { Point, Value, Values, equals_is_exact, evaluate, number_is_exact, represents }
import ./expansion { has_value, part_ratio, ratios_are_exact, whole_ratio }
import ./field { Field, Modulus, Natural }
import ./formula { Formula }
import ./meaning {
  Fraction, constant_of, fraction_at, part_value, stack_after, step_value, whole_value,
}
import ./polynomial { Polynomial, Ratio }
import ./primes
import ./tally { Outcome }
import ./wording { between_names }

part proofs/pair

pub const easy_prime: Modulus = i128.max_value()  // 2^127 - 1
pub const easy_point_count = 10

pub type Pair {
  pub readonly first: Formula,
  pub readonly second: Formula,
  pub readonly variables: Set<Text>,
}

// One formula defines this name, and the other uses it as a variable. Its definition was probably
// forgotten there, and comparing them anyway would report a difference that isn't real.
pub data NameClash { name: Text }

// What's being compared: the formulas themselves, or a named part of each.
pub type Subject = whole | parts(first: Size, second: Size)

pub data Mismatch { subject: Subject, first: Natural, second: Natural }

pub type Trial { field: Field, first: Values, second: Values }

// The subject's two values in ordinary arithmetic.
pub spec fn Pair.exact_values(
  self,
  subject: Subject,
  at: Map<Text, Natural>,
) -> (Fraction, Fraction) {
  match subject {
    :whole => (whole_value(@first, at), whole_value(@second, at))
    :parts(i, j) => (part_value(@first, at, i), part_value(@second, at, j))
  }
}

pub spec fn Pair.exact_outcome(self, subject: Subject, point: Point) -> Outcome {
  (x, y) = @exact_values(subject, point.variables)
  if divides(point.prime, x.divisors) or divides(point.prime, y.divisors) { return :discarded }
  if divides(point.prime, x.gap(y)) { :agreed } else { :mismatched }
}

// Both sides are defined at the point and differ there in ordinary arithmetic, and the mismatch has
// their remainders modulo the prime, which differ too.
pub spec fn Mismatch.is_true(self, pair: Pair, point: Point) -> Bool {
  (x, y) = pair.exact_values(@subject, point.variables)
  x.differs_from(y)
    and x.has_remainder(@first, point.prime)
    and y.has_remainder(@second, point.prime)
    and @first != @second
}

// The polynomial that a trial of the subject really tests for being zero.
pub spec fn Pair.difference(self, subject: Subject) -> Polynomial {
  (first, second) = @ratios(subject)
  first.gap(second)
}

pub spec fn Pair.ratios(self, subject: Subject) -> (Ratio, Ratio) {
  match subject {
    :whole => (whole_ratio(@first), whole_ratio(@second))
    :parts(i, j) => (part_ratio(@first, i), part_ratio(@second, j))
  }
}

pub proof fn trials_test_the_difference(pair: Pair, subject: Subject, point: Point) {
  spec exact = pair.exact_values(subject, point.variables)
  spec value = pair.difference(subject).value(point.variables)

  // If the two sides differ anywhere, it isn't the zero polynomial.
  claim if exact.0.differs_from(exact.1) { value != 0 }

  // A trial agrees only at one of its roots modulo the prime.
  claim if is_prime(point.prime) and pair.exact_outcome(subject, point) is :agreed {
    divides(point.prime, value)
  }

  sides_are_ratios(pair, subject, point)
  gap_of_ratios(pair.ratios(subject).0, exact.0, pair.ratios(subject).1, exact.1, point)
}

pub spec fn Trial.is_exact(self, pair: Pair, point: Point) -> Bool {
  @field.modulus == point.prime
    and @first.are_exact(@field, pair.first, point.variables)
    and @second.are_exact(@field, pair.second, point.variables)
}

// This may rewrite either formula: one whose own name is a part of the other gains that name as a
// part too. It then fails if a part of one formula is a variable in the other.
pub fn Pair.with_shared_names(take first: Formula, take second: Formula) -> Pair {
  // A name that both formulas define is never a part of just one.
  claim if succeeds {
    every name: Text {
      if (old first).defines(name) and (old second).defines(name) {
        result.first.parts.has(name) == result.second.parts.has(name)
      }
    }
  }

  first.share_name_with(second)
  second.share_name_with(first)

  var variables = Set.of(first.variables)
  variables.extend(second.variables)
  check_names(first, variables)
  check_names(second, variables)
  Pair { first, second, variables }
}

fn check_names(formula: Formula, variables: Set<Text>) {
  if formula.parts.first_where(name => variables.has(name)) is some(name) {
    fail NameClash { name }
  }
}

pub fn Pair.parts_label(self, first: Size, second: Size) -> Text {
  (first_name, second_name) = (@first.parts[first], @second.parts[second])
  if first_name == second_name { first_name } else { "{first_name}{between_names}{second_name}" }
}

// The easy point with index 0 gives the variables the values 2, 3, 4 and so on. Each later one
// starts one higher.
pub fn Pair.easy_point(self, index: Size) -> Point {
  claim result.prime == (1 << 127) - 1 and result.variables.size == @variables.size
  claim every i, name in @variables.keys() {
    result.variables.get(name) is some(value) and value == 2 + index + i
  }

  var values = Map<Text, Natural>()
  for name in @variables { values[name] = 2 + index + values.size }
  Point { prime: easy_prime, variables: values }
}

pub fn Pair.random_point(self) -> Point {
  // The prime is newly drawn, and each variable has a draw of its own below it.
  claim last primes.random_prime returned prime and prime == result.prime
  claim last Pair.random_values(_, below) returned values
    and below == result.prime
    and identical(values, result.variables)

  prime = primes.random_prime()
  Point { prime, variables: @random_values(prime) }
}

fn Pair.random_values(self, prime: Modulus) -> Map<Text, Natural> {
  claim before primes.random_below(limit) { limit == prime }
  claim are_the_draws(result)

  var values = Map<Text, Natural>()
  for name in @variables {
    invariant every earlier, _ in values { not _rest.has(earlier) }

    values[name] = primes.random_below(prime)
  }

  values
}

spec fn are_the_draws(values: Map<Text, Natural>) -> Bool {
  draws = primes.random_below.calls
  draws.size == values.size
    and every i, entry in values.entry_list() { draws[i].result == entry.value }
}

pub fn Pair.trial(self, point: Point) -> Trial {
  claim if is_prime(point.prime) { result.is_exact(self, point) }

  (first, second) =
    parallel.both_complete(() => evaluate(@first, point), () => evaluate(@second, point))
  Trial { field: Field(point.prime), first, second }
}

pub fn Trial.part_numbers(self) -> (List<Natural?>, List<Natural?>) {
  (@first.part_numbers(@field), @second.part_numbers(@field))
}

fn Trial.values(self, subject: Subject) -> (Value?, Value?) {
  match subject {
    :whole => (@first.whole, @second.whole)
    :parts(first, second) => (@first.parts[first], @second.parts[second])
  }
}

pub fn Trial.outcome(self, subject: Subject) -> Outcome {
  claim (result is :discarded) == match subject {
    :whole => @first.whole is none or @second.whole is none
    :parts(i, j) => @first.parts[i] is none or @second.parts[j] is none
  }

  (some(first), some(second)) = @values(subject) else return :discarded
  if first.equals(second, @field) { :agreed } else { :mismatched }
}

// Returns none unless both sides are defined, and differ.
pub fn Trial.mismatch(self, subject: Subject) -> Mismatch? {
  claim (result is not none) == (@outcome(subject) is :mismatched)
  claim if result is some(mismatch) {
    mismatch.subject == subject
      and @values(subject) is (some(a), some(b))
      and a.has_number(@field, mismatch.first)
      and b.has_number(@field, mismatch.second)
  }

  (some(first), some(second)) = @values(subject) else return none
  if first.equals(second, @field) { return none }
  Mismatch { subject, first: first.number(@field), second: second.number(@field) }
}
