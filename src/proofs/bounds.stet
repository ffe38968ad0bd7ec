part of bounds

// Degrees and bits obey the same laws, so each lemma is about either one.
spec type Measure = degree | bits

spec fn Extent.on(self, m: Measure) -> Int {
  claim 0 <= result <= huge

  if m is :degree { @degree } else { @bits }
}

spec fn fits(a: Polynomial, m: Measure, limit: Int) -> Bool {
  opaque

  claim if result { limit >= 0 }

  limit >= huge
    or (limit >= 0 and if m is :degree { a.degree() <= limit } else { a.weight() <= pow2(limit) })
}

proof fn fits_more(a: Polynomial, m: Measure, limit: Int, larger: Int) {
  require fits(a, m, limit), min(limit, huge) <= larger
  claim fits(a, m, larger)
}

proof fn product_fits(a: Polynomial, x: Int, b: Polynomial, y: Int, m: Measure) {
  require fits(a, m, x), fits(b, m, y)
  claim fits(:product(a, b), m, x + y)

  pow2_of_sum(x, y)
}

proof fn sum_fits(a: Polynomial, b: Polynomial, m: Measure, limit: Int) {
  require fits(a, m, limit), fits(b, m, limit)
  claim fits(:sum(a, b), m, limit + Int(m is :bits))
}

proof fn power_fits(a: Polynomial, m: Measure, limit: Int, exponent: Int) {
  require fits(a, m, limit), exponent >= 0
  decreases exponent
  claim fits(:power(a, exponent), m, limit * exponent)

  if exponent > 0 {
    lower = Polynomial.power(a, exponent - 1)
    power_fits(a, m, limit, exponent - 1)
    product_fits(a, limit, lower, limit * (exponent - 1), m)
  }
}

// Each divisor is charged the extent that bounded it when it was divided by.
spec data Entry { extent: Extent, is_used: Bool }

// Adds up the charges of the first `count` divisors, each as many times as its power.
spec fn charge(entries: [Entry], m: Measure, powers: [Int], count: Int) -> Int {
  decreases max(count, 0)
  claim result >= 0

  if not 0 < count <= entries.size { return 0 }
  charge(entries, m, powers, count - 1)
    + entries[count - 1].extent.on(m) * power_at(powers, count - 1)
}

spec fn charge_once(entries: [Entry], m: Measure, with_unused: Bool, count: Int) -> Int {
  decreases max(count, 0)
  claim result >= 0

  if not 0 < count <= entries.size { return 0 }
  last = entries[count - 1]
  earlier = charge_once(entries, m, with_unused, count - 1)
  if with_unused or last.is_used { earlier + last.extent.on(m) } else { earlier }
}

proof fn adding_charges(entries: [Entry], m: Measure, a: [Int], b: [Int], c: [Int], n: Int) {
  require 0 <= n <= entries.size, add_up(a, b, c, n)
  decreases n
  claim charge(entries, m, c, n) == charge(entries, m, a, n) + charge(entries, m, b, n)

  if n > 0 { adding_charges(entries, m, a, b, c, n - 1) }
}

proof fn repeating_charges(entries: [Entry], m: Measure, a: [Int], exponent: Int, n: Int) {
  require 0 <= n <= entries.size, exponent >= 0
  decreases n
  claim charge(entries, m, repeated(a, exponent), n) == charge(entries, m, a, n) * exponent

  if n > 0 {
    repeating_charges(entries, m, a, exponent, n - 1)
    prove power_at(repeated(a, exponent), n - 1) == power_at(a, n - 1) * exponent
  }
}

spec fn powers_within(powers: [Int], multiplicity: Int) -> Bool {
  every i in 0..powers.size { min(power_at(powers, i), huge) <= multiplicity }
}

spec fn are_all_used(entries: [Entry], powers: [Int]) -> Bool {
  every i, entry in entries { entry.is_used or power_at(powers, i) == 0 }
}

proof fn charge_by_multiplicity(
  entries: [Entry],
  m: Measure,
  powers: [Int],
  most: Amount,
  with_unused: Bool,
  n: Int,
) {
  require 0 <= n <= entries.size, powers_within(powers, most)
  require with_unused or are_all_used(entries, powers)
  decreases n
  claim min(charge(entries, m, powers, n), huge) <= charge_once(entries, m, with_unused, n) * most

  if n > 0 {
    charge_by_multiplicity(entries, m, powers, most, with_unused, n - 1)
  }
}

proof fn capped_factors(a: Int, x: Int, b: Int, y: Int) {
  require a >= 0, b >= 0, min(a, huge) <= x, min(b, huge) <= y
  claim min(a * b, huge) <= x * y
}

proof fn earlier_charges(entries: [Entry], next: Entry, m: Measure, powers: [Int], n: Int) {
  require 0 <= n <= entries.size
  decreases n
  claim charge(entries + [next], m, powers, n) == charge(entries, m, powers, n)
  claim charge_once(entries + [next], m, true, n) == charge_once(entries, m, true, n)
  claim charge_once(entries + [next], m, false, n) == charge_once(entries, m, false, n)

  if n > 0 { earlier_charges(entries, next, m, powers, n - 1) }
}

// The divisors so far, what each is charged, and the capped totals that `measure` keeps.
spec data Ledger {
  divisors: List<Polynomial>,
  entries: List<Entry>,
  totals: Totals,
  measure: Measure,
}

spec fn Ledger.is_sound(self) -> Bool {
  @entries.size == @divisors.size
    and min(charge_once(@entries, @measure, true, @entries.size), huge) <= @totals.all.on(@measure)
    and min(charge_once(@entries, @measure, false, @entries.size), huge)
      <= @totals.used.on(@measure)
    and every i, divisor in @divisors { fits(divisor, @measure, @entries[i].extent.on(@measure)) }
}

spec fn Ledger.charge(self, powers: [Int]) -> Int {
  charge(@entries, @measure, powers, @entries.size)
}

// What the comments on Shape's fields say.
spec fn Ledger.covers(self, shape: Shape, a: Quotient) -> Bool {
  opaque
  a.powers.size <= @entries.size
    and min(@charge(a.powers), huge) <= shape.denominator.on(@measure)
    and fits(a.numerator, @measure, @charge(a.powers) + shape.excess.on(@measure))
    and powers_within(a.powers, shape.multiplicity)
    and (shape.has_unused_divisor or are_all_used(@entries, a.powers))
}

spec fn Ledger.with_divisor(self, shape: Shape, a: Quotient, is_used: Bool) -> Ledger {
  Ledger {
    ..self,
    divisors: @divisors + [a.numerator],
    entries: @entries + [Entry { extent: shape.numerator(), is_used }],
    totals: @totals.with_divisor(shape.numerator(), is_used),
  }
}

proof fn denominator_fits(ledger: Ledger, powers: [Int], n: Int) {
  spec (entries, m) = (ledger.entries, ledger.measure)

  require ledger.is_sound(), 0 <= n <= entries.size
  decreases n

  claim fits(product_up_to(ledger.divisors, powers, n), m, charge(entries, m, powers, n))

  if n > 0 {
    (last, limit, count) =
      (ledger.divisors[n - 1], entries[n - 1].extent.on(m), power_at(powers, n - 1))
    earlier = product_up_to(ledger.divisors, powers, n - 1)
    denominator_fits(ledger, powers, n - 1)
    power_fits(last, m, limit, count)
    product_fits(earlier, charge(entries, m, powers, n - 1), :power(last, count), limit * count, m)
  }
}

proof fn whole_is_covered(ledger: Ledger, excess: Extent, numerator: Polynomial) {
  require fits(numerator, ledger.measure, excess.on(ledger.measure))
  claim ledger.covers(Shape { excess }, Quotient { numerator })
}

proof fn negation_is_covered(ledger: Ledger, shape: Shape, a: Quotient) {
  require ledger.covers(shape, a)
  claim ledger.covers(shape, a.negated())
}

proof fn still_covered(
  ledger: Ledger,
  x: Shape,
  divisor: Quotient,
  is_used: Bool,
  shape: Shape,
  a: Quotient,
) {
  require ledger.covers(shape, a)
  claim ledger.with_divisor(x, divisor, is_used).covers(shape, a)
}

proof fn reciprocal_is_covered(ledger: Ledger, x: Shape, a: Quotient, is_used: Bool) {
  spec (next, flipped) = (ledger.with_divisor(x, a, is_used), a.flipped(ledger.divisors))
  spec shape = Shape {
    denominator: x.numerator(),
    multiplicity: 1,
    has_unused_divisor: not is_used,
  }

  require ledger.is_sound(), ledger.covers(x, a)

  claim next.is_sound()
  claim next.covers(shape, flipped)

  (m, n) = (ledger.measure, ledger.entries.size)
  unfold ledger.covers(x, a)
  earlier_charges(ledger.entries, Entry { extent: x.numerator(), is_used }, m, [], n)
  prove power_at(flipped.powers, n) == 1
  denominator_fits(ledger, a.powers, n)
  fits_more(flipped.numerator, m, ledger.charge(a.powers), x.numerator().on(m))
  fits_more(a.numerator, m, ledger.charge(a.powers) + x.excess.on(m), x.numerator().on(m))
}

proof fn within_all_divisors(ledger: Ledger, powers: [Int], shape: Shape) {
  spec (most, with_unused) = (shape.multiplicity, shape.has_unused_divisor)

  require ledger.is_sound(), powers_within(powers, most)
  require with_unused or are_all_used(ledger.entries, powers)

  claim min(ledger.charge(powers), huge)
    <= ledger.totals.total(with_unused).times(most).on(ledger.measure)

  (m, n) = (ledger.measure, ledger.entries.size)
  charge_by_multiplicity(ledger.entries, m, powers, most, with_unused, n)
}

// One term of a sum, once it's over the common denominator.
proof fn term_fits(
  ledger: Ledger,
  x: Shape,
  a: Quotient,
  lacks: [Int],
  common: [Int],
  excess: Int,
) {
  spec (m, n) = (ledger.measure, ledger.entries.size)
  spec factor = denominator(ledger.divisors, lacks)

  require ledger.is_sound(), ledger.covers(x, a), add_up(a.powers, lacks, common, n)
  require x.excess.on(m) <= excess

  claim fits(:product(a.numerator, factor), m, ledger.charge(common) + excess)

  limit = ledger.charge(a.powers) + x.excess.on(m)
  adding_charges(ledger.entries, m, a.powers, lacks, common, n)
  denominator_fits(ledger, lacks, n)
  product_fits(a.numerator, limit, factor, ledger.charge(lacks), m)
  fits_more(
    :product(a.numerator, factor),
    m,
    limit + ledger.charge(lacks),
    ledger.charge(common) + excess,
  )
}

proof fn sum_is_covered(ledger: Ledger, x: Shape, a: Quotient, y: Shape, b: Quotient) {
  spec (shape, sum) = (x.add(y, ledger.totals), a.plus(b, ledger.divisors))

  require ledger.is_sound(), ledger.covers(x, a), ledger.covers(y, b)

  claim ledger.covers(shape, sum)

  (m, n) = (ledger.measure, ledger.entries.size)
  (a_lacks, b_lacks) = (lacking(a.powers, b.powers), lacking(b.powers, a.powers))
  common_powers(a.powers, b.powers, n)
  prove fits(sum.numerator, m, ledger.charge(sum.powers) + shape.excess.on(m)) by {
    excess = max(x.excess.on(m), y.excess.on(m))
    limit = ledger.charge(sum.powers) + excess
    term_fits(ledger, x, a, a_lacks, sum.powers, excess)
    term_fits(ledger, y, b, b_lacks, sum.powers, excess)
    if sum.numerator is :sum(left, right) { sum_fits(left, right, m, limit) }
  }

  prove min(ledger.charge(sum.powers), huge) <= shape.denominator.on(m) by {
    within_all_divisors(ledger, sum.powers, shape)
    adding_charges(ledger.entries, m, a.powers, a_lacks, sum.powers, n)
    adding_charges(ledger.entries, m, a_lacks, lacking(a_lacks, b.powers), b.powers, n)
  }
}

proof fn product_is_covered(ledger: Ledger, x: Shape, a: Quotient, y: Shape, b: Quotient) {
  spec (shape, product) = (x.multiply(y), a.times(b))

  require ledger.covers(x, a), ledger.covers(y, b)

  claim ledger.covers(shape, product)

  (m, n) = (ledger.measure, ledger.entries.size)
  a_limit = ledger.charge(a.powers) + x.excess.on(m)
  b_limit = ledger.charge(b.powers) + y.excess.on(m)
  adding_charges(ledger.entries, m, a.powers, b.powers, product.powers, n)
  product_fits(a.numerator, a_limit, b.numerator, b_limit, m)
}

proof fn power_is_covered(ledger: Ledger, x: Shape, a: Quotient, exponent: Int, capped: Amount) {
  spec (shape, raised) = (x.power(capped), a.raised(exponent))

  require ledger.covers(x, a), exponent >= 0, capped == min(exponent, huge)

  claim ledger.covers(shape, raised)

  (m, charged) = (ledger.measure, ledger.charge(a.powers))
  repeating_charges(ledger.entries, m, a.powers, exponent, ledger.entries.size)
  prove fits(raised.numerator, m, charged * exponent + shape.excess.on(m)) by {
    excess = x.excess.on(m)
    power_fits(a.numerator, m, charged + excess, exponent)
  }

  prove every i in 0..raised.powers.size {
    min(power_at(raised.powers, i), huge) <= shape.multiplicity
  }

  capped_factors(charged, x.denominator.on(m), exponent, capped)
}

proof fn digits_fit(digits: [u8]) {
  require is_decimal(digits)
  decreases digits.size
  claim value_of_digits(digits, 10) < pow10(digits.size)

  if digits.size > 0 { digits_fit(digits[..digits.size - 1]) }
}

proof fn ten_bits_for_three_digits(count: Int, bits: Int) {
  require count >= 0, 10 * count <= 3 * bits
  decreases count
  claim pow10(count) <= pow2(bits)

  if count >= 3 { ten_bits_for_three_digits(count - 3, bits - 10) }
}

// The variables of `measure`, and what it added to `totals` for each divisor.
spec data Progress {
  stack: List<Shape> = [],
  totals: Totals = Totals {},
  entries: List<Entry> = [],
}

spec fn Progress.item(self, position: Int) -> Shape {
  if 0 <= position < @stack.size { @stack[position] } else { Shape {} }
}

spec fn Progress.ledger(self, expansion: Expansion, measure: Measure) -> Ledger {
  Ledger { divisors: expansion.divisors, entries: @entries, totals: @totals, measure }
}

spec fn Progress.covers(self, expansion: Expansion, m: Measure) -> Bool {
  @stack.size == expansion.stack.size
    and @ledger(expansion, m).is_sound()
    and every i, shape in @stack { @ledger(expansion, m).covers(shape, expansion.stack[i]) }
}

spec fn leaf_extent(formula: Formula, step: formula.Step) -> Extent {
  match step {
    :number(number) => Extent { bits: ceil_log2(number) }
    :long_number(index) if index < formula.long_numbers.size => Extent {
      bits: i128((formula.long_numbers[index].size * 10 + 2) / 3),
    }
    :variable(_) => Extent { degree: 1 }
    else => Extent {}
  }
}

spec fn Progress.step_shape(self, formula: Formula, step: formula.Step, is_used: Bool) -> Shape {
  last = @item(@stack.size - 1)
  match step {
    :number(_) | :long_number(_) | :variable(_) => Shape { excess: leaf_extent(formula, step) }
    :part(index) => @item(index)
    :negate => last
    :reciprocal => Shape {
      denominator: last.numerator(),
      multiplicity: 1,
      has_unused_divisor: not is_used,
    }
    :add => last.add(@item(@stack.size - 2), @totals)
    :multiply => last.multiply(@item(@stack.size - 2))
    :power(_) | :long_power(_) => last.power(i128(min(constant_of(formula, step), huge)))
  }
}

// The bounds hold whichever steps are called used.
spec fn progress_after(formula: Formula, used: [Bool], count: Int) -> Progress {
  decreases max(count, 0)

  if not 0 < count <= formula.steps.size { return Progress {} }
  (earlier, step) = (progress_after(formula, used, count - 1), formula.steps[count - 1])
  is_used = used.get(count - 1) == true
  stack = earlier.stack[..kept_by(step, earlier.stack.size)]
    + [earlier.step_shape(formula, step, is_used)]
  if step is not :reciprocal { return Progress { ..earlier, stack } }
  extent = earlier.item(earlier.stack.size - 1).numerator()
  Progress {
    stack,
    totals: earlier.totals.with_divisor(extent, is_used),
    entries: earlier.entries + [Entry { extent, is_used }],
  }
}

proof fn leaf_fits(formula: Formula, step: formula.Step, expansion: Expansion, m: Measure) {
  spec (leaf, extent) =
    (expansion.step_quotient(formula, step).numerator, leaf_extent(formula, step))

  require step is :number(_) | :long_number(_) | :variable(_)

  claim fits(leaf, m, extent.on(m))

  if step is :number(number) { pow2_is_shift(extent.bits) }
  if step is :long_number(index)
      and formula.long_numbers.get(index) is some(digits)
      and is_decimal(digits) {
    digits_fit(digits)
    ten_bits_for_three_digits(digits.size, extent.bits)
  }
}

proof fn item_is_covered(progress: Progress, expansion: Expansion, m: Measure, position: Int) {
  require progress.covers(expansion, m)
  claim progress.ledger(expansion, m).covers(progress.item(position), expansion.item(position))
}

proof fn step_is_covered(
  formula: Formula,
  step: formula.Step,
  is_used: Bool,
  progress: Progress,
  expansion: Expansion,
  m: Measure,
) {
  spec (ledger, last) = (progress.ledger(expansion, m), progress.stack.size - 1)
  spec (x, a) = (progress.item(last), expansion.item(last))
  spec next = if step is :reciprocal { ledger.with_divisor(x, a, is_used) } else { ledger }
  spec quotient = expansion.step_quotient(formula, step)

  require progress.covers(expansion, m)

  claim next.is_sound() and next.covers(progress.step_shape(formula, step, is_used), quotient)

  (y, b) = (progress.item(last - 1), expansion.item(last - 1))
  item_is_covered(progress, expansion, m, last)
  item_is_covered(progress, expansion, m, last - 1)
  if step is :number(_) | :long_number(_) | :variable(_) {
    leaf_fits(formula, step, expansion, m)
    whole_is_covered(ledger, leaf_extent(formula, step), quotient.numerator)
  }

  if step is :part(index) { item_is_covered(progress, expansion, m, index) }
  if step is :negate { negation_is_covered(ledger, x, a) }
  if step is :reciprocal { reciprocal_is_covered(ledger, x, a, is_used) }
  if step is :add { sum_is_covered(ledger, x, a, y, b) }
  if step is :multiply { product_is_covered(ledger, x, a, y, b) }
  if step is :power(_) | :long_power(_) {
    exponent = constant_of(formula, step)
    power_is_covered(ledger, x, a, exponent, i128(min(exponent, huge)))
  }
}

proof fn steps_are_covered(formula: Formula, used: [Bool], m: Measure, count: Int) {
  require 0 <= count <= formula.steps.size
  decreases count
  claim progress_after(formula, used, count).covers(expansion_after(formula, count), m)

  if count > 0 {
    (progress, expansion) =
      (progress_after(formula, used, count - 1), expansion_after(formula, count - 1))
    next = progress_after(formula, used, count).ledger(expansion_after(formula, count), m)
    (x, a) = (progress.item(progress.stack.size - 1), expansion.item(progress.stack.size - 1))
    is_used = used.get(count - 1) == true
    steps_are_covered(formula, used, m, count - 1)
    step_is_covered(formula, formula.steps[count - 1], is_used, progress, expansion, m)
    prove every i, shape in progress.stack { next.covers(shape, expansion.stack[i]) } by {
      still_covered(progress.ledger(expansion, m), x, a, is_used, shape, expansion.stack[i])
    }
  }
}

spec fn Bound.denominator_limit(self, m: Measure) -> Int {
  @shape.denominator.least(@divisors.times(@shape.multiplicity)).on(m)
}

spec fn Bound.covers_on(self, ratio: Ratio, m: Measure) -> Bool {
  fits(ratio.denominator, m, @denominator_limit(m))
    and fits(ratio.numerator, m, @denominator_limit(m) + @shape.excess.on(m))
}

spec fn final_bound(formula: Formula, used: [Bool], position: Int) -> Bound {
  progress = progress_after(formula, used, formula.steps.size)
  progress.item(position).bound(progress.totals)
}

proof fn ratio_is_covered_on(formula: Formula, used: [Bool], position: Int, m: Measure) {
  spec (bound, ratio) = (final_bound(formula, used, position), part_ratio(formula, position))
  claim bound.covers_on(ratio, m)

  count = formula.steps.size
  (progress, expansion) = (progress_after(formula, used, count), expansion_after(formula, count))
  (ledger, a) = (progress.ledger(expansion, m), expansion.item(position))
  (limit, excess) = (bound.denominator_limit(m), bound.shape.excess.on(m))
  steps_are_covered(formula, used, m, count)
  within_all_divisors(ledger, a.powers, bound.shape)
  denominator_fits(ledger, a.powers, ledger.entries.size)
  fits_more(ratio.denominator, m, ledger.charge(a.powers), limit)
  fits_more(ratio.numerator, m, ledger.charge(a.powers) + excess, limit + excess)
}

proof fn ratio_is_covered(formula: Formula, used: [Bool], position: Int) {
  claim final_bound(formula, used, position).covers(part_ratio(formula, position))

  ratio_is_covered_on(formula, used, position, :degree)
  ratio_is_covered_on(formula, used, position, :bits)  // The same argument bounds the coefficients.
}

proof fn gap_fits(first: Bound, a: Ratio, second: Bound, b: Ratio, m: Measure) {
  require first.covers_on(a, m), second.covers_on(b, m)
  claim fits(a.gap(b), m, difference(first, second).on(m))

  (s, t) = (first.denominator_limit(m), second.denominator_limit(m))
  (e, f) = (first.shape.excess.on(m), second.shape.excess.on(m))
  limit = s + t + max(e, f)
  left = Polynomial.product(a.numerator, b.denominator)
  right = Polynomial.product(b.numerator, a.denominator)
  product_fits(a.numerator, s + e, b.denominator, t, m)
  product_fits(b.numerator, t + f, a.denominator, s, m)
  fits_more(left, m, s + t + e, limit)
  fits_more(:product(:constant(-1), right), m, s + t + f, limit)

  most = max(first.shape.multiplicity, second.shape.multiplicity)
  (u, v) = (first.divisors.on(m), second.divisors.on(m))
  prove s <= u * most and t <= v * most
  fits_more(a.gap(b), m, limit + Int(m is :bits), difference(first, second).on(m))
}
