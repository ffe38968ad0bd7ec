// Counters are the variables that take each whole value in a range, in place of random values.
import unicode

part proofs/counters

const max_digits = 18
const max_combinations = 100_000

pub data Counter { name: Text, value: Int }

// A value for each counter, in the order of their options.
pub type Combination = List<Counter>

pub fn describe(combination: [Counter]) -> Text {
  combination.map(counter => "{counter.name} = {counter.value}").join(", ")
}

pub fn read_value(text: Str) -> Int? {
  digits = text.trim_prefix("-")
  if digits.size > max_digits { return none }

  magnitude = Int(try digits.parse_digits(10))
  if text.starts_with("-") { -magnitude } else { magnitude }
}

// Both ends are included.
pub data Range { name: Text, low: Int, high: Int } where low <= high

fn Range.size(self) -> Int { @high - @low + 1 }

pub table Problem | message: Text {
  malformed       | "expected a range such as n=1..360, whose ends have up to {max_digits} digits"
  backward        | "this range is backward"
  repeated        | "this counter is given twice"
  too_many        | "that makes more than {max_combinations.with_commas()} combinations"
}

fn read_range(text: Str) -> Range {
  (name, some(ends)) = text.cut('=') else fail Problem.malformed
  (first, some(last)) = ends.cut_text("..") else fail Problem.malformed
  (some(low), some(high)) = (read_value(first), read_value(last)) else fail Problem.malformed
  if name.is_empty() { fail Problem.malformed }
  if low > high { fail Problem.backward }
  Range { name: unicode.nfc(name), low, high }
}

pub type Ranges { pub readonly items: List<Range> = [], pub readonly combination_count: Int = 1 }
  claim @combination_count >= 1 and @combination_count == product_of_sizes(@items)

// Whether the combination gives each counter a value in its range.
pub spec fn Ranges.has(self, combination: [Counter]) -> Bool {
  combination.size == @items.size and every i, range in @items {
    combination[i].name == range.name and range.low <= combination[i].value <= range.high
  }
}

// No combination is left out, since each has a position, and `combination` returns it from there.
pub spec fn Ranges.position_of(self, combination: [Counter]) -> Int {
  claim if @has(combination) { 0 <= result < @combination_count }

  position_fits(self, combination, @items.size)
  leading_position(@items, combination, @items.size)
}

pub fn Ranges.new() -> Ranges { Ranges {} }

// Adds a range that's written as in n=1..360. Its counter changes faster than the earlier ones.
pub fn Ranges.add(edit self, text: Str) {
  range = read_range(text)
  if @items.any(earlier => earlier.name == range.name) { fail Problem.repeated }
  if range.size() > max_combinations / @combination_count { fail Problem.too_many }
  @combination_count *= range.size()
  @items.push(range)
}

// The combinations are numbered from 0, in ascending order. A position is like a number with one
// digit for each counter, in which a digit's base is the size of its range.
pub fn Ranges.combination(self, position: Size) -> Combination {
  claim @has(result)
  claim every wanted: Combination {
    if @has(wanted) and @position_of(wanted) == position { result == wanted }
  }

  var combination = @items.map(range => Counter { name: range.name, value: range.low })
  var rest = position
  for index, range in reverse @items {
    invariant every wanted: Combination {
      if @has(wanted) and @position_of(wanted) == position {
        rest == leading_position(@items, wanted, index)
          and every i in index..@items.size { combination[i] == wanted[i] }
      }
    }

    combination[index].value += rest % range.size()
    rest /= range.size()
  }

  combination
}

pub fn Ranges.describe(self) -> Text {
  @items.map(range => "{range.name} = {range.low}..{range.high}").join(", ")
}
