// A formula as a program for a stack machine. Nothing is expanded, and nothing that runs it
// recurses, so nesting has no limit.
import big { Nat }

// A number of more digits than this doesn't fit in a step.
pub const max_short_digits = 9

// Subtracting is `negate` and `add`, and dividing is `reciprocal` and `multiply`.
pub type Step =
  | number(u32)
  | long_number(index: u32)
  | variable(index: u32)
  | part(index: u32)
  | negate
  | reciprocal
  | add
  | multiply
  | power(exponent: u32)
  | long_power(index: u32)

// The steps have a counter's value in its place, so this is all that's kept of its first use.
pub data CounterUse { name: Text, earlier_variables: Size }

// The steps leave one value on the stack for each named part, and then the formula's own on top. So
// a part's index is also the position of its value.
pub data Formula {
  steps: List<Step> = [],
  variables: List<Text> = [],
  counters: List<CounterUse> = [],
  parts: List<Text> = [],
  name: Text? = none,             // The formula's own, which isn't a part.
  long_numbers: List<Text> = [],  // In decimal.
  long_exponents: List<Nat> = [],
}

pub spec fn Formula.defines(self, name: Text) -> Bool { @name == name or @parts.has(name) }

// If the other formula has a part with this one's own name, that name becomes a part here too, just
// as if the text had ended with `;` and the name.
pub fn Formula.share_name_with(edit self, other: Formula) {
  name = @name else return
  if not other.parts.has(name) { return }

  @steps.push(:part(u32(@parts.size)))
  @parts.push(name)
  @name = none
}

// Lists them together, in order of first use.
pub fn Formula.variables_and_counters(self) -> List<Str> {
  var names = List<Str>()
  for name in @variables { names.push(name) }
  for counter in reverse @counters { names.insert(counter.earlier_variables, counter.name) }
  names
}

pub fn Formula.has_counter(self, name: Str) -> Bool {
  @counters.any(counter => counter.name == name)
}

pub fn Formula.part_positions(self) -> Map<Text, Size> {
  var positions = Map<Text, Size>()
  for position, name in @parts { positions[name] = position }
  positions
}

// Returns, for each step, whether the formula's own value depends on it. This runs the steps
// backward, on a stack that says the same of each value.
pub fn Formula.used_steps(self) -> List<Bool> {
  var stack = List.filled(@parts.size, false), used = List.filled(@steps.size, false)
  stack.push(true)
  for position, step in reverse @steps {
    is_used = pop_operand(edit stack)
    used[position] = is_used
    match step {
      :number(_) | :long_number(_) | :variable(_) => {}
      :part(index) => if is_used { stack[index] = true }
      :negate | :reciprocal | :power(_) | :long_power(_) => stack.push(is_used)
      :add | :multiply => stack.extend([is_used, is_used])
    }
  }

  used
}

// Removes the later steps, along with the long numbers and exponents that they refer to.
pub fn Formula.truncate(edit self, step_count: Size) {
  while @steps.size > step_count and @steps.pop() is some(step) {
    if step is :long_number(index) { @long_numbers.truncate(index) }
    if step is :long_power(index) { @long_exponents.truncate(index) }
  }
}

pub fn pop_operand<T>(edit stack: List<T>) -> T {
  stack.pop() else panic("the parser puts a step after its operands")
}
