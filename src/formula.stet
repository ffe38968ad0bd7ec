// A formula as a program for a stack machine. Nothing is expanded, and nothing that runs it
// recurses, so nesting has no limit.

// A number of more digits than this doesn't fit in a step.
pub const max_short_digits = 9

// Subtracting is `negate` and `add`, and dividing is `reciprocal` and `multiply`.
pub type Step =
  | number(u32)
  | long_number(index: u32)
  | variable(index: u32)
  | part(index: u32)
  | negate
  | reciprocal
  | add
  | multiply

// The steps leave one value on the stack for each named part, and then the formula's own on top. So
// a part's index is also the position of its value.
pub data Formula {
  steps: List<Step> = [],
  variables: List<Text> = [],
  parts: List<Text> = [],
  long_numbers: List<Text> = [],  // In decimal.
}

pub fn pop_operand<T>(edit stack: List<T>) -> T {
  stack.pop() else panic("the parser puts a step after its operands")
}
