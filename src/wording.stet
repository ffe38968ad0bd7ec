// The parts of a report's wording that `replay` reads back. The writers and the reader both take
// them from here. Reports that were saved earlier have them too, and still have to replay.

pub const indent = "  "

// A verdict's line, such as `u and v: different, first at n = 2`.
pub const parts_heading = "Named parts:"
pub const between_names = " and "
pub const after_label = ": "
pub const different = "different"
pub const first_at = ", first at "

// A witness's heading, and its values, such as `for n = 2` and `x = 5`.
pub const witness_heading = "Witness modulo the prime "
pub const counter_prefix = "for "
pub const value_sign = " = "

// A witness's result, such as `formula: 3 != 4` or `part u and v: 3 != 4`. Any line of a report
// that has the sign is a result, and has to be checked.
pub const whole_label = "formula"
pub const part_prefix = "part "
pub const result_sign = " != "

// The verdict on the whole formulas starts a sentence.
pub fn capitalized(phrase: Str) -> Text { phrase[..1].upper_ascii() + phrase[1..] }
