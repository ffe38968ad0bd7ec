// Reads back the witnesses in a saved report, and refuses one that's damaged.
import unicode
import ./counters { Combination, Counter }
import ./evaluation { Point }
import ./field { Modulus, Natural }
import ./pair { Mismatch, Pair, Subject }
import ./primes { is_probable_prime }
import ./sources { BadSource, Sources }
import ./witness { Witness }
import ./wording { after_label, capitalized, different, result_sign, value_sign }

pub table Problem   | message: Str {
  bad_prime         | "expected a 127-bit prime"
  bad_number        | "expected a number that's at least 0 and below the prime"
  bad_counter       | "expected a whole number of up to 18 digits"
  bad_line          | "expected a variable's value or a mismatch"
  unknown_part      | "the formulas don't both have this part"
  repeated_variable | "this variable already has a value"
  missing_variable  | "this witness lacks one of the formulas' variables"
  missing_counter   | "this witness lacks a counter that an exponent needs"
  no_mismatch       | "this witness has no mismatch"
  stray_result      | "this result isn't in a witness, so check the heading and the indentation above it"
  missing_result    | "this difference has no witness with a result for it"
  no_witness        | "has no witness"
}

// There's no line if the fault is in the report as a whole.
pub data Damage { line: Int?, problem: Problem }

pub fn Damage.describe(self, file_name: Str) -> Text {
  line = @line else return "{file_name} {@problem.message}"
  "{file_name}:{line}: {@problem.message}"
}

// Hands over each witness in a report, with the formulas at its own combination. Other text is
// passed over. A report may still be refused after some of its witnesses have been handed over.
pub fn read_each(report: Str, sources: Sources, handle: fn(Witness, Pair)) {
  lines = report.lines()
  var latest: Context? = none, witnessed = Set<Subject>()
  for_each_block(lines, block => {
    (witness, context) = read_witness(block, sources, latest.take())
    for mismatch in witness.mismatches { witnessed.add(mismatch.subject) }
    handle(witness, context.pair)
    latest = context
  })

  check_differences(lines, witnessed, latest)
  if witnessed.is_empty() { fail Damage { line: none, problem: :no_witness } }
}

// The text of one witness, which is a heading and the indented lines right below it.
type Block { heading_line: Int, prime_digits: Str, entries: [Str] }

// Fails at a result that's outside the blocks, since nothing would check it.
fn for_each_block<E>(lines: [Str], read: fn(Block) fails E) {
  var index = 0
  while index < lines.size {
    if block_at(lines, index) is some(block) {
      read(block)
      index += block.entries.size
    } else if lines[index].contains(result_sign) {
      fail Damage { line: index + 1, problem: :stray_result }
    }

    index += 1
  }
}

fn block_at(lines: [Str], index: Size) -> Block? {
  prime_digits = try lines[index].strip_prefix(wording.witness_heading)
  below = lines[index + 1..]
  count = below.find_where(line => not line.starts_with(wording.indent)) else below.size
  Block { heading_line: index + 1, prime_digits, entries: below[..count] }
}

fn Block.for_each_entry(self, read: fn(Str) fails Problem) {
  for index, entry in @entries {
    read(entry.trim_prefix(wording.indent)) catch problem {
      fail Damage { line: @heading_line + 1 + index, problem }
    }
  }
}

fn Block.damage(self, problem: Problem) -> Damage { Damage { line: @heading_line, problem } }

fn read_witness(block: Block, sources: Sources, take latest: Context?) -> (Witness, Context) {
  prime = read_prime(block.prime_digits) else fail block.damage(:bad_prime)
  var witness = Witness { point: Point { prime, variables: Map() }, mismatches: [] }

  // The counters are read first, since the formulas can't be parsed without them.
  block.for_each_entry(entry => read_counter(edit witness, entry))
  context = context_at(witness.combination, sources, latest) catch BadSource(bad) {
    // `compare` only accepts a variable in an exponent if it's a counter, and then lists it.
    if bad.mistake.reason is :exponent(:not_constant, _) { fail block.damage(:missing_counter) }
    fail bad
  }

  block.for_each_entry(entry => read_entry(edit witness, unicode.nfc(entry), context))
  if omission(witness, context.pair) is some(problem) { fail block.damage(problem) }
  (witness, context)
}

fn read_prime(digits: Str) -> Modulus? {
  prime = try Modulus.of(i128.parse(digits) catch _ { return none })
  if is_probable_prime(prime) { prime } else { none }
}

// Returns a counter's name and digits. The entry `for = 5` is for a variable that's named `for`.
fn cut_counter(entry: Str) -> (Str, Str)? {
  (name, digits) = (try entry.strip_prefix(wording.counter_prefix)).cut_text(value_sign)
  (name, try digits)
}

fn read_counter(edit witness: Witness, entry: Str) {
  (written_name, digits) = cut_counter(entry) else return
  name = unicode.nfc(written_name)
  if has_value_for(witness, name) { fail Problem.repeated_variable }
  value = counters.read_value(digits) else fail Problem.bad_counter
  witness.combination.push(Counter { name, value })
}

fn has_value_for(witness: Witness, name: Str) -> Bool {
  witness.point.variables.has(name) or witness.combination.any(counter => counter.name == name)
}

// Reads any entry but a counter's.
fn read_entry(edit witness: Witness, entry: Str, context: Context) {
  if entry.contains(result_sign) { return read_result(edit witness, entry, context) }
  if cut_counter(entry) is not none { return }

  (name, some(digits)) = entry.cut_text(value_sign) else fail Problem.bad_line
  if has_value_for(witness, name) { fail Problem.repeated_variable }
  witness.point.variables[name] = read_number(digits, witness.point.prime)
}

fn read_result(edit witness: Witness, entry: Str, context: Context) {
  (subject, some(values)) = entry.cut_text(after_label) else fail Problem.bad_line
  (first, some(second)) = values.cut_text(result_sign) else fail Problem.bad_line
  witness.mismatches.push(Mismatch {
    subject: read_label(subject, context),
    first: read_number(first, witness.point.prime),
    second: read_number(second, witness.point.prime),
  })
}

fn read_number(digits: Str, prime: Modulus) -> Natural {
  number = i128.parse(digits) catch _ { fail Problem.bad_number }
  if not 0 <= number < prime { fail Problem.bad_number }
  number
}

fn read_label(text: Str, context: Context) -> Subject {
  if text == wording.whole_label { return :whole }

  names = text.strip_prefix(wording.part_prefix) else fail Problem.bad_line
  context.find_parts(names) else fail Problem.unknown_part
}

fn omission(witness: Witness, pair: Pair) -> Problem? {
  if pair.variables.any(name => not witness.point.variables.has(name)) { return :missing_variable }
  if witness.mismatches.is_empty() { :no_mismatch } else { none }
}

// A line that calls the formulas different starts with one of these.
const different_headlines: List<Text> = [
  "{capitalized(different)}.",
  "{capitalized(different)}{wording.first_at}",
]

const different_part: Text = "{after_label}{different}"

// Every difference that a line names has to be among those that were witnessed. The line may have
// lost or gained some space. There's a context unless the report has no witness.
fn check_differences(lines: [Str], witnessed: Set<Subject>, context: Context?) {
  var is_in_list = false
  for index, line in lines {
    text = unicode.trim(line.trim_prefix("\u{feff}"))
    is_in_list = text == wording.parts_heading or (is_in_list and line.starts_with(" "))

    is_missing = if different_headlines.any(start => text.starts_with(start)) {
      not witnessed.has(:whole)
    } else if called_different(text) is some(label) {
      match context?.find_parts(unicode.nfc(label)) {
        some(subject) => not witnessed.has(subject)
        none => is_in_list  // Elsewhere it's other text, such as a list of variables.
      }
    } else {
      false
    }

    if is_missing { fail Damage { line: index + 1, problem: :missing_result } }
  }
}

// Returns the label from a line such as `u and v: different, first at n = 2`.
fn called_different(text: Str) -> Str? {
  (label, rest) = text.cut_text(different_part)
  more_words = (try rest).trim_start().get(0) is some(byte) and byte.is_letter()
  if more_words { none } else { label }
}

// The formulas at one combination, and where their parts are.
type Context {
  combination: Combination,
  pair: Pair,
  first_parts: Map<Text, Size>,
  second_parts: Map<Text, Size>,
}

// Witnesses in a row often have the same combination, and then the formulas aren't parsed again.
fn context_at(combination: Combination, sources: Sources, take latest: Context?) -> Context {
  if take latest is some(same) and same.combination == combination { return same }

  pair = sources.pair(combination)
  (first_parts, second_parts) = (pair.first.part_positions(), pair.second.part_positions())
  Context { combination, pair, first_parts, second_parts }
}

// Finds the pair of parts that's written as `u`, or as `u and v`.
fn Context.find_parts(self, names: Str) -> Subject? {
  (first, second) = names.cut_text(wording.between_names)
  :parts(try @first_parts.get(first), try @second_parts.get(second else first))
}
