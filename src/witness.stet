// A point where the formulas, or some of their named parts, are defined and differ.
import unicode
import ./divisibility { is_prime }
import ./evaluation { Point }
import ./field { Modulus, Natural }
import ./pair { Mismatch, Pair, Subject, mismatch_is_exact }
import ./primes { is_probable_prime }

const heading = "Witness modulo the prime "

pub data Witness { point: Point, mismatches: List<Mismatch> }

pub spec fn Witness.is_true(self, pair: Pair) -> Bool {
  every mismatch in @mismatches { mismatch.is_true(pair, @point) }
}

pub fn Witness.reproduces(self, pair: Pair) -> Bool {
  claim if is_prime(@point.prime) { result == @is_true(pair) }

  trial = pair.trial(@point)
  for mismatch in @mismatches {
    found = trial.mismatch(mismatch.subject)
    proof if is_prime(@point.prime) { mismatch_is_exact(trial, pair, @point, mismatch, found) }
    if found != mismatch { return false }
  }

  true
}

pub fn Witness.describe(self, pair: Pair) -> Text {
  var text = "{heading}{@point.prime}\n"
  for name, value in @point.variables { text.add("  {name} = {value}\n") }
  for mismatch in @mismatches {
    text.add("  {label(pair, mismatch.subject)}: {mismatch.first} != {mismatch.second}\n")
  }

  text
}

fn label(pair: Pair, subject: Subject) -> Text {
  match subject {
    :whole => "formula"
    :parts(first, second) => "part {pair.parts_label(first, second)}"
  }
}

pub table Problem   | message: Str {
  bad_prime         | "expected a 127-bit prime"
  bad_number        | "expected a number that's at least 0 and below the prime"
  bad_line          | "expected a variable's value or a mismatch"
  unknown_part      | "the formulas don't both have this part"
  repeated_variable | "this variable already has a value"
  missing_variable  | "this witness lacks one of the formulas' variables"
  no_mismatch       | "this witness has no mismatch"
}

pub data Damage { line: Int, problem: Problem }

type PartPositions { first: Map<Text, Size>, second: Map<Text, Size> }

// Reads back the witnesses that `describe` wrote in a report, and passes over the rest of it.
pub fn read_all(report: Str, pair: Pair) -> List<Witness> {
  positions = PartPositions {
    first: pair.first.part_positions(),
    second: pair.second.part_positions(),
  }

  lines = report.lines()
  var witnesses = List<Witness>()
  for start, line in lines {
    digits = line.strip_prefix(heading) else continue
    prime = read_prime(digits) else fail Damage { line: start + 1, problem: :bad_prime }
    var witness = Witness { point: Point { prime, variables: Map() }, mismatches: [] }
    for index in start + 1..lines.size {
      entry = lines[index].strip_prefix("  ") else break
      witness.read_entry(unicode.nfc(entry), positions) catch problem {
        fail Damage { line: index + 1, problem }
      }
    }

    if witness.omission(pair) is some(problem) { fail Damage { line: start + 1, problem } }
    witnesses.push(witness)
  }

  witnesses
}

fn read_prime(digits: Str) -> Modulus? {
  prime = try Modulus.of(i128.parse(digits) catch _ { return none })
  if is_probable_prime(prime) { prime } else { none }
}

fn Witness.read_entry(edit self, entry: Str, positions: PartPositions) {
  if entry.cut_text(" = ") is (name, some(digits)) {
    if @point.variables.has(name) { fail Problem.repeated_variable }
    @point.variables[name] = read_number(digits, @point.prime)
    return
  }

  (subject, some(values)) = entry.cut_text(": ") else fail Problem.bad_line
  (first, some(second)) = values.cut_text(" != ") else fail Problem.bad_line
  @mismatches.push(Mismatch {
    subject: read_label(subject, positions),
    first: read_number(first, @point.prime),
    second: read_number(second, @point.prime),
  })
}

fn read_number(digits: Str, prime: Modulus) -> Natural {
  number = i128.parse(digits) catch _ { fail Problem.bad_number }
  if not 0 <= number < prime { fail Problem.bad_number }
  number
}

fn read_label(text: Str, positions: PartPositions) -> Subject {
  if text == "formula" { return :whole }

  names = text.strip_prefix("part ") else fail Problem.bad_line
  (first_name, second_name) = names.cut_text(" and ")
  first = positions.first.get(first_name) else fail Problem.unknown_part
  second = positions.second.get(second_name else first_name) else fail Problem.unknown_part
  :parts(first, second)
}

fn Witness.omission(self, pair: Pair) -> Problem? {
  if pair.variables.any(name => not @point.variables.has(name)) { return :missing_variable }
  if @mismatches.is_empty() { :no_mismatch } else { none }
}
