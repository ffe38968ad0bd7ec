pub fn ranges_of(options: Str) -> Ranges {
  var ranges = Ranges()
  for option in options.split(';') { ranges.add(option) }
  ranges
}

fn listed(ranges: Ranges) -> List<Text> {
  List.filled_by(ranges.combination_count, position => describe(ranges.combination(position)))
}

test "combinations ascend, and the first counter changes slowest" {
  var expected = List<Text>()
  for t in -1..=1 {
    for m in 9..=12 { expected.push("t = {t}, k = -5, m = {m}") }
  }

  expect listed(ranges_of("t=-1..1;k=-5..-5;m=9..12")) == expected
}

test "a range's ends may have 18 digits" {
  (nines, next) = ("9".repeat(18), "9".repeat(17) + "8")
  expect listed(ranges_of("n={next}..{nines}")) == ["n = {next}", "n = {nines}"]
  expect listed(ranges_of("n=-{nines}..-{next}")) == ["n = -{nines}", "n = -{next}"]
  expect ranges_of(each("n=0..1{nines}", "n=-0{nines}..0")) fails Problem.malformed
}

expect ranges_of("m=-0..007;e\u{301}=-2..-1").describe() == "m = 0..7, \u{e9} = -2..-1"

test "a malformed or backward range is refused" {
  for text in ["", "n", "1..2", "=1..2", "n=1", "n=1..", "n=..2", "n=1...2", "n=1..2..3"] {
    expect ranges_of(text) fails Problem.malformed
  }

  for end in ["-", "--1", "+1", " 1", "1.0", "1e0", "1_0", "m", "=1"] {
    expect ranges_of("n={end}..20") fails Problem.malformed
    expect ranges_of("n=-20..{end}") fails Problem.malformed
  }

  expect ranges_of(each("n=2..1", "n=-1..-2")) fails Problem.backward
}

test "a counter can't be given twice, even in another encoding" {
  expect ranges_of(each("n=1..2;m=1..2;n=1..2", "\u{e9}=1..2;e\u{301}=3..4")) fails Problem.repeated
}

test "there may be 100,000 combinations, and no more" {
  expect ranges_of(each("n=1..100000", "m=0..399;k=7..7;n=-250..-1")).combination_count == 100_000
  expect ranges_of(each("n=0..100000", "m=1..11;n=1..9091")) fails Problem.too_many

  nines = "9".repeat(18)
  expect ranges_of("m=1..100000;n=-{nines}..{nines}") fails Problem.too_many
}
