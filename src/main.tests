// These tests run the real main on a simulated machine. report.tests and witness.tests do that too,
// with the helpers here.
import server/scenarios { CommandResult, run_command }

pub const easy_heading = "Witness modulo the prime 170141183460469231731687303715884105727"

pub fn with_formulas(first: Str, second: Str, scene: fn()) {
  scenarios.run(main, autostart: false, files: [("a", first), ("b", second)], scene)
}

pub fn replay_of(report: Str) -> CommandResult {
  scenarios.write_file("report", report)
  run_command("replay a b report")
}

pub fn reproduced(witness_count: Size) -> CommandResult {
  lines = List.filled_by(witness_count, index => "Witness {index + 1} reproduces exactly.\n")
  CommandResult { stdout: lines.join("") }
}

pub fn refused(message: Str) -> CommandResult {
  CommandResult { exit_code: 2, stderr: "formeq: {message}\n" }
}

// The files.

test "bad input exits with 2" with scenarios {
  with_formulas("x", "x +\n(y", () => {
    expect run_command("compare a b") == refused("b:2:1: this ( is never closed")
    expect run_command("compare a c") == refused("\"c\": no such file or folder")
    expect run_command("compare a").exit_code == 2
  })
}

test "a definition that's missing from one formula is refused" with scenarios {
  with_formulas("u * u", "u = x + 1; u^2", () => {
    expect run_command("compare a b")
      == refused("u is a named part in one formula, but a variable in the other")
  })
}

test "a name may be in an alphabet that writes some of its letters as marks" with scenarios {
  with_formulas("मूल्य * (น้ำ + விலை)", "น้ำ * मूल्य + விலை * मूल्य", () => {
    output = run_command("compare a b")
    expect output.stderr == "" and output.exit_code == 0
  })
}

test "the caret's look-alike U+02C6 is refused" with scenarios {
  with_formulas("a\u{2c6}-1 + b\u{2c6}-2\n", "a\u{2c6}-2 + b\u{2c6}-1\n", () => {
    expect run_command("compare a b") == refused("a:1:2: unexpected character \u{2c6} (U+02C6)")
  })
}

test "a comment can't swallow what looks like the next line" with scenarios {
  with_formulas("x # note\u{2028}+y\n", "x\n", () => {
    output = run_command("compare a b")
    expect output.exit_code == 2 and output.stdout == ""
    expect output.stderr.starts_with("formeq: a:1:9: unexpected character ")
    expect output.stderr.ends_with(" (U+2028)\n")
  })
}

// The options.

test "--bits accepts just the range that it gives" (drawn: Int) with scenarios {
  bits = each(drawn, -1, 0, 1, 4294967295, 4294967296, 99999999999)

  // A difference ends the run at once, however many bits are asked for.
  with_formulas("1", "2", () => {
    output = run_command("compare a b --bits {bits}")
    if 1 <= bits <= 4294967295 {
      expect output.exit_code == 1
    } else {
      expect output == refused("--bits: must be from 1 to 4294967295 (see --help)")
    }
  })
}

test "bad ranges, counters and exponents are refused, with no report" with scenarios {
  with_formulas("x^(n/2)\n", "u = x; f = u + 1\n", () => {
    for (options, message) in [
      ("n=2..4", "a:1:2: an exponent has to be a whole number (at n = 3)"),
      ("n=2", "--for n=2: expected a range such as n=1..360, whose ends have up to 18 digits"),
      ("n=4..2", "--for n=4..2: this range is backward"),
      ("n=2..2 --for n=4..4", "--for n=4..4: this counter is given twice"),
      ("n=1..2 --for x=0..50000", "--for x=0..50000: that makes more than 100,000 combinations"),
      ("n=2..2 --for u=1..2", "b:1:1: u is a named part, so it can't be a counter"),
      ("n=2..2 --for f=1..2", "the counter f is in neither formula"),
    ] {
      expect run_command("compare a b --for {options}") == refused(message)
    }
  })
}

test "a counter that's in neither formula is refused before a missing definition" with scenarios {
  with_formulas("u * u", "u = x + 1; u^2", () => {
    expect run_command("compare a b --for n=1..2") == refused("the counter n is in neither formula")
  })
}

// Replaying a report.

test "a saved report replays, until the mistake is mended" with scenarios {
  with_formulas("u = 1/x + 1/y; u^3", "u = 1/(x + y); u^3", () => {
    report = run_command("compare a b").stdout
    expect replay_of(report) == reproduced(1)

    scenarios.write_file("b", "u = (x + y)/(x*y); u^3")
    expect replay_of(report)
      == CommandResult { exit_code: 1, stdout: "Witness 1 doesn't reproduce.\n" }

    expect replay_of("\nWitness modulo the prime 91\n")
      == refused("report:2: expected a 127-bit prime")
    expect run_command("replay a b a") == refused("a has no witness")
  })
}

test "each witness replays at its own combination, or with none" with scenarios {
  values = "42535295865117307932921825928971026430 != 170141183460469231731687303715884105721"
  first = "{easy_heading}\n  for n = -2\n  x = 2\n  formula: {values}\n\n"
  second = "{easy_heading}\n  for n = 3\n  x = 5\n  part g: 125 != 15\n"
  with_formulas("g = x^n\nf = g + n\n", "g = x*n\nf = g + n\n", () => {
    expect replay_of(first + second) == reproduced(2)

    expect replay_of(second + second.replace("n = 3", "n = 4")) == CommandResult {
      exit_code: 1,
      stdout: "Witness 1 reproduces exactly.\nWitness 2 doesn't reproduce.\n",
    }

    scenarios.write_file("a", "g = x*x*x; g + n")
    expect replay_of(second + second.replace("for ", "") + second.replace("n =", "m ="))
      == refused("report:9: this witness lacks one of the formulas' variables")

    with_and_without = second + second.replace("for ", "")
    expect replay_of(with_and_without) == reproduced(2)

    scenarios.write_file("a", "g = x^(n/2); g")
    expect replay_of(with_and_without)
      == refused("a:1:6: an exponent has to be a whole number (at n = 3)")
  })
}

test "two reports on a formula that shares a part's name replay from one file, among other text"
    with scenarios {
  report = """
    Saved on Friday.
    Different.
    Variables only in the second formula: x\u{302}

    Named parts:
      value: different

    {easy_heading}
      P = 2
      different = 3
      x\u{302} = 4
      formula: 6 != 56713727820156410577229101238628035239
      part value: 6 != 56713727820156410577229101238628035243

    """
  first = "# P\u{2c6}1 is just P\nvalue = P*different\n"
  with_formulas(first, "value = P/different\nnet = value - x\u{302}\n", () => {
    expect replay_of("{report}\n{report}") == reproduced(2)
  })
}

test "a report with Windows line ends may have a note between its witnesses" with scenarios {
  report = """
    Different.

    Named parts:
      g: different

    {easy_heading}
      x = 2
      y = 3
      formula: 7 != 1
    Result: different
    {easy_heading}
      x = 3
      y = 4
      part g: 9 != 7

    """
  with_formulas("g = x^2\nf = g+y\n", "g = 2*x\nf = g-y\n", () => {
    expect replay_of(report.replace("\n", "\r\n")) == CommandResult {
      exit_code: 1,
      stdout: "Witness 1 reproduces exactly.\nWitness 2 doesn't reproduce.\n",
    }
  })
}

test "a report of probable equality has no witness to replay" with scenarios {
  with_formulas("x\n", "x\n", () => {
    expect replay_of("Probably equal, but not proven: the chance of error is at most 2^-242.\n")
      == refused("report has no witness")
  })
}

test "an exponent that's refused at a witness's counters is the formula's fault" with scenarios {
  with_formulas("x^(n/2)\n", "x*n\n", () => {
    expect replay_of("{easy_heading}\n  for n = 3\n  x = 5\n  formula: 125 != 15\n")
      == refused("a:1:2: an exponent has to be a whole number (at n = 3)")
  })
}

test "a witness that lacks an exponent's counter is the report's fault" with scenarios {
  with_formulas("x^n\n", "x^n+1\n", () => {
    report = run_command("compare a b --for n=1..2").stdout
    expect replay_of(report.replace("  for n = 1\n", ""))
      == refused("report:4: this witness lacks a counter that an exponent needs")
  })
}

const two_witnesses = """
  Different.
  Trials: 0 agreed, 1 differed, 0 discarded for dividing by zero
  Bounds on the difference: degree 3, coefficient bits 4

  Named parts:
    p: different
    q: different

  {easy_heading}
    x = 2
    formula: 3 != 4
    part p: 3 != 4

  {easy_heading}
    x = 3
    part q: 3 != 9

  """

fn with_two_witnesses(scene: fn()) {
  with_formulas("p = x+1\nq = (x-2)*x\nf = p+q\n", "p = x+2\nq = (x-2)*x*x\nf = p+q\n", scene)
}

test "a result that replay wouldn't check is refused" with scenarios {
  with_two_witnesses(() => {
    expect run_command("compare a b").stdout == two_witnesses

    falsified = two_witnesses.replace("formula: 3 != 4", "formula: 7 != 9")
    stray = "this result isn't in a witness, so check the heading and the indentation above it"
    expect replay_of(falsified.replace("different\n\nWitness", "different\n\n Witness"))
      == refused("report:11: {stray}")
    expect replay_of(two_witnesses.replace("  part p: 3 != 4", "part p: 7 != 9"))
      == refused("report:12: {stray}")
  })
}

test "a report that's cut off is refused" with scenarios {
  with_two_witnesses(() => {
    for (line_count, named_at) in [(12, 7), (11, 6), (7, 1)] {
      expect replay_of(two_witnesses.lines()[..line_count].join("\n"))
        == refused("report:{named_at}: this difference has no witness with a result for it")
    }
  })
}

test "a report that's cut off passes if it's joined to one with its results" with scenarios {
  with_two_witnesses(() => {
    cut_off = two_witnesses.lines()[..12].join("\n")
    expect replay_of("{cut_off}\n{two_witnesses}") == reproduced(3)
  })
}
