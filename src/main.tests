// These tests run the real main on a simulated machine.
import server/scenarios { CommandResult, run_command }

const easy_heading = "Witness modulo the prime 170141183460469231731687303715884105727"

fn with_formulas(first: Str, second: Str, scene: fn()) {
  scenarios.run(main, autostart: false, files: [("a", first), ("b", second)], scene)
}

fn replay_of(report: Str) -> CommandResult {
  scenarios.write_file("report", report)
  run_command("replay a b report")
}

fn reproduced(witness_count: Size) -> CommandResult {
  lines = List.filled_by(witness_count, index => "Witness {index + 1} reproduces exactly.\n")
  CommandResult { stdout: lines.join("") }
}

fn refused(message: Str) -> CommandResult {
  CommandResult { exit_code: 2, stderr: "formeq: {message}\n" }
}

test "probable equality comes with its bound, and with the parts that agree" with scenarios {
  expected = """
    Probably equal, but not proven: the chance of error is at most 2^-238.
    Trials: 2 agreed, 0 differed, 0 discarded for dividing by zero
    Bounds on the difference: degree 2, coefficient bits 4
    Variables only in the second formula: y

    Named parts:
      u: probably equal (chance of error at most 2^-240)
      v: only in the first formula

    """
  with_formulas("\u{feff}u = x + 1\nv = x - 1\nf = u * v", "u = 1 + x; x^2 - 1 + 0*y + 0", () => {
    expect run_command("compare a b") == CommandResult { stdout: expected }
    expect run_command("compare a b --bits 1000").stdout.contains("2^-1071.\nTrials: 9 agreed")
  })
}

test "a difference comes with its witness" with scenarios {
  with_formulas("u = 2; u * 3", "u = 10/2; u", () => {
    output = run_command("compare a b")
    expect output.exit_code == 1
    expect output.stdout.starts_with("Different.\nTrials: 0 agreed, 1 differed, 0 discarded")
    expect output.stdout.contains("\n  u: different\n\nWitness modulo the prime ")
    expect output.stdout.ends_with("\n  formula: 6 != 5\n  part u: 2 != 5\n")
  })
}

test "formulas that always divide by zero are undecided" with scenarios {
  expected = """
    Undecided: 8 trials in a row divided by zero.
    Trials: 0 agreed, 0 differed, 8 discarded for dividing by zero
    Bounds on the difference: degree 1, coefficient bits 1

    """
  with_formulas("x/0", "x/0", () => {
    expect run_command("compare a b") == CommandResult { exit_code: 3, stdout: expected }
  })
}

test "formulas that are too large for a bound are undecided" with scenarios {
  expected = """
    Undecided: the formulas are too large to bound the chance of error.
    Trials: 8 agreed, 0 differed, 0 discarded for dividing by zero
    Bounds on the difference: degree too large, coefficient bits 1

    """
  with_formulas("x^10^40", "x^10^40", () => {
    expect run_command("compare a b") == CommandResult { exit_code: 3, stdout: expected }
  })
}

test "a part's line has its own verdict and chance of error" with scenarios {
  expected = """
    Named parts:
      small: probably equal (chance of error at most 2^-242)
      large: probably equal (chance of error at most 2^-132)
      vast: undecided (too large)
      pole: undecided (divides by zero)

    """
  plain = "small = x; large = x; vast = x; pole = x; x"
  disguised = "small = x; large = x + 0*x^2^100; vast = x + 0*x^2^200; pole = x + 0/0; x"
  with_formulas(plain, disguised, () => {
    for command in ["compare a b", "compare b a"] {
      output = run_command(command)
      expect output.exit_code == 0 and output.stdout.ends_with(expected)
    }
  })
}

test "bad input exits with 2" with scenarios {
  with_formulas("x", "x +\n(y", () => {
    expect run_command("compare a b") == refused("b:2:1: this ( is never closed")
    expect run_command("compare a c") == refused("\"c\": no such file or folder")
    expect run_command("compare a").exit_code == 2
  })
}

test "a definition that's missing from one formula is refused" with scenarios {
  with_formulas("u * u", "u = x + 1; u^2", () => {
    expect run_command("compare a b")
      == refused("u is a named part in one formula, but a variable in the other")
  })
}

test "a saved report replays, until the mistake is mended" with scenarios {
  with_formulas("u = 1/x + 1/y; u^3", "u = 1/(x + y); u^3", () => {
    report = run_command("compare a b").stdout
    expect replay_of(report) == reproduced(1)

    scenarios.write_file("b", "u = (x + y)/(x*y); u^3")
    expect replay_of(report)
      == CommandResult { exit_code: 1, stdout: "Witness 1 doesn't reproduce.\n" }

    expect replay_of("\nWitness modulo the prime 91\n")
      == refused("report:2: expected a 127-bit prime")
    expect run_command("replay a b a") == refused("a has no witness")
  })
}

test "a renamed part is listed under both names" with scenarios {
  expected = """
    Named parts:
      u and sum: probably equal (chance of error at most 2^-240)
      gap: only in the second formula

    """
  with_formulas("u = x + y; u", "sum = y + x; gap = y - x; sum", () => {
    expect run_command("compare a b").stdout.ends_with(expected)
  })
}

test "a name may be in an alphabet that writes some of its letters as marks" with scenarios {
  with_formulas("मूल्य * (น้ำ + விலை)", "น้ำ * मूल्य + விலை * मूल्य", () => {
    output = run_command("compare a b")
    expect output.stderr == "" and output.exit_code == 0
  })
}

test "each witness replays at its own combination, or with none" with scenarios {
  values = "42535295865117307932921825928971026430 != 170141183460469231731687303715884105721"
  first = "{easy_heading}\n  for n = -2\n  x = 2\n  formula: {values}\n\n"
  second = "{easy_heading}\n  for n = 3\n  x = 5\n  part g: 125 != 15\n"
  with_formulas("g = x^n\nf = g + n\n", "g = x*n\nf = g + n\n", () => {
    expect replay_of(first + second) == reproduced(2)

    expect replay_of(second + second.replace("n = 3", "n = 4")) == CommandResult {
      exit_code: 1,
      stdout: "Witness 1 reproduces exactly.\nWitness 2 doesn't reproduce.\n",
    }

    scenarios.write_file("a", "g = x*x*x; g + n")
    expect replay_of(second + second.replace("for ", "") + second.replace("n =", "m ="))
      == refused("report:9: this witness lacks one of the formulas' variables")

    with_and_without = second + second.replace("for ", "")
    expect replay_of(with_and_without) == reproduced(2)

    scenarios.write_file("a", "g = x^(n/2); g")
    expect replay_of(with_and_without)
      == refused("a:1:6: an exponent has to be a whole number (at n = 3)")
  })
}

test "a loan's payment is compared for every term" with scenarios {
  equal = """
    Probably equal for n = 1..360, but not proven: the chance of error is at most 2^-128.
    Combinations: 360 probably equal, 0 different, 0 undecided

    """
  undecided = """
    Undecided, first at n = 0 (divides by zero).
    Combinations: 360 probably equal, 0 different, 1 undecided

    """
  parts = "\nNamed parts:\n  g: only in the second formula\n"
  with_formulas("P*r/(1-(1+r)^-n)\n", "g = (1+r)^n\npay = P*r*g/(g-1)\n", () => {
    expect run_command("compare a b --for n=1..360") == CommandResult { stdout: equal + parts }
    expect run_command("compare a b --for n=0..360")
      == CommandResult { exit_code: 3, stdout: undecided + parts }
    expect run_command("compare a b")
      == refused("a:1:13: an exponent can't depend on a variable, unless --for gives it a range")
  })
}

test "two counters are combined, and the chance shown is the one asked for" with scenarios {
  expected = """
    Probably equal for m = 1..12, t = 1..30, but not proven: the chance of error is at most 2^-200.
    Combinations: 360 probably equal, 0 different, 0 undecided

    Named parts:
      base and step: probably equal (chance of error at most 2^-200)
      growth and total: probably equal (chance of error at most 2^-200)
      year: only in the second formula

    """
  first = "base = 1 + r/m\ngrowth = base^(m*t)\nvalue = P*growth\n"
  with_formulas(first, "step = (m+r)/m\nyear = step^m\ntotal = year^t\nvalue = total*P\n", () => {
    expect run_command("compare a b --for m=1..12 --for t=1..30 --bits 200")
      == CommandResult { stdout: expected }
  })
}

test "a counter may be negative, and stand in a part that an exponent uses" with scenarios {
  expected = """
    Probably equal for n = -3..3, but not proven: the chance of error is at most 2^-128.
    Combinations: 7 probably equal, 0 different, 0 undecided

    Named parts:
      k: probably equal (chance of error at most 2^-128)
      unused and share: undecided, first at n = -1 (divides by zero)

    """
  first = "k = n*(n+1)/2\nunused = x/(n+1)\nf = n^2 * (-x)^k\n"
  with_formulas(first, "k = (n^2+n)/2\nshare = 2*x/(2*n+2)\nf = n*n * (-1)^k * x^k\n", () => {
    expect run_command("compare a b --for n=-3..3") == CommandResult { stdout: expected }
  })
}

test "a slip at one term is found, with a witness that replays" with scenarios {
  expected = """
    Different, first at n = 250.
    Combinations: 359 probably equal, 1 different, 0 undecided

    {easy_heading}
      for n = 250
      x = 2
      formula: 10633823966279326983230456482242756609 != 10633823966279326983230456482242756608

    """
  with_formulas("x^n + 0^((n-250)^2)\n", "x^n\n", () => {
    expect run_command("compare a b --for n=1..360")
      == CommandResult { exit_code: 1, stdout: expected }
    expect replay_of(expected) == reproduced(1)
  })
}

test "each difference has a witness at its own first combination, and no other" with scenarios {
  expected = """
    Different, first at t = -2, m = 2.
    Combinations: 2 probably equal, 2 different, 0 undecided
    Variables only in the first formula: t

    Named parts:
      u: different, first at t = -1, m = 1
      v: different, first at t = -2, m = 2

    {easy_heading}
      for t = -2
      for m = 2
      formula: 2 != 4
      part v: 2 != 4

    {easy_heading}
      for t = -1
      for m = 1
      part u: 1 != 2

    """
  with_formulas("u = -t; v = m; v", "u = 2; v = m^2; v", () => {
    expect run_command("compare a b --for t=-2..-1 --for m=1..2")
      == CommandResult { exit_code: 1, stdout: expected }
  })
}

test "a sweep names what's too large, and the counters that one formula lacks" with scenarios {
  expected = """
    Undecided, first at n = 2, k = 5 (too large).
    Combinations: 1 probably equal, 0 different, 2 undecided
    Variables only in the first formula: y, n, z
    Variables only in the second formula: k

    Named parts:
      u: undecided, first at n = 2, k = 5 (too large)

    """
  with_formulas("u = x + 0*y^10^(20*n); u + 0*z", "u = x; u*1^k", () => {
    expect run_command("compare a b --for n=1..3 --for k=5..5")
      == CommandResult { exit_code: 3, stdout: expected }
  })
}

test "bad ranges, counters and exponents are refused, with no report" with scenarios {
  with_formulas("x^(n/2)\n", "u = x; f = u + 1\n", () => {
    for (options, message) in [
      ("n=2..4", "a:1:2: an exponent has to be a whole number (at n = 3)"),
      ("n=2", "--for n=2: expected a range such as n=1..360, whose ends have up to 18 digits"),
      ("n=4..2", "--for n=4..2: this range is backward"),
      ("n=2..2 --for n=4..4", "--for n=4..4: this counter is given twice"),
      ("n=1..2 --for x=0..50000", "--for x=0..50000: that makes more than 100,000 combinations"),
      ("n=2..2 --for u=1..2", "b:1:1: u is a named part, so it can't be a counter"),
      ("n=2..2 --for f=1..2", "the counter f is in neither formula"),
    ] {
      expect run_command("compare a b --for {options}") == refused(message)
    }
  })
}

test "a witness can be checked by hand" with scenarios {
  expected = """
    Different.
    Trials: 0 agreed, 1 differed, 0 discarded for dividing by zero
    Bounds on the difference: degree 2, coefficient bits 3

    {easy_heading}
      x = 2
      y = 3
      formula: 25 != 13

    """
  with_formulas("(x+y)^2\n", "x^2+y^2\n", () => {
    expect run_command("compare a b") == CommandResult { exit_code: 1, stdout: expected }
  })
}

test "an easy point numbers the variables in order of first use" with scenarios {
  expected = """
    Different.
    Trials: 0 agreed, 1 differed, 0 discarded for dividing by zero
    Bounds on the difference: degree 2, coefficient bits 3
    Variables only in the first formula: q, x
    Variables only in the second formula: b, a

    Named parts:
      u: different
      w: only in the first formula

    {easy_heading}
      z = 2
      y = 3
      q = 4
      x = 5
      b = 6
      a = 7
      formula: 11 != 22
      part u: 6 != 12

    """
  with_formulas("u = z*y\nw = q+1\nf = u+x\n", "u = b*z\nf = a+u+y\n", () => {
    expect run_command("compare a b") == CommandResult { exit_code: 1, stdout: expected }
  })
}

test "each difference has the first easy point that shows it, and replays" with scenarios {
  expected = """
    Different.
    Trials: 0 agreed, 1 differed, 0 discarded for dividing by zero
    Bounds on the difference: degree 2, coefficient bits 3

    Named parts:
      g: different

    {easy_heading}
      x = 2
      y = 3
      formula: 7 != 1

    {easy_heading}
      x = 3
      y = 4
      part g: 9 != 6

    """
  with_formulas("g = x^2\nf = g+y\n", "g = 2*x\nf = g-y\n", () => {
    expect run_command("compare a b") == CommandResult { exit_code: 1, stdout: expected }

    expect replay_of(expected) == reproduced(2)
  })
}

test "a negative result at an easy point is a remainder" with scenarios {
  expected = """
    Probably equal, but not proven: the chance of error is at most 2^-162.
    Trials: 2 agreed, 0 differed, 0 discarded for dividing by zero
    Bounds on the difference: degree 2000000000002, coefficient bits 1000000000003

    Named parts:
      d: different

    {easy_heading}
      x = 2
      y = 3
      part d: 170141183460469231731687303715884105726 != 1

    """
  with_formulas("d = x-y\nf = (1+1/x)^(10^12)/d\n", "d = y-x\nf = (1+1/x)^(10^12)/(-d)\n", () => {
    expect run_command("compare a b") == CommandResult { stdout: expected }
  })
}

test "so is a fraction, and an easy point needs no variables" with scenarios {
  expected = """
    Different.
    Trials: 0 agreed, 1 differed, 0 discarded for dividing by zero
    Bounds on the difference: degree 0, coefficient bits 17

    {easy_heading}
      formula: 113427455640312821154458202477256070485 != 35729648526698538663654333780335662203

    """
  with_formulas("1/3\n", "0.33\n", () => {
    expect run_command("compare a b") == CommandResult { exit_code: 1, stdout: expected }
  })
}

test "easy points that agree add nothing to the count or the bound" with scenarios {
  expected = """
    Probably equal, but not proven: the chance of error is at most 2^-238.
    Trials: 2 agreed, 0 differed, 0 discarded for dividing by zero
    Bounds on the difference: degree 2, coefficient bits 4

    """
  with_formulas("(x+y)^2\n", "x^2+2*x*y+y^2\n", () => {
    expect run_command("compare a b") == CommandResult { stdout: expected }
  })
}

test "easy witnesses are ordered by combination, and don't number the counters" with scenarios {
  expected = """
    Different, first at n = 2.
    Combinations: 1 probably equal, 4 different, 0 undecided

    Named parts:
      g: different, first at n = 2
      h: different, first at n = 1

    {easy_heading}
      for n = 1
      x = 2
      y = 3
      part h: 3 != 6

    {easy_heading}
      for n = 2
      x = 3
      y = 4
      formula: 17 != 14
      part g: 9 != 6

    """
  with_formulas("g = x^n\nh = n*y\nf = g+h\n", "g = n*x\nh = (n+1)*y\nf = g+h-y\n", () => {
    expect run_command("compare a b --for n=1..5")
      == CommandResult { exit_code: 1, stdout: expected }

    expect replay_of(expected) == reproduced(2)
  })
}

test "a caret that isn't one is refused" with scenarios {
  with_formulas("a\u{2c6}-1 + b\u{2c6}-2\n", "a\u{2c6}-2 + b\u{2c6}-1\n", () => {
    expect run_command("compare a b") == refused("a:1:2: unexpected character \u{2c6} (U+02C6)")
  })
}

const two_witnesses = """
  Different.
  Trials: 0 agreed, 1 differed, 0 discarded for dividing by zero
  Bounds on the difference: degree 3, coefficient bits 4

  Named parts:
    p: different
    q: different

  {easy_heading}
    x = 2
    formula: 3 != 4
    part p: 3 != 4

  {easy_heading}
    x = 3
    part q: 3 != 9

  """

fn with_two_witnesses(scene: fn()) {
  with_formulas("p = x+1\nq = (x-2)*x\nf = p+q\n", "p = x+2\nq = (x-2)*x*x\nf = p+q\n", scene)
}

test "a result that replay wouldn't check is refused" with scenarios {
  with_two_witnesses(() => {
    expect run_command("compare a b").stdout == two_witnesses

    falsified = two_witnesses.replace("formula: 3 != 4", "formula: 7 != 9")
    stray = "this result isn't in a witness, so check the heading and the indentation above it"
    expect replay_of(falsified.replace("different\n\nWitness", "different\n\n Witness"))
      == refused("report:11: {stray}")
    expect replay_of(two_witnesses.replace("  part p: 3 != 4", "part p: 7 != 9"))
      == refused("report:12: {stray}")
  })
}

test "a report that's cut off is refused" with scenarios {
  with_two_witnesses(() => {
    for (line_count, named_at) in [(12, 7), (11, 6), (7, 1)] {
      expect replay_of(two_witnesses.lines()[..line_count].join("\n"))
        == refused("report:{named_at}: this difference has no witness with a result for it")
    }
  })
}

test "a witness that lacks an exponent's counter is the report's fault" with scenarios {
  with_formulas("x^n\n", "x^n+1\n", () => {
    report = run_command("compare a b --for n=1..2").stdout
    expect replay_of(report.replace("  for n = 1\n", ""))
      == refused("report:4: this witness lacks a counter that an exponent needs")
  })
}

test "a comment can't swallow what looks like the next line" with scenarios {
  with_formulas("x # note\u{2028}+y\n", "x\n", () => {
    output = run_command("compare a b")
    expect output.exit_code == 2 and output.stdout == ""
    expect output.stderr.starts_with("formeq: a:1:9: unexpected character ")
    expect output.stderr.ends_with(" (U+2028)\n")
  })
}

test "a formula's name is compared with the other file's part of that name" with scenarios {
  expected = """
    Different.
    Trials: 0 agreed, 1 differed, 0 discarded for dividing by zero
    Bounds on the difference: degree 3, coefficient bits 10
    Variables only in the second formula: fee

    Named parts:
      rate: probably equal (chance of error at most 2^-236)
      value: different

    {easy_heading}
      r = 2
      P = 3
      fee = 4
      formula: 85070591730234615865843651857942052864 != 14
      part value: 85070591730234615865843651857942052864 != 18

    """
  second = "rate = r/12\nvalue = P/rate\nnet = value - fee\n"
  with_formulas("rate = r/12\nvalue = P*rate\n", second, () => {
    expect run_command("compare a b") == CommandResult { exit_code: 1, stdout: expected }
    expect replay_of(expected) == reproduced(1)

    // An older report has no result for that part.
    older = expected.replace("value: different", "value: only in the second formula")
    expect replay_of(older.cut_text("  part value").0) == reproduced(1)
  })
}

test "two such reports replay from one file, among other text" with scenarios {
  report = """
    Saved on Friday.
    Different.
    Variables only in the second formula: x\u{302}

    Named parts:
      value: different

    {easy_heading}
      P = 2
      different = 3
      x\u{302} = 4
      formula: 6 != 56713727820156410577229101238628035239
      part value: 6 != 56713727820156410577229101238628035243

    """
  first = "# P\u{2c6}1 is just P\nvalue = P*different\n"
  with_formulas(first, "value = P/different\nnet = value - x\u{302}\n", () => {
    expect replay_of("{report}\n{report}") == reproduced(2)
  })
}

test "--bits accepts just the range that it gives" (drawn: Int) with scenarios {
  bits = each(drawn, -1, 0, 1, 4294967295, 4294967296, 99999999999)

  // A difference ends the run at once, however many bits are asked for.
  with_formulas("1", "2", () => {
    output = run_command("compare a b --bits {bits}")
    if 1 <= bits <= 4294967295 {
      expect output.exit_code == 1
    } else {
      expect output == refused("--bits: must be from 1 to 4294967295 (see --help)")
    }
  })
}
