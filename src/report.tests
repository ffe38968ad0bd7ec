// These tests run `compare`, and check its report. witness.tests has more on the witnesses.
import server/scenarios { CommandResult, run_command }
import ./main { easy_heading, refused, replay_of, reproduced, with_formulas }

// The verdict on the formulas.

test "probable equality comes with its bound, and with the parts that agree" with scenarios {
  expected = """
    Probably equal, but not proven: the chance of error is at most 2^-238.
    Trials: 2 agreed, 0 differed, 0 discarded for dividing by zero
    Bounds on the difference: degree 2, coefficient bits 4
    Variables only in the second formula: y

    Named parts:
      u: probably equal (chance of error at most 2^-240)
      v: only in the first formula

    """
  with_formulas("\u{feff}u = x + 1\nv = x - 1\nf = u * v", "u = 1 + x; x^2 - 1 + 0*y + 0", () => {
    expect run_command("compare a b") == CommandResult { stdout: expected }
    expect run_command("compare a b --bits 1000").stdout.contains("2^-1071.\nTrials: 9 agreed")
  })
}

test "a difference comes with its witness" with scenarios {
  with_formulas("u = 2; u * 3", "u = 10/2; u", () => {
    output = run_command("compare a b")
    expect output.exit_code == 1
    expect output.stdout.starts_with("Different.\nTrials: 0 agreed, 1 differed, 0 discarded")
    expect output.stdout.contains("\n  u: different\n\nWitness modulo the prime ")
    expect output.stdout.ends_with("\n  formula: 6 != 5\n  part u: 2 != 5\n")
  })
}

test "formulas that always divide by zero are undecided" with scenarios {
  expected = """
    Undecided: 8 trials in a row divided by zero.
    Trials: 0 agreed, 0 differed, 8 discarded for dividing by zero
    Bounds on the difference: degree 1, coefficient bits 1

    """
  with_formulas("x/0", "x/0", () => {
    expect run_command("compare a b") == CommandResult { exit_code: 3, stdout: expected }
  })
}

test "an undecided report still lists the variables that one formula lacks" with scenarios {
  expected = """
    Undecided: 8 trials in a row divided by zero.
    Trials: 0 agreed, 0 differed, 8 discarded for dividing by zero
    Bounds on the difference: degree 2, coefficient bits 2
    Variables only in the first formula: y

    """
  with_formulas("x/(y-y)\n", "x\n", () => {
    expect run_command("compare a b") == CommandResult { exit_code: 3, stdout: expected }
  })
}

test "formulas that are too large for a bound are undecided" with scenarios {
  expected = """
    Undecided: the formulas are too large to bound the chance of error.
    Trials: 8 agreed, 0 differed, 0 discarded for dividing by zero
    Bounds on the difference: degree too large, coefficient bits 1

    """
  with_formulas("x^10^40", "x^10^40", () => {
    expect run_command("compare a b") == CommandResult { exit_code: 3, stdout: expected }
  })
}

test "easy points that agree add nothing to the count or the bound" with scenarios {
  expected = """
    Probably equal, but not proven: the chance of error is at most 2^-238.
    Trials: 2 agreed, 0 differed, 0 discarded for dividing by zero
    Bounds on the difference: degree 2, coefficient bits 4

    """
  with_formulas("(x+y)^2\n", "x^2+2*x*y+y^2\n", () => {
    expect run_command("compare a b") == CommandResult { stdout: expected }
  })
}

// Named parts.

test "a part's line has its own verdict and chance of error" with scenarios {
  expected = """
    Named parts:
      small: probably equal (chance of error at most 2^-242)
      large: probably equal (chance of error at most 2^-132)
      vast: undecided (too large)
      pole: undecided (divides by zero)

    """
  plain = "small = x; large = x; vast = x; pole = x; x"
  disguised = "small = x; large = x + 0*x^2^100; vast = x + 0*x^2^200; pole = x + 0/0; x"
  with_formulas(plain, disguised, () => {
    for command in ["compare a b", "compare b a"] {
      output = run_command(command)
      expect output.exit_code == 0 and output.stdout.ends_with(expected)
    }
  })
}

test "the formulas and each of their parts are undecided for their own reasons" with scenarios {
  expected = """
    Undecided: the formulas are too large to bound the chance of error.
    Trials: 8 agreed, 0 differed, 0 discarded for dividing by zero
    Bounds on the difference: degree too large, coefficient bits 1

    Named parts:
      u: undecided (too large)
      v: undecided (divides by zero)

    """
  with_formulas("u = x^10^40; v = 1/0; u*x\n", "u = x*x^(10^40-1); v = 1; x*u\n", () => {
    expect run_command("compare a b") == CommandResult { exit_code: 3, stdout: expected }
  })
}

test "an unused part and its variable are listed, from a file saved on Windows" with scenarios {
  expected = """
    Probably equal, but not proven: the chance of error is at most 2^-232.
    Trials: 2 agreed, 0 differed, 0 discarded for dividing by zero
    Bounds on the difference: degree 2, coefficient bits 33
    Variables only in the first formula: x

    Named parts:
      base and step: probably equal (chance of error at most 2^-234)
      spare: only in the first formula

    """
  first = "\u{feff}# Quarterly\r\nbase = 1 + 0.25*r\r\nspare = -x^2\r\nf = base**2\r\n"
  with_formulas(first, "step = (4 + r)/4; step*step\n", () => {
    expect run_command("compare a b") == CommandResult { stdout: expected }
  })
}

test "a second = on a line starts a definition, so what's before it is a part" with scenarios {
  with_formulas("y = 2x = 4*z", "4*z", () => {
    output = run_command("compare a b")
    expect output.exit_code == 0 and output.stdout.ends_with("\n  y: only in the first formula\n")
  })
}

test "a renamed part is listed under both names" with scenarios {
  expected = """
    Named parts:
      u and sum: probably equal (chance of error at most 2^-240)
      gap: only in the second formula

    """
  with_formulas("u = x + y; u", "sum = y + x; gap = y - x; sum", () => {
    expect run_command("compare a b").stdout.ends_with(expected)
  })
}

test "a formula's name is compared with the other file's part of that name" with scenarios {
  expected = """
    Different.
    Trials: 0 agreed, 1 differed, 0 discarded for dividing by zero
    Bounds on the difference: degree 3, coefficient bits 10
    Variables only in the second formula: fee

    Named parts:
      rate: probably equal (chance of error at most 2^-236)
      value: different

    {easy_heading}
      r = 2
      P = 3
      fee = 4
      formula: 85070591730234615865843651857942052864 != 14
      part value: 85070591730234615865843651857942052864 != 18

    """
  second = "rate = r/12\nvalue = P/rate\nnet = value - fee\n"
  with_formulas("rate = r/12\nvalue = P*rate\n", second, () => {
    expect run_command("compare a b") == CommandResult { exit_code: 1, stdout: expected }
    expect replay_of(expected) == reproduced(1)

    // An older report has no result for that part.
    older = expected.replace("value: different", "value: only in the second formula")
    expect replay_of(older.cut_text("  part value").0) == reproduced(1)
  })
}

// With --for.

test "a loan's payment is compared for every term" with scenarios {
  equal = """
    Probably equal for n = 1..360, but not proven: the chance of error is at most 2^-128.
    Combinations: 360 probably equal, 0 different, 0 undecided

    """
  undecided = """
    Undecided, first at n = 0 (divides by zero).
    Combinations: 360 probably equal, 0 different, 1 undecided

    """
  parts = "\nNamed parts:\n  g: only in the second formula\n"
  with_formulas("P*r/(1-(1+r)^-n)\n", "g = (1+r)^n\npay = P*r*g/(g-1)\n", () => {
    expect run_command("compare a b --for n=1..360") == CommandResult { stdout: equal + parts }
    expect run_command("compare a b --for n=0..360")
      == CommandResult { exit_code: 3, stdout: undecided + parts }
    expect run_command("compare a b")
      == refused("a:1:13: an exponent can't depend on a variable, unless --for gives it a range")
  })
}

test "two counters are combined, and the chance shown is the one asked for" with scenarios {
  expected = """
    Probably equal for m = 1..12, t = 1..30, but not proven: the chance of error is at most 2^-200.
    Combinations: 360 probably equal, 0 different, 0 undecided

    Named parts:
      base and step: probably equal (chance of error at most 2^-200)
      growth and total: probably equal (chance of error at most 2^-200)
      year: only in the second formula

    """
  first = "base = 1 + r/m\ngrowth = base^(m*t)\nvalue = P*growth\n"
  with_formulas(first, "step = (m+r)/m\nyear = step^m\ntotal = year^t\nvalue = total*P\n", () => {
    expect run_command("compare a b --for m=1..12 --for t=1..30 --bits 200")
      == CommandResult { stdout: expected }
  })
}

test "a counter may be negative, and stand in a part that an exponent uses" with scenarios {
  expected = """
    Probably equal for n = -3..3, but not proven: the chance of error is at most 2^-128.
    Combinations: 7 probably equal, 0 different, 0 undecided

    Named parts:
      k: probably equal (chance of error at most 2^-128)
      unused and share: undecided, first at n = -1 (divides by zero)

    """
  first = "k = n*(n+1)/2\nunused = x/(n+1)\nf = n^2 * (-x)^k\n"
  with_formulas(first, "k = (n^2+n)/2\nshare = 2*x/(2*n+2)\nf = n*n * (-1)^k * x^k\n", () => {
    expect run_command("compare a b --for n=-3..3") == CommandResult { stdout: expected }
  })
}

test "a slip at one term is found, with a witness that replays" with scenarios {
  expected = """
    Different, first at n = 250.
    Combinations: 359 probably equal, 1 different, 0 undecided

    {easy_heading}
      for n = 250
      x = 2
      formula: 10633823966279326983230456482242756609 != 10633823966279326983230456482242756608

    """
  with_formulas("x^n + 0^((n-250)^2)\n", "x^n\n", () => {
    expect run_command("compare a b --for n=1..360")
      == CommandResult { exit_code: 1, stdout: expected }
    expect replay_of(expected) == reproduced(1)
  })
}

test "each difference has a witness at its own first combination, and no other" with scenarios {
  expected = """
    Different, first at t = -2, m = 2.
    Combinations: 2 probably equal, 2 different, 0 undecided
    Variables only in the first formula: t

    Named parts:
      u: different, first at t = -1, m = 1
      v: different, first at t = -2, m = 2

    {easy_heading}
      for t = -2
      for m = 2
      formula: 2 != 4
      part v: 2 != 4

    {easy_heading}
      for t = -1
      for m = 1
      part u: 1 != 2

    """
  with_formulas("u = -t; v = m; v", "u = 2; v = m^2; v", () => {
    expect run_command("compare a b --for t=-2..-1 --for m=1..2")
      == CommandResult { exit_code: 1, stdout: expected }
  })
}

test "a part may first differ at a later combination than the formulas" with scenarios {
  expected = """
    Different, first at n = 1.
    Combinations: 0 probably equal, 3 different, 0 undecided

    Named parts:
      u: probably equal (chance of error at most 2^-128)
      v: different, first at n = 2

    {easy_heading}
      for n = 1
      x = 2
      formula: 3 != 2

    {easy_heading}
      for n = 2
      x = 2
      part v: 5 != 6

    """
  with_formulas("u = x^n\nv = u + 1\n", "v = x^n + n\nu = v - n\n", () => {
    expect run_command("compare a b --for n=1..3")
      == CommandResult { exit_code: 1, stdout: expected }
  })
}

test "a sweep names what's too large, and the counters that one formula lacks" with scenarios {
  expected = """
    Undecided, first at n = 2, k = 5 (too large).
    Combinations: 1 probably equal, 0 different, 2 undecided
    Variables only in the first formula: y, n, z
    Variables only in the second formula: k

    Named parts:
      u: undecided, first at n = 2, k = 5 (too large)

    """
  with_formulas("u = x + 0*y^10^(20*n); u + 0*z", "u = x; u*1^k", () => {
    expect run_command("compare a b --for n=1..3 --for k=5..5")
      == CommandResult { exit_code: 3, stdout: expected }

    scenarios.write_file("a", "u = x + 0*y^10^(20*n); u\n")
    expect run_command("compare a b --for n=1..3 --for k=5..5")
      == CommandResult { exit_code: 3, stdout: expected.replace("y, n, z", "y, n") }
  })
}
