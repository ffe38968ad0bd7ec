// These tests run `compare`, and check the witnesses that it prints.
import server/scenarios { CommandResult, run_command }
import ./main { easy_heading, replay_of, reproduced, with_formulas }

test "a witness can be checked by hand" with scenarios {
  expected = """
    Different.
    Trials: 0 agreed, 1 differed, 0 discarded for dividing by zero
    Bounds on the difference: degree 2, coefficient bits 3

    {easy_heading}
      x = 2
      y = 3
      formula: 25 != 13

    """
  with_formulas("(x+y)^2\n", "x^2+y^2\n", () => {
    expect run_command("compare a b") == CommandResult { exit_code: 1, stdout: expected }
  })
}

test "an easy point numbers the variables in order of first use" with scenarios {
  expected = """
    Different.
    Trials: 0 agreed, 1 differed, 0 discarded for dividing by zero
    Bounds on the difference: degree 2, coefficient bits 3
    Variables only in the first formula: q, x
    Variables only in the second formula: b, a

    Named parts:
      u: different
      w: only in the first formula

    {easy_heading}
      z = 2
      y = 3
      q = 4
      x = 5
      b = 6
      a = 7
      formula: 11 != 22
      part u: 6 != 12

    """
  with_formulas("u = z*y\nw = q+1\nf = u+x\n", "u = b*z\nf = a+u+y\n", () => {
    expect run_command("compare a b") == CommandResult { exit_code: 1, stdout: expected }
  })
}

test "each difference has the first easy point that shows it, and replays" with scenarios {
  expected = """
    Different.
    Trials: 0 agreed, 1 differed, 0 discarded for dividing by zero
    Bounds on the difference: degree 2, coefficient bits 3

    Named parts:
      g: different

    {easy_heading}
      x = 2
      y = 3
      formula: 7 != 1

    {easy_heading}
      x = 3
      y = 4
      part g: 9 != 6

    """
  with_formulas("g = x^2\nf = g+y\n", "g = 2*x\nf = g-y\n", () => {
    expect run_command("compare a b") == CommandResult { exit_code: 1, stdout: expected }

    expect replay_of(expected) == reproduced(2)
  })
}

test "a negative result at an easy point is a remainder" with scenarios {
  expected = """
    Probably equal, but not proven: the chance of error is at most 2^-162.
    Trials: 2 agreed, 0 differed, 0 discarded for dividing by zero
    Bounds on the difference: degree 2000000000002, coefficient bits 1000000000003

    Named parts:
      d: different

    {easy_heading}
      x = 2
      y = 3
      part d: 170141183460469231731687303715884105726 != 1

    """
  with_formulas("d = x-y\nf = (1+1/x)^(10^12)/d\n", "d = y-x\nf = (1+1/x)^(10^12)/(-d)\n", () => {
    expect run_command("compare a b") == CommandResult { stdout: expected }
  })
}

test "a fraction at an easy point is a remainder, and the point needs no variables" with scenarios {
  expected = """
    Different.
    Trials: 0 agreed, 1 differed, 0 discarded for dividing by zero
    Bounds on the difference: degree 0, coefficient bits 17

    {easy_heading}
      formula: 113427455640312821154458202477256070485 != 35729648526698538663654333780335662203

    """
  with_formulas("1/3\n", "0.33\n", () => {
    expect run_command("compare a b") == CommandResult { exit_code: 1, stdout: expected }
  })
}

test "easy witnesses are ordered by combination, and don't number the counters" with scenarios {
  expected = """
    Different, first at n = 2.
    Combinations: 1 probably equal, 4 different, 0 undecided

    Named parts:
      g: different, first at n = 2
      h: different, first at n = 1

    {easy_heading}
      for n = 1
      x = 2
      y = 3
      part h: 3 != 6

    {easy_heading}
      for n = 2
      x = 3
      y = 4
      formula: 17 != 14
      part g: 9 != 6

    """
  with_formulas("g = x^n\nh = n*y\nf = g+h\n", "g = n*x\nh = (n+1)*y\nf = g+h-y\n", () => {
    expect run_command("compare a b --for n=1..5")
      == CommandResult { exit_code: 1, stdout: expected }

    expect replay_of(expected) == reproduced(2)
  })
}
