import ./parser { parse }

fn usage(source: Str) -> Text {
  parse(source).used_steps().map(used => "{Int(used)}").join("")
}

test "a step is used if the formula reaches it, through any number of parts" {
  expect usage("x") == "1"
  expect usage("u = x; v = u + 1; w = 1/v; -v") == "1" + "111" + "0000" + "11"
  expect usage("u = x; v = u^2; y") == "0" + "00" + "1"
  expect usage("n = 2; x^n") == "0" + "11"  // The exponent has been worked out already.
}
