import ./parser { parse }

fn matches(first: Str, second: Str) -> List<Subject> {
  match_parts(Pair(parse("{first}; 0"), parse("{second}; 0")))
}

test "a shared name comes before a shared value" {
  expect matches("u = x; v = y", "u = y; v = x") == [:parts(0, 0), :parts(1, 1)]
}

test "a renamed part is found by its value, from either side" {
  expect matches("u = x/2; v = y", "a = y + 1; b = 0.5*x") == [:parts(0, 1)]
  expect matches("u = x; v = x", "u = x") == [:parts(0, 0), :parts(1, 0)]
  expect matches("u = x", "a = x; b = x") == [:parts(0, 0), :parts(0, 1)]
}

test "parts that divide by zero don't match each other" {
  expect matches("u = 1/0", "v = 1/0") == []
}
