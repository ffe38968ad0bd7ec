import ./counters { ranges_of }
import ./parser { parse }
import ./sources { sources_of }

fn matches(first: Str, second: Str) -> List<Subject> {
  match_parts(Pair.with_shared_names(parse("{first}; 0"), parse("{second}; 0")))
}

test "a shared name comes before a shared value" {
  expect matches("u = x; v = y", "u = y; v = x") == [:parts(0, 0), :parts(1, 1)]
}

test "a renamed part is found by its value, from either side" {
  expect matches("u = x/2; v = y", "a = y + 1; b = 0.5*x") == [:parts(0, 1)]
  expect matches("u = x; v = x", "u = x") == [:parts(0, 0), :parts(1, 0)]
  expect matches("u = x", "a = x; b = x") == [:parts(0, 0), :parts(0, 1)]
}

test "parts that divide by zero don't match each other" {
  expect matches("u = 1/0", "v = 1/0") == []
}

fn matches_for(ranges: Str, first: Str, second: Str) -> List<Subject> {
  match_parts_throughout(sources_of("{first}; 0", "{second}; 0"), ranges_of(ranges))
}

test "with counters, a renamed part has to match at every combination" {
  exception = each(1..=3)
  expect matches_for("n=1..3", "u = x^n", "a = x^n + 0^((n - {exception})^2); b = x*x^(n - 1)")
    == [:parts(0, 1)]
  expect matches_for("n=1..2", "u = x^n", "a = x; b = x^2") == []
  expect matches_for("n=1..2", "u = n; v = n", "u = -n; a = n; b = n")
    == [:parts(0, 0), :parts(1, 1), :parts(0, 1), :parts(0, 2)]
}

test "with counters, parts match where both divide by zero, unless they always do" {
  pole = each(1..=3)
  expect matches_for("n=1..3", "u = x + 0/(n - {pole})", "a = x; b = x*(n - {pole})/(n - {pole})")
    == [:parts(0, 1)]
  expect matches_for("n=1..3", "u = n/0", "v = n/0") == []
}
