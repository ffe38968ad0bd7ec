pub fn sources_of(first: Str, second: Str) -> Sources {
  Sources { first: Source { name: "a", text: first }, second: Source { name: "b", text: second } }
}

test "a refusal names the file" {
  at = [Counter { name: "n", value: 0 }]
  _ = sources_of("x^n", "x^(1/n)").pair(at) catch BadSource(bad) {
    expect bad.describe() == "b:1:2: this exponent divides by zero (at n = 0)"
    return
  }

  panic("the formulas were accepted")
}
