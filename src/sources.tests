pub fn sources_of(first: Str, second: Str) -> Sources {
  Sources { first: Source { name: "a", text: first }, second: Source { name: "b", text: second } }
}

test "a refusal names the file" {
  at = [Counter { name: "n", value: 0 }]
  expect sources_of("x^n", "x^(1/n)").pair(at) fails Refusal {
    message: "b:1:2: this exponent divides by zero (at n = 0)",
    lacks_counter: false,
  }
}
