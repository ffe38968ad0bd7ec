part of counters

spec fn product_of_sizes(ranges: [Range]) -> Int {
  last = ranges.last() else return 1
  product_of_sizes(ranges[..ranges.size - 1]) * (last.high - last.low + 1)
}

// The position that a combination would have if there were only the first `count` counters.
spec fn leading_position(ranges: [Range], combination: [Counter], count: Int) -> Int {
  decreases max(count, 0)

  if not 0 < count <= min(ranges.size, combination.size) { return 0 }
  (range, value) = (ranges[count - 1], combination[count - 1].value)
  leading_position(ranges, combination, count - 1) * (range.high - range.low + 1)
    + value
    - range.low
}

proof fn position_fits(ranges: Ranges, combination: [Counter], count: Int) {
  require 0 <= count <= ranges.items.size
  decreases count
  claim if ranges.has(combination) {
    0
      <= leading_position(ranges.items, combination, count)
      < product_of_sizes(ranges.items[..count])
  }

  if count > 0 { position_fits(ranges, combination, count - 1) }
}
