// Counters are the variables that take each whole value in a range, in place of random values.

pub data Counter { name: Text, value: Int }

// A value for each counter, in the order of their options.
pub type Combination = List<Counter>

pub fn describe(combination: [Counter]) -> Text {
  combination.map(counter => "{counter.name} = {counter.value}").join(", ")
}
