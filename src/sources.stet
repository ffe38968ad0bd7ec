// The two formulas as text. Exponents are worked out as they're parsed, so each combination of the
// counters' values has a Pair of its own.
import parallel
import ./counters { Counter }
import ./formula { Formula }
import ./mistake { Mistake }
import ./pair { Pair }
import ./parser { parse }

pub data Refusal { message: Text }

pub data BadSource { name: Text, mistake: Mistake }

pub fn BadSource.describe(self) -> Text { "{@name}:{@mistake.describe()}" }

pub data Source { name: Text, text: Text }

pub data Sources { first: Source, second: Source }

pub fn Sources.pair(self, combination: [Counter] = []) -> Pair {
  (first, second) = @formulas(combination)
  Pair.with_shared_names(first, second) catch clash {
    fail Refusal {
      message: "{clash.name} is a named part in one formula, but a variable in the other",
    }
  }
}

// Fails unless each counter is in one of the formulas. They're the same at every combination.
pub fn Sources.check_counters(self, combination: [Counter]) {
  (first, second) = @formulas(combination)
  for counter in combination {
    if not first.has_counter(counter.name) and not second.has_counter(counter.name) {
      fail Refusal { message: "the counter {counter.name} is in neither formula" }
    }
  }
}

fn Sources.formulas(self, combination: [Counter]) -> (Formula, Formula) {
  parallel.both_complete(() => @first.formula(combination), () => @second.formula(combination))
}

fn Source.formula(self, combination: [Counter]) -> Formula {
  parse(@text.trim_prefix("\u{feff}"), combination) catch mistake {
    fail BadSource { name: @name, mistake }
  }
}
