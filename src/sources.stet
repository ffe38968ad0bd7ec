// The two formulas as text. Exponents are worked out as they're parsed, so each combination of the
// counters' values has a Pair of its own.
import parallel
import ./counters { Counter }
import ./formula { Formula }
import ./mistake { Mistake }
import ./pair { Pair }
import ./parser { parse, variables_and_counters }

pub data Refusal { message: Text }

pub data BadSource { name: Text, mistake: Mistake }

pub fn BadSource.describe(self) -> Text { "{@name}:{@mistake.describe()}" }

pub data Source { name: Text, text: Text }

pub data Sources { first: Source, second: Source }

// The variables of each formula and of both together, including the counters.
pub data Names { first: List<Text>, second: List<Text>, all: Set<Text> }

pub fn Sources.pair(self, combination: [Counter] = []) -> Pair {
  (first, second) =
    parallel.both_complete(() => @first.formula(combination), () => @second.formula(combination))
  Pair.with_shared_names(first, second) catch clash {
    fail Refusal {
      message: "{clash.name} is a named part in one formula, but a variable in the other",
    }
  }
}

// These are the same at every combination.
pub fn Sources.names(self, combination: [Counter]) -> Names {
  (first, second) = (@first.names(combination), @second.names(combination))
  Names { first, second, all: Set.of(first + second) }
}

fn Source.names(self, combination: [Counter]) -> List<Text> {
  @read_with(body => variables_and_counters(body, combination))
}

fn Source.formula(self, combination: [Counter]) -> Formula {
  @read_with(body => parse(body, combination))
}

fn Source.read_with<T>(self, read: fn(Str) -> T fails Mistake) -> T {
  read(@text.trim_prefix("\u{feff}")) catch mistake { fail BadSource { name: @name, mistake } }
}
