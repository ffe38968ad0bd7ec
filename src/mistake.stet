// Why a formula's text is refused, and where.
import scan
import ./counters { Combination }
import ./exponents

// An exponent's problem may be due to the counters that it was read with, so it comes with them.
pub type Reason = notation(message: Text) | exponent(exponents.Problem, Combination)

pub data Mistake { line: Int, column: Int, reason: Reason }

pub fn Mistake.new(source: Str, offset: Size, take reason: Reason) -> Mistake {
  place = scan.new(source).error_at(offset, "")
  Mistake { line: place.line, column: place.column, reason }
}

pub fn Mistake.describe(self) -> Text { "{@line}:{@column}: {@reason.message()}" }

fn Reason.message(self) -> Text {
  match self {
    :notation(message) => message
    :exponent(problem, combination) if combination.is_empty() => "{problem.message}"
    :exponent(problem, combination) => "{problem.message} (at {counters.describe(combination)})"
  }
}
