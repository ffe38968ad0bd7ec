// Polynomials with whole coefficients, for the claims about the bounds. None of this is in the
// built program.
import ./field { Natural }

pub spec type Polynomial =
  | constant(Int)
  | variable(Text)
  | sum(Polynomial, Polynomial)
  | product(Polynomial, Polynomial)
  | power(Polynomial, Int)  // A negative exponent counts as 0.

pub spec fn Polynomial.value(self, at: Map<Text, Natural>) -> Int {
  match self {
    :constant(number) => number
    :variable(name) => at.get(name) else 0
    :sum(a, b) => a.value(at) + b.value(at)
    :product(a, b) => a.value(at) * b.value(at)
    :power(a, exponent) => a.value(at).power(exponent)
  }
}

pub spec data Ratio { numerator: Polynomial, denominator: Polynomial }

// The numerator of self - other.
pub spec fn Ratio.gap(self, other: Ratio) -> Polynomial {
  :sum(
    :product(@numerator, other.denominator),
    :product(:constant(-1), :product(other.numerator, @denominator)),
  )
}
