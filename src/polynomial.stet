// Polynomials with whole coefficients, for the claims about the bounds. None of this is in the
// built program.
import ./field { Natural }

pub spec type Polynomial =
  | constant(Int)
  | variable(Text)
  | sum(Polynomial, Polynomial)
  | product(Polynomial, Polynomial)
  | power(Polynomial, Int)  // A negative exponent counts as 0.

pub spec fn Polynomial.value(self, at: Map<Text, Natural>) -> Int {
  match self {
    :constant(number) => number
    :variable(name) => at.get(name) else 0
    :sum(a, b) => a.value(at) + b.value(at)
    :product(a, b) => a.value(at) * b.value(at)
    :power(a, exponent) => a.value(at).power(exponent)
  }
}

// The highest degree of a term once it's multiplied out. Collecting like terms can only lower it.
pub spec fn Polynomial.degree(self) -> Int {
  claim result >= 0

  match self {
    :constant(_) => 0
    :variable(_) => 1
    :sum(a, b) => max(a.degree(), b.degree())
    :product(a, b) => a.degree() + b.degree()
    :power(a, exponent) => a.degree() * max(exponent, 0)
  }
}

// The same for the total of the coefficients' absolute values.
pub spec fn Polynomial.weight(self) -> Int {
  claim result >= 0

  match self {
    :constant(number) => max(number, -number)
    :variable(_) => 1
    :sum(a, b) => a.weight() + b.weight()
    :product(a, b) => a.weight() * b.weight()
    :power(a, exponent) => {
      power_grows_with_base(0, a.weight(), exponent)
      a.weight().power(exponent)
    }
  }
}

pub spec data Ratio { numerator: Polynomial, denominator: Polynomial }

// The numerator of self - other.
pub spec fn Ratio.gap(self, other: Ratio) -> Polynomial {
  :sum(
    :product(@numerator, other.denominator),
    :product(:constant(-1), :product(other.numerator, @denominator)),
  )
}
