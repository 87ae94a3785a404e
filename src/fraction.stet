// Exact fractions. They're never reduced, so a long sum of them would overflow.

part proofs/fraction

pub data Fraction { numerator: i128, denominator: i128 } where denominator > 0

// True if it comes to just so many units, where `one` of those make 1.
pub spec fn Fraction.comes_to(self, units: Int, one: Int) -> Bool {
  @numerator * one == units * @denominator
}

// The fewest such units that are no less than it.
pub spec fn Fraction.units_needed(self, one: Int) -> Int {
  Int(@numerator * one).ceil_div(Int(@denominator))
}

pub fn Fraction.plus(self, other: Fraction) -> Fraction {
  Fraction {
    numerator: @numerator * other.denominator + other.numerator * @denominator,
    denominator: @denominator * other.denominator,
  }
}

pub fn Fraction.minus(self, other: Fraction) -> Fraction { @plus(other.times(-1)) }

pub fn Fraction.times(self, factor: Int) -> Fraction {
  Fraction { ..self, numerator: @numerator * factor }
}

pub fn Fraction.is_at_least(self, other: Fraction) -> Bool {
  @numerator * other.denominator >= other.numerator * @denominator
}
