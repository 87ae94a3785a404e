part of fraction

pub proof fn units_add_up(
  a: Fraction,
  a_units: Int,
  x: Int,
  b: Fraction,
  b_units: Int,
  y: Int,
  one: Int,
) {
  require a.comes_to(a_units, one), b.comes_to(b_units, one)
  claim a.times(x).plus(b.times(y)).comes_to(x * a_units + y * b_units, one)
}

// So fractions compare as their units do.
pub proof fn units_compare(a: Fraction, units: Int, b: Fraction, one: Int) {
  require one > 0, a.comes_to(units, one)
  claim a.is_at_least(b) == (units >= b.units_needed(one))
}

pub proof fn needs_its_units(a: Fraction, units: Int, one: Int) {
  require a.comes_to(units, one)
  claim a.units_needed(one) == units
}
