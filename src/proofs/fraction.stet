part of fraction

// Fractions compare as their units do.
pub proof fn units_compare(a: Fraction, units: Int, b: Fraction, one: Int) {
  require one > 0, a.comes_to(units, one)
  claim a.is_at_least(b) == (units >= b.units_needed(one))
}

pub proof fn needs_its_units(a: Fraction, units: Int, one: Int) {
  require a.comes_to(units, one)
  claim a.units_needed(one) == units
}
