// Facts about powers of ten, and why a number has only one form.
part of amount

// Two amounts are `==` exactly when they're the same number, so 1.5 never disputes 1.50.
pub proof fn Amount.equals_by_value(self, other: Amount, places: Int) {
  require @fits(places), other.fits(places)
  claim (self == other) == (@scaled(places) == other.scaled(places))

  if @scaled(places) == other.scaled(places) {
    if @exponent <= other.exponent {
      same_form(self, other, places)
    } else {
      same_form(other, self, places)
    }
  }
}

// If the exponents differed, the coefficient of `low` would end in a zero.
proof fn same_form(low: Amount, high: Amount, places: Int) {
  require low.fits(places), low.exponent <= high.exponent
  require low.scaled(places) == high.scaled(places)
  claim low == high

  spec gap = high.exponent - low.exponent
  powers_add(gap, places + low.exponent)
  prove low.coefficient.value() == high.coefficient.value() * big.power(10, gap)
  low.coefficient.equals_by_value(high.coefficient)
}

proof fn powers_add(m: Int, n: Int) {
  require m >= 0, n >= 0
  claim big.power(10, m + n) == big.power(10, m) * big.power(10, n)
}
