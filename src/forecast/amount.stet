// Exact decimal numbers of any size.
//
// Floats would make 5.3 - 2.1 into 3.1999999999999997. A fixed count of places would have to refuse
// or round what forecast files really hold, from 1.2345678e-05 metres of rain to 1e10 joules.

pub module

part proofs/amount

import big

// The number `coefficient * 10^exponent`. A number has only one form, so `==` compares values.
pub type Amount { coefficient: big.Integer, exponent: Int }
  claim if @coefficient.value() == 0 { @exponent == 0 } else { @coefficient.value() % 10 != 0 }
  claim @fits(most_places)

// No text is long enough to have this many decimal places, and a sum has no more than its terms.
pub const most_places = 1 << 57

// Whether this many decimal places are enough to write the number.
pub spec fn Amount.fits(self, places: Int) -> Bool { places >= 0 and places + @exponent >= 0 }

// The number times 10^places, which is whole if it fits. Claims do their arithmetic on these.
pub spec fn Amount.scaled(self, places: Int) -> Int {
  @coefficient.value() * big.power(10, places + @exponent)
}

pub fn Amount.zero() -> Amount {
  claim every places: Int {
    if places >= 0 { result.fits(places) and result.scaled(places) == 0 }
  }

  Amount { coefficient: big.Integer.from_int(0), exponent: 0 }
}

pub fn Amount.from_int(n: Int) -> Amount {
  claim result.fits(0) and result.scaled(0) == n

  shortest(big.Integer.from_int(n), 0)
}

pub fn Amount.plus(self, other: Amount) -> Amount {
  claim every places: Int {
    if @fits(places) and other.fits(places) {
      result.fits(places) and result.scaled(places) == @scaled(places) + other.scaled(places)
    }
  }

  exponent = min(@exponent, other.exponent)
  prove every places: Int {
    if @fits(places) and other.fits(places) {
      @coefficient.value() * big.power(10, @exponent - exponent) * big.power(10, places + exponent)
          == @scaled(places)
        and other.coefficient.value() * big.power(10, other.exponent - exponent)
            * big.power(10, places + exponent)
          == other.scaled(places)
    }
  } by {
    powers_add(@exponent - exponent, places + exponent)
    powers_add(other.exponent - exponent, places + exponent)
  }

  shortest(@in_units_of(exponent).add(other.in_units_of(exponent)), exponent)
}

pub fn Amount.negated(self) -> Amount {
  claim every places: Int {
    result.fits(places) == @fits(places) and result.scaled(places) == -@scaled(places)
  }

  Amount { ..self, coefficient: @coefficient.neg() }
}

// Returns the nearest float, or none if this is too large for one.
pub fn Amount.to_float(self) -> F64? {
  exponent = min(@exponent, 0)
  @in_units_of(exponent).divide_to_float(power_of_ten(-exponent))
}

// Reads a number such as 12, -0.5, .5 or 1.5e-05. The exponent has at most three digits, as a
// float's does, so that a few bytes can't stand for a number that fills the memory.
pub fn Amount.parse(text: Str) -> Amount? {
  lowered = text.lower_ascii()
  (mantissa, exponent_text) = lowered.cut('e')
  exponent = try (exponent_text else "0").to_int()
  if not -999 <= exponent <= 999 { return none }

  is_negative = mantissa.starts_with("-")
  (whole, after_point) = mantissa.trim_prefix(if is_negative { "-" } else { "+" }).cut('.')
  fraction = after_point else ""
  digits = "{whole}{fraction}"
  if digits.is_empty() or not digits.bytes.all(byte => byte.is_digit()) { return none }

  magnitude = try big.Nat.parse_decimal(digits, digits.size)
  shortest(big.Integer.from_sign_and_magnitude(is_negative, magnitude), exponent - fraction.size)
}

pub Amount is Equal

pub Amount is Shown {
  // Writes every digit, with no exponent and no zeros at the end of a fraction.
  fn text(self) -> Text {
    if @exponent >= 0 { return @in_units_of(0).decimal() }

    sign = if @coefficient.negative { "-" } else { "" }
    places = -@exponent
    digits = @coefficient.magnitude.decimal().pad_start(places + 1, '0')
    "{sign}{digits.first_bytes(digits.size - places)}.{digits.last_bytes(places)}"
  }
}

// Returns how many times 10^exponent goes into this.
internal fn Amount.in_units_of(self, exponent: Int) -> big.Integer {
  require exponent <= @exponent
  claim result.value() == @coefficient.value() * big.power(10, @exponent - exponent)

  if exponent == @exponent { return @coefficient }
  @coefficient.mul(power_of_ten(@exponent - exponent))
}

fn power_of_ten(exponent: Size) -> big.Integer { big.Integer.from_int(10).pow(exponent) }

// Moves the coefficient's trailing zeros into the exponent, so that a number has only one form.
internal fn shortest(take coefficient: big.Integer, exponent: Int) -> Amount {
  proved require exponent >= -most_places
  claim every places: Int {
    if places >= 0 and places + exponent >= 0 {
      result.fits(places)
        and result.scaled(places) == (old coefficient).value() * big.power(10, places + exponent)
    }
  }

  if coefficient.is_zero() { return Amount.zero() }

  spec whole = coefficient.value()
  ten = big.Integer.from_int(10)
  var rest = coefficient, zeros = 0

  // A long run of zeros goes in a few large steps, since one division for each takes quadratic
  // time. A number has no more zeros at its end than it has in binary.
  var step = rest.magnitude.trailing_zeros() else panic("only zero has no lowest bit")
  while step > 16 {
    invariant zeros >= 0 and rest.value() != 0 and rest.value() * big.power(10, zeros) == whole

    if rest.div_rem_truncated(power_of_ten(step)) is some(parts) and parts.remainder.is_zero() {
      proof powers_add(step, zeros)
      rest = parts.quotient
      zeros += step
    }

    step /= 2
  }

  while rest.div_rem_truncated(ten) is some(parts) and parts.remainder.is_zero() {
    invariant zeros >= 0 and rest.value() != 0 and rest.value() * big.power(10, zeros) == whole
    decreases rest.magnitude.value()

    rest = parts.quotient
    zeros += 1
  }

  prove every places: Int {
    if places + exponent >= 0 {
      rest.value() * big.power(10, places + exponent + zeros)
        == whole * big.power(10, places + exponent)
    }
  } by {
    powers_add(zeros, places + exponent)
  }

  Amount { coefficient: rest, exponent: exponent + zeros }
}
