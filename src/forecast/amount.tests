fn amount(text: Str) -> Amount { Amount.parse(text) else panic("not a number") }

test "a number has one value however it's spelled" {
  expect amount(each("1.5", "1.50", "+01.5", "15e-1", ".15E+1")) == amount("1.5")
  expect amount(each("0", "-0", "0.00", "0e9", "0.")) == Amount.zero()
  expect amount("1.2e3") == Amount.from_int(1200)
}

test "a number is printed in full" {
  expect "{amount("-1.2345678e-05")}" == "-0.000012345678"
  expect "{amount("1e20")}" == "100000000000000000000"
  expect "{amount("0.30000000000000004")}" == "0.30000000000000004"
  expect "{amount("-0.0")}" == "0"
}

test "what isn't a number is refused" {
  expect Amount.parse(each("", ".", "-", "NaN", "inf", "1,5", "1.2.3", " 1", "--1", "-+1")) is none
  expect Amount.parse(each("e5", "1e", "1e1.5", "1e1000", "1e-1000", "1_0", "0x10")) is none
}

test "sums are exact" {
  expect amount("0.1").plus(amount("0.2")) == amount("0.3")
  expect amount("5.3").plus(amount("2.1").negated()) == amount("3.2")
  expect amount("1e999").plus(amount("1e-999")).plus(amount("-1e999")) == amount("1e-999")
}

test "a float is the nearest one" {
  expect amount("-0.1").to_float() == -0.1 and amount("1200").to_float() == 1200.0
  expect amount("1e999").to_float() is none
}

type Millionths = Decimal(6)

test "arithmetic and printing agree with std's decimals" (a: i32, b: i32, shift: u8) {
  left = Millionths.units(Int(a) * Int(10).pow(Int(shift) % 9))
  right = Millionths.units(b)
  sum = amount("{left}").plus(amount("{right}").negated())
  expect sum == amount("{left - right}")
  expect "{sum}" == (left - right).text().without_trailing_zeros()
}

test "any text is refused, or reads back from what it prints" (text: Text) {
  if Amount.parse(text) is some(read) { expect Amount.parse("{read}") == read }
}
