fn amount(text: Str) -> Amount { Amount.parse(text) else panic("not a number") }

test "a number has one value however it's spelled" {
  expect amount(each("1.5", "1.50", "+01.5", "15e-1", ".15E+1")) == amount("1.5")
  expect amount(each("0", "-0", "0.00", "0e9", "0.")) == Amount.zero()
  expect amount("1.2e3") == Amount.from_int(1200)
}

test "a number is printed in full" {
  expect "{amount("-1.2345678e-05")}" == "-0.000012345678"
  expect "{amount("1e20")}" == "100000000000000000000"
  expect "{amount("0.30000000000000004")}" == "0.30000000000000004"
  expect "{amount("-0.0")}" == "0"
}

test "what isn't a number is refused" {
  expect Amount.parse(each("", ".", "-", "NaN", "inf", "1,5", "1.2.3", " 1", "--1", "-+1")) is none
  expect Amount.parse(each("e5", "1e", "1e1.5", "1e1000", "1e-1000", "1_0", "0x10")) is none
}

test "sums are exact" {
  expect amount("0.1").plus(amount("0.2")) == amount("0.3")
  expect amount("5.3").plus(amount("2.1").negated()) == amount("3.2")
  expect amount("1e999").plus(amount("1e-999")).plus(amount("-1e999")) == amount("1e-999")
}

test "a float is the nearest one" {
  expect amount("-0.1").to_float() == -0.1 and amount("1200").to_float() == 1200.0
  expect amount("1e999").to_float() is none
}

type Millionths = Decimal(6)

test "arithmetic and printing agree with std's decimals" (a: i32, b: i32, shift: u8) {
  left = Millionths.units(Int(a) * Int(10).pow(Int(shift) % 9))
  right = Millionths.units(b)
  sum = amount("{left}").plus(amount("{right}").negated())
  expect sum == amount("{left - right}")
  expect "{sum}" == (left - right).text().without_trailing_zeros()
}

test "any text is refused, or reads back from what it prints" (text: Text) {
  if Amount.parse(text) is some(read) { expect Amount.parse("{read}") == read }
}

type Digit = u8 where it <= 9
type Exponent = Int where -999 <= it <= 999

fn spelled(digits: [Digit]) -> Text { digits.map(digit => "{digit}").join("") }

// Writes `digits` with a point after the first `point` of them, by moving text and nothing else.
fn with_point(digits: Str, point: Int) -> Text {
  padded = "0".repeat(max(-point, 0)) + digits + "0".repeat(max(point - digits.size, 0))
  whole = padded.first_bytes(max(point, 0))
  fraction = padded.last_bytes(padded.size - whole.size)
  text = "{whole}.{fraction}".trim_chars("0").trim_suffix(".")
  if text.is_empty() or text.starts_with(".") { "0{text}" } else { text }
}

test "a drawn number keeps every digit" (whole: [Digit], fraction: [Digit], exponent: Exponent) {
  // Repeating the digits takes most numbers past what a machine word holds.
  before = spelled(whole).repeat(each(1, 9))
  after = spelled(fraction).repeat(each(1, 9))
  expected = with_point(before + after, before.size + exponent)
  expect "{amount("0{before}.{after}e{exponent}")}" == expected
  expect "{amount("-0{before}.{after}E{exponent}")}"
    == if expected == "0" { "0" } else { "-{expected}" }
}

test "a drawn number's float is the one that std reads" (digits: [Digit], exponent: Exponent) {
  // A third of the exponent keeps most numbers within a float's range.
  text = "{each("", "-")}1{spelled(digits)}e{exponent / each(1, 3)}"
  nearest = text.to_float() else F64.infinity()
  expect amount(text).to_float() == if nearest.is_finite() { nearest } else { none }
}

test "a long run of zeros is dropped, and nothing before it" {
  zeros = each(15, 16, 17, 18, 33, 64, 999)
  digits = each("7", "-1025", "{big.Integer.from_int(2).pow(200)}")
  expect amount(digits + "0".repeat(zeros)) == amount("{digits}e{zeros}")
  expect "{amount(digits + "0".repeat(zeros))}" == digits + "0".repeat(zeros)
}
