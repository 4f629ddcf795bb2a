test "offsets name the same moment, which is printed in UTC" {
  spelling = each("2027-01-04T06:00:00Z", "2027-01-04T07:00:00+01:00", "2027-01-03 22:00:00.0-0800")
  expect format_moment(parse_moment(spelling)) == "2027-01-04T06:00:00Z"
}

test "a time with no zone isn't guessed" {
  text = each("2027-01-04T06:00:00", "2027-01-04", "", "Monday", "2027-02-30T00:00:00Z")
  expect parse_moment(text) fails :not_a_time
}

test "a time is never moved to make it fit" {
  expect format_moment(parse_moment("2027-01-04T06:00:00.000001000Z"))
    == "2027-01-04T06:00:00.000001Z"
  expect parse_moment("2027-01-04T06:00:00.0000001Z") fails :too_fine
  expect parse_moment("2027-01-04T06:00:00.0000000001+01:00") fails :too_fine
  expect parse_moment(each("2016-12-31T23:59:60Z", "2017-01-01T00:59:60.5+01:00")) fails :too_fine
}

test "a slash makes a period" {
  start = parse_moment("2027-01-07T00:00:00Z")
  expect parse_valid_time("2027-01-07T00:00:00Z") == :at(start)
  expect parse_valid_time("2027-01-07T00:00:00Z/2027-01-07T06:00:00Z")
    == :over(Period { start, end: start + 6h })
}

test "a period with a missing end isn't taken for an instant" {
  expect parse_valid_time(each("2027-01-07T00:00:00Z/", "/2027-01-07T00:00:00Z")) fails :not_a_time
}

test "an empty or backward period is refused" {
  end = each("2027-01-07T06:00:00Z", "2027-01-07T05:00:00Z", "2027-01-07T07:00:00+01:00")
  expect parse_valid_time("2027-01-07T06:00:00Z/{end}") fails :backward_period
}

test "the first and last times read back" {
  text = "0000-01-01T00:00:00Z/9999-12-31T23:59:59.999999Z"
  expect "{parse_valid_time(text)}" == text
}

test "a library caller's moment past the year 9999 is printed as itself" {
  expect format_moment(Moment.from_seconds(400_000_000_000)) == "+014645-06-30T15:06:40Z"
}

test "a step is digits and then m or h" {
  expect parse_step(each("90m", "090m", "{"0".repeat(40)}90m")) == 90m
  expect parse_step("24h") == 24h
}

test "any other step is refused" {
  text = each("", "m", "30", "0m", "00h", "+1h", "-1h", "1.5h", "1H", "1s", "1h30m", "1hm", "1 h")
  expect parse_step(text) fails :not_a_step
  expect parse_step(each(" 1h", "1h ", "1_0m", "1e3m", "١h", "1é")) fails :not_a_step
}

// The tests below spell drawn times by their own calendar, which shares nothing with std's.

type Year = Int where 1 <= it <= 9998  // Any offset keeps these within RFC 3339's years.
type Month = Int where 1 <= it <= 12
type Day = Int where 1 <= it <= 31
type Hour = Int where 0 <= it <= 23
type Sixty = Int where 0 <= it <= 59
type Micros = Int where 0 <= it <= 999_999

data WallClock { year: Year, month: Month, day: Day, hour: Hour, minute: Sixty, second: Sixty }
data Offset { is_west: Bool, hours: Hour, minutes: Sixty, form: OffsetForm }
type OffsetForm = colon | no_colon | hours_only | upper_z | lower_z

fn is_leap(year: Int) -> Bool { year % 4 == 0 and (year % 100 != 0 or year % 400 == 0) }

fn month_lengths(year: Int) -> [Int; 12] {
  [31, if is_leap(year) { 29 } else { 28 }, 31, 30, 31, 30, 31, 31, 30, 31, 30, 31]
}

fn days_before(year: Int) -> Int {
  past = year - 1
  past * 365 + past / 4 - past / 100 + past / 400
}

fn WallClock.exists(self) -> Bool { @day <= month_lengths(@year)[@month - 1] }

fn WallClock.in_utc(self) -> Moment {
  day_of_year = month_lengths(@year)[..@month - 1].sum() + @day - 1
  days = days_before(@year) - days_before(1970) + day_of_year
  Moment.epoch() + days * 24h + @hour * 1h + @minute * 1m + @second * 1s
}

fn WallClock.spelled(self, separator: Str) -> Text {
  "{@year.zero_pad(4)}-{@month.zero_pad(2)}-{@day.zero_pad(2)}{separator}"
    + "{@hour.zero_pad(2)}:{@minute.zero_pad(2)}:{@second.zero_pad(2)}"
}

// Returns the offset's text, and how far its clocks are ahead of UTC.
fn Offset.spelled(self) -> (Text, Duration) {
  (sign, factor) = if @is_west { ("-", -1) } else { ("+", 1) }
  hours = "{sign}{@hours.zero_pad(2)}"
  match @form {
    :colon => ("{hours}:{@minutes.zero_pad(2)}", factor * (@hours * 1h + @minutes * 1m))
    :no_colon => ("{hours}{@minutes.zero_pad(2)}", factor * (@hours * 1h + @minutes * 1m))
    :hours_only => (hours, factor * @hours * 1h)
    :upper_z => ("Z", 0s)
    :lower_z => ("z", 0s)
  }
}

test "every spelling reads as its own moment" (clock: WallClock, micros: Micros, offset: Offset) {
  (zone, ahead) = offset.spelled()
  for separator in ["T", "t", " "] {
    for places in 0..=12 {
      decimals = "{micros.zero_pad(6)}000000".first_bytes(places)
      text = "{clock.spelled(separator)}{if places > 0 { "." } else { "" }}{decimals}{zone}"
      if clock.exists() {
        kept = micros - micros % Int(10).pow(max(6 - places, 0))
        expect parse_moment(text) == clock.in_utc() + kept * 1us - ahead
      } else {
        expect parse_moment(text) fails :not_a_time
      }
    }
  }
}

test "any digit past the microseconds is refused" (clock: WallClock, micros: Micros, zone: Offset) {
  start = "{WallClock { ..clock, day: min(clock.day, 28) }.spelled("T")}.{micros.zero_pad(6)}"
  for zeros in 0..12 {
    for digit in 1..=9 {
      expect parse_moment("{start}{"0".repeat(zeros)}{digit}0{zone.spelled().0}") fails :too_fine
    }
  }
}

test "a moment is printed as its time in UTC" (drawn: WallClock, micros: Micros) {
  clock = WallClock { ..drawn, day: min(drawn.day, month_lengths(drawn.year)[drawn.month - 1]) }
  text = format_moment(clock.in_utc() + micros * 1us)
  expect text.starts_with(clock.spelled("T")) and text.ends_with("Z")
  expect parse_moment(text) == clock.in_utc() + micros * 1us
}

// The calendar repeats every 400 years, so this reaches every year that a Moment can be in.
test "a moment in any year is printed with that year" (drawn: WallClock, micros: Micros) {
  clock = WallClock { ..drawn, year: 2000 + drawn.year % 400, day: min(drawn.day, 28) }
  moment = clock.in_utc() + micros * 1us
  for cycles in -45..=44 {
    year = clock.year + cycles * 400
    sign = if year < 0 { "-" } else if year > 9999 { "+" } else { "" }
    digits = year.abs().zero_pad(if sign.is_empty() { 4 } else { 6 })
    expect format_moment(moment + cycles * 146_097 * 24h)
      == "{sign}{digits}{format_moment(moment).trim_prefix("{clock.year}")}"
  }
}

test "the end of February is right in every kind of year" {
  year = each(1900, 1969, 2000, 2027, 2028, 2100)
  leap_day = WallClock { year, month: 2, day: 29, hour: 23, minute: 30, second: 0 }
  text = "{leap_day.spelled("T")}-01:00"
  if is_leap(year) {
    expect format_moment(parse_moment(text)) == "{year}-03-01T00:30:00Z"
  } else {
    expect parse_moment(text) fails :not_a_time
  }
}
