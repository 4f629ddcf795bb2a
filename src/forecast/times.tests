test "offsets name the same moment, which is printed in UTC" {
  spelling = each("2027-01-04T06:00:00Z", "2027-01-04T07:00:00+01:00", "2027-01-03 22:00:00.0-0800")
  expect format_moment(parse_moment(spelling)) == "2027-01-04T06:00:00Z"
}

test "a time with no zone isn't guessed" {
  text = each("2027-01-04T06:00:00", "2027-01-04", "", "Monday", "2027-02-30T00:00:00Z")
  expect parse_moment(text) fails :not_a_time
}

test "a time is never moved to make it fit" {
  expect format_moment(parse_moment("2027-01-04T06:00:00.000001000Z"))
    == "2027-01-04T06:00:00.000001Z"
  expect parse_moment("2027-01-04T06:00:00.0000001Z") fails :too_fine
  expect parse_moment("2027-01-04T06:00:00.0000000001+01:00") fails :too_fine
  expect parse_moment(each("2016-12-31T23:59:60Z", "2017-01-01T00:59:60.5+01:00")) fails :too_fine
}

test "a slash makes a period" {
  start = parse_moment("2027-01-07T00:00:00Z")
  expect parse_valid_time("2027-01-07T00:00:00Z") == :at(start)
  expect parse_valid_time("2027-01-07T00:00:00Z/2027-01-07T06:00:00Z")
    == :over(Period { start, end: start + 6h })
}

test "a period with a missing end isn't taken for an instant" {
  expect parse_valid_time(each("2027-01-07T00:00:00Z/", "/2027-01-07T00:00:00Z")) fails :not_a_time
}

test "an empty or backward period is refused" {
  end = each("2027-01-07T06:00:00Z", "2027-01-07T05:00:00Z", "2027-01-07T07:00:00+01:00")
  expect parse_valid_time("2027-01-07T06:00:00Z/{end}") fails :backward_period
}

test "the first and last times read back" {
  text = "0000-01-01T00:00:00Z/9999-12-31T23:59:59.999999Z"
  expect "{parse_valid_time(text)}" == text
}
