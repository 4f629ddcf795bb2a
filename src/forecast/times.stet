// The times that a forecast describes, and how they're written.

pub module

import time

// The time from `start` up to `end`, which isn't part of it.
pub data Period { start: Moment, end: Moment } where start < end

// A reading describes an instant, and an accumulation describes a period.
pub type ValidTime = at(Moment) | over(Period)

pub fn ValidTime.start(self) -> Moment {
  match self {
    :at(moment) => moment
    :over(period) => period.start
  }
}

pub table TimeError | message: Str {
  not_a_time        | "expected a time with its zone, such as 2027-01-04T06:00:00Z"
  too_fine          | "a time can't be finer than a microsecond, or be a leap second"
  backward_period   | "a period has to end after it starts"
}

// Reads an RFC 3339 time with any offset.
pub fn parse_moment(text: Str) -> Moment fails TimeError {
  moment = time.parse(text) else fail TimeError.not_a_time

  // std drops digits after the microseconds, and reads a leap second as the next second. Either
  // could make an issue seem to be out at a moment just before it was.
  (clock, after_point) = text.cut('.')
  fraction = after_point else ""
  decimals = fraction.bytes[..fraction.bytes.skip(0, digits)]
  is_leap_second = clock.slice(17, 19) == "60"
  if is_leap_second or decimals[min(6, decimals.size)..].any(digit => digit != '0') {
    fail TimeError.too_fine
  }

  moment
}

const digits = ascii_set("0123456789")

// Reads an instant, or a period that's written as START/END.
pub fn parse_valid_time(text: Str) -> ValidTime fails TimeError {
  (first, second) = text.cut('/')
  start = parse_moment(first)
  end = parse_moment(second else return :at(start))
  if end <= start { fail TimeError.backward_period }
  :over(Period { start, end })
}

// Writes a time in UTC, with a fraction of a second only if it has one.
pub fn format_moment(moment: Moment) -> Text { "{time.Timestamp.of(moment)}" }

pub Period is Shown {
  fn text(self) -> Text { "{format_moment(@start)}/{format_moment(@end)}" }
}

pub ValidTime is Shown {
  fn text(self) -> Text {
    match self {
      :at(moment) => format_moment(moment)
      :over(period) => "{period}"
    }
  }
}
