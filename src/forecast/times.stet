// The times that a forecast describes, and how they're written.

pub module

import time

// The time from `start` up to `end`, which isn't part of it.
pub data Period { start: Moment, end: Moment } where start < end

// A reading describes an instant, and an accumulation describes a period.
pub type ValidTime = at(Moment) | over(Period)

pub fn ValidTime.start(self) -> Moment {
  match self {
    :at(moment) => moment
    :over(period) => period.start
  }
}

pub fn ValidTime.end(self) -> Moment {
  match self {
    :at(moment) => moment
    :over(period) => period.end
  }
}

// The fixed time from one row of an outlook to the next.
pub type Spacing = Duration where it > 0s

pub table TimeError | message: Str {
  not_a_time        | "expected a time with its zone, such as 2027-01-04T06:00:00Z"
  too_fine          | "a time can't be finer than a microsecond, or be a leap second"
  backward_period   | "a period has to end after it starts"
  not_a_step        | "expected minutes or hours above zero, such as 30m or 24h"
}

// Reads an RFC 3339 time with any offset.
pub fn parse_moment(text: Str) -> Moment fails TimeError {
  claim never panics
  claim succeeds == is_moment(text)
  claim if succeeds { means(text, result) }

  moment = time.parse(text) else fail TimeError.not_a_time

  // std drops digits after the microseconds, and reads a leap second as the next second. Either
  // could make an issue seem to be out at a moment just before it was.
  (clock, after_point) = text.cut('.')
  fraction = after_point else ""
  decimals = fraction.bytes[..fraction.bytes.skip(0, digits)]
  is_leap_second = clock.slice(17, 19) == "60"
  if is_leap_second or decimals[min(6, decimals.size)..].any(digit => digit != '0') {
    fail TimeError.too_fine
  }

  moment
}

spec fn is_moment(text: [u8]) -> Bool { time.is_valid_timestamp(text) and not is_too_fine(text) }

// Whether this is the moment that RFC 3339 gives for the text, with no nanosecond lost.
spec fn means(text: [u8], moment: Moment) -> Bool {
  time.parsed_timestamp(text) is some((seconds, nanos, _))
    and moment.micros() * 1000 == seconds * 1_000_000_000 + nanos
}

// Whether a time is a leap second, or has a decimal after its sixth that isn't 0. The seconds of
// 2027-01-04T06:00:00.123456Z are at 17, and its decimals start at 20.
spec fn is_too_fine(text: [u8]) -> Bool {
  text.size > 19
    and (text[17..19] == "60"
      or text[19] == '.' and any at in 26..text.size {
        text[at] != '0' and every earlier in 20..at + 1 { text[earlier].is_digit() }
      })
}

const digits = ascii_set("0123456789")

// Reads an instant, or a period that's written as START/END.
pub fn parse_valid_time(text: Str) -> ValidTime fails TimeError {
  claim never panics

  // Every instant is accepted, and so is every period that ends after it starts.
  claim if text.cut('/') is (start, some(end)) {
    every period: Period {
      if is_moment(start)
          and is_moment(end)
          and means(start, period.start)
          and means(end, period.end) {
        succeeds
      }
    }
  } else {
    succeeds == is_moment(text)
  }

  // A period is never read as an instant, and each of its ends is read exactly.
  claim if succeeds {
    match result {
      :at(moment) => not text.has('/') and means(text, moment)
      :over(period) => text.cut('/') is (start, some(end))
        and means(start, period.start)
        and means(end, period.end)
    }
  }

  (first, second) = text.cut('/')
  start = parse_moment(first)
  end = parse_moment(second else return :at(start))
  if end <= start { fail TimeError.backward_period }
  :over(Period { start, end })
}

// Reads a step such as 30m or 24h. One that's too long for a Duration becomes the longest Duration,
// which gives the same rows, since no window is longer.
pub fn parse_step(text: Str) -> Spacing fails TimeError {
  unit = if text.ends_with("m") { 1m } else if text.ends_with("h") { 1h } else { fail :not_a_step }
  count = text.bytes[..text.size - 1].parse_size_clamped() else fail :not_a_step
  if count == 0 { fail :not_a_step }
  unit * count
}

// Writes a time in UTC, with a fraction of a second only if it has one. A year outside 0 to 9999
// has a sign and six digits, as in ISO 8601.
pub fn format_moment(moment: Moment) -> Text {
  "{moment}".trim_suffix("Z").without_trailing_zeros() + "Z"
}

pub Period is Shown {
  fn text(self) -> Text { "{format_moment(@start)}/{format_moment(@end)}" }
}

pub ValidTime is Shown {
  fn text(self) -> Text {
    match self {
      :at(moment) => format_moment(moment)
      :over(period) => "{period}"
    }
  }
}
