// Draws times, numbers and rows, for the tests that try drawn files.
import random
import time
import ../main { evening, hour, hours, morning, noon, thursday }

// These are around the start of 2027. Many are a microsecond apart, and many are as far apart as
// two time zones are.
pub fn draw_moment(edit rng: random.Rng) -> Moment {
  fractions = [-1us, 0us, 1us, 10us, 100ms, 999_999us]
  Moment.from_seconds(1_798_761_600) + (rng.below(5) - 2) * 30m + fractions[rng.below(6)]
}

// Spells a moment with a drawn offset, and a drawn count of zeros after its fraction.
pub fn spell(moment: Moment, edit rng: random.Rng) -> Text {
  minutes = if rng.below(2) == 0 { (rng.below(5) - 2) * 30 } else { rng.below(2879) - 1439 }
  sign = if minutes < 0 { "-" } else { "+" }
  offset = "{sign}{(minutes.abs() / 60).zero_pad(2)}:{(minutes.abs() % 60).zero_pad(2)}"
  local = time.Timestamp.of(moment + minutes * 1m).format_fixed(6).trim_suffix("Z")
  short = local.without_trailing_zeros()
  zeros = if short.has('.') { "0".repeat(rng.below(6)) } else { "" }
  short + zeros + if minutes == 0 and rng.below(2) == 0 { "Z" } else { offset }
}

pub fn draw_number(edit rng: random.Rng) -> Int? {
  if rng.below(4) == 0 { none } else { rng.below(1000) }
}

pub fn spell_value(number: Int?, edit rng: random.Rng) -> Text {
  if number is some(n) { return "{n}" }
  ["", "\"\"", "NaN", "nan", "NAN", "NA", "na", "nA"][rng.below(8)]
}

// These are few, so that drawn rows often meet, conflict, or make up a total in several ways.
pub fn valid_times() -> List<Text> {
  [hour(0), noon, hours(0, 6), hours(6, 12), hours(6, 24), morning, evening, thursday]
}

pub fn draw_row(issued: Moment, number: Int?, edit rng: random.Rng) -> Text {
  series = ["Oslo,x", "Oslo,x", "Oslo,x", "Bergen,x"][rng.below(4)]
  valid = rng.choice(valid_times()) else panic("there are valid times")
  "{series},{spell(issued, edit rng)},{valid},{spell_value(number, edit rng)}\n"
}
