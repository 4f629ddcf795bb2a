fn hours(start: Int, end: Int) -> Period {
  Period { start: Moment.epoch() + start * 1h, end: Moment.epoch() + end * 1h }
}

fn hour_of(moment: Moment) -> Int { (moment - Moment.epoch()) / 1h }

// Returns the steps that cover the hours from `start` to `end`, as in "+0..12 -0..6".
fn covering(published: [(Int, Int)], start: Int, end: Int) -> Text? {
  var intervals = Intervals.new()
  for (first, last) in published { intervals.add(hours(first, last)) }
  steps = try intervals.cover(hours(start, end))
  steps
    .map(step => "{step.sign.symbol}{hour_of(step.period.start)}..{hour_of(step.period.end)}")
    .join(" ")
}

test "back-to-back intervals are added" {
  expect covering([(6, 12), (12, 24), (0, 6)], 0, 24) == "+0..6 +6..12 +12..24"
}

test "running totals are subtracted" {
  expect covering([(0, 6), (0, 12), (0, 18)], 6, 18) == "-0..6 +0..18"
  expect covering([(0, 24), (18, 24)], 0, 18) == "+0..24 -18..24"
}

test "running totals that restart are added and subtracted" {
  expect covering([(0, 3), (0, 6), (6, 9), (6, 12)], 3, 9) == "-0..3 +0..6 +6..9"
}

test "a route may leave the period on both sides" {
  expect covering([(0, 4), (0, 20), (8, 20)], 4, 8) == "-0..4 +0..20 -8..20"
}

test "a gap, an overlap or a part of an interval isn't covered" {
  expect covering([(0, 6), (7, 12)], 0, 12) is none
  expect covering([(0, 7), (6, 12)], 0, 12) is none
  expect covering([(0, 12)], 0, each(6, 13)) is none
  expect covering([], 0, 12) is none
}

test "the fewest intervals are used" {
  expect covering([(0, 6), (6, 12), (0, 12)], 0, 12) == "+0..12"
}

test "a tie isn't decided by the order of adding" {
  published = [(0, 4), (4, 12), (0, 8), (8, 12)]
  expect covering(published, 0, 12) == "+0..4 +4..12"
  expect covering(published.reversed(), 0, 12) == "+0..4 +4..12"
}

test "the earliest end may be reached by intervals that lie outside the window" {
  var intervals = Intervals.new()
  for (first, last) in [(0, 4), (0, 20), (8, 20), (4, 10), (5, 11)] {
    intervals.add(hours(first, last))
  }

  ends = intervals.earliest_ends(hours(4, 10)).map((start, end) => (hour_of(start), hour_of(end)))
  expect ends.sorted() == [(4, 8), (8, 10)]
}
