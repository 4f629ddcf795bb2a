fn hour(n: Int) -> Moment { Moment.epoch() + n * 1h }

test "a running total's end is hidden from its start, until another interval meets it" {
  var neighbors = Neighbors.new()
  for end in [6, 12, 18] { _ = neighbors.join(hour(0), hour(end)) }
  expect neighbors.onward(hour(0)) == [hour(6)]
  expect neighbors.are_joined(hour(0), hour(18))

  expect neighbors.join(hour(18), hour(24)) == (3, 4)
  expect neighbors.onward(hour(0)) == [hour(6), hour(18)]
}
