// Why the search's route is the one that's chosen.
part of intervals

// The same intervals give the same steps, in whatever order they were added.
pub proof fn times_alone_choose(
  a: Intervals,
  in_a: [Step],
  b: Intervals,
  in_b: [Step],
  period: Period,
) {
  require every interval: Period { a.has(interval) == b.has(interval) }
  require a.is_chosen(in_a, period), b.is_chosen(in_b, period)
  claim in_a == in_b
}
