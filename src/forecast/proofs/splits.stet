// Why a period has no cover if its ends are on the two sides of a split that no interval crosses.
//
// However steps are combined, those that cover a period lead out of any set of moments just as the
// period does. A period with only one end on a side leads out of it or in, so some step must too.
part of intervals

proof fn Intervals.split_prevents_cover(self, side: [Moment], period: Period) {
  require side.has(period.start) != side.has(period.end)
  require @neighbors.is_closed(side)
  claim not @can_cover(period)

  prove every way: Way {
    if every step in way.steps { @has(step.period) } { not covers_exactly(way.steps, period) }
  } by {
    if covers_exactly(way.steps, period) { cover_crosses_as_period(way.steps, period, side) }
  }
}

// 1 if going along the period in this direction leaves the side, -1 if it enters, and otherwise 0.
spec fn crossings(sign: Sign, period: Period, side: [Moment]) -> Int {
  forward =
    (if side.has(period.start) { 1 } else { 0 }) - (if side.has(period.end) { 1 } else { 0 })
  if sign == :plus { forward } else { -forward }
}

proof fn cover_crosses_as_period(steps: [Step], period: Period, side: [Moment]) {
  require covers_exactly(steps, period)
  claim steps.sum(step => crossings(step.sign, step.period, side)) == crossings(:plus, period, side)

  if side.last() is some(moment) {
    rest = side[..side.size - 1]
    cover_crosses_as_period(steps, period, rest)
    if not rest.has(moment) { one_more_moment(steps, rest, side, moment) }
  }
}

// Adding a moment to a side changes the crossings by as much as the count jumps at that moment.
proof fn one_more_moment(steps: [Step], rest: [Moment], side: [Moment], moment: Moment) {
  require not rest.has(moment)
  require every other: Moment { side.has(other) == (rest.has(other) or other == moment) }

  spec before = moment - 1us  // This is `moment` itself at the very start of time.
  claim steps.sum(step => crossings(step.sign, step.period, side))
    == steps.sum(step => crossings(step.sign, step.period, rest))
      + count_at(steps, moment)
      - if before < moment { count_at(steps, before) } else { 0 }

  if steps.size > 0 { one_more_moment(steps[..steps.size - 1], rest, side, moment) }
}
