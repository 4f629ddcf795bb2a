// Why no cover has fewer intervals than the search's route.
//
// Any cover has an interval that leads out of the stops before a given one. The search takes its
// stops in order, so that interval can't touch a stop before the given one's next. Each step of the
// route therefore accounts for a different interval of the cover.
part of intervals

proof fn Intervals.route_is_fewest(self, stops: [Stop], period: Period) {
  require @is_search(stops, period)
  claim @is_fewest(route(stops, stops.size - 1), period)

  prove every others: List<Step> {
    if (every step in others { @has(step.period) }) and covers_exactly(others, period) {
      route(stops, stops.size - 1).size <= others.size
    }
  } by {
    @cover_keeps_up(stops, stops.size - 1, others, period)
  }
}

// Whether the step starts or ends at one of the first `count` stops.
spec fn touches(step: Step, stops: [Stop], count: Int) -> Bool {
  is_among(stops, count, step.period.start) or is_among(stops, count, step.period.end)
}

proof fn Intervals.cover_keeps_up(self, stops: [Stop], at: Int, cover: [Step], period: Period) {
  require @is_search(stops, period), 0 <= at < stops.size
  require covers_exactly(cover, period), every step in cover { @has(step.period) }
  decreases at
  claim route(stops, at).size <= cover.count(step => touches(step, stops, at))

  if at > 0 {
    next = stops[at].next
    @cover_keeps_up(stops, next, cover, period)
    cover_leaves(stops, at, cover, period)

    // The search would have taken an interval that left from an earlier stop than `next`.
    prove every step in cover {
      if leaves(step, stops, at) { not touches(step, stops, next) }
    }

    // So that interval is one more than those that were counted for the rest of the route.
    count_grows(cover, stops, next, at)
  }
}

// Whether just one end of the step is among the first `count` stops.
spec fn leaves(step: Step, stops: [Stop], count: Int) -> Bool {
  is_among(stops, count, step.period.start) != is_among(stops, count, step.period.end)
}

proof fn cover_leaves(stops: [Stop], count: Int, cover: [Step], period: Period) {
  require 0 <= count <= stops.size, covers_exactly(cover, period)
  require is_among(stops, count, period.start) != is_among(stops, count, period.end)
  claim any step in cover { leaves(step, stops, count) }

  spec side = stops[..count].map(stop => stop.moment)
  cover_crosses_as_period(cover, period, side)
}

proof fn count_grows(cover: [Step], stops: [Stop], fewer: Int, more: Int) {
  require fewer <= more
  require any step in cover {
    touches(step, stops, more) and not touches(step, stops, fewer)
  }

  claim cover.count(step => touches(step, stops, fewer))
    < cover.count(step => touches(step, stops, more))
}
