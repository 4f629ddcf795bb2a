// What a search's list of stops is like. The proofs about routes start from this.
part of intervals

// Whether one of the first `count` stops is at this moment.
spec fn is_among(stops: [Stop], count: Int, moment: Moment) -> Bool {
  any at in 0..min(count, stops.size) { stops[at].moment == moment }
}

// Whether the first stop is at `end`, and each other is at a new moment that's joined to its next.
spec fn Intervals.leads_to(self, stops: [Stop], end: Moment) -> Bool {
  stops.size > 0
    and stops[0].moment == end
    and stops.all_distinct(stop => stop.moment)
    and every at in 1..stops.size {
      stops[at].next < at and @joins(stops[stops[at].next].moment, stops[at].moment)
    }
}

// Whether each stop was the first choice left: no interval leads to a new moment from an earlier
// stop than its next, nor from its next to an earlier new moment.
spec fn Intervals.is_in_order(self, stops: [Stop]) -> Bool {
  every at in 1..stops.size {
    every from in 0..at {
      every other: Moment {
        if @joins(stops[from].moment, other) and not is_among(stops, at, other) {
          stops[at].next < from or (stops[at].next == from and stops[at].moment <= other)
        }
      }
    }
  }
}

spec fn Intervals.is_search(self, stops: [Stop], period: Period) -> Bool {
  @leads_to(stops, period.end)
    and @is_in_order(stops)
    and stops[stops.size - 1].moment == period.start
}

// The steps from one of the stops to the first.
spec fn route(stops: [Stop], at: Int) -> [Step] {
  decreases at

  if not 0 < at < stops.size { return [] }
  next = stops[at].next
  if next >= at or stops[next].moment == stops[at].moment { return [] }
  [step_between(stops[at].moment, stops[next].moment)] + route(stops, next)
}
