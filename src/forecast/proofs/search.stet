// What a search's list of stops is like. The proofs about routes start from this.
part of intervals

// Whether one of the first `count` stops is at this moment.
spec fn is_among(stops: [Stop], count: Int, moment: Moment) -> Bool {
  any at in 0..min(count, stops.size) { stops[at].moment == moment }
}

// Whether the first stop is at `end`, and each other is at a new moment that's joined to its next.
spec fn Intervals.leads_to(self, stops: [Stop], end: Moment) -> Bool {
  stops.size > 0
    and stops[0].moment == end
    and stops.all_distinct(stop => stop.moment)
    and every at in 1..stops.size {
      stops[at].next < at and @joins(stops[stops[at].next].moment, stops[at].moment)
    }
}

// Whether each stop was the first choice left: no interval leads to a new moment from an earlier
// stop than its next, nor from its next to a new moment that goes before it.
spec fn Intervals.is_in_order(self, stops: [Stop], goal: Moment) -> Bool {
  every at in 1..stops.size {
    every from in 0..at {
      every other: Moment {
        if @joins(stops[from].moment, other) and not is_among(stops, at, other) {
          stops[at].next < from
            or (stops[at].next == from and not goes_before(other, stops[at].moment, goal))
        }
      }
    }
  }
}

// The goal goes first, and then the other moments in order of time.
spec fn goes_before(a: Moment, b: Moment, goal: Moment) -> Bool {
  b != goal and (a == goal or a < b)
}

spec fn Intervals.is_search(self, stops: [Stop], period: Period) -> Bool {
  @leads_to(stops, period.end)
    and @is_in_order(stops, period.start)
    and stops[stops.size - 1].moment == period.start
}

// The steps from one of the stops to the first.
spec fn route(stops: [Stop], at: Int) -> [Step] {
  decreases at

  if not 0 < at < stops.size { return [] }
  next = stops[at].next
  if next >= at or stops[next].moment == stops[at].moment { return [] }
  [step_between(stops[at].moment, stops[next].moment)] + route(stops, next)
}

// The same intervals give the same steps, in whatever order they were added.
pub proof fn times_alone_choose(
  a: Intervals,
  in_a: [Step],
  b: Intervals,
  in_b: [Step],
  period: Period,
) {
  require every interval: Period { a.has(interval) == b.has(interval) }
  require a.is_chosen(in_a, period), b.is_chosen(in_b, period)
  claim in_a == in_b

  prove every first: List<Stop> {
    every second: List<Stop> {
      if a.is_search(first, period) and b.is_search(second, period) {
        route(first, first.size - 1) == route(second, second.size - 1)
      }
    }
  } by {
    searches_agree(a, first, b, second, period, min(first.size, second.size))

    // Both stop at the period's start, which neither reaches twice.
    prove first.size == second.size
    routes_agree(first, second, first.size - 1)
  }
}

proof fn searches_agree(
  a: Intervals,
  first: [Stop],
  b: Intervals,
  second: [Stop],
  period: Period,
  count: Int,
) {
  require every from: Moment {
    every to: Moment { from == to or a.joins(from, to) == b.joins(from, to) }
  }

  require a.is_search(first, period), b.is_search(second, period)
  require 1 <= count <= min(first.size, second.size)
  decreases count
  claim every at in 0..count { first[at].moment == second[at].moment }
  claim every at in 1..count { first[at].next == second[at].next }

  if count > 1 {
    last = count - 1
    searches_agree(a, first, b, second, period, last)
    prove not is_among(first, last, second[last].moment)
      and not is_among(second, last, first[last].moment)
    prove a.joins(first[second[last].next].moment, second[last].moment)
    prove b.joins(second[first[last].next].moment, first[last].moment)
  }
}

proof fn routes_agree(first: [Stop], second: [Stop], from: Int) {
  require first.size == second.size
  require every at in 0..first.size { first[at].moment == second[at].moment }
  require every at in 1..first.size { first[at].next == second[at].next }
  decreases from
  claim route(first, from) == route(second, from)

  if 0 < from < first.size and first[from].next < from {
    routes_agree(first, second, first[from].next)
  }
}

// A search ends because each stop after the first is a different end of an interval.
proof fn Intervals.stops_are_few(self, stops: [Stop], end: Moment) {
  require @leads_to(stops, end)
  claim stops.size <= @other_ends.size + 1

  pigeonhole(stops[1..], stop => stop.moment, @other_ends.keys())
}
