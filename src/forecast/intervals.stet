// Finds intervals that add or subtract to cover a period exactly.
//
// Think of each interval as a road between its two ends. Going along it forward in time adds it,
// and going backward subtracts it. Intervals cover a period exactly when they make a route from its
// start to its end, so one search handles back-to-back intervals, running totals and any mix.
part proofs/intervals, proofs/search, proofs/fewest, proofs/groups

import ./times { Period }

pub table Sign | factor: Int | symbol: Str {
  plus         | 1           | "+"
  minus        | -1          | "-"
}

// An interval that's added or subtracted.
pub data Step { sign: Sign, period: Period }

// Whether the steps count each moment of the period once, and no other moment.
pub spec fn covers_exactly(steps: [Step], period: Period) -> Bool {
  every moment: Moment {
    count_at(steps, moment) == if period.start <= moment < period.end { 1 } else { 0 }
  }
}

spec fn count_at(steps: [Step], moment: Moment) -> Int {
  steps.sum(step => times_counted(step.sign, step.period, moment))
}

spec fn times_counted(sign: Sign, period: Period, moment: Moment) -> Int {
  if not period.start <= moment < period.end { 0 } else if sign == :plus { 1 } else { -1 }
}

// For each moment at which an interval starts or ends, this has the other end of each such
// interval.
pub type Intervals { other_ends: Map<Moment, List<Moment>> }
  claim every a: Moment {
    every b: Moment { @joins(a, b) == @joins(b, a) }
  }

spec fn Intervals.joins(self, a: Moment, b: Moment) -> Bool {
  @other_ends.get(a) is some(others) and others.has(b)
}

pub spec fn Intervals.has(self, period: Period) -> Bool { @joins(period.start, period.end) }

// Whether there's any way at all to add and subtract these intervals to get the period.
pub spec fn Intervals.can_cover(self, period: Period) -> Bool {
  any way: Way {
    (every step in way.steps { @has(step.period) }) and covers_exactly(way.steps, period)
  }
}

// Steps with no limit on their count, unlike a List's, so that any two ways can be joined.
spec data Way { steps: List<Step> }

// Whether no way to cover the period takes fewer intervals than these steps do.
pub spec fn Intervals.is_fewest(self, steps: [Step], period: Period) -> Bool {
  every others: List<Step> {
    if (every step in others { @has(step.period) }) and covers_exactly(others, period) {
      steps.size <= others.size
    }
  }
}

// Whether these are the steps that win any tie. `times_alone_choose` shows that just one list does.
pub spec fn Intervals.is_chosen(self, steps: [Step], period: Period) -> Bool {
  any stops: List<Stop> {
    @is_search(stops, period) and steps == route(stops, stops.size - 1)
  }
}

// Whether any interval starts or ends at this moment.
pub fn Intervals.has_end_at(self, moment: Moment) -> Bool { @other_ends.has(moment) }

pub proof fn Intervals.cover_needs_both_ends(self, period: Period) {
  claim if @can_cover(period) { @has_end_at(period.start) and @has_end_at(period.end) }

  if not @has_end_at(period.start) { @split_prevents_cover([period.start], period) }
  if not @has_end_at(period.end) { @split_prevents_cover([period.end], period) }
}

pub fn Intervals.new() -> Intervals { Intervals { other_ends: Map() } }

pub fn Intervals.add(edit self, period: Period) {
  claim every other: Period { @has(other) == (other == period or (old self).has(other)) }

  @other_ends.get_or_insert(period.start, []).push(period.end)
  @other_ends.get_or_insert(period.end, []).push(period.start)
}

// Returns the fewest steps that cover `period`, in order from its start, or none if no steps do.
pub fn Intervals.cover(self, period: Period) -> List<Step>? {
  claim (result is not none) == @can_cover(period)
  claim if result is some(steps) {
    covers_exactly(steps, period) and every step in steps { @has(step.period) }
  }

  claim if result is some(steps) { @is_fewest(steps, period) and @is_chosen(steps, period) }

  // A search for a start that isn't here would go through all that's joined to the end.
  proof @cover_needs_both_ends(period)
  if not @has_end_at(period.start) { return none }

  stops = try @search(period)
  proof @route_is_fewest(stops, period)
  var steps = List<Step>(), at = stops.size - 1
  while at > 0 {
    invariant steps + route(stops, at) == route(stops, stops.size - 1)
    invariant every step in steps { @has(step.period) }
    invariant every moment: Moment {
      count_at(steps, moment)
        == (if period.start <= moment { 1 } else { 0 })
          - (if stops[at].moment <= moment { 1 } else { 0 })
    }

    decreases at

    next = stops[at].next
    steps.push(step_between(stops[at].moment, stops[next].moment))
    at = next
  }

  steps
}

// A moment that a search reached, and the position of the next stop on its way to the period's end.
data Stop { moment: Moment, next: Size }

// Searches breadth first from the period's end until it meets the start. Returns the stops in the
// order that they were reached, so the end is first and the start is last.
fn Intervals.search(self, period: Period) -> List<Stop>? {
  claim if result is none { not @can_cover(period) }
  claim if result is some(stops) { @is_search(stops, period) }

  var stops: List<Stop> = [Stop { moment: period.end, next: 0 }], done = 0
  var reached = Set.of([period.end])
  while done < stops.size {
    decreases @other_ends.size + 1 - done
    invariant @leads_to(stops, period.end) and not reached.has(period.start)
    invariant @is_in_order(stops, period.start)
    invariant every moment: Moment { reached.has(moment) == is_among(stops, stops.size, moment) }

    // No interval leads out of what's been reached, from a stop that's done.
    invariant every at in 0..done {
      every other: Moment {
        if @joins(stops[at].moment, other) { reached.has(other) }
      }
    }

    spec here = stops[done].moment
    others = @ways_on(stops[done].moment, period.start)
    for seen, other in others {
      invariant done < stops.size and stops[done].moment == here
      invariant @leads_to(stops, period.end) and not reached.has(period.start)
      invariant @is_in_order(stops, period.start)
      invariant every moment: Moment { reached.has(moment) == is_among(stops, stops.size, moment) }
      invariant every at in 0..done {
        every far: Moment {
          if @joins(stops[at].moment, far) { reached.has(far) }
        }
      }

      invariant every at in 0..seen { reached.has(others[at]) }

      if not reached.add(other) { continue }
      stops.push(Stop { moment: other, next: done })
      if other == period.start { return stops }
    }

    proof @stops_are_few(stops, period.end)
    done += 1
  }

  proof @split_prevents_cover(stops.map(stop => stop.moment), period)
  none
}

// Returns the moments to try from a stop. If an interval leads straight to the search's goal, the
// rest don't matter, and the start of a run of running totals has very many.
fn Intervals.ways_on(self, moment: Moment, goal: Moment) -> List<Moment> {
  claim if @joins(moment, goal) {
    result == [goal]
  } else {
    every other: Moment { result.has(other) == @joins(moment, other) }
  }

  claim every j in 0..result.size {
    every i in 0..j { result[i] <= result[j] }
  }

  here = @other_ends.get(moment) else return []
  if @other_ends.get(goal) is some(there) {
    is_joined = if here.size <= there.size { here.has(goal) } else { there.has(moment) }
    if is_joined { return [goal] }
  }

  // Sorting keeps the order in which intervals were added from deciding between equal routes.
  here.sorted()
}

// For each moment that starts a period which can be covered and lies in the window, returns the
// earliest end of such a period. The intervals that cover it may lie outside the window.
pub fn Intervals.earliest_ends(self, window: Period) -> Map<Moment, Moment> {
  claim every start, end in result {
    window.start <= start < end <= window.end and @can_cover(Period { start, end })
  }

  claim every period: Period {
    if window.start <= period.start and period.end <= window.end and @can_cover(period) {
      result.get(period.start) is some(end) and end <= period.end
    }
  }

  var ends = Map<Moment, Moment>(), done = Set<Moment>()
  for moment, _ in @other_ends {
    invariant @are_ends(ends, window)
    invariant every start in done { @has_earliest_end(ends, window, start) }
    invariant every start, _ in @other_ends {
      _rest.has(start) or done.has(start) or not window.start <= start < window.end
    }

    if not window.start <= moment < window.end or done.has(moment) { continue }
    group = @group_of(moment, window)
    spec before = ends
    for at in 1..group.size {
      invariant @are_ends(ends, window)
      invariant every earlier in 1..at { ends.get(group[earlier - 1]) == group[earlier] }
      invariant every start: Moment { group.has(start) or ends.get(start) == before.get(start) }

      ends[group[at - 1]] = group[at]
    }

    prove every at in 0..group.size { @has_earliest_end(ends, window, group[at]) }
    done.extend(group)
  }

  prove every period: Period {
    if @can_cover(period) { @has_end_at(period.start) }
  } by {
    @cover_needs_both_ends(period)
  }

  ends
}

// Returns the moments in the window, or at its end, that a route joins to this one, in order.
fn Intervals.group_of(self, origin: Moment, window: Period) -> List<Moment> {
  claim every moment in result { window.start <= moment <= window.end }
  claim if window.start <= origin <= window.end { result.has(origin) }
  claim every j in 0..result.size {
    every i in 0..j {
      result[i] < result[j] and @can_cover(Period { start: result[i], end: result[j] })
    }
  }

  claim every period: Period {
    if result.has(period.start) and period.end <= window.end and @can_cover(period) {
      result.has(period.end)
    }
  }

  reachable = @reachable_from(origin)
  prove every period: Period {
    if reachable.has(period.start) { reachable.has(period.end) == @can_cover(period) }
  } by {
    if reachable.has(period.end) {
      @covers_between(origin, period)
    } else {
      @split_prevents_cover(reachable, period)
    }
  }

  reachable.filter(moment => window.start <= moment <= window.end).sorted()
}

// Returns every moment that a route from this one leads to, including itself, once each.
fn Intervals.reachable_from(self, origin: Moment) -> List<Moment> {
  claim result.has(origin) and result.all_distinct(moment => moment)
  claim every moment in result { @has_route(origin, moment) }
  claim every moment in result {
    every other: Moment {
      if @joins(moment, other) { result.has(other) }
    }
  }

  var moments: List<Moment> = [origin], reached = Set.of([origin]), done = 0
  proof @shows_route([], origin, origin)
  while done < moments.size {
    invariant @is_partial_search(origin, moments, done)
    invariant every moment: Moment { reached.has(moment) == moments.has(moment) }

    here = moments[done]
    if @other_ends.get(here) is some(others) {
      for seen, other in others {
        invariant done < moments.size and moments[done] == here
        invariant @is_partial_search(origin, moments, done)
        invariant every moment: Moment { reached.has(moment) == moments.has(moment) }
        invariant every at in 0..seen { reached.has(others[at]) }

        proof @route_goes_on(origin, here, other)
        if reached.add(other) { moments.push(other) }
      }
    }

    done += 1
  }

  moments
}

fn step_between(from: Moment, to: Moment) -> Step {
  require from != to

  if from < to {
    Step { sign: :plus, period: Period { start: from, end: to } }
  } else {
    Step { sign: :minus, period: Period { start: to, end: from } }
  }
}
