// Finds intervals that add or subtract to cover a period exactly.
//
// Think of each interval as a road between its two ends. Going along it forward in time adds it,
// and going backward subtracts it. Intervals cover a period exactly when they make a route from its
// start to its end, so one search handles back-to-back intervals, running totals and any mix.
part proofs/intervals, proofs/search, proofs/fewest

import ./times { Period }

pub table Sign | factor: Int | symbol: Str {
  plus         | 1           | "+"
  minus        | -1          | "-"
}

// An interval that's added or subtracted.
pub data Step { sign: Sign, period: Period }

// Whether the steps count each moment of the period once, and no other moment.
pub spec fn covers_exactly(steps: [Step], period: Period) -> Bool {
  every moment: Moment {
    count_at(steps, moment) == if period.start <= moment < period.end { 1 } else { 0 }
  }
}

spec fn count_at(steps: [Step], moment: Moment) -> Int {
  steps.sum(step => times_counted(step.sign, step.period, moment))
}

spec fn times_counted(sign: Sign, period: Period, moment: Moment) -> Int {
  if not period.start <= moment < period.end { 0 } else if sign == :plus { 1 } else { -1 }
}

// For each moment at which an interval starts or ends, this has the other end of each such
// interval.
pub type Intervals { other_ends: Map<Moment, List<Moment>> }
  claim every a: Moment {
    every b: Moment { @joins(a, b) == @joins(b, a) }
  }

spec fn Intervals.joins(self, a: Moment, b: Moment) -> Bool {
  @other_ends.get(a) is some(others) and others.has(b)
}

pub spec fn Intervals.has(self, period: Period) -> Bool { @joins(period.start, period.end) }

// Whether there's any way at all to add and subtract these intervals to get the period.
pub spec fn Intervals.can_cover(self, period: Period) -> Bool {
  any steps: List<Step> {
    (every step in steps { @has(step.period) }) and covers_exactly(steps, period)
  }
}

// Whether no way to cover the period takes fewer intervals than these steps do.
pub spec fn Intervals.is_fewest(self, steps: [Step], period: Period) -> Bool {
  every others: List<Step> {
    if (every step in others { @has(step.period) }) and covers_exactly(others, period) {
      steps.size <= others.size
    }
  }
}

// Whether these are the steps that win any tie. `times_alone_choose` shows that just one list does.
pub spec fn Intervals.is_chosen(self, steps: [Step], period: Period) -> Bool {
  any stops: List<Stop> {
    @is_search(stops, period) and steps == route(stops, stops.size - 1)
  }
}

// Whether any interval starts or ends at this moment.
pub fn Intervals.has_end_at(self, moment: Moment) -> Bool { @other_ends.has(moment) }

pub proof fn Intervals.cover_needs_both_ends(self, period: Period) {
  claim if @can_cover(period) { @has_end_at(period.start) and @has_end_at(period.end) }

  if not @has_end_at(period.start) { @split_prevents_cover([period.start], period) }
  if not @has_end_at(period.end) { @split_prevents_cover([period.end], period) }
}

pub fn Intervals.new() -> Intervals { Intervals { other_ends: Map() } }

pub fn Intervals.add(edit self, period: Period) {
  claim every other: Period { @has(other) == (other == period or (old self).has(other)) }

  @other_ends.get_or_insert(period.start, []).push(period.end)
  @other_ends.get_or_insert(period.end, []).push(period.start)
}

// Returns the fewest steps that cover `period`, in order from its start, or none if no steps do.
pub fn Intervals.cover(self, period: Period) -> List<Step>? {
  claim (result is not none) == @can_cover(period)
  claim if result is some(steps) {
    covers_exactly(steps, period) and every step in steps { @has(step.period) }
  }

  claim if result is some(steps) { @is_fewest(steps, period) and @is_chosen(steps, period) }

  // A search for a start that isn't here would go through all that's joined to the end.
  proof @cover_needs_both_ends(period)
  if not @has_end_at(period.start) { return none }

  stops = try @search(period)
  proof @route_is_fewest(stops, period)
  var steps = List<Step>(), at = stops.size - 1
  while at > 0 {
    invariant steps + route(stops, at) == route(stops, stops.size - 1)
    invariant every step in steps { @has(step.period) }
    invariant every moment: Moment {
      count_at(steps, moment)
        == (if period.start <= moment { 1 } else { 0 })
          - (if stops[at].moment <= moment { 1 } else { 0 })
    }

    decreases at

    next = stops[at].next
    steps.push(step_between(stops[at].moment, stops[next].moment))
    at = next
  }

  steps
}

// A moment that a search reached, and the position of the next stop on its way to the period's end.
data Stop { moment: Moment, next: Size }

// Searches breadth first from the period's end until it meets the start. Returns the stops in the
// order that they were reached, so the end is first and the start is last.
fn Intervals.search(self, period: Period) -> List<Stop>? {
  claim if result is none { not @can_cover(period) }
  claim if result is some(stops) { @is_search(stops, period) }

  var stops: List<Stop> = [Stop { moment: period.end, next: 0 }], done = 0
  var reached = Set.of([period.end])
  while done < stops.size {
    decreases @other_ends.size + 1 - done
    invariant @leads_to(stops, period.end) and not reached.has(period.start)
    invariant @is_in_order(stops, period.start)
    invariant every moment: Moment { reached.has(moment) == is_among(stops, stops.size, moment) }

    // No interval leads out of what's been reached, from a stop that's done.
    invariant every at in 0..done {
      every other: Moment {
        if @joins(stops[at].moment, other) { reached.has(other) }
      }
    }

    spec here = stops[done].moment
    others = @ways_on(stops[done].moment, period.start)
    for seen, other in others {
      invariant done < stops.size and stops[done].moment == here
      invariant @leads_to(stops, period.end) and not reached.has(period.start)
      invariant @is_in_order(stops, period.start)
      invariant every moment: Moment { reached.has(moment) == is_among(stops, stops.size, moment) }
      invariant every at in 0..done {
        every far: Moment {
          if @joins(stops[at].moment, far) { reached.has(far) }
        }
      }

      invariant every at in 0..seen { reached.has(others[at]) }

      if not reached.add(other) { continue }
      stops.push(Stop { moment: other, next: done })
      if other == period.start { return stops }
    }

    proof @stops_are_few(stops, period.end)
    done += 1
  }

  proof @split_prevents_cover(stops.map(stop => stop.moment), period)
  none
}

// Returns the moments to try from a stop. If an interval leads straight to the search's goal, the
// rest don't matter, and the start of a run of running totals has very many.
fn Intervals.ways_on(self, moment: Moment, goal: Moment) -> List<Moment> {
  claim if @joins(moment, goal) {
    result == [goal]
  } else {
    every other: Moment { result.has(other) == @joins(moment, other) }
  }

  claim every j in 0..result.size {
    every i in 0..j { result[i] <= result[j] }
  }

  here = @other_ends.get(moment) else return []
  if @other_ends.get(goal) is some(there) {
    is_joined = if here.size <= there.size { here.has(goal) } else { there.has(moment) }
    if is_joined { return [goal] }
  }

  // Sorting keeps the order in which intervals were added from deciding between equal routes.
  here.sorted()
}

// For each moment that starts a period which can be covered and lies in the window, returns the
// earliest end of such a period. The intervals that cover it may lie outside the window.
pub fn Intervals.earliest_ends(self, window: Period) -> Map<Moment, Moment> {
  claim every start, end in result { window.start <= start < end <= window.end }

  var ends = Map<Moment, Moment>(), done = Set<Moment>()
  for moment, _ in @other_ends {
    if not window.start <= moment < window.end or done.has(moment) { continue }

    // A route joins any two moments of a group, and none leads out of it.
    group = @reachable_from(moment).filter(other => window.start <= other <= window.end).sorted()
    for at in 1..group.size { ends[group[at - 1]] = group[at] }
    done.extend(group)
  }

  ends
}

// Returns every moment that a route from this one leads to, including itself, once each.
fn Intervals.reachable_from(self, origin: Moment) -> List<Moment> {
  claim result.all_distinct(moment => moment)

  var moments: List<Moment> = [origin], reached = Set.of([origin]), done = 0
  while done < moments.size {
    if @other_ends.get(moments[done]) is some(others) {
      for other in others {
        if reached.add(other) { moments.push(other) }
      }
    }

    done += 1
  }

  moments
}

fn step_between(from: Moment, to: Moment) -> Step {
  require from != to

  if from < to {
    Step { sign: :plus, period: Period { start: from, end: to } }
  } else {
    Step { sign: :minus, period: Period { start: to, end: from } }
  }
}
