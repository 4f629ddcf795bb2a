// Finds intervals that add or subtract to cover a period exactly.
//
// Think of each interval as a road between its two ends. Going along it forward in time adds it,
// and going backward subtracts it. Intervals cover a period exactly when they make a route from its
// start to its end, so one search handles back-to-back intervals, running totals and any mix.
//
// A cover is a list of steps that add and subtract intervals, as in `covers_exactly` and
// `can_cover`. That's what callers are promised. A route goes from moment to moment, as in
// `is_within` and `is_away`. That's what the search finds. proofs/coverable shows that there's a
// cover just when there's a route, and proofs/fewest that the shortest route is the shortest cover.
//
// Read this file first, and then its parts in this order.
part search            // The code that finds the shortest route.
part proofs/routes     // How routes are joined, turned around and split.
part proofs/search     // The search finds the shortest route, and just one is chosen.
part proofs/splits     // There's no cover where no interval leads across.
part proofs/fewest     // No cover has fewer steps than the shortest route.
part proofs/leaders    // The groups of numbers can be read as groups of moments.
part proofs/coverable  // Each route gives a cover, so the groups tell whether there is one.

import ./groups { Groups }
import ./neighbors { Neighbors }
import ./times { Period }

pub table Sign | factor: Int | symbol: Str {
  plus         | 1           | "+"
  minus        | -1          | "-"
}

// An interval that's added or subtracted.
pub data Step { sign: Sign, period: Period }

// Whether the steps count each moment of the period once, and no other moment.
pub spec fn covers_exactly(steps: [Step], period: Period) -> Bool {
  every moment: Moment {
    count_at(steps, moment) == if period.start <= moment < period.end { 1 } else { 0 }
  }
}

spec fn count_at(steps: [Step], moment: Moment) -> Int {
  steps.sum(step => times_counted(step.sign, step.period, moment))
}

spec fn times_counted(sign: Sign, period: Period, moment: Moment) -> Int {
  if not period.start <= moment < period.end { 0 } else if sign == :plus { 1 } else { -1 }
}

// Two moments are in the same group just when a route leads from one to the other. The groups hold
// the moments' numbers, since a second Map of moments would slow loading.
pub type Intervals { neighbors: Neighbors, groups: Groups }
  claim @groups.size() <= @neighbors.size()
  // No interval leads out of a group.
  claim every a: Moment {
    every b: Moment {
      if @neighbors.joins(a, b) { @leader_of(a) == @leader_of(b) }
    }
  }
  // And no group can be split without cutting an interval.
  claim every side: List<Moment> {
    if @neighbors.is_closed(side) {
      every moment: Moment { side.has(moment) == side.has(@leader_of(moment)) }
    }
  }

pub spec fn Intervals.has(self, period: Period) -> Bool {
  @neighbors.joins(period.start, period.end)
}

// Whether there's any way at all to add and subtract these intervals to get the period.
pub spec fn Intervals.can_cover(self, period: Period) -> Bool {
  any way: Way {
    (every step in way.steps { @has(step.period) }) and covers_exactly(way.steps, period)
  }
}

// Steps with no limit on their count, unlike a List's, so that there's always room for one more.
spec data Way { steps: List<Step> }

// Whether no way to cover the period takes fewer intervals than these steps do.
pub spec fn Intervals.is_fewest(self, steps: [Step], period: Period) -> Bool {
  every others: List<Step> {
    if (every step in others { @has(step.period) }) and covers_exactly(others, period) {
      steps.size <= others.size
    }
  }
}

// Whether these are the steps that win any tie. `times_alone_choose` shows that just one list does.
pub spec fn Intervals.is_chosen(self, steps: [Step], period: Period) -> Bool {
  any stops: List<Moment> { @is_chosen_route(stops, period) and go_along(steps, stops) }
}

spec fn go_along(steps: [Step], stops: [Moment]) -> Bool {
  steps.size == stops.size - 1 and every n, step in steps {
    stops[n] != stops[n + 1] and step == step_between(stops[n], stops[n + 1])
  }
}

// Whether the stops make a shortest route from the period's start to its end. Going back from the
// end, each is the earliest moment from which the rest could be as short.
spec fn Intervals.is_chosen_route(self, stops: [Moment], period: Period) -> Bool {
  stops.size >= 2
    and stops[0] == period.start
    and stops[stops.size - 1] == period.end
    and @is_away(period.start, period.end, stops.size - 1)
    and every n in 0..stops.size - 1 {
      @is_earliest_way_back(period.start, stops[n + 1], stops[n], n)
    }
}

// Whether `back` is the earliest moment that's joined to `stop` and within `count` of `start`.
spec fn Intervals.is_earliest_way_back(
  self,
  start: Moment,
  stop: Moment,
  back: Moment,
  count: Int,
) -> Bool {
  @neighbors.joins(back, stop) and @is_within(start, back, count) and every other: Moment {
    if @neighbors.joins(other, stop) and @is_within(start, other, count) { back <= other }
  }
}

// Whether a route of at most `count` intervals leads from one moment to the other.
spec fn Intervals.is_within(self, from: Moment, to: Moment, count: Int) -> Bool {
  claim if result { count >= 0 and (from == to or @neighbors.has(to)) }
  decreases count

  if count <= 0 { return count == 0 and from == to }
  @is_within(from, to, count - 1) or any via: Moment {
    @neighbors.joins(via, to) and @is_within(from, via, count - 1)
  }
}

// Whether the shortest route has just `count` intervals.
spec fn Intervals.is_away(self, from: Moment, to: Moment, count: Int) -> Bool {
  @is_within(from, to, count) and not @is_within(from, to, count - 1)
}

// Whether any interval starts or ends at this moment.
pub fn Intervals.has_end_at(self, moment: Moment) -> Bool { @neighbors.has(moment) }

pub proof fn Intervals.cover_needs_both_ends(self, period: Period) {
  claim if @can_cover(period) { @has_end_at(period.start) and @has_end_at(period.end) }

  if not @has_end_at(period.start) { @split_prevents_cover([period.start], period) }
  if not @has_end_at(period.end) { @split_prevents_cover([period.end], period) }
}

pub fn Intervals.new() -> Intervals {
  Intervals { neighbors: Neighbors.new(), groups: Groups.new() }
}

pub fn Intervals.add(edit self, period: Period) {
  claim every other: Period { @has(other) == (other == period or (old self).has(other)) }

  (start, end) = @neighbors.join(period.start, period.end)
  @groups.merge(start, end)
  prove every moment: Moment {
    leader_in(@neighbors, old @groups, moment) == (old self).leader_of(moment)
  } by {
    leaders_stay(old @neighbors, @neighbors, old @groups, moment)
  }

  proof leaders_merge(@neighbors, old @groups, @groups, period.start, period.end)

  // Moments that no interval leads out of now had none before, and hold both new ends or neither.
  prove every side: List<Moment> {
    if @neighbors.is_closed(side) {
      (old self).neighbors.is_closed(side) and side.has(period.start) == side.has(period.end)
    }
  }
}

spec fn Intervals.leader_of(self, moment: Moment) -> Moment {
  leader_in(@neighbors, @groups, moment)
}

// Returns the moment that stands for this one's group.
fn Intervals.leader(self, moment: Moment) -> Moment {
  claim result == @leader_of(moment)

  if not @neighbors.has(moment) { return moment }
  @neighbors.moment_at(@groups.leader(@neighbors.number_of(moment)))
}

// Returns the fewest steps that cover `period`, in order from its start, or none if no steps do.
pub fn Intervals.cover(self, period: Period) -> List<Step>? {
  claim (result is not none) == @can_cover(period)
  claim if result is some(steps) {
    covers_exactly(steps, period) and every step in steps { @has(step.period) }
  }

  claim if result is some(steps) { @is_fewest(steps, period) and @is_chosen(steps, period) }

  proof @groups_decide(period)
  if @leader(period.start) != @leader(period.end) { return none }

  stops = @route(period)
  var steps = List<Step>()
  for n in 0..stops.size - 1 {
    invariant every moment: Moment {
      count_at(steps, moment)
        == (if period.start <= moment { 1 } else { 0 }) - (if stops[n] <= moment { 1 } else { 0 })
    }

    steps.push(step_between(stops[n], stops[n + 1]))
  }

  prove go_along(steps, stops)
  proof @shortest_is_fewest(steps, period)
  steps
}

// For each moment that starts a period which can be covered and lies in the window, returns the
// earliest end of such a period. The intervals that cover it may lie outside the window.
pub fn Intervals.earliest_ends(self, window: Period) -> Map<Moment, Moment> {
  claim every start, end in result {
    window.start <= start < end <= window.end and @can_cover(Period { start, end })
  }

  claim every period: Period {
    if window.start <= period.start and period.end <= window.end and @can_cover(period) {
      result.get(period.start) is some(end) and end <= period.end
    }
  }

  prove every period: Period {
    @can_cover(period) == (@leader_of(period.start) == @leader_of(period.end))
      and if @can_cover(period) { @has_end_at(period.start) and @has_end_at(period.end) }
  } by {
    @groups_decide(period)
    @cover_needs_both_ends(period)
  }

  @next_in_groups(@neighbors.all().filter(moment => window.start <= moment <= window.end).sorted())
}

// For each of these moments, which are in order, returns the next that's in its group, if any is.
fn Intervals.next_in_groups(self, moments: [Moment]) -> Map<Moment, Moment> {
  proved require every j in 0..moments.size {
    every i in 0..j { moments[i] < moments[j] }
  }

  claim @are_next_in_groups(result, moments, moments.size)

  var next = Map<Moment, Moment>(), latest_by_leader = Map<Moment, Moment>()
  for at, moment in moments {
    invariant @are_next_in_groups(next, moments, at)
    invariant every leader, latest in latest_by_leader {
      @leader_of(latest) == leader and any i in 0..at { moments[i] == latest }
    }

    invariant every i in 0..at {
      latest_by_leader.get(@leader_of(moments[i])) is some(latest)
        and moments[i] <= latest
        and (moments[i] == latest or (next.get(moments[i]) is some(end) and end <= latest))
    }

    if latest_by_leader.put(@leader(moment), moment) is some(start) { next[start] = moment }
  }

  next
}

// Whether each of the first `count` moments maps to the next of those in its group, if there's one.
spec fn Intervals.are_next_in_groups(
  self,
  next: Map<Moment, Moment>,
  moments: [Moment],
  count: Int,
) -> Bool {
  0 <= count <= moments.size
    and (every start, end in next {
      moments.has(start)
        and moments.has(end)
        and start < end
        and @leader_of(start) == @leader_of(end)
    })
    and every j in 0..count {
      every i in 0..j {
        if @leader_of(moments[i]) == @leader_of(moments[j]) {
          next.get(moments[i]) is some(end) and end <= moments[j]
        }
      }
    }
}

fn step_between(from: Moment, to: Moment) -> Step {
  require from != to

  if from < to {
    Step { sign: :plus, period: Period { start: from, end: to } }
  } else {
    Step { sign: :minus, period: Period { start: to, end: from } }
  }
}
