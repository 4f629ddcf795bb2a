// Finds the shortest route between a period's ends.
//
// The start of some running totals is joined to every one of them, so a search mustn't go on from
// there if it can help it. This one spreads out from both ends, each time from the side that has
// fewer intervals to try, until the two are one interval apart.
part of intervals

// One side of a search. Level n has the moments that are n intervals away from where it began,
// apart from dead ends.
data Side {
  levels: List<Set<Moment>>,

  // How many intervals lead on from the last level, which is what it would cost to add another.
  // It's a sum of sizes, and the prover only knows that each is a Size. An i128 has room for any
  // such sum, so a search is proved not to overflow.
  ways_on: i128,
}

// Returns the moments that the chosen route passes, from the period's start to its end.
fn Intervals.route(self, period: Period) -> List<Moment> {
  // A search in vain would go through all that's joined to one of the ends.
  proved require @can_cover(period)
  claim @is_chosen_route(result, period)

  (from_start, from_end) = @search(period)
  levels = @continued(from_start, from_end, period)
  count = levels.size - 1
  var stops = List.filled(levels.size, period.end)
  for n in reverse 0..count {
    // The stops so far lie on a shortest route.
    invariant @is_within(period.start, stops[n], n) and @is_within(period.end, stops[n], count - n)

    proof @way_back(levels[n], period, n, count - n - 1, stops[n + 1])
    stops[n] =
      @earliest_joined(stops[n + 1], levels[n]) else panic("each level is joined to the next")
    prove @is_earliest_way_back(period.start, stops[n + 1], stops[n], n)
  }

  stops
}

// Returns the levels of the start's side and of the end's, once they're one interval apart.
fn Intervals.search(self, period: Period) -> (List<Set<Moment>>, List<Set<Moment>>) {
  proved require @can_cover(period)
  claim @is_side(result.0, period.start) and @is_side(result.1, period.end)
  claim @is_away(period.start, period.end, result.0.size + result.1.size - 1)

  var from_start = @side_at(period.start), from_end = @side_at(period.end)
  loop {
    spec reach = from_start.levels.size + from_end.levels.size - 2

    // No route is as short as the two sides together, and each level takes a moment of its own.
    invariant not @is_within(period.start, period.end, reach)
    decreases @neighbors.all().size - reach

    proof @sides_meet(from_start.levels, from_end.levels, period)
    if @are_adjacent(outermost(from_start.levels), outermost(from_end.levels)) { break }

    proof @moments_keep_up(period, reach + 1)
    if from_start.ways_on <= from_end.ways_on {
      @spread(edit from_start)
    } else {
      @spread(edit from_end)
    }
  }

  (from_start.levels, from_end.levels)
}

// Carries the start's side on through the end's, keeping to the moments that that side found.
fn Intervals.continued(
  self,
  take from_start: List<Set<Moment>>,
  from_end: [Set<Moment>],
  period: Period,
) -> List<Set<Moment>> {
  spec count = (old from_start).size + from_end.size - 1
  proved require @is_side(from_start, period.start) and @is_side(from_end, period.end)
  proved require not @is_within(period.start, period.end, from_start.size + from_end.size - 2)
  claim result.size == count + 1
  claim every n, level in result { @is_on_the_way(level, period, n, count - n) }

  proof @side_is_on_the_way(from_start, period, count)
  var levels = from_start
  for rest in reverse 0..from_end.size {
    invariant levels.size == count + 1 - rest
    invariant every n, level in levels { @is_on_the_way(level, period, n, count - n) }

    spec n = count - rest
    next = @joined_part(from_end[rest], outermost(levels))
    prove every stop: Moment {
      if @is_within(period.start, stop, n) and @is_within(period.end, stop, rest) { next.has(stop) }
    } by {
      if @is_within(period.end, period.start, count - 1) {
        @within_turns(period.end, period.start, count - 1)
      }

      @stop_belongs(period.end, period.start, rest, n, stop)
      @way_back(levels[n - 1], period, n - 1, rest, stop)
    }

    prove @is_searchable(next)
    prove @is_on_the_way(next, period, n, rest)
    levels.push(next)
  }

  levels
}

fn outermost(levels: [Set<Moment>]) -> read Set<Moment> {
  from levels

  levels[levels.size - 1]
}

fn Intervals.side_at(self, origin: Moment) -> Side {
  claim result.levels.size == 1 and @is_side(result.levels, origin)

  Side { levels: [Set.of([origin])], ways_on: @neighbors.onward(origin).size }
}

// Adds the next level to a side.
fn Intervals.spread(self, edit side: Side) {
  proved require side.levels.size > 0
  claim side.levels.size == (old side).levels.size + 1
  claim every origin: Moment {
    if @is_side((old side).levels, origin) { @is_side(side.levels, origin) }
  }

  // An interval can't skip a level, so just the last two can come up again.
  last = outermost(side.levels)
  before = side.levels[max(side.levels.size - 2, 0)]
  (next, ways_on) = @beyond(last, before)
  prove every origin: Moment {
    every moment: Moment {
      if @is_side(side.levels, origin) {
        next.has(moment) == @belongs(origin, side.levels.size, moment)
      }
    }
  } by {
    @next_level(origin, side.levels.size - 1, moment)
  }

  side.levels.push(next)
  side.ways_on = ways_on
}

// Returns the moments that `last` leads on to, and that neither level has, and how many ways lead
// on from those.
fn Intervals.beyond(self, last: Set<Moment>, before: Set<Moment>) -> (Set<Moment>, i128) {
  claim every moment: Moment {
    result.0.has(moment)
      == (@is_new(moment, last, before) and any here in last { @neighbors.joins(here, moment) })
  }

  var next = Set<Moment>(), ways_on: i128 = 0
  for here in last {
    invariant 0 <= ways_on <= next.size * Size.largest()
    invariant every moment in next {
      @is_new(moment, last, before) and any from in last { @neighbors.joins(from, moment) }
    }

    invariant every from in last {
      every moment: Moment {
        if @is_new(moment, last, before) and @neighbors.joins(from, moment) {
          _rest.has(from) or next.has(moment)
        }
      }
    }

    spec so_far = next
    others = @neighbors.onward(here)
    for at, other in others {
      invariant 0 <= ways_on <= next.size * Size.largest()
      invariant every moment: Moment {
        next.has(moment)
          == (so_far.has(moment) or (@is_new(moment, last, before) and others[..at].has(moment)))
      }

      if not before.has(other) and not last.has(other) and next.add(other) {
        ways_on += @neighbors.onward(other).size
      }
    }
  }

  (next, ways_on)
}

spec fn Intervals.is_new(self, moment: Moment, last: Set<Moment>, before: Set<Moment>) -> Bool {
  not last.has(moment) and not before.has(moment) and not @neighbors.is_hidden(moment)
}

// Whether an interval joins a moment of one level to a moment of the other.
fn Intervals.are_adjacent(self, a: Set<Moment>, b: Set<Moment>) -> Bool {
  claim if @is_searchable(a) and @is_searchable(b) { result == @have_join(a, b) }

  if a.size <= b.size {
    a.any(moment => @earliest_joined(moment, b) is not none)
  } else {
    b.any(moment => @earliest_joined(moment, a) is not none)
  }
}

// Returns the moments of one level that an interval joins to the other.
fn Intervals.joined_part(self, level: Set<Moment>, other: Set<Moment>) -> Set<Moment> {
  proved require @is_searchable(level) and @is_searchable(other)
  claim @is_searchable(result)
  claim every moment: Moment {
    result.has(moment)
      == (level.has(moment) and any back in other { @neighbors.joins(moment, back) })
  }

  level.filter(moment => @earliest_joined(moment, other) is not none)
}

// Returns the level's earliest moment that an interval joins to this one. Either the level or this
// moment's intervals may be very many, so it goes through whichever are fewer.
fn Intervals.earliest_joined(self, moment: Moment, level: Set<Moment>) -> Moment? {
  claim if result is some(earliest) { level.has(earliest) and @neighbors.joins(moment, earliest) }
  claim if @is_searchable(level) {
    every other in level {
      if @neighbors.joins(moment, other) { result is some(earliest) and earliest <= other }
    }
  }

  others = @neighbors.onward(moment)
  var earliest: Moment? = none

  // Only a side's first level can hold a dead end that `others` leaves out, and its size is 1.
  if level.size == 1 or level.size < others.size {
    for other in level {
      if @neighbors.are_joined(moment, other) { earliest = min(earliest else other, other) }
    }
  } else {
    for at, other in others {
      invariant every seen in others[..at] {
        if level.has(seen) { earliest is some(best) and best <= seen }
      }

      if level.has(other) { earliest = min(earliest else other, other) }
    }
  }

  earliest
}
