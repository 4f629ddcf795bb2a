// Why a search from both ends misses no shortest route, and why just one of those is chosen.
part of intervals

// Whether the moment belongs in level `n` of the side that began at `origin`.
spec fn Intervals.belongs(self, origin: Moment, n: Int, moment: Moment) -> Bool {
  @is_away(origin, moment, n) and (n == 0 or not @neighbors.is_hidden(moment))
}

spec fn Intervals.is_side(self, levels: [Set<Moment>], origin: Moment) -> Bool {
  levels.size > 0 and every n, level in levels {
    @is_searchable(level)
      and every moment: Moment { level.has(moment) == @belongs(origin, n, moment) }
  }
}

// Whether `earliest_joined` can see all of the level.
spec fn Intervals.is_searchable(self, level: Set<Moment>) -> Bool {
  level.size == 1 or every moment in level { not @neighbors.is_hidden(moment) }
}

// Whether the level has only moments within `n` intervals of the start, and all of those that are
// within `rest` of the end.
spec fn Intervals.is_on_the_way(
  self,
  level: Set<Moment>,
  period: Period,
  n: Int,
  rest: Int,
) -> Bool {
  @is_searchable(level) and every moment: Moment {
    (if level.has(moment) { @is_within(period.start, moment, n) })
      and if @is_within(period.start, moment, n) and @is_within(period.end, moment, rest) {
        level.has(moment)
      }
  }
}

spec fn Intervals.have_join(self, a: Set<Moment>, b: Set<Moment>) -> Bool {
  any from in a {
    any to in b { @neighbors.joins(from, to) }
  }
}

// A moment that was reached by one interval and leads on by another isn't a dead end.
proof fn Intervals.way_through_belongs(self, origin: Moment, n: Int, moment: Moment, next: Moment) {
  require @is_within(origin, moment, n),
    @neighbors.joins(moment, next),
    not @is_within(origin, next, n)
  claim @belongs(origin, n, moment)

  // The interval that it was reached by can't be the one to `next`.
  prove every back: Moment {
    if @neighbors.joins(back, moment) and back != next { not @neighbors.is_hidden(moment) }
  } by {
    // So it has two neighbors.
    @neighbors.only_dead_ends_hide(moment, back, next)
  }
}

// Each stop of a shortest route, short of its goal, is in the level where it should be.
proof fn Intervals.stop_belongs(
  self,
  origin: Moment,
  goal: Moment,
  n: Int,
  rest: Int,
  stop: Moment,
) {
  require @is_within(origin, stop, n), @is_within(goal, stop, rest), rest > 0
  require not @is_within(origin, goal, n + rest - 1)
  claim @belongs(origin, n, stop)

  @within_meets(origin, goal, stop, n, rest - 1)
  prove every next: Moment {
    if @neighbors.joins(next, stop) and @is_within(goal, next, rest - 1) {
      @belongs(origin, n, stop)
    }
  } by {
    @within_meets(origin, goal, next, n, rest - 1)
  }
}

// The next level has just the new moments that `onward` gives from this one.
proof fn Intervals.next_level(self, origin: Moment, n: Int, moment: Moment) {
  require n >= 0
  claim @belongs(origin, n + 1, moment)
    == (not @neighbors.is_hidden(moment)
      and not @belongs(origin, n, moment)
      and not @belongs(origin, n - 1, moment)
      and any here: Moment { @belongs(origin, n, here) and @neighbors.joins(here, moment) })
}

// If there's no shorter route, one that's an interval longer joins the two outermost levels.
proof fn Intervals.sides_meet(
  self,
  from_start: [Set<Moment>],
  from_end: [Set<Moment>],
  period: Period,
) {
  require @is_side(from_start, period.start), @is_side(from_end, period.end)

  spec n = from_start.size - 1
  spec m = from_end.size - 1

  require not @is_within(period.start, period.end, n + m)

  claim @have_join(from_start[n], from_end[m]) == @is_within(period.start, period.end, n + m + 1)

  if @is_within(period.start, period.end, n + m + 1) {
    @within_splits(period.start, period.end, n, m + 1)
    prove every a: Moment {
      if @is_within(period.start, a, n) and @is_within(period.end, a, m + 1) {
        @have_join(from_start[n], from_end[m])
      }
    } by {
      @within_meets(period.start, period.end, a, n, m)
      prove every b: Moment {
        if @neighbors.joins(b, a) and @is_within(period.end, b, m) {
          from_start[n].has(a) and from_end[m].has(b)
        }
      } by {
        @within_meets(period.start, period.end, b, n, m)
        @way_through_belongs(period.start, n, a, b)
        @way_through_belongs(period.end, m, b, a)
      }
    }
  } else {
    prove every a in from_start[n] {
      every b in from_end[m] { not @neighbors.joins(a, b) }
    } by {
      @within_meets(period.start, period.end, b, n + 1, m)
    }
  }
}

// The start's own levels lead the right way.
proof fn Intervals.side_is_on_the_way(self, levels: [Set<Moment>], period: Period, count: Int) {
  require @is_side(levels, period.start),
    levels.size <= count,
    not @is_within(period.start, period.end, count - 1)
  claim every n, level in levels { @is_on_the_way(level, period, n, count - n) }

  prove every n in 0..levels.size {
    every stop: Moment {
      if @is_within(period.start, stop, n) and @is_within(period.end, stop, count - n) {
        @belongs(period.start, n, stop)
      }
    }
  } by {
    @stop_belongs(period.start, period.end, n, count - n, stop)
  }
}

// Going back along a shortest route, every moment that could come next is in the level before.
proof fn Intervals.way_back(
  self,
  level: Set<Moment>,
  period: Period,
  n: Int,
  rest: Int,
  stop: Moment,
) {
  require @is_on_the_way(level, period, n, rest + 1), n >= 0
  require @is_within(period.start, stop, n + 1), @is_within(period.end, stop, rest)
  require not @is_within(period.start, period.end, n + rest)
  claim any back in level { @neighbors.joins(stop, back) }
  claim every back: Moment {
    if @neighbors.joins(stop, back) {
      @is_within(period.end, back, rest + 1)
        and level.has(back) == @is_within(period.start, back, n)
    }
  }

  @within_meets(period.start, period.end, stop, n, rest)
  prove every back: Moment {
    if @neighbors.joins(stop, back) { @is_within(period.end, back, rest + 1) }
  }
}

// The same intervals give the same steps, in whatever order they were added.
pub proof fn times_alone_choose(
  a: Intervals,
  in_a: [Step],
  b: Intervals,
  in_b: [Step],
  period: Period,
) {
  require every interval: Period { a.has(interval) == b.has(interval) }
  require a.is_chosen(in_a, period), b.is_chosen(in_b, period)
  claim in_a == in_b

  prove join_alike(a, b)

  prove every first: List<Moment> {
    every second: List<Moment> {
      if a.is_chosen_route(first, period) and b.is_chosen_route(second, period) { first == second }
    }
  } by {
    within_alike(a, b, period.start, first.size - 1)
    within_alike(a, b, period.start, second.size - 1)
    a.within_more(period.start, period.end, first.size - 1, second.size - 2)
    routes_agree(a, first, b, second, period, 0)
  }
}

proof fn routes_agree(
  a: Intervals,
  first: [Moment],
  b: Intervals,
  second: [Moment],
  period: Period,
  from: Int,
) {
  require join_alike(a, b), a.is_chosen_route(first, period), b.is_chosen_route(second, period)
  require first.size == second.size, 0 <= from < first.size
  decreases first.size - from
  claim every n in from..first.size { first[n] == second[n] }

  if from + 1 < first.size {
    routes_agree(a, first, b, second, period, from + 1)
    within_alike(a, b, period.start, from)
  }
}
