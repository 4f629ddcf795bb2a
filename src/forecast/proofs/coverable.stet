// Why a period can be covered just when its ends are in the same group.
//
// If they are, a route joins them, and going along it gives a cover. If they aren't, the start's
// group is one side of a split.
part of intervals

proof fn Intervals.groups_decide(self, period: Period) {
  claim @can_cover(period) == (@leader_of(period.start) == @leader_of(period.end))

  spec leader = @leader_of(period.start)
  if leader == @leader_of(period.end) {
    prove @is_within(period.start, period.start, Length { count: 0 }.count)
    spec reached =
      [period.start] + @neighbors.all().filter(moment => @is_reachable(period.start, moment))
    prove every stop in reached {
      every other: Moment {
        if @neighbors.joins(stop, other) { @is_reachable(period.start, other) }
      }
    } by {
      @route_goes_on(period.start, stop, other)
    }

    prove every moment: Moment { reached.has(moment) == @is_reachable(period.start, moment) }
    prove @neighbors.is_closed(reached)
    prove reached.has(period.start) == reached.has(leader)
    prove reached.has(period.end)
    prove every length: Length {
      if @is_within(period.start, period.end, length.count) { @can_cover(period) }
    } by {
      @route_gives_steps(period.start, period.end, length.count)
    }
  } else {
    @split_prevents_cover(
      [period.start] + @neighbors.all().filter(moment => @leader_of(moment) == leader),
      period,
    )
  }
}

// Whether a route of any length leads from one moment to the other.
spec fn Intervals.is_reachable(self, from: Moment, to: Moment) -> Bool {
  any length: Length { @is_within(from, to, length.count) }
}

// A count with no limit, unlike an Int's, so that any route can be made longer.
spec data Length { count: Int }

proof fn Intervals.route_goes_on(self, origin: Moment, here: Moment, next: Moment) {
  require @is_reachable(origin, here), @neighbors.joins(here, next)
  claim @is_reachable(origin, next)

  prove every length: Length {
    if @is_within(origin, here, length.count) {
      @is_within(origin, next, Length { count: length.count + 1 }.count)
    }
  }
}

// Going along a route adds or subtracts each of its intervals.
proof fn Intervals.route_gives_steps(self, from: Moment, to: Moment, count: Int) {
  require @is_within(from, to, count)
  claim any way: Way { @counts_between(way.steps, from, to) }
  decreases count

  if count == 0 {
    prove @counts_between(Way { steps: [] }.steps, from, to)
  } else if @is_within(from, to, count - 1) {
    @route_gives_steps(from, to, count - 1)
  } else {
    prove every via: Moment {
      if @neighbors.joins(via, to) and @is_within(from, via, count - 1) {
        any way: Way { @counts_between(way.steps, from, to) }
      }
    } by {
      @route_gives_steps(from, via, count - 1)
      @one_more_step(from, via, to)
    }
  }
}

proof fn Intervals.one_more_step(self, from: Moment, via: Moment, to: Moment) {
  require @neighbors.joins(via, to), any way: Way { @counts_between(way.steps, from, via) }
  claim any way: Way { @counts_between(way.steps, from, to) }

  spec last = [step_between(via, to)]
  prove every way: Way {
    if @counts_between(way.steps, from, via) {
      @counts_between(Way { steps: way.steps + last }.steps, from, to)
    }
  }
}

// Whether the steps cover the time from one moment to the other. A route may go back in time, so
// this also lets that time be empty, or be subtracted.
spec fn Intervals.counts_between(self, steps: [Step], from: Moment, to: Moment) -> Bool {
  (every step in steps { @has(step.period) }) and every moment: Moment {
    count_at(steps, moment)
      == (if from <= moment { 1 } else { 0 }) - (if to <= moment { 1 } else { 0 })
  }
}
