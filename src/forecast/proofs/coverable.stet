// Why a period can be covered just when its ends are in the same group.
part of intervals

proof fn Intervals.groups_decide(self, period: Period) {
  claim @can_cover(period) == (@leader_of(period.start) == @leader_of(period.end))

  spec leader = @leader_of(period.start)
  if leader == @leader_of(period.end) {
    @shows_route([], period.start, period.start)
    spec reached =
      [period.start] + @neighbors.all().filter(moment => @has_route(period.start, moment))
    prove every stop in reached {
      every other: Moment {
        if @joins(stop, other) { @has_route(period.start, other) }
      }
    } by {
      @route_goes_on(period.start, stop, other)
    }

    prove every moment: Moment {
      reached.has(moment)
        == (moment == period.start or (@neighbors.has(moment) and @has_route(period.start, moment)))
    }

    prove @neighbors.is_closed(reached)
    prove reached.has(period.start) == reached.has(leader)
    prove reached.has(period.end)
    prove @has_route(period.start, period.end)
  } else {
    @split_prevents_cover(
      [period.start] + @neighbors.all().filter(moment => @leader_of(moment) == leader),
      period,
    )
  }
}

// Whether the steps count the time from one moment to the other, or subtract it if that's backward.
spec fn Intervals.is_route(self, steps: [Step], from: Moment, to: Moment) -> Bool {
  (every step in steps { @has(step.period) }) and every moment: Moment {
    count_at(steps, moment)
      == (if from <= moment { 1 } else { 0 }) - (if to <= moment { 1 } else { 0 })
  }
}

spec fn Intervals.has_route(self, from: Moment, to: Moment) -> Bool {
  any way: Way { @is_route(way.steps, from, to) }
}

proof fn Intervals.shows_route(self, steps: [Step], from: Moment, to: Moment) {
  require @is_route(steps, from, to)
  claim @has_route(from, to)
}

proof fn Intervals.route_goes_on(self, origin: Moment, here: Moment, next: Moment) {
  require @has_route(origin, here), @joins(here, next)
  claim @has_route(origin, next)

  if here != next {
    @shows_route([step_between(here, next)], here, next)
    @routes_join(origin, here, next)
  }
}

proof fn Intervals.routes_join(self, from: Moment, via: Moment, to: Moment) {
  require @has_route(from, via), @has_route(via, to)
  claim @has_route(from, to)

  prove every first: Way {
    every second: Way {
      if @is_route(first.steps, from, via) and @is_route(second.steps, via, to) {
        @has_route(from, to)
      }
    }
  } by {
    spec both = first.steps + second.steps
    prove every moment: Moment {
      count_at(both, moment) == count_at(first.steps, moment) + count_at(second.steps, moment)
    }
  }
}

// Whether each of the first `count` moments maps to the next of those in its group, if there's one.
spec fn Intervals.are_next_in_groups(
  self,
  next: Map<Moment, Moment>,
  moments: [Moment],
  count: Int,
) -> Bool {
  0 <= count <= moments.size
    and (every start, end in next {
      moments.has(start)
        and moments.has(end)
        and start < end
        and @leader_of(start) == @leader_of(end)
    })
    and every j in 0..count {
      every i in 0..j {
        if @leader_of(moments[i]) == @leader_of(moments[j]) {
          next.get(moments[i]) is some(end) and end <= moments[j]
        }
      }
    }
}
