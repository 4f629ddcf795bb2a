// Why the moments that can be reached from one moment are just those that it can be totaled with.
part of intervals

// Whether the steps count the time from one moment to the other, or subtract it if that's backward.
spec fn Intervals.is_route(self, steps: [Step], from: Moment, to: Moment) -> Bool {
  (every step in steps { @has(step.period) }) and every moment: Moment {
    count_at(steps, moment)
      == (if from <= moment { 1 } else { 0 }) - (if to <= moment { 1 } else { 0 })
  }
}

spec fn Intervals.has_route(self, from: Moment, to: Moment) -> Bool {
  any way: Way { @is_route(way.steps, from, to) }
}

proof fn Intervals.shows_route(self, steps: [Step], from: Moment, to: Moment) {
  require @is_route(steps, from, to)
  claim @has_route(from, to)
}

proof fn Intervals.route_goes_on(self, origin: Moment, here: Moment, next: Moment) {
  require @has_route(origin, here), @joins(here, next)
  claim @has_route(origin, next)

  if here != next {
    @shows_route([step_between(here, next)], here, next)
    @routes_join(origin, here, next)
  }
}

// A period is covered by going from its start back to the origin, and from there to its end.
proof fn Intervals.covers_between(self, origin: Moment, period: Period) {
  require @has_route(origin, period.start), @has_route(origin, period.end)
  claim @can_cover(period)

  @route_goes_back(origin, period.start)
  @routes_join(period.start, origin, period.end)
}

proof fn Intervals.routes_join(self, from: Moment, via: Moment, to: Moment) {
  require @has_route(from, via), @has_route(via, to)
  claim @has_route(from, to)

  prove every first: Way {
    every second: Way {
      if @is_route(first.steps, from, via) and @is_route(second.steps, via, to) {
        @has_route(from, to)
      }
    }
  } by {
    spec both = first.steps + second.steps
    prove every moment: Moment {
      count_at(both, moment) == count_at(first.steps, moment) + count_at(second.steps, moment)
    }
  }
}

proof fn Intervals.route_goes_back(self, from: Moment, to: Moment) {
  require @has_route(from, to)
  claim @has_route(to, from)

  prove every way: Way {
    if @is_route(way.steps, from, to) { @has_route(to, from) }
  } by {
    prove every moment: Moment {
      count_at(backward(way.steps), moment) == -count_at(way.steps, moment)
    } by {
      backward_subtracts(way.steps, moment)
    }
  }
}

spec fn backward(steps: [Step]) -> [Step] {
  steps.map(step => Step { ..step, sign: if step.sign == :plus { :minus } else { :plus } })
}

proof fn backward_subtracts(steps: [Step], moment: Moment) {
  claim count_at(backward(steps), moment) == -count_at(steps, moment)
}
