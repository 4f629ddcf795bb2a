// Why no cover has fewer intervals than the shortest route, and why that route can't be endless.
//
// Until the period's end is within some count of intervals from its start, any cover has one that
// leads out of the moments that are. It's a different interval for each count.
part of intervals

proof fn Intervals.shortest_is_fewest(self, steps: [Step], period: Period) {
  require not @is_within(period.start, period.end, steps.size - 1)
  claim @is_fewest(steps, period)

  prove every others: List<Step> {
    if (every step in others { @has(step.period) }) and covers_exactly(others, period) {
      steps.size <= others.size
    }
  } by {
    @cover_keeps_up(others, period, steps.size - 1)
  }
}

// Whether the step starts or ends within `count` intervals of the origin.
spec fn Intervals.touches(self, step: Step, origin: Moment, count: Int) -> Bool {
  @is_within(origin, step.period.start, count) or @is_within(origin, step.period.end, count)
}

// Whether just one of its ends is.
spec fn Intervals.leaves(self, step: Step, origin: Moment, count: Int) -> Bool {
  @is_within(origin, step.period.start, count) != @is_within(origin, step.period.end, count)
}

proof fn Intervals.cover_keeps_up(self, cover: [Step], period: Period, count: Int) {
  require not @is_within(period.start, period.end, count)
  require covers_exactly(cover, period), every step in cover { @has(step.period) }
  decreases count + 1
  claim count < cover.count(step => @touches(step, period.start, count))

  if count >= 0 {
    @cover_keeps_up(cover, period, count - 1)
    @cover_leaves(cover, period, count)

    // An interval that leaves can't have been counted before, or both its ends would be within.
    prove every step in cover {
      (if @touches(step, period.start, count - 1) { @touches(step, period.start, count) })
        and if @leaves(step, period.start, count) { not @touches(step, period.start, count - 1) }
    }
  }
}

proof fn Intervals.cover_leaves(self, cover: [Step], period: Period, count: Int) {
  require count >= 0, not @is_within(period.start, period.end, count)
  require covers_exactly(cover, period), every step in cover { @has(step.period) }
  claim any step in cover { @leaves(step, period.start, count) }

  @within_more(period.start, period.start, 0, count)
  spec side =
    [period.start] + @neighbors.all().filter(moment => @is_within(period.start, moment, count))
  prove every moment: Moment { side.has(moment) == @is_within(period.start, moment, count) }
  cover_crosses_as_period(cover, period, side)
}

// Until a search has found a route that's there, each count of intervals brings in another moment.
proof fn Intervals.moments_keep_up(self, period: Period, count: Int) {
  require @can_cover(period), count >= 0, not @is_within(period.start, period.end, count - 1)
  decreases count
  claim count <= @neighbors.all().count(moment => @is_within(period.start, moment, count))

  if count > 0 {
    @moments_keep_up(period, count - 1)
    prove every way: Way {
      if (every step in way.steps { @has(step.period) }) and covers_exactly(way.steps, period) {
        any moment in @neighbors.all() { @is_away(period.start, moment, count) }
      }
    } by {
      @cover_leaves(way.steps, period, count - 1)
      prove every step in way.steps {
        if @leaves(step, period.start, count - 1) {
          @neighbors.all().has(step.period.start)
            and @neighbors.all().has(step.period.end)
            and (@is_away(period.start, step.period.start, count)
              or @is_away(period.start, step.period.end, count))
        }
      }
    }
  }
}
