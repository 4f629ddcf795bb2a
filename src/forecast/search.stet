// Finds the shortest route between a period's ends.
//
// The start of some running totals is joined to every one of them, so a search mustn't go on from
// there if it can help it. This one spreads out from both ends, each time from the side that has
// fewer intervals to try, until the two are one interval apart.
part of intervals

// One side of a search. Level n has the moments that are n intervals away from where it began,
// apart from dead ends.
data Side { levels: List<Set<Moment>>, ways_on: i128 }

// Returns levels that lead from the period's start to its end. Level n has only moments that are n
// intervals from the start, and has all of those that lie on a shortest route.
fn Intervals.search(self, period: Period) -> List<Set<Moment>> {
  // A search in vain would go through all that's joined to one of the ends.
  proved require @can_cover(period)

  var from_start = @side_at(period.start), from_end = @side_at(period.end)
  while not @are_adjacent(outermost(from_start.levels), outermost(from_end.levels)) {
    if from_start.ways_on <= from_end.ways_on {
      @spread(edit from_start)
    } else {
      @spread(edit from_end)
    }
  }

  // The start's side goes on through the end's, and keeps to the moments that it found.
  var levels = take from_start.levels
  for level in reverse from_end.levels {
    levels.push(level.filter(moment => @earliest_joined(moment, outermost(levels)) is not none))
  }

  levels
}

fn outermost(levels: [Set<Moment>]) -> read Set<Moment> {
  from levels

  levels[levels.size - 1]
}

fn Intervals.side_at(self, origin: Moment) -> Side {
  Side { levels: [Set.of([origin])], ways_on: @ends.onward(origin).size }
}

// Adds the next level to a side.
fn Intervals.spread(self, edit side: Side) {
  known = side.levels.last_items(2)  // An interval can't skip a level, so the rest can't come up.
  var next = Set<Moment>(), ways_on: i128 = 0
  for here in outermost(side.levels) {
    for other in @ends.onward(here) {
      if not known.any(level => level.has(other)) and next.add(other) {
        ways_on += @ends.onward(other).size
      }
    }
  }

  side.levels.push(next)
  side.ways_on = ways_on
}

// Whether an interval joins a moment of one level to a moment of the other.
fn Intervals.are_adjacent(self, a: Set<Moment>, b: Set<Moment>) -> Bool {
  if a.size <= b.size {
    a.any(moment => @earliest_joined(moment, b) is not none)
  } else {
    b.any(moment => @earliest_joined(moment, a) is not none)
  }
}

// Returns the level's earliest moment that an interval joins to this one. Either the level or this
// moment's intervals may be very many, so it goes through whichever are fewer.
fn Intervals.earliest_joined(self, moment: Moment, level: Set<Moment>) -> Moment? {
  others = @ends.onward(moment)
  var earliest: Moment? = none

  // Only a side's first level can hold a dead end that `others` leaves out, and its size is 1.
  if level.size == 1 or level.size < others.size {
    for other in level {
      if @ends.are_joined(moment, other) { earliest = min(earliest else other, other) }
    }
  } else {
    for other in others {
      if level.has(other) { earliest = min(earliest else other, other) }
    }
  }

  earliest
}
