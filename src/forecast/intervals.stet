// Finds intervals that add or subtract to cover a period exactly.
//
// Think of each interval as a road between its two ends. Going along it forward in time adds it,
// and going backward subtracts it. Intervals cover a period exactly when they make a route from its
// start to its end, so one search handles back-to-back intervals, running totals and any mix.
import ./times { Period }

pub table Sign | factor: Int | symbol: Str {
  plus         | 1           | "+"
  minus        | -1          | "-"
}

// An interval that's added or subtracted.
pub data Step { sign: Sign, period: Period }

// How often a moment is counted by adding or subtracting a period.
pub spec fn times_counted(sign: Sign, period: Period, moment: Moment) -> Int {
  if not period.start <= moment < period.end { 0 } else if sign == :plus { 1 } else { -1 }
}

// For each moment at which an interval starts or ends, this has the other end of each such
// interval.
pub type Intervals { other_ends: Map<Moment, List<Moment>> }

pub fn Intervals.new() -> Intervals { Intervals { other_ends: Map() } }

pub fn Intervals.add(edit self, period: Period) {
  @other_ends.get_or_insert(period.start, []).push(period.end)
  @other_ends.get_or_insert(period.end, []).push(period.start)
}

// Returns the fewest steps that cover `period`, in order from its start, or none if no steps do.
pub fn Intervals.cover(self, period: Period) -> List<Step>? {
  claim if result is some(steps) {
    every moment: Moment {
      steps.sum(step => times_counted(step.sign, step.period, moment))
        == times_counted(:plus, period, moment)
    }
  }

  next_stops = try @search(period)
  var steps = List<Step>(), stop = period.start
  while stop != period.end {
    invariant every moment: Moment {
      steps.sum(step => times_counted(step.sign, step.period, moment))
        == (if period.start <= moment { 1 } else { 0 }) - (if stop <= moment { 1 } else { 0 })
    }

    next = next_stops.get(stop) else panic("the search came to each stop from one nearer the end")
    steps.push(step_between(stop, next))
    stop = next
  }

  steps
}

// Searches breadth first from the period's end until it meets the start. Returns, for each moment
// that it reached, the next stop on a shortest route from there to the end.
fn Intervals.search(self, period: Period) -> Map<Moment, Moment>? {
  if not @other_ends.has(period.start) or not @other_ends.has(period.end) { return none }

  var next_stops = Map<Moment, Moment>(), queue = Deque<Moment>()
  queue.push_back(period.end)
  while queue.pop_front() is some(stop) {
    other_ends = @other_ends.get(stop) else panic("both ends of an interval are listed")

    // Sorting keeps the order in which intervals were added from deciding between equal routes.
    for other in other_ends.sorted() {
      if other == period.end or next_stops.has(other) { continue }
      next_stops[other] = stop
      if other == period.start { return next_stops }
      queue.push_back(other)
    }
  }

  none
}

fn step_between(from: Moment, to: Moment) -> Step {
  require from != to

  if from < to {
    Step { sign: :plus, period: Period { start: from, end: to } }
  } else {
    Step { sign: :minus, period: Period { start: to, end: from } }
  }
}
