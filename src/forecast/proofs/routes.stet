// How routes of a given length may be lengthened, joined, turned around and split.
part of intervals

proof fn Intervals.within_more(self, from: Moment, to: Moment, fewer: Int, more: Int) {
  claim if @is_within(from, to, fewer) and fewer <= more { @is_within(from, to, more) }
  decreases more - fewer

  if fewer < more { @within_more(from, to, fewer, more - 1) }
}

proof fn Intervals.within_joins(
  self,
  from: Moment,
  via: Moment,
  to: Moment,
  first: Int,
  second: Int,
) {
  require @is_within(from, via, first), @is_within(via, to, second)
  claim @is_within(from, to, first + second)
  decreases second

  if second > 0 {
    prove every back: Moment {
      if @is_within(via, back, second - 1) { @is_within(from, back, first + second - 1) }
    } by {
      @within_joins(from, via, back, first, second - 1)
    }
  }
}

proof fn Intervals.within_turns(self, from: Moment, to: Moment, count: Int) {
  require @is_within(from, to, count)
  claim @is_within(to, from, count)
  decreases count

  if count > 0 {
    if @is_within(from, to, count - 1) {
      @within_turns(from, to, count - 1)
    } else {
      prove every back: Moment {
        if @neighbors.joins(back, to) and @is_within(from, back, count - 1) {
          @is_within(to, from, count)
        }
      } by {
        @within_turns(from, back, count - 1)
        @within_joins(to, back, from, 1, count - 1)
      }
    }
  }
}

// Routes from two moments to the same one make a route between them.
proof fn Intervals.within_meets(
  self,
  a: Moment,
  b: Moment,
  middle: Moment,
  from_a: Int,
  from_b: Int,
) {
  claim if @is_within(a, middle, from_a) and @is_within(b, middle, from_b) {
    @is_within(a, b, from_a + from_b)
  }

  if @is_within(a, middle, from_a) and @is_within(b, middle, from_b) {
    @within_turns(b, middle, from_b)
    @within_joins(a, middle, b, from_a, from_b)
  }
}

proof fn Intervals.within_splits(self, a: Moment, b: Moment, from_a: Int, from_b: Int) {
  require from_a >= 0, from_b >= 0, @is_within(a, b, from_a + from_b)
  claim any middle: Moment {
    @is_within(a, middle, from_a) and @is_within(b, middle, from_b)
  }

  decreases from_b

  if from_b > 0 { @within_splits(a, b, from_a + 1, from_b - 1) }
}

// The same intervals put the same moments within reach.
proof fn within_alike(a: Intervals, b: Intervals, from: Moment, count: Int) {
  require join_alike(a, b)
  claim every to: Moment { a.is_within(from, to, count) == b.is_within(from, to, count) }
  decreases count

  if count > 0 { within_alike(a, b, from, count - 1) }
}

spec fn join_alike(a: Intervals, b: Intervals) -> Bool {
  every from: Moment {
    every to: Moment { a.neighbors.joins(from, to) == b.neighbors.joins(from, to) }
  }
}
