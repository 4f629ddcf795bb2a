// The moments at which an issue's intervals start or end: which are joined, and which are grouped.
//
// A moment with just one interval is a dead end, which no shortest route passes through. Most ends
// of running totals are. So it lists the other end of that interval, but needn't be listed there.
part proofs/ends

import ./moments { Moments }

pub type Ends { by_moment: Map<Moment, End> }
  claim every a: Moment {
    every b: Moment {
      if is_listed(@by_moment, a, b) { a != b and @by_moment.has(b) }
    }
  }
  claim hides_only_dead_ends(@by_moment)
  claim is_forest(@by_moment)
  claim every moment: Moment { rank_of(@by_moment, moment) <= count_followers(@by_moment) }

// Each group is a tree whose root is its leader, and its own parent. A moment's rank is the height
// of the tree below it.
type End { onward: Moments, parent: Moment, rank: Size }
  claim @onward.all().size > 0

pub fn Ends.new() -> Ends {
  claim every moment: Moment {
    not result.has(moment) and result.leader_of(moment) == moment
  }

  Ends { by_moment: Map() }
}

pub fn Ends.has(self, moment: Moment) -> Bool { @by_moment.has(moment) }

pub fn Ends.all(self) -> List<Moment> { @by_moment.keys() }

pub spec fn Ends.joins(self, a: Moment, b: Moment) -> Bool {
  opaque

  claim if result { a != b and @has(a) and @has(b) }

  is_listed(@by_moment, a, b) or is_listed(@by_moment, b, a)
}

// Whether no interval leads out of these moments.
pub spec fn Ends.is_closed(self, side: [Moment]) -> Bool {
  every a: Moment {
    every b: Moment {
      if @joins(a, b) { side.has(a) == side.has(b) }
    }
  }
}

spec fn is_listed(by_moment: Map<Moment, End>, from: Moment, to: Moment) -> Bool {
  opaque

  claim if result { by_moment.has(from) }

  by_moment.get(from) is some(end) and end.onward.all().has(to)
}

pub proof fn Ends.joins_both_ways(self, a: Moment, b: Moment) {
  about @joins(a, b)
  claim @joins(a, b) == @joins(b, a)
}

// Whether this is a dead end that `onward` leaves out.
pub spec fn Ends.is_hidden(self, moment: Moment) -> Bool {
  opaque

  any other: Moment {
    @joins(moment, other) and not is_listed(@by_moment, other, moment)
  }
}

pub proof fn Ends.only_dead_ends_hide(self, moment: Moment, a: Moment, b: Moment) {
  require @joins(a, moment), @joins(moment, b), a != b
  claim not @is_hidden(moment)
}

pub fn Ends.are_joined(self, a: Moment, b: Moment) -> Bool {
  claim result == @joins(a, b)

  (@by_moment.get(a) is some(at_a) and at_a.onward.has(b))
    or (@by_moment.get(b) is some(at_b) and at_b.onward.has(a))
}

// Returns the moments that one interval leads to from this one. It may leave out dead ends.
pub fn Ends.onward(self, moment: Moment) -> [Moment] {
  from self
  claim every other: Moment {
    result.has(other) == (@joins(moment, other) and not @is_hidden(other))
  }

  end = @by_moment.get(moment) else return []
  end.onward.all()
}

// Joins two moments by an interval. A moment that's new starts in a group of its own.
pub fn Ends.join(edit self, a: Moment, b: Moment) {
  require a != b
  claim every moment: Moment {
    @has(moment) == (moment == a or moment == b or (old self).has(moment))
  }

  claim every from: Moment {
    every to: Moment {
      @joins(from, to)
        == ((from == a and to == b) or (from == b and to == a) or (old self).joins(from, to))
    }
  }

  claim every moment: Moment { @leader_of(moment) == (old self).leader_of(moment) }

  spec before = @by_moment
  first_of_a = @by_moment.get(a).map(end => end.onward.all()[0])
  first_of_b = @by_moment.get(b).map(end => end.onward.all()[0])
  prove if first_of_a is some(first) { is_listed(before, a, first) and before.has(first) }
  prove if first_of_b is some(first) { is_listed(before, b, first) and before.has(first) }

  // One that was here may have been a dead end until now.
  if first_of_a is some(first) { list(edit @by_moment, first, a) }
  if first_of_b is some(first) { list(edit @by_moment, first, b) }
  spec opened = @by_moment
  prove every moment: Moment { opened.has(moment) == before.has(moment) }
  prove every from: Moment {
    every to: Moment {
      is_listed(opened, from, to)
        == (is_listed(before, from, to)
          or (first_of_a == from and to == a)
          or (first_of_b == from and to == b))
    }
  }

  // Neither is hidden now.
  prove hides_only_dead_ends(opened) and every other: Moment {
    (if is_listed(opened, a, other) { is_listed(opened, other, a) })
      and if is_listed(opened, b, other) { is_listed(opened, other, b) }
  }

  // A new moment lists its only neighbor, which needn't list it.
  if first_of_a is none or first_of_b is not none { list(edit @by_moment, a, b) }
  if first_of_b is none or first_of_a is not none { list(edit @by_moment, b, a) }

  proof dead_ends_stay(opened, @by_moment, a, b)
  prove every moment: Moment { root_of(@by_moment, moment) == root_of(before, moment) } by {
    roots_stay(before, @by_moment, moment)
  }
}

fn list(edit by_moment: Map<Moment, End>, from: Moment, to: Moment) {
  claim every a: Moment {
    every b: Moment {
      is_listed(by_moment, a, b) == ((a == from and b == to) or is_listed(old by_moment, a, b))
    }
  }

  claim every moment: Moment {
    by_moment.has(moment) == (moment == from or (old by_moment).has(moment))
      and parent_of(by_moment, moment) == parent_of(old by_moment, moment)
      and rank_of(by_moment, moment) == rank_of(old by_moment, moment)
  }

  claim count_followers(by_moment) == count_followers(old by_moment)

  by_moment.get_or_insert(from, End { onward: :one([to]), parent: from, rank: 0 }).onward.add(to)
}

pub spec fn Ends.leader_of(self, moment: Moment) -> Moment {
  opaque

  root_of(@by_moment, moment)
}

// Returns the moment that stands for this one's group.
pub fn Ends.leader(self, moment: Moment) -> Moment {
  claim result == @leader_of(moment)

  var at = moment
  while @by_moment.get(at) is some(end) and end.parent != at {
    invariant root_of(@by_moment, at) == root_of(@by_moment, moment)
    decreases (1 << 56) - rank_of(@by_moment, at)

    at = end.parent
  }

  at
}

// Makes one group of two. The lower tree goes under the other, so none is taller than its size's
// log.
pub fn Ends.merge(edit self, a: Moment, b: Moment) {
  proved require @has(a) and @has(b)
  claim every moment: Moment { @has(moment) == (old self).has(moment) }
  claim every from: Moment {
    every to: Moment { @joins(from, to) == (old self).joins(from, to) }
  }

  spec of_a = (old self).leader_of(a)
  spec of_b = (old self).leader_of(b)
  claim @leader_of(a) == of_a or @leader_of(a) == of_b
  claim every moment: Moment {
    @leader_of(moment)
      == if (old self).leader_of(moment) == of_a or (old self).leader_of(moment) == of_b {
        @leader_of(a)
      } else {
        (old self).leader_of(moment)
      }
  }

  spec before = @by_moment
  var upper = @leader(a), lower = @leader(b)
  if upper == lower { return }
  if @by_moment[upper].rank < @by_moment[lower].rank { swap(edit upper, edit lower) }

  @by_moment[lower].parent = upper
  @by_moment[upper].rank = max(@by_moment[upper].rank, @by_moment[lower].rank + 1)
  prove every from: Moment {
    every to: Moment {
      is_listed(@by_moment, from, to) == is_listed(before, from, to)
    }
  }

  prove every moment: Moment {
    root_of(@by_moment, moment)
      == if root_of(before, moment) == lower { upper } else { root_of(before, moment) }
  } by {
    group_moves(before, @by_moment, lower, upper, moment)
  }
}
