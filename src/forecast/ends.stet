// The moments at which an issue's intervals start or end: which are joined, and which are grouped.
//
// A moment with just one interval is a dead end, which no shortest route passes through. Most ends
// of running totals are. So it lists the other end of that interval, but needn't be listed there.

import ./moments { Moments }

pub type Ends { by_moment: Map<Moment, End> }

// Each group is a tree whose root is its leader, and its own parent. A moment's rank is the height
// of the tree below it.
type End { onward: Moments, parent: Moment, rank: Size }

pub fn Ends.new() -> Ends { Ends { by_moment: Map() } }

pub fn Ends.has(self, moment: Moment) -> Bool { @by_moment.has(moment) }

pub fn Ends.all(self) -> List<Moment> { @by_moment.keys() }

pub spec fn Ends.joins(self, a: Moment, b: Moment) -> Bool {
  @onward(a).has(b) or @onward(b).has(a)
}

pub fn Ends.are_joined(self, a: Moment, b: Moment) -> Bool {
  claim result == @joins(a, b)

  lists(@by_moment, a, b) or lists(@by_moment, b, a)
}

fn lists(by_moment: Map<Moment, End>, from: Moment, to: Moment) -> Bool {
  by_moment.get(from) is some(end) and end.onward.has(to)
}

// Returns the moments that one interval leads to from this one. It may leave out dead ends.
pub fn Ends.onward(self, moment: Moment) -> [Moment] {
  from self

  end = @by_moment.get(moment) else return []
  end.onward.all()
}

// Joins two moments by an interval. A moment that's new starts in a group of its own.
pub fn Ends.join(edit self, a: Moment, b: Moment) {
  is_a_new = not @has(a)
  is_b_new = not @has(b)

  // One that was here may have been a dead end until now.
  if not is_a_new { list(edit @by_moment, @onward(a)[0], a) }
  if not is_b_new { list(edit @by_moment, @onward(b)[0], b) }

  if is_a_new or not is_b_new { list(edit @by_moment, a, b) }
  if is_b_new or not is_a_new { list(edit @by_moment, b, a) }
}

fn list(edit by_moment: Map<Moment, End>, from: Moment, to: Moment) {
  by_moment.get_or_insert(from, End { onward: :one([to]), parent: from, rank: 0 }).onward.add(to)
}

// Returns the moment that stands for this one's group.
pub fn Ends.leader(self, moment: Moment) -> Moment {
  var at = moment
  while @by_moment.get(at) is some(end) and end.parent != at { at = end.parent }
  at
}

// Makes one group of two. The lower tree goes under the other, so none is taller than its size's
// log.
pub fn Ends.merge(edit self, a: Moment, b: Moment) {
  var upper = @leader(a), lower = @leader(b)
  if upper == lower { return }
  if @by_moment[upper].rank < @by_moment[lower].rank { swap(edit upper, edit lower) }

  @by_moment[lower].parent = upper
  @by_moment[upper].rank = max(@by_moment[upper].rank, @by_moment[lower].rank + 1)
}
