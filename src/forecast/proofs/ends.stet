// Why only dead ends are hidden, and why moving a leader moves its whole group and nothing else.
part of ends

// Whether each moment that's left out of a neighbor's list has no other neighbor.
spec fn hides_only_dead_ends(by_moment: Map<Moment, End>) -> Bool {
  every a: Moment {
    every b: Moment {
      if is_listed(by_moment, a, b) and not is_listed(by_moment, b, a) {
        every c: Moment {
          not is_listed(by_moment, c, a) and if is_listed(by_moment, a, c) { c == b }
        }
      }
    }
  }
}

proof fn dead_ends_stay(before: Map<Moment, End>, after: Map<Moment, End>, a: Moment, b: Moment) {
  require hides_only_dead_ends(before), a != b
  require every other: Moment {
    is_listed(before, a, other) == is_listed(before, other, a)
      or (before.has(a) and is_listed(before, other, a))
  }

  require every other: Moment {
    is_listed(before, b, other) == is_listed(before, other, b)
      or (before.has(b) and is_listed(before, other, b))
  }

  require every from: Moment {
    every to: Moment {
      is_listed(after, from, to)
        == (is_listed(before, from, to)
          or (from == a and to == b and (before.has(b) or not before.has(a)))
          or (from == b and to == a and (before.has(a) or not before.has(b))))
    }
  }

  claim hides_only_dead_ends(after)
}

spec fn parent_of(by_moment: Map<Moment, End>, moment: Moment) -> Moment {
  if by_moment.get(moment) is some(end) { end.parent } else { moment }
}

spec fn rank_of(by_moment: Map<Moment, End>, moment: Moment) -> Size {
  if by_moment.get(moment) is some(end) { end.rank } else { 0 }
}

// Whether ranks rise from each moment to its parent, so that every way up comes to a root.
spec fn is_forest(by_moment: Map<Moment, End>) -> Bool {
  every moment: Moment {
    parent_of(by_moment, moment) == moment
      or rank_of(by_moment, moment) < rank_of(by_moment, parent_of(by_moment, moment))
  }
}

spec fn root_of(by_moment: Map<Moment, End>, moment: Moment) -> Moment {
  claim if is_forest(by_moment) { parent_of(by_moment, result) == result }
  claim result == moment or (by_moment.has(moment) and by_moment.has(result))
  decreases (1 << 56) - rank_of(by_moment, moment)

  parent = parent_of(by_moment, moment)
  if rank_of(by_moment, moment) < rank_of(by_moment, parent) {
    root_of(by_moment, parent)
  } else {
    moment
  }
}

spec fn count_followers(by_moment: Map<Moment, End>) -> Int {
  by_moment.entry_list().count(entry => entry.value.parent != entry.key)
}

proof fn roots_stay(before: Map<Moment, End>, after: Map<Moment, End>, moment: Moment) {
  require every other: Moment {
    parent_of(after, other) == parent_of(before, other)
      and rank_of(after, other) == rank_of(before, other)
  }

  claim root_of(after, moment) == root_of(before, moment)
  decreases (1 << 56) - rank_of(before, moment)

  parent = parent_of(before, moment)
  if rank_of(before, moment) < rank_of(before, parent) { roots_stay(before, after, parent) }
}

proof fn group_moves(
  before: Map<Moment, End>,
  after: Map<Moment, End>,
  lower: Moment,
  upper: Moment,
  moment: Moment,
) {
  require is_forest(before), is_forest(after), lower != upper
  require parent_of(before, lower) == lower, parent_of(before, upper) == upper
  require every other: Moment {
    parent_of(after, other) == if other == lower { upper } else { parent_of(before, other) }
  }

  claim root_of(after, moment)
    == if root_of(before, moment) == lower { upper } else { root_of(before, moment) }
  decreases (1 << 56) - rank_of(after, moment)

  if parent_of(after, moment) != moment {
    group_moves(before, after, lower, upper, parent_of(after, moment))
  }
}
