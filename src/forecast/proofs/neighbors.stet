// Why only dead ends are hidden.
part of neighbors

// Whether each moment that's left out of a neighbor's list has no other neighbor.
spec fn hides_only_dead_ends(lists: Lists) -> Bool {
  every a: Moment {
    every b: Moment {
      if is_listed(lists, a, b) and not is_listed(lists, b, a) {
        every c: Moment {
          not is_listed(lists, c, a) and if is_listed(lists, a, c) { c == b }
        }
      }
    }
  }
}

proof fn dead_ends_stay(before: Lists, after: Lists, a: Moment, b: Moment) {
  require hides_only_dead_ends(before), a != b
  require every other: Moment {
    is_listed(before, a, other) == is_listed(before, other, a)
      or (before.has(a) and is_listed(before, other, a))
  }

  require every other: Moment {
    is_listed(before, b, other) == is_listed(before, other, b)
      or (before.has(b) and is_listed(before, other, b))
  }

  require every from: Moment {
    every to: Moment {
      is_listed(after, from, to)
        == (is_listed(before, from, to)
          or (from == a and to == b and (before.has(b) or not before.has(a)))
          or (from == b and to == a and (before.has(a) or not before.has(b))))
    }
  }

  claim hides_only_dead_ends(after)
}
