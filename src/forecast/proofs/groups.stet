// Why each number has a leader, and why moving a leader moves its whole group and nothing else.
//
// Ranks rise on the way up a tree, and none is above the largest Size. That's why each way up ends,
// and what each `decreases` counts.
part of groups

spec fn parent_of(nodes: [Node], number: Size) -> Size {
  if number < nodes.size { nodes[number].parent } else { number }
}

spec fn rank_of(nodes: [Node], number: Size) -> Size {
  if number < nodes.size { nodes[number].rank } else { 0 }
}

// Whether ranks rise from each number to its parent, so that every way up comes to a root.
spec fn is_forest(nodes: [Node]) -> Bool {
  every number: Size {
    parent_of(nodes, number) == number
      or rank_of(nodes, number) < rank_of(nodes, parent_of(nodes, number))
  }
}

spec fn root_of(nodes: [Node], number: Size) -> Size {
  claim if is_forest(nodes) { parent_of(nodes, result) == result }
  claim result == number or (number < nodes.size and result < nodes.size)
  decreases Size.largest() - rank_of(nodes, number)

  parent = parent_of(nodes, number)
  if rank_of(nodes, number) < rank_of(nodes, parent) { root_of(nodes, parent) } else { number }
}

// A merge makes one more follower, and raises a rank by one at most. So no rank passes this count.
spec fn count_followers(nodes: [Node]) -> Int {
  claim 0 <= result <= nodes.size

  last = nodes.last() else return 0
  count_followers(nodes[..nodes.size - 1]) + if last.parent != nodes.size - 1 { 1 } else { 0 }
}

proof fn one_more_follower(before: [Node], after: [Node], lower: Size) {
  require before.size == after.size
  require every number, node in after {
    if number == lower {
      before[number].parent == lower and node.parent != lower
    } else {
      node.parent == before[number].parent
    }
  }

  claim count_followers(after) == count_followers(before) + if lower < after.size { 1 } else { 0 }

  if after.size > 0 {
    one_more_follower(before[..before.size - 1], after[..after.size - 1], lower)
  }
}

proof fn group_moves(before: [Node], after: [Node], lower: Size, upper: Size, number: Size) {
  require is_forest(before), is_forest(after), lower != upper
  require parent_of(before, lower) == lower, parent_of(before, upper) == upper
  require every other: Size {
    parent_of(after, other) == if other == lower { upper } else { parent_of(before, other) }
  }

  claim root_of(after, number)
    == if root_of(before, number) == lower { upper } else { root_of(before, number) }
  decreases Size.largest() - rank_of(after, number)

  if parent_of(after, number) != number {
    group_moves(before, after, lower, upper, parent_of(after, number))
  }
}
