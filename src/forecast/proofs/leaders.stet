// Why the groups of numbers can be read as groups of moments.
part of intervals

spec fn leader_in(neighbors: Neighbors, groups: Groups, moment: Moment) -> Moment {
  opaque

  if not neighbors.has(moment) or groups.size() > neighbors.size() { return moment }
  neighbors.moment_at(groups.leader_of(neighbors.number_of(moment)))
}

// A new moment gets a number that's never been merged, so it's still its own leader.
proof fn leaders_stay(before: Neighbors, after: Neighbors, groups: Groups, moment: Moment) {
  require after.keeps_numbers_of(before), groups.size() <= before.size()
  claim leader_in(after, groups, moment) == leader_in(before, groups, moment)
}

// No two moments share a number, so merging their numbers' groups merges theirs and no others.
proof fn leaders_merge(neighbors: Neighbors, before: Groups, after: Groups, a: Moment, b: Moment) {
  require neighbors.has(a), neighbors.has(b), before.size() <= after.size() <= neighbors.size()
  require after.is_merge_of(before, neighbors.number_of(a), neighbors.number_of(b))

  spec of_a = leader_in(neighbors, before, a)
  spec of_b = leader_in(neighbors, before, b)
  spec of_both = leader_in(neighbors, after, a)
  claim of_both == of_a or of_both == of_b
  claim every moment: Moment {
    leader_in(neighbors, after, moment)
      == if leader_in(neighbors, before, moment) == of_a
          or leader_in(neighbors, before, moment) == of_b {
            of_both
          } else {
            leader_in(neighbors, before, moment)
          }
  }
}
