// Numbers in groups that can be merged, which is known as union-find. Each starts in a group of its
// own. The library's `graph.UnionFind` won't do, since a lookup edits it and a query only reads.
part proofs/groups

pub type Groups { nodes: List<Node> }
  claim is_forest(@nodes)
  // A list is too short to count past a Size, so this shows that a rank never overflows.
  claim every node in @nodes { node.rank <= count_followers(@nodes) }

// Each group is a tree, whose root is its leader, and its own parent. The other numbers are
// followers. A number's rank is the height of the tree below it.
type Node { parent: Size, rank: Size }

pub fn Groups.new() -> Groups {
  claim result.size() == 0

  Groups { nodes: [] }
}

// Every number that has been merged is below this.
pub spec fn Groups.size(self) -> Int { @nodes.size }

pub spec fn Groups.leader_of(self, number: Size) -> Size {
  opaque

  claim if number < @size() { result < @size() } else { result == number }

  root_of(@nodes, number)
}

// Whether the groups of `a` and `b` now share one of their leaders, and the rest are as before.
pub spec fn Groups.is_merge_of(self, before: Groups, a: Size, b: Size) -> Bool {
  of_a = before.leader_of(a)
  of_b = before.leader_of(b)
  (@leader_of(a) == of_a or @leader_of(a) == of_b) and every number: Size {
    @leader_of(number)
      == if before.leader_of(number) == of_a or before.leader_of(number) == of_b {
        @leader_of(a)
      } else {
        before.leader_of(number)
      }
  }
}

// Returns the number that stands for this one's group.
pub fn Groups.leader(self, number: Size) -> Size {
  claim result == @leader_of(number)

  var at = number
  while @nodes.get(at) is some(node) and node.parent != at {
    invariant root_of(@nodes, at) == root_of(@nodes, number)
    decreases Size.largest() - rank_of(@nodes, at)

    at = node.parent
  }

  at
}

// Makes one group of two. The lower tree goes under the other, so none is taller than its size's
// log.
pub fn Groups.merge(edit self, a: Size, b: Size) {
  claim @size() == max((old self).size(), max(a, b) + 1)
  claim @is_merge_of(old self, a, b)

  while @nodes.size <= max(a, b) {
    invariant every number: Size { @leader_of(number) == (old self).leader_of(number) }

    @add_node()
  }

  spec before = @nodes
  var upper = @leader(a), lower = @leader(b)
  if upper == lower { return }
  if @nodes[upper].rank < @nodes[lower].rank { swap(edit upper, edit lower) }

  @nodes[lower].parent = upper
  @nodes[upper].rank = max(@nodes[upper].rank, @nodes[lower].rank + 1)
  proof one_more_follower(before, @nodes, lower)
  prove every number: Size {
    root_of(@nodes, number)
      == if root_of(before, number) == lower { upper } else { root_of(before, number) }
  } by {
    group_moves(before, @nodes, lower, upper, number)
  }
}

fn Groups.add_node(edit self) {
  claim @size() == (old self).size() + 1
  claim every number: Size { @leader_of(number) == (old self).leader_of(number) }

  @nodes.push(Node { parent: @nodes.size, rank: 0 })
}
