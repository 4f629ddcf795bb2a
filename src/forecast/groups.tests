type Small = Int where 0 <= it < 12

test "numbers share a leader just when merges connect them" (merges: List<(Small, Small)>) {
  var groups = Groups.new(), labels = List.filled_by(12, number => number)
  for (a, b) in merges {
    groups.merge(a, b)
    labels = labels.map(label => if label == labels[a] { labels[b] } else { label })
  }

  for a in 0..12 {
    for b in 0..12 {
      expect (groups.leader(a) == groups.leader(b)) == (labels[a] == labels[b])
    }
  }
}
