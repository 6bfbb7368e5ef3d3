type Member = Int where 0 <= it < 6
type Pair = (Member, Member)

test "two nodes have one leader exactly when merges have joined them" (merges: List<Pair>) {
  var groups = Groups(6), labels: List<Int> = [0, 1, 2, 3, 4, 5]
  for (a, b) in merges {
    groups.merge(a, b)
    (from, to) = (labels[a], labels[b])
    labels = labels.map(label => if label == from { to } else { label })
  }

  for a in 0..6 {
    for b in 0..6 {
      expect (groups.leader(a) == groups.leader(b)) == (labels[a] == labels[b])
    }
  }
}

test "rolling back restores the groups exactly" (kept: List<Pair>, undone: List<Pair>) {
  var groups = Groups(6)
  for (a, b) in kept { groups.merge(a, b) }
  before = groups
  for (a, b) in undone { groups.merge(a, b) }
  groups.roll_back(before.checkpoint())
  expect groups.parents == before.parents and groups.sizes == before.sizes
  expect groups.history == before.history
}
