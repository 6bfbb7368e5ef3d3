// The terms for the claims inside pruning.

part of prune

spec fn relay_count(mesh: Mesh, is_relay: [Bool], node: Int) -> Int {
  if not 0 <= node < mesh.neighbors.size { return 0 }
  Int(is_relay.get(node) == true) + flagged(mesh.neighbors[node], is_relay)
}

spec fn flagged(nodes: [Node], flags: [Bool]) -> Int {
  nodes.count(node => flags.get(node) == true)
}

// `cover` says how many relays each node has, at it or beside it.
spec fn is_cover(mesh: Mesh, is_relay: [Bool], cover: [Int]) -> Bool {
  is_relay.size == mesh.neighbors.size
    and cover.size == is_relay.size
    and every node in 0..cover.size { cover[node] == relay_count(mesh, is_relay, node) }
}

proof fn one_fewer(nodes: [Node], flags: [Bool], dropped: Node) {
  require is_ascending(nodes), flags.get(dropped) == true
  claim flagged(nodes, flags.with_item_at(dropped, false))
    == flagged(nodes, flags) - Int(nodes.has(dropped))
}

// Whether a node is a relay whose turn, if it has one, isn't in the range.
spec fn is_outside(is_relay: [Bool], turns: [Size?], range: Turns, node: Int) -> Bool {
  0 <= node < is_relay.size
    and node < turns.size
    and is_relay[node]
    and not (turns[node] is some(turn) and range.from <= turn < range.to)
}

// A node has the same leader as each of its neighbors, if both are relays outside the range.
spec fn is_merged(
  mesh: Mesh,
  is_relay: [Bool],
  turns: [Size?],
  range: Turns,
  leaders: [Node],
  node: Int,
) -> Bool {
  leaders.size == mesh.neighbors.size
    and 0 <= node < leaders.size
    and every other in mesh.neighbors[node] {
      if is_outside(is_relay, turns, range, node) and is_outside(is_relay, turns, range, other) {
        leaders[node] == leaders[other]
      }
    }
}

spec fn are_merged_outside(
  mesh: Mesh,
  is_relay: [Bool],
  turns: [Size?],
  range: Turns,
  leaders: [Node],
) -> Bool {
  every node in 0..mesh.neighbors.size { is_merged(mesh, is_relay, turns, range, leaders, node) }
}
