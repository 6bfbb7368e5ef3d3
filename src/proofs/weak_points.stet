// The terms and steps for the claims about finding weak points.

part of weak_points

// Connected relays are split by losing one just if two beside it come to be in different groups.
proof fn split_shows_beside(
  mesh: Mesh,
  pieces: [Node],
  is_relay: [Bool],
  relay: Node,
  leaders: [Node],
) {
  require keeps_links(mesh, pieces), are_relays_connected(mesh, pieces, is_relay)
  require is_relay.get(relay) == true
  require are_components(mesh, is_relay.with_item_at(relay, false), leaders)
  claim are_relays_connected(mesh, pieces, is_relay.with_item_at(relay, false))
    == every a in mesh.neighbors[relay] {
      every b in mesh.neighbors[relay] {
        if is_relay[a] and is_relay[b] { leaders[a] == leaders[b] }
      }
    }

  others = is_relay.with_item_at(relay, false)
  if any a in mesh.neighbors[relay] {
    any b in mesh.neighbors[relay] { is_relay[a] and is_relay[b] and leaders[a] != leaders[b] }
  } {
    return
  }

  first = mesh.neighbors[relay].first_where(node => is_relay[node]) else relay
  prove every groups: List<Node> {
    if keeps_links_among(mesh, others, groups) {
      keeps_links_among(mesh, is_relay, groups.with_item_at(relay, groups[first]))
    }
  }
}

// Just the relays in the range have been flagged, and just if the others are split without them.
spec fn flags_the_splits(
  mesh: Mesh,
  pieces: [Node],
  is_relay: [Bool],
  turns: [Size?],
  range: Turns,
  before: [Bool],
  after: [Bool],
) -> Bool {
  before.size == after.size == turns.size == is_relay.size and every node, found in turns {
    if found is some(turn) and range.from <= turn < range.to {
      after[node] == not are_relays_connected(mesh, pieces, is_relay.with_item_at(node, false))
    } else {
      after[node] == before[node]
    }
  }
}
