// The terms for the claims inside pruning.

part of prune

// Whether a node is a relay whose turn, if it has one, isn't in the range.
spec fn is_outside(is_relay: [Bool], turns: [Size?], range: Turns, node: Int) -> Bool {
  0 <= node < is_relay.size
    and node < turns.size
    and is_relay[node]
    and not (turns[node] is some(turn) and range.from <= turn < range.to)
}

// A node has the same leader as each of its neighbors, if both are relays outside the range.
spec fn is_merged(
  mesh: Mesh,
  is_relay: [Bool],
  turns: [Size?],
  range: Turns,
  leaders: [Node],
  node: Int,
) -> Bool {
  leaders.size == mesh.neighbors.size
    and 0 <= node < leaders.size
    and every other in mesh.neighbors[node] {
      if is_outside(is_relay, turns, range, node) and is_outside(is_relay, turns, range, other) {
        leaders[node] == leaders[other]
      }
    }
}

spec fn are_merged_outside(
  mesh: Mesh,
  is_relay: [Bool],
  turns: [Size?],
  range: Turns,
  leaders: [Node],
) -> Bool {
  every node in 0..mesh.neighbors.size { is_merged(mesh, is_relay, turns, range, leaders, node) }
}

// Each node is connected to its leader through relays outside the range.
spec fn are_only_linked_merged(
  mesh: Mesh,
  is_relay: [Bool],
  turns: [Size?],
  range: Turns,
  leaders: [Node],
) -> Bool {
  every groups: List<Node> {
    if groups.size == mesh.neighbors.size
        and are_merged_outside(mesh, is_relay, turns, range, groups) {
      follows_labels(groups, leaders)
    }
  }
}

// Connections stay as more relays come to be outside the range.
proof fn narrow(
  mesh: Mesh,
  before: [Bool],
  after: [Bool],
  turns: [Size?],
  wide: Turns,
  range: Turns,
  leaders: [Node],
) {
  require are_only_linked_merged(mesh, before, turns, wide, leaders)
  require every node in 0..before.size {
    if is_outside(before, turns, wide, node) { is_outside(after, turns, range, node) }
  }

  claim are_only_linked_merged(mesh, after, turns, range, leaders)
}

// When the range is down to one relay, the groups are what's connected without it.
proof fn last_turn(
  mesh: Mesh,
  is_relay: [Bool],
  turns: [Size?],
  range: Turns,
  leaders: [Node],
  relay: Node,
) {
  require relay < is_relay.size, is_relay.size == mesh.neighbors.size
  require every node in 0..is_relay.size {
    is_outside(is_relay, turns, range, node) == (is_relay[node] and node != relay)
  }

  require are_merged_outside(mesh, is_relay, turns, range, leaders)
  require are_only_linked_merged(mesh, is_relay, turns, range, leaders)
  claim are_components(mesh, is_relay.with_item_at(relay, false), leaders)
}

proof fn drop_is_harmless(mesh: Mesh, is_relay: [Bool], relay: Node, leaders: [Node]) {
  require is_relay.get(relay) == true, not serves_alone(mesh, is_relay, relay)
  require are_components(mesh, is_relay.with_item_at(relay, false), leaders)
  require every a in mesh.neighbors[relay] {
    every b in mesh.neighbors[relay] {
      if is_relay[a] and is_relay[b] { leaders[a] == leaders[b] }
    }
  }

  claim is_pruning_of(mesh, is_relay.with_item_at(relay, false), is_relay)

  others = is_relay.with_item_at(relay, false)
  first = mesh.neighbors[relay].first_where(node => is_relay[node]) else return
  prove serves_all(mesh, others, is_relay)

  // Any grouping of the others extends to the dropped relay, if it's put with its neighbors.
  prove every groups: List<Node> {
    if keeps_links_among(mesh, others, groups) {
      keeps_links_among(mesh, is_relay, groups.with_item_at(relay, groups[first]))
    }
  }
}

// Connected relays are split by losing one just if two beside it come to be in different groups.
proof fn split_shows_beside(
  mesh: Mesh,
  pieces: [Node],
  is_relay: [Bool],
  relay: Node,
  leaders: [Node],
) {
  require keeps_links(mesh, pieces), are_relays_connected(mesh, pieces, is_relay)
  require is_relay.get(relay) == true
  require are_components(mesh, is_relay.with_item_at(relay, false), leaders)
  claim are_relays_connected(mesh, pieces, is_relay.with_item_at(relay, false))
    == every a in mesh.neighbors[relay] {
      every b in mesh.neighbors[relay] {
        if is_relay[a] and is_relay[b] { leaders[a] == leaders[b] }
      }
    }

  others = is_relay.with_item_at(relay, false)
  if any a in mesh.neighbors[relay] {
    any b in mesh.neighbors[relay] { is_relay[a] and is_relay[b] and leaders[a] != leaders[b] }
  } {
    return
  }

  first = mesh.neighbors[relay].first_where(node => is_relay[node]) else relay
  prove every groups: List<Node> {
    if keeps_links_among(mesh, others, groups) {
      keeps_links_among(mesh, is_relay, groups.with_item_at(relay, groups[first]))
    }
  }
}

// Just the relays in the range have been flagged, and just if the others are split without them.
spec fn flags_the_splits(
  mesh: Mesh,
  pieces: [Node],
  is_relay: [Bool],
  turns: [Size?],
  range: Turns,
  before: [Bool],
  after: [Bool],
) -> Bool {
  before.size == after.size == turns.size == is_relay.size and every node, found in turns {
    if found is some(turn) and range.from <= turn < range.to {
      after[node] == not are_relays_connected(mesh, pieces, is_relay.with_item_at(node, false))
    } else {
      after[node] == before[node]
    }
  }
}

proof fn pruned_twice(mesh: Mesh, before: [Bool], halfway: [Bool], after: [Bool]) {
  require is_pruning_of(mesh, halfway, before), is_pruning_of(mesh, after, halfway)
  claim is_pruning_of(mesh, after, before)
}

proof fn needed_from_the_start(mesh: Mesh, before: [Bool], after: [Bool], relays: [Node]) {
  require is_subset(after, before)
  require every relay in relays {
    if after.get(relay) == true { is_needed(mesh, before, relay) }
  }

  claim are_needed_despite_fresher(mesh, before, after, relays)

  prove every relay in relays {
    if after.get(relay) == true {
      is_needed(mesh, with_fresher(mesh, before, after, relay), relay)
    }
  }
}

// If no relay that was dropped in the early half is fresher than one in the late half, then each
// was judged with all that are fresher than it still there.
proof fn halves_are_needed(
  mesh: Mesh,
  before: [Bool],
  halfway: [Bool],
  after: [Bool],
  early: [Node],
  late: [Node],
) {
  require is_subset(after, halfway), is_subset(halfway, before)
  require every node in 0..before.size {
    if before[node] and not halfway[node] { early.has(node) }
  }

  claim if (every a in early {
    every b in late { not is_fresher(mesh, a, b) }
  })
      and are_needed_despite_fresher(mesh, before, halfway, early)
      and are_needed_despite_fresher(mesh, halfway, after, late) {
    are_needed_despite_fresher(mesh, before, after, early + late)
  }

  if any a in early {
    any b in late { is_fresher(mesh, a, b) }
  } {
    return
  }

  if not are_needed_despite_fresher(mesh, before, halfway, early) { return }
  if not are_needed_despite_fresher(mesh, halfway, after, late) { return }
  prove every relay in early {
    if after.get(relay) == true {
      is_needed(mesh, with_fresher(mesh, before, after, relay), relay)
    }
  } by {
    lemmas.stays_needed(
      mesh,
      with_fresher(mesh, before, halfway, relay),
      with_fresher(mesh, before, after, relay),
      relay,
    )
  }
}
