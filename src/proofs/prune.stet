// The terms for the claims inside pruning.

part of prune

proof fn drop_is_harmless(mesh: Mesh, is_relay: [Bool], relay: Node, leaders: [Node]) {
  require is_relay.get(relay) == true, not serves_alone(mesh, is_relay, relay)
  require are_components(mesh, is_relay.with_item_at(relay, false), leaders)
  require every a in mesh.neighbors[relay] {
    every b in mesh.neighbors[relay] {
      if is_relay[a] and is_relay[b] { leaders[a] == leaders[b] }
    }
  }

  claim is_pruning_of(mesh, is_relay.with_item_at(relay, false), is_relay)

  others = is_relay.with_item_at(relay, false)
  first = mesh.neighbors[relay].first_where(node => is_relay[node]) else return
  prove serves_all(mesh, others, is_relay)

  // Any grouping of the others extends to the dropped relay, if it's put with its neighbors.
  prove every groups: List<Node> {
    if keeps_links_among(mesh, others, groups) {
      keeps_links_among(mesh, is_relay, groups.with_item_at(relay, groups[first]))
    }
  }
}

proof fn pruned_twice(mesh: Mesh, before: [Bool], halfway: [Bool], after: [Bool]) {
  require is_pruning_of(mesh, halfway, before), is_pruning_of(mesh, after, halfway)
  claim is_pruning_of(mesh, after, before)
}

proof fn needed_from_the_start(mesh: Mesh, before: [Bool], after: [Bool], relays: [Node]) {
  require is_subset(after, before)
  require every relay in relays {
    if after.get(relay) == true { is_needed(mesh, before, relay) }
  }

  claim are_needed_despite_fresher(mesh, before, after, relays)

  prove every relay in relays {
    if after.get(relay) == true {
      is_needed(mesh, with_fresher(mesh, before, after, relay), relay)
    }
  }
}

// If no relay that was dropped in the early half is fresher than one in the late half, then each
// was judged with all that are fresher than it still there.
proof fn halves_are_needed(
  mesh: Mesh,
  before: [Bool],
  halfway: [Bool],
  after: [Bool],
  early: [Node],
  late: [Node],
) {
  require is_subset(after, halfway), is_subset(halfway, before)
  require every node in 0..before.size {
    if before[node] and not halfway[node] { early.has(node) }
  }

  claim if (every a in early {
    every b in late { not is_fresher(mesh, a, b) }
  })
      and are_needed_despite_fresher(mesh, before, halfway, early)
      and are_needed_despite_fresher(mesh, halfway, after, late) {
    are_needed_despite_fresher(mesh, before, after, early + late)
  }

  if any a in early {
    any b in late { is_fresher(mesh, a, b) }
  } {
    return
  }

  if not are_needed_despite_fresher(mesh, before, halfway, early) { return }
  if not are_needed_despite_fresher(mesh, halfway, after, late) { return }
  prove every relay in early {
    if after.get(relay) == true {
      is_needed(mesh, with_fresher(mesh, before, after, relay), relay)
    }
  } by {
    lemmas.stays_needed(
      mesh,
      with_fresher(mesh, before, halfway, relay),
      with_fresher(mesh, before, after, relay),
      relay,
    )
  }
}
