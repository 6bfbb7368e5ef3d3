// The longer arguments behind the claims about a backbone.

import ./mesh { Mesh, Node }
import ./rules {
  are_all_able, are_islands, has_relay_in_each_piece, is_able, is_backbone_of, is_served,
  is_service_spread, are_all_needed, are_pieces, are_relays_connected, follows_labels,
  has_no_spare_relay, is_assignment, is_pruned, is_subset, keeps_links, keeps_links_among,
  serves_alone,
}

// Relays that do all that the candidates could keep the rules.
internal proof fn rules_hold(
  mesh: Mesh,
  pieces: [Node],
  is_candidate: [Bool],
  is_relay: [Bool],
  assigned: [Node?],
) {
  require keeps_links(mesh, pieces), are_islands(mesh, pieces, is_candidate)
  require is_backbone_of(mesh, is_relay, is_candidate), is_assignment(mesh, is_relay, assigned)
  claim are_all_able(mesh, is_relay) and are_relays_connected(mesh, pieces, is_relay)
  claim has_relay_in_each_piece(mesh, pieces, is_relay) and is_service_spread(mesh, assigned)
  claim has_no_spare_relay(mesh, pieces, is_relay)

  pruned_has_no_spare(mesh, pieces, is_relay)
  prove every node in 0..pieces.size {
    (assigned[node] is not none) == is_served(mesh, is_relay, node)
  }

  prove every node in 0..pieces.size {
    if is_candidate[node] { is_served(mesh, is_relay, node) }
  }
}

// No piece splits if it only loses links that the backbone can route around.
internal proof fn pieces_survive(
  before: Mesh,
  after: Mesh,
  pieces: [Node],
  is_relay: [Bool],
  assigned: [Node?],
) {
  require are_pieces(before, pieces), keeps_links(after, pieces), is_relay.size == pieces.size
  require are_relays_connected(before, pieces, is_relay), is_assignment(after, is_relay, assigned)
  require every a in 0..pieces.size {
    every b in before.neighbors[a] {
      after.neighbors[a].has(b)
        or (assigned[a] is not none
          and assigned[b] is not none
          and not (is_relay[a] and is_relay[b]))
    }
  }

  claim are_pieces(after, pieces) and are_relays_connected(after, pieces, is_relay)

  // Every link between relays is still there.
  prove every groups: List<Node> {
    if keeps_links_among(after, is_relay, groups) { keeps_links_among(before, is_relay, groups) }
  }

  prove every groups: List<Node> {
    if keeps_links(after, groups) { follows_labels(groups, pieces) }
  } by {
    // The ends of a lost link are each grouped with a relay, and those relays with each other.
    prove keeps_links(before, groups)
  }
}

// A relay that's needed stays needed as others are dropped.
internal proof fn stay_needed(mesh: Mesh, before: [Bool], after: [Bool], relays: [Node]) {
  require is_subset(after, before), are_all_needed(mesh, before, relays)
  claim are_all_needed(mesh, after, relays)
}

// Across a gap, either one side has no other relay, or the relays of the two sides are split.
proof fn pruned_has_no_spare(mesh: Mesh, pieces: [Node], is_relay: [Bool]) {
  require keeps_links(mesh, pieces), is_relay.size == pieces.size, is_pruned(mesh, is_relay)
  claim has_no_spare_relay(mesh, pieces, is_relay)
}

// No relay becomes spare if no relay gains a link, and each node keeps the link to its own relay.
internal proof fn none_becomes_spare(
  before: Mesh,
  after: Mesh,
  pieces: [Node],
  is_relay: [Bool],
  assigned: [Node?],
) {
  require before.neighbors.size == is_relay.size, after.neighbors.size == is_relay.size
  require has_no_spare_relay(before, pieces, is_relay)
  require is_assignment(before, is_relay, assigned), is_assignment(after, is_relay, assigned)
  require every a in 0..is_relay.size {
    every b in after.neighbors[a] {
      before.neighbors[a].has(b) or not (is_relay[a] or is_relay[b])
    }
  }

  claim has_no_spare_relay(after, pieces, is_relay)

  prove every relay in 0..is_relay.size {
    if is_relay[relay] and serves_alone(before, is_relay, relay) {
      serves_alone(after, is_relay, relay)
    }
  }

  prove every relay in 0..is_relay.size {
    if are_relays_connected(after, pieces, is_relay.with_item_at(relay, false)) {
      are_relays_connected(before, pieces, is_relay.with_item_at(relay, false))
    }
  }
}
