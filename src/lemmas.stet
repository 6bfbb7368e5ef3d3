// The longer arguments behind the claims about a backbone.

import ./mesh { Mesh, Node }
import ./rules {
  Gap, are_all_needed, is_gap, is_needed, is_subset, serves_alone, are_pieces, are_relays_connected,
  follows_labels, is_assignment, keeps_backbones, keeps_links, keeps_links_among,
}

// No piece splits if it only loses links that the backbone can route around.
internal proof fn pieces_survive(
  before: Mesh,
  after: Mesh,
  pieces: [Node],
  is_relay: [Bool],
  assigned: [Node?],
) {
  require are_pieces(before, pieces), keeps_links(after, pieces), is_relay.size == pieces.size
  require are_relays_connected(after, pieces, is_relay), is_assignment(after, is_relay, assigned)
  require every a in 0..pieces.size {
    every b in before.neighbors[a] {
      after.neighbors[a].has(b) or (assigned[a] is not none and assigned[b] is not none)
    }
  }

  claim are_pieces(after, pieces)

  prove every groups: List<Node> {
    if keeps_links(after, groups) { follows_labels(groups, pieces) }
  } by {
    prove keeps_links_among(after, is_relay, groups)
    prove keeps_backbones(pieces, is_relay, groups)
    prove every node in 0..pieces.size {
      if assigned[node] is some(relay) {
        relay < pieces.size
          and is_relay[relay]
          and groups[relay] == groups[node]
          and pieces[relay] == pieces[node]
      }
    }

    prove keeps_links(before, groups)
  }
}

// A relay that's needed stays needed as others are dropped.
internal proof fn stay_needed(mesh: Mesh, before: [Bool], after: [Bool], relays: [Node]) {
  require is_subset(after, before), are_all_needed(mesh, before, relays)
  claim are_all_needed(mesh, after, relays)

  prove every relay in relays {
    if after.get(relay) == true { is_needed(mesh, after, relay) }
  } by {
    prove if serves_alone(mesh, before, relay) { serves_alone(mesh, after, relay) }
    prove every gap: Gap {
      if is_gap(mesh, before, relay, gap) { is_gap(mesh, after, relay, gap) }
    }
  }
}
