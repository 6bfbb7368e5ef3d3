// Terms that the proofs of several modules share. No promise to a user is written in these, and
// none of this is ever compiled.

import ./mesh { Mesh, Node }
import ./rules {
  are_relays_connected, follows_labels, has_no_spare_relay, has_relay_in_each_piece, is_able,
  is_fresher, is_served, keeps_links, keeps_links_among, serves_all, serves_alone,
}
import ./sturdy_rules { are_joined, without }

internal spec fn is_subset(part: [Bool], whole: [Bool]) -> Bool {
  part.size == whole.size and every node in 0..part.size {
    if part[node] { whole[node] }
  }
}

// Two nodes have the same label exactly when they're connected through members alone.
internal spec fn are_components(mesh: Mesh, is_member: [Bool], labels: [Node]) -> Bool {
  keeps_links_among(mesh, is_member, labels) and are_labels_reachable(mesh, is_member, labels)
}

// Each node is connected to its label through members alone.
internal spec fn are_labels_reachable(mesh: Mesh, is_member: [Bool], labels: [Node]) -> Bool {
  every groups: List<Node> {
    if keeps_links_among(mesh, is_member, groups) { follows_labels(groups, labels) }
  }
}

// The relays of a piece are connected whenever its candidates are.
internal spec fn is_connected_like(mesh: Mesh, is_relay: [Bool], is_candidate: [Bool]) -> Bool {
  every pieces: List<Node> {
    if keeps_links(mesh, pieces) and are_relays_connected(mesh, pieces, is_candidate) {
      are_relays_connected(mesh, pieces, is_relay)
    }
  }
}

// Each piece has a relay if it can, and every neighbor of a served node that could relay is served.
internal spec fn serves_all_it_can(mesh: Mesh, pieces: [Node], is_relay: [Bool]) -> Bool {
  has_relay_in_each_piece(mesh, pieces, is_relay) and every node in 0..mesh.neighbors.size {
    every other in mesh.neighbors[node] {
      if is_able(mesh, other) and is_served(mesh, is_relay, other) {
        is_served(mesh, is_relay, node)
      }
    }
  }
}

// The relays are candidates, do all that the candidates could, and are all needed.
internal spec fn is_backbone_of(mesh: Mesh, is_relay: [Bool], is_candidate: [Bool]) -> Bool {
  is_subset(is_relay, is_candidate)
    and serves_all(mesh, is_relay, is_candidate)
    and is_connected_like(mesh, is_relay, is_candidate)
    and is_pruned(mesh, is_relay)
}

// Some relays may have been dropped, which has left no node unserved and split no piece's relays.
// If none was spare, none has been.
internal spec fn is_pruning_of(mesh: Mesh, after: [Bool], before: [Bool]) -> Bool {
  is_subset(after, before) and serves_all(mesh, after, before) and every pieces: List<Node> {
    if are_relays_connected(mesh, pieces, before) {
      are_relays_connected(mesh, pieces, after)
        and (after == before or not has_no_spare_relay(mesh, pieces, before))
    }
  }
}

// The reason why pruning keeps a relay, in a form that stays true as other relays are dropped:
// there's a node that only it serves, or two beside it that no other relays connect.
internal spec fn is_needed(mesh: Mesh, is_relay: [Bool], relay: Node) -> Bool {
  serves_alone(mesh, is_relay, relay) or any gap: Gap { is_gap(mesh, is_relay, relay, gap) }
}

internal data Gap { groups: List<Node>, a: Node, b: Node }

// Without this relay, the others fall into groups, and two of its neighbors are served by different
// ones.
internal spec fn is_gap(mesh: Mesh, is_relay: [Bool], relay: Node, gap: Gap) -> Bool {
  if relay >= is_relay.size { return false }
  others = is_relay.with_item_at(relay, false)
  keeps_links_among(mesh, others, gap.groups)
    and mesh.neighbors[relay].has(gap.a)
    and mesh.neighbors[relay].has(gap.b)
    and gap.groups[gap.a] != gap.groups[gap.b]
    and (every other in mesh.neighbors[gap.a] {
      not others[other] or gap.groups[other] == gap.groups[gap.a]
    })
    and every other in mesh.neighbors[gap.b] {
      not others[other] or gap.groups[other] == gap.groups[gap.b]
    }
}

internal spec fn are_all_needed(mesh: Mesh, is_relay: [Bool], relays: [Node]) -> Bool {
  every relay in relays {
    if is_relay.get(relay) == true { is_needed(mesh, is_relay, relay) }
  }
}

internal spec fn is_pruned(mesh: Mesh, is_relay: [Bool]) -> Bool {
  every relay in 0..is_relay.size {
    if is_relay[relay] and relay < mesh.neighbors.size { is_needed(mesh, is_relay, relay) }
  }
}

internal spec fn is_most_tired_first(mesh: Mesh, order: [Node]) -> Bool {
  every later in 0..order.size {
    every earlier in 0..later { not is_fresher(mesh, order[earlier], order[later]) }
  }
}

// Each of these relays that's been kept would be needed even if all those fresher than it had been.
internal spec fn are_needed_despite_fresher(
  mesh: Mesh,
  before: [Bool],
  after: [Bool],
  relays: [Node],
) -> Bool {
  every relay in relays {
    if after.get(relay) == true {
      is_needed(mesh, with_fresher(mesh, before, after, relay), relay)
    }
  }
}

internal spec fn with_fresher(mesh: Mesh, before: [Bool], after: [Bool], relay: Node) -> [Bool] {
  range_list(0, after.size).map(
    node => after.get(node) == true or (before.get(node) == true and is_fresher(mesh, node, relay))
  )
}

// The same, for every relay that pruning the candidates has left.
internal spec fn is_pruned_tired_first(mesh: Mesh, is_candidate: [Bool], is_relay: [Bool]) -> Bool {
  every relay in 0..is_relay.size {
    if is_relay[relay] and relay < mesh.neighbors.size {
      is_needed(mesh, with_fresher(mesh, is_candidate, is_relay, relay), relay)
    }
  }
}

// The relays beside a node are connected, and the rest of them still are after any one loss.
internal spec fn has_bypass(mesh: Mesh, is_relay: [Bool], node: Node) -> Bool {
  node < is_relay.size and is_relay.size == mesh.neighbors.size and every lost: Node {
    every a in mesh.neighbors[node] {
      every b in mesh.neighbors[node] {
        if is_relay[a] and is_relay[b] and a != lost and b != lost {
          are_joined(mesh, without(is_relay, lost), a, b)
        }
      }
    }
  }
}
