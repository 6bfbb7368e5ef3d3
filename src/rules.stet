// The terms in which the promises about a backbone are written. Those that only proofs use are in
// proof_terms.stet. None of this is ever compiled.

import ./mesh { Mesh, Node }

internal spec fn is_able(mesh: Mesh, node: Int) -> Bool {
  0 <= node < mesh.neighbors.size
    and not mesh.is_barred[node]
    and (mesh.measure == :cost or mesh.levels[node] > 0)
}

// There's a flag for each node, and none is set for a node that's barred or has no energy.
internal spec fn are_all_able(mesh: Mesh, flags: [Bool]) -> Bool {
  flags.size == mesh.neighbors.size and every node in 0..flags.size {
    if flags[node] { is_able(mesh, node) }
  }
}

// A relay serves itself. Any other node has a neighboring relay, unless there's none to have.
internal spec fn is_right_relay(mesh: Mesh, is_relay: [Bool], node: Int, assigned: Node?) -> Bool {
  if not 0 <= node < is_relay.size or is_relay.size != mesh.neighbors.size { return false }
  match assigned {
    some(relay) if is_relay[node] => relay == node
    some(relay) => mesh.neighbors[node].has(relay) and is_relay[relay]
    none => not is_relay[node] and every neighbor in mesh.neighbors[node] { not is_relay[neighbor] }
  }
}

internal spec fn is_assignment(mesh: Mesh, is_relay: [Bool], assigned: [Node?]) -> Bool {
  assigned.size == mesh.neighbors.size
    and every node in 0..assigned.size { is_right_relay(mesh, is_relay, node, assigned[node]) }
}

// A node that isn't a relay keeps the one that it had, if that's still a relay and still beside it.
internal spec fn keeps_what_it_can(
  mesh: Mesh,
  is_relay: [Bool],
  previous: [Node?],
  assigned: [Node?],
) -> Bool {
  is_relay.size == mesh.neighbors.size and every node in 0..is_relay.size {
    if previous.get(node) is some(some(relay)) and can_use(mesh, is_relay, node, relay) {
      assigned.get(node) == some(some(relay))
    }
  }
}

internal spec fn can_use(mesh: Mesh, is_relay: [Bool], node: Int, relay: Node) -> Bool {
  is_relay.size == mesh.neighbors.size
    and 0 <= node < is_relay.size
    and not is_relay[node]
    and mesh.neighbors[node].has(relay)
    and is_relay[relay]
}

// The node is a relay, or is beside one.
internal spec fn is_served(mesh: Mesh, is_relay: [Bool], node: Int) -> Bool {
  is_relay.size == mesh.neighbors.size
    and 0 <= node < is_relay.size
    and (is_relay[node] or any other in mesh.neighbors[node] { is_relay[other] })
}

// The relays serve every node that the others would.
internal spec fn serves_all(mesh: Mesh, is_relay: [Bool], others: [Bool]) -> Bool {
  every node in 0..mesh.neighbors.size {
    if is_served(mesh, others, node) { is_served(mesh, is_relay, node) }
  }
}

// Connections are defined without paths. Put the nodes into groups in any way that keeps linked
// nodes together. Two nodes are connected if they end up in the same group however that's done.

// The two ends of every link are in the same group.
internal spec fn keeps_links(mesh: Mesh, groups: [Node]) -> Bool {
  groups.size == mesh.neighbors.size and every a in 0..groups.size {
    every b in mesh.neighbors[a] { groups[a] == groups[b] }
  }
}

// The same, for just the links between members.
internal spec fn keeps_links_among(mesh: Mesh, is_member: [Bool], groups: [Node]) -> Bool {
  groups.size == mesh.neighbors.size
    and is_member.size == groups.size
    and every a in 0..groups.size {
      every b in mesh.neighbors[a] {
        if is_member[a] and is_member[b] { groups[a] == groups[b] }
      }
    }
}

// Each node is in the same group as the node that it's labeled with.
internal spec fn follows_labels(groups: [Node], labels: [Node]) -> Bool {
  groups.size == labels.size and every node in 0..labels.size {
    labels[node] < groups.size and groups[node] == groups[labels[node]]
  }
}

// Two nodes have the same label exactly when they're connected.
internal spec fn are_pieces(mesh: Mesh, pieces: [Node]) -> Bool {
  keeps_links(mesh, pieces) and every groups: List<Node> {
    if keeps_links(mesh, groups) { follows_labels(groups, pieces) }
  }
}

// No node is labeled with a higher one. So a piece's label can only be its lowest node.
internal spec fn are_labels_low(labels: [Node]) -> Bool {
  every node, label in labels { label <= node }
}

// Any two relays of one piece are in the same group.
internal spec fn keeps_backbones(pieces: [Node], is_relay: [Bool], groups: [Node]) -> Bool {
  pieces.size == groups.size and is_relay.size == groups.size and every a in 0..groups.size {
    every b in 0..groups.size {
      if is_relay[a] and is_relay[b] and pieces[a] == pieces[b] { groups[a] == groups[b] }
    }
  }
}

// Any two relays of one piece are connected through relays alone.
internal spec fn are_relays_connected(mesh: Mesh, pieces: [Node], is_relay: [Bool]) -> Bool {
  every groups: List<Node> {
    if keeps_links_among(mesh, is_relay, groups) { keeps_backbones(pieces, is_relay, groups) }
  }
}

// No other connected relays would serve more of any piece's nodes.
internal spec fn strands_fewest(mesh: Mesh, pieces: [Node], is_relay: [Bool]) -> Bool {
  every rivals: List<Bool> {
    if are_all_able(mesh, rivals) and are_relays_connected(mesh, pieces, rivals) {
      every piece in pieces {
        served_in(mesh, pieces, rivals, piece) <= served_in(mesh, pieces, is_relay, piece)
      }
    }
  }
}

// How many of a piece's nodes are served.
internal spec fn served_in(mesh: Mesh, pieces: [Node], is_relay: [Bool], piece: Node) -> Int {
  range_list(0, pieces.size)
    .count(node => pieces.get(node) == piece and is_served(mesh, is_relay, node))
}

// The candidates are one whole side from each piece that has any.
internal spec fn are_sides(mesh: Mesh, pieces: [Node], is_candidate: [Bool]) -> Bool {
  are_all_able(mesh, is_candidate)
    and are_relays_connected(mesh, pieces, is_candidate)
    and has_relay_in_each_piece(mesh, pieces, is_candidate)
    and every a in 0..is_candidate.size {
      every b in mesh.neighbors[a] {
        if is_candidate[a] and is_able(mesh, b) { is_candidate[b] }
      }
    }
}

// A piece has a relay if any of its nodes can be one.
internal spec fn has_relay_in_each_piece(mesh: Mesh, pieces: [Node], is_relay: [Bool]) -> Bool {
  pieces.size == is_relay.size and every node in 0..pieces.size {
    if is_able(mesh, node) {
      any relay in 0..pieces.size { is_relay[relay] and pieces[relay] == pieces[node] }
    }
  }
}

// No stranded node is beside one that's served and could relay for it.
internal spec fn is_service_spread(mesh: Mesh, assigned: [Node?]) -> Bool {
  assigned.size == mesh.neighbors.size and every node in 0..assigned.size {
    every other in mesh.neighbors[node] {
      if assigned[node] is none { assigned[other] is none or not is_able(mesh, other) }
    }
  }
}

internal spec fn is_near(mesh: Mesh, node: Int, other: Node) -> Bool {
  0 <= node < mesh.neighbors.size and (other == node or mesh.neighbors[node].has(other))
}

// Some node has no other relay at it or beside it.
internal spec fn serves_alone(mesh: Mesh, is_relay: [Bool], relay: Node) -> Bool {
  any node in 0..mesh.neighbors.size {
    is_near(mesh, node, relay) and has_no_other_relay(mesh, is_relay, relay, node)
  }
}

internal spec fn has_no_other_relay(mesh: Mesh, is_relay: [Bool], relay: Node, node: Int) -> Bool {
  0 <= node < is_relay.size
    and is_relay.size == mesh.neighbors.size
    and (node == relay or not is_relay[node])
    and every other in mesh.neighbors[node] { other == relay or not is_relay[other] }
}

// Dropping any one relay would leave a node unserved, or split the relays of a piece.
internal spec fn has_no_spare_relay(mesh: Mesh, pieces: [Node], is_relay: [Bool]) -> Bool {
  every relay in 0..is_relay.size {
    if is_relay[relay] and relay < mesh.neighbors.size {
      serves_alone(mesh, is_relay, relay)
        or not are_relays_connected(mesh, pieces, is_relay.with_item_at(relay, false))
    }
  }
}

// Losing this relay would leave another node with no relay, or split the relays of a piece.
internal spec fn is_weak_point(mesh: Mesh, pieces: [Node], is_relay: [Bool], relay: Node) -> Bool {
  relay < is_relay.size and is_relay[relay] and {
    others = is_relay.with_item_at(relay, false)
    not are_relays_connected(mesh, pieces, others) or any node in 0..is_relay.size {
      node != relay and is_served(mesh, is_relay, node) and not is_served(mesh, others, node)
    }
  }
}

// The first node costs less than the second, or has more energy.
internal spec fn is_fresher(mesh: Mesh, a: Int, b: Int) -> Bool {
  0 <= a < mesh.levels.size and 0 <= b < mesh.levels.size and match mesh.measure {
    :cost => mesh.levels[a] < mesh.levels[b]
    :energy => mesh.levels[a] > mesh.levels[b]
  }
}

// Any side that would serve as many of a piece's nodes has a node that's at least as tired as each
// able one on the relays' side.
internal spec fn is_on_freshest_side(mesh: Mesh, pieces: [Node], is_relay: [Bool]) -> Bool {
  every rivals: List<Bool> {
    every node, piece in pieces {
      if are_sides(mesh, pieces, rivals)
          and served_in(mesh, pieces, rivals, piece) >= served_in(mesh, pieces, is_relay, piece)
          and is_able(mesh, node)
          and is_served(mesh, is_relay, node) {
        any rival in 0..pieces.size {
          rivals[rival] and pieces[rival] == piece and not is_fresher(mesh, rival, node)
        }
      }
    }
  }
}

// No relay's work could be done by the other relays and the nodes that are fresher than it.
internal spec fn rests_the_tired(mesh: Mesh, pieces: [Node], is_relay: [Bool]) -> Bool {
  every relay in 0..is_relay.size {
    every rivals: List<Bool> {
      if is_relay[relay] and are_stand_ins(mesh, is_relay, relay, rivals) {
        not (are_relays_connected(mesh, pieces, rivals) and serves_all(mesh, rivals, is_relay))
      }
    }
  }
}

internal spec fn are_stand_ins(mesh: Mesh, is_relay: [Bool], relay: Int, rivals: [Bool]) -> Bool {
  are_all_able(mesh, rivals) and every node in 0..rivals.size {
    if rivals[node] {
      node != relay and (is_relay.get(node) == true or is_fresher(mesh, node, relay))
    }
  }
}

// The relays keep the rules that plain and sturdy backbones share.
internal spec fn serves_its_best(mesh: Mesh, pieces: [Node], is_relay: [Bool]) -> Bool {
  are_all_able(mesh, is_relay)
    and are_relays_connected(mesh, pieces, is_relay)
    and strands_fewest(mesh, pieces, is_relay)
}

// The relays would do as a plain backbone.
internal spec fn meets_the_rules(mesh: Mesh, pieces: [Node], is_relay: [Bool]) -> Bool {
  serves_its_best(mesh, pieces, is_relay) and has_no_spare_relay(mesh, pieces, is_relay)
}
