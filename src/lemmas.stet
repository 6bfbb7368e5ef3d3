// The longer arguments behind the claims about a backbone.

import ./mesh { Mesh, Node }
import ./rules {
  are_all_able, are_islands, has_relay_in_each_piece, is_able, is_backbone_of, is_near, is_needed,
  rests_the_tired, are_stand_ins, with_fresher, is_pruned_tired_first, served_in, strands_fewest,
  serves_all, keeps_backbones, is_served, is_service_spread, are_all_needed, are_pieces,
  are_relays_connected, follows_labels, has_no_spare_relay, is_assignment, is_pruned, is_subset,
  keeps_links, keeps_links_among, serves_alone,
}

// Relays that do all that the candidates could keep the rules.
internal proof fn rules_hold(
  mesh: Mesh,
  pieces: [Node],
  is_candidate: [Bool],
  is_relay: [Bool],
  assigned: [Node?],
) {
  require keeps_links(mesh, pieces), are_islands(mesh, pieces, is_candidate)
  require strands_fewest(mesh, pieces, is_candidate)
  require is_backbone_of(mesh, is_relay, is_candidate), is_assignment(mesh, is_relay, assigned)
  claim are_all_able(mesh, is_relay) and are_relays_connected(mesh, pieces, is_relay)
  claim has_relay_in_each_piece(mesh, pieces, is_relay) and is_service_spread(mesh, assigned)
  claim has_no_spare_relay(mesh, pieces, is_relay) and strands_fewest(mesh, pieces, is_relay)

  pruned_has_no_spare(mesh, pieces, is_relay)
  serve_as_many(mesh, pieces, is_relay, is_candidate)
  prove every node in 0..pieces.size {
    (assigned[node] is not none) == is_served(mesh, is_relay, node)
  }

  prove every node in 0..pieces.size {
    if is_candidate[node] { is_served(mesh, is_relay, node) }
  }
}

// No piece splits if it only loses links that the backbone can route around.
internal proof fn pieces_survive(
  before: Mesh,
  after: Mesh,
  pieces: [Node],
  is_relay: [Bool],
  assigned: [Node?],
) {
  require are_pieces(before, pieces), keeps_links(after, pieces), is_relay.size == pieces.size
  require are_relays_connected(before, pieces, is_relay), is_assignment(after, is_relay, assigned)
  require every a in 0..pieces.size {
    every b in before.neighbors[a] {
      after.neighbors[a].has(b)
        or (assigned[a] is not none
          and assigned[b] is not none
          and not (is_relay[a] and is_relay[b]))
    }
  }

  claim are_pieces(after, pieces) and are_relays_connected(after, pieces, is_relay)

  // Every link between relays is still there.
  prove every groups: List<Node> {
    if keeps_links_among(after, is_relay, groups) { keeps_links_among(before, is_relay, groups) }
  }

  prove every groups: List<Node> {
    if keeps_links(after, groups) { follows_labels(groups, pieces) }
  } by {
    // The ends of a lost link are each grouped with a relay, and those relays with each other.
    prove keeps_links(before, groups)
  }
}

// A relay that's needed stays needed as others are dropped.
internal proof fn stay_needed(mesh: Mesh, before: [Bool], after: [Bool], relays: [Node]) {
  require is_subset(after, before), are_all_needed(mesh, before, relays)
  claim are_all_needed(mesh, after, relays)
}

internal proof fn stays_needed(mesh: Mesh, before: [Bool], after: [Bool], relay: Node) {
  require is_subset(after, before), is_needed(mesh, before, relay)
  claim is_needed(mesh, after, relay)
}

// Across a gap, either one side has no other relay, or the relays of the two sides are split.
proof fn pruned_has_no_spare(mesh: Mesh, pieces: [Node], is_relay: [Bool]) {
  require keeps_links(mesh, pieces), is_relay.size == pieces.size, is_pruned(mesh, is_relay)
  claim has_no_spare_relay(mesh, pieces, is_relay)
}

// No relay becomes spare if no relay gains a link, and each node keeps the link to its own relay.
internal proof fn none_becomes_spare(
  before: Mesh,
  after: Mesh,
  pieces: [Node],
  is_relay: [Bool],
  assigned: [Node?],
) {
  require before.neighbors.size == is_relay.size, after.neighbors.size == is_relay.size
  require has_no_spare_relay(before, pieces, is_relay)
  require is_assignment(before, is_relay, assigned), is_assignment(after, is_relay, assigned)
  require every a in 0..is_relay.size {
    every b in after.neighbors[a] {
      before.neighbors[a].has(b) or not (is_relay[a] or is_relay[b])
    }
  }

  claim has_no_spare_relay(after, pieces, is_relay)

  prove every relay in 0..is_relay.size {
    if is_relay[relay] and serves_alone(before, is_relay, relay) {
      serves_alone(after, is_relay, relay)
    }
  }

  prove every relay in 0..is_relay.size {
    if are_relays_connected(after, pieces, is_relay.with_item_at(relay, false)) {
      are_relays_connected(before, pieces, is_relay.with_item_at(relay, false))
    }
  }
}

proof fn serve_as_many(mesh: Mesh, pieces: [Node], is_relay: [Bool], others: [Bool]) {
  require serves_all(mesh, is_relay, others)
  claim every piece in pieces {
    served_in(mesh, pieces, others, piece) <= served_in(mesh, pieces, is_relay, piece)
  }
}

internal proof fn none_served_without_relays(mesh: Mesh, pieces: [Node], is_relay: [Bool]) {
  require keeps_links(mesh, pieces), is_relay.size == pieces.size
  claim every piece in pieces {
    served_in(mesh, pieces, is_relay, piece) == 0
      or any relay in 0..pieces.size { is_relay[relay] and pieces[relay] == piece }
  }
}

// No other relays come to serve more, if the changes are all between nodes that are served.
internal proof fn fewest_stay_stranded(
  before: Mesh,
  after: Mesh,
  pieces: [Node],
  is_relay: [Bool],
  assigned: [Node?],
) {
  require keeps_links(before, pieces),
    keeps_links(after, pieces),
    strands_fewest(before, pieces, is_relay)
  require is_assignment(before, is_relay, assigned), is_assignment(after, is_relay, assigned)
  require is_service_spread(after, assigned), only_the_served_change(before, after, assigned)
  claim strands_fewest(after, pieces, is_relay)

  prove every node in 0..pieces.size {
    is_served(before, is_relay, node) == is_served(after, is_relay, node)
  }

  prove every piece in pieces {
    served_in(before, pieces, is_relay, piece) == served_in(after, pieces, is_relay, piece)
  }

  prove every rivals: List<Bool> {
    if are_all_able(after, rivals) and are_relays_connected(after, pieces, rivals) {
      every piece in pieces {
        served_in(after, pieces, rivals, piece) <= served_in(after, pieces, is_relay, piece)
      }
    }
  } by {
    prove every piece in pieces {
      served_in(after, pieces, rivals, piece) <= served_in(after, pieces, is_relay, piece)
    } by {
      rivals_gain_nothing(before, after, pieces, is_relay, assigned, rivals, piece)
    }
  }
}

// A node that's stranded has gained no link, and no right to relay.
spec fn only_the_served_change(before: Mesh, after: Mesh, assigned: [Node?]) -> Bool {
  before.neighbors.size == after.neighbors.size == assigned.size and every a in 0..assigned.size {
    if assigned[a] is none {
      (is_able(before, a) or not is_able(after, a))
        and every b in after.neighbors[a] { before.neighbors[a].has(b) }
    }
  }
}

// In a piece, connected rivals are either all served by the backbone, and so is everyone that they
// serve, or all stranded, and then they were rivals before the change too.
proof fn rivals_gain_nothing(
  before: Mesh,
  after: Mesh,
  pieces: [Node],
  is_relay: [Bool],
  assigned: [Node?],
  rivals: [Bool],
  piece: Node,
) {
  require keeps_links(before, pieces),
    keeps_links(after, pieces),
    strands_fewest(before, pieces, is_relay)
  require is_assignment(after, is_relay, assigned), pieces.has(piece)
  require is_service_spread(after, assigned), only_the_served_change(before, after, assigned)
  require are_all_able(after, rivals), are_relays_connected(after, pieces, rivals)
  require served_in(before, pieces, is_relay, piece) == served_in(after, pieces, is_relay, piece)
  claim served_in(after, pieces, rivals, piece) <= served_in(after, pieces, is_relay, piece)

  sides = assigned.map(relay => if relay is none { Node(0) } else { Node(1) })
  prove keeps_links_among(after, rivals, sides)
  prove keeps_backbones(pieces, rivals, sides)
  if any rival in 0..pieces.size {
    rivals[rival] and pieces[rival] == piece and assigned[rival] is not none
  } {
    prove every node in 0..pieces.size {
      if pieces[node] == piece and is_served(after, rivals, node) {
        is_served(after, is_relay, node)
      }
    }

    return
  }

  stranded =
    range_list(0, pieces.size).map(node => rivals.get(node) == true and assigned[node] is none)
  prove are_all_able(before, stranded)
  prove every a in 0..pieces.size {
    every b in after.neighbors[a] {
      if pieces[a] == piece and rivals[b] {
        stranded[b] and before.neighbors[b].has(a) and before.neighbors[a].has(b)
      }
    }
  }

  prove every groups: List<Node> {
    if keeps_links_among(before, stranded, groups) { keeps_backbones(pieces, stranded, groups) }
  } by {
    part_is_connected(before, after, pieces, rivals, stranded, groups)
  }

  prove every node in 0..pieces.size {
    if pieces[node] == piece and is_served(after, rivals, node) {
      is_served(before, stranded, node)
    }
  }

  prove served_in(after, pieces, rivals, piece) <= served_in(before, pieces, stranded, piece)
}

proof fn part_is_connected(
  before: Mesh,
  after: Mesh,
  pieces: [Node],
  whole: [Bool],
  part: [Bool],
  groups: [Node],
) {
  require is_subset(part, whole),
    whole.size == after.neighbors.size,
    are_relays_connected(after, pieces, whole)
  require keeps_links_among(before, part, groups)
  require every a in 0..part.size {
    every b in after.neighbors[a] {
      if part[a] and whole[b] { part[b] and before.neighbors[a].has(b) }
    }
  }

  claim keeps_backbones(pieces, part, groups)

  extended = range_list(0, groups.size)
    .map(node => if part.get(node) == true { groups[node] } else { Node(0) })
  prove keeps_links_among(after, whole, extended)
  prove keeps_backbones(pieces, whole, extended)
}

// Some of the relays can only serve as many nodes as all of them by serving the same ones.
internal proof fn as_many_are_the_same(
  mesh: Mesh,
  pieces: [Node],
  part: [Bool],
  whole: [Bool],
  node: Node,
) {
  require is_subset(part, whole), node < pieces.size, is_served(mesh, whole, node)
  require served_in(mesh, pieces, whole, pieces[node])
    <= served_in(mesh, pieces, part, pieces[node])
  claim is_served(mesh, part, node)

  piece = pieces[node]
  nodes = range_list(0, pieces.size)
  prove serves_all(mesh, whole, part)
  if is_served(mesh, part, node) { return }
  count_differs_at(
    nodes,
    node,
    other => pieces.get(other) == piece and is_served(mesh, whole, other),
    other => other != node and pieces.get(other) == piece and is_served(mesh, whole, other),
  )
  prove served_in(mesh, pieces, part, piece) <= nodes.count(
    other => other != node and pieces.get(other) == piece and is_served(mesh, whole, other)
  )
}

internal proof fn the_tired_rest(
  mesh: Mesh,
  pieces: [Node],
  is_candidate: [Bool],
  is_relay: [Bool],
) {
  require keeps_links(mesh, pieces), are_islands(mesh, pieces, is_candidate)
  require is_backbone_of(mesh, is_relay, is_candidate)
  claim if is_pruned_tired_first(mesh, is_candidate, is_relay) {
    rests_the_tired(mesh, pieces, is_relay)
  }

  if not is_pruned_tired_first(mesh, is_candidate, is_relay) { return }
  prove every relay in 0..is_relay.size {
    every rivals: List<Bool> {
      if is_relay[relay]
          and are_stand_ins(mesh, is_relay, relay, rivals)
          and are_relays_connected(mesh, pieces, rivals) {
        not serves_all(mesh, rivals, is_relay)
      }
    }
  } by {
    if serves_all(mesh, rivals, is_relay) {
      rivals_are_candidates(mesh, pieces, is_candidate, rivals)
      stays_needed(mesh, with_fresher(mesh, is_candidate, is_relay, relay), rivals, relay)
      needed_is_missed(mesh, pieces, rivals, relay)
    }
  }
}

// Connected relays that serve an island are on it.
proof fn rivals_are_candidates(mesh: Mesh, pieces: [Node], is_candidate: [Bool], rivals: [Bool]) {
  require keeps_links(mesh, pieces), are_islands(mesh, pieces, is_candidate)
  require are_all_able(mesh, rivals),
    are_relays_connected(mesh, pieces, rivals),
    serves_all(mesh, rivals, is_candidate)
  claim is_subset(rivals, is_candidate)

  sides = is_candidate.map(flag => if flag { Node(1) } else { Node(0) })
  prove keeps_links_among(mesh, rivals, sides)
  prove keeps_backbones(pieces, rivals, sides)
  prove every node in 0..pieces.size {
    if is_candidate[node] { is_served(mesh, rivals, node) }
  }
}

// Without a relay that's needed, the others are split or leave a node beside it unserved.
proof fn needed_is_missed(mesh: Mesh, pieces: [Node], others: [Bool], relay: Node) {
  require keeps_links(mesh, pieces), others.size == pieces.size, others.get(relay) == false
  require is_needed(mesh, others, relay), are_relays_connected(mesh, pieces, others)
  claim any node in 0..others.size {
    is_near(mesh, node, relay) and not is_served(mesh, others, node)
  }

  prove others.with_item_at(relay, false) == others
}
