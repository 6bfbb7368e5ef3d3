// Why the rules still hold after changes for which the repair is skipped.

part of lemmas

// If a batch adds no node and isolates none, every difference that it makes is one that some change
// asked for.
internal proof fn only_as_asked(changes: [Change], mesh: Mesh) {
  require every change in changes { change is not (:add_node(_) | :isolate(_)) }
  claim every a in 0..mesh.neighbors.size {
    every b: Node { is_as_asked(changes, mesh, a, b) }
  }
}

// A node's level, its bar and its link to another are each as they were, or as some change asks.
spec fn is_as_asked(changes: [Change], mesh: Mesh, a: Int, b: Node) -> Bool {
  if not 0 <= a < mesh.neighbors.size { return false }
  level = level_after(changes, mesh, a)
  is_barred = is_barred_after(changes, mesh, a)
  is_linked = is_linked_after(changes, mesh, a, b)
  (level == mesh.levels[a]
      or any change in changes { change is :set_level(node, to) and node == a and to == level })
    and (is_barred == mesh.is_barred[a] or changes.has(if is_barred { :bar(a) } else { :unbar(a) }))
    and (not is_linked
      or mesh.neighbors[a].has(b)
      or changes.has(:link(a, b))
      or changes.has(:link(b, a)))
    and (is_linked
      or not mesh.neighbors[a].has(b)
      or changes.has(:unlink(a, b))
      or changes.has(:unlink(b, a)))
}

// No piece splits if it only loses links that the backbone can route around.
internal proof fn pieces_survive(
  before: Mesh,
  after: Mesh,
  pieces: [Node],
  is_relay: [Bool],
  assigned: [Node?],
) {
  require are_pieces(before, pieces), keeps_links(after, pieces), is_relay.size == pieces.size
  require are_relays_connected(before, pieces, is_relay), is_assignment(after, is_relay, assigned)
  require every a in 0..pieces.size {
    every b in before.neighbors[a] {
      after.neighbors[a].has(b)
        or (assigned[a] is not none
          and assigned[b] is not none
          and not (is_relay[a] and is_relay[b]))
    }
  }

  claim are_pieces(after, pieces) and are_relays_connected(after, pieces, is_relay)

  // Every link between relays is still there.
  prove every groups: List<Node> {
    if keeps_links_among(after, is_relay, groups) { keeps_links_among(before, is_relay, groups) }
  }

  prove every groups: List<Node> {
    if keeps_links(after, groups) { follows_labels(groups, pieces) }
  } by {
    // The ends of a lost link are each grouped with a relay, and those relays with each other.
    prove keeps_links(before, groups)
  }
}

// No relay becomes spare if no relay gains a link, and each node keeps the link to its own relay.
internal proof fn none_becomes_spare(
  before: Mesh,
  after: Mesh,
  pieces: [Node],
  is_relay: [Bool],
  assigned: [Node?],
) {
  require before.neighbors.size == is_relay.size, after.neighbors.size == is_relay.size
  require is_assignment(before, is_relay, assigned), is_assignment(after, is_relay, assigned)
  require every a in 0..is_relay.size {
    every b in after.neighbors[a] {
      before.neighbors[a].has(b) or not (is_relay[a] or is_relay[b])
    }
  }

  claim if has_no_spare_relay(before, pieces, is_relay) {
    has_no_spare_relay(after, pieces, is_relay)
  }

  prove every relay in 0..is_relay.size {
    if is_relay[relay] and serves_alone(before, is_relay, relay) {
      serves_alone(after, is_relay, relay)
    }
  }

  prove every relay in 0..is_relay.size {
    if are_relays_connected(after, pieces, is_relay.with_item_at(relay, false)) {
      are_relays_connected(before, pieces, is_relay.with_item_at(relay, false))
    }
  }
}

// No other relays come to serve more, if the changes are all between nodes that are served.
internal proof fn fewest_stay_stranded(
  before: Mesh,
  after: Mesh,
  pieces: [Node],
  is_relay: [Bool],
  assigned: [Node?],
) {
  require keeps_links(before, pieces),
    keeps_links(after, pieces),
    strands_fewest(before, pieces, is_relay)
  require is_assignment(before, is_relay, assigned), is_assignment(after, is_relay, assigned)
  require is_service_spread(after, assigned), only_the_served_change(before, after, assigned)
  claim strands_fewest(after, pieces, is_relay)

  prove every node in 0..pieces.size {
    is_served(before, is_relay, node) == is_served(after, is_relay, node)
  }

  prove every rivals: List<Bool> {
    if are_all_able(after, rivals) and are_relays_connected(after, pieces, rivals) {
      every piece in pieces {
        served_in(after, pieces, rivals, piece) <= served_in(after, pieces, is_relay, piece)
      }
    }
  } by {
    prove every piece in pieces {
      served_in(after, pieces, rivals, piece) <= served_in(after, pieces, is_relay, piece)
    } by {
      rivals_gain_nothing(before, after, pieces, is_relay, assigned, rivals, piece)
    }
  }
}

// A node that's stranded has gained no link, and no right to relay.
spec fn only_the_served_change(before: Mesh, after: Mesh, assigned: [Node?]) -> Bool {
  before.neighbors.size == after.neighbors.size == assigned.size and every a in 0..assigned.size {
    if assigned[a] is none {
      (is_able(before, a) or not is_able(after, a))
        and every b in after.neighbors[a] { before.neighbors[a].has(b) }
    }
  }
}

// In a piece, connected rivals are either all served by the backbone, and so is everyone that they
// serve, or all stranded, and then they were rivals before the change too.
proof fn rivals_gain_nothing(
  before: Mesh,
  after: Mesh,
  pieces: [Node],
  is_relay: [Bool],
  assigned: [Node?],
  rivals: [Bool],
  piece: Node,
) {
  require keeps_links(before, pieces),
    keeps_links(after, pieces),
    strands_fewest(before, pieces, is_relay)
  require is_assignment(after, is_relay, assigned), pieces.has(piece)
  require is_service_spread(after, assigned), only_the_served_change(before, after, assigned)
  require are_all_able(after, rivals), are_relays_connected(after, pieces, rivals)
  require served_in(before, pieces, is_relay, piece) == served_in(after, pieces, is_relay, piece)
  claim served_in(after, pieces, rivals, piece) <= served_in(after, pieces, is_relay, piece)

  two_groups = assigned.map(relay => if relay is none { Node(0) } else { Node(1) })
  prove keeps_links_among(after, rivals, two_groups)
  prove keeps_backbones(pieces, rivals, two_groups)
  if any rival in 0..pieces.size {
    rivals[rival] and pieces[rival] == piece and assigned[rival] is not none
  } {
    prove every node in 0..pieces.size {
      if pieces[node] == piece and is_served(after, rivals, node) {
        is_served(after, is_relay, node)
      }
    }

    return
  }

  stranded =
    range_list(0, pieces.size).map(node => rivals.get(node) == true and assigned[node] is none)
  prove are_all_able(before, stranded)
  prove every a in 0..pieces.size {
    every b in after.neighbors[a] {
      if pieces[a] == piece and rivals[b] {
        stranded[b] and before.neighbors[b].has(a) and before.neighbors[a].has(b)
      }
    }
  }

  prove every groups: List<Node> {
    if keeps_links_among(before, stranded, groups) { keeps_backbones(pieces, stranded, groups) }
  } by {
    part_is_connected(before, after, pieces, rivals, stranded, groups)
  }

  prove every node in 0..pieces.size {
    if pieces[node] == piece and is_served(after, rivals, node) {
      is_served(before, stranded, node)
    }
  }

  prove served_in(after, pieces, rivals, piece) <= served_in(before, pieces, stranded, piece)
}

proof fn part_is_connected(
  before: Mesh,
  after: Mesh,
  pieces: [Node],
  whole: [Bool],
  part: [Bool],
  groups: [Node],
) {
  require is_subset(part, whole),
    whole.size == after.neighbors.size,
    are_relays_connected(after, pieces, whole)
  require keeps_links_among(before, part, groups)
  require every a in 0..part.size {
    every b in after.neighbors[a] {
      if part[a] and whole[b] { part[b] and before.neighbors[a].has(b) }
    }
  }

  claim keeps_backbones(pieces, part, groups)

  extended = range_list(0, groups.size)
    .map(node => if part.get(node) == true { groups[node] } else { Node(0) })
  prove keeps_links_among(after, whole, extended)
  prove keeps_backbones(pieces, whole, extended)
}
