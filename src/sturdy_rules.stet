// The terms in which the claims about a sturdy backbone are written. None of this is ever compiled.

import ./mesh { Mesh, Node }
import ./rules {
  are_relays_connected, are_stand_ins, can_use, is_able, is_served, keeps_links_among,
  meets_the_rules, rests_the_tired, serves_all, serves_its_best,
}

// The same flags without one node's. A number that isn't a node leaves them as they are.
internal spec fn without(flags: [Bool], lost: Node) -> [Bool] {
  if lost < flags.size { flags.with_item_at(lost, false) } else { flags }
}

// Two nodes are connected through members alone.
internal spec fn are_joined(mesh: Mesh, is_member: [Bool], a: Node, b: Node) -> Bool {
  every groups: List<Node> {
    if keeps_links_among(mesh, is_member, groups) { groups.get(a) == groups.get(b) }
  }
}

// The candidates that these relays were chosen from: the nodes on the same side of each piece.
internal spec fn side_of(mesh: Mesh, is_relay: [Bool]) -> [Bool] {
  range_list(0, mesh.neighbors.size)
    .map(node => is_able(mesh, node) and is_served(mesh, is_relay, node))
}

internal spec fn has_two_relays(mesh: Mesh, is_relay: [Bool], node: Int) -> Bool {
  0 <= node < is_relay.size
    and is_relay.size == mesh.neighbors.size
    and any a in mesh.neighbors[node] {
      any b in mesh.neighbors[node] { a != b and is_relay[a] and is_relay[b] }
    }
}

// A node is a relay, or has two beside it, or else all the candidates beside it are relays.
internal spec fn hears_enough(
  mesh: Mesh,
  is_candidate: [Bool],
  is_relay: [Bool],
  node: Int,
) -> Bool {
  0 <= node < is_candidate.size
    and is_candidate.size == is_relay.size == mesh.neighbors.size
    and (is_relay[node]
      or has_two_relays(mesh, is_relay, node)
      or every other in mesh.neighbors[node] { is_relay[other] or not is_candidate[other] })
}

// After this loss, any two remaining relays that candidates could join are joined by relays alone.
internal spec fn survives(mesh: Mesh, is_candidate: [Bool], is_relay: [Bool], lost: Node) -> Bool {
  is_relay.size == mesh.neighbors.size and every a in 0..is_relay.size {
    every b in 0..is_relay.size {
      if is_relay[a]
          and is_relay[b]
          and a != lost
          and b != lost
          and are_joined(mesh, without(is_candidate, lost), a, b) {
        are_joined(mesh, without(is_relay, lost), a, b)
      }
    }
  }
}

// The two rules that a sturdy backbone adds to those of a plain one.
internal spec fn is_sturdy_on(mesh: Mesh, is_candidate: [Bool], is_relay: [Bool]) -> Bool {
  is_relay.size == mesh.neighbors.size and every node in 0..is_relay.size {
    hears_enough(mesh, is_candidate, is_relay, node)
      and (not is_relay[node] or survives(mesh, is_candidate, is_relay, node))
  }
}

// The rivals could do all the work of these sturdy relays.
internal spec fn can_replace(mesh: Mesh, pieces: [Node], rivals: [Bool], is_relay: [Bool]) -> Bool {
  are_relays_connected(mesh, pieces, rivals)
    and serves_all(mesh, rivals, is_relay)
    and is_sturdy_on(mesh, side_of(mesh, is_relay), rivals)
}

// The relays are sturdy, and dropping any one would break some rule.
internal spec fn is_just_sturdy(mesh: Mesh, pieces: [Node], is_relay: [Bool]) -> Bool {
  is_sturdy_on(mesh, side_of(mesh, is_relay), is_relay) and every relay in 0..is_relay.size {
    if is_relay[relay] {
      not can_replace(mesh, pieces, without(is_relay, relay), is_relay)
    }
  }
}

// The relays would do as a sturdy backbone.
internal spec fn meets_the_sturdy_rules(mesh: Mesh, pieces: [Node], is_relay: [Bool]) -> Bool {
  serves_its_best(mesh, pieces, is_relay) and is_just_sturdy(mesh, pieces, is_relay)
}

// No relay's work could be done sturdily by the other relays and the nodes that are fresher than
// it.
internal spec fn rests_the_tired_sturdily(mesh: Mesh, pieces: [Node], is_relay: [Bool]) -> Bool {
  every relay in 0..is_relay.size {
    every rivals: List<Bool> {
      if is_relay[relay] and are_stand_ins(mesh, is_relay, relay, rivals) {
        not can_replace(mesh, pieces, rivals, is_relay)
      }
    }
  }
}

// The relays would do as a backbone of this kind.
internal spec fn would_do(mesh: Mesh, pieces: [Node], is_relay: [Bool], is_sturdy: Bool) -> Bool {
  if is_sturdy {
    meets_the_sturdy_rules(mesh, pieces, is_relay)
  } else {
    meets_the_rules(mesh, pieces, is_relay)
  }
}

// The most tired rest, as far as they can in a backbone of this kind.
internal spec fn rests_the_tired_as(
  mesh: Mesh,
  pieces: [Node],
  is_relay: [Bool],
  is_sturdy: Bool,
) -> Bool {
  if is_sturdy {
    rests_the_tired_sturdily(mesh, pieces, is_relay)
  } else {
    rests_the_tired(mesh, pieces, is_relay)
  }
}

// Just the non-relays that hear two relays have backups, and each is a relay beside its node that
// isn't the node's own.
internal spec fn are_backups(
  mesh: Mesh,
  is_relay: [Bool],
  assigned: [Node?],
  backups: [Node?],
) -> Bool {
  backups.size == assigned.size == is_relay.size and every node, found in backups {
    match found {
      some(backup) => can_use(mesh, is_relay, node, backup) and assigned[node] != backup
      none => is_relay[node] or not has_two_relays(mesh, is_relay, node)
    }
  }
}

// A non-relay whose old backup is still a relay beside it keeps that, or moves to it if its old
// relay is gone.
internal spec fn keeps_its_backup(
  mesh: Mesh,
  is_relay: [Bool],
  node: Int,
  before: (Node?, Node?),
  after: (Node?, Node?),
) -> Bool {
  backup = before.1 else return true
  if not can_use(mesh, is_relay, node, backup) { return true }
  if before.0 is some(relay) and can_use(mesh, is_relay, node, relay) {
    after.1 == backup
  } else {
    after.0 == backup
  }
}
