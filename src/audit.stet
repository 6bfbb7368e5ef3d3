// Checks a finished backbone, so that a bug in choosing relays stops the caller and doesn't
// quietly split its network.

import ./islands { components }
import ./mesh { Mesh, Node }
import ./rules { are_relays_connected, has_relay_in_each_piece, is_service_spread }

// Whether the relays of each piece are connected, and every piece that could have one does.
internal fn has_one_backbone_per_piece(mesh: Mesh, pieces: [Node], is_relay: [Bool]) -> Bool {
  require pieces.size == mesh.node_count(), is_relay.size == mesh.node_count()
  claim if result { are_relays_connected(mesh, pieces, is_relay) }
  claim if result { has_relay_in_each_piece(mesh, pieces, is_relay) }

  var some_relay: List<Node?> = List.filled(mesh.node_count(), none)
  for node, piece in pieces {
    if is_relay[node] { some_relay[piece] = node }
  }

  prove every piece, found in some_relay {
    if found is some(relay) {
      relay < pieces.size and is_relay[relay] and pieces[relay] == piece
    }
  }

  groups = components(mesh, is_relay)
  for node, piece in pieces {
    match some_relay[piece] {
      some(relay) => if is_relay[node] and groups[node] != groups[relay] { return false }
      none => if is_relay[node] or mesh.can_relay(node) { return false }
    }
  }

  true
}

// Whether a stranded node is only ever beside nodes that are stranded too, or can't relay.
internal fn strands_only_the_cut_off(mesh: Mesh, assigned: [Node?]) -> Bool {
  require assigned.size == mesh.node_count()
  claim if result { is_service_spread(mesh, assigned) }

  for node, relay in assigned {
    if relay is not none { continue }
    if mesh.neighbors[node].any(other => assigned[other] is not none and mesh.can_relay(other)) {
      return false
    }
  }

  true
}
