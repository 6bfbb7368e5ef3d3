// The terms in which the claims about a backbone are written. None of this is ever compiled.

import ./mesh { Mesh, Node }

internal spec fn is_able(mesh: Mesh, node: Int) -> Bool {
  0 <= node < mesh.neighbors.size
    and not mesh.is_barred[node]
    and (mesh.measure == :cost or mesh.levels[node] > 0)
}

// There's a flag for each node, and none is set for a node that's barred or has no energy.
internal spec fn are_all_able(mesh: Mesh, flags: [Bool]) -> Bool {
  flags.size == mesh.neighbors.size and every node in 0..flags.size {
    if flags[node] { is_able(mesh, node) }
  }
}

internal spec fn is_subset(part: [Bool], whole: [Bool]) -> Bool {
  part.size == whole.size and every node in 0..part.size {
    if part[node] { whole[node] }
  }
}

// A relay serves itself. Any other node has a neighboring relay, unless there's none to have.
internal spec fn is_right_relay(mesh: Mesh, is_relay: [Bool], node: Int, assigned: Node?) -> Bool {
  if not 0 <= node < is_relay.size or is_relay.size != mesh.neighbors.size { return false }
  match assigned {
    some(relay) if is_relay[node] => relay == node
    some(relay) => mesh.neighbors[node].has(relay) and is_relay[relay]
    none => not is_relay[node] and every neighbor in mesh.neighbors[node] { not is_relay[neighbor] }
  }
}

internal spec fn is_assignment(mesh: Mesh, is_relay: [Bool], assigned: [Node?]) -> Bool {
  assigned.size == mesh.neighbors.size
    and every node in 0..assigned.size { is_right_relay(mesh, is_relay, node, assigned[node]) }
}
