// Gives each node the relay that carries its messages.

import ./mesh { Mesh, Node }

// A relay serves itself. Any other node keeps its previous relay if it can, and otherwise gets its
// least tired neighbor among the relays, if it has one.
internal fn assign(mesh: Mesh, is_relay: [Bool], previous: [Node?]) -> List<Node?> {
  List.filled_by(mesh.node_count(), node => relay_for(mesh, is_relay, node, previous[node]))
}

fn relay_for(mesh: Mesh, is_relay: [Bool], node: Node, previous: Node?) -> Node? {
  if is_relay[node] { return node }
  var best: Node? = none
  for neighbor in mesh.neighbors[node] {
    if not is_relay[neighbor] { continue }
    if previous == neighbor { return neighbor }
    if best is some(rival) and mesh.tiredness(rival) <= mesh.tiredness(neighbor) { continue }
    best = neighbor
  }

  best
}
