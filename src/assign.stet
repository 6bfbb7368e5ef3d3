// Gives each node the relay that carries its messages.

import ./mesh { Mesh, Node }
import ./rules { can_use, is_assignment, is_right_relay, keeps_what_it_can }

// A relay serves itself. Any other node keeps its previous relay if it can, and otherwise gets its
// least tired neighbor among the relays, if it has one.
internal fn assign(mesh: Mesh, is_relay: [Bool], previous: [Node?]) -> List<Node?> {
  proved require previous.size == mesh.neighbors.size
  require is_relay.size == mesh.node_count()
  claim is_assignment(mesh, is_relay, result)
  claim keeps_what_it_can(mesh, is_relay, previous, result)

  List.filled_by(mesh.node_count(), node => relay_for(mesh, is_relay, node, previous[node]))
}

fn relay_for(mesh: Mesh, is_relay: [Bool], node: Node, previous: Node?) -> Node? {
  proved require node < mesh.neighbors.size
  require is_relay.size == mesh.node_count()
  claim is_right_relay(mesh, is_relay, node, result)
  claim if previous is some(relay) and can_use(mesh, is_relay, node, relay) { result == relay }

  if is_relay[node] { return node }
  var best: Node? = none
  for neighbor in mesh.neighbors[node] {
    if not is_relay[neighbor] { continue }
    if previous == neighbor { return neighbor }
    if best is some(rival) and mesh.tiredness(rival) <= mesh.tiredness(neighbor) { continue }
    best = neighbor
  }

  best
}
