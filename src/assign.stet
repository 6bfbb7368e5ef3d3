// Gives each node the relay that carries its messages, and in a sturdy backbone its backup.

import ./mesh { Mesh, Node }
import ./rules { can_use, is_assignment, is_right_relay, keeps_what_it_can }

// A relay serves itself. Any other node keeps its previous relay if it can, and otherwise gets its
// least tired neighbor among the relays, if it has one.
internal fn assign(mesh: Mesh, is_relay: [Bool], previous: [Node?]) -> List<Node?> {
  proved require previous.size == mesh.neighbors.size
  require is_relay.size == mesh.node_count()
  claim is_assignment(mesh, is_relay, result)
  claim keeps_what_it_can(mesh, is_relay, previous, result)

  List.filled_by(mesh.node_count(), node => relay_for(mesh, is_relay, node, previous[node]))
}

fn relay_for(mesh: Mesh, is_relay: [Bool], node: Node, previous: Node?) -> Node? {
  proved require node < mesh.neighbors.size
  require is_relay.size == mesh.node_count()
  claim is_right_relay(mesh, is_relay, node, result)
  claim if previous is some(relay) and can_use(mesh, is_relay, node, relay) { result == relay }

  if is_relay[node] { node } else { relay_beside(mesh, is_relay, node, previous, except: none) }
}

inline fn relay_beside(
  mesh: Mesh,
  is_relay: [Bool],
  node: Node,
  previous: Node?,
  except: Node?,
) -> Node? {
  var best: Node? = none
  for neighbor in mesh.neighbors[node] {
    if not is_relay[neighbor] or except == neighbor { continue }
    if previous == neighbor { return neighbor }
    if best is some(rival) and mesh.tiredness(rival) <= mesh.tiredness(neighbor) { continue }
    best = neighbor
  }

  best
}

// Each node's relay as its radio has it before a repair: the previous one if it's still a relay
// beside the node, and otherwise the backup.
internal fn switched_over(
  mesh: Mesh,
  is_relay: [Bool],
  previous: [Node?],
  backups: [Node?],
) -> List<Node?> {
  List.filled_by(mesh.node_count(), node => {
    is_kept =
      mesh.neighbors[node].any(neighbor => previous[node] == neighbor and is_relay[neighbor])
    if is_kept { previous[node] } else { backups[node] }
  })
}

// A non-relay keeps its previous backup if it can, and otherwise gets the least tired of the relays
// beside it apart from its own, if there are any.
internal fn assign_backups(
  mesh: Mesh,
  is_relay: [Bool],
  assigned: [Node?],
  previous: [Node?],
) -> List<Node?> {
  List.filled_by(mesh.node_count(), node => {
    if is_relay[node] {
      none
    } else {
      relay_beside(mesh, is_relay, node, previous[node], except: assigned[node])
    }
  })
}
