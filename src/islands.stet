// Decides where each piece of a mesh has its backbone.
//
// An island is a largest connected group of nodes that can all relay. Without barred nodes, each
// piece of the mesh is one island. With them it may have several, and its relays have to be on just
// one, since they're connected.

import ./mesh { Mesh, Node }
import ./rules { are_all_able }

// Labels each node with the lowest node that it can reach through members alone. A node that isn't
// a member is its own label.
internal fn components(mesh: Mesh, is_member: [Bool]) -> List<Node> {
  var labels: List<Node> = List.filled_by(mesh.node_count(), node => node)
  var is_seen = List.filled(mesh.node_count(), false), pending = List<Node>()
  for start in 0..mesh.node_count() {
    if is_seen[start] or not is_member[start] { continue }
    is_seen[start] = true
    pending.push(start)
    while pending.pop() is some(node) {
      for neighbor in mesh.neighbors[node] {
        if is_seen[neighbor] or not is_member[neighbor] { continue }
        is_seen[neighbor] = true
        labels[neighbor] = start
        pending.push(neighbor)
      }
    }
  }

  labels
}

// Labels each node with the lowest node in its piece of the mesh.
internal fn piece_labels(mesh: Mesh) -> List<Node> {
  components(mesh, List.filled(mesh.node_count(), true))
}

// Flags the nodes that relays may be chosen from: in each piece, the island that can serve the most
// nodes. Of two that can serve equally many, it's the one with more of the present relays, so that
// a repair doesn't move the backbone for nothing, and then the one with the lowest node.
internal fn candidates(mesh: Mesh, pieces: [Node], is_relay: [Bool]) -> List<Bool> {
  claim are_all_able(mesh, result)

  can_relay = List.filled_by(mesh.node_count(), node => mesh.can_relay(node))
  islands = components(mesh, can_relay)
  served = served_counts(mesh, can_relay, islands)

  var relay_counts = List.filled(mesh.node_count(), 0)
  for node, island in islands { relay_counts[island] += Int(is_relay[node]) }

  var best: List<Node?> = List.filled(mesh.node_count(), none)
  for node, island in islands {
    if not can_relay[node] { continue }
    if best[pieces[node]] is some(rival) {
      if (served[rival], relay_counts[rival]) >= (served[island], relay_counts[island]) { continue }
    }

    best[pieces[node]] = island
  }

  List.filled_by(mesh.node_count(), node => can_relay[node] and best[pieces[node]] == islands[node])
}

// For each island's label, the number of nodes that are on that island or beside it.
fn served_counts(mesh: Mesh, can_relay: [Bool], islands: [Node]) -> List<Int> {
  var counts = List.filled(mesh.node_count(), 0)
  var last_counted: List<Node?> = List.filled(mesh.node_count(), none)
  for node, neighbors in mesh.neighbors {
    if can_relay[node] {
      counts[islands[node]] += 1
      continue
    }

    for neighbor in neighbors {
      island = islands[neighbor]
      if can_relay[neighbor] and last_counted[island] != node {
        last_counted[island] = node
        counts[island] += 1
      }
    }
  }

  counts
}
