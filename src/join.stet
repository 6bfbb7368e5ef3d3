// Joins relays that a change has split apart.
//
// Once every candidate is served, separate groups of relays on an island lie at most two nodes from
// the next group. So each link between nodes that different groups serve is a possible bridge, and
// the best are taken until there's one group, as in Kruskal's method.

import ./groups { Groups }
import ./mesh { Mesh, Node }
import ./rules { is_subset }

// Adds relays until those on each island are connected. It adds them as near as it can to a node
// that's `touched`, and among those at the lowest price. Every candidate has to be served already.
internal fn join(mesh: Mesh, is_candidate: [Bool], touched: [Node], edit is_relay: List<Bool>) {
  proved require is_subset(is_relay, is_candidate)
  claim is_subset(is_relay, is_candidate)

  var groups = Groups(mesh.node_count())
  for node in 0..mesh.node_count() {
    if is_relay[node] { merge_around(edit groups, mesh, is_relay, node) }
  }

  homes = List.filled_by(mesh.node_count(), node => {
    if is_candidate[node] { some(groups.leader(relay_near(mesh, is_relay, node))) } else { none }
  })

  var bridges = bridges_between(mesh, homes)
  if bridges.is_empty() { return }
  hops = hops_from(mesh, touched)
  bridges.sort_by(bridge => bridge.rank(mesh, is_relay, hops))

  for bridge in bridges {
    if groups.leader(bridge.homes.0) == groups.leader(bridge.homes.1) { continue }
    for node in bridge.ends {
      is_relay[node] = true
      merge_around(edit groups, mesh, is_relay, node)
    }
  }
}

// A link, and a relay from the group that serves each end.
data Bridge { ends: [Node; 2], homes: (Node, Node) }

// How far the bridge's new relays lie from a change, and then their total price.
fn Bridge.rank(self, mesh: Mesh, is_relay: [Bool], hops: [Size]) -> (Int, F64) {
  var distance = 0, price = 0.0
  for node in @ends {
    if is_relay[node] { continue }
    distance = max(distance, hops[node])
    price += mesh.price(node)
  }

  (distance, price)
}

fn bridges_between(mesh: Mesh, homes: [Node?]) -> List<Bridge> {
  claim every bridge in result {
    every node in bridge.ends { homes.get(node) is some(some(_)) }
  }

  var bridges = List<Bridge>()
  for node, neighbors in mesh.neighbors {
    home = homes[node] else continue
    for neighbor in neighbors {
      if node < neighbor and homes[neighbor] is some(other) and other != home {
        bridges.push(Bridge { ends: [node, neighbor], homes: (home, other) })
      }
    }
  }

  bridges
}

fn relay_near(mesh: Mesh, is_relay: [Bool], node: Node) -> Node {
  if is_relay[node] { return node }
  mesh.neighbors[node].first_where(neighbor => is_relay[neighbor])
    else panic("growth serves every candidate")
}

fn merge_around(edit groups: Groups, mesh: Mesh, is_relay: [Bool], relay: Node) {
  for neighbor in mesh.neighbors[relay] {
    if is_relay[neighbor] { groups.merge(relay, neighbor) }
  }
}

// Each node's distance from the nearest start. With no path it's the node count, which is further
// than any path goes.
fn hops_from(mesh: Mesh, starts: [Node]) -> List<Size> {
  unreached = mesh.node_count()
  var hops = List.filled(mesh.node_count(), unreached), queue = Deque<Node>()
  for start in starts {
    if hops[start] == unreached { queue.push_back(start) }
    hops[start] = 0
  }

  while queue.pop_front() is some(node) {
    for neighbor in mesh.neighbors[node] {
      if hops[neighbor] != unreached { continue }
      hops[neighbor] = hops[node] + 1
      queue.push_back(neighbor)
    }
  }

  hops
}
