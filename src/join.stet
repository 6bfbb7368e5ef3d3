// Joins relays that a change has split apart.
//
// Once every candidate is served, separate groups of relays on a side lie at most two nodes from
// the next group. So each link between nodes that different groups serve is a possible bridge, and
// the best are taken until there's one group, as in Kruskal's method.

part proofs/join

import ./groups { Groups, is_coarser }
import ./mesh { Mesh, Node }
import ./proof_terms { are_components, are_labels_reachable, is_connected_like, is_subset }
import ./rules {
  are_relays_connected, is_near, is_served, keeps_links, keeps_links_among, serves_all,
}

// Adds relays until those on each side are connected. It adds those with the fewest `hops` from a
// change, and among those at the lowest price. Every candidate has to be served already.
internal fn join(mesh: Mesh, is_candidate: [Bool], hops: [Size], edit is_relay: List<Bool>) {
  proved require hops.size == mesh.neighbors.size
  proved require is_candidate.size == mesh.neighbors.size and is_subset(is_relay, is_candidate)
  proved require serves_all(mesh, is_relay, is_candidate)
  claim is_subset(old is_relay, is_relay) and is_subset(is_relay, is_candidate)
  claim is_connected_like(mesh, is_relay, is_candidate)
  claim every pieces: List<Node> {
    if keeps_links(mesh, pieces) and are_relays_connected(mesh, pieces, old is_relay) {
      is_relay == old is_relay
    }
  }

  var groups = groups_of(mesh, is_relay)
  homes = homes_of(mesh, is_candidate, is_relay, groups)
  var bridges = bridges_between(mesh, homes)
  spec found = bridges
  proof bridges_need_a_split(mesh, is_candidate, is_relay, groups.leaders(), homes, bridges)
  bridges.sort_by(bridge => bridge.rank(mesh, is_relay, hops))

  for at, bridge in bridges {
    // Nodes only share a group if relays connect them, so closing every bridge joins the relays.
    invariant are_components(mesh, is_relay, groups.leaders())
    invariant every done in bridges[..at] { is_closed(done, groups.leaders()) }

    cross(mesh, bridge, edit is_relay, edit groups, proof_only(is_candidate), proof_only(homes))
  }

  proof all_are_joined(mesh, is_candidate, is_relay, groups.leaders(), homes, found)
}

// The relays that are connected to each other.
fn groups_of(mesh: Mesh, is_relay: [Bool]) -> Groups {
  proved require is_relay.size == mesh.neighbors.size
  claim keeps_links_among(mesh, is_relay, result.leaders())
  claim are_labels_reachable(mesh, is_relay, result.leaders())

  var groups = Groups(mesh.node_count())
  for node in 0..mesh.node_count() {
    invariant every a in 0..node {
      every b in mesh.neighbors[a] {
        if is_relay[a] and is_relay[b] { groups.leaders()[a] == groups.leaders()[b] }
      }
    }

    if is_relay[node] { merge_around(edit groups, mesh, is_relay, node) }
  }

  groups
}

// For each candidate, the leader of a group that serves it.
fn homes_of(mesh: Mesh, is_candidate: [Bool], is_relay: [Bool], groups: Groups) -> List<Node?> {
  proved require is_candidate.size == mesh.neighbors.size and is_subset(is_relay, is_candidate)
  proved require groups.leaders().size == is_relay.size and serves_all(mesh, is_relay, is_candidate)
  claim are_homes(mesh, is_candidate, is_relay, groups.leaders(), result)
  claim every found in result {
    if found is some(home) { groups.leaders().get(home) == home }
  }

  List.filled_by(mesh.node_count(), node => {
    if is_candidate[node] { some(groups.leader(relay_near(mesh, is_relay, node))) } else { none }
  })
}

// Makes relays of a bridge's ends, unless its groups have been joined already.
fn cross(
  mesh: Mesh,
  bridge: Bridge,
  edit is_relay: List<Bool>,
  edit groups: Groups,
  is_candidate: ProofOnly<[Bool]>,
  homes: ProofOnly<[Node?]>,
) {
  proved require is_subset(is_relay, is_candidate)
  proved require are_homes(mesh, is_candidate, is_relay, groups.leaders(), homes)
  proved require are_components(mesh, is_relay, groups.leaders())
  proved require is_bridge(mesh, homes, bridge)
  claim is_subset(old is_relay, is_relay) and is_subset(is_relay, is_candidate)
  claim are_homes(mesh, is_candidate, is_relay, groups.leaders(), homes)
  claim are_components(mesh, is_relay, groups.leaders())
  claim is_coarser(groups.leaders(), (old groups).leaders()) and is_closed(bridge, groups.leaders())

  if groups.leader(bridge.homes.0) == groups.leader(bridge.homes.1) { return }
  promote(mesh, bridge.ends[0], edit is_relay, edit groups)
  proof homes_stay(
    mesh,
    is_candidate,
    old is_relay,
    (old groups).leaders(),
    groups.leaders(),
    homes,
    bridge.ends[0],
  )

  // The same argument holds for the other end.
  spec halfway = is_relay
  spec leaders = groups.leaders()
  promote(mesh, bridge.ends[1], edit is_relay, edit groups)
  proof homes_stay(mesh, is_candidate, halfway, leaders, groups.leaders(), homes, bridge.ends[1])
}

fn promote(mesh: Mesh, node: Node, edit is_relay: List<Bool>, edit groups: Groups) {
  proved require node < is_relay.size
    and is_relay.size == mesh.neighbors.size == groups.leaders().size
  proved require are_components(mesh, is_relay, groups.leaders())
  claim is_relay == (old is_relay).with_item_at(node, true)
  claim is_coarser(groups.leaders(), (old groups).leaders())
  claim is_merged_around(mesh, is_relay, groups.leaders(), node)
  claim are_components(mesh, is_relay, groups.leaders())

  // A hub can be an end of many bridges, and its links only need one pass.
  if is_relay[node] { return }
  is_relay[node] = true
  merge_around(edit groups, mesh, is_relay, node)
}

// A link, and a relay from the group that serves each end.
data Bridge { ends: [Node; 2], homes: (Node, Node) }

// How far the bridge's new relays lie from a change, and then their total price.
inline fn Bridge.rank(self, mesh: Mesh, is_relay: [Bool], hops: [Size]) -> (Int, F64) {
  var distance = 0, price = 0.0
  for node in @ends {
    if is_relay[node] { continue }
    distance = max(distance, hops[node])
    price += mesh.price(node)
  }

  (distance, price)
}

fn bridges_between(mesh: Mesh, homes: [Node?]) -> List<Bridge> {
  proved require homes.size == mesh.neighbors.size
  claim every bridge in result { is_bridge(mesh, homes, bridge) }
  claim every a in 0..homes.size { has_bridges_from(mesh, homes, result, a) }

  var bridges = List<Bridge>()
  for node, neighbors in mesh.neighbors {
    home = homes[node] else continue
    for neighbor in neighbors {
      if node < neighbor and homes[neighbor] is some(other) and other != home {
        bridges.push(Bridge { ends: [node, neighbor], homes: (home, other) })
      }
    }
  }

  bridges
}

fn relay_near(mesh: Mesh, is_relay: [Bool], node: Node) -> Node {
  proved require is_served(mesh, is_relay, node)
  claim is_near(mesh, node, result) and is_relay[result] and (result == node or not is_relay[node])

  if is_relay[node] { return node }
  mesh.neighbors[node].first_where(neighbor => is_relay[neighbor]) else never
}

fn merge_around(edit groups: Groups, mesh: Mesh, is_relay: [Bool], relay: Node) {
  proved require is_relay.size == mesh.neighbors.size == groups.leaders().size
  proved require is_relay.get(relay) == true
    and are_labels_reachable(mesh, is_relay, groups.leaders())
  claim is_coarser(groups.leaders(), (old groups).leaders())
  claim is_merged_around(mesh, is_relay, groups.leaders(), relay)
  claim are_labels_reachable(mesh, is_relay, groups.leaders())

  for neighbor in mesh.neighbors[relay] {
    invariant is_coarser(groups.leaders(), (old groups).leaders())

    if is_relay[neighbor] { groups.merge(relay, neighbor) }
  }
}
