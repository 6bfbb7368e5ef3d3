// Chooses relays that survive the loss of any one of them.
//
// The candidates are sturdy if they all relay, and sturdy relays stay so if more join them. So it's
// enough to start with them all and try dropping each just once. The order decides which stay.

import ./detours { is_bypassed }
import ./hops { hops_from, nearest_first }
import ./mesh { Mesh, Node, flagged_nodes }

// Selecting is the same as mending a backbone that has no relays and serves nobody.
internal fn few_sturdy_relays(mesh: Mesh, is_candidate: [Bool]) -> List<Bool> {
  nobody = List.filled(mesh.node_count(), false)
  mended_sturdy_relays(mesh, is_candidate, was_relay: nobody, had_service: nobody, altered: [])
}

internal fn least_tired_sturdy_relays(mesh: Mesh, is_candidate: [Bool]) -> List<Bool> {
  prune_sturdily(mesh, is_candidate, mesh.most_tired_first(flagged_nodes(is_candidate)))
}

// The old relays are judged last, so that a new one only stays if they can't do its work. Where
// any of several old ones could go, the nearest to a change does.
internal fn mended_sturdy_relays(
  mesh: Mesh,
  is_candidate: [Bool],
  was_relay: [Bool],
  had_service: [Bool],
  altered: [Node],
) -> List<Bool> {
  hops = hops_from(mesh, altered)
  others = mesh.nodes_where(node => is_candidate[node] and not was_relay[node])
  kept = mesh.nodes_where(node => is_candidate[node] and was_relay[node])
  order = least_wanted_first(mesh, hops, had_service, others) + nearest_first(mesh, hops, kept)
  prune_sturdily(mesh, is_candidate, order)
}

// The farthest from a change come first, and then those with the highest price for each node that
// they could newly serve. Where there was no service, relays are needed however far away that is.
fn least_wanted_first(mesh: Mesh, hops: [Size], had_service: [Bool], nodes: [Node]) -> List<Node> {
  prices = List.filled_by(mesh.node_count(), node => {
    mesh.price(node) / F64(1 + mesh.neighbors[node].count(other => not had_service[other]))
  })

  nodes.sorted_by(node => {
    distance = if had_service[node] { hops[node] } else { 0 }
    (-distance, -prices[node], -mesh.tiredness(node), mesh.neighbors[node].size)
  })
}

// Goes through the candidates in `order`, and drops each one that's spare when its turn comes.
fn prune_sturdily(mesh: Mesh, is_candidate: [Bool], order: [Node]) -> List<Bool> {
  var is_relay = copy is_candidate
  for node in order {
    is_relay[node] = false
    is_spare =
      all_hear_enough(mesh, is_candidate, is_relay, node) and is_bypassed(mesh, node, edit is_relay)
    is_relay[node] = not is_spare
  }

  is_relay
}

// Whether a candidate that's just been dropped, and the non-relays beside it, hear enough relays.
fn all_hear_enough(mesh: Mesh, is_candidate: [Bool], is_relay: [Bool], dropped: Node) -> Bool {
  neighbors = mesh.neighbors[dropped]
  able_count = neighbors.count(node => is_candidate[node])

  // One relay is never enough for a neighbor, since the dropped node is a second that's able.
  (hears_two(mesh, is_relay, dropped)
      or (able_count == 1 and neighbors.any(node => is_relay[node])))
    and neighbors.all(node => is_relay[node] or hears_two(mesh, is_relay, node))
}

fn hears_two(mesh: Mesh, is_relay: [Bool], node: Node) -> Bool {
  neighbors = mesh.neighbors[node]
  first = neighbors.find_where(other => is_relay[other]) else return false
  neighbors[first + 1..].any(other => is_relay[other])
}
