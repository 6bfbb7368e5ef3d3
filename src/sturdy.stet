// Chooses relays that survive the loss of any one of them.
//
// The candidates are sturdy if they all relay, and sturdy relays stay so if more join them. So it's
// enough to start with them all and try dropping each just once. The order decides which stay.

part proofs/sturdy

import ./detours { is_bypassed }
import ./hops { hops_from, nearest_first }
import ./lemmas
import ./mesh { Mesh, Node, flagged_nodes, has_no_repeats, is_ascending }
import ./prune { drop, flagged, is_cover, one_fewer, relays_around }
import ./rules {
  are_all_able, are_islands, are_relays_connected, are_stand_ins, is_able, is_most_tired_first,
  is_served, is_subset, keeps_links, keeps_links_among, serves_all, serves_its_best,
}
import ./sturdy_rules {
  are_joined, can_replace, has_bypass, has_two_relays, hears_enough, is_just_sturdy, is_sturdy_on,
  meets_the_sturdy_rules, rests_the_tired_sturdily, side_of, survives, without,
}

// Selecting is the same as mending a backbone that has no relays and serves nobody.
internal fn few_sturdy_relays(mesh: Mesh, is_candidate: [Bool]) -> List<Bool> {
  proved require is_candidate.size == mesh.neighbors.size
  claim is_pruned_sturdily(mesh, is_candidate, result)

  nobody = List.filled(mesh.node_count(), false)
  mended_sturdy_relays(mesh, is_candidate, was_relay: nobody, had_service: nobody, altered: [])
}

internal fn least_tired_sturdy_relays(mesh: Mesh, is_candidate: [Bool]) -> List<Bool> {
  proved require is_candidate.size == mesh.neighbors.size
  claim is_pruned_sturdily(mesh, is_candidate, result)
  claim has_no_stand_ins(mesh, is_candidate, result)

  order = mesh.most_tired_first(flagged_nodes(is_candidate))
  prove is_most_tired_first(mesh, order)
  prune_sturdily(mesh, is_candidate, order)
}

// The old relays are judged last, so that a new one only stays if they can't do its work. Where
// any of several old ones could go, the nearest to a change does.
internal fn mended_sturdy_relays(
  mesh: Mesh,
  is_candidate: [Bool],
  was_relay: [Bool],
  had_service: [Bool],
  altered: [Node],
) -> List<Bool> {
  require is_candidate.size == was_relay.size == had_service.size == mesh.node_count()
  proved require every node in altered { node < mesh.neighbors.size }
  claim is_pruned_sturdily(mesh, is_candidate, result)
  claim if is_pruned_sturdily(mesh, is_candidate, was_relay) { result == was_relay }

  hops = hops_from(mesh, altered)
  others = mesh.nodes_where(node => is_candidate[node] and not was_relay[node])
  kept = mesh.nodes_where(node => is_candidate[node] and was_relay[node])
  order = least_wanted_first(mesh, hops, had_service, others) + nearest_first(mesh, hops, kept)

  is_relay = prune_sturdily(mesh, is_candidate, order)
  proof old_relays_stay(mesh, is_candidate, was_relay, is_relay, order, others.size)
  is_relay
}

// The farthest from a change come first, and then those with the highest price for each node that
// they could newly serve. Where there was no service, relays are needed however far away that is.
fn least_wanted_first(mesh: Mesh, hops: [Size], had_service: [Bool], nodes: [Node]) -> List<Node> {
  proved require hops.size == had_service.size == mesh.neighbors.size
  proved require every node in nodes { node < hops.size }
  claim every node in nodes { result.has(node) }
  claim is_permutation(result, nodes)

  prices = List.filled_by(mesh.node_count(), node => {
    gain = Int(not had_service[node]) + mesh.neighbors[node].count(other => not had_service[other])

    // A node that would serve nobody new may still be wanted as a second relay, at its whole price.
    mesh.price(node) / F64(max(gain, 1))
  })

  nodes.sorted_by(node => {
    distance = if had_service[node] { hops[node] } else { 0 }
    (-distance, -prices[node], -mesh.tiredness(node), mesh.neighbors[node].size)
  })
}

// Goes through the candidates in `order`, and drops each one that's spare when its turn comes.
fn prune_sturdily(mesh: Mesh, is_candidate: [Bool], order: [Node]) -> List<Bool> {
  proved require is_candidate.size == mesh.neighbors.size and has_no_repeats(order)
  proved require every node in order { is_candidate.get(node) == true }
  proved require every node in 0..is_candidate.size { order.has(node) or not is_candidate[node] }
  claim is_pruned_sturdily(mesh, is_candidate, result)
  claim is_pruned_in_order(mesh, is_candidate, result, order, order.size)

  var is_relay = copy is_candidate
  var cover = List.filled_by(mesh.node_count(), node => relays_around(mesh, is_relay, node))
  for at, node in order {
    invariant is_robust(mesh, is_candidate, is_relay) and is_cover(mesh, is_relay, cover)
    invariant is_pruned_in_order(mesh, is_candidate, is_relay, order, at)

    spec before = is_relay
    drop_if_spare(mesh, is_candidate, node, edit is_relay, edit cover)
    proof one_more_turn(mesh, is_candidate, before, is_relay, order, at)
  }

  is_relay
}

fn drop_if_spare(
  mesh: Mesh,
  is_candidate: [Bool],
  relay: Node,
  edit is_relay: List<Bool>,
  edit cover: List<Int>,
) {
  proved require is_robust(mesh, is_candidate, is_relay) and is_cover(mesh, is_relay, cover)
  proved require is_relay.get(relay) == true
  spec others = without(old is_relay, relay)
  claim is_relay == if is_robust(mesh, is_candidate, others) { others } else { old is_relay }
  claim is_cover(mesh, is_relay, cover)

  proof spare_shows_beside(mesh, is_candidate, is_relay, relay)
  if not all_would_hear_enough(mesh, is_candidate, is_relay, cover, relay) { return }
  is_relay[relay] = false
  is_spare = is_bypassed(mesh, relay, edit is_relay)
  is_relay[relay] = true
  if is_spare { drop(mesh, relay, edit is_relay, edit cover) }
}

// Whether a relay, and the non-relays beside it, would hear enough relays if it were dropped.
fn all_would_hear_enough(
  mesh: Mesh,
  is_candidate: [Bool],
  is_relay: [Bool],
  cover: [Int],
  relay: Node,
) -> Bool {
  proved require is_cover(mesh, is_relay, cover) and is_subset(is_relay, is_candidate)
  proved require is_relay.get(relay) == true
  claim result == is_unmissed(mesh, is_candidate, without(is_relay, relay), relay)

  neighbors = mesh.neighbors[relay]
  has_all_it_can = neighbors.any(node => is_relay[node])
    and neighbors.all(node => is_relay[node] or not is_candidate[node])

  // Each count takes in this relay, so three leave two. One is never enough for a neighbor, since
  // this is a second node that's able.
  proof three_leave_two(mesh, is_relay, cover, relay, relay)
  prove every node in neighbors {
    is_relay[node] or (cover[node] >= 3) == has_two_relays(mesh, without(is_relay, relay), node)
  } by {
    if not is_relay[node] { three_leave_two(mesh, is_relay, cover, relay, node) }
  }

  (has_all_it_can or cover[relay] >= 3)
    and neighbors.all(node => is_relay[node] or cover[node] >= 3)
}
