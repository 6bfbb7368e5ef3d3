// Chooses relays that survive the loss of any one of them.
//
// The candidates are sturdy if they all relay, and sturdy relays stay so if more join them. So it's
// enough to start with them all and try dropping each just once. The order decides which stay.

part proofs/sturdy

import ./cover { cover_of, drop, is_cover, one_fewer }
import ./detours { is_bypassed }
import ./hops { hops_from }
import ./lemmas
import ./mesh { Fitness, Mesh, Node, flagged_nodes, has_no_repeats }
import ./proof_terms { has_bypass, is_subset }
import ./rules {
  are_all_able, are_relays_connected, are_sides, are_stand_ins, is_able, is_served, keeps_links,
  keeps_links_among, serves_all, serves_its_best,
}
import ./sturdy_rules {
  are_joined, can_replace, has_two_relays, hears_enough, is_just_sturdy, is_sturdy_on,
  meets_the_sturdy_rules, rests_the_tired_sturdily, side_of, survives, without,
}

// How much a candidate is worth keeping, going by these fields in turn. The lowest rank is judged
// first. A round only uses the last.
data Rank {
  was_relay: Bool = false,
  // An old relay is worth more the farther it is from a change. This is 0 for other nodes.
  distance: Size = 0,
  // Another node is worth more the nearer it is, and then the cheaper. These are 0 for old relays.
  nearness: Int = 0,
  cheapness: u64 = 0,
  fitness: Fitness,
}

Rank is Ordered

// Selecting is the same as mending a backbone that has no relays and serves nobody.
internal fn few_sturdy_relays(mesh: Mesh, is_candidate: [Bool]) -> List<Bool> {
  proved require is_candidate.size == mesh.neighbors.size
  claim is_pruned_sturdily(mesh, is_candidate, result)

  nobody = List.filled(mesh.node_count(), false)
  mended_sturdy_relays(mesh, is_candidate, was_relay: nobody, had_service: nobody, altered: [])
}

internal fn least_tired_sturdy_relays(mesh: Mesh, is_candidate: [Bool]) -> List<Bool> {
  proved require is_candidate.size == mesh.neighbors.size
  claim is_pruned_sturdily(mesh, is_candidate, result)
  claim has_no_stand_ins(mesh, is_candidate, result)

  ranks = List.filled_by(mesh.node_count(), node => Rank { fitness: mesh.fitness(node) })
  prune_sturdily(mesh, is_candidate, ranks)
}

// The old relays are judged last, so that a new one only stays if they can't do its work. Where
// any of several old ones could go, the nearest to a change does.
internal fn mended_sturdy_relays(
  mesh: Mesh,
  is_candidate: [Bool],
  was_relay: [Bool],
  had_service: [Bool],
  altered: [Node],
) -> List<Bool> {
  require is_candidate.size == was_relay.size == had_service.size == mesh.node_count()
  proved require every node in altered { node < mesh.neighbors.size }
  claim is_pruned_sturdily(mesh, is_candidate, result)
  claim if is_pruned_sturdily(mesh, is_candidate, was_relay) { result == was_relay }

  hops = hops_from(mesh, altered)
  ranks = List.filled_by(mesh.node_count(), node => {
    fitness = mesh.fitness(node)
    if was_relay[node] {
      return Rank { was_relay: true, distance: hops[node], fitness }
    }

    // Where there was no service, relays are needed however far away that is.
    nearness = if had_service[node] { -hops[node] } else { 0 }
    Rank { nearness, cheapness: cheapness(price_each(mesh, had_service, node)), fitness }
  })

  is_relay = prune_sturdily(mesh, is_candidate, ranks)
  proof old_relays_stay(mesh, is_candidate, was_relay, is_relay, ranks)
  is_relay
}

// A node's price for each node that it could newly serve. One that would serve nobody new may still
// be wanted as a second relay, at its whole price.
fn price_each(mesh: Mesh, had_service: [Bool], node: Node) -> F64 {
  proved require node < had_service.size == mesh.neighbors.size

  gain = Int(not had_service[node]) + mesh.neighbors[node].count(other => not had_service[other])
  mesh.price(node) / F64(max(gain, 1))
}

// It's higher for a lower price. Floats have no total order, but a price's bits rise with it.
fn cheapness(price: F64) -> u64 { ~price.bits() }

// Goes through the candidates by rank, and drops each one that's spare when its turn comes.
fn prune_sturdily(mesh: Mesh, is_candidate: [Bool], ranks: [Rank]) -> List<Bool> {
  proved require is_candidate.size == ranks.size == mesh.neighbors.size
  claim is_pruned_sturdily(mesh, is_candidate, result)
  claim every node in 0..ranks.size { is_kept_by_rank(mesh, is_candidate, result, ranks, node) }

  order = flagged_nodes(is_candidate).sorted_by(node => ranks[node])
  var is_relay = copy is_candidate, from = 0
  var cover = cover_of(mesh, is_relay)
  while from < order.size {
    invariant is_robust(mesh, is_candidate, is_relay) and is_cover(mesh, is_relay, cover)
    invariant 0 <= from <= order.size and every node in order[from..] { is_relay[node] }
    invariant every node in order[..from] {
      is_kept_by_rank(mesh, is_candidate, is_relay, ranks, node)
    }

    decreases order.size - from

    rest = order[from..]
    equals = rest[..rest.find_where(node => ranks[node] != ranks[rest[0]]) else rest.size]
    spec before = is_relay
    drop_among_equals(mesh, is_candidate, equals, edit is_relay, edit cover)
    proof one_more_rank(mesh, is_candidate, before, is_relay, ranks, order[..from], equals)
    from += equals.size
  }

  prove every node in 0..is_relay.size { not is_relay[node] or order[..from].has(node) }

  is_relay
}

// Equals go in order of number, which packs a road tightly. But that would soon open a ring into a
// road, and every node would be needed to make up for it. So those that could open one wait until
// last.
fn drop_among_equals(
  mesh: Mesh,
  is_candidate: [Bool],
  equals: [Node],
  edit is_relay: List<Bool>,
  edit cover: List<Int>,
) {
  proved require is_robust(mesh, is_candidate, is_relay) and is_cover(mesh, is_relay, cover)
  proved require has_no_repeats(equals) and every node in equals { is_relay.get(node) == true }
  claim is_robust(mesh, is_candidate, is_relay) and is_cover(mesh, is_relay, cover)
  claim every node in 0..is_relay.size {
    is_relay[node] == (old is_relay)[node] or equals.has(node)
  }

  claim every node in equals { is_indispensable(mesh, is_candidate, is_relay, node) }

  var waiting = List<Node>()
  for at, node in equals {
    invariant every other in 0..is_relay.size {
      is_relay[other] == (old is_relay)[other] or equals[..at].has(other)
    }

    invariant has_no_repeats(waiting)
      and every other in waiting { equals[..at].has(other) and is_relay[other] }
    invariant every other in equals[..at] {
      waiting.has(other) or is_indispensable(mesh, is_candidate, is_relay, other)
    }

    if could_open_a_ring(mesh, is_relay, node) {
      waiting.push(node)
    } else {
      drop_if_spare(mesh, is_candidate, node, edit is_relay, edit cover)
    }
  }

  for at, node in waiting {
    invariant every other in waiting[at..] { is_relay[other] }
    invariant every other in equals {
      waiting[at..].has(other) or is_indispensable(mesh, is_candidate, is_relay, other)
    }

    drop_if_spare(mesh, is_candidate, node, edit is_relay, edit cover)
  }
}

// It couldn't if the relays beside it form a chain, each linked to the next in order of number.
fn could_open_a_ring(mesh: Mesh, is_relay: [Bool], node: Node) -> Bool {
  proved require node < is_relay.size == mesh.neighbors.size

  var previous: Node? = none
  for other in mesh.neighbors[node] {
    if not is_relay[other] { continue }
    if previous is some(relay) and not mesh.are_linked(other, relay) { return true }
    previous = other
  }

  false
}

fn drop_if_spare(
  mesh: Mesh,
  is_candidate: [Bool],
  relay: Node,
  edit is_relay: List<Bool>,
  edit cover: List<Int>,
) {
  proved require is_robust(mesh, is_candidate, is_relay) and is_cover(mesh, is_relay, cover)
  proved require is_relay.get(relay) == true
  claim is_robust(mesh, is_candidate, is_relay) and is_cover(mesh, is_relay, cover)
  claim is_relay == (old is_relay).with_item_at(relay, is_relay[relay])
  claim is_indispensable(mesh, is_candidate, is_relay, relay)

  proof needed_is_indispensable(mesh, is_candidate, is_relay, relay)
  proof spare_shows_beside(mesh, is_candidate, is_relay, relay)
  if not all_would_hear_enough(mesh, is_candidate, is_relay, cover, relay) { return }
  is_relay[relay] = false
  is_spare = is_bypassed(mesh, relay, edit is_relay)
  is_relay[relay] = true
  if is_spare { drop(mesh, relay, edit is_relay, edit cover) }
}

// Whether a relay, and the non-relays beside it, would hear enough relays if it were dropped.
fn all_would_hear_enough(
  mesh: Mesh,
  is_candidate: [Bool],
  is_relay: [Bool],
  cover: [Int],
  relay: Node,
) -> Bool {
  proved require is_cover(mesh, is_relay, cover) and is_subset(is_relay, is_candidate)
  proved require is_relay.get(relay) == true
  claim result == is_unmissed(mesh, is_candidate, without(is_relay, relay), relay)

  neighbors = mesh.neighbors[relay]
  has_all_it_can = neighbors.any(node => is_relay[node])
    and neighbors.all(node => is_relay[node] or not is_candidate[node])

  // Each count takes in this relay, so three leave two. One is never enough for a neighbor, since
  // this is a second node that's able.
  proof three_leave_two(mesh, is_relay, cover, relay, relay)
  prove every node in neighbors {
    is_relay[node] or (cover[node] >= 3) == has_two_relays(mesh, without(is_relay, relay), node)
  } by {
    if not is_relay[node] { three_leave_two(mesh, is_relay, cover, relay, node) }
  }

  (has_all_it_can or cover[relay] >= 3)
    and neighbors.all(node => is_relay[node] or cover[node] >= 3)
}
