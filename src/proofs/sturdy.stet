// The terms and steps for the claims about choosing sturdy relays.

part of sturdy

// The relays are candidates, serve them all, and are as well connected as they are, with or without
// any one node. For whole sides, that's the same as doing all the work of a sturdy backbone.
spec fn is_robust(mesh: Mesh, is_candidate: [Bool], is_relay: [Bool]) -> Bool {
  is_subset(is_relay, is_candidate)
    and is_candidate.size == mesh.neighbors.size
    and (every node in 0..is_candidate.size { is_looked_after(mesh, is_candidate, is_relay, node) })
    and every lost: Node { survives(mesh, is_candidate, is_relay, lost) }
}

spec fn is_looked_after(mesh: Mesh, is_candidate: [Bool], is_relay: [Bool], node: Int) -> Bool {
  hears_enough(mesh, is_candidate, is_relay, node)
    and (not is_candidate[node] or is_served(mesh, is_relay, node))
}

internal spec fn is_pruned_sturdily(mesh: Mesh, is_candidate: [Bool], is_relay: [Bool]) -> Bool {
  is_robust(mesh, is_candidate, is_relay) and every relay in 0..is_relay.size {
    if is_relay[relay] and relay < mesh.neighbors.size {
      not is_robust(mesh, is_candidate, without(is_relay, relay))
    }
  }
}

// If the node is one of these relays, no robust part of them leaves it out.
spec fn is_indispensable(mesh: Mesh, is_candidate: [Bool], is_relay: [Bool], node: Node) -> Bool {
  every rivals: List<Bool> {
    if is_relay.get(node) == true
        and is_subset(rivals, is_relay)
        and is_robust(mesh, is_candidate, rivals) {
      rivals[node]
    }
  }
}

// If the node has been kept, it could only go if a dropped one of no higher rank came back.
spec fn is_kept_by_rank(
  mesh: Mesh,
  is_candidate: [Bool],
  is_relay: [Bool],
  ranks: [Rank],
  node: Node,
) -> Bool {
  node < ranks.size
    and ranks.size == is_relay.size == is_candidate.size
    and every rivals: List<Bool> {
      if is_relay[node] and is_robust(mesh, is_candidate, rivals) and not rivals[node] {
        any other in 0..ranks.size {
          rivals[other] and not is_relay[other] and ranks[other] <= ranks[node]
        }
      }
    }
}

internal spec fn has_no_stand_ins(mesh: Mesh, is_candidate: [Bool], is_relay: [Bool]) -> Bool {
  every relay in 0..is_relay.size {
    every rivals: List<Bool> {
      if is_relay[relay] and are_stand_ins(mesh, is_relay, relay, rivals) {
        not is_robust(mesh, is_candidate, rivals)
      }
    }
  }
}

proof fn stays_joined(mesh: Mesh, part: [Bool], whole: [Bool], a: Node, b: Node) {
  require is_subset(part, whole), are_joined(mesh, part, a, b)
  claim are_joined(mesh, whole, a, b)
}

// A node that's joined to another has a member beside it.
proof fn has_a_way_out(mesh: Mesh, is_member: [Bool], a: Node, b: Node) {
  require is_member.size == mesh.neighbors.size, a < is_member.size, b < is_member.size, a != b
  require are_joined(mesh, is_member, a, b)
  claim any other in mesh.neighbors[a] { is_member[other] }

  alone = is_member.map(_ => Node(0)).with_item_at(a, 1)
  prove not keeps_links_among(mesh, is_member, alone)
}

// A candidate that other candidates join to another is a relay, or has one beside it that isn't
// lost.
proof fn has_a_relay_left(
  mesh: Mesh,
  is_candidate: [Bool],
  is_relay: [Bool],
  lost: Node,
  a: Node,
  b: Node,
) {
  require is_subset(is_relay, is_candidate),
    is_looked_after(mesh, is_candidate, is_relay, a),
    b < is_candidate.size,
    a != b,
    a != lost
  require are_joined(mesh, without(is_candidate, lost), a, b)
  claim any relay in mesh.neighbors[a] + [a] { is_relay[relay] and relay != lost }

  has_a_way_out(mesh, without(is_candidate, lost), a, b)
}

proof fn more_stay_joined(
  mesh: Mesh,
  is_candidate: [Bool],
  part: [Bool],
  whole: [Bool],
  lost: Node,
  a: Node,
  b: Node,
) {
  require is_robust(mesh, is_candidate, part),
    is_subset(part, whole),
    is_subset(whole, is_candidate)
  require whole.get(a) == true, whole.get(b) == true, a != lost, b != lost
  require are_joined(mesh, without(is_candidate, lost), a, b)
  claim are_joined(mesh, without(whole, lost), a, b)

  if a == b { return }
  has_a_relay_left(mesh, is_candidate, part, lost, a, b)
  has_a_relay_left(mesh, is_candidate, part, lost, b, a)
  near_a = (mesh.neighbors[a] + [a]).first_where(node => part[node] and node != lost) else a
  near_b = (mesh.neighbors[b] + [b]).first_where(node => part[node] and node != lost) else b
  prove are_joined(mesh, without(is_candidate, lost), near_a, near_b)
  stays_joined(mesh, without(part, lost), without(whole, lost), near_a, near_b)
}

// More relays do no harm, so one that's needed stays needed as others are dropped.
proof fn more_are_robust(mesh: Mesh, is_candidate: [Bool], part: [Bool], whole: [Bool]) {
  require is_robust(mesh, is_candidate, part),
    is_subset(part, whole),
    is_subset(whole, is_candidate)
  claim is_robust(mesh, is_candidate, whole)

  prove every lost: Node { survives(mesh, is_candidate, whole, lost) } by {
    prove every a in 0..is_candidate.size {
      every b in 0..is_candidate.size {
        if whole[a]
            and whole[b]
            and a != lost
            and b != lost
            and are_joined(mesh, without(is_candidate, lost), a, b) {
          are_joined(mesh, without(whole, lost), a, b)
        }
      }
    } by {
      more_stay_joined(mesh, is_candidate, part, whole, lost, a, b)
    }
  }
}

// Any grouping of the others extends to a dropped relay that's bypassed, if it's put with its
// neighbors.
proof fn bypass_survives(
  mesh: Mesh,
  is_candidate: [Bool],
  is_relay: [Bool],
  dropped: Node,
  lost: Node,
) {
  require is_relay.size == mesh.neighbors.size, survives(mesh, is_candidate, is_relay, lost)
  require has_bypass(mesh, without(is_relay, dropped), dropped)
  claim survives(mesh, is_candidate, without(is_relay, dropped), lost)

  others = without(without(is_relay, dropped), lost)
  first = mesh.neighbors[dropped].first_where(node => others[node]) else dropped
  prove every node in mesh.neighbors[dropped] {
    if others[node] { are_joined(mesh, others, node, first) }
  }

  prove every groups: List<Node> {
    if keeps_links_among(mesh, others, groups) {
      keeps_links_among(mesh, without(is_relay, lost), groups.with_item_at(dropped, groups[first]))
    }
  }
}

// The candidates join a candidate's neighbors through it, so robust relays have to join them too.
proof fn robust_have_bypass(mesh: Mesh, is_candidate: [Bool], is_relay: [Bool], node: Node) {
  require is_robust(mesh, is_candidate, is_relay),
    is_candidate.get(node) == true,
    not is_relay[node]
  claim has_bypass(mesh, is_relay, node)

  prove every lost: Node {
    every a in mesh.neighbors[node] {
      every b in mesh.neighbors[node] {
        if is_relay[a] and is_relay[b] and a != lost and b != lost {
          are_joined(mesh, without(is_relay, lost), a, b)
        }
      }
    }
  } by {
    other = if lost == node { mesh.node_count() } else { lost }
    prove without(is_relay, lost) == without(is_relay, other)
    prove are_joined(mesh, without(is_candidate, other), a, b)
  }
}

// What has to be true beside a relay that's dropped.
spec fn is_unmissed(mesh: Mesh, is_candidate: [Bool], is_relay: [Bool], node: Node) -> Bool {
  is_looked_after(mesh, is_candidate, is_relay, node) and every other in mesh.neighbors[node] {
    is_relay[other] or has_two_relays(mesh, is_relay, other)
  }
}

// A relay that's dropped leaves one fewer at each node around it.
proof fn three_leave_two(mesh: Mesh, is_relay: [Bool], cover: [Int], relay: Node, node: Node) {
  require is_cover(mesh, is_relay, cover), is_relay.get(relay) == true
  require node == relay or (mesh.neighbors[relay].has(node) and not is_relay[node])
  claim (cover[node] >= 3) == has_two_relays(mesh, without(is_relay, relay), node)

  one_fewer(mesh.neighbors[node], is_relay, relay)
}

// Whether a relay is spare can be told from its neighbors.
proof fn spare_shows_beside(mesh: Mesh, is_candidate: [Bool], is_relay: [Bool], relay: Node) {
  require is_robust(mesh, is_candidate, is_relay), is_relay.get(relay) == true
  claim is_robust(mesh, is_candidate, without(is_relay, relay))
    == (is_unmissed(mesh, is_candidate, without(is_relay, relay), relay)
      and has_bypass(mesh, without(is_relay, relay), relay))

  others = without(is_relay, relay)
  if is_robust(mesh, is_candidate, others) {
    robust_have_bypass(mesh, is_candidate, others, relay)
  } else if is_unmissed(mesh, is_candidate, others, relay) and has_bypass(mesh, others, relay) {
    prove every node in 0..is_candidate.size { is_looked_after(mesh, is_candidate, others, node) }
    prove every lost: Node { survives(mesh, is_candidate, others, lost) } by {
      bypass_survives(mesh, is_candidate, is_relay, relay, lost)
    }
  }
}

proof fn needed_is_indispensable(mesh: Mesh, is_candidate: [Bool], is_relay: [Bool], relay: Node) {
  require is_subset(is_relay, is_candidate)
  claim is_robust(mesh, is_candidate, without(is_relay, relay))
    or is_indispensable(mesh, is_candidate, is_relay, relay)

  others = without(is_relay, relay)
  prove every rivals: List<Bool> {
    if is_subset(rivals, others) and is_robust(mesh, is_candidate, rivals) {
      is_robust(mesh, is_candidate, others)
    }
  } by {
    more_are_robust(mesh, is_candidate, rivals, others)
  }
}

// No node that's been dropped so far has a higher rank than the equals that were just judged.
proof fn one_more_rank(
  mesh: Mesh,
  is_candidate: [Bool],
  before: [Bool],
  after: [Bool],
  ranks: [Rank],
  earlier: [Node],
  equals: [Node],
) {
  require is_subset(after, before), is_subset(before, is_candidate), ranks.size == is_candidate.size
  require every node in earlier {
    not equals.has(node) and is_kept_by_rank(mesh, is_candidate, before, ranks, node)
  }

  require every node in equals {
    node < is_candidate.size
      and is_indispensable(mesh, is_candidate, after, node)
      and every other in 0..is_candidate.size {
        after[other] or not is_candidate[other] or ranks[other] <= ranks[node]
      }
  }

  claim every node in earlier + equals { is_kept_by_rank(mesh, is_candidate, after, ranks, node) }
}

// If the old relays are robust and are judged last, no other stays. And if none of them is spare,
// none goes.
proof fn old_relays_stay(
  mesh: Mesh,
  is_candidate: [Bool],
  was_relay: [Bool],
  is_relay: [Bool],
  ranks: [Rank],
) {
  require is_robust(mesh, is_candidate, is_relay), was_relay.size == ranks.size == is_candidate.size
  require every node in 0..is_candidate.size {
    is_kept_by_rank(mesh, is_candidate, is_relay, ranks, node)
      and ranks[node].was_relay == was_relay[node]
  }

  claim if is_pruned_sturdily(mesh, is_candidate, was_relay) { is_relay == was_relay }

  if not is_pruned_sturdily(mesh, is_candidate, was_relay) { return }
  prove every node in 0..is_candidate.size { is_relay[node] or not was_relay[node] } by {
    if not is_relay[node] {
      more_are_robust(mesh, is_candidate, is_relay, without(was_relay, node))
    }
  }
}

// On whole sides, robust relays keep the rules of a sturdy backbone.
proof fn robust_are_sturdy(mesh: Mesh, pieces: [Node], is_candidate: [Bool], is_relay: [Bool]) {
  require keeps_links(mesh, pieces),
    are_sides(mesh, pieces, is_candidate),
    is_robust(mesh, is_candidate, is_relay)
  claim serves_all(mesh, is_relay, is_candidate) and are_relays_connected(mesh, pieces, is_relay)
  claim is_sturdy_on(mesh, is_candidate, is_relay)

  prove survives(mesh, is_candidate, is_relay, mesh.node_count())
  prove every a in 0..is_candidate.size {
    every b in 0..is_candidate.size {
      if is_relay[a] and is_relay[b] and pieces[a] == pieces[b] {
        are_joined(mesh, is_candidate, a, b) and are_joined(mesh, is_relay, a, b)
      }
    }
  }
}

// And the other way round. Connected relays survive the loss of a node that isn't one of them.
proof fn sturdy_are_robust(mesh: Mesh, pieces: [Node], is_candidate: [Bool], is_relay: [Bool]) {
  require keeps_links(mesh, pieces),
    is_subset(is_relay, is_candidate),
    is_sturdy_on(mesh, is_candidate, is_relay)
  require serves_all(mesh, is_relay, is_candidate), are_relays_connected(mesh, pieces, is_relay)
  claim is_robust(mesh, is_candidate, is_relay)

  prove every lost: Node { survives(mesh, is_candidate, is_relay, lost) }
}

proof fn side_is_the_candidates(
  mesh: Mesh,
  pieces: [Node],
  is_candidate: [Bool],
  is_relay: [Bool],
) {
  require are_sides(mesh, pieces, is_candidate),
    is_subset(is_relay, is_candidate),
    serves_all(mesh, is_relay, is_candidate)
  claim side_of(mesh, is_relay) == is_candidate
}

// Relays that have been pruned sturdily do all that the candidates could, and none is spare.
internal proof fn sturdy_rules_hold(
  mesh: Mesh,
  pieces: [Node],
  is_candidate: [Bool],
  is_relay: [Bool],
) {
  require keeps_links(mesh, pieces), are_sides(mesh, pieces, is_candidate)
  claim if is_pruned_sturdily(mesh, is_candidate, is_relay) {
    is_subset(is_relay, is_candidate)
      and serves_all(mesh, is_relay, is_candidate)
      and are_relays_connected(mesh, pieces, is_relay)
      and is_just_sturdy(mesh, pieces, is_relay)
      and (rests_the_tired_sturdily(mesh, pieces, is_relay)
        or not has_no_stand_ins(mesh, is_candidate, is_relay))
  }

  if not is_pruned_sturdily(mesh, is_candidate, is_relay) { return }
  robust_are_sturdy(mesh, pieces, is_candidate, is_relay)
  side_is_the_candidates(mesh, pieces, is_candidate, is_relay)
  prove every rivals: List<Bool> {
    if are_all_able(mesh, rivals) and can_replace(mesh, pieces, rivals, is_relay) {
      is_robust(mesh, is_candidate, rivals)
    }
  } by {
    lemmas.rivals_are_candidates(mesh, pieces, is_candidate, rivals)
    sturdy_are_robust(mesh, pieces, is_candidate, rivals)
  }
}

// Relays that meet the sturdy rules are as pruning would leave them.
internal proof fn just_sturdy_are_pruned(
  mesh: Mesh,
  pieces: [Node],
  is_candidate: [Bool],
  is_relay: [Bool],
) {
  require keeps_links(mesh, pieces), are_sides(mesh, pieces, is_candidate)
  require if serves_its_best(mesh, pieces, is_relay) {
    is_subset(is_relay, is_candidate) and serves_all(mesh, is_relay, is_candidate)
  }

  claim if meets_the_sturdy_rules(mesh, pieces, is_relay) {
    is_pruned_sturdily(mesh, is_candidate, is_relay)
  }

  if not meets_the_sturdy_rules(mesh, pieces, is_relay) { return }
  side_is_the_candidates(mesh, pieces, is_candidate, is_relay)
  sturdy_are_robust(mesh, pieces, is_candidate, is_relay)
  prove every relay in 0..is_relay.size {
    if is_robust(mesh, is_candidate, without(is_relay, relay)) {
      can_replace(mesh, pieces, without(is_relay, relay), is_relay)
    }
  } by {
    robust_are_sturdy(mesh, pieces, is_candidate, without(is_relay, relay))
  }
}

// The meshes have the same links, and the same nodes can relay.
internal spec fn has_same_reach(before: Mesh, after: Mesh) -> Bool {
  after.neighbors == before.neighbors
    and every node in 0..before.neighbors.size { is_able(after, node) == is_able(before, node) }
}

internal proof fn levels_dont_matter(before: Mesh, after: Mesh, pieces: [Node], is_relay: [Bool]) {
  claim if has_same_reach(before, after) and is_just_sturdy(before, pieces, is_relay) {
    is_just_sturdy(after, pieces, is_relay)
  }

  if not has_same_reach(before, after) or not is_just_sturdy(before, pieces, is_relay) { return }
  is_candidate = side_of(before, is_relay)
  prove side_of(after, is_relay) == is_candidate
  same_links_are_as_sturdy(before, after, pieces, is_candidate, is_relay)
  prove every relay in 0..is_relay.size {
    if can_replace(after, pieces, without(is_relay, relay), is_relay) {
      can_replace(before, pieces, without(is_relay, relay), is_relay)
    }
  } by {
    same_links_are_as_sturdy(after, before, pieces, is_candidate, without(is_relay, relay))
  }
}

proof fn same_links_are_as_sturdy(
  before: Mesh,
  after: Mesh,
  pieces: [Node],
  is_candidate: [Bool],
  is_relay: [Bool],
) {
  require after.neighbors == before.neighbors, is_sturdy_on(before, is_candidate, is_relay)
  claim is_sturdy_on(after, is_candidate, is_relay)
  claim if are_relays_connected(before, pieces, is_relay) {
    are_relays_connected(after, pieces, is_relay)
  }
}
