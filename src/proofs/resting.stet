// Why pruning the most tired first leaves no relay that fresher nodes could stand in for.

part of lemmas

internal proof fn the_tired_rest(
  mesh: Mesh,
  pieces: [Node],
  is_candidate: [Bool],
  is_relay: [Bool],
) {
  require keeps_links(mesh, pieces), are_sides(mesh, pieces, is_candidate)
  claim if is_backbone_of(mesh, is_relay, is_candidate)
      and is_pruned_tired_first(mesh, is_candidate, is_relay) {
    rests_the_tired(mesh, pieces, is_relay)
  }

  if not is_backbone_of(mesh, is_relay, is_candidate) { return }
  if not is_pruned_tired_first(mesh, is_candidate, is_relay) { return }
  prove every relay in 0..is_relay.size {
    every rivals: List<Bool> {
      if is_relay[relay]
          and are_stand_ins(mesh, is_relay, relay, rivals)
          and are_relays_connected(mesh, pieces, rivals) {
        not serves_all(mesh, rivals, is_relay)
      }
    }
  } by {
    if serves_all(mesh, rivals, is_relay) {
      rivals_are_candidates(mesh, pieces, is_candidate, rivals)
      stays_needed(mesh, with_fresher(mesh, is_candidate, is_relay, relay), rivals, relay)
      needed_is_missed(mesh, pieces, rivals, relay)
    }
  }
}

// Connected relays that serve a side are on it.
internal proof fn rivals_are_candidates(
  mesh: Mesh,
  pieces: [Node],
  is_candidate: [Bool],
  rivals: [Bool],
) {
  require keeps_links(mesh, pieces), are_sides(mesh, pieces, is_candidate)
  require are_all_able(mesh, rivals),
    are_relays_connected(mesh, pieces, rivals),
    serves_all(mesh, rivals, is_candidate)
  claim is_subset(rivals, is_candidate)

  two_groups = is_candidate.map(flag => if flag { Node(1) } else { Node(0) })
  prove keeps_links_among(mesh, rivals, two_groups)
  prove keeps_backbones(pieces, rivals, two_groups)
}

// Without a relay that's needed, the others are split or leave a node beside it unserved.
proof fn needed_is_missed(mesh: Mesh, pieces: [Node], others: [Bool], relay: Node) {
  require keeps_links(mesh, pieces), others.size == pieces.size, others.get(relay) == false
  require is_needed(mesh, others, relay), are_relays_connected(mesh, pieces, others)
  claim any node in 0..others.size {
    is_near(mesh, node, relay) and not is_served(mesh, others, node)
  }
}
