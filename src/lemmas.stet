// The longer arguments behind the claims about a backbone.

part proofs/quick_repair, proofs/resting

import ./mesh { Change, Mesh, Node }
import ./proof_terms {
  are_all_needed, is_backbone_of, is_needed, is_pruned, is_pruned_tired_first, is_subset,
  serves_all_it_can, with_fresher,
}
import ./requests { is_barred_after, is_linked_after, level_after }
import ./rules {
  are_all_able, are_labels_low, are_pieces, are_relays_connected, are_sides, are_stand_ins,
  follows_labels, has_no_spare_relay, is_able, is_assignment, is_near, is_on_freshest_side,
  is_served, is_service_spread, keeps_backbones, keeps_links, keeps_links_among, rests_the_tired,
  served_in, serves_all, serves_alone, strands_fewest,
}

// Relays that do all that the candidates could keep the rules.
internal proof fn rules_hold(mesh: Mesh, pieces: [Node], is_candidate: [Bool], is_relay: [Bool]) {
  require keeps_links(mesh, pieces), are_sides(mesh, pieces, is_candidate)
  require strands_fewest(mesh, pieces, is_candidate)
  require is_subset(is_relay, is_candidate), serves_all(mesh, is_relay, is_candidate)
  claim are_all_able(mesh, is_relay) and strands_fewest(mesh, pieces, is_relay)
  claim serves_all_it_can(mesh, pieces, is_relay)
  claim if is_backbone_of(mesh, is_relay, is_candidate) {
    are_relays_connected(mesh, pieces, is_relay) and has_no_spare_relay(mesh, pieces, is_relay)
  }

  if is_pruned(mesh, is_relay) { pruned_has_no_spare(mesh, pieces, is_relay) }
  prove every node in 0..pieces.size {
    if is_candidate[node] { is_served(mesh, is_relay, node) }
  }
}

// Relays that serve the same nodes as the candidates are on the same side.
internal proof fn side_stays_freshest(
  mesh: Mesh,
  pieces: [Node],
  is_candidate: [Bool],
  is_relay: [Bool],
) {
  require is_on_freshest_side(mesh, pieces, is_candidate)
  require is_subset(is_relay, is_candidate), serves_all(mesh, is_relay, is_candidate)
  claim is_on_freshest_side(mesh, pieces, is_relay)

  prove every piece in pieces {
    served_in(mesh, pieces, is_candidate, piece) <= served_in(mesh, pieces, is_relay, piece)
  }
}

// There's only one way to label a mesh's pieces by their lowest nodes.
internal proof fn pieces_are_unique(mesh: Mesh, pieces: [Node], others: [Node]) {
  require are_pieces(mesh, pieces), are_labels_low(pieces)
  require are_pieces(mesh, others), are_labels_low(others)
  claim pieces == others
}

// A relay that's needed stays needed as others are dropped.
internal proof fn all_stay_needed(mesh: Mesh, before: [Bool], after: [Bool], relays: [Node]) {
  require is_subset(after, before), are_all_needed(mesh, before, relays)
  claim are_all_needed(mesh, after, relays)
}

internal proof fn stays_needed(mesh: Mesh, before: [Bool], after: [Bool], relay: Node) {
  require is_subset(after, before), is_needed(mesh, before, relay)
  claim is_needed(mesh, after, relay)
}

// Across a gap, either one side has no other relay, or the relays of the two sides are split.
proof fn pruned_has_no_spare(mesh: Mesh, pieces: [Node], is_relay: [Bool]) {
  require keeps_links(mesh, pieces), is_relay.size == pieces.size, is_pruned(mesh, is_relay)
  claim has_no_spare_relay(mesh, pieces, is_relay)
}

internal proof fn none_served_without_relays(mesh: Mesh, pieces: [Node], is_relay: [Bool]) {
  require keeps_links(mesh, pieces), is_relay.size == pieces.size
  claim every piece in pieces {
    served_in(mesh, pieces, is_relay, piece) == 0
      or any relay in 0..pieces.size { is_relay[relay] and pieces[relay] == piece }
  }
}

// Some of the relays can only serve as many nodes as all of them by serving the same ones.
internal proof fn as_many_are_the_same(
  mesh: Mesh,
  pieces: [Node],
  part: [Bool],
  whole: [Bool],
  node: Node,
) {
  require is_subset(part, whole), node < pieces.size, is_served(mesh, whole, node)
  require served_in(mesh, pieces, whole, pieces[node])
    <= served_in(mesh, pieces, part, pieces[node])
  claim is_served(mesh, part, node)

  prove serves_all(mesh, whole, part)
}
