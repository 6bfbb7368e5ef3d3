// Finds the relays whose loss would do harm.

part proofs/weak_points

import ./cover { cover_of, is_cover }
import ./halving { Halving, Turns, last_turn }
import ./mesh { Mesh, Node, flagged_nodes, is_ascending }
import ./proof_terms { are_components }
import ./rules {
  are_relays_connected, has_no_other_relay, is_weak_point, keeps_links, keeps_links_among,
}

// The relays of each piece have to be connected.
internal fn weak_points(mesh: Mesh, is_relay: [Bool], pieces: ProofOnly<[Node]>) -> List<Node> {
  require is_relay.size == mesh.node_count()
  proved require keeps_links(mesh, pieces) and are_relays_connected(mesh, pieces, is_relay)
  claim is_ascending(result)
  claim every node: Node {
    result.has(node) == is_weak_point(mesh, pieces, is_relay, node)
  }

  relays = flagged_nodes(is_relay)
  if relays.is_empty() { return [] }

  cover = cover_of(mesh, is_relay)
  is_only_relay = List.filled_by(mesh.node_count(), node => {
    is_relay[node] and has_sole_client(mesh, cover, node)
  })

  var halving = Halving(mesh, relays)
  prove every node in 0..is_relay.size { is_relay[node] == (halving.turns[node] is not none) }
  var splits = List.filled(mesh.node_count(), false)
  find_splits(edit halving, halving.all_turns(), is_relay, edit splits, pieces)
  flagged_nodes(List.filled_by(mesh.node_count(), node => is_only_relay[node] or splits[node]))
}

// Whether some neighbor of a relay has no other.
fn has_sole_client(mesh: Mesh, cover: [Int], relay: Node) -> Bool {
  require relay < cover.size == mesh.neighbors.size
  claim every is_relay: List<Bool> {
    if is_cover(mesh, is_relay, cover) and is_relay.get(relay) == true {
      result
        == any node in mesh.neighbors[relay] { has_no_other_relay(mesh, is_relay, relay, node) }
    }
  }

  mesh.neighbors[relay].any(neighbor => cover[neighbor] < 2)
}

// Flags each relay in a range that the others would be split without.
fn find_splits(
  edit halving: Halving,
  range: Turns,
  is_relay: [Bool],
  edit splits: List<Bool>,
  pieces: ProofOnly<[Node]>,
) {
  require range.from < range.to
  proved require halving.is_ready_for(range, is_relay) and splits.size == is_relay.size
  proved require every relay in halving.relays { is_relay[relay] }
  proved require keeps_links(halving.mesh, pieces)
  proved require are_relays_connected(halving.mesh, pieces, is_relay)
  claim flags_the_splits(halving.mesh, pieces, is_relay, halving.turns, range, old splits, splits)
  claim halving.is_back_to(old halving)
  decreases range.to - range.from

  if range.to - range.from == 1 {
    relay = halving.relays[range.from]

    // The groups now show what's connected without this relay.
    proof last_turn(halving, range, is_relay)
    proof split_shows_beside(halving.mesh, pieces, is_relay, relay, halving.groups.leaders())
    splits[relay] = halving.split_neighbors(relay, is_relay) is not none
    return
  }

  (early, late) = range.halves()
  checkpoint = halving.groups.checkpoint()

  halving.narrow(early, other: late, is_relay)
  find_splits(edit halving, early, is_relay, edit splits, pieces)
  halving.roll_back(checkpoint)

  halving.narrow(late, other: early, is_relay)
  find_splits(edit halving, late, is_relay, edit splits, pieces)
  halving.roll_back(checkpoint)
}
