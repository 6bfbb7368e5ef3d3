// Finds the relays whose loss would do harm. It halves the list of relays as pruning does, to see
// what's connected without each one, but it drops none.

part of prune

// The relays of each piece have to be connected.
internal fn weak_points(mesh: Mesh, is_relay: [Bool], pieces: ProofOnly<[Node]>) -> List<Node> {
  require is_relay.size == mesh.node_count()
  proved require keeps_links(mesh, pieces) and are_relays_connected(mesh, pieces, is_relay)
  claim is_ascending(result)
  claim every node: Node {
    result.has(node) == is_weak_point(mesh, pieces, is_relay, node)
  }

  relays = flagged_nodes(is_relay)
  if relays.is_empty() { return [] }

  cover = cover_of(mesh, is_relay)
  is_only_relay = List.filled_by(mesh.node_count(), node => {
    is_relay[node] and has_sole_client(mesh, cover, node)
  })

  turns = turns_of(mesh, relays)
  prove every node in 0..is_relay.size { is_relay[node] == (turns[node] is not none) }
  var pruning = Pruning { mesh, doubtful: relays, turns, cover, groups: Groups(mesh.node_count()) }
  var splits = List.filled(mesh.node_count(), false)
  pruning.find_splits(Turns { from: 0, to: relays.size }, is_relay, edit splits, pieces)
  flagged_nodes(List.filled_by(mesh.node_count(), node => is_only_relay[node] or splits[node]))
}

// Whether some neighbor of a relay has no other.
fn has_sole_client(mesh: Mesh, cover: [Int], relay: Node) -> Bool {
  require relay < cover.size == mesh.neighbors.size
  claim every is_relay: List<Bool> {
    if is_cover(mesh, is_relay, cover) and is_relay.get(relay) == true {
      result
        == any node in mesh.neighbors[relay] { has_no_other_relay(mesh, is_relay, relay, node) }
    }
  }

  mesh.neighbors[relay].any(neighbor => cover[neighbor] < 2)
}

// Flags each relay in a range that the others would be split without. The groups have to hold the
// links between all the relays outside it.
fn Pruning.find_splits(
  edit self,
  range: Turns,
  is_relay: [Bool],
  edit splits: List<Bool>,
  pieces: ProofOnly<[Node]>,
) {
  require range.from < range.to
  proved require range.to <= @doubtful.size and splits.size == is_relay.size == @turns.size
  proved require every relay in @doubtful { is_relay[relay] }
  proved require keeps_links(@mesh, pieces) and are_relays_connected(@mesh, pieces, is_relay)
  proved require are_merged_outside(@mesh, is_relay, @turns, range, @groups.leaders())
  proved require are_only_linked_merged(@mesh, is_relay, @turns, range, @groups.leaders())
  claim flags_the_splits(@mesh, pieces, is_relay, @turns, range, old splits, splits)
  claim @groups.states == old @groups.states
  decreases range.to - range.from

  if range.to - range.from == 1 {
    relay = @doubtful[range.from]
    proof last_turn(@mesh, is_relay, @turns, range, @groups.leaders(), relay)
    proof split_shows_beside(@mesh, pieces, is_relay, relay, @groups.leaders())
    splits[relay] = @split_neighbors(relay, is_relay) is not none
    return
  }

  middle = (range.from + range.to) / 2
  early = Turns { from: range.from, to: middle }
  late = Turns { from: middle, to: range.to }
  checkpoint = @groups.checkpoint()

  proof narrow(@mesh, is_relay, is_relay, @turns, range, early, @groups.leaders())
  @merge_all(@doubtful[late.from..late.to], is_relay, early)
  @find_splits(early, is_relay, edit splits, pieces)
  @groups.roll_back(checkpoint)

  proof narrow(@mesh, is_relay, is_relay, @turns, range, late, @groups.leaders())
  @merge_all(@doubtful[early.from..early.to], is_relay, late)
  @find_splits(late, is_relay, edit splits, pieces)
  @groups.roll_back(checkpoint)
}
