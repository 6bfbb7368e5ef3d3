// Shows, for each relay of a list in turn, what's connected without it.
//
// A search for each relay would take quadratic time on a long, thin mesh. Instead the caller halves
// the list again and again. While it looks at one half, the relays of the other are merged into
// groups, so that when a single relay is left, the groups show what's connected without it.

part proofs/halving

import ./groups { Groups, is_coarser }
import ./mesh { Mesh, Node, flagged_nodes, has_no_repeats }
import ./proof_terms { are_components, is_subset }
import ./rules { follows_labels }

// A range of positions in the list of relays. It stops short of `to`.
internal data Turns { from: Size, to: Size }

internal fn Turns.halves(self) -> (Turns, Turns) {
  middle = (@from + @to) / 2
  (Turns { from: @from, to: middle }, Turns { from: middle, to: @to })
}

internal type Halving {
  internal readonly mesh: read Mesh,
  // The relays to go through, in order, and each node's position among them.
  internal readonly relays: [Node],
  internal readonly turns: List<Size?>,
  internal readonly groups: Groups,
}
  claim @turns.size == @mesh.neighbors.size and @groups.leaders().size == @turns.size
  claim every turn, relay in @relays { relay < @turns.size and @turns[relay] == turn }
  claim every node, found in @turns {
    if found is some(turn) { turn < @relays.size and @relays[turn] == node }
  }
  claim every method {
    identical(@mesh, old @mesh) and @relays == old @relays and @turns == old @turns
  }

// Each node starts in a group of its own.
internal fn Halving.new(mesh: Mesh, relays: [Node]) -> Halving {
  proved require has_no_repeats(relays) and every relay in relays { relay < mesh.neighbors.size }
  claim identical(result.mesh, mesh) and result.relays == relays
  claim every node, leader in result.groups.leaders() { leader == node }

  Halving { mesh, relays, turns: turns_of(mesh, relays), groups: Groups(mesh.node_count()) }
}

// Each node's position among these relays, if it's one of them.
fn turns_of(mesh: Mesh, relays: [Node]) -> List<Size?> {
  proved require has_no_repeats(relays) and every relay in relays { relay < mesh.neighbors.size }
  claim result.size == mesh.neighbors.size and every turn, relay in relays { result[relay] == turn }
  claim every node, found in result {
    if found is some(turn) { turn < relays.size and relays[turn] == node }
  }

  var turns: List<Size?> = List.filled(mesh.node_count(), none)
  for turn, relay in relays { turns[relay] = turn }

  turns
}

internal fn Halving.all_turns(self) -> Turns { Turns { from: 0, to: @relays.size } }

// Merges the relays that aren't in the list. If there are any, this has to come before any halving.
internal fn Halving.merge_unlisted(edit self, is_relay: [Bool]) {
  proved require is_relay.size == @turns.size
  proved require every node, leader in @groups.leaders() { leader == node }
  claim @is_ready_for(@all_turns(), is_relay)

  @merge_all(flagged_nodes(is_relay), is_relay, left_out: @all_turns())
}

// Goes from a range to one half of it, by merging the relays of the other.
internal fn Halving.narrow(edit self, half: Turns, other: Turns, is_relay: [Bool]) {
  proved require are_halves(half, other) and @is_ready_for(whole_of(half, other), is_relay)
  claim @is_ready_for(half, is_relay) and (old @groups.states).is_prefix_of(@groups.states)

  spec whole = whole_of(half, other)
  proof stay_linked(@mesh, is_relay, is_relay, @turns, whole, half, @groups.leaders())
  @merge_all(@relays[other.from..other.to], is_relay, left_out: half)
}

// Merges each of these relays with the relays beside it, apart from any whose turns are `left_out`.
fn Halving.merge_all(edit self, nodes: [Node], is_relay: [Bool], left_out: Turns) {
  proved require is_relay.size == @turns.size and every node in nodes { node < is_relay.size }
  proved require are_only_linked_merged(@mesh, is_relay, @turns, left_out, @groups.leaders())
  claim are_only_linked_merged(@mesh, is_relay, @turns, left_out, @groups.leaders())
  claim (old @groups.states).is_prefix_of(@groups.states)
  claim is_coarser(@groups.leaders(), (old @groups).leaders())
  claim every node in nodes {
    is_merged(@mesh, is_relay, @turns, left_out, @groups.leaders(), node)
  }

  for node in nodes { @merge_around(node, is_relay, left_out) }
}

fn Halving.merge_around(edit self, node: Node, is_relay: [Bool], left_out: Turns) {
  proved require node < is_relay.size == @turns.size
  proved require are_only_linked_merged(@mesh, is_relay, @turns, left_out, @groups.leaders())
  claim are_only_linked_merged(@mesh, is_relay, @turns, left_out, @groups.leaders())
  claim (old @groups.states).is_prefix_of(@groups.states)
  claim is_coarser(@groups.leaders(), (old @groups).leaders())
  claim is_merged(@mesh, is_relay, @turns, left_out, @groups.leaders(), node)

  if not is_relay[node] or @has_turn_in(node, left_out) { return }
  for neighbor in @mesh.neighbors[node] {
    invariant is_coarser(@groups.leaders(), (old @groups).leaders())
    invariant are_only_linked_merged(@mesh, is_relay, @turns, left_out, @groups.leaders())

    if is_relay[neighbor] and not @has_turn_in(neighbor, left_out) { @groups.merge(node, neighbor) }
  }
}

fn Halving.has_turn_in(self, node: Node, range: Turns) -> Bool {
  proved require node < @turns.size

  @turns[node] is some(turn) and range.from <= turn < range.to
}

// Undoes the merges that were made since a checkpoint of the groups.
internal fn Halving.roll_back(edit self, checkpoint: Size) {
  proved require checkpoint < @groups.states.size
  claim @groups.states == (old @groups.states)[..checkpoint + 1]

  @groups.roll_back(checkpoint)
}

// Two relays beside this one that are in different groups, if there are any.
internal fn Halving.split_neighbors(self, relay: Node, is_relay: [Bool]) -> (Node, Node)? {
  proved require relay < is_relay.size == @turns.size

  neighbors = @mesh.neighbors[relay]
  first = try neighbors.first_where(neighbor => is_relay[neighbor])
  leader = @groups.leader(first)
  for neighbor in neighbors {
    if is_relay[neighbor] and @groups.leader(neighbor) != leader { return (first, neighbor) }
  }

  none
}
