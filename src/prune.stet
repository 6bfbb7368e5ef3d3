// Drops the relays that a backbone can do without.
//
// A relay is spare if every node that it serves has another, and the relays beside it can reach
// each other without it. One that's needed stays needed as others go, so each is judged just once.
//
// A search for each relay would take quadratic time on a long, thin mesh. Instead the list is
// halved again and again. While one half is judged, the relays of the other are merged into groups,
// so that when a single relay is left, the groups show what's connected without it.

part weak_points, proofs/prune

import ./cover { cover_of, drop, is_cover }
import ./groups { Groups, is_coarser }
import ./lemmas
import ./mesh { Mesh, Node, flagged_nodes, has_no_repeats, is_ascending }
import ./rules {
  Gap, are_all_needed, are_components, are_needed_despite_fresher, are_relays_connected,
  follows_labels, has_no_other_relay, is_fresher, is_gap, is_most_tired_first, is_needed,
  is_pruning_of, is_subset, is_weak_point, keeps_links, keeps_links_among, serves_all, serves_alone,
  with_fresher,
}

// Goes through the relays in `order`, and drops each one that's spare when its turn comes.
internal fn prune(mesh: Mesh, order: [Node], edit is_relay: List<Bool>) {
  require is_relay.size == mesh.node_count()
  proved require has_no_repeats(order) and every relay in order { relay < is_relay.size }
  claim is_pruning_of(mesh, is_relay, old is_relay)
  claim are_all_needed(mesh, is_relay, order)
  claim if is_most_tired_first(mesh, order) {
    are_needed_despite_fresher(mesh, old is_relay, is_relay, order)
  }

  cover = cover_of(mesh, is_relay)
  doubtful = covered_twice(mesh, cover, order)
  spec settled = order.filter(relay => not doubtful.has(relay))

  prove if is_most_tired_first(mesh, order) { is_most_tired_first(mesh, doubtful) }
  if doubtful.is_empty() { return }

  turns = turns_of(mesh, doubtful)
  var pruning = Pruning { mesh, doubtful, turns, cover, groups: Groups(mesh.node_count()) }
  everyone = Turns { from: 0, to: doubtful.size }
  relays = flagged_nodes(is_relay)
  pruning.merge_all(relays, is_relay, everyone)
  pruning.judge(everyone, edit is_relay)
  proof lemmas.all_stay_needed(mesh, old is_relay, is_relay, settled)
  proof needed_from_the_start(mesh, old is_relay, is_relay, settled)
}

// Each node's position among these relays, if it's one of them.
fn turns_of(mesh: Mesh, relays: [Node]) -> List<Size?> {
  proved require has_no_repeats(relays) and every relay in relays { relay < mesh.neighbors.size }
  claim result.size == mesh.neighbors.size and every turn, relay in relays { result[relay] == turn }
  claim every node, found in result {
    if found is some(turn) { turn < relays.size and relays[turn] == node }
  }

  var turns: List<Size?> = List.filled(mesh.node_count(), none)
  for turn, relay in relays { turns[relay] = turn }

  turns
}

fn covered_twice(mesh: Mesh, cover: [Int], relays: [Node]) -> List<Node> {
  proved require cover.size == mesh.neighbors.size and every relay in relays { relay < cover.size }

  relays.filter(relay => is_covered_twice(mesh, cover, relay))
}

// Whether a relay and its neighbors would all be served without it.
fn is_covered_twice(mesh: Mesh, cover: [Int], relay: Node) -> Bool {
  require relay < cover.size == mesh.neighbors.size
  claim every is_relay: List<Bool> {
    if is_cover(mesh, is_relay, cover) and is_relay.get(relay) == true {
      result == not serves_alone(mesh, is_relay, relay)
    }
  }

  cover[relay] >= 2 and mesh.neighbors[relay].all(neighbor => cover[neighbor] >= 2)
}

// A range of positions in the list of doubtful relays. It stops short of `to`.
data Turns { from: Size, to: Size }

type Pruning {
  mesh: read Mesh,
  // The relays to judge, in order, and each node's position among them.
  doubtful: [Node],
  turns: List<Size?>,
  cover: List<Int>,
  groups: Groups,
}
  claim @turns.size == @mesh.neighbors.size and @groups.leaders().size == @turns.size
  claim every turn, relay in @doubtful { relay < @turns.size and @turns[relay] == turn }
  claim every node, found in @turns {
    if found is some(turn) { turn < @doubtful.size and @doubtful[turn] == node }
  }
  claim every method {
    identical(@mesh, old @mesh) and @doubtful == old @doubtful and @turns == old @turns
  }

// Judges a range of relays. The groups have to hold the links between all the other relays.
fn Pruning.judge(edit self, range: Turns, edit is_relay: List<Bool>) {
  require range.from < range.to
  proved require range.to <= @doubtful.size and is_cover(@mesh, is_relay, @cover)
  proved require are_merged_outside(@mesh, is_relay, @turns, range, @groups.leaders())
  proved require are_only_linked_merged(@mesh, is_relay, @turns, range, @groups.leaders())
  claim is_pruning_of(@mesh, is_relay, old is_relay) and is_cover(@mesh, is_relay, @cover)
  claim every node in 0..is_relay.size {
    if is_outside(old is_relay, @turns, range, node) { is_relay[node] }
  }

  claim @groups.states == old @groups.states
  claim are_all_needed(@mesh, is_relay, @doubtful[range.from..range.to])
  claim if is_most_tired_first(@mesh, @doubtful) {
    are_needed_despite_fresher(@mesh, old is_relay, is_relay, @doubtful[range.from..range.to])
  }

  decreases range.to - range.from

  if range.to - range.from == 1 {
    proof last_turn(@mesh, is_relay, @turns, range, @groups.leaders(), @doubtful[range.from])
    @drop_if_spare(@doubtful[range.from], edit is_relay)
    proof needed_from_the_start(@mesh, old is_relay, is_relay, @doubtful[range.from..range.to])
    return
  }

  middle = (range.from + range.to) / 2
  early = Turns { from: range.from, to: middle }
  late = Turns { from: middle, to: range.to }
  checkpoint = @groups.checkpoint()

  proof narrow(@mesh, is_relay, is_relay, @turns, range, early, @groups.leaders())
  @merge_all(@doubtful[late.from..late.to], is_relay, early)
  @judge(early, edit is_relay)
  @groups.roll_back(checkpoint)
  spec halfway = is_relay

  proof narrow(@mesh, old is_relay, is_relay, @turns, range, late, @groups.leaders())
  @merge_all(@doubtful[early.from..early.to], is_relay, late)
  @judge(late, edit is_relay)
  @groups.roll_back(checkpoint)
  proof pruned_twice(@mesh, old is_relay, halfway, is_relay)
  proof lemmas.all_stay_needed(@mesh, halfway, is_relay, @doubtful[early.from..early.to])
  proof halves_are_needed(
    @mesh,
    old is_relay,
    halfway,
    is_relay,
    @doubtful[early.from..early.to],
    @doubtful[late.from..late.to],
  )
}

// Merges each of these relays with the relays beside it, apart from any whose turns are `left_out`.
fn Pruning.merge_all(edit self, nodes: [Node], is_relay: [Bool], left_out: Turns) {
  proved require is_relay.size == @turns.size and every node in nodes { node < is_relay.size }
  proved require are_only_linked_merged(@mesh, is_relay, @turns, left_out, @groups.leaders())
  claim are_only_linked_merged(@mesh, is_relay, @turns, left_out, @groups.leaders())
  claim (old @groups.states).is_prefix_of(@groups.states) and @cover == old @cover
  claim is_coarser(@groups.leaders(), (old @groups).leaders())
  claim every node in nodes {
    is_merged(@mesh, is_relay, @turns, left_out, @groups.leaders(), node)
  }

  for node in nodes { @merge_around(node, is_relay, left_out) }
}

fn Pruning.merge_around(edit self, node: Node, is_relay: [Bool], left_out: Turns) {
  proved require node < is_relay.size == @turns.size
  proved require are_only_linked_merged(@mesh, is_relay, @turns, left_out, @groups.leaders())
  claim are_only_linked_merged(@mesh, is_relay, @turns, left_out, @groups.leaders())
  claim (old @groups.states).is_prefix_of(@groups.states) and @cover == old @cover
  claim is_coarser(@groups.leaders(), (old @groups).leaders())
  claim is_merged(@mesh, is_relay, @turns, left_out, @groups.leaders(), node)

  if not is_relay[node] or @has_turn_in(node, left_out) { return }
  for neighbor in @mesh.neighbors[node] {
    invariant is_coarser(@groups.leaders(), (old @groups).leaders())
    invariant are_only_linked_merged(@mesh, is_relay, @turns, left_out, @groups.leaders())

    if is_relay[neighbor] and not @has_turn_in(neighbor, left_out) { @groups.merge(node, neighbor) }
  }
}

fn Pruning.has_turn_in(self, node: Node, range: Turns) -> Bool {
  proved require node < @turns.size

  @turns[node] is some(turn) and range.from <= turn < range.to
}

fn Pruning.drop_if_spare(edit self, relay: Node, edit is_relay: List<Bool>) {
  proved require is_cover(@mesh, is_relay, @cover)
  proved require relay < is_relay.size
  proved require are_components(@mesh, is_relay.with_item_at(relay, false), @groups.leaders())
  claim is_pruning_of(@mesh, is_relay, old is_relay) and is_cover(@mesh, is_relay, @cover)
  claim is_relay == (old is_relay).with_item_at(relay, is_relay[relay])
  claim @groups.states == old @groups.states
  claim if is_relay[relay] { is_needed(@mesh, is_relay, relay) }

  if not is_relay[relay] or not is_covered_twice(@mesh, @cover, relay) { return }
  if @split_neighbors(relay, is_relay) is some((a, b)) {
    prove is_gap(@mesh, is_relay, relay, Gap { groups: @groups.leaders(), a, b })
    return
  }

  proof drop_is_harmless(@mesh, is_relay, relay, @groups.leaders())
  drop(@mesh, relay, edit is_relay, edit @cover)
}

// Two relays beside this one that are in different groups, if there are any.
fn Pruning.split_neighbors(self, relay: Node, is_relay: [Bool]) -> (Node, Node)? {
  proved require relay < is_relay.size == @turns.size

  neighbors = @mesh.neighbors[relay]
  first = try neighbors.first_where(neighbor => is_relay[neighbor])
  leader = @groups.leader(first)
  for neighbor in neighbors {
    if is_relay[neighbor] and @groups.leader(neighbor) != leader { return (first, neighbor) }
  }

  none
}
