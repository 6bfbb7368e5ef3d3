// Drops the relays that a backbone can do without.
//
// A relay is spare if every node that it serves has another, and the relays beside it can reach
// each other without it. One that's needed stays needed as others go, so each is judged just once.
//
// A search for each relay would take quadratic time on a long, thin mesh. Instead the list is
// halved again and again. While one half is judged, the relays of the other are merged into groups,
// so that when a single relay is left, the groups show what's connected without it.

import ./groups { Groups }
import ./mesh { Mesh, Node }
import ./rules { is_subset }

// Goes through the relays in `order`, and drops each one that's spare when its turn comes.
internal fn prune(mesh: Mesh, order: [Node], edit is_relay: List<Bool>) {
  claim is_subset(is_relay, old is_relay)

  cover = List.filled_by(mesh.node_count(), node => relays_around(mesh, is_relay, node))
  doubtful = order.filter(relay => is_covered_twice(mesh, cover, relay))
  if doubtful.is_empty() { return }

  var turns: List<Size?> = List.filled(mesh.node_count(), none)
  for turn, relay in doubtful { turns[relay] = turn }

  var pruning = Pruning { mesh, doubtful, turns, cover, groups: Groups(mesh.node_count()) }
  everyone = Turns { from: 0, to: doubtful.size }
  for node in 0..mesh.node_count() { pruning.merge_around(node, is_relay, everyone) }
  pruning.judge(everyone, edit is_relay)
}

// How many of a node and its neighbors are relays.
fn relays_around(mesh: Mesh, is_relay: [Bool], node: Node) -> Int {
  Int(is_relay[node]) + mesh.neighbors[node].count(neighbor => is_relay[neighbor])
}

// Whether a relay and its neighbors would all be served without it.
fn is_covered_twice(mesh: Mesh, cover: [Int], relay: Node) -> Bool {
  cover[relay] >= 2 and mesh.neighbors[relay].all(neighbor => cover[neighbor] >= 2)
}

// A range of positions in the list of doubtful relays. It stops short of `to`.
data Turns { from: Size, to: Size }

type Pruning {
  mesh: read Mesh,
  // The relays to judge, in order, and each node's position among them.
  doubtful: List<Node>,
  turns: List<Size?>,
  // `relays_around` for each node.
  cover: List<Int>,
  groups: Groups,
}

// Judges a range of relays. The groups have to hold the links between all the other relays.
fn Pruning.judge(edit self, range: Turns, edit is_relay: List<Bool>) {
  require range.from < range.to
  claim is_subset(is_relay, old is_relay)
  decreases range.to - range.from

  if range.to - range.from == 1 {
    @drop_if_spare(@doubtful[range.from], edit is_relay)
    return
  }

  middle = (range.from + range.to) / 2
  early = Turns { from: range.from, to: middle }
  late = Turns { from: middle, to: range.to }
  for (half, other_half) in [(early, late), (late, early)] {
    checkpoint = @groups.checkpoint()
    for turn in other_half.from..other_half.to { @merge_around(@doubtful[turn], is_relay, half) }
    @judge(half, edit is_relay)
    @groups.roll_back(checkpoint)
  }
}

// Merges a relay with the relays beside it, apart from any whose turns are `left_out`.
fn Pruning.merge_around(edit self, node: Node, is_relay: [Bool], left_out: Turns) {
  if not is_relay[node] or @has_turn_in(node, left_out) { return }
  for neighbor in @mesh.neighbors[node] {
    if is_relay[neighbor] and not @has_turn_in(neighbor, left_out) { @groups.merge(node, neighbor) }
  }
}

fn Pruning.has_turn_in(self, node: Node, range: Turns) -> Bool {
  @turns[node] is some(turn) and range.from <= turn < range.to
}

fn Pruning.drop_if_spare(edit self, relay: Node, edit is_relay: List<Bool>) {
  if not is_covered_twice(@mesh, @cover, relay) or @joins_groups(relay, is_relay) { return }
  is_relay[relay] = false
  @cover[relay] -= 1
  for neighbor in @mesh.neighbors[relay] { @cover[neighbor] -= 1 }
}

// Whether the relays beside this one are in more than one group.
fn Pruning.joins_groups(self, relay: Node, is_relay: [Bool]) -> Bool {
  neighbors = @mesh.neighbors[relay]
  first = neighbors.first_where(neighbor => is_relay[neighbor]) else return false
  leader = @groups.leader(first)
  neighbors.any(neighbor => is_relay[neighbor] and @groups.leader(neighbor) != leader)
}
