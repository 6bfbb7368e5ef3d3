// The terms and steps for the claims about halving a list of relays.

part of halving

internal spec fn Halving.relays_in(self, range: Turns) -> [Node] {
  if range.from <= range.to <= @relays.size { @relays[range.from..range.to] } else { [] }
}

// The groups hold the links between all the relays outside the range, and no others.
internal spec fn Halving.is_ready_for(self, range: Turns, is_relay: [Bool]) -> Bool {
  range.to <= @relays.size
    and is_relay.size == @turns.size
    and are_merged_outside(@mesh, is_relay, @turns, range, @groups.leaders())
    and are_only_linked_merged(@mesh, is_relay, @turns, range, @groups.leaders())
}

// The groups are what's connected without this relay.
internal spec fn Halving.shows_without(self, relay: Node, is_relay: [Bool]) -> Bool {
  relay < is_relay.size
    and are_components(@mesh, is_relay.with_item_at(relay, false), @groups.leaders())
}

// One range ends where the other begins.
spec fn are_halves(a: Turns, b: Turns) -> Bool {
  a.from <= a.to and b.from <= b.to and (a.to == b.from or b.to == a.from)
}

spec fn whole_of(a: Turns, b: Turns) -> Turns {
  Turns { from: min(a.from, b.from), to: max(a.to, b.to) }
}

// Every merge since then has been undone.
internal spec fn Halving.is_back_to(self, before: Halving) -> Bool {
  identical(@mesh, before.mesh)
    and @relays == before.relays
    and @turns == before.turns
    and @groups.states == before.groups.states
}

// Whether a node is a relay whose turn, if it has one, isn't in the range.
internal spec fn is_outside(is_relay: [Bool], turns: [Size?], range: Turns, node: Int) -> Bool {
  0 <= node < is_relay.size
    and node < turns.size
    and is_relay[node]
    and not (turns[node] is some(turn) and range.from <= turn < range.to)
}

// A node has the same leader as each of its neighbors, if both are relays outside the range.
spec fn is_merged(
  mesh: Mesh,
  is_relay: [Bool],
  turns: [Size?],
  range: Turns,
  leaders: [Node],
  node: Int,
) -> Bool {
  leaders.size == mesh.neighbors.size
    and 0 <= node < leaders.size
    and every other in mesh.neighbors[node] {
      if is_outside(is_relay, turns, range, node) and is_outside(is_relay, turns, range, other) {
        leaders[node] == leaders[other]
      }
    }
}

spec fn are_merged_outside(
  mesh: Mesh,
  is_relay: [Bool],
  turns: [Size?],
  range: Turns,
  leaders: [Node],
) -> Bool {
  every node in 0..mesh.neighbors.size { is_merged(mesh, is_relay, turns, range, leaders, node) }
}

// Each node is connected to its leader through relays outside the range.
spec fn are_only_linked_merged(
  mesh: Mesh,
  is_relay: [Bool],
  turns: [Size?],
  range: Turns,
  leaders: [Node],
) -> Bool {
  every groups: List<Node> {
    if groups.size == mesh.neighbors.size
        and are_merged_outside(mesh, is_relay, turns, range, groups) {
      follows_labels(groups, leaders)
    }
  }
}

// Connections stay as more relays come to be outside the range.
proof fn stay_linked(
  mesh: Mesh,
  before: [Bool],
  after: [Bool],
  turns: [Size?],
  wide: Turns,
  range: Turns,
  leaders: [Node],
) {
  require are_only_linked_merged(mesh, before, turns, wide, leaders)
  require every node in 0..before.size {
    if is_outside(before, turns, wide, node) { is_outside(after, turns, range, node) }
  }

  claim are_only_linked_merged(mesh, after, turns, range, leaders)
}

// Dropping relays within a range makes no difference to the groups that it needs.
internal proof fn stays_ready(
  start: Halving,
  halving: Halving,
  range: Turns,
  before: [Bool],
  after: [Bool],
) {
  require start.is_ready_for(range, before), halving.is_back_to(start), is_subset(after, before)
  require every node in 0..before.size {
    if is_outside(before, halving.turns, range, node) { after[node] }
  }

  claim halving.is_ready_for(range, after)

  stay_linked(halving.mesh, before, after, halving.turns, range, range, halving.groups.leaders())
}

// When the range is down to one relay, the groups are what's connected without it.
internal proof fn last_turn(halving: Halving, range: Turns, is_relay: [Bool]) {
  require halving.is_ready_for(range, is_relay), range.to == range.from + 1
  claim halving.shows_without(halving.relays[range.from], is_relay)

  prove every node in 0..is_relay.size {
    is_outside(is_relay, halving.turns, range, node)
      == (is_relay[node] and node != halving.relays[range.from])
  }
}
