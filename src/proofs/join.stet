// The terms and steps for the claims inside joining.

part of join

spec fn is_merged_around(mesh: Mesh, is_relay: [Bool], leaders: [Node], relay: Node) -> Bool {
  relay < is_relay.size
    and is_relay.size == mesh.neighbors.size == leaders.size
    and every other in mesh.neighbors[relay] {
      if is_relay[other] { leaders[other] == leaders[relay] }
    }
}

// Just the candidates have homes. Each is in one group with a relay beside its node, or with the
// node itself if that's a relay.
spec fn are_homes(
  mesh: Mesh,
  is_candidate: [Bool],
  is_relay: [Bool],
  leaders: [Node],
  homes: [Node?],
) -> Bool {
  is_candidate.size == is_relay.size == mesh.neighbors.size == leaders.size == homes.size
    and every node, found in homes {
      match found {
        none => not is_candidate[node]
        some(home) => is_candidate[node]
          and home < leaders.size
          and if is_relay[node] {
            leaders[node] == leaders[home]
          } else {
            any other in mesh.neighbors[node] {
              is_relay[other] and leaders[other] == leaders[home]
            }
          }
      }
    }
}

spec fn is_bridge(mesh: Mesh, homes: [Node?], bridge: Bridge) -> Bool {
  bridge.ends[0] < mesh.neighbors.size == homes.size
    and mesh.neighbors[bridge.ends[0]].has(bridge.ends[1])
    and homes[bridge.ends[0]] == bridge.homes.0
    and homes[bridge.ends[1]] == bridge.homes.1
    and bridge.homes.0 != bridge.homes.1
}

// There's a bridge for each link from this node to a higher one that has another home.
spec fn has_bridges_from(mesh: Mesh, homes: [Node?], bridges: [Bridge], a: Int) -> Bool {
  0 <= a < mesh.neighbors.size == homes.size and every b in mesh.neighbors[a] {
    if a < b and homes[a] is some(home) and homes[b] is some(other) and home != other {
      any bridge in bridges { bridge.homes == (home, other) }
    }
  }
}

spec fn is_closed(bridge: Bridge, leaders: [Node]) -> Bool {
  bridge.homes.0 < leaders.size
    and bridge.homes.1 < leaders.size
    and leaders[bridge.homes.0] == leaders[bridge.homes.1]
}

proof fn homes_stay(
  mesh: Mesh,
  is_candidate: [Bool],
  is_relay: [Bool],
  before: [Node],
  after: [Node],
  homes: [Node?],
  promoted: Node,
) {
  require are_homes(mesh, is_candidate, is_relay, before, homes),
    is_coarser(after, before),
    promoted < is_relay.size
  require is_merged_around(mesh, is_relay.with_item_at(promoted, true), after, promoted)
  claim are_homes(mesh, is_candidate, is_relay.with_item_at(promoted, true), after, homes)
}

// With every bridge closed, linked candidates have their homes in one group. So all of a side's
// candidates do, and that group holds its relays.
proof fn all_are_joined(
  mesh: Mesh,
  is_candidate: [Bool],
  is_relay: [Bool],
  leaders: [Node],
  homes: [Node?],
  bridges: [Bridge],
) {
  require is_subset(is_relay, is_candidate), are_homes(mesh, is_candidate, is_relay, leaders, homes)
  require are_labels_reachable(mesh, is_relay, leaders)
  require every a in 0..homes.size { has_bridges_from(mesh, homes, bridges, a) }
  require every bridge in bridges { is_closed(bridge, leaders) }
  claim is_connected_like(mesh, is_relay, is_candidate)

  joined = homes.map(home => leaders.get(home else 0) else 0)

  prove keeps_links_among(mesh, is_candidate, joined)
}

proof fn bridges_need_a_split(
  mesh: Mesh,
  is_candidate: [Bool],
  is_relay: [Bool],
  leaders: [Node],
  homes: [Node?],
  bridges: [Bridge],
) {
  require are_homes(mesh, is_candidate, is_relay, leaders, homes),
    keeps_links_among(mesh, is_relay, leaders)
  require every found in homes {
    if found is some(home) { leaders.get(home) == home }
  }

  require every bridge in bridges { is_bridge(mesh, homes, bridge) }
  claim every pieces: List<Node> {
    if keeps_links(mesh, pieces) and are_relays_connected(mesh, pieces, is_relay) {
      bridges.is_empty()
    }
  }
}
