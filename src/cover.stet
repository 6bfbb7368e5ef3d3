// Counts the relays around each node: those among the node itself and its neighbors. A list of
// those counts is a cover, and shows at a glance who would be left short without a relay.

import ./mesh { Mesh, Node, is_ascending }

internal fn cover_of(mesh: Mesh, is_relay: [Bool]) -> List<Int> {
  require is_relay.size == mesh.node_count()
  claim is_cover(mesh, is_relay, result)

  List.filled_by(mesh.node_count(), node => {
    Int(is_relay[node]) + mesh.neighbors[node].count(neighbor => is_relay[neighbor])
  })
}

// Stops a node relaying, and keeps the cover right.
internal fn drop(mesh: Mesh, relay: Node, edit is_relay: List<Bool>, edit cover: List<Int>) {
  proved require is_cover(mesh, is_relay, cover) and is_relay.get(relay) == true
  claim is_relay == (old is_relay).with_item_at(relay, false) and is_cover(mesh, is_relay, cover)

  is_relay[relay] = false
  cover[relay] -= 1
  for done, neighbor in mesh.neighbors[relay] {
    invariant every node in 0..cover.size {
      cover[node]
        == (old cover)[node] - Int(node == relay or mesh.neighbors[relay][..done].has(node))
    }

    cover[neighbor] -= 1
  }

  prove every node in 0..cover.size { cover[node] == relay_count(mesh, is_relay, node) } by {
    one_fewer(mesh.neighbors[node], old is_relay, relay)
  }
}

// `cover` says how many relays each node has, at it or beside it.
internal spec fn is_cover(mesh: Mesh, is_relay: [Bool], cover: [Int]) -> Bool {
  is_relay.size == mesh.neighbors.size
    and cover.size == is_relay.size
    and every node in 0..cover.size { cover[node] == relay_count(mesh, is_relay, node) }
}

spec fn relay_count(mesh: Mesh, is_relay: [Bool], node: Int) -> Int {
  if not 0 <= node < mesh.neighbors.size { return 0 }
  Int(is_relay.get(node) == true) + flagged(mesh.neighbors[node], is_relay)
}

spec fn flagged(nodes: [Node], flags: [Bool]) -> Int {
  nodes.count(node => flags.get(node) == true)
}

internal proof fn one_fewer(nodes: [Node], flags: [Bool], dropped: Node) {
  require is_ascending(nodes), flags.get(dropped) == true
  claim flagged(nodes, flags.with_item_at(dropped, false))
    == flagged(nodes, flags) - Int(nodes.has(dropped))
}
