// The terms and steps for the claims inside growing.

part of grow

spec fn unserved_around(mesh: Mesh, served: [Bool], node: Int) -> Int {
  if not 0 <= node < mesh.neighbors.size { return 0 }
  Int(served.get(node) == false) + unserved(mesh.neighbors[node], served)
}

spec fn unserved(nodes: [Node], served: [Bool]) -> Int {
  nodes.count(node => served.get(node) == false)
}

proof fn one_fewer(nodes: [Node], served: [Bool], node: Node) {
  require is_ascending(nodes), served.get(node) == false
  claim unserved(nodes, served.with_item_at(node, true))
    == unserved(nodes, served) - Int(nodes.has(node))
}

// The nodes that are marked as served are those that these relays serve.
spec fn Growth.tracks(self, is_relay: [Bool]) -> Bool {
  is_relay.size == @is_served.size
    and every node, flag in @is_served { flag == is_served(@mesh, is_relay, node) }
}

// A served candidate that would serve someone new.
spec fn Growth.is_useful(self, node: Int) -> Bool {
  0 <= node < @gains.size and @is_served[node] and @is_candidate[node] and @gains[node] > 0
}

spec fn Growth.has_offer_for(self, node: Int) -> Bool { names(@offers.items(), node) }

spec fn names(offers: [Offer], node: Int) -> Bool {
  any offer in offers { offer.node == node }
}

spec fn Growth.is_offered(self, node: Int) -> Bool { not @is_useful(node) or @has_offer_for(node) }

spec fn Growth.are_all_offered(self) -> Bool {
  every node in 0..@gains.size { @is_offered(node) }
}

spec fn Growth.keeps_offers_of(self, before: Growth) -> Bool {
  every node in 0..@gains.size {
    if before.is_offered(node) { @is_offered(node) }
  }
}

// How many offers promise more than their nodes would now bring.
spec fn Growth.stale_count(self) -> Int {
  @offers.items().count(offer => @gains.get(offer.node) != offer.gain)
}

spec fn Growth.is_stuck(self) -> Bool {
  every node in 0..@gains.size { not @is_useful(node) }
}

// A node that's served already is linked to a relay, so it splits nothing by becoming one.
proof fn neighbor_is_connected(mesh: Mesh, is_candidate: [Bool], is_relay: [Bool], node: Node) {
  require is_served(mesh, is_relay, node)
  claim if is_connected_like(mesh, is_relay, is_candidate) {
    is_connected_like(mesh, is_relay.with_item_at(node, true), is_candidate)
  }
}

// Once growth is stuck, no link joins a served candidate to an unserved one, so an unserved one is
// in a piece that has no relay yet.
proof fn seed_is_first(
  mesh: Mesh,
  is_candidate: [Bool],
  is_relay: [Bool],
  served: [Bool],
  seed: Node,
) {
  require is_subset(is_relay, is_candidate),
    is_subset(is_relay, served),
    served.size == mesh.neighbors.size
  require is_candidate.get(seed) == true, not served[seed]
  require every a in 0..served.size {
    every b in mesh.neighbors[a] {
      if is_candidate[a] and served[a] { served[b] }
    }
  }

  claim if is_connected_like(mesh, is_relay, is_candidate) {
    is_connected_like(mesh, is_relay.with_item_at(seed, true), is_candidate)
  }

  two_groups = served.map(flag => if flag { Node(1) } else { Node(0) })
  prove keeps_links_among(mesh, is_candidate, two_groups)
}

proof fn all_are_served(growth: Growth, is_relay: [Bool]) {
  require growth.tracks(is_relay),
    growth.is_stuck(),
    is_subset(growth.is_candidate, growth.is_served)
  claim serves_all(growth.mesh, is_relay, growth.is_candidate)
}

proof fn nothing_to_gain(growth: Growth, is_relay: [Bool]) {
  require growth.tracks(is_relay)
  claim if serves_all(growth.mesh, is_relay, growth.is_candidate) { growth.is_stuck() }
}
