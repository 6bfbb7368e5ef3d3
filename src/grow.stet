// Grows the relays outward until they serve every node that they can. Each step takes the node
// beside a relay that has the lowest price for each node that it newly serves. This is Guha and
// Khuller's greedy method, with weights.

import ./mesh { Mesh, Node }
import ./rules { is_subset }

// Adds relays until every node that's a candidate, or beside one, is a relay or beside one. Each
// new relay is linked to an earlier one, apart from the first on its island.
internal fn grow(mesh: Mesh, is_candidate: [Bool], edit is_relay: List<Bool>) {
  proved require is_subset(is_relay, is_candidate)
  claim is_subset(is_relay, is_candidate)

  var growth = Growth.new(mesh, is_candidate)
  for node in 0..mesh.node_count() {
    if is_relay[node] { growth.serve_around(node) }
  }

  growth.spread(edit is_relay)

  // A candidate that's still unserved is on an island that has no relay to grow from.
  var seeds = List<Offer>()
  for node in 0..mesh.node_count() {
    if is_candidate[node] and not growth.is_served[node] { seeds.push(growth.offer(node)) }
  }

  seeds.sort_with(is_better)
  for seed in seeds {
    if growth.is_served[seed.node] { continue }
    is_relay[seed.node] = true
    growth.serve_around(seed.node)
    growth.spread(edit is_relay)
  }
}

// What a node would bring as a relay, at the time that the offer was made.
data Offer { node: Node, gain: Int, price_each: F64 }

fn is_better(a: Offer, b: Offer) -> Bool {
  (a.price_each, -a.gain, a.node) < (b.price_each, -b.gain, b.node)
}

type Growth {
  mesh: read Mesh,
  is_candidate: [Bool],
  is_served: List<Bool>,
  // How many of each node and its neighbors are unserved.
  gains: List<Int>,
  // Gains only fall, so an offer can be left in here until it comes first, and be corrected then.
  offers: Heap<Offer>,
}
  claim every offer in @offers.items() { @is_candidate.get(offer.node) == true }
  claim every method { @is_candidate == old @is_candidate }

fn Growth.new(mesh: Mesh, is_candidate: [Bool]) -> Growth {
  Growth {
    mesh,
    is_candidate,
    is_served: List.filled(mesh.node_count(), false),
    gains: mesh.neighbors.map(neighbors => neighbors.size + 1),
    offers: Heap(),
  }
}

fn Growth.offer(self, node: Node) -> Offer {
  Offer { node, gain: @gains[node], price_each: @mesh.price(node) / F64(@gains[node]) }
}

// Takes the best offer until none would serve anyone new.
fn Growth.spread(edit self, edit is_relay: List<Bool>) {
  proved require is_subset(is_relay, @is_candidate)
  claim is_subset(is_relay, @is_candidate)

  while @offers.pop(is_better) is some(best) {
    if best.gain == @gains[best.node] {
      is_relay[best.node] = true
      @serve_around(best.node)
    } else {
      @add_offer(best.node)
    }
  }
}

fn Growth.serve_around(edit self, relay: Node) {
  @serve(relay)
  for neighbor in @mesh.neighbors[relay] { @serve(neighbor) }
}

fn Growth.serve(edit self, node: Node) {
  if @is_served[node] { return }
  @is_served[node] = true
  @gains[node] -= 1
  for neighbor in @mesh.neighbors[node] { @gains[neighbor] -= 1 }
  @add_offer(node)
}

fn Growth.add_offer(edit self, node: Node) {
  if @is_candidate[node] and @gains[node] > 0 { @offers.push(@offer(node), is_better) }
}
