// Grows the relays outward until they serve every node that they can. Each step takes the node
// beside a relay that has the lowest price for each node that it newly serves. This is Guha and
// Khuller's simplest greedy method, with weights. It doesn't look ahead, so it lacks their bound.

part proofs/grow

import ./mesh { Mesh, Node, is_ascending }
import ./proof_terms { is_connected_like, is_subset }
import ./rules { is_near, is_served, keeps_links_among, serves_all }

// Adds relays until every node that's a candidate, or beside one, is a relay or beside one. Each
// new relay is linked to an earlier one, apart from the first on its side.
internal fn grow(mesh: Mesh, is_candidate: [Bool], edit is_relay: List<Bool>) {
  proved require is_candidate.size == mesh.neighbors.size and is_subset(is_relay, is_candidate)
  claim is_subset(old is_relay, is_relay) and is_subset(is_relay, is_candidate)
  claim serves_all(mesh, is_relay, is_candidate)
  claim if serves_all(mesh, old is_relay, is_candidate) { is_relay == old is_relay }
  claim if is_connected_like(mesh, old is_relay, is_candidate) {
    is_connected_like(mesh, is_relay, is_candidate)
  }

  var growth = Growth.new(mesh, is_candidate)
  for node in 0..mesh.node_count() {
    invariant growth.are_all_offered()
    invariant every other in 0..is_relay.size {
      growth.is_served[other]
        == any relay in 0..node { is_relay[relay] and is_near(mesh, other, relay) }
    }

    if is_relay[node] { growth.serve_around(node) }
  }

  proof nothing_to_gain(growth, is_relay)
  growth.spread(edit is_relay)

  seeds = growth.seeds()
  for at, seed in seeds {
    invariant growth.tracks(is_relay) and growth.is_stuck()
    invariant every node in 0..is_relay.size {
      if is_candidate[node] and not growth.is_served[node] { names(seeds[at..], node) }
    }

    if growth.is_served[seed.node] { continue }
    proof seed_is_first(mesh, is_candidate, is_relay, growth.is_served, seed.node)
    is_relay[seed.node] = true
    growth.serve_around(seed.node)
    growth.spread(edit is_relay)
  }

  proof all_are_served(growth, is_relay)
}

// What a node would bring as a relay, at the time that the offer was made.
data Offer { node: Node, gain: Size, price_each: F64 }

fn is_better(a: Offer, b: Offer) -> Bool {
  (a.price_each, -a.gain, a.node) < (b.price_each, -b.gain, b.node)
}

type Growth {
  mesh: read Mesh,
  is_candidate: [Bool],
  is_served: List<Bool>,
  // How many of each node and its neighbors are unserved.
  gains: List<Int>,
  // Gains only fall, so an offer can be left in here until it comes first, and be corrected then.
  offers: Heap<Offer>,
}
  claim @is_candidate.size == @mesh.neighbors.size
  claim @is_served.size == @mesh.neighbors.size and @gains.size == @mesh.neighbors.size
  claim every node, gain in @gains { gain == unserved_around(@mesh, @is_served, node) }
  claim every offer in @offers.items() {
    @is_candidate.get(offer.node) == true and @is_served[offer.node] and offer.gain > 0
  }
  claim every method {
    identical(@mesh, old @mesh) and @is_candidate == old @is_candidate
  }

fn Growth.new(mesh: Mesh, is_candidate: [Bool]) -> Growth {
  proved require is_candidate.size == mesh.neighbors.size

  Growth {
    mesh,
    is_candidate,
    is_served: List.filled(mesh.node_count(), false),
    gains: mesh.neighbors.map(neighbors => neighbors.size + 1),
    offers: Heap(),
  }
}

fn Growth.offer(self, node: Node) -> Offer {
  proved require node < @gains.size

  Offer { node, gain: @gains[node], price_each: @mesh.price(node) / F64(@gains[node]) }
}

// The candidates that are unserved, best first. Once spreading is done, each is on a side that
// has no relay to grow from.
fn Growth.seeds(self) -> List<Offer> {
  claim every seed in result { @is_candidate.get(seed.node) == true }
  claim every node in 0..@is_served.size {
    if @is_candidate[node] and not @is_served[node] { names(result, node) }
  }

  var seeds = List<Offer>()
  for node in 0..@mesh.node_count() {
    invariant every other in 0..node {
      if @is_candidate[other] and not @is_served[other] { names(seeds, other) }
    }

    if @is_candidate[node] and not @is_served[node] { seeds.push(@offer(node)) }
  }

  seeds.sort_with(is_better)
  seeds
}

fn Growth.take_best(edit self) -> Offer? {
  claim @is_served == old @is_served and @gains == old @gains
  claim match result {
    some(best) => @is_candidate.get(best.node) == true and @is_served[best.node] and best.gain > 0
    none => (old @offers).items().is_empty()
  }

  claim every node in 0..@gains.size {
    if (old self).is_offered(node) and result?.node != node { @is_offered(node) }
  }

  claim if result is some(best) {
    @stale_count() == (old self).stale_count() - Int(best.gain != @gains[best.node])
  }

  best = try @offers.pop(is_better)
  best
}

// Takes the best offer until none would serve anyone new.
fn Growth.spread(edit self, edit is_relay: List<Bool>) {
  proved require is_subset(is_relay, @is_candidate) and @tracks(is_relay) and @are_all_offered()
  claim is_subset(old is_relay, is_relay) and is_subset(is_relay, @is_candidate)
  claim @tracks(is_relay) and @is_stuck()
  claim if (old self).is_stuck() { is_relay == old is_relay }
  claim if is_connected_like(@mesh, old is_relay, @is_candidate) {
    is_connected_like(@mesh, is_relay, @is_candidate)
  }

  while @take_best() is some(best) {
    invariant is_subset(old is_relay, is_relay) and is_subset(is_relay, @is_candidate)
    invariant @tracks(is_relay) and @are_all_offered()
    invariant if (old self).is_stuck() { @is_stuck() and is_relay == old is_relay }
    invariant if is_connected_like(@mesh, old is_relay, @is_candidate) {
      is_connected_like(@mesh, is_relay, @is_candidate)
    }

    decreases (@is_served.count(flag => not flag), @stale_count())

    if best.gain == @gains[best.node] {
      proof neighbor_is_connected(@mesh, @is_candidate, is_relay, best.node)
      is_relay[best.node] = true
      @serve_around(best.node)
    } else {
      @add_offer(best.node)
    }
  }
}

fn Growth.serve_around(edit self, relay: Node) {
  proved require relay < @is_served.size
  claim every node in 0..@is_served.size {
    @is_served[node] == ((old @is_served)[node] or is_near(@mesh, node, relay))
  }

  claim @keeps_offers_of(old self)
  claim if (old @gains)[relay] > 0 {
    @is_served.count(flag => not flag) < (old @is_served).count(flag => not flag)
  }

  @serve(relay)
  for neighbor in @mesh.neighbors[relay] { @serve(neighbor) }
}

fn Growth.serve(edit self, node: Node) {
  proved require node < @is_served.size
  claim @is_served == (old @is_served).with_item_at(node, true)
  claim @keeps_offers_of(old self)

  if @is_served[node] { return }
  @is_served[node] = true
  @gains[node] -= 1
  for done, neighbor in @mesh.neighbors[node] {
    invariant every other in 0..@gains.size {
      @gains[other]
        == (old @gains)[other] - Int(other == node or @mesh.neighbors[node][..done].has(other))
    }

    @gains[neighbor] -= 1
  }

  prove every other, gain in @gains { gain == unserved_around(@mesh, @is_served, other) } by {
    one_fewer(@mesh.neighbors[other], old @is_served, node)
  }

  @add_offer(node)
}

fn Growth.add_offer(edit self, node: Node) {
  proved require @is_served.get(node) == true
  claim @is_served == old @is_served and @gains == old @gains
  claim @is_offered(node) and @stale_count() == (old self).stale_count()
  claim every offer in (old @offers).items() { @has_offer_for(offer.node) }

  if @is_candidate[node] and @gains[node] > 0 { @offers.push(@offer(node), is_better) }
}
