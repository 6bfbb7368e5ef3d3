// Laws about the public calls, in terms of the lists that a user passes in and reads back. This
// file is only here for its proofs, and users can't import it.

import ./backbone { Backbone, Change, Mesh, Node, Rotation, Wear }

// A node that was barred or given no energy isn't chosen, and a node only ever uses a link that it
// was given.
pub fn select_by_energy(
  energy: [Int],
  links: [(Int, Int)],
  barred: [Int],
  sturdy: Bool,
) -> Backbone {
  claim if succeeds {
    every relay in result.relays() { not barred.has(relay) and energy[relay] > 0 }
  }

  claim if succeeds { uses_only(result, links) }

  Backbone(Mesh.with_energy(energy, links, barred), sturdy)
}

pub fn select_by_cost(costs: [Int], links: [(Int, Int)], barred: [Int], sturdy: Bool) -> Backbone {
  claim if succeeds {
    every relay in result.relays() { not barred.has(relay) }
  }

  claim if succeeds { uses_only(result, links) }

  Backbone(Mesh.with_costs(costs, links, barred), sturdy)
}

spec fn uses_only(backbone: Backbone, links: [(Int, Int)]) -> Bool {
  every node in 0..backbone.mesh.node_count() {
    if backbone.relay_of(node) is some(relay) and relay != node {
      backbone.is_relay(relay) and (links.has((node, relay)) or links.has((relay, node)))
    }
  }
}

// No round of a rotation uses a node that was barred, or one without the energy to last it.
pub fn last_round(take mesh: Mesh, rounds: Int, wear: Wear, sturdy: Bool) -> Backbone? {
  claim if succeeds and result is some(round) {
    round.mesh.neighbors == (old mesh).neighbors and every relay in round.relays() {
      not (old mesh).is_barred[relay]
        and ((old mesh).measure == :cost or round.mesh.levels[relay] >= wear.relaying)
    }
  }

  var rotation = Rotation(mesh, rounds, wear, sturdy), last: Backbone? = none
  while rotation.next() is some(round) { last = round }
  last
}

// No number of rounds or wear stops a caller's program. With energy, only a negative one is
// refused.
pub fn count_rounds(
  take mesh: Mesh,
  rounds: Int,
  relaying: Int,
  resting: Int,
  sturdy: Bool,
) -> Int {
  claim never panics except ["deep recursion"]
  claim if (old mesh).measure == :energy { succeeds == (min(rounds, min(relaying, resting)) >= 0) }
  claim if succeeds { result == rounds }

  var rotation = Rotation(mesh, rounds, Wear { relaying, resting }, sturdy), count = 0
  while rotation.next() is not none { count += 1 }
  count
}

// A node that's been barred doesn't relay, whatever else changes, until it's unbarred.
pub fn bar_then_change(edit backbone: Backbone, node: Int, batches: [List<Change>]) {
  require every batch in batches { not batch.has(:unbar(node)) }
  claim if succeeds {
    every relay in backbone.relays() { relay != node }
  }

  _ = backbone.mend([:bar(node)])
  for batch in batches {
    invariant backbone.mesh.is_barred.get(node) == true

    _ = backbone.mend(batch) catch _ { continue }
  }
}

// Whichever relay of a sturdy backbone dies, a non-relay that has another able neighbor on the
// backbone's side already knows a live relay to use.
pub fn relay_after_loss(backbone: Backbone, node: Node, lost: Node) -> Node? {
  require node < backbone.mesh.node_count() and not backbone.is_relay(node)
  claim if backbone.is_sturdy and has_able_neighbor(backbone, node, except: lost) {
    result is some(relay)
      and relay != lost
      and backbone.mesh.neighbors[node].has(relay)
      and backbone.is_relay(relay)
  }

  if backbone.relay_of(node) == lost { backbone.backup_of(node) } else { backbone.relay_of(node) }
}

spec fn has_able_neighbor(backbone: Backbone, node: Node, except: Node) -> Bool {
  node < backbone.mesh.node_count() and any other in backbone.mesh.neighbors[node] {
    other != except and backbone.mesh.can_relay(other) and backbone.relay_of(other) is not none
  }
}
