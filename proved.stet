// Laws about the public calls, in terms of the lists that a user passes in and reads back. This
// file is only here for its proofs, and users can't import it.

import ./backbone { Backbone, Change, Mesh, Rotation, Wear }

// A node that was barred or given no energy isn't chosen, and a node only ever uses a link that it
// was given.
pub fn select_by_energy(energy: [Int], links: [(Int, Int)], barred: [Int]) -> Backbone {
  claim if succeeds {
    every relay in result.relays() { not barred.has(relay) and energy[relay] > 0 }
  }

  claim if succeeds { uses_only(result, links) }

  Backbone(Mesh.with_energy(energy, links, barred))
}

pub fn select_by_cost(costs: [Int], links: [(Int, Int)], barred: [Int]) -> Backbone {
  claim if succeeds {
    every relay in result.relays() { not barred.has(relay) }
  }

  claim if succeeds { uses_only(result, links) }

  Backbone(Mesh.with_costs(costs, links, barred))
}

spec fn uses_only(backbone: Backbone, links: [(Int, Int)]) -> Bool {
  every node in 0..backbone.mesh.node_count() {
    if backbone.relay_of(node) is some(relay) and relay != node {
      backbone.is_relay(relay) and (links.has((node, relay)) or links.has((relay, node)))
    }
  }
}

// No round of a rotation uses a node that was barred, or one without the energy to last it.
pub fn last_round(take mesh: Mesh, rounds: Size, wear: Wear) -> Backbone? {
  claim if succeeds and result is some(round) {
    round.mesh.neighbors == (old mesh).neighbors and every relay in round.relays() {
      not (old mesh).is_barred[relay]
        and ((old mesh).measure == :cost or round.mesh.levels[relay] >= wear.relaying)
    }
  }

  var rotation = Rotation(mesh, rounds, wear), last: Backbone? = none
  while rotation.next() is some(round) { last = round }
  last
}

// A node that's been barred doesn't relay, whatever else changes, until it's unbarred.
pub fn bar_then_change(edit backbone: Backbone, node: Int, batches: [List<Change>]) {
  require every batch in batches { not batch.has(:unbar(node)) }
  claim if succeeds {
    every relay in backbone.relays() { relay != node }
  }

  _ = backbone.mend([:bar(node)])
  for batch in batches {
    invariant backbone.mesh.is_barred.get(node) == true

    _ = backbone.mend(batch) catch _ { continue }
  }
}
