// Plans successive backbones, so that the wear of relaying is shared.

import ./mesh { Level, Mesh, Problem }
import ./requests { is_barred_under, worn }
import ./selection { Backbone }

// What one round takes from a node's energy, or adds to its cost. These and the number of rounds
// are plain Ints, so that a bad one is refused, where a narrower type would panic in the caller's
// code.
pub data Wear { relaying: Int, resting: Int = 0 }

// Yields a backbone for each round. The mesh in each has the levels at the start of that round.
pub type Rotation {
  // The mesh as the rounds so far have left it.
  pub readonly mesh: Mesh,
  wear: Wear,
  rounds_left: Int,
  is_sturdy: Bool,
}
  claim is_valid_plan(@mesh, @rounds_left, @wear)

// In a sturdy rotation, every round is a sturdy backbone.
//
// It's refused if the rounds or a wear is negative, or if a node's cost would outgrow an Int, given
// the larger wear in every round.
pub fn Rotation.new(take mesh: Mesh, rounds: Int, wear: Wear, sturdy: Bool = false) -> Rotation
    fails Problem {
  claim terminates
  claim succeeds == is_valid_plan(old mesh, rounds, wear)
  claim if succeeds {
    identical(result.mesh, old mesh)
      and result.wear == wear
      and result.rounds_left == rounds
      and result.is_sturdy == sturdy
  }

  if rounds < 0 { fail :negative_rounds(rounds) }
  if wear.relaying < 0 { fail :negative_wear(wear.relaying) }
  if wear.resting < 0 { fail :negative_wear(wear.resting) }

  most_wear = i128(rounds) * i128(max(wear.relaying, wear.resting))
  if mesh.measure == :cost {
    for node, cost in mesh.levels {
      if i128(cost) + most_wear > Int.max_value() { fail :cost_too_large(node) }
    }
  }

  Rotation { mesh, wear, rounds_left: rounds, is_sturdy: sturdy }
}

pub Rotation is Iterator {
  fn next(edit self) -> Backbone? {
    claim terminates
    claim (result is none) == (old @rounds_left == 0)
    claim @rounds_left == max(old @rounds_left - 1, 0) and @wear == old @wear
    claim @is_sturdy == old @is_sturdy
    claim match result {
      some(round) => is_barred_under(@wear.relaying, old @mesh, round.mesh)
        and is_worn_by(round, @wear, old @mesh, @mesh)
      none => identical(@mesh, old @mesh)
    }

    claim if result is some(round) { round.is_sturdy == @is_sturdy and round.rests_the_tired() }
    claim if result is some(round) { round.is_on_freshest_side() }

    if @rounds_left == 0 { return none }
    @rounds_left -= 1
    backbone = Backbone.resting_the_tired(@mesh_for_round(), @is_sturdy)
    spent: List<Level> = List.filled_by(@mesh.node_count(), node => if backbone.is_relay(node) {
      @wear.relaying
    } else {
      @wear.resting
    })

    @mesh.wear_down(spent)
    backbone
  }
}

// A relay that ran out of energy partway through a round would cut nodes off with no warning, so a
// node that can't last the round is barred from it.
fn Rotation.mesh_for_round(self) -> Mesh {
  var mesh = copy @mesh
  mesh.bar_if_energy_under(@wear.relaying)
  mesh
}

spec fn is_valid_plan(mesh: Mesh, rounds: Int, wear: Wear) -> Bool {
  rounds >= 0 and wear.relaying >= 0 and wear.resting >= 0 and has_room_for(mesh, rounds, wear)
}

// No cost could outgrow an Int in that many rounds.
spec fn has_room_for(mesh: Mesh, rounds: Int, wear: Wear) -> Bool {
  mesh.measure == :energy or every cost in mesh.levels {
    cost + rounds * max(wear.relaying, wear.resting) <= Int.max_value()
  }
}

// Each node is worn by what it did in the round, and nothing else has changed.
spec fn is_worn_by(round: Backbone, wear: Wear, before: Mesh, after: Mesh) -> Bool {
  after.measure == before.measure
    and after.neighbors == before.neighbors
    and after.is_barred == before.is_barred
    and round.mesh.levels.size == before.levels.size
    and every node, level in before.levels {
      spent = if round.is_relay(node) { wear.relaying } else { wear.resting }
      after.levels[node] == worn(before.measure, level, spent)
    }
}
