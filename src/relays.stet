// Works out which nodes relay. It picks a side of each piece, and then the method in plain.stet or
// sturdy.stet that suits the job.

import ./lemmas
import ./mesh { Mesh, Node }
import ./plain { few_relays, least_tired_relays, mended_relays }
import ./proof_terms { serves_all_it_can }
import ./rules { are_pieces, is_on_freshest_side }
import ./sides { candidates }
import ./sturdy {
  few_sturdy_relays, just_sturdy_are_pruned, least_tired_sturdy_relays, mended_sturdy_relays,
  sturdy_rules_hold,
}
import ./sturdy_rules { rests_the_tired_as, would_do }

// A selection aims for few relays, and a round of a rotation for the least tired.
internal type Aim = few | least_tired

// Relays that keep all the rules, with no old ones to go by.
internal fn fresh_relays(mesh: Mesh, pieces: [Node], aim: Aim, is_sturdy: Bool) -> List<Bool> {
  proved require are_pieces(mesh, pieces)
  claim would_do(mesh, pieces, result, is_sturdy) and serves_all_it_can(mesh, pieces, result)
  claim is_on_freshest_side(mesh, pieces, result)
  claim if aim == :least_tired { rests_the_tired_as(mesh, pieces, result, is_sturdy) }

  nobody = List.filled(mesh.node_count(), false)
  is_candidate = candidates(mesh, pieces, was_relay: nobody, had_service: nobody)
  is_relay = match aim {
    :few if is_sturdy => few_sturdy_relays(mesh, is_candidate)
    :few => few_relays(mesh, is_candidate)
    :least_tired if is_sturdy => least_tired_sturdy_relays(mesh, is_candidate)
    :least_tired => least_tired_relays(mesh, is_candidate)
  }

  proof sturdy_rules_hold(mesh, pieces, is_candidate, is_relay)
  proof lemmas.rules_hold(mesh, pieces, is_candidate, is_relay)
  proof lemmas.side_stays_freshest(mesh, pieces, is_candidate, is_relay)
  proof lemmas.the_tired_rest(mesh, pieces, is_candidate, is_relay)
  is_relay
}

// Relays that keep all the rules, made from old ones that may not.
internal fn repaired_relays(
  mesh: Mesh,
  pieces: [Node],
  was_relay: [Bool],
  had_service: [Bool],
  altered: [Node],
  is_sturdy: Bool,
) -> List<Bool> {
  proved require was_relay.size == had_service.size == mesh.neighbors.size
  proved require are_pieces(mesh, pieces) and every node in altered { node < was_relay.size }
  claim would_do(mesh, pieces, result, is_sturdy) and serves_all_it_can(mesh, pieces, result)
  claim if would_do(mesh, pieces, was_relay, is_sturdy) { result == was_relay }

  is_candidate = candidates(mesh, pieces, was_relay, had_service)
  is_relay = if is_sturdy {
    mended_sturdy_relays(mesh, is_candidate, was_relay, had_service, altered)
  } else {
    mended_relays(mesh, is_candidate, was_relay, altered)
  }

  proof just_sturdy_are_pruned(mesh, pieces, is_candidate, was_relay)
  proof sturdy_rules_hold(mesh, pieces, is_candidate, is_relay)
  proof lemmas.rules_hold(mesh, pieces, is_candidate, is_relay)
  is_relay
}
