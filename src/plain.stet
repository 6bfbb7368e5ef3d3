// Chooses the relays of a plain backbone. sturdy.stet has the same three methods for a sturdy one.

import ./grow { grow }
import ./hops { hops_from, nearest_first }
import ./join { join }
import ./mesh { Mesh, Node, flagged_nodes }
import ./proof_terms { is_backbone_of, is_most_tired_first, is_pruned_tired_first, is_subset }
import ./prune { prune }
import ./rules { keeps_links, meets_the_rules, serves_all }

internal fn few_relays(mesh: Mesh, is_candidate: [Bool]) -> List<Bool> {
  require is_candidate.size == mesh.node_count()
  claim is_backbone_of(mesh, result, is_candidate)

  var is_relay = List.filled(mesh.node_count(), false)
  grow(mesh, is_candidate, edit is_relay)
  prune(mesh, mesh.least_fit_first(flagged_nodes(is_relay)), edit is_relay)
  is_relay
}

// Starts with every candidate as a relay, and rests each one that it can, most tired first. Among
// equals, those of a small backbone are judged last, which tends to leave fewer.
internal fn least_tired_relays(mesh: Mesh, is_candidate: [Bool]) -> List<Bool> {
  proved require is_candidate.size == mesh.neighbors.size
  claim is_backbone_of(mesh, result, is_candidate)
    and is_pruned_tired_first(mesh, is_candidate, result)

  is_favored = few_relays(mesh, is_candidate)
  var order = flagged_nodes(is_candidate)
  order.sort_by(node => mesh.fitness(node, is_favored[node]))
  prove is_most_tired_first(mesh, order)
  var is_relay = copy is_candidate
  prune(mesh, order, edit is_relay)
  is_relay
}

// Keeps the old relays that it can, grows and joins them, and prunes what that makes spare.
internal fn mended_relays(
  mesh: Mesh,
  is_candidate: [Bool],
  was_relay: [Bool],
  altered: [Node],
) -> List<Bool> {
  proved require was_relay.size == is_candidate.size
    and every node in altered { node < was_relay.size }
  require is_candidate.size == mesh.node_count()
  claim is_backbone_of(mesh, result, is_candidate)
  claim if is_subset(was_relay, is_candidate) and serves_all(mesh, was_relay, is_candidate) {
    every pieces: List<Node> {
      if keeps_links(mesh, pieces) and meets_the_rules(mesh, pieces, was_relay) {
        result == was_relay
      }
    }
  }

  var is_relay = List.filled_by(mesh.node_count(), node => was_relay[node] and is_candidate[node])
  prove if is_subset(was_relay, is_candidate) { is_relay == was_relay }
  grow(mesh, is_candidate, edit is_relay)
  hops = hops_from(mesh, altered)
  join(mesh, is_candidate, hops, edit is_relay)

  // The new relays are judged first, so that one only stays if the old ones can't do its work.
  // Where a new link or relay closes a loop, any of several old ones could go, so the nearest are
  // next.
  added = mesh.nodes_where(node => is_relay[node] and not was_relay[node])
  kept = mesh.nodes_where(node => is_relay[node] and was_relay[node])
  order = mesh.least_fit_first(added) + nearest_first(mesh, hops, kept)
  prove every node in 0..is_relay.size { not is_relay[node] or order.has(node) }
  prune(mesh, order, edit is_relay)
  is_relay
}
