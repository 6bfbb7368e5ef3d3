// Drops the relays that a backbone can do without.
//
// A relay is spare if every node that it serves has another, and the relays beside it can reach
// each other without it. One that's needed stays needed as others go, so each is judged just once.

part proofs/prune

import ./cover { cover_of, drop, is_cover }
import ./halving { Halving, Turns, is_outside, last_turn, stays_ready }
import ./lemmas
import ./mesh { Mesh, Node, has_no_repeats }
import ./proof_terms {
  Gap, are_all_needed, are_components, are_needed_despite_fresher, is_gap, is_most_tired_first,
  is_needed, is_pruning_of, is_subset, with_fresher,
}
import ./rules { is_fresher, keeps_links_among, serves_all, serves_alone }

// Goes through the relays in `order`, and drops each one that's spare when its turn comes.
internal fn prune(mesh: Mesh, order: [Node], edit is_relay: List<Bool>) {
  require is_relay.size == mesh.node_count()
  proved require has_no_repeats(order) and every relay in order { relay < is_relay.size }
  claim is_pruning_of(mesh, is_relay, old is_relay)
  claim are_all_needed(mesh, is_relay, order)
  claim if is_most_tired_first(mesh, order) {
    are_needed_despite_fresher(mesh, old is_relay, is_relay, order)
  }

  var cover = cover_of(mesh, is_relay)
  doubtful = covered_twice(mesh, cover, order)
  spec settled = order.filter(relay => not doubtful.has(relay))

  prove if is_most_tired_first(mesh, order) { is_most_tired_first(mesh, doubtful) }
  if doubtful.is_empty() { return }

  var halving = Halving(mesh, doubtful)
  halving.merge_unlisted(is_relay)
  judge(edit halving, halving.all_turns(), edit is_relay, edit cover)
  proof lemmas.all_stay_needed(mesh, old is_relay, is_relay, settled)
  proof needed_from_the_start(mesh, old is_relay, is_relay, settled)
}

fn covered_twice(mesh: Mesh, cover: [Int], relays: [Node]) -> List<Node> {
  proved require cover.size == mesh.neighbors.size and every relay in relays { relay < cover.size }

  relays.filter(relay => is_covered_twice(mesh, cover, relay))
}

// Whether a relay and its neighbors would all be served without it.
fn is_covered_twice(mesh: Mesh, cover: [Int], relay: Node) -> Bool {
  require relay < cover.size == mesh.neighbors.size
  claim every is_relay: List<Bool> {
    if is_cover(mesh, is_relay, cover) and is_relay.get(relay) == true {
      result == not serves_alone(mesh, is_relay, relay)
    }
  }

  cover[relay] >= 2 and mesh.neighbors[relay].all(neighbor => cover[neighbor] >= 2)
}

// Drops the spare relays of a range, in order.
fn judge(edit halving: Halving, range: Turns, edit is_relay: List<Bool>, edit cover: List<Int>) {
  require range.from < range.to
  proved require halving.is_ready_for(range, is_relay) and is_cover(halving.mesh, is_relay, cover)
  spec mesh = (old halving).mesh
  spec relays = (old halving).relays_in(range)

  claim halving.is_back_to(old halving)
  claim is_pruning_of(mesh, is_relay, old is_relay) and is_cover(mesh, is_relay, cover)
  claim every node in 0..is_relay.size {
    if is_outside(old is_relay, halving.turns, range, node) { is_relay[node] }
  }

  claim are_all_needed(mesh, is_relay, relays)
  claim if is_most_tired_first(mesh, halving.relays) {
    are_needed_despite_fresher(mesh, old is_relay, is_relay, relays)
  }

  decreases range.to - range.from

  if range.to - range.from == 1 {
    proof last_turn(halving, range, is_relay)
    drop_if_spare(halving, halving.relays[range.from], edit is_relay, edit cover)
    proof needed_from_the_start(mesh, old is_relay, is_relay, relays)
    return
  }

  (early, late) = range.halves()
  spec first = halving.relays_in(early)
  spec second = halving.relays_in(late)
  checkpoint = halving.groups.checkpoint()

  halving.narrow(early, other: late, is_relay)
  judge(edit halving, early, edit is_relay, edit cover)
  halving.roll_back(checkpoint)
  spec halfway = is_relay
  proof stays_ready(old halving, halving, range, old is_relay, halfway)

  halving.narrow(late, other: early, is_relay)
  judge(edit halving, late, edit is_relay, edit cover)
  halving.roll_back(checkpoint)
  proof pruned_twice(mesh, old is_relay, halfway, is_relay)
  proof lemmas.all_stay_needed(mesh, halfway, is_relay, first)
  proof halves_are_needed(mesh, old is_relay, halfway, is_relay, first, second)
}

fn drop_if_spare(halving: Halving, relay: Node, edit is_relay: List<Bool>, edit cover: List<Int>) {
  proved require is_cover(halving.mesh, is_relay, cover)
  proved require relay < is_relay.size
  proved require halving.shows_without(relay, is_relay)
  claim is_pruning_of(halving.mesh, is_relay, old is_relay)
    and is_cover(halving.mesh, is_relay, cover)
  claim is_relay == (old is_relay).with_item_at(relay, is_relay[relay])
  claim if is_relay[relay] { is_needed(halving.mesh, is_relay, relay) }

  if not is_relay[relay] or not is_covered_twice(halving.mesh, cover, relay) { return }
  if halving.split_neighbors(relay, is_relay) is some((a, b)) {
    prove is_gap(halving.mesh, is_relay, relay, Gap { groups: halving.groups.leaders(), a, b })
    return
  }

  proof drop_is_harmless(halving.mesh, is_relay, relay, halving.groups.leaders())
  drop(halving.mesh, relay, edit is_relay, edit cover)
}
