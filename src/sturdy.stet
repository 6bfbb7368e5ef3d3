// Chooses relays that survive the loss of any one of them.
//
// The candidates are sturdy if they all relay, and sturdy relays stay so if more join them. So it's
// enough to start with them all and try dropping each just once. The order decides which stay.

import ./detours { is_bypassed }
import ./mesh { Mesh, Node }

// Goes through the candidates in `order`, and drops each one that's spare when its turn comes.
internal fn prune_sturdily(mesh: Mesh, is_candidate: [Bool], order: [Node]) -> List<Bool> {
  var is_relay = copy is_candidate
  for node in order {
    is_relay[node] = false
    is_spare =
      all_hear_enough(mesh, is_candidate, is_relay, node) and is_bypassed(mesh, node, edit is_relay)
    is_relay[node] = not is_spare
  }

  is_relay
}

// Whether a candidate that's just been dropped, and the non-relays beside it, hear enough relays.
fn all_hear_enough(mesh: Mesh, is_candidate: [Bool], is_relay: [Bool], dropped: Node) -> Bool {
  neighbors = mesh.neighbors[dropped]
  able_count = neighbors.count(node => is_candidate[node])

  // One relay is never enough for a neighbor, since the dropped node is a second that's able.
  (hears_two(mesh, is_relay, dropped)
      or (able_count == 1 and neighbors.any(node => is_relay[node])))
    and neighbors.all(node => is_relay[node] or hears_two(mesh, is_relay, node))
}

fn hears_two(mesh: Mesh, is_relay: [Bool], node: Node) -> Bool {
  neighbors = mesh.neighbors[node]
  first = neighbors.find_where(other => is_relay[other]) else return false
  neighbors[first + 1..].any(other => is_relay[other])
}
