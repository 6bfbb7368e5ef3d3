// Decides where each piece of a mesh has its backbone.
//
// A side is a largest connected group of nodes that can all relay. Without barred nodes, each piece
// of the mesh is one side. With them it may have several, and its relays have to be on just one,
// since they're connected. The nodes of the chosen sides are the candidates.

part proofs/sides

import ./lemmas
import ./mesh { Mesh, Node }
import ./proof_terms { are_components, is_subset }
import ./rules {
  are_all_able, are_labels_low, are_pieces, are_relays_connected, are_sides, follows_labels,
  is_able, is_fresher, is_on_freshest_side, is_served, keeps_backbones, keeps_links,
  keeps_links_among, served_in, serves_all, serves_its_best, strands_fewest,
}

// Labels each node with the lowest node that it can reach through members alone. A node that isn't
// a member is its own label.
internal fn components(mesh: Mesh, is_member: [Bool]) -> List<Node> {
  require is_member.size == mesh.node_count()
  claim are_components(mesh, is_member, result) and are_labels_low(result)

  var labels: List<Node> = List.filled_by(mesh.node_count(), node => node)
  var is_seen = List.filled(mesh.node_count(), false)
  for start in 0..mesh.node_count() {
    if is_seen[start] or not is_member[start] { continue }
    flood(mesh, is_member, start, edit is_seen, edit labels)
  }

  labels
}

// Gives the start's label to every member that it can reach, and marks them as seen.
fn flood(
  mesh: Mesh,
  is_member: [Bool],
  start: Node,
  edit is_seen: List<Bool>,
  edit labels: List<Node>,
) {
  proved require is_labeled_so_far(mesh, is_member, is_seen, labels, pending: [])
  proved require start < labels.size and is_member[start] and not is_seen[start]
  proved require are_labels_low(labels)
    and every node in 0..start { is_seen[node] or not is_member[node] }
  claim are_labels_low(labels)
  claim is_labeled_so_far(mesh, is_member, is_seen, labels, pending: [])
  claim is_seen[start] and is_subset(old is_seen, is_seen)

  is_seen[start] = true
  var pending: List<Node> = [start]
  while pending.pop() is some(node) {
    decreases is_seen.count(flag => not flag) + pending.size

    spec left = is_seen.count(flag => not flag) + pending.size
    for at, neighbor in mesh.neighbors[node] {
      invariant is_labeled_so_far(mesh, is_member, is_seen, labels, pending + [node])
      invariant is_seen.count(flag => not flag) + pending.size == left
      invariant is_seen[node] and labels[node] == start
      invariant every other in pending { is_seen[other] and labels[other] == start }
      invariant every other in mesh.neighbors[node][..at] { is_seen[other] or not is_member[other] }

      if is_seen[neighbor] or not is_member[neighbor] { continue }
      is_seen[neighbor] = true
      labels[neighbor] = start
      pending.push(neighbor)
    }
  }
}

// Labels each node with the lowest node in its piece of the mesh.
internal fn piece_labels(mesh: Mesh) -> List<Node> {
  claim are_pieces(mesh, result) and are_labels_low(result)

  components(mesh, List.filled(mesh.node_count(), true))
}

// Sides are compared by these fields in turn. The middle two keep a repair from moving the backbone
// for nothing.
data Merit {
  // How many nodes are on the side or beside it.
  served: Int,
  // How many of its own nodes were relays, and how many had service.
  old_relays: Int,
  had_service: Int,
  // How fresh its most tired node is.
  freshness: Int,
}

Merit is Ordered

// Flags the nodes that relays may be chosen from: in each piece, the side with the most merit.
internal fn candidates(
  mesh: Mesh,
  pieces: [Node],
  was_relay: [Bool],
  had_service: [Bool],
) -> List<Bool> {
  proved require was_relay.size == had_service.size == mesh.neighbors.size
  proved require are_pieces(mesh, pieces)
  claim are_sides(mesh, pieces, result) and strands_fewest(mesh, pieces, result)
  claim if serves_its_best(mesh, pieces, was_relay) {
    is_subset(was_relay, result) and serves_all(mesh, was_relay, result)
  }

  claim if not was_relay.has(true) and not had_service.has(true) {
    is_on_freshest_side(mesh, pieces, result)
  }

  can_relay = List.filled_by(mesh.node_count(), node => mesh.can_relay(node))
  sides = components(mesh, can_relay)
  merits = merits_of(mesh, can_relay, sides, was_relay, had_service)
  best = best_sides(pieces, can_relay, sides, merits)
  is_candidate =
    List.filled_by(mesh.node_count(), node => can_relay[node] and best[pieces[node]] == sides[node])

  proof are_whole_sides(mesh, pieces, can_relay, sides, best, is_candidate)
  proof best_strand_fewest(mesh, pieces, can_relay, sides, best, is_candidate, merits)
  proof good_relays_stay(mesh, pieces, can_relay, sides, best, is_candidate, merits, was_relay)
  proof best_are_freshest(mesh, pieces, can_relay, sides, best, is_candidate, merits)
  is_candidate
}

// For each side's label, that side's merit.
fn merits_of(
  mesh: Mesh,
  can_relay: [Bool],
  sides: [Node],
  was_relay: [Bool],
  had_service: [Bool],
) -> List<Merit> {
  proved require are_side_labels(mesh, can_relay, sides)
  proved require was_relay.size == had_service.size == sides.size
  proved require every side in sides { side < sides.size }
  claim counts_the_served(mesh, can_relay, sides, result)
  claim shows_old_relays(can_relay, sides, was_relay, result, sides.size)
  claim is_least_freshness(mesh, can_relay, sides, result, sides.size)
  claim if not was_relay.has(true) and not had_service.has(true) { have_no_past(result) }

  var merits = served_counts(mesh, can_relay, sides)
    .map(served => Merit { served, old_relays: 0, had_service: 0, freshness: Int.max_value() })
  for node, side in sides {
    invariant every merit in merits { 0 <= merit.had_service <= node }
    invariant if not was_relay.has(true) and not had_service.has(true) { have_no_past(merits) }

    if not can_relay[node] { continue }
    edit merit = merits[side]
    merit.old_relays += Int(was_relay[node])
    merit.had_service += Int(had_service[node])
    merit.freshness = min(merit.freshness, -mesh.tiredness(node))
  }

  merits
}

// For each piece's label, the label of its side with the most merit, and of equals the lowest.
fn best_sides(pieces: [Node], can_relay: [Bool], sides: [Node], merits: [Merit]) -> List<Node?> {
  proved require pieces.size == can_relay.size == sides.size == merits.size
  proved require every piece in pieces { piece < pieces.size }
  proved require every side in sides { side < sides.size }
  claim is_one_side_each(pieces, can_relay, sides, result, pieces.size)
  claim have_most_merit(pieces, can_relay, sides, result, merits, pieces.size)

  var best: List<Node?> = List.filled(pieces.size, none)
  for node, side in sides {
    if not can_relay[node] { continue }
    if best[pieces[node]] is some(rival) and merits[side] <= merits[rival] { continue }
    best[pieces[node]] = side
  }

  best
}

// For each side's label, the number of nodes that are on that side or beside it.
fn served_counts(mesh: Mesh, can_relay: [Bool], sides: [Node]) -> List<Int> {
  proved require are_side_labels(mesh, can_relay, sides)
  claim are_served_counts(mesh, can_relay, sides, result, can_relay.size)

  var counts = List.filled(mesh.node_count(), 0)
  var last_counted: List<Node?> = List.filled(mesh.node_count(), none)
  for node, neighbors in mesh.neighbors {
    // The counts are right for the nodes so far, and none of those still to come has been counted.
    invariant are_served_counts(mesh, can_relay, sides, counts, node)
    invariant every found in last_counted { (found else -1) < node }

    if can_relay[node] {
      counts[sides[node]] += 1
      continue
    }

    spec before = counts
    for at, neighbor in neighbors {
      invariant every side in 0..counts.size {
        counts[side] == before[side] + Int(last_counted[side] == node)
          and (last_counted[side] == node)
            == any other in neighbors[..at] { can_relay[other] and sides[other] == side }
      }

      side = sides[neighbor]
      if can_relay[neighbor] and last_counted[side] != node {
        last_counted[side] = node
        counts[side] += 1
      }
    }
  }

  counts
}

// What's true of the labels partway through a search. Each node is connected to its label, and one
// that's been seen shares it with the members beside it, apart from those that are still to be seen
// from a pending node.
spec fn is_labeled_so_far(
  mesh: Mesh,
  is_member: [Bool],
  is_seen: [Bool],
  labels: [Node],
  pending: [Node],
) -> Bool {
  labels.size == mesh.neighbors.size
    and is_member.size == labels.size
    and is_subset(is_seen, is_member)
    and (every node in pending { node < labels.size })
    and (every node in 0..labels.size { is_seen[node] or labels[node] == node })
    and (every a in 0..labels.size {
      every b in mesh.neighbors[a] {
        if is_seen[a] and is_member[b] {
          if is_seen[b] { labels[a] == labels[b] } else { pending.has(a) }
        }
      }
    })
    and every groups: List<Node> {
      if keeps_links_among(mesh, is_member, groups) { follows_labels(groups, labels) }
    }
}
