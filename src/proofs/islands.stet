// The terms and steps for the claims about choosing islands.

part of islands

// A piece's choice is one of its own islands, and it has one if any of the first `count` nodes is
// in it and can relay.
spec fn is_one_island_each(
  pieces: [Node],
  can_relay: [Bool],
  islands: [Node],
  best: [Node?],
  count: Int,
) -> Bool {
  pieces.size == can_relay.size == islands.size == best.size
    and (every piece in pieces { piece < pieces.size })
    and (every node in 0..pieces.size {
      if node < count and can_relay[node] { best[pieces[node]] is not none }
    })
    and every piece, found in best {
      if found is some(island) {
        any node in 0..pieces.size {
          can_relay[node] and pieces[node] == piece and islands[node] == island
        }
      }
    }
}

// The flags and labels are those of the mesh's islands.
spec fn are_island_labels(mesh: Mesh, can_relay: [Bool], islands: [Node]) -> Bool {
  are_components(mesh, can_relay, islands)
    and every node, flag in can_relay { flag == is_able(mesh, node) }
}

spec fn flags_the_best(
  pieces: [Node],
  can_relay: [Bool],
  islands: [Node],
  best: [Node?],
  is_candidate: [Bool],
) -> Bool {
  is_one_island_each(pieces, can_relay, islands, best, pieces.size)
    and is_candidate.size == pieces.size
    and every node, flag in is_candidate {
      flag == (can_relay[node] and best[pieces[node]] == islands[node])
    }
}

proof fn are_whole_islands(
  mesh: Mesh,
  pieces: [Node],
  can_relay: [Bool],
  islands: [Node],
  best: [Node?],
  is_candidate: [Bool],
) {
  require keeps_links(mesh, pieces), are_island_labels(mesh, can_relay, islands)
  require flags_the_best(pieces, can_relay, islands, best, is_candidate)
  claim are_islands(mesh, pieces, is_candidate)

  prove every groups: List<Node> {
    if keeps_links_among(mesh, is_candidate, groups) {
      keeps_backbones(pieces, is_candidate, groups)
    }
  } by {
    island_is_connected(mesh, pieces, can_relay, islands, best, is_candidate, groups)
  }
}

proof fn island_is_connected(
  mesh: Mesh,
  pieces: [Node],
  can_relay: [Bool],
  islands: [Node],
  best: [Node?],
  is_candidate: [Bool],
  groups: [Node],
) {
  require keeps_links(mesh, pieces), are_island_labels(mesh, can_relay, islands)
  require flags_the_best(pieces, can_relay, islands, best, is_candidate)
  require keeps_links_among(mesh, is_candidate, groups)
  claim keeps_backbones(pieces, is_candidate, groups)

  // Putting all the other nodes in one group makes a grouping of every island.
  extended = range_list(0, groups.size)
    .map(node => if is_candidate.get(node) == true { groups[node] } else { Node(0) })
  prove keeps_links_among(mesh, can_relay, extended)
  prove follows_labels(extended, islands)
}
