// The terms and steps for the claims about choosing islands.

part of islands

// A piece's choice is one of its own islands, and it has one if any of the first `count` nodes is
// in it and can relay.
spec fn is_one_island_each(
  pieces: [Node],
  can_relay: [Bool],
  islands: [Node],
  best: [Node?],
  count: Int,
) -> Bool {
  pieces.size == can_relay.size == islands.size == best.size
    and (every piece in pieces { piece < pieces.size })
    and (every node in 0..pieces.size {
      if node < count and can_relay[node] { best[pieces[node]] is not none }
    })
    and every piece, found in best {
      if found is some(island) {
        any node in 0..pieces.size {
          can_relay[node] and pieces[node] == piece and islands[node] == island
        }
      }
    }
}

// The flags and labels are those of the mesh's islands.
spec fn are_island_labels(mesh: Mesh, can_relay: [Bool], islands: [Node]) -> Bool {
  are_components(mesh, can_relay, islands)
    and every node, flag in can_relay { flag == is_able(mesh, node) }
}

spec fn flags_the_best(
  pieces: [Node],
  can_relay: [Bool],
  islands: [Node],
  best: [Node?],
  is_candidate: [Bool],
) -> Bool {
  is_one_island_each(pieces, can_relay, islands, best, pieces.size)
    and is_candidate.size == pieces.size
    and every node, flag in is_candidate {
      flag == (can_relay[node] and best[pieces[node]] == islands[node])
    }
}

proof fn are_whole_islands(
  mesh: Mesh,
  pieces: [Node],
  can_relay: [Bool],
  islands: [Node],
  best: [Node?],
  is_candidate: [Bool],
) {
  require keeps_links(mesh, pieces), are_island_labels(mesh, can_relay, islands)
  require flags_the_best(pieces, can_relay, islands, best, is_candidate)
  claim are_islands(mesh, pieces, is_candidate)

  prove every groups: List<Node> {
    if keeps_links_among(mesh, is_candidate, groups) {
      keeps_backbones(pieces, is_candidate, groups)
    }
  } by {
    island_is_connected(mesh, pieces, can_relay, islands, best, is_candidate, groups)
  }
}

proof fn island_is_connected(
  mesh: Mesh,
  pieces: [Node],
  can_relay: [Bool],
  islands: [Node],
  best: [Node?],
  is_candidate: [Bool],
  groups: [Node],
) {
  require keeps_links(mesh, pieces), are_island_labels(mesh, can_relay, islands)
  require flags_the_best(pieces, can_relay, islands, best, is_candidate)
  require keeps_links_among(mesh, is_candidate, groups)
  claim keeps_backbones(pieces, is_candidate, groups)

  // Putting all the other nodes in one group makes a grouping of every island.
  extended = range_list(0, groups.size)
    .map(node => if is_candidate.get(node) == true { groups[node] } else { Node(0) })
  prove keeps_links_among(mesh, can_relay, extended)
  prove follows_labels(extended, islands)
}

spec fn is_on(can_relay: [Bool], islands: [Node], island: Int, node: Int) -> Bool {
  can_relay.get(node) == true and islands.get(node) is some(label) and label == island
}

spec fn is_on_or_beside(
  mesh: Mesh,
  can_relay: [Bool],
  islands: [Node],
  island: Int,
  node: Int,
) -> Bool {
  0 <= node < mesh.neighbors.size
    and (is_on(can_relay, islands, island, node)
      or any other in mesh.neighbors[node] { is_on(can_relay, islands, island, other) })
}

// For each island, how many of the first `count` nodes it would serve.
spec fn are_served_counts(
  mesh: Mesh,
  can_relay: [Bool],
  islands: [Node],
  served: [Int],
  count: Int,
) -> Bool {
  served.size == mesh.neighbors.size and every island in 0..served.size {
    served[island]
      == range_list(0, count).count(node => is_on_or_beside(mesh, can_relay, islands, island, node))
  }
}

spec fn is_as_good(served: [Int], relay_counts: [Int], best: Node?, island: Node) -> Bool {
  chosen = best else return false
  chosen < served.size
    and island < served.size
    and served.size == relay_counts.size
    and served[chosen] >= served[island]
    and (served[chosen] > served[island] or relay_counts[chosen] >= relay_counts[island])
}

// Connected relays are all on one island in each piece, so they serve no more than it would.
proof fn serve_no_more_than_island(
  mesh: Mesh,
  pieces: [Node],
  can_relay: [Bool],
  islands: [Node],
  served: [Int],
  rivals: [Bool],
  rival: Node,
) {
  require keeps_links(mesh, pieces), are_island_labels(mesh, can_relay, islands)
  require are_served_counts(mesh, can_relay, islands, served, pieces.size)
  require are_all_able(mesh, rivals),
    are_relays_connected(mesh, pieces, rivals),
    rivals.get(rival) == true
  claim keeps_backbones(pieces, rivals, islands) and islands[rival] < served.size
  claim served_in(mesh, pieces, rivals, pieces[rival]) <= served[islands[rival]]

  prove every node in 0..pieces.size {
    if pieces[node] == pieces[rival] and is_served(mesh, rivals, node) {
      is_on_or_beside(mesh, can_relay, islands, islands[rival], node)
    }
  }
}

proof fn candidates_serve_as_counted(
  mesh: Mesh,
  pieces: [Node],
  can_relay: [Bool],
  islands: [Node],
  best: [Node?],
  is_candidate: [Bool],
  served: [Int],
  piece: Node,
  island: Node,
) {
  require keeps_links(mesh, pieces), are_island_labels(mesh, can_relay, islands)
  require flags_the_best(pieces, can_relay, islands, best, is_candidate)
  require are_served_counts(mesh, can_relay, islands, served, pieces.size)
  require piece < best.size, best[piece] == island, island < served.size
  claim served[island] <= served_in(mesh, pieces, is_candidate, piece)

  prove keeps_links_among(mesh, can_relay, pieces)
  prove every node in 0..pieces.size {
    if is_on_or_beside(mesh, can_relay, islands, island, node) {
      pieces[node] == piece and is_served(mesh, is_candidate, node)
    }
  }
}

proof fn best_strand_fewest(
  mesh: Mesh,
  pieces: [Node],
  can_relay: [Bool],
  islands: [Node],
  best: [Node?],
  is_candidate: [Bool],
  served: [Int],
  relay_counts: [Int],
) {
  require keeps_links(mesh, pieces), are_island_labels(mesh, can_relay, islands)
  require flags_the_best(pieces, can_relay, islands, best, is_candidate)
  require are_served_counts(mesh, can_relay, islands, served, pieces.size)
  require every node in 0..pieces.size {
    if can_relay[node] {
      is_as_good(served, relay_counts, best[pieces[node]], islands[node])
    }
  }

  claim strands_fewest(mesh, pieces, is_candidate)

  prove every rivals: List<Bool> {
    if are_all_able(mesh, rivals) and are_relays_connected(mesh, pieces, rivals) {
      every piece in pieces {
        served_in(mesh, pieces, rivals, piece) <= served_in(mesh, pieces, is_candidate, piece)
      }
    }
  } by {
    prove every rival in 0..pieces.size {
      if rivals[rival] {
        served_in(mesh, pieces, rivals, pieces[rival])
          <= served_in(mesh, pieces, is_candidate, pieces[rival])
      }
    } by {
      serve_no_more_than_island(mesh, pieces, can_relay, islands, served, rivals, rival)
      candidates_serve_as_counted(
        mesh,
        pieces,
        can_relay,
        islands,
        best,
        is_candidate,
        served,
        pieces[rival],
        best[pieces[rival]] else 0,
      )
    }

    lemmas.none_served_without_relays(mesh, pieces, rivals)
  }
}

// An island's count is above 0 just if one of the first `count` nodes is on it and flagged.
spec fn shows_who_has_flags(islands: [Node], flags: [Bool], counts: [Int], count: Int) -> Bool {
  counts.size == islands.size and every island in 0..counts.size {
    0 <= counts[island] <= count
      and (counts[island] > 0) == any node in 0..count { is_on(flags, islands, island, node) }
  }
}

// Relays that meet the rules are on an island that serves as many as any, and no other island in
// its piece has a relay, so it wins the tie.
proof fn good_relays_stay(
  mesh: Mesh,
  pieces: [Node],
  can_relay: [Bool],
  islands: [Node],
  best: [Node?],
  is_candidate: [Bool],
  served: [Int],
  relay_counts: [Int],
  is_relay: [Bool],
) {
  require keeps_links(mesh, pieces), are_island_labels(mesh, can_relay, islands)
  require flags_the_best(pieces, can_relay, islands, best, is_candidate),
    are_islands(mesh, pieces, is_candidate)
  require are_served_counts(mesh, can_relay, islands, served, pieces.size)
  require shows_who_has_flags(islands, is_relay, relay_counts, islands.size)
  require every node in 0..pieces.size {
    if can_relay[node] {
      is_as_good(served, relay_counts, best[pieces[node]], islands[node])
    }
  }

  claim if serves_its_best(mesh, pieces, is_relay) {
    is_subset(is_relay, is_candidate) and serves_all(mesh, is_relay, is_candidate)
  }

  if not serves_its_best(mesh, pieces, is_relay) { return }

  prove follows_labels(pieces, islands)
  prove every relay in 0..pieces.size {
    if is_relay[relay] { is_candidate[relay] }
  } by {
    chosen = best[pieces[relay]] else 0
    serve_no_more_than_island(mesh, pieces, can_relay, islands, served, is_relay, relay)
    candidates_serve_as_counted(
      mesh,
      pieces,
      can_relay,
      islands,
      best,
      is_candidate,
      served,
      pieces[relay],
      chosen,
    )
  }

  prove every node in 0..pieces.size {
    if is_served(mesh, is_candidate, node) { is_served(mesh, is_relay, node) }
  } by {
    lemmas.as_many_are_the_same(mesh, pieces, is_relay, is_candidate, node)
  }
}

// An island's freshness is that of its most tired node among the first `count`, if it has any.
spec fn is_least_freshness(
  mesh: Mesh,
  can_relay: [Bool],
  islands: [Node],
  freshness: [Int],
  count: Int,
) -> Bool {
  count <= islands.size
    and freshness.size == islands.size == mesh.levels.size
    and every island, least in freshness {
      (every node in 0..count {
        if is_on(can_relay, islands, island, node) { least <= -mesh.tiredness(node) }
      })
        and (least == Int.max_value() or any node in 0..count {
          is_on(can_relay, islands, island, node) and least == -mesh.tiredness(node)
        })
    }
}

// Each piece's choice serves the most, and is the freshest of the islands that do.
spec fn are_freshest(
  pieces: [Node],
  can_relay: [Bool],
  islands: [Node],
  best: [Node?],
  served: [Int],
  freshness: [Int],
) -> Bool {
  pieces.size == can_relay.size == islands.size and every node, piece in pieces {
    if can_relay[node] {
      piece < best.size and is_as_good(served, freshness, best[piece], islands[node])
    }
  }
}

// A rival side that serves as many is a whole island that tied with the chosen one, so it has that
// island's most tired node.
proof fn best_are_freshest(
  mesh: Mesh,
  pieces: [Node],
  can_relay: [Bool],
  islands: [Node],
  best: [Node?],
  is_candidate: [Bool],
  served: [Int],
  freshness: [Int],
) {
  require keeps_links(mesh, pieces), are_island_labels(mesh, can_relay, islands)
  require flags_the_best(pieces, can_relay, islands, best, is_candidate)
  require are_served_counts(mesh, can_relay, islands, served, pieces.size)
  require is_least_freshness(mesh, can_relay, islands, freshness, pieces.size)
  claim if are_freshest(pieces, can_relay, islands, best, served, freshness) {
    is_on_freshest_side(mesh, pieces, is_candidate)
  }

  if not are_freshest(pieces, can_relay, islands, best, served, freshness) { return }
  prove follows_labels(pieces, islands)
  prove every rivals: List<Bool> {
    every node, piece in pieces {
      if are_islands(mesh, pieces, rivals)
          and served_in(mesh, pieces, rivals, piece) >= served_in(mesh, pieces, is_candidate, piece)
          and is_candidate[node] {
        any rival in 0..pieces.size {
          rivals[rival] and pieces[rival] == piece and not is_fresher(mesh, rival, node)
        }
      }
    }
  } by {
    rival = range_list(0, pieces.size)
        .first_where(other => rivals[other] and pieces[other] == piece)
      else 0
    prove rivals[rival] and pieces[rival] == piece
    serve_no_more_than_island(mesh, pieces, can_relay, islands, served, rivals, rival)
    candidates_serve_as_counted(
      mesh,
      pieces,
      can_relay,
      islands,
      best,
      is_candidate,
      served,
      piece,
      islands[node],
    )
    prove freshness[islands[rival]] <= freshness[islands[node]]
    sides = rivals.map(flag => if flag { Node(1) } else { Node(0) })
    prove keeps_links_among(mesh, can_relay, sides)
    prove follows_labels(sides, islands)
  }
}
