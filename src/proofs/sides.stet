// The terms and steps for the claims about choosing sides.

part of sides

// A piece's choice is one of its own sides, and it has one if any of the first `count` nodes is
// in it and can relay.
spec fn is_one_side_each(
  pieces: [Node],
  can_relay: [Bool],
  sides: [Node],
  best: [Node?],
  count: Int,
) -> Bool {
  pieces.size == can_relay.size == sides.size == best.size
    and (every piece in pieces { piece < pieces.size })
    and (every node in 0..pieces.size {
      if node < count and can_relay[node] { best[pieces[node]] is not none }
    })
    and every piece, found in best {
      if found is some(side) {
        any node in 0..pieces.size {
          can_relay[node] and pieces[node] == piece and sides[node] == side
        }
      }
    }
}

// The flags and labels are those of the mesh's sides.
spec fn are_side_labels(mesh: Mesh, can_relay: [Bool], sides: [Node]) -> Bool {
  are_components(mesh, can_relay, sides)
    and every node, flag in can_relay { flag == is_able(mesh, node) }
}

spec fn flags_the_best(
  pieces: [Node],
  can_relay: [Bool],
  sides: [Node],
  best: [Node?],
  is_candidate: [Bool],
) -> Bool {
  is_one_side_each(pieces, can_relay, sides, best, pieces.size)
    and is_candidate.size == pieces.size
    and every node, flag in is_candidate {
      flag == (can_relay[node] and best[pieces[node]] == sides[node])
    }
}

proof fn are_whole_sides(
  mesh: Mesh,
  pieces: [Node],
  can_relay: [Bool],
  sides: [Node],
  best: [Node?],
  is_candidate: [Bool],
) {
  require keeps_links(mesh, pieces), are_side_labels(mesh, can_relay, sides)
  require flags_the_best(pieces, can_relay, sides, best, is_candidate)
  claim are_sides(mesh, pieces, is_candidate)

  prove every groups: List<Node> {
    if keeps_links_among(mesh, is_candidate, groups) {
      keeps_backbones(pieces, is_candidate, groups)
    }
  } by {
    side_is_connected(mesh, pieces, can_relay, sides, best, is_candidate, groups)
  }
}

proof fn side_is_connected(
  mesh: Mesh,
  pieces: [Node],
  can_relay: [Bool],
  sides: [Node],
  best: [Node?],
  is_candidate: [Bool],
  groups: [Node],
) {
  require keeps_links(mesh, pieces), are_side_labels(mesh, can_relay, sides)
  require flags_the_best(pieces, can_relay, sides, best, is_candidate)
  require keeps_links_among(mesh, is_candidate, groups)
  claim keeps_backbones(pieces, is_candidate, groups)

  // Putting all the other nodes in one group makes a grouping of every side.
  extended = range_list(0, groups.size)
    .map(node => if is_candidate.get(node) == true { groups[node] } else { Node(0) })
  prove keeps_links_among(mesh, can_relay, extended)
  prove follows_labels(extended, sides)
}

spec fn is_on(can_relay: [Bool], sides: [Node], side: Int, node: Int) -> Bool {
  can_relay.get(node) == true and sides.get(node) is some(label) and label == side
}

spec fn is_on_or_beside(
  mesh: Mesh,
  can_relay: [Bool],
  sides: [Node],
  side: Int,
  node: Int,
) -> Bool {
  0 <= node < mesh.neighbors.size
    and (is_on(can_relay, sides, side, node)
      or any other in mesh.neighbors[node] { is_on(can_relay, sides, side, other) })
}

// For each side, how many of the first `count` nodes it would serve.
spec fn are_served_counts(
  mesh: Mesh,
  can_relay: [Bool],
  sides: [Node],
  served: [Int],
  count: Int,
) -> Bool {
  served.size == mesh.neighbors.size and every side in 0..served.size {
    served[side]
      == range_list(0, count).count(node => is_on_or_beside(mesh, can_relay, sides, side, node))
  }
}

spec fn is_as_good(served: [Int], relay_counts: [Int], best: Node?, side: Node) -> Bool {
  chosen = best else return false
  chosen < served.size
    and side < served.size
    and served.size == relay_counts.size
    and served[chosen] >= served[side]
    and (served[chosen] > served[side] or relay_counts[chosen] >= relay_counts[side])
}

// Connected relays are all on one side in each piece, so they serve no more than it would.
proof fn serve_no_more_than_side(
  mesh: Mesh,
  pieces: [Node],
  can_relay: [Bool],
  sides: [Node],
  served: [Int],
  rivals: [Bool],
  rival: Node,
) {
  require keeps_links(mesh, pieces), are_side_labels(mesh, can_relay, sides)
  require are_served_counts(mesh, can_relay, sides, served, pieces.size)
  require are_all_able(mesh, rivals),
    are_relays_connected(mesh, pieces, rivals),
    rivals.get(rival) == true
  claim keeps_backbones(pieces, rivals, sides) and sides[rival] < served.size
  claim served_in(mesh, pieces, rivals, pieces[rival]) <= served[sides[rival]]

  prove every node in 0..pieces.size {
    if pieces[node] == pieces[rival] and is_served(mesh, rivals, node) {
      is_on_or_beside(mesh, can_relay, sides, sides[rival], node)
    }
  }
}

proof fn candidates_serve_as_counted(
  mesh: Mesh,
  pieces: [Node],
  can_relay: [Bool],
  sides: [Node],
  best: [Node?],
  is_candidate: [Bool],
  served: [Int],
  piece: Node,
  side: Node,
) {
  require keeps_links(mesh, pieces), are_side_labels(mesh, can_relay, sides)
  require flags_the_best(pieces, can_relay, sides, best, is_candidate)
  require are_served_counts(mesh, can_relay, sides, served, pieces.size)
  require piece < best.size, best[piece] == side, side < served.size
  claim served[side] <= served_in(mesh, pieces, is_candidate, piece)

  prove keeps_links_among(mesh, can_relay, pieces)
  prove every node in 0..pieces.size {
    if is_on_or_beside(mesh, can_relay, sides, side, node) {
      pieces[node] == piece and is_served(mesh, is_candidate, node)
    }
  }
}

proof fn best_strand_fewest(
  mesh: Mesh,
  pieces: [Node],
  can_relay: [Bool],
  sides: [Node],
  best: [Node?],
  is_candidate: [Bool],
  served: [Int],
  relay_counts: [Int],
) {
  require keeps_links(mesh, pieces), are_side_labels(mesh, can_relay, sides)
  require flags_the_best(pieces, can_relay, sides, best, is_candidate)
  require are_served_counts(mesh, can_relay, sides, served, pieces.size)
  require every node in 0..pieces.size {
    if can_relay[node] {
      is_as_good(served, relay_counts, best[pieces[node]], sides[node])
    }
  }

  claim strands_fewest(mesh, pieces, is_candidate)

  prove every rivals: List<Bool> {
    if are_all_able(mesh, rivals) and are_relays_connected(mesh, pieces, rivals) {
      every piece in pieces {
        served_in(mesh, pieces, rivals, piece) <= served_in(mesh, pieces, is_candidate, piece)
      }
    }
  } by {
    prove every rival in 0..pieces.size {
      if rivals[rival] {
        served_in(mesh, pieces, rivals, pieces[rival])
          <= served_in(mesh, pieces, is_candidate, pieces[rival])
      }
    } by {
      serve_no_more_than_side(mesh, pieces, can_relay, sides, served, rivals, rival)
      candidates_serve_as_counted(
        mesh,
        pieces,
        can_relay,
        sides,
        best,
        is_candidate,
        served,
        pieces[rival],
        best[pieces[rival]] else 0,
      )
    }

    lemmas.none_served_without_relays(mesh, pieces, rivals)
  }
}

// A side's count is above 0 just if one of the first `count` nodes is on it and flagged.
spec fn shows_who_has_flags(sides: [Node], flags: [Bool], counts: [Int], count: Int) -> Bool {
  counts.size == sides.size and every side in 0..counts.size {
    0 <= counts[side] <= count
      and (counts[side] > 0) == any node in 0..count { is_on(flags, sides, side, node) }
  }
}

// Relays that meet the rules are on a side that serves as many as any, and no other side in
// its piece has a relay, so it wins the tie.
proof fn good_relays_stay(
  mesh: Mesh,
  pieces: [Node],
  can_relay: [Bool],
  sides: [Node],
  best: [Node?],
  is_candidate: [Bool],
  served: [Int],
  relay_counts: [Int],
  is_relay: [Bool],
) {
  require keeps_links(mesh, pieces), are_side_labels(mesh, can_relay, sides)
  require flags_the_best(pieces, can_relay, sides, best, is_candidate),
    are_sides(mesh, pieces, is_candidate)
  require are_served_counts(mesh, can_relay, sides, served, pieces.size)
  require shows_who_has_flags(sides, is_relay, relay_counts, sides.size)
  require every node in 0..pieces.size {
    if can_relay[node] {
      is_as_good(served, relay_counts, best[pieces[node]], sides[node])
    }
  }

  claim if serves_its_best(mesh, pieces, is_relay) {
    is_subset(is_relay, is_candidate) and serves_all(mesh, is_relay, is_candidate)
  }

  if not serves_its_best(mesh, pieces, is_relay) { return }

  prove follows_labels(pieces, sides)
  prove every relay in 0..pieces.size {
    if is_relay[relay] { is_candidate[relay] }
  } by {
    chosen = best[pieces[relay]] else 0
    serve_no_more_than_side(mesh, pieces, can_relay, sides, served, is_relay, relay)
    candidates_serve_as_counted(
      mesh,
      pieces,
      can_relay,
      sides,
      best,
      is_candidate,
      served,
      pieces[relay],
      chosen,
    )
  }

  prove every node in 0..pieces.size {
    if is_served(mesh, is_candidate, node) { is_served(mesh, is_relay, node) }
  } by {
    lemmas.as_many_are_the_same(mesh, pieces, is_relay, is_candidate, node)
  }
}

// A side's freshness is that of its most tired node among the first `count`, if it has any.
spec fn is_least_freshness(
  mesh: Mesh,
  can_relay: [Bool],
  sides: [Node],
  freshness: [Int],
  count: Int,
) -> Bool {
  count <= sides.size
    and freshness.size == sides.size == mesh.levels.size
    and every side, least in freshness {
      (every node in 0..count {
        if is_on(can_relay, sides, side, node) { least <= -mesh.tiredness(node) }
      })
        and (least == Int.max_value() or any node in 0..count {
          is_on(can_relay, sides, side, node) and least == -mesh.tiredness(node)
        })
    }
}

// Each piece's choice serves the most, and is the freshest of the sides that do.
spec fn are_freshest(
  pieces: [Node],
  can_relay: [Bool],
  sides: [Node],
  best: [Node?],
  served: [Int],
  freshness: [Int],
) -> Bool {
  pieces.size == can_relay.size == sides.size and every node, piece in pieces {
    if can_relay[node] {
      piece < best.size and is_as_good(served, freshness, best[piece], sides[node])
    }
  }
}

// A rival side that serves as many is a whole side that tied with the chosen one, so it has that
// side's most tired node.
proof fn best_are_freshest(
  mesh: Mesh,
  pieces: [Node],
  can_relay: [Bool],
  sides: [Node],
  best: [Node?],
  is_candidate: [Bool],
  served: [Int],
  freshness: [Int],
) {
  require keeps_links(mesh, pieces), are_side_labels(mesh, can_relay, sides)
  require flags_the_best(pieces, can_relay, sides, best, is_candidate)
  require are_served_counts(mesh, can_relay, sides, served, pieces.size)
  require is_least_freshness(mesh, can_relay, sides, freshness, pieces.size)
  claim if are_freshest(pieces, can_relay, sides, best, served, freshness) {
    is_on_freshest_side(mesh, pieces, is_candidate)
  }

  if not are_freshest(pieces, can_relay, sides, best, served, freshness) { return }
  prove follows_labels(pieces, sides)
  prove every rivals: List<Bool> {
    every node, piece in pieces {
      if are_sides(mesh, pieces, rivals)
          and served_in(mesh, pieces, rivals, piece) >= served_in(mesh, pieces, is_candidate, piece)
          and is_candidate[node] {
        any rival in 0..pieces.size {
          rivals[rival] and pieces[rival] == piece and not is_fresher(mesh, rival, node)
        }
      }
    }
  } by {
    rival = range_list(0, pieces.size)
        .first_where(other => rivals[other] and pieces[other] == piece)
      else 0
    prove rivals[rival] and pieces[rival] == piece
    serve_no_more_than_side(mesh, pieces, can_relay, sides, served, rivals, rival)
    candidates_serve_as_counted(
      mesh,
      pieces,
      can_relay,
      sides,
      best,
      is_candidate,
      served,
      piece,
      sides[node],
    )
    prove freshness[sides[rival]] <= freshness[sides[node]]
    two_groups = rivals.map(flag => if flag { Node(1) } else { Node(0) })
    prove keeps_links_among(mesh, can_relay, two_groups)
    prove follows_labels(two_groups, sides)
  }
}
