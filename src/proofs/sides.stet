// The terms and steps for the claims about choosing sides.

part of sides

// A piece's choice is one of its own sides, and it has one if any of the first `count` nodes is
// in it and can relay.
spec fn is_one_side_each(
  pieces: [Node],
  can_relay: [Bool],
  sides: [Node],
  best: [Node?],
  count: Int,
) -> Bool {
  pieces.size == can_relay.size == sides.size == best.size
    and (every piece in pieces { piece < pieces.size })
    and (every node in 0..pieces.size {
      if node < count and can_relay[node] { best[pieces[node]] is not none }
    })
    and every piece, found in best {
      if found is some(side) {
        any node in 0..pieces.size {
          can_relay[node] and pieces[node] == piece and sides[node] == side
        }
      }
    }
}

// The flags and labels are those of the mesh's sides.
spec fn are_side_labels(mesh: Mesh, can_relay: [Bool], sides: [Node]) -> Bool {
  are_components(mesh, can_relay, sides)
    and every node, flag in can_relay { flag == is_able(mesh, node) }
}

spec fn flags_the_best(
  pieces: [Node],
  can_relay: [Bool],
  sides: [Node],
  best: [Node?],
  is_candidate: [Bool],
) -> Bool {
  is_one_side_each(pieces, can_relay, sides, best, pieces.size)
    and is_candidate.size == pieces.size
    and every node, flag in is_candidate {
      flag == (can_relay[node] and best[pieces[node]] == sides[node])
    }
}

proof fn are_whole_sides(
  mesh: Mesh,
  pieces: [Node],
  can_relay: [Bool],
  sides: [Node],
  best: [Node?],
  is_candidate: [Bool],
) {
  require keeps_links(mesh, pieces), are_side_labels(mesh, can_relay, sides)
  require flags_the_best(pieces, can_relay, sides, best, is_candidate)
  claim are_sides(mesh, pieces, is_candidate)

  prove every groups: List<Node> {
    if keeps_links_among(mesh, is_candidate, groups) {
      keeps_backbones(pieces, is_candidate, groups)
    }
  } by {
    side_is_connected(mesh, pieces, can_relay, sides, best, is_candidate, groups)
  }
}

proof fn side_is_connected(
  mesh: Mesh,
  pieces: [Node],
  can_relay: [Bool],
  sides: [Node],
  best: [Node?],
  is_candidate: [Bool],
  groups: [Node],
) {
  require keeps_links(mesh, pieces), are_side_labels(mesh, can_relay, sides)
  require flags_the_best(pieces, can_relay, sides, best, is_candidate)
  require keeps_links_among(mesh, is_candidate, groups)
  claim keeps_backbones(pieces, is_candidate, groups)

  // Putting all the other nodes in one group makes a grouping of every side.
  extended = range_list(0, groups.size)
    .map(node => if is_candidate.get(node) == true { groups[node] } else { Node(0) })
  prove keeps_links_among(mesh, can_relay, extended)
  prove follows_labels(extended, sides)
}

spec fn is_on(can_relay: [Bool], sides: [Node], side: Int, node: Int) -> Bool {
  can_relay.get(node) == true and sides.get(node) is some(label) and label == side
}

spec fn is_on_or_beside(
  mesh: Mesh,
  can_relay: [Bool],
  sides: [Node],
  side: Int,
  node: Int,
) -> Bool {
  0 <= node < mesh.neighbors.size
    and (is_on(can_relay, sides, side, node)
      or any other in mesh.neighbors[node] { is_on(can_relay, sides, side, other) })
}

// How many of the first `count` nodes a side would serve.
spec fn served_by(mesh: Mesh, can_relay: [Bool], sides: [Node], side: Int, count: Int) -> Int {
  range_list(0, count).count(node => is_on_or_beside(mesh, can_relay, sides, side, node))
}

spec fn are_served_counts(
  mesh: Mesh,
  can_relay: [Bool],
  sides: [Node],
  served: [Int],
  count: Int,
) -> Bool {
  served.size == mesh.neighbors.size and every side in 0..served.size {
    served[side] == served_by(mesh, can_relay, sides, side, count)
  }
}

spec fn counts_the_served(mesh: Mesh, can_relay: [Bool], sides: [Node], merits: [Merit]) -> Bool {
  merits.size == mesh.neighbors.size and every side in 0..merits.size {
    merits[side].served == served_by(mesh, can_relay, sides, side, sides.size)
  }
}

// None of the first `count` nodes is on a side with more merit than its piece's choice.
spec fn have_most_merit(
  pieces: [Node],
  can_relay: [Bool],
  sides: [Node],
  best: [Node?],
  merits: [Merit],
  count: Int,
) -> Bool {
  pieces.size == can_relay.size == sides.size == best.size == merits.size
    and every node in 0..pieces.size {
      if node < count and can_relay[node] {
        pieces[node] < best.size and is_as_good(merits, best[pieces[node]], sides[node])
      }
    }
}

spec fn is_as_good(merits: [Merit], best: Node?, side: Node) -> Bool {
  chosen = best else return false
  chosen < merits.size and side < merits.size and merits[chosen] >= merits[side]
}

// Connected relays are all on one side in each piece, so they serve no more than it would.
proof fn serve_no_more_than_side(
  mesh: Mesh,
  pieces: [Node],
  can_relay: [Bool],
  sides: [Node],
  merits: [Merit],
  rivals: [Bool],
  rival: Node,
) {
  require keeps_links(mesh, pieces), are_side_labels(mesh, can_relay, sides)
  require counts_the_served(mesh, can_relay, sides, merits)
  require are_all_able(mesh, rivals),
    are_relays_connected(mesh, pieces, rivals),
    rivals.get(rival) == true
  claim keeps_backbones(pieces, rivals, sides) and sides[rival] < merits.size
  claim served_in(mesh, pieces, rivals, pieces[rival]) <= merits[sides[rival]].served

  prove every node in 0..pieces.size {
    if pieces[node] == pieces[rival] and is_served(mesh, rivals, node) {
      is_on_or_beside(mesh, can_relay, sides, sides[rival], node)
    }
  }
}

proof fn candidates_serve_as_counted(
  mesh: Mesh,
  pieces: [Node],
  can_relay: [Bool],
  sides: [Node],
  best: [Node?],
  is_candidate: [Bool],
  merits: [Merit],
  piece: Node,
  side: Node,
) {
  require keeps_links(mesh, pieces), are_side_labels(mesh, can_relay, sides)
  require flags_the_best(pieces, can_relay, sides, best, is_candidate)
  require counts_the_served(mesh, can_relay, sides, merits)
  require piece < best.size, best[piece] == side, side < merits.size
  claim merits[side].served <= served_in(mesh, pieces, is_candidate, piece)

  prove every node in 0..pieces.size {
    if is_on_or_beside(mesh, can_relay, sides, side, node) {
      pieces[node] == piece and is_served(mesh, is_candidate, node)
    }
  }
}

proof fn best_strand_fewest(
  mesh: Mesh,
  pieces: [Node],
  can_relay: [Bool],
  sides: [Node],
  best: [Node?],
  is_candidate: [Bool],
  merits: [Merit],
) {
  require keeps_links(mesh, pieces), are_side_labels(mesh, can_relay, sides)
  require flags_the_best(pieces, can_relay, sides, best, is_candidate)
  require counts_the_served(mesh, can_relay, sides, merits)
  require have_most_merit(pieces, can_relay, sides, best, merits, pieces.size)
  claim strands_fewest(mesh, pieces, is_candidate)

  prove every rivals: List<Bool> {
    if are_all_able(mesh, rivals) and are_relays_connected(mesh, pieces, rivals) {
      every piece in pieces {
        served_in(mesh, pieces, rivals, piece) <= served_in(mesh, pieces, is_candidate, piece)
      }
    }
  } by {
    prove every rival in 0..pieces.size {
      if rivals[rival] {
        served_in(mesh, pieces, rivals, pieces[rival])
          <= served_in(mesh, pieces, is_candidate, pieces[rival])
      }
    } by {
      serve_no_more_than_side(mesh, pieces, can_relay, sides, merits, rivals, rival)
      candidates_serve_as_counted(
        mesh,
        pieces,
        can_relay,
        sides,
        best,
        is_candidate,
        merits,
        pieces[rival],
        best[pieces[rival]] else 0,
      )
    }

    lemmas.none_served_without_relays(mesh, pieces, rivals)
  }
}

// A side has old relays just if one of the first `count` nodes is on it and was a relay.
spec fn shows_old_relays(
  can_relay: [Bool],
  sides: [Node],
  was_relay: [Bool],
  merits: [Merit],
  count: Int,
) -> Bool {
  merits.size == sides.size and every side in 0..merits.size {
    0 <= merits[side].old_relays <= count
      and (merits[side].old_relays > 0) == any node in 0..count {
        is_on(can_relay, sides, side, node) and was_relay.get(node) == true
      }
  }
}

// Relays that meet the rules are on a side that serves as many as any, and no other side in
// its piece has a relay, so it wins the tie.
proof fn good_relays_stay(
  mesh: Mesh,
  pieces: [Node],
  can_relay: [Bool],
  sides: [Node],
  best: [Node?],
  is_candidate: [Bool],
  merits: [Merit],
  was_relay: [Bool],
) {
  require keeps_links(mesh, pieces), are_side_labels(mesh, can_relay, sides)
  require flags_the_best(pieces, can_relay, sides, best, is_candidate),
    are_sides(mesh, pieces, is_candidate)
  require counts_the_served(mesh, can_relay, sides, merits)
  require shows_old_relays(can_relay, sides, was_relay, merits, sides.size)
  require have_most_merit(pieces, can_relay, sides, best, merits, pieces.size)
  claim if serves_its_best(mesh, pieces, was_relay) {
    is_subset(was_relay, is_candidate) and serves_all(mesh, was_relay, is_candidate)
  }

  if not serves_its_best(mesh, pieces, was_relay) { return }

  prove follows_labels(pieces, sides)
  prove every relay in 0..pieces.size {
    if was_relay[relay] { is_candidate[relay] }
  } by {
    chosen = best[pieces[relay]] else 0
    serve_no_more_than_side(mesh, pieces, can_relay, sides, merits, was_relay, relay)
    candidates_serve_as_counted(
      mesh,
      pieces,
      can_relay,
      sides,
      best,
      is_candidate,
      merits,
      pieces[relay],
      chosen,
    )
  }

  prove every node in 0..pieces.size {
    if is_served(mesh, is_candidate, node) { is_served(mesh, was_relay, node) }
  } by {
    lemmas.as_many_are_the_same(mesh, pieces, was_relay, is_candidate, node)
  }
}

// A side's freshness is that of its most tired node among the first `count`, if it has any.
spec fn is_least_freshness(
  mesh: Mesh,
  can_relay: [Bool],
  sides: [Node],
  merits: [Merit],
  count: Int,
) -> Bool {
  count <= sides.size
    and merits.size == sides.size == mesh.levels.size
    and every side, merit in merits {
      (every node in 0..count {
        if is_on(can_relay, sides, side, node) { merit.freshness <= -mesh.tiredness(node) }
      })
        and (merit.freshness == Int.max_value() or any node in 0..count {
          is_on(can_relay, sides, side, node) and merit.freshness == -mesh.tiredness(node)
        })
    }
}

// No side had relays or service, so freshness breaks the ties between them.
spec fn have_no_past(merits: [Merit]) -> Bool {
  every merit in merits { merit.old_relays == 0 and merit.had_service == 0 }
}

// Rivals that serve as many are a whole side that tied with the chosen one, so they include that
// side's most tired node.
proof fn best_are_freshest(
  mesh: Mesh,
  pieces: [Node],
  can_relay: [Bool],
  sides: [Node],
  best: [Node?],
  is_candidate: [Bool],
  merits: [Merit],
) {
  require keeps_links(mesh, pieces), are_side_labels(mesh, can_relay, sides)
  require flags_the_best(pieces, can_relay, sides, best, is_candidate)
  require counts_the_served(mesh, can_relay, sides, merits)
  require is_least_freshness(mesh, can_relay, sides, merits, pieces.size)
  require have_most_merit(pieces, can_relay, sides, best, merits, pieces.size)
  claim if have_no_past(merits) { is_on_freshest_side(mesh, pieces, is_candidate) }

  if not have_no_past(merits) { return }
  prove follows_labels(pieces, sides)
  prove every rivals: List<Bool> {
    every node, piece in pieces {
      if are_sides(mesh, pieces, rivals)
          and served_in(mesh, pieces, rivals, piece) >= served_in(mesh, pieces, is_candidate, piece)
          and is_candidate[node] {
        any rival in 0..pieces.size {
          rivals[rival] and pieces[rival] == piece and not is_fresher(mesh, rival, node)
        }
      }
    }
  } by {
    rival = range_list(0, pieces.size)
        .first_where(other => rivals[other] and pieces[other] == piece)
      else 0
    prove rivals[rival] and pieces[rival] == piece
    serve_no_more_than_side(mesh, pieces, can_relay, sides, merits, rivals, rival)
    candidates_serve_as_counted(
      mesh,
      pieces,
      can_relay,
      sides,
      best,
      is_candidate,
      merits,
      piece,
      sides[node],
    )
    two_groups = rivals.map(flag => if flag { Node(1) } else { Node(0) })
    prove keeps_links_among(mesh, can_relay, two_groups)
    prove follows_labels(two_groups, sides)
  }
}
