// The terms and steps for the claims inside the search for detours.

part of detours

// The start and the targets are different relays.
spec fn is_errand(mesh: Mesh, is_relay: [Bool], start: Node, targets: Set<Node>) -> Bool {
  is_relay.size == mesh.neighbors.size
    and is_relay.get(start) == true
    and not targets.has(start)
    and not targets.is_empty()
    and every target in targets { is_relay.get(target) == true }
}

spec fn reaches_despite(
  mesh: Mesh,
  is_relay: [Bool],
  start: Node,
  targets: Set<Node>,
  lost: Node,
) -> Bool {
  any target in targets {
    target != lost and are_joined(mesh, without(is_relay, lost), start, target)
  }
}

spec fn reaches_despite_any(mesh: Mesh, is_relay: [Bool], start: Node, targets: Set<Node>) -> Bool {
  every lost: Node {
    if lost != start and (any target in targets { target != lost }) {
      reaches_despite(mesh, is_relay, start, targets, lost)
    }
  }
}

spec fn are_always_joined(mesh: Mesh, is_relay: [Bool], nodes: Set<Node>) -> Bool {
  every lost: Node {
    every a in nodes {
      every b in nodes {
        if a != lost and b != lost { are_joined(mesh, without(is_relay, lost), a, b) }
      }
    }
  }
}

proof fn one_more_joined(
  mesh: Mesh,
  is_relay: [Bool],
  start: Node,
  before: Set<Node>,
  after: Set<Node>,
) {
  require are_always_joined(mesh, is_relay, before),
    reaches_despite_any(mesh, is_relay, start, before)
  require every node: Node { after.has(node) == (node == start or before.has(node)) }
  claim are_always_joined(mesh, is_relay, after)

  prove every lost: Node {
    every other in before {
      if start != lost and other != lost { are_joined(mesh, without(is_relay, lost), start, other) }
    }
  }
}

// The way leads from the start to a target, through relays.
spec fn is_way(mesh: Mesh, is_relay: [Bool], start: Node, targets: Set<Node>, way: Way) -> Bool {
  start < mesh.neighbors.size
    and mesh.neighbors[start].has(way.via)
    and is_relay.get(way.via) == true
    and targets.has(way.target)
    and (way.via == way.target or mesh.neighbors[way.via].has(way.target))
}

// Each step after the first is to a new relay, beside an earlier one. Only the last can be a
// target.
spec fn is_tree(
  mesh: Mesh,
  is_relay: [Bool],
  start: Node,
  targets: Set<Node>,
  steps: [Step],
) -> Bool {
  is_relay.size == mesh.neighbors.size
    and steps.size > 0
    and steps[0].node == start
    and (every step in steps { step.node < is_relay.size and is_relay[step.node] })
    and (every at in 1..steps.size {
      steps[at].from < at and mesh.neighbors[steps[steps[at].from].node].has(steps[at].node)
    })
    and (every later in 0..steps.size {
      every earlier in 0..later { steps[earlier].node != steps[later].node }
    })
    and every at in 0..steps.size - 1 { not targets.has(steps[at].node) }
}

// The open nodes are the relays that no step has reached.
spec fn marks_steps(is_relay: [Bool], is_open: [Bool], steps: [Step]) -> Bool {
  is_open.size == is_relay.size and every node in 0..is_open.size {
    is_open[node] == (is_relay[node] and not any step in steps { step.node == node })
  }
}

// No open node is beside this one, apart from the lost one.
spec fn is_spent(mesh: Mesh, is_open: [Bool], node: Node, lost: Node?) -> Bool {
  node < is_open.size
    and is_open.size == mesh.neighbors.size
    and every other in mesh.neighbors[node] { not is_open[other] or lost == other }
}

// A search that has nowhere left to go has closed all that the start can reach.
proof fn is_shut_in(
  mesh: Mesh,
  is_relay: [Bool],
  is_open: [Bool],
  start: Node,
  targets: Set<Node>,
  lost: Node,
) {
  require is_errand(mesh, is_relay, start, targets), is_open.size == is_relay.size
  require not is_open[start], lost != start, any target in targets { target != lost }
  require every target in targets { is_open[target] }
  require every node in 0..is_open.size {
    if is_relay[node] and not is_open[node] { is_spent(mesh, is_open, node, lost) }
  }

  claim not reaches_despite_any(mesh, is_relay, start, targets)

  sides = is_open.map(flag => if flag { Node(1) } else { Node(0) })
  prove keeps_links_among(mesh, without(is_relay, lost), sides)
  prove not reaches_despite(mesh, is_relay, start, targets, lost)
}

// Different relays, each beside the one before, of which just the first is a target.
spec fn is_route(
  mesh: Mesh,
  is_relay: [Bool],
  start: Node,
  targets: Set<Node>,
  route: [Node],
) -> Bool {
  is_errand(mesh, is_relay, start, targets)
    and route.size >= 2
    and route[route.size - 1] == start
    and is_path(mesh, is_relay, route)
    and every at, node in route { targets.has(node) == (at == 0) }
}

spec fn is_path(mesh: Mesh, is_relay: [Bool], route: [Node]) -> Bool {
  is_relay.size == mesh.neighbors.size
    and has_no_repeats(route)
    and (every node in route { node < is_relay.size and is_relay[node] })
    and every at in 1..route.size { mesh.neighbors[route[at]].has(route[at - 1]) }
}

proof fn along_the_route(mesh: Mesh, is_relay: [Bool], route: [Node], lost: Node, end: Int) {
  require is_path(mesh, is_relay, route), 0 <= end < route.size
  require every at in 0..=end { route[at] != lost }
  claim are_joined(mesh, without(is_relay, lost), route[end], route[0])

  if end > 0 { along_the_route(mesh, is_relay, route, lost, end - 1) }
}

// The open nodes are the relays that haven't been reached.
spec fn marks(is_relay: [Bool], is_open: [Bool], reached: [Node]) -> Bool {
  is_open.size == is_relay.size
    and (every node in reached { node < is_relay.size and is_relay[node] })
    and every node in 0..is_open.size {
      is_open[node] == (is_relay[node] and not reached.has(node))
    }
}

// What's true partway through a search for detours. It has got to each closed relay without using
// the route up to `next`, and there's a way round each relay on the route after that.
spec fn is_progress(
  mesh: Mesh,
  is_relay: [Bool],
  start: Node,
  targets: Set<Node>,
  route: [Node],
  is_open: [Bool],
  next: Int,
) -> Bool {
  is_route(mesh, is_relay, start, targets, route)
    and is_subset(is_open, is_relay)
    and 0 <= next < route.size - 1
    and (every target in targets { is_open[target] })
    and (every at, node in route { is_open[node] == (at <= next) })
    and (every at in 0..=next {
      every node in 0..is_open.size {
        if is_relay[node] and not is_open[node] {
          are_joined(mesh, without(is_relay, route[at]), start, node)
        }
      }
    })
    and every at in next + 1..route.size - 1 {
      reaches_despite(mesh, is_relay, start, targets, route[at])
    }
}

// A closed relay leads to an open one that's not on the route.
proof fn step_aside(
  mesh: Mesh,
  is_relay: [Bool],
  start: Node,
  targets: Set<Node>,
  route: [Node],
  is_open: [Bool],
  next: Int,
  from: Node,
  node: Node,
) {
  require is_progress(mesh, is_relay, start, targets, route, is_open, next)
  require is_relay.get(from) == true, not is_open[from], mesh.neighbors[from].has(node)
  require is_open[node], not route.has(node)
  claim if targets.has(node) {
    reaches_despite_any(mesh, is_relay, start, targets)
  } else {
    is_progress(mesh, is_relay, start, targets, route, is_open.with_item_at(node, false), next)
  }

  prove every at in 0..=next { are_joined(mesh, without(is_relay, route[at]), start, node) }

  if not targets.has(node) { return }
  off_the_route(mesh, is_relay, start, targets, route)
}

// A closed relay leads to one that's further along the route, and so round the next.
proof fn step_past(
  mesh: Mesh,
  is_relay: [Bool],
  start: Node,
  targets: Set<Node>,
  route: [Node],
  is_open: [Bool],
  next: Int,
  from: Node,
  node: Node,
) {
  require is_progress(mesh, is_relay, start, targets, route, is_open, next)
  require is_relay.get(from) == true, not is_open[from], mesh.neighbors[from].has(node)
  require is_open[node], route.has(node), route[next] != node
  claim next > 0
    and is_progress(
      mesh,
      is_relay,
      start,
      targets,
      route,
      is_open.with_item_at(route[next], false),
      next - 1,
    )

  end = route.find(node) else 0
  others = without(is_relay, route[next])
  along_the_route(mesh, is_relay, route, route[next], end)
  prove are_joined(mesh, others, start, route[0])
  prove every at in 0..next {
    are_joined(mesh, without(is_relay, route[at]), start, route[next])
  } by {
    prove are_joined(mesh, without(is_relay, route[at]), start, route[next + 1])
  }
}

// The route itself gets round every node that isn't on it.
proof fn off_the_route(
  mesh: Mesh,
  is_relay: [Bool],
  start: Node,
  targets: Set<Node>,
  route: [Node],
) {
  require is_route(mesh, is_relay, start, targets, route)
  claim every lost: Node {
    if not route.has(lost) { reaches_despite(mesh, is_relay, start, targets, lost) }
  } by {
    along_the_route(mesh, is_relay, route, lost, route.size - 1)
  }
}

proof fn has_another(targets: Set<Node>, target: Node) {
  require targets.has(target)
  claim (targets.size > 1) == any other in targets { other != target }
}
