// Asks whether relays can get round a node that has stopped relaying, even if they lose another.
//
// Only a relay on a route can cut that route. So one search finds a route, and a second looks for
// detours round all the relays on it. Both go breadth first, so they stay near the node if there's
// a way round nearby. One that fails may cover the whole piece.

import ./mesh { Mesh, Node }

// Whether the relays beside a non-relay are connected, and the rest of them still would be after
// the loss of any one relay. The searches borrow `is_relay` for their marks, and put it back.
internal fn is_bypassed(mesh: Mesh, node: Node, edit is_relay: List<Bool>) -> Bool {
  var joined = Set<Node>()
  for start in mesh.neighbors[node] {
    if not is_relay[start] { continue }
    if not joined.is_empty() and not always_reaches(mesh, start, joined, edit is_relay) {
      return false
    }

    joined.add(start)
  }

  true
}

// Whether a relay can reach one of the targets, whichever other relay is lost, so long as that
// leaves a target.
fn always_reaches(mesh: Mesh, start: Node, targets: Set<Node>, edit is_relay: List<Bool>) -> Bool {
  // This saves going all along a line or a ring.
  if is_dead_end(mesh, is_relay, start, targets) { return false }

  steps = search(mesh, start, targets, edit is_relay)
  for step in steps { is_relay[step.node] = true }
  if not targets.has(steps[steps.size - 1].node) { return false }

  var reached = List<Node>()
  has_detours = find_detours(mesh, route_of(steps), targets, edit is_relay, edit reached)
  for node in reached { is_relay[node] = true }
  has_detours
}

// Whether there's at most one relay beside the start, and that's no target.
fn is_dead_end(mesh: Mesh, is_relay: [Bool], start: Node, targets: Set<Node>) -> Bool {
  neighbors = mesh.neighbors[start]
  first = neighbors.first_where(node => is_relay[node]) else return true
  not targets.has(first) and neighbors.all(node => node == first or not is_relay[node])
}

// A relay that a search has reached, and the position of the step that it came from.
data Step { node: Node, from: Size }

// Spreads through the open nodes, closing each one that it reaches, and stops at the first target.
fn search(mesh: Mesh, start: Node, targets: Set<Node>, edit is_open: List<Bool>) -> List<Step> {
  is_open[start] = false
  var steps: List<Step> = [Step { node: start, from: 0 }], from = 0
  while from < steps.size {
    for node in mesh.neighbors[steps[from].node] {
      if not is_open[node] { continue }
      is_open[node] = false
      steps.push(Step { node, from })
      if targets.has(node) { return steps }
    }

    from += 1
  }

  steps
}

// The way back from a search's last step to its start.
fn route_of(steps: [Step]) -> List<Node> {
  var at = steps.size - 1
  var route: List<Node> = [steps[at].node]
  while at > 0 {
    at = steps[at].from
    route.push(steps[at].node)
  }

  route
}

// Whether there's a way round each relay on a route, which runs from a target back to the start.
// The search spreads from the start, and only enters a node on the route once it has seen a way to
// one beyond it. So if it gets stuck, everything has to pass through the next node on the route.
fn find_detours(
  mesh: Mesh,
  route: [Node],
  targets: Set<Node>,
  edit is_open: List<Bool>,
  edit reached: List<Node>,
) -> Bool {
  on_route = Set.of(route)
  var next = route.size - 2, done = 0
  enter(route[next + 1], edit is_open, edit reached)
  while done < reached.size {
    for node in mesh.neighbors[reached[done]] {
      if not is_open[node] { continue }
      if not on_route.has(node) {
        if targets.has(node) { return true }
        enter(node, edit is_open, edit reached)
        continue
      }

      while route[next] != node {
        enter(route[next], edit is_open, edit reached)
        next -= 1
      }

      if next == 0 and targets.size == 1 { return true }
    }

    done += 1
  }

  false
}

fn enter(node: Node, edit is_open: List<Bool>, edit reached: List<Node>) {
  is_open[node] = false
  reached.push(node)
}
