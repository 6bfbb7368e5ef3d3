// Asks whether relays can get round a node that has stopped relaying, even if they lose another.
//
// Only a relay on a route can cut that route. So one route is found, and then a detour round each
// relay on it, which also clears the others that it misses. Searches go breadth first, so they stay
// near the node if there's a way round nearby. One that fails may cover the whole piece.

import ./mesh { Mesh, Node }

// Whether the relays beside a non-relay are connected, and the rest of them still would be after
// the loss of any one relay. The searches borrow `is_relay` for their marks, and put it back.
internal fn is_bypassed(mesh: Mesh, node: Node, edit is_relay: List<Bool>) -> Bool {
  var joined = Set<Node>()
  for start in mesh.neighbors[node] {
    if not is_relay[start] { continue }
    if not joined.is_empty() and not always_reaches(mesh, start, joined, edit is_relay) {
      return false
    }

    joined.add(start)
  }

  true
}

// Whether a relay can reach one of the targets, whichever other relay is lost, so long as that
// leaves a target.
fn always_reaches(mesh: Mesh, start: Node, targets: Set<Node>, edit is_relay: List<Bool>) -> Bool {
  // Any route would do to begin with. Avoiding a neighbor shows at once if there's no other way
  // out, which saves going all round a ring.
  way_out = mesh.neighbors[start].first_where(node => is_relay[node] and not targets.has(node))
  var suspects = route(mesh, start, targets, way_out, edit is_relay) else return false
  while suspects.pop() is some(lost) {
    if lost == start or (targets.size == 1 and targets.has(lost)) { continue }
    detour = Set.of(route(mesh, start, targets, lost, edit is_relay) else return false)
    suspects.retain(suspect => detour.has(suspect))
  }

  true
}

// A relay that a search has reached, and the position of the step that it came from.
data Step { node: Node, from: Size }

// The relays on a shortest way from the start to a target that avoids the lost one, last first.
fn route(
  mesh: Mesh,
  start: Node,
  targets: Set<Node>,
  lost: Node?,
  edit is_relay: List<Bool>,
) -> List<Node>? {
  steps = search(mesh, start, targets, lost, edit is_relay)
  for step in steps { is_relay[step.node] = true }

  var at = steps.size - 1
  if not targets.has(steps[at].node) { return none }
  var nodes: List<Node> = [steps[at].node]
  while at > 0 {
    at = steps[at].from
    nodes.push(steps[at].node)
  }

  nodes
}

// Spreads through the open nodes, closing each one that it reaches, and stops at the first target.
fn search(
  mesh: Mesh,
  start: Node,
  targets: Set<Node>,
  lost: Node?,
  edit is_open: List<Bool>,
) -> List<Step> {
  is_open[start] = false
  var steps: List<Step> = [Step { node: start, from: 0 }], from = 0
  while from < steps.size {
    for node in mesh.neighbors[steps[from].node] {
      if not is_open[node] or lost == node { continue }
      is_open[node] = false
      steps.push(Step { node, from })
      if targets.has(node) { return steps }
    }

    from += 1
  }

  steps
}
