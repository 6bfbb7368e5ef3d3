// Asks whether relays can get round a node that has stopped relaying, even if they lose another.
//
// Only a relay on a route can cut that route. So one search finds a route, and a second looks for
// detours round all the relays on it. Both go breadth first, so they stay near the node if there's
// a way round nearby. One that fails may cover the whole piece. In a crowd even one step covers
// thousands of nodes, so shortcuts.stet is tried first.

part shortcuts, proofs/detours

import ./mesh { Mesh, Node, has_no_repeats }
import ./proof_terms { has_bypass, is_subset }
import ./rules { keeps_links_among }
import ./sturdy_rules { are_joined, without }

// Whether the relays beside a non-relay are connected, and the rest of them still would be after
// the loss of any one relay. The searches borrow `is_relay` for their marks, and put it back.
internal fn is_bypassed(mesh: Mesh, node: Node, edit is_relay: List<Bool>) -> Bool {
  proved require node < is_relay.size == mesh.neighbors.size
  claim is_relay == old is_relay and result == has_bypass(mesh, old is_relay, node)

  var joined = Set<Node>()
  for at, start in mesh.neighbors[node] {
    invariant is_relay == old is_relay and are_always_joined(mesh, old is_relay, joined)
    invariant every other: Node {
      joined.has(other) == (mesh.neighbors[node][..at].has(other) and is_relay[other])
    }

    if not is_relay[start] { continue }
    is_joined = joined.is_empty()
      or has_short_ways(mesh, is_relay, node, start, joined)
      or always_reaches(mesh, start, joined, edit is_relay)
    if not is_joined { return false }

    spec before = joined
    joined.add(start)
    proof one_more_joined(mesh, old is_relay, start, before, joined)
  }

  true
}

// Whether a relay can reach one of the targets, whichever other relay is lost, so long as that
// leaves a target.
fn always_reaches(mesh: Mesh, start: Node, targets: Set<Node>, edit is_relay: List<Bool>) -> Bool {
  proved require is_errand(mesh, is_relay, start, targets)
  claim is_relay == old is_relay
    and result == reaches_despite_any(mesh, old is_relay, start, targets)

  // This saves going all along a line or a ring.
  if is_dead_end(mesh, is_relay, start, targets) { return false }

  steps = search(mesh, start, targets, edit is_relay)
  reopen(steps.map(step => step.node), edit is_relay, proof_only(old is_relay))
  if not targets.has(steps[steps.size - 1].node) { return false }

  var reached = List<Node>()
  route = route_of(steps, proof_only(mesh), proof_only(is_relay), proof_only(targets))
  has_detours = find_detours(mesh, start, targets, route, edit is_relay, edit reached)
  reopen(reached, edit is_relay, proof_only(old is_relay))
  has_detours
}

// Whether there's just one relay beside the start, and that's no target.
fn is_dead_end(mesh: Mesh, is_relay: [Bool], start: Node, targets: Set<Node>) -> Bool {
  proved require is_errand(mesh, is_relay, start, targets)
  claim if result { not reaches_despite_any(mesh, is_relay, start, targets) }

  neighbors = mesh.neighbors[start]
  first = neighbors.first_where(node => is_relay[node]) else return false
  if targets.has(first) or neighbors.any(node => node != first and is_relay[node]) { return false }
  proof is_shut_in(mesh, is_relay, is_relay.with_item_at(start, false), start, targets, first)
  true
}

// A relay that a search has reached, and the position of the step that it came from.
data Step { node: Node, from: Size }

// Spreads through the open nodes, closing each one that it reaches, and stops at the first target.
fn search(mesh: Mesh, start: Node, targets: Set<Node>, edit is_open: List<Bool>) -> List<Step> {
  proved require is_errand(mesh, is_open, start, targets)
  claim is_tree(mesh, old is_open, start, targets, result)
    and marks_steps(old is_open, is_open, result)
  claim targets.has(result[result.size - 1].node)
    or not reaches_despite_any(mesh, old is_open, start, targets)

  is_open[start] = false
  var steps: List<Step> = [Step { node: start, from: 0 }], from = 0
  while from < steps.size {
    // Every relay beside a step that's been spread from has been reached too.
    invariant every at in 0..from { is_spent(mesh, is_open, steps[at].node, none) }
    decreases is_open.count_of(true) + steps.size - from

    spec left = is_open.count_of(true) + steps.size
    here = steps[from].node
    for done, node in mesh.neighbors[here] {
      invariant is_tree(mesh, old is_open, start, targets, steps)
        and marks_steps(old is_open, is_open, steps)
      invariant from < steps.size
        and steps[from].node == here
        and every target in targets { is_open[target] }
      invariant every at in 0..from { is_spent(mesh, is_open, steps[at].node, none) }
      invariant every other in mesh.neighbors[here][..done] { not is_open[other] }
      invariant is_open.count_of(true) + steps.size == left

      if not is_open[node] { continue }
      is_open[node] = false
      steps.push(Step { node, from })
      if targets.has(node) { return steps }
    }

    from += 1
  }

  proof is_shut_in(mesh, old is_open, is_open, start, targets, lost: mesh.node_count())
  steps
}

// The way back from a search's last step to its start.
fn route_of(
  steps: [Step],
  mesh: ProofOnly<Mesh>,
  is_relay: ProofOnly<[Bool]>,
  targets: ProofOnly<Set<Node>>,
) -> List<Node> {
  proved require steps.size > 0 and is_errand(mesh, is_relay, steps[0].node, targets)
  proved require is_tree(mesh, is_relay, steps[0].node, targets, steps)
    and targets.has(steps[steps.size - 1].node)
  claim is_route(mesh, is_relay, steps[0].node, targets, result)

  var at = steps.size - 1
  var route: List<Node> = [steps[at].node]
  while at > 0 {
    invariant 0 <= at < steps.size and route.size > 0 and route[route.size - 1] == steps[at].node
    invariant is_path(mesh, is_relay, route)
      and every place, node in route { targets.has(node) == (place == 0) }
    invariant every earlier in 0..at { not route.has(steps[earlier].node) }
    decreases at

    at = steps[at].from
    route.push(steps[at].node)
  }

  route
}

// Whether there's a way round each relay on a route, which runs from a target back to the start.
// The search spreads from the start, and only enters a node on the route once it has seen a way to
// one beyond it. So if it gets stuck, everything has to pass through the next node on the route.
fn find_detours(
  mesh: Mesh,
  start: Node,
  targets: Set<Node>,
  route: [Node],
  edit is_open: List<Bool>,
  edit reached: List<Node>,
) -> Bool {
  proved require is_route(mesh, is_open, start, targets, route) and reached.is_empty()
  claim marks(old is_open, is_open, reached)
  claim result == reaches_despite_any(mesh, old is_open, start, targets)

  on_route = Set.of(route)
  var next = route.size - 2, done = 0
  enter(start, edit is_open, edit reached)
  proof has_another(targets, route[0])
  while next > 0 or targets.size > 1 {
    invariant is_progress(mesh, old is_open, start, targets, route, is_open, next)
    invariant marks(old is_open, is_open, reached) and 0 <= done <= reached.size
    invariant every at in 0..done { is_spent(mesh, is_open, reached[at], route[next]) }
    decreases is_open.count_of(true) + reached.size - done

    if done == reached.size {
      proof is_shut_in(mesh, old is_open, is_open, start, targets, route[next])
      return false
    }

    spec left = is_open.count_of(true) + reached.size
    here = reached[done]
    for seen, node in mesh.neighbors[here] {
      invariant is_progress(mesh, old is_open, start, targets, route, is_open, next)
      invariant marks(old is_open, is_open, reached)
        and done < reached.size
        and reached[done] == here
      invariant every at in 0..done { is_spent(mesh, is_open, reached[at], route[next]) }
      invariant every other in mesh.neighbors[here][..seen] {
        not is_open[other] or other == route[next]
      }

      invariant is_open.count_of(true) + reached.size == left

      if not is_open[node] { continue }
      if not on_route.has(node) {
        proof step_aside(mesh, old is_open, start, targets, route, is_open, next, here, node)
        if targets.has(node) { return true }
        enter(node, edit is_open, edit reached)
        continue
      }

      while route[next] != node {
        invariant is_progress(mesh, old is_open, start, targets, route, is_open, next)
          and is_open[node]
        invariant marks(old is_open, is_open, reached)
          and done < reached.size
          and reached[done] == here
        invariant every at in 0..done { is_spent(mesh, is_open, reached[at], route[next]) }
        invariant every other in mesh.neighbors[here][..seen] {
          not is_open[other] or other == route[next]
        }

        invariant is_open.count_of(true) + reached.size == left
        decreases next

        proof step_past(mesh, old is_open, start, targets, route, is_open, next, here, node)
        enter(route[next], edit is_open, edit reached)
        next -= 1
      }
    }

    done += 1
  }

  proof off_the_route(mesh, old is_open, start, targets, route)
  true
}

fn enter(node: Node, edit is_open: List<Bool>, edit reached: List<Node>) {
  proved require node < is_open.size

  is_open[node] = false
  reached.push(node)
}

fn reopen(reached: [Node], edit is_open: List<Bool>, is_relay: ProofOnly<[Bool]>) {
  proved require marks(is_relay, is_open, reached)
  claim is_open == is_relay

  for at, node in reached {
    invariant is_subset(is_open, is_relay) and every other in 0..is_open.size {
      is_open[other] or not is_relay[other] or reached[at..].has(other)
    }

    is_open[node] = true
  }
}
