// Looks for ways of one or two links, before a search has to spread through a crowd.
//
// A gateway may have thousands of neighbors, and most of them may have been dropped already. So
// nothing here reads a long list of links from its start if it can help it.

part of detours

// The relay that a way goes through, and the target that it ends at. For a way of one link, both
// are the target.
data Way { via: Node, target: Node }

// Whether there's a short way to a target, and another round each relay on it that could be lost.
// If not, there may still be longer ones.
fn has_short_ways(
  mesh: Mesh,
  is_relay: [Bool],
  dropped: Node,
  start: Node,
  targets: Set<Node>,
) -> Bool {
  proved require is_errand(mesh, is_relay, start, targets)
  claim if result { reaches_despite_any(mesh, is_relay, start, targets) }

  way = short_way(mesh, is_relay, dropped, start, targets, lost: none) else return false
  (way.via == way.target or short_way(mesh, is_relay, dropped, start, targets, way.via) is not none)
    and (targets.size == 1
      or short_way(mesh, is_relay, dropped, start, targets, way.target) is not none)
}

// A way of one or two links to a target, which avoids the lost relay if there is one.
fn short_way(
  mesh: Mesh,
  is_relay: [Bool],
  dropped: Node,
  start: Node,
  targets: Set<Node>,
  lost: Node?,
) -> Way? {
  proved require is_errand(mesh, is_relay, start, targets)
  claim if result is some(way) {
    lost != way.via and lost != way.target and is_way(mesh, is_relay, start, targets, way)
  }

  if target_beside(mesh, start, targets, lost) is some(target) {
    return Way { via: target, target }
  }

  // This works outward from the dropped node's place among the links. In whatever order they're
  // dropped, the nearest relay that's left is a logarithmic number of places away on average.
  neighbors = mesh.neighbors[start]
  middle = neighbors.partition_point(node => node < dropped)
  for distance in 1..neighbors.size {
    for at in [middle + distance, middle - distance] {
      via = neighbors.get(at) else continue
      if not is_relay[via] or lost == via { continue }
      if target_beside(mesh, via, targets, lost) is some(target) { return Way { via, target } }
    }
  }

  none
}

// It goes through the node's neighbors or the targets, whichever are fewer.
inline fn target_beside(mesh: Mesh, node: Node, targets: Set<Node>, lost: Node?) -> Node? {
  proved require node < mesh.neighbors.size
    and every target in targets { target < mesh.neighbors.size }
  claim if result is some(target) {
    lost != target and targets.has(target) and mesh.neighbors[node].has(target)
  }

  if mesh.neighbors[node].size <= targets.size {
    return mesh.neighbors[node].first_where(other => lost != other and targets.has(other))
  }

  // The first two targets are tried for every node, so their links are in the processor's cache.
  // After those, the latest are the likeliest to be near this node.
  for turn in 0..targets.size {
    target = targets.key_at(if turn < 2 { turn } else { targets.size + 1 - turn })
    if lost != target and mesh.are_linked(target, node) { return target }
  }

  none
}
