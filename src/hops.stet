// Measures how far nodes are from a change, so that a repair can stay near it.

import ./mesh { Mesh, Node }

// Each node's distance from the nearest start. With no path it's the node count, which is further
// than any path goes.
internal fn hops_from(mesh: Mesh, starts: [Node]) -> List<Size> {
  proved require every start in starts { start < mesh.neighbors.size }
  claim result.size == mesh.neighbors.size

  unreached = mesh.node_count()
  var hops = List.filled(mesh.node_count(), unreached), queue = Deque<Node>()
  for start in starts {
    if hops[start] == unreached { queue.push_back(start) }
    hops[start] = 0
  }

  while queue.pop_front() is some(node) {
    invariant every other in queue {
      other < hops.size and hops[other] + hops.count_of(unreached) < unreached
    }

    decreases hops.count_of(unreached) + queue.size

    spec left = hops.count_of(unreached) + queue.size
    for neighbor in mesh.neighbors[node] {
      invariant hops.count_of(unreached) + queue.size == left
      invariant hops[node] + hops.count_of(unreached) < unreached

      if hops[neighbor] != unreached { continue }
      hops[neighbor] = hops[node] + 1
      queue.push_back(neighbor)
    }
  }

  hops
}

// Of two nodes that are equally near, the less fit comes first.
internal fn nearest_first(mesh: Mesh, hops: [Size], nodes: [Node]) -> List<Node> {
  proved require hops.size == mesh.neighbors.size and every node in nodes { node < hops.size }
  claim every node in nodes { result.has(node) }
  claim is_permutation(result, nodes)

  nodes.sorted_by(node => (hops[node], mesh.fitness(node)))
}
