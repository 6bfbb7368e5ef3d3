// What a caller's lists and changes ask of a mesh, for its claims. None of this is ever compiled.

import ./mesh { Mesh, Node }

// No level is negative, and every node that's named has one.
internal spec fn is_valid_mesh(levels: [Int], links: [(Int, Int)], barred: [Int]) -> Bool {
  (every level in levels { level >= 0 })
    and (every node in barred { 0 <= node < levels.size })
    and are_within(links, levels.size)
}

internal spec fn are_within(links: [(Int, Int)], node_count: Int) -> Bool {
  every link in links { 0 <= link.0 < node_count and 0 <= link.1 < node_count }
}

// The mesh has these levels, links and bars, and no others.
internal spec fn holds_just(mesh: Mesh, levels: [Int], links: [(Int, Int)], barred: [Int]) -> Bool {
  mesh.neighbors.size == levels.size
    and (every node in 0..levels.size {
      mesh.levels[node] == levels[node] and mesh.is_barred[node] == barred.has(node)
    })
    and has_just_links(mesh.neighbors, links)
}

internal spec fn has_just_links(neighbors: [List<Node>], links: [(Int, Int)]) -> Bool {
  every a in 0..neighbors.size {
    every b in 0..neighbors.size {
      neighbors[a].has(b) == (a != b and (links.has((a, b)) or links.has((b, a))))
    }
  }
}
