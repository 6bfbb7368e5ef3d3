// What a caller's lists and changes ask of a mesh, for its claims. None of this is ever compiled.

import ./mesh { Change, Measure, Mesh, Node }

// No level is negative, and every node that's named has one.
internal spec fn is_valid_mesh(levels: [Int], links: [(Int, Int)], barred: [Int]) -> Bool {
  (every level in levels { level >= 0 })
    and (every node in barred { 0 <= node < levels.size })
    and are_within(links, levels.size)
}

internal spec fn are_within(links: [(Int, Int)], node_count: Int) -> Bool {
  every link in links { 0 <= link.0 < node_count and 0 <= link.1 < node_count }
}

// The mesh has these levels, links and bars, and no others.
internal spec fn holds_just(mesh: Mesh, levels: [Int], links: [(Int, Int)], barred: [Int]) -> Bool {
  mesh.neighbors.size == levels.size
    and (every node in 0..levels.size {
      mesh.levels[node] == levels[node] and mesh.is_barred[node] == barred.has(node)
    })
    and has_just_links(mesh.neighbors, links)
}

internal spec fn has_just_links(neighbors: [List<Node>], links: [(Int, Int)]) -> Bool {
  every a in 0..neighbors.size {
    every b in 0..neighbors.size {
      neighbors[a].has(b) == (a != b and (links.has((a, b)) or links.has((b, a))))
    }
  }
}

// Each change names nodes that exist by its turn, and no negative level.
internal spec fn is_valid_batch(changes: [Change], node_count: Int) -> Bool {
  every at, change in changes {
    is_valid_change(change, count_after(changes[..at], node_count))
  }
}

internal spec fn is_valid_change(change: Change, node_count: Int) -> Bool {
  match change {
    :link(a, b) | :unlink(a, b) => 0 <= a < node_count and 0 <= b < node_count
    :isolate(node) | :bar(node) | :unbar(node) => 0 <= node < node_count
    :set_level(node, level) => 0 <= node < node_count and level >= 0
    :add_node(level) => level >= 0
  }
}

// Each level, bar and link is as the last change that speaks of it asks, or as it was if none does.
internal spec fn is_changed_by(changes: [Change], before: Mesh, after: Mesh) -> Bool {
  after.measure == before.measure
    and after.neighbors.size == count_after(changes, before.neighbors.size)
    and (every node in 0..after.neighbors.size {
      after.levels[node] == level_after(changes, before, node)
        and after.is_barred[node] == is_barred_after(changes, before, node)
    })
    and every a in 0..after.neighbors.size {
      every b: Node {
        after.neighbors[a].has(b) == is_linked_after(changes, before, a, b)
      }
    }
}

internal spec fn count_after(changes: [Change], node_count: Int) -> Int {
  node_count + changes.count(change => change is :add_node(_))
}

internal spec fn level_after(changes: [Change], mesh: Mesh, node: Int) -> Int {
  last = changes.last() else return mesh.levels.get(node) else 0
  earlier = changes[..changes.size - 1]
  match last {
    :set_level(named, level) if named == node => level
    :add_node(level) if count_after(earlier, mesh.neighbors.size) == node => level
    else => level_after(earlier, mesh, node)
  }
}

internal spec fn is_barred_after(changes: [Change], mesh: Mesh, node: Int) -> Bool {
  claim if mesh.is_barred.get(node) == true and not result {
    any change in changes { change is :unbar(named) and named == node }
  }

  last = changes.last() else return mesh.is_barred.get(node) == true
  match last {
    :bar(named) if named == node => true
    :unbar(named) if named == node => false
    else => is_barred_after(changes[..changes.size - 1], mesh, node)
  }
}

internal spec fn is_linked_after(changes: [Change], mesh: Mesh, a: Int, b: Node) -> Bool {
  last = changes.last() else return 0 <= a < mesh.neighbors.size and mesh.neighbors[a].has(b)
  match last {
    :link(x, y) if (x == a and y == b) or (x == b and y == a) => a != b
    :unlink(x, y) if (x == a and y == b) or (x == b and y == a) => false
    :isolate(node) if node == a or node == b => false
    else => is_linked_after(changes[..changes.size - 1], mesh, a, b)
  }
}

// Wear adds to a cost, and takes from energy until there's none left.
internal spec fn worn(measure: Measure, level: Int, wear: Int) -> Int {
  if measure == :cost { level + wear } else if wear < level { level - wear } else { 0 }
}

// The meshes only differ in that each node with less energy than is needed is barred too.
internal spec fn is_barred_under(needed: Int, before: Mesh, after: Mesh) -> Bool {
  after.measure == before.measure
    and after.levels == before.levels
    and after.neighbors == before.neighbors
    and every node, level in before.levels {
      after.is_barred[node]
        == (before.is_barred[node] or (before.measure == :energy and level < needed))
    }
}
