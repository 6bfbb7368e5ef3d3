// The steps behind the claims about changing a mesh.

part of mesh

proof fn one_more_change(changes: [Change], start: Mesh, before: Mesh, after: Mesh) {
  require changes.size > 0, is_valid_batch(changes, start.neighbors.size)
  require is_changed_by(changes[..changes.size - 1], start, before)
  require is_changed_by([changes[changes.size - 1]], before, after)
  claim is_changed_by(changes, start, after)

  new_nodes_are_blank(changes[..changes.size - 1], start, before.neighbors.size)
}

// A node that hasn't been added yet has no bar and no link.
proof fn new_nodes_are_blank(changes: [Change], mesh: Mesh, node: Int) {
  require is_valid_batch(changes, mesh.neighbors.size)
  require node >= count_after(changes, mesh.neighbors.size)
  claim not is_barred_after(changes, mesh, node)
  claim every other: Node { not is_linked_after(changes, mesh, node, other) }

  if changes.size > 0 { new_nodes_are_blank(changes[..changes.size - 1], mesh, node) }
}

internal proof fn same_nodes(a: [Node], b: [Node]) {
  require is_ascending(a), is_ascending(b), every node: Node { a.has(node) == b.has(node) }
  claim a == b
}

// The same changes make the same mesh.
internal proof fn same_changes(changes: [Change], before: Mesh, a: Mesh, b: Mesh) {
  require is_changed_by(changes, before, a), is_changed_by(changes, before, b)
  claim identical(a, b)

  prove every node in 0..a.neighbors.size { a.neighbors[node] == b.neighbors[node] } by {
    same_nodes(a.neighbors[node], b.neighbors[node])
  }
}
