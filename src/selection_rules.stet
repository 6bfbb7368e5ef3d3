// The terms in the claims of a backbone's calls that look inside it, or at a caller's lists. None
// of this is ever compiled.

part of selection

// A repair's lists hold just the nodes that differ between two backbones.
spec fn is_report(repair: Repair, before: Backbone, after: Backbone) -> Bool {
  is_ascending(repair.promoted)
    and is_ascending(repair.retired)
    and is_ascending(repair.reassigned)
    and is_ascending(repair.newly_stranded)
    and is_ascending(repair.backup_changed)
    and every node: Node {
      was_relay = before.relay_flags.get(node) == true
      is_relay = after.relay_flags.get(node) == true
      repair.promoted.has(node) == (is_relay and not was_relay)
        and repair.retired.has(node) == (was_relay and not is_relay)
        and repair.reassigned.has(node) == (after.relay_or_none(node) != before.relay_or_none(node))
        and repair.newly_stranded.has(node)
          == (after.is_stranded(node) and not before.is_stranded(node))
        and repair.backup_changed.has(node)
          == (after.backup_or_none(node) != before.backup_or_none(node))
    }
}

// Each node keeps its backup if it can, or moves to it if its own relay is gone.
spec fn keeps_backups(before: Backbone, after: Backbone) -> Bool {
  every node in 0..after.mesh.neighbors.size {
    keeps_its_backup(
      after.mesh,
      after.relay_flags,
      node,
      before.relay_and_backup(node),
      after.relay_and_backup(node),
    )
  }
}

// No relay moves if the old ones still meet the rules.
spec fn keeps_good_relays(before: Backbone, after: Backbone) -> Bool {
  was_relay = padded(before.relay_flags, after.pieces.size)
  not after.could_have(was_relay) or after.relay_flags == was_relay
}

// The same relays, in a mesh that may have gained nodes.
spec fn padded(is_relay: [Bool], node_count: Int) -> [Bool] {
  range_list(0, node_count).map(node => is_relay.get(node) == true)
}

// A flag for each node that these relays serve, in a mesh that may since have gained nodes.
spec fn served_nodes(mesh: Mesh, is_relay: [Bool], node_count: Int) -> [Bool] {
  range_list(0, node_count).map(node => is_served(mesh, is_relay, node))
}

// A flag for each node, which says whether it's in the list.
spec fn listed(nodes: [Int], node_count: Int) -> [Bool] {
  range_list(0, node_count).map(node => nodes.has(node))
}

spec fn Backbone.relay_or_none(self, node: Node) -> Node? {
  if node < @assigned.size { @relay_of(node) } else { none }
}

spec fn Backbone.backup_or_none(self, node: Node) -> Node? {
  if node < @assigned.size { @backup_of(node) } else { none }
}

spec fn Backbone.relay_and_backup(self, node: Node) -> (Node?, Node?) {
  (@relay_or_none(node), @backup_or_none(node))
}

// These relays would do as well as the backbone's own.
spec fn Backbone.could_have(self, is_relay: [Bool]) -> Bool {
  would_do(@mesh, @pieces, is_relay, @is_sturdy)
}

spec fn Backbone.is_stranded(self, node: Node) -> Bool {
  node < @assigned.size and @assigned[node] is none
}

internal spec fn Backbone.rests_the_tired(self) -> Bool {
  rests_the_tired_as(@mesh, @pieces, @relay_flags, @is_sturdy)
}

internal spec fn Backbone.is_on_freshest_side(self) -> Bool {
  is_on_freshest_side(@mesh, @pieces, @relay_flags)
}
