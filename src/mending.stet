// Repairs a backbone when its mesh changes, and reports what moved.

part of selection

// What a repair changed. Each list is in ascending order.
pub data Repair {
  // The nodes that became relays, and those that stopped.
  promoted: List<Node> = [],
  retired: List<Node> = [],
  // Every node whose `relay_of` is different. A new node counts as having had none.
  reassigned: List<Node> = [],
  // The nodes that have lost their relay and got no other, and any new nodes that have none.
  newly_stranded: List<Node> = [],
  // Every node whose `backup_of` is different. A new node counts as having had none.
  backup_changed: List<Node> = [],
}

// Changes the mesh, and repairs the backbone around the changes. If one of them is refused, nothing
// changes. Changes that could affect the backbone cost a pass over the whole mesh, so pass those
// that come together in one call.
pub fn Backbone.mend(edit self, changes: [Change]) -> Repair fails Problem {
  claim terminates
  claim succeeds == is_valid_batch(changes, old @mesh.neighbors.size)
  claim if succeeds { is_changed_by(changes, old @mesh, @mesh) } else { identical(self, old self) }
  claim if succeeds { is_report(result, old self, self) }
  claim if succeeds {
    keeps_what_it_can(@mesh, @relay_flags, old @assigned, @assigned)
  }

  claim @is_sturdy == old @is_sturdy
  claim every node in 0..@mesh.neighbors.size {
    keeps_its_backup(
      @mesh,
      @relay_flags,
      node,
      (old self).relay_and_backup(node),
      @relay_and_backup(node),
    )
  }

  // No relay moves if the old ones still meet the rules.
  claim if succeeds and @could_have(padded(old @relay_flags, @pieces.size)) {
    @relay_flags == padded(old @relay_flags, @pieces.size)
  }

  // Otherwise the new ones depend on the meshes and the old relays, and not on who used which.
  claim if succeeds and not @could_have(padded(old @relay_flags, @pieces.size)) {
    @relay_flags == repaired_relays(
      @mesh,
      @pieces,
      padded(old @relay_flags, @pieces.size),
      served_nodes(old @mesh, old @relay_flags, @pieces.size),
      @mesh.altered_since(old @mesh),
      @is_sturdy,
    )
  }

  if changes.all(change => @is_unaffected_by(change)) {
    @mesh.apply(changes)
    proof lemmas.pieces_survive(old @mesh, @mesh, @pieces, @relay_flags, @assigned)
    proof lemmas.none_becomes_spare(old @mesh, @mesh, @pieces, @relay_flags, @assigned)
    proof lemmas.fewest_stay_stranded(old @mesh, @mesh, @pieces, @relay_flags, @assigned)
    prove if @is_sturdy { has_same_reach(old @mesh, @mesh) }
    proof levels_dont_matter(old @mesh, @mesh, @pieces, @relay_flags)
    prove padded(old @relay_flags, @pieces.size) == @relay_flags
    prove would_do(@mesh, @pieces, @relay_flags, @is_sturdy)
    return Repair {}
  }

  // A batch may name nodes that it leaves as they were, so the meshes are compared to find where to
  // repair. The copy costs little beside the other passes over the mesh.
  before = copy @mesh
  @mesh.apply(changes)
  altered = @mesh.altered_since(before)

  var previous = copy @assigned
  previous.grow_to(@mesh.node_count(), none)

  was_relay = List.filled_by(previous.size, node => previous[node] == node)
  prove was_relay == padded(old @relay_flags, @mesh.neighbors.size)
  @pieces = piece_labels(@mesh)
  had_service = previous.map(relay => relay is not none)
  prove had_service == served_nodes(old @mesh, old @relay_flags, @pieces.size)
  is_relay = repaired_relays(@mesh, @pieces, was_relay, had_service, altered, @is_sturdy)
  @relay_flags = is_relay
  var previous_backups = copy @backups
  if @is_sturdy {
    previous_backups.grow_to(@mesh.node_count(), none)
    (@assigned, @backups) = assign_with_backups(@mesh, is_relay, previous, previous_backups)
  } else {
    @assigned = assign(@mesh, is_relay, previous)
  }

  Repair {
    promoted: @mesh.nodes_where(node => is_relay[node] and not was_relay[node]),
    retired: @mesh.nodes_where(node => was_relay[node] and not is_relay[node]),
    reassigned: differences(previous, @assigned),
    newly_stranded: @stranded()
      .filter(node => node >= before.node_count() or previous[node] is not none),
    backup_changed: differences(previous_backups, @backups),
  }
}

// The nodes that two lists give different relays, in ascending order.
fn differences(before: [Node?], after: [Node?]) -> List<Node> {
  proved require before.size == after.size
  claim is_ascending(result)
  claim every node: Node {
    result.has(node) == (node < after.size and before[node] != after[node])
  }

  flagged_nodes(List.filled_by(after.size, node => before[node] != after[node]))
}

// Whether a change plainly leaves every rule standing, as most do. No such change alters what this
// reads, so it can judge a whole batch before any of it is made.
fn Backbone.is_unaffected_by(self, change: Change) -> Bool {
  // Any link or bar can change what's asked of a sturdy backbone, even between non-relays.
  if @is_sturdy and change is not :set_level(_, _) { return false }
  match change {
    :link(a, b) => @is_client(a) and @is_client(b) and @pieces[a] == @pieces[b]
    :unlink(a, b) => @can_do_without(a, b) or @can_do_without(b, a)
    :bar(node) => @is_client(node)
    :set_level(node, level) => {
      @mesh.levels.get(node) is some(present)
        and @mesh.is_empty_at(present) == @mesh.is_empty_at(level)
    }
    :isolate(_) | :unbar(_) | :add_node(_) => false
  }
}

// Whether there's such a node, and another node is its relay.
fn Backbone.is_client(self, node: Int) -> Bool {
  0 <= node < @assigned.size and @assigned[node] is some(relay) and relay != node
}

// Whether a client has no need of its link to another node, and that node is served too.
fn Backbone.can_do_without(self, client: Int, other: Int) -> Bool {
  @is_client(client)
    and 0 <= other < @assigned.size
    and @assigned[other] is not none
    and @assigned[client] != Node(other)
}
