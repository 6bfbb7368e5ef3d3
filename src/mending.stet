// Repairs a backbone when its mesh changes, and reports what moved.

part of selection

// What a repair changed. Each list is in ascending order.
pub data Repair {
  // The nodes that became relays, and those that stopped.
  promoted: List<Node> = [],
  retired: List<Node> = [],
  // Every node whose `relay_of` is different. A new node counts as having had none.
  reassigned: List<Node> = [],
  // The nodes that have lost their relay and got no other, and any new nodes that have none.
  newly_stranded: List<Node> = [],
  // Every node whose `backup_of` is different. A new node counts as having had none.
  backup_changed: List<Node> = [],
}

// Changes the mesh, and repairs the backbone around the changes. If one of them is refused, nothing
// changes. Changes that could affect the backbone cost a pass over the whole mesh, so pass those
// that come together in one call.
pub fn Backbone.mend(edit self, changes: [Change]) -> Repair fails Problem {
  claim terminates
  claim succeeds == is_valid_batch(changes, old @mesh.neighbors.size)
  claim if succeeds { is_changed_by(changes, old @mesh, @mesh) } else { identical(self, old self) }
  claim if succeeds { is_report(result, old self, self) }
  claim if succeeds {
    keeps_what_it_can(@mesh, @relay_flags, old @assigned, @assigned)
  }

  claim @is_sturdy == old @is_sturdy
  claim keeps_backups(old self, self)
  claim if succeeds { keeps_good_relays(old self, self) }

  // If relays move, the new ones depend on the meshes and the old relays, and not on who used
  // which.
  claim if succeeds and not @could_have(padded(old @relay_flags, @pieces.size)) {
    @relay_flags == repaired_relays(
      @mesh,
      @pieces,
      padded(old @relay_flags, @pieces.size),
      served_nodes(old @mesh, old @relay_flags, @pieces.size),
      @mesh.altered_since(old @mesh),
      @is_sturdy,
    )
  }

  if changes.all(change => @is_unaffected_by(change)) {
    @apply_without_repair(changes)
    return Repair {}
  }

  // The old mesh is kept to compare with. The copy costs little beside the repair's other passes.
  var mesh = copy @mesh
  mesh.apply(changes)
  repaired = @repaired_for(mesh)
  repair = report(self, repaired)
  self = repaired
  repair
}

// A backbone for the changed mesh, which keeps what it can of this one.
fn Backbone.repaired_for(self, take mesh: Mesh) -> Backbone {
  proved require mesh.neighbors.size >= @mesh.neighbors.size
  claim identical(result.mesh, old mesh) and result.is_sturdy == @is_sturdy
  claim keeps_what_it_can(result.mesh, result.relay_flags, @assigned, result.assigned)
  claim keeps_backups(self, result) and keeps_good_relays(self, result)
  claim if not result.could_have(padded(@relay_flags, result.pieces.size)) {
    result.relay_flags == repaired_relays(
      result.mesh,
      result.pieces,
      padded(@relay_flags, result.pieces.size),
      served_nodes(@mesh, @relay_flags, result.pieces.size),
      result.mesh.altered_since(@mesh),
      @is_sturdy,
    )
  }

  was_relay = List.filled_by(mesh.node_count(), node => @relay_flags.get(node) == true)
  had_service = List.filled_by(mesh.node_count(), node => entry_for(@assigned, node) is not none)
  prove was_relay == padded(@relay_flags, mesh.neighbors.size)
  prove had_service == served_nodes(@mesh, @relay_flags, mesh.neighbors.size)

  // A batch may name nodes that it leaves as they were, so the meshes show where to repair.
  altered = mesh.altered_since(@mesh)
  pieces = piece_labels(mesh)
  is_relay = repaired_relays(mesh, pieces, was_relay, had_service, altered, @is_sturdy)
  (assigned, backups) = assign(mesh, is_relay, @is_sturdy, @assigned, @backups)
  Backbone { mesh, is_sturdy: @is_sturdy, relay_flags: is_relay, assigned, backups, pieces }
}

fn report(before: Backbone, after: Backbone) -> Repair {
  proved require before.pieces.size <= after.pieces.size and before.is_sturdy == after.is_sturdy
  claim is_report(result, before, after)

  Repair {
    promoted: after.relays().filter(node => before.relay_flags.get(node) != true),
    retired: before.relays().filter(node => not after.is_relay(node)),
    reassigned: differences(before.assigned, after.assigned),
    newly_stranded: after.stranded()
      .filter(node => node >= before.assigned.size or before.assigned[node] is not none),
    backup_changed: differences(before.backups, after.backups),
  }
}

// The nodes that two lists give different relays, in ascending order.
fn differences(before: [Node?], after: [Node?]) -> List<Node> {
  claim is_ascending(result)
  claim every node: Node {
    result.has(node) == (node < after.size and entry_for(before, node) != after[node])
  }

  flagged_nodes(List.filled_by(after.size, node => entry_for(before, node) != after[node]))
}

// Changes just the mesh, which saves the passes over it that a repair makes.
fn Backbone.apply_without_repair(edit self, changes: [Change]) fails Problem {
  proved require every change in changes { @is_unaffected_by(change) }
  claim succeeds == is_valid_batch(changes, old @mesh.neighbors.size)
  claim if succeeds { is_changed_by(changes, old @mesh, @mesh) } else { identical(self, old self) }
  claim @is_sturdy == old @is_sturdy and @relay_flags == old @relay_flags and @pieces == old @pieces
  claim @assigned == old @assigned and @backups == old @backups

  @mesh.apply(changes)
  proof lemmas.only_as_asked(changes, old @mesh)
  proof lemmas.pieces_survive(old @mesh, @mesh, @pieces, @relay_flags, @assigned)
  proof lemmas.none_becomes_spare(old @mesh, @mesh, @pieces, @relay_flags, @assigned)
  proof lemmas.fewest_stay_stranded(old @mesh, @mesh, @pieces, @relay_flags, @assigned)
  prove if @is_sturdy { has_same_reach(old @mesh, @mesh) }
  proof levels_dont_matter(old @mesh, @mesh, @pieces, @relay_flags)
}

// Whether a change plainly leaves every rule standing, as most do. No such change alters what this
// reads, so it can judge a whole batch before any of it is made.
fn Backbone.is_unaffected_by(self, change: Change) -> Bool {
  // Any link or bar can change what's asked of a sturdy backbone, even between non-relays.
  if @is_sturdy and change is not :set_level(_, _) { return false }
  match change {
    :link(a, b) => @is_client(a) and @is_client(b) and @pieces[a] == @pieces[b]
    :unlink(a, b) => @can_do_without(a, b) or @can_do_without(b, a)
    :bar(node) => @is_client(node)
    :set_level(node, level) => {
      @mesh.levels.get(node) is some(present)
        and @mesh.is_empty_at(present) == @mesh.is_empty_at(level)
    }
    :isolate(_) | :unbar(_) | :add_node(_) => false
  }
}

// Whether there's such a node, and another node is its relay.
fn Backbone.is_client(self, node: Int) -> Bool {
  0 <= node < @assigned.size and @assigned[node] is some(relay) and relay != node
}

// Whether a client has no need of its link to another node, and that node is served too.
fn Backbone.can_do_without(self, client: Int, other: Int) -> Bool {
  @is_client(client)
    and 0 <= other < @assigned.size
    and @assigned[other] is not none
    and @assigned[client] != Node(other)
}
