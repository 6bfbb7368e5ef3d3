// A mesh together with its relays.

part proofs/resuming

import ./assign { assign, assign_afresh, assign_with_backups }
import ./islands { piece_labels }
import ./lemmas
import ./mesh {
  Change, Mesh, Node, Problem, checked_flags, flagged_nodes, is_ascending, same_changes, same_nodes,
}
import ./prune { weak_points }
import ./relays { Aim, fresh_relays, repaired_relays }
import ./requests { is_changed_by, is_valid_batch }
import ./rules {
  are_all_able, are_labels_low, are_pieces, are_relays_connected, has_no_spare_relay,
  has_relay_in_each_piece, is_assignment, is_on_freshest_side, is_served, is_service_spread,
  is_weak_point, keeps_what_it_can, strands_fewest,
}
import ./sturdy { has_same_reach, levels_dont_matter }
import ./sturdy_rules {
  are_backups, is_just_sturdy, keeps_its_backup, rests_the_tired_as, would_do,
}

pub type Backbone {
  pub readonly mesh: Mesh,
  // Whether it was asked to survive the loss of a relay.
  pub readonly is_sturdy: Bool,
  relay_flags: List<Bool>,
  // Each node's relay. That's the node itself for a relay, and none for a node that's stranded.
  assigned: List<Node?>,
  // Each node's backup, if it has one. It's empty in a plain backbone.
  backups: List<Node?>,
  // Two nodes have the same label here if they're in the same piece of the mesh.
  pieces: List<Node>,
}
  claim are_pieces(@mesh, @pieces) and are_labels_low(@pieces)
  // Within each piece, the relays are connected.
  claim are_relays_connected(@mesh, @pieces, @relay_flags)
  // A node that's barred, or has no energy left, is never a relay.
  claim are_all_able(@mesh, @relay_flags)
  // Every node is a relay or is given a neighbor that is one, unless none of its neighbors is.
  claim is_assignment(@mesh, @relay_flags, @assigned)
  // A node is only stranded if nodes that can't relay cut it off from the backbone.
  claim has_relay_in_each_piece(@mesh, @pieces, @relay_flags)
  claim is_service_spread(@mesh, @assigned)
  // No other connected relays would strand fewer.
  claim strands_fewest(@mesh, @pieces, @relay_flags)
  // No single relay can be dropped.
  claim @is_sturdy or has_no_spare_relay(@mesh, @pieces, @relay_flags)
  // A sturdy backbone survives the loss of a relay, and wouldn't with any one relay fewer.
  claim if @is_sturdy { is_just_sturdy(@mesh, @pieces, @relay_flags) }
  claim if @is_sturdy {
    are_backups(@mesh, @relay_flags, @assigned, @backups)
  } else {
    @backups.is_empty()
  }

// What a repair changed. Each list is in ascending order.
pub data Repair {
  // The nodes that became relays, and those that stopped.
  promoted: List<Node> = [],
  retired: List<Node> = [],
  // Every node whose `relay_of` is different. A new node counts as having had none.
  reassigned: List<Node> = [],
  // The nodes that have lost their relay and got no other, and any new nodes that have none.
  newly_stranded: List<Node> = [],
  // Every node whose `backup_of` is different. A new node counts as having had none.
  backup_changed: List<Node> = [],
}

// A repair's lists hold just the nodes that differ between two backbones.
spec fn is_report(repair: Repair, before: Backbone, after: Backbone) -> Bool {
  is_ascending(repair.promoted)
    and is_ascending(repair.retired)
    and is_ascending(repair.reassigned)
    and is_ascending(repair.newly_stranded)
    and is_ascending(repair.backup_changed)
    and every node: Node {
      was_relay = before.relay_flags.get(node) == true
      is_relay = after.relay_flags.get(node) == true
      repair.promoted.has(node) == (is_relay and not was_relay)
        and repair.retired.has(node) == (was_relay and not is_relay)
        and repair.reassigned.has(node) == (after.relay_or_none(node) != before.relay_or_none(node))
        and repair.newly_stranded.has(node)
          == (after.is_stranded(node) and not before.is_stranded(node))
        and repair.backup_changed.has(node)
          == (after.backup_or_none(node) != before.backup_or_none(node))
    }
}

// The same relays, in a mesh that may have gained nodes.
spec fn padded(is_relay: [Bool], node_count: Int) -> [Bool] {
  range_list(0, node_count).map(node => is_relay.get(node) == true)
}

// A flag for each node that these relays serve, in a mesh that may since have gained nodes.
spec fn served_nodes(mesh: Mesh, is_relay: [Bool], node_count: Int) -> [Bool] {
  range_list(0, node_count).map(node => is_served(mesh, is_relay, node))
}

// A flag for each node, which says whether it's in the list.
spec fn listed(nodes: [Int], node_count: Int) -> [Bool] {
  range_list(0, node_count).map(node => nodes.has(node))
}

spec fn Backbone.relay_or_none(self, node: Node) -> Node? {
  if node < @assigned.size { @relay_of(node) } else { none }
}

spec fn Backbone.backup_or_none(self, node: Node) -> Node? {
  if node < @assigned.size { @backup_of(node) } else { none }
}

spec fn Backbone.relay_and_backup(self, node: Node) -> (Node?, Node?) {
  (@relay_or_none(node), @backup_or_none(node))
}

// These relays would do as well as the backbone's own.
spec fn Backbone.could_have(self, is_relay: [Bool]) -> Bool {
  would_do(@mesh, @pieces, is_relay, @is_sturdy)
}

spec fn Backbone.is_stranded(self, node: Node) -> Bool {
  node < @assigned.size and @assigned[node] is none
}

// Selects the relays for a mesh. A sturdy backbone has more of them, so that it can lose any one
// and carry on, except at the mesh's own bottlenecks.
pub fn Backbone.new(take mesh: Mesh, sturdy: Bool = false) -> Backbone {
  claim terminates
  claim identical(result.mesh, old mesh) and result.is_sturdy == sturdy
  claim result.is_on_freshest_side()

  Backbone.choose(mesh, :few, sturdy)
}

// Takes up the relays that are already running, as after a restart. If they break a rule of this
// kind of backbone, they're mended, and `relays()` then differs from the list.
pub fn Backbone.resume(take mesh: Mesh, relays: [Int], sturdy: Bool = false) -> Backbone
    fails Problem {
  claim terminates
  claim succeeds == every node in relays { 0 <= node < (old mesh).neighbors.size }
  claim if succeeds {
    identical(result.mesh, old mesh) and result.is_sturdy == sturdy
  }

  // No relay moves if the listed ones meet the rules.
  claim if succeeds and result.could_have(listed(relays, result.pieces.size)) {
    result.relay_flags == listed(relays, result.pieces.size)
  }

  // The list is sorted so that its order doesn't decide which unknown node is named.
  was_relay = checked_flags(relays.sorted(), mesh.node_count())
  prove was_relay == listed(relays, mesh.neighbors.size)
  had_service = List.filled_by(mesh.node_count(), node => {
    was_relay[node] or mesh.neighbors[node].any(neighbor => was_relay[neighbor])
  })

  pieces = piece_labels(mesh)
  is_relay = repaired_relays(mesh, pieces, was_relay, had_service, altered: [], is_sturdy: sturdy)
  (assigned, backups) = assign_afresh(mesh, is_relay, sturdy)
  Backbone { mesh, is_sturdy: sturdy, relay_flags: is_relay, assigned, backups, pieces }
}

// Selects relays so that the most tired one is as fresh as it can be, though that may take a few
// more of them.
internal fn Backbone.resting_the_tired(take mesh: Mesh, is_sturdy: Bool) -> Backbone {
  claim identical(result.mesh, old mesh) and result.rests_the_tired()
  claim result.is_sturdy == is_sturdy and result.is_on_freshest_side()

  Backbone.choose(mesh, :least_tired, is_sturdy)
}

internal spec fn Backbone.rests_the_tired(self) -> Bool {
  rests_the_tired_as(@mesh, @pieces, @relay_flags, @is_sturdy)
}

internal spec fn Backbone.is_on_freshest_side(self) -> Bool {
  is_on_freshest_side(@mesh, @pieces, @relay_flags)
}

fn Backbone.choose(take mesh: Mesh, aim: Aim, is_sturdy: Bool) -> Backbone {
  claim identical(result.mesh, old mesh) and result.is_sturdy == is_sturdy
  claim result.is_on_freshest_side()
  claim if aim == :least_tired { result.rests_the_tired() }

  pieces = piece_labels(mesh)
  is_relay = fresh_relays(mesh, pieces, aim, is_sturdy)
  (assigned, backups) = assign_afresh(mesh, is_relay, is_sturdy)
  Backbone { mesh, is_sturdy, relay_flags: is_relay, assigned, backups, pieces }
}

// Changes the mesh, and repairs the backbone around the changes. If one of them is refused, nothing
// changes. Changes that could affect the backbone cost a pass over the whole mesh, so pass those
// that come together in one call.
pub fn Backbone.mend(edit self, changes: [Change]) -> Repair fails Problem {
  claim terminates
  claim succeeds == is_valid_batch(changes, old @mesh.neighbors.size)
  claim if succeeds { is_changed_by(changes, old @mesh, @mesh) } else { identical(self, old self) }
  claim if succeeds { is_report(result, old self, self) }
  claim if succeeds {
    keeps_what_it_can(@mesh, @relay_flags, old @assigned, @assigned)
  }

  claim @is_sturdy == old @is_sturdy
  claim every node in 0..@mesh.neighbors.size {
    keeps_its_backup(
      @mesh,
      @relay_flags,
      node,
      (old self).relay_and_backup(node),
      @relay_and_backup(node),
    )
  }

  // No relay moves if the old ones still meet the rules.
  claim if succeeds and @could_have(padded(old @relay_flags, @pieces.size)) {
    @relay_flags == padded(old @relay_flags, @pieces.size)
  }

  // Otherwise the new ones depend on the meshes and the old relays, and not on who used which.
  claim if succeeds and not @could_have(padded(old @relay_flags, @pieces.size)) {
    @relay_flags == repaired_relays(
      @mesh,
      @pieces,
      padded(old @relay_flags, @pieces.size),
      served_nodes(old @mesh, old @relay_flags, @pieces.size),
      @mesh.altered_since(old @mesh),
      @is_sturdy,
    )
  }

  if changes.all(change => @is_unaffected_by(change)) {
    @mesh.apply(changes)
    proof lemmas.pieces_survive(old @mesh, @mesh, @pieces, @relay_flags, @assigned)
    proof lemmas.none_becomes_spare(old @mesh, @mesh, @pieces, @relay_flags, @assigned)
    proof lemmas.fewest_stay_stranded(old @mesh, @mesh, @pieces, @relay_flags, @assigned)
    prove if @is_sturdy { has_same_reach(old @mesh, @mesh) }
    proof levels_dont_matter(old @mesh, @mesh, @pieces, @relay_flags)
    prove padded(old @relay_flags, @pieces.size) == @relay_flags
    prove would_do(@mesh, @pieces, @relay_flags, @is_sturdy)
    return Repair {}
  }

  // A batch may name nodes that it leaves as they were, so the meshes are compared to find where to
  // repair. The copy costs little beside the other passes over the mesh.
  before = copy @mesh
  @mesh.apply(changes)
  altered = @mesh.altered_since(before)

  var previous = copy @assigned
  previous.grow_to(@mesh.node_count(), none)

  was_relay = List.filled_by(previous.size, node => previous[node] == node)
  prove was_relay == padded(old @relay_flags, @mesh.neighbors.size)
  @pieces = piece_labels(@mesh)
  had_service = previous.map(relay => relay is not none)
  prove had_service == served_nodes(old @mesh, old @relay_flags, @pieces.size)
  is_relay = repaired_relays(@mesh, @pieces, was_relay, had_service, altered, @is_sturdy)
  @relay_flags = is_relay
  var previous_backups = copy @backups
  if @is_sturdy {
    previous_backups.grow_to(@mesh.node_count(), none)
    (@assigned, @backups) = assign_with_backups(@mesh, is_relay, previous, previous_backups)
  } else {
    @assigned = assign(@mesh, is_relay, previous)
  }

  Repair {
    promoted: @mesh.nodes_where(node => is_relay[node] and not was_relay[node]),
    retired: @mesh.nodes_where(node => was_relay[node] and not is_relay[node]),
    reassigned: differences(previous, @assigned),
    newly_stranded: @stranded()
      .filter(node => node >= before.node_count() or previous[node] is not none),
    backup_changed: differences(previous_backups, @backups),
  }
}

// The nodes that two lists give different relays, in ascending order.
fn differences(before: [Node?], after: [Node?]) -> List<Node> {
  proved require before.size == after.size
  claim is_ascending(result)
  claim every node: Node {
    result.has(node) == (node < after.size and before[node] != after[node])
  }

  flagged_nodes(List.filled_by(after.size, node => before[node] != after[node]))
}

// Whether a change plainly leaves every rule standing, as most do. No such change alters what this
// reads, so it can judge a whole batch before any of it is made.
fn Backbone.is_unaffected_by(self, change: Change) -> Bool {
  // Any link or bar can change what's asked of a sturdy backbone, even between non-relays.
  if @is_sturdy and change is not :set_level(_, _) { return false }
  match change {
    :link(a, b) => @is_client(a) and @is_client(b) and @pieces[a] == @pieces[b]
    :unlink(a, b) => @can_do_without(a, b) or @can_do_without(b, a)
    :bar(node) => @is_client(node)
    :set_level(node, level) => {
      @mesh.levels.get(node) is some(present)
        and @mesh.is_empty_at(present) == @mesh.is_empty_at(level)
    }
    :isolate(_) | :unbar(_) | :add_node(_) => false
  }
}

// Whether there's such a node, and another node is its relay.
fn Backbone.is_client(self, node: Int) -> Bool {
  0 <= node < @assigned.size and @assigned[node] is some(relay) and relay != node
}

// Whether a client has no need of its link to another node, and that node is served too.
fn Backbone.can_do_without(self, client: Int, other: Int) -> Bool {
  @is_client(client)
    and 0 <= other < @assigned.size
    and @assigned[other] is not none
    and @assigned[client] != Node(other)
}

// The relay that carries a node's messages: the node itself if it's a relay, and otherwise one of
// its neighbors. It's none if the node is stranded.
pub fn Backbone.relay_of(self, node: Node) -> Node? {
  require node < @mesh.node_count()

  @assigned[node]
}

// The relay that a node switches to if it loses its own. In a sturdy backbone, each non-relay that
// hears two or more relays has one. No other node does.
pub fn Backbone.backup_of(self, node: Node) -> Node? {
  require node < @mesh.node_count()

  if @is_sturdy { @backups[node] } else { none }
}

pub fn Backbone.is_relay(self, node: Node) -> Bool {
  require node < @mesh.node_count()

  @relay_flags[node]
}

// The relays, in ascending order.
pub fn Backbone.relays(self) -> List<Node> {
  claim is_ascending(result)
  claim every node: Node { result.has(node) == (@relay_flags.get(node) == true) }

  @mesh.nodes_where(node => @is_relay(node))
}

// The nodes that have no relay because others can't relay, in ascending order.
pub fn Backbone.stranded(self) -> List<Node> {
  claim is_ascending(result)
  claim every node: Node { result.has(node) == @is_stranded(node) }

  @mesh.nodes_where(node => @relay_of(node) is none)
}

// The relays whose loss, before any repair, would split their piece's other relays or leave another
// node with no relay. They're in ascending order.
pub fn Backbone.weak_points(self) -> List<Node> {
  claim terminates
  claim is_ascending(result)
  claim every node: Node {
    result.has(node) == is_weak_point(@mesh, @pieces, @relay_flags, node)
  }

  weak_points(@mesh, @relay_flags, proof_only(@pieces))
}
