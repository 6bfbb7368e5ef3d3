// A mesh together with its relays, and the calls that make one and read it.

part mending, selection_rules, proofs/resuming

import ./assign { assign, entry_for }
import ./lemmas
import ./mesh {
  Change, Mesh, Node, Problem, checked_flags, flagged_nodes, is_ascending, same_changes, same_nodes,
}
import ./relays { Aim, fresh_relays, repaired_relays }
import ./requests { is_changed_by, is_valid_batch }
import ./rules {
  are_all_able, are_labels_low, are_pieces, are_relays_connected, has_no_spare_relay,
  has_relay_in_each_piece, is_assignment, is_on_freshest_side, is_served, is_service_spread,
  is_weak_point, keeps_what_it_can, strands_fewest,
}
import ./sides { piece_labels }
import ./sturdy { has_same_reach, levels_dont_matter }
import ./sturdy_rules {
  are_backups, is_just_sturdy, keeps_its_backup, rests_the_tired_as, would_do,
}
import ./weak_points { weak_points }

pub type Backbone {
  pub readonly mesh: Mesh,
  // Whether it was asked to survive the loss of a relay.
  pub readonly is_sturdy: Bool,
  relay_flags: List<Bool>,
  // Each node's relay. That's the node itself for a relay, and none for a node that's stranded.
  assigned: List<Node?>,
  // Each node's backup, if it has one. It's empty in a plain backbone.
  backups: List<Node?>,
  // Two nodes have the same label here if they're in the same piece of the mesh.
  pieces: List<Node>,
}
  claim are_pieces(@mesh, @pieces) and are_labels_low(@pieces)
  // Within each piece, the relays are connected.
  claim are_relays_connected(@mesh, @pieces, @relay_flags)
  // A node that's barred, or has no energy left, is never a relay.
  claim are_all_able(@mesh, @relay_flags)
  // Every node is a relay or is given a neighbor that is one, unless none of its neighbors is.
  claim is_assignment(@mesh, @relay_flags, @assigned)
  // A node is only stranded if nodes that can't relay cut it off from the backbone.
  claim has_relay_in_each_piece(@mesh, @pieces, @relay_flags)
  claim is_service_spread(@mesh, @assigned)
  // No other connected relays would strand fewer.
  claim strands_fewest(@mesh, @pieces, @relay_flags)
  // No single relay can be dropped.
  claim @is_sturdy or has_no_spare_relay(@mesh, @pieces, @relay_flags)
  // A sturdy backbone survives the loss of a relay, and wouldn't with any one relay fewer.
  claim if @is_sturdy { is_just_sturdy(@mesh, @pieces, @relay_flags) }
  claim if @is_sturdy {
    are_backups(@mesh, @relay_flags, @assigned, @backups)
  } else {
    @backups.is_empty()
  }

// Selects the relays for a mesh. A sturdy backbone has more of them, so that it can lose any one
// and carry on, except at the mesh's own bottlenecks.
pub fn Backbone.new(take mesh: Mesh, sturdy: Bool = false) -> Backbone {
  claim terminates
  claim identical(result.mesh, old mesh) and result.is_sturdy == sturdy
  claim result.is_on_freshest_side()

  Backbone.choose(mesh, :few, sturdy)
}

// Takes up the relays that are already running, as after a restart. If they break a rule of this
// kind of backbone, they're mended, and `relays()` then differs from the list.
pub fn Backbone.resume(take mesh: Mesh, relays: [Int], sturdy: Bool = false) -> Backbone
    fails Problem {
  claim terminates
  claim succeeds == every node in relays { 0 <= node < (old mesh).neighbors.size }
  claim if succeeds {
    identical(result.mesh, old mesh) and result.is_sturdy == sturdy
  }

  // No relay moves if the listed ones meet the rules.
  claim if succeeds and result.could_have(listed(relays, result.pieces.size)) {
    result.relay_flags == listed(relays, result.pieces.size)
  }

  // The list is sorted so that its order doesn't decide which unknown node is named.
  was_relay = checked_flags(relays.sorted(), mesh.node_count())
  prove was_relay == listed(relays, mesh.neighbors.size)
  had_service = List.filled_by(mesh.node_count(), node => {
    was_relay[node] or mesh.neighbors[node].any(neighbor => was_relay[neighbor])
  })

  pieces = piece_labels(mesh)
  is_relay = repaired_relays(mesh, pieces, was_relay, had_service, altered: [], is_sturdy: sturdy)
  (assigned, backups) = assign(mesh, is_relay, sturdy)
  Backbone { mesh, is_sturdy: sturdy, relay_flags: is_relay, assigned, backups, pieces }
}

// Selects relays so that the most tired one is as fresh as it can be, though that may take a few
// more of them.
internal fn Backbone.resting_the_tired(take mesh: Mesh, is_sturdy: Bool) -> Backbone {
  claim identical(result.mesh, old mesh) and result.rests_the_tired()
  claim result.is_sturdy == is_sturdy and result.is_on_freshest_side()

  Backbone.choose(mesh, :least_tired, is_sturdy)
}

fn Backbone.choose(take mesh: Mesh, aim: Aim, is_sturdy: Bool) -> Backbone {
  claim identical(result.mesh, old mesh) and result.is_sturdy == is_sturdy
  claim result.is_on_freshest_side()
  claim if aim == :least_tired { result.rests_the_tired() }

  pieces = piece_labels(mesh)
  is_relay = fresh_relays(mesh, pieces, aim, is_sturdy)
  (assigned, backups) = assign(mesh, is_relay, is_sturdy)
  Backbone { mesh, is_sturdy, relay_flags: is_relay, assigned, backups, pieces }
}

// The relay that carries a node's messages: the node itself if it's a relay, and otherwise one of
// its neighbors. It's none if the node is stranded.
pub fn Backbone.relay_of(self, node: Node) -> Node? {
  require node < @mesh.node_count()

  @assigned[node]
}

// The relay that a node switches to if it loses its own. In a sturdy backbone, each non-relay that
// hears two or more relays has one. No other node does.
pub fn Backbone.backup_of(self, node: Node) -> Node? {
  require node < @mesh.node_count()

  if @is_sturdy { @backups[node] } else { none }
}

pub fn Backbone.is_relay(self, node: Node) -> Bool {
  require node < @mesh.node_count()

  @relay_flags[node]
}

// The relays, in ascending order.
pub fn Backbone.relays(self) -> List<Node> {
  claim is_ascending(result)
  claim every node: Node { result.has(node) == (@relay_flags.get(node) == true) }

  @mesh.nodes_where(node => @is_relay(node))
}

// The nodes that have no relay because others can't relay, in ascending order.
pub fn Backbone.stranded(self) -> List<Node> {
  claim is_ascending(result)
  claim every node: Node { result.has(node) == @is_stranded(node) }

  @mesh.nodes_where(node => @relay_of(node) is none)
}

// The relays whose loss, before any repair, would split their piece's other relays or leave another
// node with no relay. They're in ascending order.
pub fn Backbone.weak_points(self) -> List<Node> {
  claim terminates
  claim is_ascending(result)
  claim every node: Node {
    result.has(node) == is_weak_point(@mesh, @pieces, @relay_flags, node)
  }

  weak_points(@mesh, @relay_flags, proof_only(@pieces))
}
