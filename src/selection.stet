// A mesh together with its relays.

import ./assign { assign }
import ./grow { grow }
import ./islands
import ./join { join }
import ./mesh { Change, Mesh, Node, Problem }
import ./prune { prune }

pub type Backbone {
  pub readonly mesh: Mesh,
  // Each node's relay. That's the node itself for a relay, and none for a node that's stranded.
  assigned: List<Node?>,
}

// What a repair changed. Each list is in ascending order.
pub data Repair {
  // The nodes that became relays, and those that stopped.
  promoted: List<Node> = [],
  retired: List<Node> = [],
  // Every node whose `relay_of` is different. A new node counts as having had none.
  reassigned: List<Node> = [],
  // The nodes that have lost their relay and got no other, and any new nodes that have none.
  newly_stranded: List<Node> = [],
}

// Selects the relays for a mesh.
pub fn Backbone.new(take mesh: Mesh) -> Backbone {
  is_relay = few_relays(mesh, first_candidates(mesh))
  Backbone.of(mesh, is_relay)
}

// Selects relays so that the most tired one is as fresh as it can be, though that may take a few
// more of them.
internal fn Backbone.resting_the_tired(take mesh: Mesh) -> Backbone {
  is_relay = least_tired_relays(mesh, first_candidates(mesh))
  Backbone.of(mesh, is_relay)
}

fn Backbone.of(take mesh: Mesh, is_relay: [Bool]) -> Backbone {
  assigned = assign(mesh, is_relay, previous: List.filled(mesh.node_count(), none))
  Backbone { mesh, assigned }
}

// Changes the mesh, and repairs the backbone around the changes. If one of them is refused, nothing
// changes. It reads the whole mesh, so pass changes that come together in one call.
pub fn Backbone.mend(edit self, changes: [Change]) -> Repair fails Problem {
  old_count = @mesh.node_count()
  touched = @mesh.apply(changes)
  var previous = copy @assigned
  previous.grow_to(@mesh.node_count(), none)

  was_relay = List.filled_by(previous.size, node => previous[node] == node)
  is_relay = mended_relays(@mesh, was_relay, touched)
  @assigned = assign(@mesh, is_relay, previous)

  Repair {
    promoted: @mesh.nodes_where(node => is_relay[node] and not was_relay[node]),
    retired: @mesh.nodes_where(node => was_relay[node] and not is_relay[node]),
    reassigned: @mesh.nodes_where(node => @assigned[node] != previous[node]),
    newly_stranded: @stranded().filter(node => node >= old_count or previous[node] is not none),
  }
}

// The relay that carries a node's messages: the node itself if it's a relay, and otherwise one of
// its neighbors. It's none if the node is stranded.
pub fn Backbone.relay_of(self, node: Node) -> Node? {
  require node < @mesh.node_count()

  @assigned[node]
}

pub fn Backbone.is_relay(self, node: Node) -> Bool {
  require node < @mesh.node_count()

  @assigned[node] == node
}

// The relays, in ascending order.
pub fn Backbone.relays(self) -> List<Node> { @mesh.nodes_where(node => @is_relay(node)) }

// The nodes that have no relay because others can't relay, in ascending order.
pub fn Backbone.stranded(self) -> List<Node> { @mesh.nodes_where(node => @relay_of(node) is none) }

// The candidates of a mesh that has no relays yet.
fn first_candidates(mesh: Mesh) -> List<Bool> {
  islands.candidates(mesh, is_relay: List.filled(mesh.node_count(), false))
}

fn few_relays(mesh: Mesh, is_candidate: [Bool]) -> List<Bool> {
  var is_relay = List.filled(mesh.node_count(), false)
  grow(mesh, is_candidate, edit is_relay)
  prune(mesh, mesh.most_tired_first(mesh.nodes_where(node => is_relay[node])), edit is_relay)
  is_relay
}

// Starts with every candidate as a relay, and rests each one that it can, most tired first. Among
// equals, those of a small backbone are judged last, which tends to leave fewer.
fn least_tired_relays(mesh: Mesh, is_candidate: [Bool]) -> List<Bool> {
  is_favored = few_relays(mesh, is_candidate)
  var order = mesh.nodes_where(node => is_candidate[node])
  order.sort_by(node => (-mesh.tiredness(node), is_favored[node], mesh.neighbors[node].size))
  var is_relay = copy is_candidate
  prune(mesh, order, edit is_relay)
  is_relay
}

fn mended_relays(mesh: Mesh, was_relay: [Bool], touched: [Node]) -> List<Bool> {
  is_candidate = islands.candidates(mesh, was_relay)
  var is_relay = List.filled_by(mesh.node_count(), node => was_relay[node] and is_candidate[node])
  grow(mesh, is_candidate, edit is_relay)
  join(mesh, is_candidate, touched, edit is_relay)

  // The new relays are judged first, so that one only stays if the old ones can't do its work.
  added = mesh.nodes_where(node => is_relay[node] and not was_relay[node])
  kept = mesh.nodes_where(node => is_relay[node] and was_relay[node])
  prune(mesh, mesh.most_tired_first(added) + mesh.most_tired_first(kept), edit is_relay)
  is_relay
}
