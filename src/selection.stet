// A mesh together with its relays.

import ./assign { assign }
import ./grow { grow }
import ./islands
import ./mesh { Mesh, Node }
import ./prune { prune }

pub type Backbone {
  pub readonly mesh: Mesh,
  // Each node's relay. That's the node itself for a relay, and none for a node that's stranded.
  assigned: List<Node?>,
}

// Selects the relays for a mesh.
pub fn Backbone.new(take mesh: Mesh) -> Backbone {
  var is_relay = List.filled(mesh.node_count(), false)
  grow(mesh, islands.candidates(mesh), edit is_relay)
  prune(mesh, mesh.most_tired_first(mesh.nodes_where(node => is_relay[node])), edit is_relay)
  assigned = assign(mesh, is_relay)
  Backbone { mesh, assigned }
}

// The relay that carries a node's messages: the node itself if it's a relay, and otherwise one of
// its neighbors. It's none if the node is stranded.
pub fn Backbone.relay_of(self, node: Node) -> Node? {
  require node < @mesh.node_count()

  @assigned[node]
}

pub fn Backbone.is_relay(self, node: Node) -> Bool {
  require node < @mesh.node_count()

  @assigned[node] == node
}

// The relays, in ascending order.
pub fn Backbone.relays(self) -> List<Node> { @mesh.nodes_where(node => @is_relay(node)) }

// The nodes that have no relay because others can't relay, in ascending order.
pub fn Backbone.stranded(self) -> List<Node> { @mesh.nodes_where(node => @relay_of(node) is none) }
