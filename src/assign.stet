// Gives each node the relay that carries its messages, and in a sturdy backbone its backup.

import ./mesh { Mesh, Node }
import ./rules { can_use, is_assignment, is_right_relay, keeps_what_it_can }
import ./sturdy_rules { are_backups, keeps_its_backup }

// Each node's relay and backup. A plain backbone has no backups. The previous lists may stop short,
// and the nodes beyond their ends had none.
internal fn assign(
  mesh: Mesh,
  is_relay: [Bool],
  is_sturdy: Bool,
  previous: [Node?] = [],
  previous_backups: [Node?] = [],
) -> (List<Node?>, List<Node?>) {
  require is_relay.size == mesh.node_count()
  proved require every node, backup in previous_backups {
    backup is none or backup != entry_for(previous, node)
  }

  claim is_assignment(mesh, is_relay, result.0)
  claim keeps_what_it_can(mesh, is_relay, previous, result.0)
  claim if is_sturdy {
    are_backups(mesh, is_relay, result.0, result.1) and every node in 0..is_relay.size {
      keeps_its_backup(
        mesh,
        is_relay,
        node,
        (entry_for(previous, node), entry_for(previous_backups, node)),
        (result.0[node], result.1[node]),
      )
    }
  } else {
    result.1.is_empty()
  }

  if is_sturdy {
    assign_with_backups(mesh, is_relay, previous, previous_backups)
  } else {
    (assign_relays(mesh, is_relay, previous), [])
  }
}

// What a list of relays or backups gives a node. That's none if the node is newer than the list.
internal fn entry_for(list: [Node?], node: Node) -> Node? {
  if node < list.size { list[node] } else { none }
}

// A relay serves itself. Any other node keeps its previous relay if it can, and otherwise gets its
// least tired neighbor among the relays, if it has one.
fn assign_relays(mesh: Mesh, is_relay: [Bool], previous: [Node?]) -> List<Node?> {
  require is_relay.size == mesh.node_count()
  claim is_assignment(mesh, is_relay, result)
  claim keeps_what_it_can(mesh, is_relay, previous, result)

  List.filled_by(
    mesh.node_count(),
    node => relay_for(mesh, is_relay, node, entry_for(previous, node)),
  )
}

fn relay_for(mesh: Mesh, is_relay: [Bool], node: Node, previous: Node?) -> Node? {
  proved require node < mesh.neighbors.size
  require is_relay.size == mesh.node_count()
  claim is_right_relay(mesh, is_relay, node, result)
  claim if previous is some(relay) and can_use(mesh, is_relay, node, relay) { result == relay }

  if is_relay[node] { node } else { relay_beside(mesh, is_relay, node, previous, except: none) }
}

// Of the relays beside a node, leaving one out, the previous one or else the least tired.
inline fn relay_beside(
  mesh: Mesh,
  is_relay: [Bool],
  node: Node,
  previous: Node?,
  except: Node?,
) -> Node? {
  proved require node < is_relay.size == mesh.neighbors.size
  claim match result {
    some(relay) => mesh.neighbors[node].has(relay) and is_relay[relay] and except != relay
    none => every other in mesh.neighbors[node] { not is_relay[other] or except == other }
  }

  claim if previous is some(relay) and can_use(mesh, is_relay, node, relay) and except != relay {
    result == relay
  }

  var best: Node? = none
  for neighbor in mesh.neighbors[node] {
    if not is_relay[neighbor] or except == neighbor { continue }
    if previous == neighbor { return neighbor }
    if best is some(rival) and mesh.tiredness(rival) <= mesh.tiredness(neighbor) { continue }
    best = neighbor
  }

  best
}

// Gives each node a relay and then a backup. A node that's lost its relay has already switched to
// its backup, so that counts as its previous one. A backup that can't be kept is replaced by the
// least tired of the other relays beside the node.
fn assign_with_backups(
  mesh: Mesh,
  is_relay: [Bool],
  previous: [Node?],
  previous_backups: [Node?],
) -> (List<Node?>, List<Node?>) {
  require is_relay.size == mesh.node_count()
  proved require every node, backup in previous_backups {
    backup is none or backup != entry_for(previous, node)
  }

  claim is_assignment(mesh, is_relay, result.0) and are_backups(mesh, is_relay, result.0, result.1)
  claim keeps_what_it_can(mesh, is_relay, previous, result.0)
  claim every node in 0..is_relay.size {
    keeps_its_backup(
      mesh,
      is_relay,
      node,
      (entry_for(previous, node), entry_for(previous_backups, node)),
      (result.0[node], result.1[node]),
    )
  }

  in_use = List.filled_by(mesh.node_count(), node => {
    own = entry_for(previous, node)
    is_kept = own is some(relay) and mesh.neighbors[node].has(relay) and is_relay[relay]
    if is_kept { own } else { entry_for(previous_backups, node) }
  })

  assigned = assign_relays(mesh, is_relay, in_use)
  backups = List.filled_by(mesh.node_count(), node => {
    if is_relay[node] { return none }
    relay_beside(mesh, is_relay, node, entry_for(previous_backups, node), except: assigned[node])
  })

  (assigned, backups)
}
