// Laws about a backbone and one that's resumed from it. These functions are only here for their
// proofs.

part of selection

// Resuming from a backbone's own mesh and relays always works, and gives the same relays, stranded
// nodes and weak points.
internal fn resume_from(original: Backbone) -> Backbone {
  claim succeeds and are_twins(original, result)
  claim if succeeds {
    result.relays() == original.relays()
      and result.stranded() == original.stranded()
      and result.weak_points() == original.weak_points()
  }

  running = original.relays().map(relay => Int(relay))
  resumed = Backbone.resume(original.mesh, running, original.is_sturdy)
  prove listed(running, original.pieces.size) == original.relay_flags
  proof lemmas.pieces_are_unique(original.mesh, original.pieces, resumed.pieces)

  // Each pair of lists is in ascending order and has the same nodes, so they're equal.
  proof same_nodes(resumed.relays(), original.relays())
  proof same_nodes(resumed.stranded(), original.stranded())
  proof same_nodes(resumed.weak_points(), original.weak_points())
  resumed
}

// Twins take or refuse a batch alike, promote and retire the same nodes, and are then twins still.
// So that goes for every later batch too.
fn mend_both(edit a: Backbone, edit b: Backbone, changes: [Change]) -> (Repair?, Repair?) {
  proved require are_twins(a, b)
  claim are_twins(a, b)
  claim match result {
    (some(first), some(second)) =>
      first.promoted == second.promoted and first.retired == second.retired
    (none, none) => not is_valid_batch(changes, a.mesh.neighbors.size)
    else => false
  }

  first: Repair? = a.mend(changes) catch _ { none }
  second: Repair? = b.mend(changes) catch _ { none }
  if first is some(one) and second is some(other) {
    proof same_changes(changes, (old a).mesh, a.mesh, b.mesh)
    proof lemmas.pieces_are_unique(a.mesh, a.pieces, b.pieces)
    proof same_nodes(one.promoted, other.promoted)
    proof same_nodes(one.retired, other.retired)
  }

  (first, second)
}

// They may only differ in which relay and backup each other node uses.
spec fn are_twins(a: Backbone, b: Backbone) -> Bool {
  identical(a.mesh, b.mesh) and a.is_sturdy == b.is_sturdy and a.relay_flags == b.relay_flags
}
