// Worked examples of sturdy backbones. The tests on random meshes are shared with plain ones.

import backbone { Backbone, Mesh, Repair, Rotation, Wear }
import /bench/shapes
import ./model { relays_for }
import ./samples { kite }

test "a sturdy backbone doubles up wherever the mesh lets it" {
  backbone = Backbone(kite(), sturdy: true)
  expect backbone.relays() == [1, 2, 3] and backbone.weak_points() == [3]
  expect relays_for(backbone, 0) == (1, 2) and relays_for(backbone, 4) == (3, none)

  plain = Backbone(kite())
  expect plain.relays() == [1, 3] and plain.weak_points() == [1, 3]
  for node in 0..5 { expect plain.backup_of(node) is none }
}

test "a line is all weak points, until it's closed into a ring" {
  var backbone = Backbone(Mesh.with_costs([1, 1, 1, 1, 1, 1], shapes.line(6)), sturdy: true)
  expect backbone.relays() == [1, 2, 3, 4] and backbone.weak_points() == [1, 2, 3, 4]

  closing = backbone.mend([:link(0, 5)])
  expect closing.promoted == [0, 5] and closing.retired == [] and backbone.weak_points() == []

  opening = backbone.mend([:unlink(0, 5)])
  expect opening.promoted == [] and opening.retired == [0, 5]
}

test "each side of a bottleneck gets its cheaper second relay" {
  links = [(0, 1), (0, 2), (1, 2), (2, 3), (2, 4), (3, 4)]
  backbone = Backbone(Mesh.with_costs([1, 5, 9, 5, 1], links), sturdy: true)
  expect backbone.relays() == [0, 2, 4] and backbone.weak_points() == [2]
  expect relays_for(backbone, 1) == (0, 2) and relays_for(backbone, 3) == (4, 2)
}

test "a node that loses the link to its second relay gets another" {
  var backbone = Backbone(Mesh.with_costs([1, 2, 3, 4], shapes.hall(4)), sturdy: true)
  expect backbone.relays() == [0, 1]
  expect relays_for(backbone, 2) == (0, 1) and relays_for(backbone, 3) == (0, 1)

  expect backbone.mend([:unlink(1, 3)])
    == Repair { promoted: [2], retired: [1], reassigned: [1, 2], backup_changed: [1, 2, 3] }
  expect relays_for(backbone, 1) == (0, 2) and relays_for(backbone, 3) == (0, 2)
}

test "a node that loses its relay moves to its backup, though a cheaper relay is beside it" {
  var backbone =
    Backbone(Mesh.with_costs([5, 5, 1, 1], shapes.hall(4), barred: [2, 3]), sturdy: true)
  expect backbone.relays() == [0, 1]
  expect relays_for(backbone, 2) == (0, 1) and relays_for(backbone, 3) == (0, 1)

  expect backbone.mend([:unbar(2), :bar(0)])
    == Repair { promoted: [2], retired: [0], reassigned: [0, 2, 3], backup_changed: [0, 2, 3] }
  expect relays_for(backbone, 3) == (1, 2) and relays_for(backbone, 0) == (2, 1)
}

test "a cut piece has one sturdy backbone, and a lone node is no weak point" {
  links = [(0, 1), (0, 2), (1, 2), (0, 3), (1, 3), (3, 4), (4, 5)]
  backbone = Backbone(Mesh.with_costs(List.filled(7, 1), links, barred: [3]), sturdy: true)
  expect backbone.relays() == [0, 1, 6] and backbone.stranded() == [4, 5]
  expect relays_for(backbone, 2) == (0, 1) and relays_for(backbone, 3) == (0, 1)
  expect relays_for(backbone, 4) == (none, none) and relays_for(backbone, 5) == (none, none)
  expect backbone.weak_points() == []
}

test "a sturdy rotation has two relays in each round, for as long as any can last one" {
  mesh = Mesh.with_energy([40, 35, 32, 9], shapes.hall(4))
  plan = Rotation(mesh, rounds: 6, wear: Wear { relaying: 10 }, sturdy: true).list()
  expect plan.map(round => round.relays()) == [[0, 1], [0, 2], [1, 2], [0, 1], [0, 2], []]
  expect plan.map(round => round.stranded()) == [[], [], [], [], [], [0, 1, 2, 3]]
  expect plan.all(round => round.weak_points() == [])
}

test "two hubs relay for a ring, though each costs a little more than a node on it" {
  spokes = [20, 21].flat_map(hub => List.filled_by(20, node => (hub, node)))
  mesh = Mesh.with_costs(List.filled(20, 2) + [3, 3], shapes.ring(20) + spokes + [(20, 21)])
  expect Backbone(mesh, sturdy: true).relays() == [20, 21]
}

test "a sturdy repair takes the cheaper of two nodes that would do, whichever has more links" {
  // Node 2 can be replaced by 3 or by 4. Only 4 has other neighbors, which don't need it.
  around_2 = [(0, 1), (2, 0), (2, 1), (3, 0), (3, 1), (4, 0), (4, 1), (2, 3), (2, 4)]
  links =
    around_2[..] + [(5, 0), (5, 2), (5, 3), (5, 4), (6, 0), (6, 1), (6, 4), (7, 0), (7, 1), (7, 4)]
  var backbone = Backbone(Mesh.with_costs([1, 1, 1, 5, 6, 9, 9, 9], links), sturdy: true)
  expect backbone.relays() == [0, 1, 2]
  expect backbone.mend([:isolate(2)]).promoted == [3]
}

test "when a relay is swapped for a new radio, the fresher of that and its neighbor is promoted" {
  (energy, promoted) = each((100, 3), (61, 3), (59, 1))
  var backbone = Backbone(Mesh.with_energy([100, 60, 100], shapes.ring(3)), sturdy: true)
  expect backbone.relays() == [0, 2]

  repair = backbone.mend([:isolate(2), :add_node(energy), :link(3, 0), :link(3, 1)])
  expect repair.promoted == [promoted] and repair.retired == []
  expect relays_for(backbone, if promoted == 3 { 1 } else { 3 }) == (0, promoted)
}

test "with costs, the cheaper of a new radio and its neighbor is promoted" {
  (cost, promoted) = each((59, 3), (61, 1))
  var backbone = Backbone(Mesh.with_costs([10, 60, 10], shapes.ring(3)), sturdy: true)
  repair = backbone.mend([:isolate(2), :add_node(cost), :link(3, 0), :link(3, 1)])
  expect repair.promoted == [promoted] and repair.retired == []
}
