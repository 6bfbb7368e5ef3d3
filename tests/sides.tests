// Which side gets the backbone, where nodes that can't relay cut a piece into sides that tie.

import backbone { Backbone, Mesh, Repair, Rotation, Wear }
import /bench/shapes

// Two gateways that don't hear each other, and three sensors that hear both.
const shared_sensors: List<(Int, Int)> = [(0, 2), (0, 3), (0, 4), (1, 2), (1, 3), (1, 4)]

fn cut_line() -> Mesh {
  Mesh.with_energy([95, 20, 9, 50, 60], shapes.line(5), barred: [2])
}

test "gateways that only share barred sensors take turns, the fresher first" {
  mesh = Mesh.with_energy([30, 50, 9, 9, 9], shared_sensors, barred: [2, 3, 4])
  plan = Rotation(mesh, rounds: 8, wear: Wear { relaying: 10 }, sturdy: each(false, true))
  expect plan.map(round => round.relays()) == [[1], [1], [0], [1], [0], [1], [0], [1]]
}

test "of gateways that only share barred sensors, the cheaper is selected" {
  mesh = Mesh.with_costs([1000, 1, 9, 9, 9], shared_sensors, barred: [2, 3, 4])
  backbone = Backbone(mesh, sturdy: each(false, true))
  expect backbone.relays() == [1] and backbone.stranded() == [0]
}

test "a side is judged by its most tired node, and a new level doesn't move the backbone" {
  var backbone = Backbone(cut_line(), sturdy: each(false, true))
  expect backbone.relays() == [3] and backbone.stranded() == [0, 1]
  expect backbone.mend([:set_level(3, 5)]) == Repair {} and backbone.relays() == [3]
}

test "resuming keeps the side that's running, and takes the fresher if neither is" {
  sturdy = each(false, true)
  expect Backbone.resume(cut_line(), [1], sturdy).relays() == [1]
  expect Backbone.resume(cut_line(), [], sturdy).relays() == [3]
}
