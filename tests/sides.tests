// Which side gets the backbone, where nodes that can't relay cut a piece into sides that tie.

import backbone { Backbone, Mesh, Repair, Rotation, Wear }
import random
import /bench/shapes
import ./model { World, random_world, relays_of }

// Two gateways that don't hear each other, and three sensors that hear both.
const shared_sensors: List<(Int, Int)> = shapes.gateways(5, count: 2)

fn cut_line() -> Mesh {
  Mesh.with_energy([95, 20, 9, 50, 60], shapes.line(5), barred: [2])
}

test "gateways that only share barred sensors take turns, the fresher first" {
  mesh = Mesh.with_energy([30, 50, 9, 9, 9], shared_sensors, barred: [2, 3, 4])
  plan = Rotation(mesh, rounds: 8, wear: Wear { relaying: 10 }, sturdy: each(false, true))
  expect plan.map(round => round.relays()) == [[1], [1], [0], [1], [0], [1], [0], [1]]
}

test "of gateways that only share barred sensors, the cheaper is selected" {
  mesh = Mesh.with_costs([1000, 1, 9, 9, 9], shared_sensors, barred: [2, 3, 4])
  backbone = Backbone(mesh, sturdy: each(false, true))
  expect backbone.relays() == [1] and backbone.stranded() == [0]
}

test "a side is judged by its most tired node, and a new level doesn't move the backbone" {
  var backbone = Backbone(cut_line(), sturdy: each(false, true))
  expect backbone.relays() == [3] and backbone.stranded() == [0, 1]
  expect backbone.mend([:set_level(3, 5)]) == Repair {} and backbone.relays() == [3]
}

test "resuming keeps the side that's running, and takes the fresher if neither is" {
  sturdy = each(false, true)
  expect Backbone.resume(cut_line(), [1], sturdy).relays() == [1]
  expect Backbone.resume(cut_line(), [], sturdy).relays() == [3]
}

test "flat radios count among the nodes that a side serves, until they're isolated" {
  mesh = Mesh.with_energy([9, 9, 9, 0, 9, 0, 0, 0], shapes.line(6) + [(4, 6), (4, 7)])
  var backbone = Backbone(mesh, sturdy: each(false, true))
  expect backbone.relays() == [4] and backbone.stranded() == [0, 1, 2]

  _ = backbone.mend([:isolate(5), :isolate(6), :isolate(7)])
  expect backbone.relays() == [1, 2] and backbone.stranded() == [4, 5, 6, 7]
}

test "barred nodes that had service don't break a tie between sides" {
  mesh = Mesh.with_costs([1, 1, 1, 1], [(1, 2), (2, 3)], barred: [1, 2])
  var backbone = Backbone(mesh, sturdy: each(false, true))
  repair = backbone.mend([:link(0, 1)])
  expect repair.retired == [3] and repair.newly_stranded == [2, 3] and backbone.relays() == [0]
}

// Many nodes are barred, so that pieces are cut into small sides, which often tie.
fn random_cut_world(edit rng: random.Rng) -> World {
  world = random_world(edit rng, max_nodes: 10, is_sturdy: each(false, true))
  share_barred = each(0.4, 0.5)
  World { ..world, barred: world.nodes().filter(_ => rng.chance(share_barred)) }
}

test "a selection or a round goes by nodes served, the most tired node and then the lowest" (
  seed: u64,
) {
  var rng = random.new(seed)
  var world = random_cut_world(edit rng)
  world.expect_best_sides(world.backbone(), old_relays: [], had_service: [])
  for round in Rotation(world.mesh(), 6, Wear { relaying: 2 }, world.is_sturdy) {
    world.levels = round.mesh.levels.map(level => Int(level))
    world.barred = world.nodes().filter(node => round.mesh.is_barred[node])
    world.expect_best_sides(round, old_relays: [], had_service: [])
  }
}

test "a repair or a resume goes by relays and service before the most tired node" (seed: u64) {
  var rng = random.new(seed)
  var world = random_cut_world(edit rng)
  var backbone = world.backbone()
  for _ in 0..40 {
    old_relays = relays_of(backbone)
    had_service = world.served(old_relays)
    _ = backbone.mend(world.disturb(edit rng))
    world.expect_best_sides(backbone, old_relays, had_service)

    running = world.nodes().filter(_ => rng.chance(0.2))
    resumed = Backbone.resume(world.mesh(), running, world.is_sturdy)
    world.expect_best_sides(resumed, running, had_service: world.served(running))
  }
}
