// Resuming from running relays that break the rules, as they may if the mesh changed meanwhile.

import backbone { Backbone, Mesh }
import random
import /bench/shapes
import ./model { World, random_world, relays_for, relays_of, subset }
import ./samples { every_world }

fn resumed(mesh: Mesh, running: [Int], sturdy: Bool = false) -> List<Int> {
  relays_of(Backbone.resume(mesh, running, sturdy))
}

// The backbone keeps the rules, and departs from the list only where it has to.
fn expect_mended(world: World, running: [Int]) {
  backbone = Backbone.resume(world.mesh(), running, world.is_sturdy)
  world.expect_rules(backbone)
  world.expect_fresh_choices(backbone)

  relays = relays_of(backbone)
  if world.broken_rule(running) is none { expect relays == running }
  for piece in world.pieces() {
    here = relays.filter(relay => piece.has(relay))
    usable = piece.filter(node => world.can_relay(node) and (here.has(node) or running.has(node)))
    for added in here.filter(relay => not running.has(relay)) {
      others = usable.filter(node => node != added)
      expect not world.groups(others).any(group => world.can_stand_in(group, here))
    }
  }
}

test "a running relay that's barred or empty is replaced, and the others stay" {
  mesh = each(
    Mesh.with_energy([9, 9, 1, 1, 1, 1], shapes.ring(6), barred: [2]),
    Mesh.with_energy([9, 9, 0, 1, 1, 1], shapes.ring(6)),
  )

  expect resumed(mesh, [2, 3, 4, 5]) == [0, 3, 4, 5]
}

test "running relays that are split are joined by the cheapest nodes" {
  expect resumed(Mesh.with_costs([1, 5, 5, 1, 2, 2], shapes.ring(6)), [0, 3]) == [0, 3, 4, 5]
}

test "of running relays that are spare, the most tired retire" {
  mesh = Mesh.with_costs([1, 1, 7, 8, 1, 1], shapes.ring(6))
  expect resumed(mesh, [0, 1, 2, 3, 4, 5]) == [0, 1, 4, 5]
}

test "relays of one kind of backbone are made to fit the other" {
  mesh = Mesh.with_costs([1, 2, 3], shapes.ring(3))
  expect resumed(mesh, [2], sturdy: true) == [0, 2]
  expect resumed(mesh, [1, 2], sturdy: false) == [1]
}

test "running relays are left behind if another side of their piece serves more" {
  mesh = Mesh.with_costs([1, 1, 1, 1, 1], shapes.line(5), barred: [1])
  expect resumed(mesh, [0], sturdy: each(false, true)) == [2, 3]
}

test "a side whose only running relay is barred keeps the backbone, if no other serves more" {
  // Node 0 would serve three nodes, and so would node 3.
  links = [(0, 1), (1, 2), (1, 3), (2, 3), (0, 4)]
  mesh = Mesh.with_costs([1, 1, 1, 1, 1], links, barred: [1, 2, 4])
  sturdy = each(false, true)
  expect Backbone(mesh, sturdy).relays() == [0] and resumed(mesh, [2], sturdy) == [3]
}

test "with no relays running, resuming is the same as selecting" (seed: u64) {
  var rng = random.new(seed)
  world = random_world(edit rng, max_nodes: 24, is_sturdy: each(false, true))
  (wanted, backbone) = (world.backbone(), Backbone.resume(world.mesh(), [], world.is_sturdy))
  expect world.nodes().all(node => relays_for(backbone, node) == relays_for(wanted, node))
}

test "relays that missed some changes are mended" (seed: u64) {
  var rng = random.new(seed)
  var world = random_world(edit rng, max_nodes: 16, is_sturdy: each(false, true))
  running = relays_of(world.backbone())
  for _ in 0..10 {
    _ = world.disturb(edit rng)
    expect_mended(world, running)
  }
}

test "every list for every mesh of four nodes is taken up or mended" {
  set_time_limit(120s)
  for world in every_world(:cost, [2, 1, 4, 1], is_sturdy: each(false, true)) {
    for running_bits in 0..1 << 4 { expect_mended(world, subset(world.nodes(), running_bits)) }
  }
}
