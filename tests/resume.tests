import backbone { Backbone, Mesh, Rotation, Wear }
import random
import /bench/shapes
import ./model { World, random_world, relays_for }
import ./samples { kite }

// Resumes from a backbone's relays, and then puts the two through the same changes.
fn expect_twins(take world: World, take original: Backbone, edit rng: random.Rng) {
  var resumed = Backbone.resume(original.mesh, original.relays(), original.is_sturdy)
  expect resumed.relays() == original.relays() and resumed.stranded() == original.stranded()
  expect resumed.weak_points() == original.weak_points()
  world.expect_fresh_choices(resumed)

  for _ in 0..20 {
    changes = world.disturb(edit rng)
    (wanted, repair) = (original.mend(changes), resumed.mend(changes))
    expect repair.promoted == wanted.promoted and repair.retired == wanted.retired
    world.expect_rules(resumed)
  }
}

test "the running relays are taken up, though others are fresher" {
  expect Backbone(kite()).relays() == [1, 3]

  running: List<Int> = each([2, 3], [3, 2, 3])
  backbone = Backbone.resume(kite(), running)
  expect backbone.relays() == [2, 3] and backbone.weak_points() == [2, 3]
  expect List.filled_by(5, node => backbone.relay_of(node)) == [2, 2, 2, 3, 3]
  for node in 0..5 { expect backbone.backup_of(node) is none }
}

test "a resumed backbone is mended like any other" {
  var backbone = Backbone.resume(kite(), [2, 3])
  repair = backbone.mend([:unlink(2, 3)])
  expect repair.promoted == [1] and repair.retired == [2] and repair.reassigned == [0, 1, 2]
}

test "a resumed sturdy backbone gives out backups, and stays sturdy" {
  mesh = Mesh.with_costs([1, 2, 3, 4], shapes.hall(4))
  expect Backbone(mesh, sturdy: true).relays() == [0, 1]

  var backbone = Backbone.resume(mesh, [2, 3], sturdy: true)
  expect backbone.relays() == [2, 3] and backbone.weak_points() == []
  expect relays_for(backbone, 0) == (2, 3) and relays_for(backbone, 1) == (2, 3)

  repair = backbone.mend([:bar(3)])
  expect repair.promoted == [0] and repair.retired == [3]
  expect relays_for(backbone, 1) == (2, 0) and relays_for(backbone, 3) == (0, 2)
}

test "a resumed backbone stays on its own side of a cut piece" {
  mesh = Mesh.with_costs([1, 1, 1], shapes.line(3), barred: [1])
  expect Backbone(mesh).relays() == [0]

  backbone = Backbone.resume(mesh, [2], sturdy: each(false, true))
  expect backbone.relays() == [2] and backbone.relay_of(1) == 2 and backbone.stranded() == [0]
}

test "each piece takes up its own relays" {
  backbone = Backbone.resume(Mesh.with_costs(List.filled(7, 1), shapes.ring(6)), [2, 3, 4, 5, 6])
  expect backbone.relays() == [2, 3, 4, 5, 6] and backbone.weak_points() == [2, 3, 4, 5]
  expect backbone.relay_of(0) == 5 and backbone.relay_of(1) == 2
}

test "a relay that isn't in the mesh is refused, and of several the lowest is named" {
  sturdy = each(false, true)
  expect Backbone.resume(kite(), [2, 3, 5], sturdy) fails :no_such_node(5)
  expect Backbone.resume(kite(), [-1, 2, 3], sturdy) fails :no_such_node(-1)
  expect Backbone.resume(kite(), [7, 2, 5], sturdy) fails :no_such_node(5)
  expect Backbone.resume(kite(), [5, 2, 7], sturdy) fails :no_such_node(5)
  expect Backbone.resume(Mesh.with_costs([], []), [0], sturdy) fails :no_such_node(0)
}

test "an empty mesh is resumed from an empty list" {
  backbone = Backbone.resume(Mesh.with_costs([], []), [], sturdy: each(false, true))
  expect backbone.relays() == [] and backbone.stranded() == []
}

test "a mended backbone and one that's resumed from it keep the same relays" (seed: u64) {
  var rng = random.new(seed)
  var world = random_world(edit rng, max_nodes: 16, is_sturdy: each(false, true))
  var backbone = world.backbone()
  for _ in 0..rng.below(20) { _ = backbone.mend(world.disturb(edit rng)) }

  expect_twins(world, backbone, edit rng)
}

test "a round of a rotation and one that's resumed from it keep the same relays" (seed: u64) {
  var rng = random.new(seed)
  world = random_world(edit rng, max_nodes: 16, is_sturdy: each(false, true))
  for round in Rotation(world.mesh(), 3, Wear { relaying: 2 }, world.is_sturdy) {
    levels = round.mesh.levels.map(level => Int(level))
    barred = world.nodes().filter(node => round.mesh.is_barred[node])
    expect_twins(World { ..world, levels, barred }, round, edit rng)
  }
}

// Losing the link is a repair for the one whose node used it, and no work for the other.
test "a node may get another relay on resuming, and still the same relays move" {
  links = shapes.line(4) + [(4, 1), (4, 2)]
  var original = Backbone(Mesh.with_costs([9, 1, 2, 9, 9], links))
  _ = original.mend([:set_level(1, 3)])
  var resumed = Backbone.resume(original.mesh, original.relays())
  expect original.relay_of(4) == 1 and resumed.relay_of(4) == 2

  lost = each(1, 2)
  _ = original.mend([:unlink(4, lost)])
  _ = resumed.mend([:unlink(4, lost)])
  expect original.relays() == [1, 2] and resumed.relays() == [1, 2]
}

test "the order of the list makes no difference, and neither do repeats" (seed: u64) {
  var rng = random.new(seed)
  world = random_world(edit rng, max_nodes: 16, is_sturdy: each(false, true))
  running = world.nodes().filter(_ => rng.chance(0.4))
  var jumbled = running + running.filter(_ => rng.chance(0.5))
  rng.shuffle(edit jumbled)

  wanted = Backbone.resume(world.mesh(), running, world.is_sturdy)
  backbone = Backbone.resume(world.mesh(), jumbled, world.is_sturdy)
  expect world.nodes().all(node => relays_for(backbone, node) == relays_for(wanted, node))
}
